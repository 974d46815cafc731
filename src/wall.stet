// The inner surface of an outside wall, and whether the room's air condenses on it.
import ./air { Air, Temperature }
import ./saturation { Table, colder_air_never_holds_more }

pub type Fraction = Decimal(3)

// Where the surface's temperature is between the outdoor air's (0) and the room's (1). Building
// codes call this fRsi.
pub type Factor = Fraction where 0 <= it <= 1

pub data Wall { surface: Temperature, is_wet: Bool }

pub fn Wall.between(indoor: Air, outdoor: Temperature, factor: Factor, saturation: Table) -> Wall {
  require saturation.covers(indoor.temperature), saturation.covers(outdoor)
  claim min(indoor.temperature, outdoor) <= result.surface <= indoor.temperature
  claim result.is_wet == (indoor.water >= saturation.capacity(result.surface))
  claim result.follows_from(indoor, outdoor, factor, saturation)

  // Whatever the weather, air that can hold no more water condenses on something in the room.
  claim if indoor.water >= saturation.capacity(indoor.temperature) { result.is_wet }

  above_outdoor = ((indoor.temperature - outdoor) * factor.units).div(Fraction(1).units, :half_up)
  surface: Temperature = min(outdoor + above_outdoor, indoor.temperature)
  proof colder_air_never_holds_more(saturation, surface, indoor.temperature)
  Wall { surface, is_wet: indoor.water >= saturation.capacity(surface) }
}

// The surface is the factor's mix of the two temperatures, to the nearest 0.01 °C, or the room's
// own if that's colder. It's wet if air that cold can hold no more water than the room's air has.
pub spec fn Wall.follows_from(
  self,
  indoor: Air,
  outdoor: Temperature,
  factor: Factor,
  saturation: Table,
) -> Bool {
  mix = indoor.temperature.units * factor.units + outdoor.units * (1000 - factor.units)
  exact = min(mix, indoor.temperature.units * 1000)
  (@surface.units * 1000 - exact).abs() <= 500
    and saturation.covers(@surface)
    and @is_wet == (saturation.capacity(@surface) <= indoor.water)
}

// Air's dew point is the warmest temperature at which it would be saturated.
pub proof fn wet_means_at_or_below_the_dew_point(
  wall: Wall,
  indoor: Air,
  outdoor: Temperature,
  factor: Factor,
  saturation: Table,
  dew_point: Temperature,
) {
  require wall.follows_from(indoor, outdoor, factor, saturation)
  require saturation.covers(dew_point), saturation.capacity(dew_point) <= indoor.water
  require every warmer: Temperature {
    if warmer > dew_point and saturation.covers(warmer) {
      saturation.capacity(warmer) > indoor.water
    }
  }

  claim wall.is_wet == (wall.surface <= dew_point)

  if wall.surface <= dew_point {
    colder_air_never_holds_more(saturation, wall.surface, dew_point)
  }
}

// Colder weather, a colder room or damper air never takes a warning away.
pub proof fn a_worse_hour_is_marked_too(
  indoor: Air,
  outdoor: Temperature,
  worse_indoor: Air,
  worse_outdoor: Temperature,
  factor: Factor,
  saturation: Table,
) {
  require saturation.covers(indoor.temperature), saturation.covers(outdoor)
  require saturation.covers(worse_indoor.temperature), saturation.covers(worse_outdoor)
  require worse_indoor.temperature <= indoor.temperature, worse_outdoor <= outdoor
  require worse_indoor.water >= indoor.water
  claim if Wall.between(indoor, outdoor, factor, saturation).is_wet {
    Wall.between(worse_indoor, worse_outdoor, factor, saturation).is_wet
  }

  wall = Wall.between(indoor, outdoor, factor, saturation)
  worse = Wall.between(worse_indoor, worse_outdoor, factor, saturation)
  colder_air_never_holds_more(saturation, worse.surface, wall.surface)
}
