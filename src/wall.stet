// The inner surface of an outside wall, and whether the room's air condenses on it.
import ./air { Air, Temperature }
import ./saturation { Table }

pub type Fraction = Decimal(3)

// Where the surface's temperature is between the outdoor air's (0) and the room's (1). Building
// codes call this fRsi.
pub type Factor = Fraction where 0 <= it <= 1

pub data Wall { surface: Temperature, is_wet: Bool }

pub fn Wall.between(indoor: Air, outdoor: Temperature, factor: Factor, saturation: Table) -> Wall {
  require saturation.covers(indoor.temperature), saturation.covers(outdoor)
  claim min(indoor.temperature, outdoor) <= result.surface <= max(indoor.temperature, outdoor)
  claim result.is_wet == (indoor.water >= saturation.capacity(result.surface))

  above_outdoor = ((indoor.temperature - outdoor) * factor.units).div(Fraction(1).units, :half_up)
  surface: Temperature = outdoor + above_outdoor
  Wall { surface, is_wet: indoor.water >= saturation.capacity(surface) }
}
