// Chooses the simplest way to bring a room's air into the comfort zone.
import ./air { Air }
import ./damper { Damper }
import ./geometry { Mix, Segment, is_between }
import ./zone { Bounds, Zone }

part proofs/far_sides

// `warms` and `wets` say which way a machine moves the air: up (1), down (-1) or not at all.
pub table Remedy    | label: Str           | warms: Int | wets: Int {
  comfortable       | "Comfortable"        | 0          | 0
  airing            | "Let in outdoor air" | 0          | 0
  heat              | "Heat"               | 1          | 0
  cool              | "Cool"               | -1         | 0
  dry               | "Dry"                | 0          | -1
  humidify          | "Humidify"           | 0          | 1
  heat_and_dry      | "Heat and dry"       | 1          | -1
  heat_and_humidify | "Heat and humidify"  | 1          | 1
  cool_and_dry      | "Cool and dry"       | -1         | -1
  cool_and_humidify | "Cool and humidify"  | -1         | 1
}

pub data Advice {
  remedy: Remedy,
  outcome: Mix,   // the room's air once the remedy has been applied
  amount: Text?,  // the least that's needed, such as "+1.50 °C", or none for comfortable air
}

pub fn advise(zone: Zone, indoor: Air, outdoor: Air, damper: Damper? = none) -> Advice {
  claim result.is_sound(zone, indoor, outdoor)
  claim result.remedy.is_simplest(zone, indoor, outdoor, damper)
  claim result.suits(damper, zone)
  claim if result.remedy == :airing and damper is not none {
    result.amount == "{result.outcome.part}% outdoor air"
  }

  if zone.contains(indoor) {
    return Advice { remedy: :comfortable, outcome: Mix.unmixed(indoor), amount: none }
  }

  if least_airing(zone, indoor, outdoor, damper) is some(advice) { return advice }

  outcome = smallest_single_change(zone, indoor) else nearest_corner(zone, indoor)
  warms = (outcome.to.temperature - indoor.temperature).units.sign()
  wets = (outcome.to.water - indoor.water).units.sign()
  Advice { remedy: remedy_that(warms, wets), outcome, amount: rounded_change(outcome).worded(zone) }
}

// Only comfortable air is left alone. Other air ends up in the zone by the means that's named.
pub spec fn Advice.is_sound(self, zone: Zone, indoor: Air, outdoor: Air) -> Bool {
  target = @outcome.to
  uses_named_means = if @remedy == :airing {
    target == outdoor
  } else {
    @remedy.warms == (target.temperature.units - indoor.temperature.units).sign()
      and @remedy.wets == (target.water.units - indoor.water.units).sign()
  }

  (@remedy == :comfortable) == zone.holds(Mix.unmixed(indoor))
    and @outcome.from == indoor
    and zone.holds(@outcome)
    and uses_named_means
}

// A room with a damper is only aired at the lowest setting that works.
pub spec fn Advice.suits(self, damper: Damper?, zone: Zone) -> Bool {
  if @remedy == :airing and damper is some(fitted) {
    fitted.is_set_for(@outcome, zone)
  } else {
    true
  }
}

// No machine is called for if outdoor air would do, and no pair of them if one would.
pub spec fn Remedy.is_simplest(
  self,
  zone: Zone,
  indoor: Air,
  outdoor: Air,
  damper: Damper?,
) -> Bool {
  is_airing_useless = match damper {
    none => not zone.holds_a_mix_of(indoor, outdoor)
    some(fitted) => fitted.always_misses(zone, indoor, outdoor)
  }

  (self is :comfortable | :airing or is_airing_useless)
    and (@warms == 0 or @wets == 0 or needs_two_changes(zone, indoor))
}

spec fn is_single_change(from: Air, to: Air) -> Bool {
  to.temperature == from.temperature or to.water == from.water
}

spec fn needs_two_changes(zone: Zone, indoor: Air) -> Bool {
  every target: Air {
    if is_single_change(indoor, target) { not zone.holds_a_mix_of(indoor, target) }
  }
}

// A damp room on a muggy day is always dried. It's never aired, humidified or left alone.
pub proof fn muggy_weather_calls_for_drying(advice: Advice, zone: Zone, indoor: Air, outdoor: Air) {
  require advice.is_sound(zone, indoor, outdoor)
  require every edge in zone.edges {
    max(edge.start.water, edge.end.water) < min(indoor.water, outdoor.water)
  }

  claim advice.remedy is :dry | :heat_and_dry | :cool_and_dry

  level = min(indoor.water, outdoor.water).units
  if advice.outcome.to.water.units >= level { wet_mix_is_outside(zone, advice.outcome, level) }
}

proof fn wet_mix_is_outside(zone: Zone, mix: Mix, level: Int) {
  require mix.from.water.units >= level, mix.to.water.units >= level
  require every edge in zone.edges { max(edge.start.water, edge.end.water).units < level }
  claim not zone.holds(mix)
}

table remedy_that(warms: Int, wets: Int) -> Remedy {
  0 | 0 => :comfortable
  0 | 1 => :humidify
  0 | _ => :dry
  1 | 0 => :heat
  1 | 1 => :heat_and_humidify
  1 | _ => :heat_and_dry
  _ | 0 => :cool
  _ | 1 => :cool_and_humidify
  _ | _ => :cool_and_dry
}

fn least_airing(zone: Zone, indoor: Air, outdoor: Air, damper: Damper?) -> Advice? {
  // This comes first even with a damper. If no mix at all is in the zone, it
  // saves trying up to a hundred settings.
  exact = try zone.entry(indoor, outdoor)
  match damper {
    none => Advice { remedy: :airing, outcome: exact, amount: rounded_share(exact).worded(zone) }
    some(fitted) => {
      setting = try fitted.least_mix(zone, indoor, outdoor)
      Advice { remedy: :airing, outcome: setting, amount: "{setting.part}% outdoor air" }
    }
  }
}

// Tries heating, cooling, drying and humidifying, each alone.
fn smallest_single_change(zone: Zone, indoor: Air) -> Mix? {
  claim if result is some(mix) { mix.from == indoor and mix.to != indoor and zone.holds(mix) }
  claim if result is none and not zone.holds(Mix.unmixed(indoor)) {
    needs_two_changes(zone, indoor)
  }

  far_sides = [
    Air { ..indoor, temperature: zone.bounds.warmest },
    Air { ..indoor, temperature: zone.bounds.coldest },
    Air { ..indoor, water: zone.bounds.driest },
    Air { ..indoor, water: zone.bounds.wettest },
  ]

  proof far_sides_are_far_enough(zone, indoor)
  far_sides.filter_map(to => zone.entry(indoor, to)).min_by(mix => effort(zone, mix))
}

// When no single change reaches the zone, all of it lies in one diagonal direction. So every
// corner calls for the same pair of changes, and the least effort is at one of them.
fn nearest_corner(zone: Zone, indoor: Air) -> Mix {
  claim result.from == indoor and zone.holds(result)
  claim if result.to == indoor { zone.holds(Mix.unmixed(indoor)) }

  moves = zone.edges.map(edge => Mix { from: indoor, to: edge.start, part: 1, whole: 1 })
  moves.min_by(mix => effort(zone, mix)) else panic("a zone has corners")
}

// Degrees and grams can't be compared as they are, so each counts as a share of the zone's extent.
fn effort(zone: Zone, mix: Mix) -> F64 {
  width = F64(zone.bounds.warmest - zone.bounds.coldest)
  height = F64(zone.bounds.wettest - zone.bounds.driest)
  degrees = F64(mix.to.temperature - mix.from.temperature) * mix.share()
  grams = F64(mix.to.water - mix.from.water) * mix.share()
  degrees.abs() / width + grams.abs() / height
}

// An amount that's rounded away from zero, and where just that much takes the room's air.
data Rounded { text: Text, outcome: Mix }

// A way that only grazes the zone can be out again by the next digit, and then this says "almost".
fn Rounded.worded(self, zone: Zone) -> Text {
  if zone.contains_mix(@outcome) { @text } else { "almost {@text}" }
}

fn rounded_share(exact: Mix) -> Rounded {
  per_mille = (exact.part * 1000).ceil_div(exact.whole)
  Rounded {
    text: "{per_mille / 10}.{per_mille % 10}% outdoor air",
    outcome: Mix { ..exact, part: per_mille, whole: 1000 },
  }
}

fn rounded_change(exact: Mix) -> Rounded {
  Mix { from, to, part, whole } = exact
  degrees = (to.temperature - from.temperature).mul_div(part, whole, :up) else panic("a part fits")
  grams = (to.water - from.water).mul_div(part, whole, :up) else panic("a part fits")

  var changes = List<Text>()
  if degrees != 0 { changes.push("{signed(degrees)} °C") }
  if grams != 0 { changes.push("{signed(grams)} g/kg") }

  reached = Air { temperature: from.temperature + degrees, water: from.water + grams }
  Rounded { text: changes.join(" and "), outcome: Mix.unmixed(reached) }
}

fn signed<D: Decimal>(change: D) -> Text {
  if change.units > 0 { "+{change.text()}" } else { change.text() }
}
