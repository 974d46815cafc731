// A damper, which can only let in a few shares of outdoor air.
import ./air { Air }
import ./geometry { Mix }
import ./zone { Zone }

// In percent of outdoor air.
pub type Step = Int where 1 <= it <= 100

pub data Damper { step: Step }

pub spec fn Damper.has_setting(self, percent: Int) -> Bool {
  percent == 100 or (0 < percent < 100 and percent % @step == 0)
}

// Whether no setting up to and including this percentage gives a mix that's in the zone.
spec fn Damper.misses_up_to(self, limit: Int, zone: Zone, indoor: Air, outdoor: Air) -> Bool {
  every percent in 1..=100 {
    if percent <= limit and @has_setting(percent) {
      not zone.holds(Mix { from: indoor, to: outdoor, part: percent, whole: 100 })
    }
  }
}

pub spec fn Damper.always_misses(self, zone: Zone, indoor: Air, outdoor: Air) -> Bool {
  @misses_up_to(100, zone, indoor, outdoor)
}

// The mix is at one of the settings, and no lower one would do.
pub spec fn Damper.is_set_for(self, mix: Mix, zone: Zone) -> Bool {
  mix.whole == 100
    and @has_setting(mix.part)
    and @misses_up_to(mix.part - 1, zone, mix.from, mix.to)
}

// The mix at the lowest setting that's in the zone. That's usually the exact share rounded up, but
// a step can go right through the zone. If the zone is concave, a later one may be in it again.
pub fn Damper.least_mix(self, zone: Zone, indoor: Air, outdoor: Air) -> Mix? {
  claim if result is some(mix) {
    mix.from == indoor and mix.to == outdoor and zone.holds(mix) and @is_set_for(mix, zone)
  }

  claim (result is none) == @always_misses(zone, indoor, outdoor)

  for steps in 1..=100.ceil_div(@step) {
    invariant @misses_up_to((steps - 1) * @step, zone, indoor, outdoor)

    mix = Mix { from: indoor, to: outdoor, part: min(steps * @step, 100), whole: 100 }
    if zone.contains_mix(mix) { return mix }
  }

  none
}
