// A damper, which can only let in a few shares of outdoor air.
import ./air { Air }
import ./geometry { Mix }
import ./zone { Zone }

// In percent of outdoor air.
pub type Step = Int where 1 <= it <= 100

// Its settings are each multiple of the step below 100%, and fully open.
pub data Damper { step: Step }

// The mix at the lowest setting that's in the zone. That's usually the exact share rounded up, but
// a step can go right through the zone. If the zone is concave, a later one may be in it again.
pub fn Damper.least_mix(self, zone: Zone, indoor: Air, outdoor: Air) -> Mix? {
  for steps in 1..=100.ceil_div(@step) {
    mix = Mix { from: indoor, to: outdoor, part: min(steps * @step, 100), whole: 100 }
    if zone.contains_mix(mix) { return mix }
  }

  none
}
