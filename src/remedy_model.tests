// The proofs show that advice works, but not that nothing simpler would. This model checks that by
// brute force, on a grid so small that corners, edges and readings often coincide.
import math { pi }
import random
import ./air { Air, Temperature, Water }
import ./remedy { Remedy, advise }
import ./zone { Zone }

const last = 5

// Lines between grid points meet at fractions whose denominators are at most this.
const finest = 2 * last * last

type Step = Int where 0 <= it <= last
data Spot { x: Step, y: Step }

fn Spot.air(self) -> Air { Air { temperature: Temperature(@x), water: Water(@y) } }

// Whether (x, y) / scale is on the outline, or the outline winds around it.
fn is_inside(outline: [Spot], x: Int, y: Int, scale: Int) -> Bool {
  var angle = 0.0
  for i, a in outline {
    b = outline[(i + 1) % outline.size]
    (ax, ay, bx, by) = (a.x * scale - x, a.y * scale - y, b.x * scale - x, b.y * scale - y)
    (cross, dot) = (ax * by - ay * bx, ax * bx + ay * by)
    if cross == 0 and dot <= 0 { return true }
    angle += F64(cross).atan2(F64(dot))
  }

  angle.abs() > pi
}

fn some_mix_is_inside(outline: [Spot], a: Spot, b: Spot) -> Bool {
  for whole in finest / 2..=finest {
    for part in 0..=whole {
      rest = whole - part
      if is_inside(outline, a.x * rest + b.x * part, a.y * rest + b.y * part, whole) { return true }
    }
  }

  false
}

fn simplest_remedies(outline: [Spot], indoor: Spot, outdoor: Spot) -> List<Remedy> {
  if is_inside(outline, indoor.x, indoor.y, 1) { return [:comfortable] }
  if some_mix_is_inside(outline, indoor, outdoor) { return [:airing] }

  var singles = List<Remedy>()
  if some_mix_is_inside(outline, indoor, Spot { ..indoor, x: last }) { singles.push(:heat) }
  if some_mix_is_inside(outline, indoor, Spot { ..indoor, x: 0 }) { singles.push(:cool) }
  if some_mix_is_inside(outline, indoor, Spot { ..indoor, y: 0 }) { singles.push(:dry) }
  if some_mix_is_inside(outline, indoor, Spot { ..indoor, y: last }) { singles.push(:humidify) }
  if not singles.is_empty() { return singles }

  match (indoor.x < outline[0].x, indoor.y < outline[0].y) {
    (true, true) => [:heat_and_humidify]
    (true, false) => [:heat_and_dry]
    (false, true) => [:cool_and_humidify]
    (false, false) => [:cool_and_dry]
  }
}

// Keeps each corner that leaves the outline valid, since few random lists are polygons as they are.
fn outline_from(candidates: [Spot]) -> List<Spot> {
  var outline = List<Spot>()
  for spot in candidates {
    if outline.has(spot) { continue }
    outline.push(spot)
    if outline.size >= 3 {
      _ = Zone(outline.map(corner => corner.air())) catch _ { _ = outline.pop() }
    }
  }

  outline
}

fn random_spot(edit rng: random.Rng) -> Spot {
  Spot { x: rng.below(last + 1), y: rng.below(last + 1) }
}

// Spots are drawn evenly from a seed. Generated ones repeat so often that they make few polygons.
test "no simpler remedy is missed" (seed: u32) {
  var rng = random.new(seed)
  outline = outline_from(List.filled_by(3 + rng.below(15), _ => random_spot(edit rng)))
  if outline.size < 3 { return }

  zone = Zone(outline.map(corner => corner.air()))
  for _ in 0..10 {
    (indoor, outdoor) = (random_spot(edit rng), random_spot(edit rng))
    advice = advise(zone, indoor.air(), outdoor.air())
    expect simplest_remedies(outline, indoor, outdoor).has(advice.remedy)
  }
}
