// The proofs show that advice works and that no simpler kind would, but not that it's the smallest
// of its kind. This model checks all three by brute force, on a grid so small that corners, edges
// and readings often coincide.
import math { pi }
import random
import ./air { Air, Temperature, Water }
import ./damper { Damper }
import ./remedy { Advice, Remedy, advise }
import ./zone { Zone }

const last = 5

// Lines between grid points meet at fractions whose denominators are at most this.
const finest = 2 * last * last

// Far less than the gap between any two of those fractions.
const float_error = 1e-9

type Coordinate = Int where 0 <= it <= last
data Spot { x: Coordinate, y: Coordinate }

fn Spot.air(self) -> Air { Air { temperature: Temperature(@x), water: Water(@y) } }

// Whether (x, y) / scale is on the outline, or the outline winds around it.
fn is_inside(outline: [Spot], x: Int, y: Int, scale: Int) -> Bool {
  var angle = 0.0
  for i, a in outline {
    b = outline[(i + 1) % outline.size]
    (ax, ay, bx, by) = (a.x * scale - x, a.y * scale - y, b.x * scale - x, b.y * scale - y)
    (cross, dot) = (ax * by - ay * bx, ax * bx + ay * by)
    if cross == 0 and dot <= 0 { return true }
    angle += F64(cross).atan2(F64(dot))
  }

  angle.abs() > pi
}

// How far along the way from a to b the first point inside is.
fn least_share(outline: [Spot], a: Spot, b: Spot) -> F64? {
  var shares = List<F64>()
  for whole in finest / 2..=finest {
    for part in 0..=whole {
      rest = whole - part
      if is_inside(outline, a.x * rest + b.x * part, a.y * rest + b.y * part, whole) {
        shares.push(F64(part) / F64(whole))
        break
      }
    }
  }

  shares.min()
}

// A remedy, with the numbers and units that its amount should show.
data Answer { remedy: Remedy, amounts: List<(F64, Text)> }

data Change { degrees: F64 = 0.0, grams: F64 = 0.0 }

fn Change.answer(self) -> Answer {
  var names = List<Text>(), amounts = List<(F64, Text)>()
  if @degrees != 0.0 {
    names.push(if @degrees > 0.0 { "heat" } else { "cool" })
    amounts.push((@degrees, " °C"))
  }

  if @grams != 0.0 {
    names.push(if @grams > 0.0 { "humidify" } else { "dry" })
    amounts.push((@grams, " g/kg"))
  }

  Answer { remedy: Remedy.from_name(names.join("_and_")) else panic("no such remedy"), amounts }
}

fn single_changes(outline: [Spot], from: Spot) -> List<Change> {
  ends = [
    Spot { ..from, x: 0 },
    Spot { ..from, x: last },
    Spot { ..from, y: 0 },
    Spot { ..from, y: last },
  ]
  ends.filter_map(end => {
    share = try least_share(outline, from, end)
    Change { degrees: F64(end.x - from.x) * share, grams: F64(end.y - from.y) * share }
  })
}

// The change to each point inside, by quarter steps, whether or not it's a corner.
fn all_changes(outline: [Spot], from: Spot) -> List<Change> {
  var changes = List<Change>()
  for x in 0..=4 * last {
    for y in 0..=4 * last {
      if not is_inside(outline, x, y, 4) { continue }
      changes.push(Change {
        degrees: F64(x) / 4.0 - F64(from.x),
        grams: F64(y) / 4.0 - F64(from.y),
      })
    }
  }

  changes
}

fn extent(coordinates: [Coordinate]) -> F64 {
  sorted = coordinates.sorted()
  F64(sorted[sorted.size - 1] - sorted[0])
}

// There's more than one only if they tie.
fn best_answers(outline: [Spot], indoor: Spot, outdoor: Spot) -> List<Answer> {
  if is_inside(outline, indoor.x, indoor.y, 1) {
    return [Answer { remedy: :comfortable, amounts: [] }]
  }

  if least_share(outline, indoor, outdoor) is some(share) {
    return [Answer { remedy: :airing, amounts: [(share * 100.0, "% outdoor air")] }]
  }

  var changes = single_changes(outline, indoor)
  if changes.is_empty() { changes = all_changes(outline, indoor) }

  (width, height) = (extent(outline.map(spot => spot.x)), extent(outline.map(spot => spot.y)))
  sized =
    changes.map(change => (change.degrees.abs() / width + change.grams.abs() / height, change))
  least = sized.map(((size, _)) => size).min() else panic("the corners are inside")
  sized.filter(((size, _)) => size <= least + float_error).map(((_, change)) => change.answer())
}

// Whether the text is this number, rounded away from zero, and then this unit.
fn shows(text: Str, number: F64, unit: Str) -> Bool {
  shown = text.trim_prefix("almost ").strip_suffix(unit)?.to_float() else return false
  digit = match unit {
    " °C" => 0.01
    " g/kg" => 0.001
    else => 0.1
  }

  shown * number > 0.0 and 0.0 <= shown.abs() - number.abs() + float_error < digit
}

fn Answer.matches(self, advice: Advice) -> Bool {
  amount = advice.amount else return advice.remedy == @remedy and @amounts.is_empty()
  parts = amount.split_text(" and ").list()
  advice.remedy == @remedy
    and parts.size == @amounts.size
    and every i, part in parts { shows(part, @amounts[i].0, @amounts[i].1) }
}

fn zone_of(outline: [Spot]) -> Zone { Zone(outline.map(corner => corner.air())) }

// Keeps each corner that leaves the outline valid, since few random lists are polygons as they are.
fn outline_from(candidates: [Spot]) -> List<Spot> {
  var outline = List<Spot>()
  for spot in candidates {
    if outline.has(spot) { continue }
    outline.push(spot)
    if outline.size >= 3 {
      _ = zone_of(outline) catch _ { _ = outline.pop() }
    }
  }

  outline
}

// Spots are drawn evenly from a seed. Generated ones repeat so often that they make few polygons.
fn random_spot(edit rng: random.Rng) -> Spot {
  Spot { x: rng.below(last + 1), y: rng.below(last + 1) }
}

// An outline and its zone, or none if too few corners were kept.
fn random_zone(edit rng: random.Rng) -> (List<Spot>, Zone)? {
  outline = outline_from(List.filled_by(3 + rng.below(15), _ => random_spot(edit rng)))
  if outline.size < 3 { return none }
  (outline, zone_of(outline))
}

test "the remedy is the simplest and smallest, and its amount is the least that would do" (
  seed: u32,
) {
  var rng = random.new(seed)
  (outline, zone) = random_zone(edit rng) else return
  for _ in 0..10 {
    (indoor, outdoor) = (random_spot(edit rng), random_spot(edit rng))
    advice = advise(zone, indoor.air(), outdoor.air())
    expect best_answers(outline, indoor, outdoor).any(answer => answer.matches(advice))
  }
}

// Random outdoor air often settles an hour by airing. Here it never can.
test "machines alone do the least from every spot around a wide, a tall and a notched zone" {
  corners: List<(Coordinate, Coordinate)> = each(
    [(0, 2), (4, 1), (5, 3)],
    [(2, 0), (3, 5), (1, 4)],
    [(1, 2), (3, 1), (4, 3), (2, 4)],
    [(0, 1), (5, 1), (5, 4), (3, 2), (1, 4)],
  )
  outline = corners.map(((x, y)) => Spot { x, y })
  zone = zone_of(outline)
  for x in 0..=last {
    for y in 0..=last {
      spot = Spot { x, y }
      advice = advise(zone, spot.air(), spot.air())
      expect best_answers(outline, spot, spot).any(answer => answer.matches(advice))
    }
  }
}

// The number before this unit in an amount, in thousandths. It's 0 if there's no such unit.
fn thousandths(amount: Str, unit: Str) -> Int {
  (before, some(_)) = amount.cut_text(unit) else return 0
  word = before.words().last() else panic("nothing is before the unit")
  (Thousandths.read(word.trim_prefix("+")) else panic("not a number")).units
}

type Thousandths = Decimal(3)

fn ends_inside(outline: [Spot], indoor: Spot, outdoor: Spot, amount: Str) -> Bool {
  aired = thousandths(amount, "%") / 100
  x = indoor.x * (1000 - aired) + outdoor.x * aired + thousandths(amount, "°C")
  y = indoor.y * (1000 - aired) + outdoor.y * aired + thousandths(amount, "g/kg")
  is_inside(outline, x, y, 1000)
}

test "doing just what an amount says ends in the zone, exactly when it doesn't say almost" (
  seed: u32,
) {
  var rng = random.new(seed)
  (outline, zone) = random_zone(edit rng) else return
  for _ in 0..50 {
    (indoor, outdoor) = (random_spot(edit rng), random_spot(edit rng))
    amount = advise(zone, indoor.air(), outdoor.air()).amount else ""
    expect ends_inside(outline, indoor, outdoor, amount) != amount.starts_with("almost ")
  }
}

// The exact share, rounded up to a setting, and then further for as long as it misses the zone.
fn setting_for(outline: [Spot], indoor: Spot, outdoor: Spot, step: Int) -> Text? {
  if is_inside(outline, indoor.x, indoor.y, 1) { return none }

  share = try least_share(outline, indoor, outdoor)
  for percent in 1..=100 {
    if percent % step != 0 and percent != 100 { continue }
    if F64(percent) + float_error < share * 100.0 { continue }
    amount = "{percent}% outdoor air"
    if ends_inside(outline, indoor, outdoor, amount) { return amount }
  }

  none
}

test "a damper is set to the first setting that works, or else machines do the least" (seed: u32) {
  var rng = random.new(seed)
  (outline, zone) = random_zone(edit rng) else return
  for _ in 0..10 {
    (indoor, outdoor) = (random_spot(edit rng), random_spot(edit rng))
    damper = Damper { step: 1 + rng.below(100) }
    advice = advise(zone, indoor.air(), outdoor.air(), damper)
    if setting_for(outline, indoor, outdoor, damper.step) is some(amount) {
      expect advice.remedy == :airing and advice.amount == amount
    } else {
      expect best_answers(outline, indoor, indoor).any(answer => answer.matches(advice))
      expect advice == advise(zone, indoor.air(), indoor.air())
    }
  }
}
