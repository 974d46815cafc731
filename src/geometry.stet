// Straight lines on the chart. Mixing two airs moves along one, and so does every other remedy.
import ./air { Air, Temperature }

// The air that's `part / whole` of the way from `from` to `to`.
pub data Mix { from: Air, to: Air, part: Int, whole: Int } where 0 <= part <= whole, whole > 0

pub fn Mix.unmixed(air: Air) -> Mix {
  claim result.from == air and result.to == air

  Mix { from: air, to: air, part: 0, whole: 1 }
}

// For ranking mixes. Whether one is in the zone is decided exactly.
pub fn Mix.share(self) -> F64 { F64(@part) / F64(@whole) }

// A mix's coordinates, each times `whole` so that they're whole numbers.
pub spec fn Mix.x(self) -> Int {
  @from.temperature.units * (@whole - @part) + @to.temperature.units * @part
}

pub spec fn Mix.y(self) -> Int {
  @from.water.units * (@whole - @part) + @to.water.units * @part
}

pub data Segment { start: Air, end: Air }

pub spec fn is_between(value: Int, a: Int, b: Int) -> Bool { a <= value <= b or b <= value <= a }

// Positive if the mix is to the left of the segment's line, and 0 if it's on that line.
pub spec fn Mix.side_of(self, segment: Segment) -> Int {
  (a, b) = (segment.start, segment.end)
  (b.temperature.units - a.temperature.units) * (@y() - a.water.units * @whole)
    - (b.water.units - a.water.units) * (@x() - a.temperature.units * @whole)
}

pub spec fn Mix.lies_on(self, segment: Segment) -> Bool {
  (a, b) = (segment.start, segment.end)
  @side_of(segment) == 0
    and is_between(@x(), a.temperature.units * @whole, b.temperature.units * @whole)
    and is_between(@y(), a.water.units * @whole, b.water.units * @whole)
}

// Whether a ray from the mix toward warmer air crosses the segment. A segment's lower end counts
// and its upper end doesn't, so that a ray through a polygon's corner isn't counted twice.
pub spec fn Mix.lies_left_of(self, segment: Segment) -> Bool {
  (start, end) = (segment.start.water.units * @whole, segment.end.water.units * @whole)
  (start <= @y() < end and @side_of(segment) > 0) or (end <= @y() < start and @side_of(segment) < 0)
}

// Positive if the point is to the left of the segment's line, and 0 if it's on that line.
pub fn Segment.side(self, point: Air) -> Int {
  (@end.temperature - @start.temperature).units * (point.water - @start.water).units
    - (@end.water - @start.water).units * (point.temperature - @start.temperature).units
}

// `crosses` shares `side` with the code, so this checks it against a formula that the code can't
// use.
pub proof fn side_follows_its_definition(segment: Segment, point: Air) {
  claim segment.side(point) == Mix.unmixed(point).side_of(segment)
}

pub fn Segment.spans(self, temperature: Temperature) -> Bool {
  min(@start.temperature, @end.temperature) <= temperature
    and temperature <= max(@start.temperature, @end.temperature)
}

// A mix's distance from a line is the same mix of its two airs' distances, times `whole`.
fn Mix.blend(self, distance: fn(Air) -> Int) -> Int {
  distance(@from) * (@whole - @part) + distance(@to) * @part
}

fn Mix.warmth_over(self, point: Air) -> Int {
  @blend(air => (air.temperature - point.temperature).units)
}

fn Mix.water_over(self, point: Air) -> Int { @blend(air => (air.water - point.water).units) }

fn spans_zero(a: Int, b: Int) -> Bool { min(a, b) <= 0 <= max(a, b) }

pub fn Segment.contains(self, mix: Mix) -> Bool {
  claim result == mix.lies_on(self)

  mix.blend(air => @side(air)) == 0
    and spans_zero(mix.warmth_over(@start), mix.warmth_over(@end))
    and spans_zero(mix.water_over(@start), mix.water_over(@end))
}

pub fn Segment.passes_right_of(self, mix: Mix) -> Bool {
  claim result == mix.lies_left_of(self)

  (over_start, over_end) = (mix.water_over(@start), mix.water_over(@end))
  if over_end < 0 <= over_start { return mix.blend(air => @side(air)) > 0 }
  over_start < 0 <= over_end and mix.blend(air => @side(air)) < 0
}

// Whether two results of `side` have exactly one 0 between them.
fn straddles(a: Int, b: Int) -> Bool { a != b and spans_zero(a, b) }

// Each reaches the other's line, and they aren't parallel.
pub spec fn Segment.crosses(self, other: Segment) -> Bool {
  (before, after) = (other.side(@start), other.side(@end))
  before != after
    and is_between(0, before, after)
    and is_between(0, @side(other.start), @side(other.end))
}

// How far along this segment it meets the edge. Parallel segments never meet, even if they overlap.
pub fn Segment.crossing(self, edge: Segment) -> Mix? {
  claim if result is some(mix) { mix.from == @start and mix.to == @end and mix.lies_on(edge) }
  claim if @start == @end { result is none }
  claim (result is not none) == @crosses(edge)

  (before, after) = (edge.side(@start), edge.side(@end))
  if not straddles(before, after) or not straddles(@side(edge.start), @side(edge.end)) {
    return none
  }

  mix = Mix { from: @start, to: @end, part: before.abs(), whole: (before - after).abs() }

  // The same point is also a mix of the edge's two ends, and so it's between them.
  spec along = @side(edge.start).abs()
  proof mix_is_between(
    mix.x(),
    edge.start.temperature.units,
    edge.end.temperature.units,
    along,
    mix.whole,
  )
  proof mix_is_between(mix.y(), edge.start.water.units, edge.end.water.units, along, mix.whole)
  mix
}

proof fn mix_is_between(mixed: Int, a: Int, b: Int, part: Int, whole: Int) {
  require 0 <= part <= whole, mixed == a * (whole - part) + b * part
  claim is_between(mixed, a * whole, b * whole)
}
