// The comfort zone: a polygon on the chart, which needn't be convex. Its edge is part of it.
import ./air { Air, Temperature, Water }
import ./geometry { Mix, Segment, is_between }

part proofs/entry, proofs/ring

// The smallest rectangle around some points.
pub data Bounds { coldest: Temperature, warmest: Temperature, driest: Water, wettest: Water }

pub spec fn Bounds.surrounds(self, point: Air) -> Bool {
  @coldest <= point.temperature <= @warmest and @driest <= point.water <= @wettest
}

pub spec fn Bounds.surrounds_mix(self, mix: Mix) -> Bool {
  @coldest.units * mix.whole <= mix.x() <= @warmest.units * mix.whole
    and @driest.units * mix.whole <= mix.y() <= @wettest.units * mix.whole
}

// Every point is within the bounds, and each of the four sides touches one.
pub spec fn Bounds.fits(self, points: [Air]) -> Bool {
  (every point in points { @surrounds(point) })
    and (any point in points { point.temperature == @coldest })
    and (any point in points { point.temperature == @warmest })
    and (any point in points { point.water == @driest })
    and (any point in points { point.water == @wettest })
}

pub fn Bounds.around(points: [Air]) -> Bounds {
  require points.size > 0
  claim result.fits(points)

  Air { temperature, water } = points[0]
  var bounds = Bounds { coldest: temperature, warmest: temperature, driest: water, wettest: water }
  for point in points {
    bounds.coldest = min(bounds.coldest, point.temperature)
    bounds.warmest = max(bounds.warmest, point.temperature)
    bounds.driest = min(bounds.driest, point.water)
    bounds.wettest = max(bounds.wettest, point.water)
  }

  bounds
}

pub type Zone { pub readonly edges: List<Segment>, pub readonly bounds: Bounds }
  claim is_ring(@edges)
  claim is_simple(@edges)
  claim @bounds.fits(@edges.map(edge => edge.start))

// Each edge leads to the start of the next, and the last one leads back to the first.
pub spec fn is_ring(edges: [Segment]) -> Bool {
  edges.size >= 3
    and (every i in 1..edges.size { edges[i - 1].end == edges[i].start })
    and edges[edges.size - 1].end == edges[0].start
}

spec fn after(edges: [Segment], i: Int) -> Int {
  if i + 1 < edges.size { i + 1 } else { 0 }
}

// An edge has no corner on it but its own two, and crosses no edge but its two neighbors.
pub spec fn is_simple(edges: [Segment]) -> Bool {
  every i in 0..edges.size {
    every j in 0..edges.size { keeps_clear(edges, i, j) }
  }
}

spec fn keeps_clear(edges: [Segment], i: Int, j: Int) -> Bool {
  require 0 <= i < edges.size, 0 <= j < edges.size

  if j == i or j == after(edges, i) { return true }
  not Mix.unmixed(edges[j].start).lies_on(edges[i])
    and (i == after(edges, j) or not edges[i].crosses(edges[j]))
}

pub spec fn ring_through(corners: [Air]) -> [Segment] {
  range_list(0, corners.size)
    .map(i => Segment { start: corners[i], end: corners.get(i + 1) else corners[0] })
}

// The outline in its own order, without a corner that's written twice running or that closes it.
pub spec fn corners_of(outline: [Air]) -> [Air] {
  corners = outline.deduped()
  last = corners.size - 1
  if last >= 0 and corners[0] == corners[last] { corners[..last] } else { corners }
}

pub type ZoneError = too_few_corners | crosses_itself

pub ZoneError is Shown {
  fn text(self) -> Text {
    match self {
      :too_few_corners => "the comfort zone needs at least three different corners"
      :crosses_itself => "the comfort zone's outline runs into itself; list the corners in order"
    }
  }
}

// The outline may run either way around, and may end by repeating its first corner.
pub fn Zone.new(outline: [Air]) -> Zone {
  claim if succeeds { result.corners() == corners_of(outline) }
  claim if succeeds {
    every corner in outline { result.holds(Mix.unmixed(corner)) }
  }

  claim (fails ZoneError.too_few_corners) == (corners_of(outline).size < 3)
  claim if fails ZoneError.crosses_itself { not is_simple(ring_through(corners_of(outline))) }

  var corners = copy outline
  corners.dedup()
  if corners.first() == corners.last() { _ = corners.pop() }
  if corners.size < 3 { fail ZoneError.too_few_corners }

  count = corners.size
  edges = List.filled_by(count, i => Segment { start: corners[i], end: corners[(i + 1) % count] })
  if crosses_itself(edges) { fail ZoneError.crosses_itself }

  Zone { edges, bounds: Bounds.around(corners) }
}

// An outline with no area doubles back over one of its corners, so this finds that too.
fn crosses_itself(edges: [Segment]) -> Bool {
  claim result == not is_simple(edges)

  for i, edge in edges {
    invariant every done in 0..i {
      every j in 0..edges.size { keeps_clear(edges, done, j) }
    }

    for step in 2..edges.size {
      invariant every j in 0..edges.size {
        if i <= j < i + step or j + edges.size < i + step { keeps_clear(edges, i, j) }
      }

      other = edges[(i + step) % edges.size]
      is_neighbor = step == edges.size - 1
      if edge.contains(Mix.unmixed(other.start)) { return true }
      if not is_neighbor and edge.crossing(other) is not none { return true }
    }
  }

  false
}

pub fn Zone.corners(self) -> List<Air> { @edges.map(edge => edge.start) }

// A point is in a polygon if it's on the outline, or a ray from it crosses an odd number of edges.
pub spec fn Zone.holds(self, mix: Mix) -> Bool {
  (any edge in @edges { mix.lies_on(edge) })
    or @edges.count(edge => mix.lies_left_of(edge)) % 2 == 1
}

// Air that's colder, warmer, drier or wetter than every corner is never in the zone. That would be
// false of an outline with a gap in it, since a ray from cold air could cross just one edge.
pub proof fn zone_is_within_its_bounds(zone: Zone, mix: Mix) {
  require zone.holds(mix)
  claim zone.bounds.surrounds_mix(mix)

  if not zone.bounds.surrounds_mix(mix) { beyond_the_bounds_is_outside(zone, mix) }
}

pub fn Zone.contains(self, point: Air) -> Bool {
  claim result == @holds(Mix.unmixed(point))

  @contains_mix(Mix.unmixed(point))
}

pub fn Zone.contains_mix(self, mix: Mix) -> Bool {
  require mix.whole <= 1000  // This keeps the products within an Int.
  claim result == @holds(mix)

  @edges.any(edge => edge.contains(mix)) or @edges.count(edge => edge.passes_right_of(mix)) % 2 == 1
}

// Whether some mix of these two airs is in the zone.
pub spec fn Zone.holds_a_mix_of(self, from: Air, to: Air) -> Bool {
  any mix: Mix { mix.from == from and mix.to == to and @holds(mix) }
}

pub spec fn Zone.is_crossed(self, from: Air, to: Air) -> Bool {
  any edge in @edges { Segment { start: from, end: to }.crosses(edge) }
}

// The first comfortable mix on the way from air that's outside the zone, if there is one. A way
// that runs along an edge enters at a corner, where it crosses the neighboring edge.
pub fn Zone.entry(self, from: Air, to: Air) -> Mix? {
  claim if result is some(mix) { mix.from == from and mix.to == to and @holds(mix) }
  claim if from == to { result is none }
  claim if result is none and not @holds(Mix.unmixed(from)) { not @holds_a_mix_of(from, to) }
  claim (result is not none) == @is_crossed(from, to)

  way = Segment { start: from, end: to }
  proof entering_takes_a_crossing(self, way)
  @edges.filter_map(edge => way.crossing(edge)).min_by(mix => mix.share())
}
