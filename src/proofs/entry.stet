// Why a way that starts outside the zone, and crosses no edge, never gets in.
part of zone

pub proof fn entering_takes_a_crossing(zone: Zone, way: Segment) {
  claim if zone.holds_a_mix_of(way.start, way.end) {
    zone.holds(Mix.unmixed(way.start)) or any edge in zone.edges { way.crosses(edge) }
  }

  if not zone.holds(Mix.unmixed(way.start))
      and (every edge in zone.edges { not way.crosses(edge) }) {
    prove every mix: Mix {
      if mix.from == way.start and mix.to == way.end { not zone.holds(mix) }
    } by {
      way_stays_outside(zone, way, mix)
    }
  }
}

// The rays from the way's start and from the mix have a strip between them, which the way closes at
// its cold end. An edge crosses just one of those rays when it enters or leaves the strip, and a
// ring leaves as often as it enters. So the two rays' counts are both even.
proof fn way_stays_outside(zone: Zone, way: Segment, mix: Mix) {
  require mix.from == way.start and mix.to == way.end
  require not zone.holds(Mix.unmixed(way.start))
  require every edge in zone.edges { not way.crosses(edge) }
  claim not zone.holds(mix)

  edges = zone.edges
  prove every i in 0..edges.size { not is_on(edges[i].start, way) } by {
    corner_is_off_the_way(zone, way, i)
  }

  prove every edge in edges {
    not mix.lies_on(edge) and rays_differ_by_strip(edge, way, mix)
  } by {
    edge_beside_the_way(edge, way, mix)
  }

  strip_is_crossed_in_pairs(edges, way, mix, edges.size)
}

spec fn is_on(point: Air, segment: Segment) -> Bool { Mix.unmixed(point).lies_on(segment) }

spec fn is_in_strip(corner: Air, way: Segment, mix: Mix) -> Bool {
  if corner.water > way.start.water {
    not is_wetter(corner, mix) and way.side(corner) < 0
  } else {
    is_wetter(corner, mix) and way.side(corner) > 0
  }
}

spec fn rays_differ_by_strip(edge: Segment, way: Segment, mix: Mix) -> Bool {
  (Mix.unmixed(way.start).lies_left_of(edge) != mix.lies_left_of(edge))
    == (is_in_strip(edge.start, way, mix) != is_in_strip(edge.end, way, mix))
}

proof fn strip_is_crossed_in_pairs(edges: [Segment], way: Segment, mix: Mix, n: Int) {
  require is_ring(edges), 1 <= n <= edges.size
  require every edge in edges { rays_differ_by_strip(edge, way, mix) }
  claim (edges[..n].count(edge => Mix.unmixed(way.start).lies_left_of(edge)) % 2
      != edges[..n].count(edge => mix.lies_left_of(edge)) % 2)
    == (is_in_strip(edges[0].start, way, mix) != is_in_strip(edges[n - 1].end, way, mix))

  if n > 1 { strip_is_crossed_in_pairs(edges, way, mix, n - 1) }
}

proof fn edge_beside_the_way(edge: Segment, way: Segment, mix: Mix) {
  require mix.from == way.start and mix.to == way.end
  require not way.crosses(edge), not is_on(way.start, edge)
  require not is_on(edge.start, way), not is_on(edge.end, way)
  claim not mix.lies_on(edge)
  claim rays_differ_by_strip(edge, way, mix)

  mix_is_off_the_edge(edge, way, mix)
  one_coordinate_decides(edge, Mix.unmixed(way.start))
  one_coordinate_decides(edge, mix)
  one_coordinate_decides(way, Mix.unmixed(edge.start))
  one_coordinate_decides(way, Mix.unmixed(edge.end))

  base = way.start.water.units
  start = Vertex { height: edge.start.water.units - base, side: way.side(edge.start) }
  end = Vertex { height: edge.end.water.units - base, side: way.side(edge.end) }
  rise = way.end.water.units - base
  prove mix.side_of(edge) == edge.side(way.start) * mix.whole + (start.side - end.side) * mix.part
  prove mix.y() == base * mix.whole + rise * mix.part
  strip_signs(start, end, edge.side(way.start), rise, mix.part, mix.whole)
}

// An end of an edge: how far above the way's start it is, and which side of the way it's on.
spec data Vertex { height: Int, side: Int }

spec fn ray_crosses(start: Int, end: Int, side: Int) -> Bool {
  (start <= 0 < end and side > 0) or (end <= 0 < start and side < 0)
}

// The same, with temperatures left out. `first` is the side of the edge that the way starts on.
proof fn strip_signs(a: Vertex, b: Vertex, first: Int, rise: Int, part: Int, whole: Int) {
  spec last = first + a.side - b.side
  spec mixed = first * whole + (a.side - b.side) * part
  spec a_above = a.height * whole - rise * part
  spec b_above = b.height * whole - rise * part

  require 0 <= part <= whole, whole > 0
  require a.side * b.height + first * rise == b.side * a.height
  require first == last or not is_between(0, first, last) or not is_between(0, a.side, b.side)
  require if first == 0 and a.height != b.height { not is_between(0, a.height, b.height) }
  require if mixed == 0 and a.height != b.height { not is_between(0, a_above, b_above) }
  require if a.side == 0 and rise != 0 { not is_between(a.height, 0, rise) }
  require if b.side == 0 and rise != 0 { not is_between(b.height, 0, rise) }

  claim (ray_crosses(a.height, b.height, first) != ray_crosses(a_above, b_above, mixed))
    == (ray_crosses(a.height, a_above, a.side) != ray_crosses(b.height, b_above, b.side))

  signs_balance(a.side, b_above, mixed, rise, b.side, a_above)
  sign_of_mix(mixed, first, last, part, whole)
}

spec fn product_sign(a: Int, b: Int) -> Int {
  if a == 0 or b == 0 { 0 } else if (a > 0) == (b > 0) { 1 } else { -1 }
}

proof fn signs_balance(a: Int, b: Int, c: Int, d: Int, e: Int, f: Int) {
  require a * b + c * d == e * f

  spec total = product_sign(a, b) + product_sign(c, d)
  claim product_sign(e, f) == total.sign() or (total == 0 and product_sign(a, b) != 0)
}

proof fn sign_of_mix(mixed: Int, a: Int, b: Int, part: Int, whole: Int) {
  require 0 <= part <= whole, whole > 0, mixed == a * (whole - part) + b * part
  claim is_between(mixed.sign(), a.sign(), b.sign())
}

// A point on a segment's line is on the segment if either coordinate that varies is in range.
pub proof fn one_coordinate_decides(segment: Segment, mix: Mix) {
  spec a = segment.start
  spec b = segment.end
  claim if mix.side_of(segment) == 0 and a.temperature != b.temperature {
    mix.lies_on(segment)
      == is_between(mix.x(), a.temperature.units * mix.whole, b.temperature.units * mix.whole)
  }

  claim if mix.side_of(segment) == 0 and a.water != b.water {
    mix.lies_on(segment)
      == is_between(mix.y(), a.water.units * mix.whole, b.water.units * mix.whole)
  }
}

// Two segments that share a point, and don't cross, are on one line.
proof fn touching_runs_along(edge: Segment, way: Segment, mix: Mix) {
  require mix.lies_on(edge), mix.lies_on(way), not way.crosses(edge)
  claim edge.side(way.start) == 0 and way.side(edge.start) == 0 and way.side(edge.end) == 0

  ends_straddle(edge, way, mix)
  ends_straddle(way, edge, mix)
}

proof fn ends_straddle(segment: Segment, line: Segment, mix: Mix) {
  require mix.lies_on(segment), mix.side_of(line) == 0
  claim is_between(0, line.side(segment.start), line.side(segment.end))

  (a, b) = (segment.start, segment.end)
  if a == b {
    prove mix.x() == a.temperature.units * mix.whole and mix.y() == a.water.units * mix.whole
    return
  }

  signs_balance(
    line.side(a),
    b.temperature.units * mix.whole - mix.x(),
    0,
    0,
    line.side(b),
    a.temperature.units * mix.whole - mix.x(),
  )
  signs_balance(
    line.side(a),
    b.water.units * mix.whole - mix.y(),
    0,
    0,
    line.side(b),
    a.water.units * mix.whole - mix.y(),
  )
}

proof fn mix_is_off_the_edge(edge: Segment, way: Segment, mix: Mix) {
  require mix.from == way.start and mix.to == way.end
  require not way.crosses(edge), not is_on(way.start, edge)
  require not is_on(edge.start, way), not is_on(edge.end, way)
  claim not mix.lies_on(edge)

  if mix.lies_on(edge) {
    touching_runs_along(edge, way, mix)
    one_coordinate_decides(edge, Mix.unmixed(way.start))
    one_coordinate_decides(way, Mix.unmixed(edge.start))
    one_coordinate_decides(way, Mix.unmixed(edge.end))

    (a, b, c, d) = (edge.start, edge.end, way.start, way.end)
    ranges_overlap(
      a.temperature.units,
      b.temperature.units,
      c.temperature.units,
      d.temperature.units,
      mix.x(),
      mix.whole,
    )
    ranges_overlap(a.water.units, b.water.units, c.water.units, d.water.units, mix.y(), mix.whole)
  }
}

proof fn ranges_overlap(a: Int, b: Int, c: Int, d: Int, common: Int, whole: Int) {
  require whole > 0,
    is_between(common, a * whole, b * whole),
    is_between(common, c * whole, d * whole)
  claim is_between(c, a, b) or is_between(a, c, d) or is_between(b, c, d)
}

spec fn distance(a: Air, b: Air) -> Int {
  (a.temperature.units - b.temperature.units).abs() + (a.water.units - b.water.units).abs()
}

// If a corner were on the way, one of its neighbors would be too, and nearer the start.
proof fn corner_is_off_the_way(zone: Zone, way: Segment, i: Int) {
  require 0 <= i < zone.edges.size
  require every edge in zone.edges { not way.crosses(edge) and not is_on(way.start, edge) }
  decreases distance(way.start, zone.edges[i].start)
  claim not is_on(zone.edges[i].start, way)

  edges = zone.edges
  corner = edges[i].start
  if is_on(corner, way) {
    previous = if i == 0 { edges.size - 1 } else { i - 1 }
    next = after(edges, i)
    prove keeps_clear(edges, previous, next) and keeps_clear(edges, i, previous)
    a_neighbor_is_nearer(edges[previous], edges[i], way)
    nearer = if comes_sooner(edges[next].start, corner, way) { next } else { previous }
    corner_is_off_the_way(zone, way, nearer)
  }
}

spec fn comes_sooner(point: Air, than: Air, way: Segment) -> Bool {
  is_on(point, way) and distance(way.start, point) < distance(way.start, than)
}

// Neither edge crosses the way, so both run along it, and they can't double back over each other.
proof fn a_neighbor_is_nearer(arriving: Segment, leaving: Segment, way: Segment) {
  require arriving.end == leaving.start, is_on(leaving.start, way)
  require not way.crosses(arriving),
    not is_on(way.start, arriving),
    not is_on(leaving.end, arriving)
  require not way.crosses(leaving),
    not is_on(way.start, leaving),
    not is_on(arriving.start, leaving)
  claim comes_sooner(arriving.start, leaving.start, way)
    or comes_sooner(leaving.end, leaving.start, way)

  touching_runs_along(arriving, way, Mix.unmixed(leaving.start))
  touching_runs_along(leaving, way, Mix.unmixed(leaving.start))
  prove way.start != way.end
  prove arriving.side(leaving.end) == 0 and leaving.side(arriving.start) == 0
  one_coordinate_decides(arriving, Mix.unmixed(way.start))
  one_coordinate_decides(arriving, Mix.unmixed(leaving.end))
  one_coordinate_decides(leaving, Mix.unmixed(way.start))
  one_coordinate_decides(leaving, Mix.unmixed(arriving.start))
  sooner = Segment { start: way.start, end: leaving.start }
  prove sooner.side(arriving.start) == 0 and sooner.side(leaving.end) == 0
  one_coordinate_decides(sooner, Mix.unmixed(arriving.start))
  one_coordinate_decides(sooner, Mix.unmixed(leaving.end))
}
