// What follows from the outline being closed.
part of zone

spec fn is_wetter(corner: Air, mix: Mix) -> Bool { corner.water.units * mix.whole > mix.y() }

spec fn changes_level(edge: Segment, mix: Mix) -> Bool {
  is_wetter(edge.start, mix) != is_wetter(edge.end, mix)
}

pub proof fn edges_are_within_bounds(zone: Zone) {
  claim every edge in zone.edges {
    zone.bounds.surrounds(edge.start) and zone.bounds.surrounds(edge.end)
  }
}

// From the cold side a ray crosses every edge at its level, and those come in pairs. From any other
// side it crosses none.
proof fn beyond_the_bounds_is_outside(zone: Zone, mix: Mix) {
  require not zone.bounds.surrounds_mix(mix)
  claim not zone.holds(mix)

  edges = zone.edges
  edges_are_within_bounds(zone)

  is_colder = mix.x() < zone.bounds.coldest.units * mix.whole
  prove every edge in edges {
    not mix.lies_on(edge) and mix.lies_left_of(edge) == (is_colder and changes_level(edge, mix))
  } by {
    edge_seen_from_outside(zone.bounds, edge, mix)
  }

  level_is_crossed_in_pairs(edges, mix, edges.size)
}

proof fn edge_seen_from_outside(bounds: Bounds, edge: Segment, mix: Mix) {
  require bounds.surrounds(edge.start), bounds.surrounds(edge.end), not bounds.surrounds_mix(mix)
  claim not mix.lies_on(edge)
  claim mix.lies_left_of(edge)
    == (mix.x() < bounds.coldest.units * mix.whole and changes_level(edge, mix))
}

proof fn level_is_crossed_in_pairs(edges: [Segment], mix: Mix, n: Int) {
  require is_ring(edges), 1 <= n <= edges.size
  claim (edges[..n].count(edge => changes_level(edge, mix)) % 2 == 1)
    == (is_wetter(edges[0].start, mix) != is_wetter(edges[n - 1].end, mix))

  if n > 1 { level_is_crossed_in_pairs(edges, mix, n - 1) }
}
