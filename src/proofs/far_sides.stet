// Why a single change only has to be tried as far as the zone's bounds.
part of remedy

proof fn far_sides_are_far_enough(zone: Zone, indoor: Air) {
  spec is_settled = zone.holds(Mix.unmixed(indoor))
    or zone.is_crossed(indoor, Air { ..indoor, temperature: zone.bounds.warmest })
    or zone.is_crossed(indoor, Air { ..indoor, temperature: zone.bounds.coldest })
    or zone.is_crossed(indoor, Air { ..indoor, water: zone.bounds.driest })
    or zone.is_crossed(indoor, Air { ..indoor, water: zone.bounds.wettest })
  claim is_settled or needs_two_changes(zone, indoor)

  if is_settled { return }
  prove every target: Air {
    if is_single_change(indoor, target) { not zone.holds_a_mix_of(indoor, target) }
  } by {
    target_is_out_of_reach(zone, Segment { start: indoor, end: target })
  }
}

// Where a single change in this direction comes level with the far side of the bounds.
spec fn far_side(bounds: Bounds, way: Segment) -> Air {
  (from, to) = (way.start, way.end)
  if to.temperature > from.temperature { return Air { ..from, temperature: bounds.warmest } }
  if to.temperature < from.temperature { return Air { ..from, temperature: bounds.coldest } }
  Air { ..from, water: if to.water > from.water { bounds.wettest } else { bounds.driest } }
}

proof fn target_is_out_of_reach(comfort: Zone, way: Segment) {
  require is_single_change(way.start, way.end), not comfort.holds(Mix.unmixed(way.start))
  require not comfort.is_crossed(way.start, far_side(comfort.bounds, way))
  claim not comfort.holds_a_mix_of(way.start, way.end)

  zone.edges_are_within_bounds(comfort)
  prove every edge in comfort.edges {
    if way.crosses(edge) {
      Segment { ..way, end: far_side(comfort.bounds, way) }.crosses(edge)
    }
  } by {
    crossing_comes_before_the_far_side(comfort.bounds, way, edge)
  }

  zone.entering_takes_a_crossing(comfort, way)
}

proof fn crossing_comes_before_the_far_side(bounds: Bounds, way: Segment, edge: Segment) {
  require is_single_change(way.start, way.end), way.crosses(edge)
  require bounds.surrounds(edge.start), bounds.surrounds(edge.end)
  require not Mix.unmixed(way.start).lies_on(edge)
  claim Segment { ..way, end: far_side(bounds, way) }.crosses(edge)

  prove way.start != way.end

  far = far_side(bounds, way)
  turning_keeps_a_crossing(way, edge)
  turning_keeps_a_crossing(Segment { ..way, end: far }, edge)
  zone.one_coordinate_decides(edge, Mix.unmixed(way.start))
  turned_crossing(
    turned(way, edge.start),
    turned(way, edge.end),
    turned(way, way.end).ahead,
    turned(way, far).ahead,
  )
}

// Where a point is once the chart has been turned, so that the way runs from the origin to the
// right.
spec data Offset { ahead: Int, left: Int }

spec fn turned(way: Segment, point: Air) -> Offset {
  x = point.temperature.units - way.start.temperature.units
  y = point.water.units - way.start.water.units
  if way.end.temperature > way.start.temperature { return Offset { ahead: x, left: y } }
  if way.end.temperature < way.start.temperature { return Offset { ahead: -x, left: -y } }
  if way.end.water > way.start.water {
    Offset { ahead: y, left: -x }
  } else {
    Offset { ahead: -y, left: x }
  }
}

// Which side of the edge from a to b the way is on, after this distance.
spec fn side_after(distance: Int, a: Offset, b: Offset) -> Int {
  b.left * (a.ahead - distance) - a.left * (b.ahead - distance)
}

spec fn crosses_within(distance: Int, a: Offset, b: Offset) -> Bool {
  distance > 0
    and a.left != b.left
    and is_between(0, a.left, b.left)
    and is_between(0, side_after(0, a, b), side_after(distance, a, b))
}

proof fn turning_keeps_a_crossing(way: Segment, edge: Segment) {
  require is_single_change(way.start, way.end)
  claim way.crosses(edge)
    == crosses_within(turned(way, way.end).ahead, turned(way, edge.start), turned(way, edge.end))
  claim edge.side(way.start) == side_after(0, turned(way, edge.start), turned(way, edge.end))

  (a, b, length) = (turned(way, edge.start), turned(way, edge.end), turned(way, way.end).ahead)
  prove edge.side(way.start) == side_after(0, a, b)  // The way's start keeps its side.
  prove edge.side(way.end) == side_after(length, a, b)  // The way's end keeps its side.
  prove way.side(edge.start) == length * a.left  // The edge's ends keep their sides too.
  prove way.side(edge.end) == length * b.left  // So turning changes none of the four sides.
}

proof fn turned_crossing(a: Offset, b: Offset, length: Int, far: Int) {
  require crosses_within(length, a, b), side_after(0, a, b) != 0, a.ahead <= far, b.ahead <= far
  claim crosses_within(far, a, b)
}
