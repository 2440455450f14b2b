part of footprint

proof fn one_ring(segments: [Segment], ring: Ring) {
  require is_closed(segments)

  spec edges = segments.map(segment => Edge { segment, ring })
  claim are_closed(edges)

  prove segments_of(edges, ring) == segments
  prove every other: Ring { other == ring or segments_of(edges, other).is_empty() }
}

proof fn closed_when_joined(a: [Edge], b: [Edge]) {
  require are_closed(a), are_closed(b)
  claim are_closed(a + b)

  prove every ring: Ring { is_closed(segments_of(a + b, ring)) } by {
    prove segments_of(a + b, ring) == segments_of(a, ring) + segments_of(b, ring)
    prove is_closed(segments_of(a, ring)) and is_closed(segments_of(b, ring))
  }
}

// A point that's north of every edge is in no ring.
pub proof fn far_north_is_outside(edges: [Edge], x: Coordinate) {
  require are_closed(edges), -half_turn <= x < half_turn

  spec point = grid.far_north(x)
  claim not is_usable(edges, point)

  prove every edge in edges { edge.segment.passes_under(point) == edge.segment.spans(x) }
  prove every ring: Ring { not is_in_ring(edges, ring, point) } by {
    prove is_closed(segments_of(edges, ring))
    prove crossings(segments_of(edges, ring), x)
      == edges.count(edge => edge.ring == ring and edge.segment.spans(x))
    prove count_under(edges, ring, point) == crossings(segments_of(edges, ring), x)
  }
}
