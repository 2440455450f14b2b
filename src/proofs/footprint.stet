part of footprint

proof fn closed_when_joined(a: [Edge], b: [Edge]) {
  require are_closed(a), are_closed(b)
  claim are_closed(a + b)

  prove every ring: Ring { is_closed(segments_of(a + b, ring)) } by {
    prove segments_of(a + b, ring) == segments_of(a, ring) + segments_of(b, ring)
  }
}

// A point that's north of every edge is in no ring.
pub proof fn far_north_is_outside(edges: [Edge], x: Coordinate) {
  require are_closed(edges), -half_turn <= x < half_turn

  spec point = grid.far_north(x)
  claim not is_usable(edges, point)

  prove every ring: Ring { not is_in_ring(edges, ring, point) } by {
    prove crossings(segments_of(edges, ring), x)
      == edges.sum(edge => if edge.ring == ring { edge.segment.crossing(x) } else { 0 })
  }
}

// Every point of a clear cell is usable, since the way to it from the corner crosses no edge.
pub proof fn clear_is_usable(edges: [Edge], cell: Cell) {
  require are_closed(edges), is_clear(edges, cell)
  claim every point: Point {
    if cell.holds(point) { is_usable(edges, point) }
  } by {
    corner = Point { x: cell.west, y: cell.south }
    prove every ring: Ring {
      is_in_ring(edges, ring, point) == is_in_ring(edges, ring, corner)
    } by {
      walk_from_corner(edges, ring, cell, point)
    }
  }
}

proof fn walk_from_corner(edges: [Edge], ring: Ring, cell: Cell, point: Point) {
  require are_closed(edges), every edge in edges { edge.segment.avoids(cell) }, cell.holds(point)
  decreases point.x - cell.west

  spec corner = Point { x: cell.west, y: cell.south }
  claim winding(edges, ring, point) == winding(edges, ring, corner)

  if point.x == cell.west {
    prove every edge in edges {
      edge.segment.passes_under(corner) == edge.segment.passes_under(point)
    } by {
      segment.step_north(edge.segment, cell, corner, point)
    }

    return
  }

  previous = Point { ..point, x: point.x - 1 }
  walk_from_corner(edges, ring, cell, previous)
  ends_change_winding(edges, ring, cell, previous, point)

  // Those ends come in pairs.
  prove is_closed(segments_of(edges, ring))
}

// On a step east, the winding goes up or down by one for each edge that ends below there.
proof fn ends_change_winding(edges: [Edge], ring: Ring, cell: Cell, from: Point, to: Point) {
  require every edge in edges { edge.segment.avoids(cell) }
  require cell.holds(from), cell.holds(to), from.x + 1 == to.x, from.y == to.y

  spec ends = date_line.ends_under(segments_of(edges, ring), to)
  claim winding(edges, ring, to) == winding(edges, ring, from) + ends

  last = edges.last() else return
  ends_change_winding(edges[..edges.size - 1], ring, cell, from, to)
  segment.step_east(last.segment, cell, from, to)
}

proof fn margin_is_one_ring(edges: [Edge]) {
  require every ring: Ring {
    if ring.layer == :margin and ring != margin_ring { segments_of(edges, ring).is_empty() }
  }

  claim every point: Point {
    is_in_layer(edges, :margin, point)
      == (date_line.winding_of(segments_of(edges, margin_ring), point) != 0)
  } by {
    prove every ring: Ring {
      winding(edges, ring, point) == date_line.winding_of(segments_of(edges, ring), point)
    }

    prove is_in_layer(edges, :margin, point) == is_in_ring(edges, margin_ring, point)
  }
}
