part of sweep

// The stack's edges have all begun by x, and from there on they bound the same rings as `edges`.
spec fn stands_for(stack: [Edge], edges: [Edge], x: Coordinate) -> Bool {
  (every edge in stack { edge.segment.west.x <= x }) and every point: Point {
    every ring: Ring {
      point.x < x or winding(stack, ring, point) == winding(edges, ring, point)
    }
  }
}

spec fn is_in_order(stack: [Edge], x: Coordinate) -> Bool {
  (every edge in stack { edge.segment.spans(x) })
    and every i in 1..stack.size { not stack[i].segment.precedes(stack[i - 1].segment, x) }
}

spec fn is_stacked(stack: [Edge], west: Int, east: Int) -> Bool {
  (every edge in stack { edge.segment.west.x <= west and east <= edge.segment.east.x })
    and every i in 1..stack.size {
      stack[i - 1].segment.stays_under(stack[i].segment, west, east)
    }
}

// Everything is below the edge after the last, and nothing is below the one before the first.
spec fn is_below(stack: [Edge], at: Int, point: Point) -> Bool {
  at >= stack.size or (at >= 0 and not stack[at].segment.passes_under(point))
}

// These are the rings that you're inside after crossing those edges, and how many times over.
spec fn are_entered(inside: Windings, crossed: [Edge]) -> Bool {
  every ring: Ring { inside.of(ring) == net_crossings(crossed, ring) }
}

spec fn net_crossings(crossed: [Edge], ring: Ring) -> Int {
  crossed.sum(edge => if edge.ring == ring { edge.segment.direction() } else { 0 })
}

proof fn both_grow(stack: [Edge], edges: [Edge], edge: Edge, x: Coordinate) {
  require stands_for(stack, edges, x), edge.segment.west.x <= x
  claim stands_for(stack + [edge], edges + [edge], x)
}

proof fn order_is_ignored(a: [Edge], b: [Edge]) {
  require is_permutation(a, b)
  claim every point: Point {
    every ring: Ring { winding(a, ring, point) == winding(b, ring, point) }
  }
}

// In a strip, the edges that have ended or not yet begun make no difference.
proof fn stack_decides(
  edges: [Edge],
  waiting: [Edge],
  started: Int,
  stack: [Edge],
  west: Coordinate,
  east: Int,
) {
  require is_permutation(waiting, edges), 0 <= started <= waiting.size
  require stands_for(stack, waiting[..started], west)
  require every edge in waiting[started..] { east <= edge.segment.west.x }
  claim every point: Point {
    if west <= point.x < east { is_usable(stack, point) == is_usable(edges, point) }
  }

  prove every point: Point {
    every ring: Ring {
      if west <= point.x < east { winding(stack, ring, point) == winding(edges, ring, point) }
    }
  }
}

// The edges under a point are those from the bottom of the stack up to the gap that it's in.
proof fn edges_under(stack: [Edge], west: Int, east: Int, gap: Int, point: Point) {
  require is_stacked(stack, west, east), west <= point.x < east, 0 <= gap <= stack.size
  require is_below(stack, gap, point), not is_below(stack, gap - 1, point)
  claim every ring: Ring {
    winding(stack, ring, point) == net_crossings(stack[..gap], ring)
  }

  prove every i in 0..gap { stack[i].segment.passes_under(point) }

  prove every i in gap..stack.size { not stack[i].segment.passes_under(point) }

  prove every ring: Ring { winding(stack[gap..], ring, point) == 0 }
}

// The rings that were entered on the way up to a gap say whether each of its points is usable.
proof fn gap_is_uniform(stack: [Edge], west: Int, east: Int, gap: Int, inside: Windings) {
  require is_stacked(stack, west, east), 0 <= gap <= stack.size, are_entered(inside, stack[..gap])
  claim every point: Point {
    if west <= point.x < east
        and is_below(stack, gap, point)
        and not is_below(stack, gap - 1, point) {
      is_usable(stack, point)
        == (inside.covers(:outline) and not inside.covers(:cloud) and not inside.covers(:margin))
    }
  } by {
    edges_under(stack, west, east, gap, point)
    same_rings(stack, inside, point)
  }
}

proof fn same_rings(stack: [Edge], inside: Windings, point: Point) {
  require every ring: Ring { (inside.of(ring) != 0) == is_in_ring(stack, ring, point) }
  claim every layer: Layer { inside.covers(layer) == is_in_layer(stack, layer, point) }
}

proof fn can_be_sorted(stack: [Edge], x: Coordinate) {
  require every edge in stack { edge.segment.spans(x) }
  claim every a in stack {
    every b in stack {
      every c in stack {
        if a.segment.precedes(c.segment, x) {
          a.segment.precedes(b.segment, x) or b.segment.precedes(c.segment, x)
        }
      }
    }
  } by {
    segment.order_is_transitive(c.segment, b.segment, a.segment, x)
  }
}
