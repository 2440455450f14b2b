part of trapezoid

// A trapezoid that overlaps a cell has its ceiling over a point on the cell's bottom row, and its
// floor under one on the top row.
pub proof fn overlap_has_ground(trapezoid: Trapezoid, edges: [Edge], cell: Cell) {
  require is_ground_in(trapezoid, edges, cell), trapezoid.overlaps(cell)
  claim has_ground(edges, cell)

  (first, last) = (max(trapezoid.west, cell.west), min(trapezoid.east, cell.east()) - 1)
  (bottom, top) = (cell.south, cell.north() - 1)
  low_x = if trapezoid.ceiling.side_of(first, bottom) < 0 { first } else { last }
  high_x = if trapezoid.floor.side_of(first, top) >= 0 { first } else { last }
  walk_across(trapezoid, edges, cell, Point { x: low_x, y: bottom }, Point { x: high_x, y: top })
}

pub spec fn is_ground_in(trapezoid: Trapezoid, edges: [Edge], cell: Cell) -> Bool {
  trapezoid.is_open_in(edges) and every point: Point {
    if cell.holds(point) and trapezoid.holds(point) { is_usable(edges, point) }
  }
}

// A walk from under the ceiling to over the floor lands in the trapezoid, or steps right over it.
proof fn walk_across(trapezoid: Trapezoid, edges: [Edge], cell: Cell, from: Point, to: Point) {
  require is_ground_in(trapezoid, edges, cell), cell.holds(from), cell.holds(to)
  require trapezoid.west <= from.x < trapezoid.east, trapezoid.ceiling.side_of(from.x, from.y) < 0
  require trapezoid.west <= to.x < trapezoid.east, trapezoid.floor.side_of(to.x, to.y) >= 0
  decreases from.steps_to(to)
  claim has_ground(edges, cell)

  if trapezoid.holds(from) { return }

  next = if from.x == to.x {
    Point { ..from, y: from.y + (to.y - from.y).sign() }
  } else {
    Point { ..from, x: from.x + (to.x - from.x).sign() }
  }

  if trapezoid.ceiling.side_of(next.x, next.y) < 0 {
    walk_across(trapezoid, edges, cell, next, to)
  } else {
    prove trapezoid.ceiling.passes_between(from, next)
    prove trapezoid.floor.passes_between(from, next)
    prove is_hairline(edges, from, next)
  }
}
