part of segment

// A segment stays between the latitudes of its ends.
proof fn between_ends(line: Segment, x: Coordinate) {
  require line.spans(x)
  claim line.lowest() * line.run() <= -line.side_of(x, 0) <= line.highest() * line.run()
}

proof fn far_apart(a: Segment, b: Segment, x: Coordinate) {
  require a.spans(x), b.spans(x)
  claim if a.highest() < b.lowest() { a.height_over(b, x) < 0 }

  between_ends(b, x)
  fractions_chain(-a.side_of(x, 0), a.run(), a.highest(), 1, -b.side_of(x, 0), b.run())
}

// The order of the fractions a/b, c/d and e/f is transitive.
proof fn fractions_chain(a: Int, b: Int, c: Int, d: Int, e: Int, f: Int) {
  require b > 0, d > 0, f > 0
  claim if a * d <= c * b and c * f <= e * d { a * f <= e * b }
  claim if a * d < c * b and c * f <= e * d { a * f < e * b }
  claim if a * d <= c * b and c * f < e * d { a * f < e * b }
}

pub proof fn order_is_transitive(a: Segment, b: Segment, c: Segment, x: Coordinate) {
  require a.spans(x), b.spans(x), c.spans(x)
  claim if not b.precedes(a, x) and not c.precedes(b, x) { not c.precedes(a, x) }

  fractions_chain(-a.side_of(x, 0), a.run(), -b.side_of(x, 0), b.run(), -c.side_of(x, 0), c.run())

  // Where the heights tie, the slopes decide.
  fractions_chain(a.rise(), a.run(), b.rise(), b.run(), c.rise(), c.run())
}

// Straight lines that are in order at two meridians are in order between them.
pub proof fn in_order_between(lower: Segment, upper: Segment, first: Coordinate, last: Coordinate) {
  require lower.spans(first), lower.spans(last)
  claim if lower.height_over(upper, first) <= 0 and lower.height_over(upper, last) <= 0 {
    lower.stays_under(upper, first, last + 1)
  }

  if lower.height_over(upper, first) > 0 or lower.height_over(upper, last) > 0 { return }
  prove every point: Point {
    if first <= point.x <= last and upper.passes_under(point) { lower.passes_under(point) }
  } by {
    height_is_linear(lower, upper, first, point.x, last)
    fractions_chain(
      -lower.side_of(point.x, 0),
      lower.run(),
      -upper.side_of(point.x, 0),
      upper.run(),
      point.y,
      1,
    )
  }
}

proof fn height_is_linear(
  a: Segment,
  b: Segment,
  first: Coordinate,
  x: Coordinate,
  last: Coordinate,
) {
  require first <= x <= last
  claim a.height_over(b, x) <= max(a.height_over(b, first), a.height_over(b, last))

  slope = a.rise() * b.run() - b.rise() * a.run()
  prove a.height_over(b, x) == a.height_over(b, first) + (x - first) * slope
}

// Of m + r/b and n + s/d, the one with the smaller whole part is smaller.
proof fn mixed_numbers(m: Int, r: Int, b: Int, n: Int, s: Int, d: Int) {
  require 0 <= r < b, 0 <= s < d
  claim if m < n { (m * b + r) * d < (n * d + s) * b }
}

// No point of a box is further to either side of a line than its corners are.
pub proof fn corners_bound_side(
  line: Segment,
  west: Coordinate,
  south: Coordinate,
  east: Coordinate,
  north: Coordinate,
  point: Point,
) {
  require west <= point.x <= east, south <= point.y <= north
  claim line.side_of(point.x, point.y) <= max(line.side_of(west, north), line.side_of(east, north))
  claim line.side_of(point.x, point.y) >= min(line.side_of(west, south), line.side_of(east, south))
}

// A segment avoids a cell if one of the cell's sides, or its own line, lies between them.
spec fn is_separated(line: Segment, cell: Cell) -> Bool {
  (low_x, high_x) = if line.rise() >= 0 {
    (cell.west, cell.east())
  } else {
    (cell.east(), cell.west)
  }

  line.east.x < cell.west
    or line.west.x > cell.east()
    or line.highest() < cell.south
    or line.lowest() > cell.north()
    or line.side_of(low_x, cell.north()) < 0
    or line.side_of(high_x, cell.south) > 0
}

proof fn separated(line: Segment, cell: Cell) {
  claim if is_separated(line, cell) { line.avoids(cell) }

  prove every way: Fraction {
    if line.is_in_at(cell, way) { not is_separated(line, cell) }
  } by {
    // This goes for its longitude as well as its latitude.
    on_the_way(line.west.x, line.run(), cell.west, cell.east(), way)
    on_the_way(line.west.y, line.rise(), cell.south, cell.north(), way)
  }
}

// If nothing lies between them, a segment starts in the cell, or comes in from the west, the south
// or the north.
proof fn enters(line: Segment, cell: Cell) {
  claim is_separated(line, cell) or not line.avoids(cell)

  if is_separated(line, cell) { return }
  prove line.is_in_at(cell, Fraction { top: 0, bottom: 1 })
    or line.is_in_at(cell, Fraction { top: cell.west - line.west.x, bottom: line.run() })
    or line.is_in_at(cell, Fraction { top: cell.south - line.west.y, bottom: line.rise() })
    or line.is_in_at(cell, Fraction { top: line.west.y - cell.north(), bottom: -line.rise() })
}

// If a value on the way from `start` is in a range, the range isn't beyond either end.
proof fn on_the_way(start: Int, step: Int, low: Int, high: Int, way: Fraction) {
  require 0 <= way.top <= way.bottom, way.bottom > 0
  require low * way.bottom <= start * way.bottom + step * way.top <= high * way.bottom
  claim low <= max(start, start + step) and min(start, start + step) <= high
}

// Where a segment avoids a cell, it passes under all of a meridian in that cell, or none of it.
pub proof fn step_north(line: Segment, cell: Cell, from: Point, to: Point) {
  require line.avoids(cell), cell.holds(from), cell.holds(to), from.x == to.x
  claim line.passes_under(from) == line.passes_under(to)

  same_side(line, cell, from, to)
}

// It can only start or stop passing under such a cell at one of its own ends.
pub proof fn step_east(line: Segment, cell: Cell, from: Point, to: Point) {
  require line.avoids(cell), cell.holds(from), cell.holds(to), from.x + 1 == to.x, from.y == to.y
  claim line.winding(to) == line.winding(from) + line.ends_under(to)

  if line.run() == 0 {
    enters(line, cell)
    return
  }

  same_side(line, cell, from, to)
}

proof fn same_side(line: Segment, cell: Cell, a: Point, b: Point) {
  require line.avoids(cell), cell.holds(a), cell.holds(b)
  claim if line.spans(a.x) and line.west.x <= b.x <= line.east.x {
    (line.side_of(a.x, a.y) >= 0) == (line.side_of(b.x, b.y) >= 0)
  }

  enters(line, cell)
  corners_bound_side(line, cell.west, cell.south, cell.east(), cell.north(), a)
  corners_bound_side(line, cell.west, cell.south, cell.east(), cell.north(), b)
  beyond_ends(line, a)
  beyond_ends(line, b)
}

proof fn beyond_ends(line: Segment, point: Point) {
  claim if line.run() > 0 and line.west.x <= point.x <= line.east.x {
    side = line.side_of(point.x, point.y)
    (point.y <= line.highest() or side > 0) and (point.y >= line.lowest() or side < 0)
  }
}
