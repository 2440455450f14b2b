// Exact geometry of straight lines in longitude and latitude.
import ./grid { Cell, Coordinate, Point }

pub data Segment { west: Point, east: Point } where west.x <= east.x

pub fn Segment.between(a: Point, b: Point) -> Segment {
  if a.x <= b.x { Segment { west: a, east: b } } else { Segment { west: b, east: a } }
}

pub fn Segment.run(self) -> Int { @east.x - @west.x }
pub fn Segment.rise(self) -> Int { @east.y - @west.y }
fn Segment.lowest(self) -> Coordinate { min(@west.y, @east.y) }
fn Segment.highest(self) -> Coordinate { max(@west.y, @east.y) }

// The east end is left out, so that a meridian through a corner crosses just one of its two edges.
pub fn Segment.spans(self, x: Coordinate) -> Bool { @west.x <= x < @east.x }

// This is positive for a point north of the segment's line, negative south of it, and 0 on it.
pub fn Segment.side_of(self, x: Coordinate, y: Coordinate) -> i128 {
  i128(y - @west.y) * @run() - i128(x - @west.x) * @rise()
}

// The segment goes through the point, or passes due south of it.
pub spec fn Segment.passes_under(self, point: Point) -> Bool {
  @spans(point.x) and @side_of(point.x, point.y) >= 0
}

// Returns true if any of the segment is in the cell, or on its border.
pub fn Segment.touches(self, cell: Cell) -> Bool {
  if @east.x < cell.west or @west.x > cell.east() { return false }
  if @highest() < cell.south or @lowest() > cell.north() { return false }

  (low_x, high_x) = if @rise() >= 0 { (cell.west, cell.east()) } else { (cell.east(), cell.west) }
  @side_of(low_x, cell.north()) >= 0 and @side_of(high_x, cell.south) <= 0
}

// This is negative if the segment is south of the other at x, positive if north, and 0 if they
// meet.
pub fn Segment.compare_at(self, other: Segment, x: Coordinate) -> i128 {
  require @spans(x) and other.spans(x)

  // Most pairs are far apart, and need no division.
  if @highest() < other.lowest() { return -1 }
  if @lowest() > other.highest() { return 1 }
  compare_fractions(-@side_of(x, 0), @run(), -other.side_of(x, 0), other.run())
}

// Orders segments from south to north at x. If they meet there, it goes by where they're heading.
pub fn Segment.is_south_of(self, other: Segment, x: Coordinate) -> Bool {
  require @spans(x) and other.spans(x)

  order = @compare_at(other, x)
  if order != 0 { return order < 0 }
  i128(@rise()) * other.run() < i128(other.rise()) * @run()
}

// Returns a number with the sign of a/b - c/d. The whole parts go first, since a * d may not fit.
fn compare_fractions(a: i128, b: Int, c: i128, d: Int) -> i128 {
  require b > 0 and d > 0

  difference = a.floor_div(b) - c.floor_div(d)
  if difference != 0 { difference } else { a.floor_mod(b) * d - c.floor_mod(d) * b }
}
