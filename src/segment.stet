// Exact geometry of straight lines in longitude and latitude.
import ./grid { Cell, Coordinate, Point }

part proofs/segment

// It's drawn from its west end to its east end, unless it's reversed.
pub data Segment { west: Point, east: Point, is_reversed: Bool } where west.x <= east.x

pub fn Segment.between(from: Point, to: Point) -> Segment {
  if from.x > to.x { return Segment { west: to, east: from, is_reversed: true } }
  Segment { west: from, east: to, is_reversed: false }
}

pub fn Segment.moved_east(self, step: Int) -> Segment {
  Segment {
    ..self,
    west: Point { ..@west, x: @west.x + step },
    east: Point { ..@east, x: @east.x + step },
  }
}

pub fn Segment.start(self) -> Point {
  if @is_reversed { @east } else { @west }
}

pub fn Segment.finish(self) -> Point {
  if @is_reversed { @west } else { @east }
}

pub fn Segment.direction(self) -> Int {
  if @is_reversed { -1 } else { 1 }
}

pub fn Segment.run(self) -> Int { @east.x - @west.x }
pub fn Segment.rise(self) -> Int { @east.y - @west.y }
fn Segment.lowest(self) -> Coordinate { min(@west.y, @east.y) }
fn Segment.highest(self) -> Coordinate { max(@west.y, @east.y) }

// The east end is left out, so that a meridian through a corner crosses just one of its two edges.
pub fn Segment.spans(self, x: Coordinate) -> Bool { @west.x <= x < @east.x }

// This is positive for a point north of the segment's line, negative south of it, and 0 on it.
pub fn Segment.side_of(self, x: Coordinate, y: Coordinate) -> i128 {
  i128(y - @west.y) * @run() - i128(x - @west.x) * @rise()
}

// The segment goes through the point, or passes due south of it.
pub spec fn Segment.passes_under(self, point: Point) -> Bool {
  @spans(point.x) and @side_of(point.x, point.y) >= 0
}

// What the segment adds to the number of times that its ring winds around the point.
pub spec fn Segment.winding(self, point: Point) -> Int {
  if @passes_under(point) { @direction() } else { 0 }
}

// This is 1 if it crosses the meridian going east, and -1 going west.
pub spec fn Segment.crossing(self, x: Coordinate) -> Int {
  if @spans(x) { @direction() } else { 0 }
}

// The first point is due south of the segment, and the second is on it or due north of it.
pub spec fn Segment.passes_between(self, below: Point, above: Point) -> Bool {
  @spans(below.x) and not @passes_under(below) and @passes_under(above)
}

// The code and the claims share `side_of`. This checks it against the segment's latitude at x,
// which is a weighted mean of its ends' latitudes.
pub proof fn side_is_right(line: Segment, point: Point) {
  claim line.passes_under(point)
    == (line.west.x <= point.x < line.east.x
      and line.west.y * (line.east.x - point.x) + line.east.y * (point.x - line.west.x)
        <= point.y * (line.east.x - line.west.x))
}

// Counts the ends that are at the point or due south of it: 1 for its start, and -1 for its finish.
pub spec fn Segment.ends_under(self, point: Point) -> Int {
  west = Int(@west.x == point.x and @west.y <= point.y)
  east = Int(@east.x == point.x and @east.y <= point.y)
  if @is_reversed { east - west } else { west - east }
}

pub spec data Fraction { top: Int, bottom: Int }

// The point that's this fraction of the way along the segment is in the cell, or on its border.
pub spec fn Segment.is_in_at(self, cell: Cell, way: Fraction) -> Bool {
  x = @west.x * way.bottom + @run() * way.top
  y = @west.y * way.bottom + @rise() * way.top
  0 <= way.top <= way.bottom
    and way.bottom > 0
    and cell.west * way.bottom <= x <= cell.east() * way.bottom
    and cell.south * way.bottom <= y <= cell.north() * way.bottom
}

pub spec fn Segment.avoids(self, cell: Cell) -> Bool {
  opaque
  every way: Fraction { not @is_in_at(cell, way) }
}

// Returns true if any of the segment is in the cell, or on its border.
pub fn Segment.touches(self, cell: Cell) -> Bool {
  claim result == not @avoids(cell)

  proof separated(self, cell)
  proof enters(self, cell)
  if @east.x < cell.west or @west.x > cell.east() { return false }
  if @highest() < cell.south or @lowest() > cell.north() { return false }

  (low_x, high_x) = if @rise() >= 0 { (cell.west, cell.east()) } else { (cell.east(), cell.west) }
  @side_of(low_x, cell.north()) >= 0 and @side_of(high_x, cell.south) <= 0
}

// How far north of the other segment this one is at x, times both their runs.
pub spec fn Segment.height_over(self, other: Segment, x: Coordinate) -> Int {
  other.side_of(x, 0) * @run() - @side_of(x, 0) * other.run()
}

pub spec fn Segment.is_in_line_with(self, other: Segment) -> Bool {
  opaque
  every x: Coordinate { @height_over(other, x) == 0 }
}

pub spec fn Segment.precedes(self, other: Segment, x: Coordinate) -> Bool {
  height = @height_over(other, x)
  height < 0 or (height == 0 and @rise() * other.run() < other.rise() * @run())
}

// Between the two meridians, whatever is on or north of the other is on or north of this one too.
pub spec fn Segment.stays_under(self, other: Segment, west: Int, east: Int) -> Bool {
  every point: Point {
    if west <= point.x < east and other.passes_under(point) { @passes_under(point) }
  }
}

// This is negative if the segment is south of the other at x, positive if north, and 0 if they
// meet.
pub inline fn Segment.compare_at(self, other: Segment, x: Coordinate) -> i128 {
  require @spans(x) and other.spans(x)
  claim (result < 0) == (@height_over(other, x) < 0)
  claim (result > 0) == (@height_over(other, x) > 0)

  proof far_apart(other, self, x)

  // Most pairs are far apart, and need no division.
  if @highest() < other.lowest() { return -1 }
  if @lowest() > other.highest() { return 1 }
  compare_fractions(-@side_of(x, 0), @run(), -other.side_of(x, 0), other.run())
}

// Orders segments from south to north at x. If they meet there, it goes by where they're heading.
pub fn Segment.is_south_of(self, other: Segment, x: Coordinate) -> Bool {
  require @spans(x) and other.spans(x)
  claim result == @precedes(other, x)

  order = @compare_at(other, x)
  if order != 0 { return order < 0 }
  i128(@rise()) * other.run() < i128(other.rise()) * @run()
}

// Returns a number with the sign of a/b - c/d. The whole parts go first, since a * d may not fit.
fn compare_fractions(a: i128, b: Int, c: i128, d: Int) -> i128 {
  require b > 0 and d > 0
  claim (result < 0) == (a * d < c * b)
  claim (result > 0) == (a * d > c * b)

  difference = a.floor_div(b) - c.floor_div(d)
  proof mixed_numbers(a.floor_div(b), a.floor_mod(b), b, c.floor_div(d), c.floor_mod(d), d)
  proof mixed_numbers(c.floor_div(d), c.floor_mod(d), d, a.floor_div(b), a.floor_mod(b), b)
  if difference != 0 { difference } else { a.floor_mod(b) * d - c.floor_mod(d) * b }
}
