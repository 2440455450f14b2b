// The reseller's grid: squares of longitude and latitude, each of which divides into four.
//
// Coordinates are whole numbers of a tiny unit, about 27 nanometers on the ground, so that no
// decision about a cell depends on rounding.
part proofs/grid

// This makes a whole number of every cell's corner, and of any degrees with nine decimal places.
pub const nanodegree = 4096
pub const degree = 1_000_000_000 * nanodegree
pub const quarter_turn = 90 * degree
pub const half_turn = 180 * degree
pub const full_turn = 360 * degree

// The cells of this level are 2.4 meters tall.
pub const finest_level = 24

pub type Level = Int where 0 <= it <= finest_level

// The levels that a listing may use, from the coarsest to the finest.
pub data Levels { min: Level = 0, max: Level = finest_level } where min <= max

// There's room past the date line for the far end of an edge that crosses it.
pub type Coordinate = Int where -2 * full_turn <= it <= 2 * full_turn

// x is the longitude, and y is the latitude.
pub data Point { x: Coordinate, y: Coordinate }

pub spec fn Point.steps_to(self, other: Point) -> Int {
  (other.x - @x).abs() + (other.y - @y).abs()
}

// No edge can pass north of this point.
pub spec fn far_north(x: Coordinate) -> Point { Point { x, y: 2 * full_turn } }

pub fn from_degrees(degrees: F64) -> Coordinate {
  (degrees * F64(degree)).round().to_int(-full_turn, full_turn)
    else panic("degrees are checked as they're read")
}

pub type Cell {
  pub readonly west: Coordinate,
  pub readonly south: Coordinate,
  pub readonly level: Level,
}
  where -half_turn <= west <= half_turn - (full_turn >> level),
    -quarter_turn <= south <= 3 * quarter_turn - (full_turn >> level)
  // No cell is off the grid: it's a whole number of its own sides from the top cell's corner.
  claim (@west + half_turn) % (full_turn >> @level) == 0
  claim (@south + quarter_turn) % (full_turn >> @level) == 0

// To be square, the top cell goes on past the north pole. Nothing is ever in that half of it.
pub const world = Cell { west: -half_turn, south: -quarter_turn, level: 0 }

pub fn Cell.side(self) -> Int { full_turn >> @level }
pub fn Cell.east(self) -> Coordinate { @west + @side() }
pub fn Cell.north(self) -> Coordinate { @south + @side() }

// A point on the border between two cells belongs to the one to its north or east.
pub spec fn Cell.holds(self, point: Point) -> Bool {
  @west <= point.x < @east() and @south <= point.y < @north()
}

pub spec fn Cell.is_within(self, outer: Cell) -> Bool {
  outer.west <= @west
    and @east() <= outer.east()
    and outer.south <= @south
    and @north() <= outer.north()
}

pub spec fn Cell.is_apart_from(self, other: Cell) -> Bool {
  @east() <= other.west
    or other.east() <= @west
    or @north() <= other.south
    or other.north() <= @south
}

// Returns the quarters in the order of their digits: southwest, southeast, northwest, northeast.
pub fn Cell.quarters(self) -> [Cell; 4] {
  require @level < finest_level
  claim every point: Point {
    @holds(point) == any quarter in result { quarter.holds(point) }
  }

  claim every quarter in result { quarter.is_within(self) and quarter.level == @level + 1 }
  claim every j in 0..4 {
    every i in 0..j { result[i].is_apart_from(result[j]) }
  }

  first = Cell { ..self, level: @level + 1 }
  [
    first,
    Cell { ..first, west: first.east() },
    Cell { ..first, south: first.north() },
    Cell { ..first, west: first.east(), south: first.north() },
  ]
}

pub spec data Square { west: Int, south: Int, side: Int }

pub spec fn Cell.square(self) -> Square { Square { west: @west, south: @south, side: @side() } }

// How the reseller reads a key: it starts with the top cell, and each digit picks a quarter.
pub spec fn square_named(key: [u8]) -> Square? {
  digit = key.last() else return Square { west: -half_turn, south: -quarter_turn, side: full_turn }
  outer = try square_named(key[..key.size - 1])
  side = outer.side / 2
  match digit {
    '0' => Square { west: outer.west, south: outer.south, side }
    '1' => Square { west: outer.west + side, south: outer.south, side }
    '2' => Square { west: outer.west, south: outer.south + side, side }
    '3' => Square { west: outer.west + side, south: outer.south + side, side }
    else => none
  }
}

pub spec fn key_holds(key: [u8], point: Point) -> Bool {
  square_named(key) is some(square)
    and square.west <= point.x < square.west + square.side
    and square.south <= point.y < square.south + square.side
}

pub spec fn Cell.is_named(self, key: [u8]) -> Bool {
  square_named(key) == @square() and key.size == @level
}

// Returns the cell's name, which has a digit for each quarter on the way down from the world.
pub fn Cell.key(self) -> Text {
  // A key names its own cell.
  claim @is_named(result)

  column = (@west - world.west) / @side()
  row = (@south - world.south) / @side()
  var key = ""
  for bit in reverse 0..@level {
    invariant key.size == @level - bit
    invariant square_named(key) == square_at(column >> bit, row >> bit, @level - bit)

    proof one_more_digit(key, column >> bit, row >> bit, @level - bit)
    prove (column >> bit) / 2 == column >> (bit + 1) and (row >> bit) / 2 == row >> (bit + 1)
    key.add_int(2 * ((row >> bit) & 1) + ((column >> bit) & 1))
  }

  key
}
