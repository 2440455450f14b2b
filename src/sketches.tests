// Scenes for tests, and a model of what's usable that shares no geometry with the program.
import ./footprint { Edge, Polygon }
import ./grid { Cell, Coordinate, Level, Point, degree, full_turn, half_turn }

pub fn polygon(corners: [(F64, F64)]) -> Polygon {
  ring = corners.map(((x, y)) => Point { x: grid.from_degrees(x), y: grid.from_degrees(y) })
  Polygon { rings: [ring] }
}

pub fn box(west: F64, south: F64, east: F64, north: F64) -> Polygon {
  polygon([(west, south), (east, south), (east, north), (west, north)])
}

pub fn is_in_cell(point: Point, cell: Cell) -> Bool {
  cell.west <= point.x < cell.east() and cell.south <= point.y < cell.north()
}

pub fn cell_at(west: Coordinate, south: Coordinate, level: Level) -> Cell {
  var cell = grid.world
  while cell.level < level {
    cell = cell.quarters().first_where(quarter => is_in_cell(Point { x: west, y: south }, quarter))
      else panic("the corner is on the map")
  }

  if (cell.west, cell.south) != (west, south) { panic("no such cell is on the grid") }
  cell
}

// A site is a place on the globe, in degrees.
pub data Site { x: F64, y: F64 }

pub fn Site.point(self) -> Point { Point { x: grid.from_degrees(@x), y: grid.from_degrees(@y) } }

// Returns 20 columns of 12 sites, all over the globe. The steps reach from just inside one side of
// the map to just inside the other, and are far from round so that no site is on an edge that a
// test draws, where either answer would be right.
pub fn survey_sites() -> List<Site> {
  (column_step, row_step) = (18.9371, 16.3433)
  List.filled_by(20 * 12, n => {
    Site { x: F64(n / 12) * column_step - 179.9, y: F64(n % 12) * row_step - 89.9 }
  })
}

// Sketches are drawn on a board of 8 by 8 squares, so that edges often meet, cross and overlap.
pub type Peg = Int where 0 <= it <= 8
pub data Shape { outer: [(Peg, Peg); 5], holes: Holes }
pub type Holes = List<[(Peg, Peg); 3]> where it.size <= 3
pub type Shapes = List<Shape> where it.size <= 4

// Where the middle of the board is, and how wide its squares are.
pub table Place   | x: Int       | y: Int       | square: Int {
  pampas          | -61 * degree | -35 * degree | degree / 10
  on_cell_borders | 0            | 0            | full_turn / 256
  on_date_line    | half_turn    | -17 * degree | full_turn / 256
  over_date_line  | 179 * degree | 50 * degree  | 7 * degree
  at_pole         | 0            | -86 * degree | degree
}

pub data Sketch { place: Place, outline: Shape, more_outline: Shape?, clouds: Shapes }

// A spot is a position on the board, in thousandths of a square.
pub data Spot { x: Int, y: Int }

// These are spread over the board, and none is on a line through two pegs.
pub fn spots() -> List<Spot> {
  List.filled_by(16 * 16, n => Spot { x: n % 16 * 500 + 1, y: n / 16 * 500 + 23 })
}

pub fn Sketch.point_at(self, spot: Spot) -> Point {
  x = @place.x + (spot.x - 4000) * @place.square / 1000
  y = @place.y + (spot.y - 4000) * @place.square / 1000
  Point { x: if x > half_turn { x - full_turn } else { x }, y }
}

// A cell of this level is about as wide as the board.
pub fn Sketch.board_level(self) -> Level {
  var level: Level = 0
  while full_turn >> (level + 1) >= 8 * @place.square { level += 1 }
  level
}

pub fn Sketch.outlines(self) -> List<Shape> {
  if @more_outline is some(more) { [@outline, more] } else { [@outline] }
}

fn Sketch.ring(self, pegs: [(Peg, Peg)]) -> List<Point> {
  pegs.map(((x, y)) => @point_at(Spot { x: x * 1000, y: y * 1000 }))
}

pub fn Sketch.polygons(self, shapes: [Shape]) -> List<Polygon> {
  shapes.map(shape => Polygon { rings: [@ring(shape.outer)] + shape.holes.map(h => @ring(h)) })
}

// The margin is in thousandths of a square, here and below.
pub fn Sketch.edges(self, margin: Int = 0) -> List<Edge> {
  footprint.edges_of(@polygons(@outlines()), @polygons(@clouds), margin * @place.square / 1000)
}

pub fn Sketch.is_in_margin(self, spot: Spot, margin: Int) -> Bool {
  @clouds.any(cloud => {
    is_near_ring(cloud.outer, spot, margin)
      or cloud.holes.any(hole => is_near_ring(hole, spot, margin))
  })
}

pub fn Sketch.is_usable(self, spot: Spot) -> Bool {
  @outlines().any(shape => shape.has(spot)) and not @clouds.any(shape => shape.has(spot))
}

fn Shape.has(self, spot: Spot) -> Bool {
  surrounds(@outer, spot) and not @holes.any(hole => surrounds(hole, spot))
}

// Of the edges to the east of the spot, those that go south cancel those that go north.
pub fn surrounds(pegs: [(Peg, Peg)], spot: Spot) -> Bool {
  (x, y) = (F64(spot.x) / 1000, F64(spot.y) / 1000)
  var turns = 0
  for at, (x0, y0) in pegs {
    (x1, y1) = pegs[(at + 1) % pegs.size]
    if (F64(y0) > y) == (F64(y1) > y) { continue }
    if x < F64(x0) + (y - F64(y0)) * F64(x1 - x0) / F64(y1 - y0) { turns += (y1 - y0).sign() }
  }

  turns != 0
}

pub fn is_near_ring(pegs: [(Peg, Peg)], spot: Spot, reach: Int) -> Bool {
  corners = pegs.map(((x, y)) => Spot { x: x * 1000, y: y * 1000 })
  any at, corner in corners {
    comes_near(corner, corners[(at + 1) % corners.size], spot, reach)
  }
}

// Returns true if some of the line between two spots is within reach of a third, on both axes. Each
// axis allows a range of fractions of the way along, and the ranges have to meet.
pub fn comes_near(from: Spot, to: Spot, spot: Spot, reach: Int) -> Bool {
  var first = 0.0, last = 1.0
  for (gap, step) in [(spot.x - from.x, to.x - from.x), (spot.y - from.y, to.y - from.y)] {
    if step == 0 {
      if gap.abs() > reach { return false }
      continue
    }

    (a, b) = (F64(gap - reach) / F64(step), F64(gap + reach) / F64(step))
    first = max(first, min(a, b))
    last = min(last, max(a, b))
  }

  first <= last
}
