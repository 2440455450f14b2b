// Areas on the ground, in square kilometers. They rank cells and fill the report, but never decide
// whether a cell is needed or full.
//
// On a sphere, the area between two curves is proportional to its width in longitude, times the
// difference between the curves' mean sines of latitude.
import ./grid { Cell, Coordinate, degree, quarter_turn }
import ./segment { Segment }
import ./trapezoid { Trapezoid }

// A sphere of this radius has the same surface as the WGS 84 ellipsoid.
const earth_radius_km = 6371.0072

pub fn of_cell(cell: Cell) -> F64 { band(cell.side(), sine(cell.south), sine(cell.north())) }

// Returns a whole number in proportion to the cell's area. A cell's quarters add up to it exactly,
// so rounding can't make a useless split look like a gain. The world weighs 2^62.
pub fn weight(cell: Cell) -> Int {
  (scaled_sine(cell.north()) - scaled_sine(cell.south)) << (grid.finest_level - cell.level)
}

// Returns the cell's area in proportion to a scene's usable area, which weighs `usable_weight`.
// Unlike `weight`, this is as precise as a float, even for a tiny cell beside a pole, but quarters
// only add up to within rounding.
pub fn relative_weight(cell: Cell, usable_km2: F64) -> Int {
  ratio = min(of_cell(cell) / usable_km2, max_ratio)
  (ratio * F64(usable_weight)).round().to_int() else panic("the scene has a usable area")
}

pub const usable_weight = 1 << 52

// No target allows a cell that's this many times the usable area, so larger ones can weigh the
// same.
pub const max_ratio = 128.0

fn scaled_sine(latitude: Coordinate) -> Int {
  (sine(latitude) * F64(1 << 37)).round().to_int() else panic("a sine is between -1 and 1")
}

// The top cell goes on past the north pole, where there's no ground.
fn sine(latitude: Coordinate) -> F64 { radians(F64(min(latitude, quarter_turn))).sin() }

// Returns how much of the ground is in the cell.
pub fn within(ground: [Trapezoid], cell: Cell) -> F64 {
  ground.sum(trapezoid => {
    (west, east) = (max(trapezoid.west, cell.west), min(trapezoid.east, cell.east()))
    if west >= east { return 0.0 }

    // In a sliver, rounding can put the ceiling a hair below the floor.
    floor = mean_sine(trapezoid.floor, west, east, cell)
    band(east - west, floor, max(floor, mean_sine(trapezoid.ceiling, west, east, cell)))
  })
}

fn band(width: Int, south_sine: F64, north_sine: F64) -> F64 {
  earth_radius_km * earth_radius_km * radians(F64(width)) * (north_sine - south_sine)
}

// Averages the sine of the latitude along part of a segment. Where that's north or south of the
// cell, it follows the cell's border instead.
fn mean_sine(segment: Segment, west: Coordinate, east: Coordinate, cell: Cell) -> F64 {
  (start, end) = (latitude_at(segment, west), latitude_at(segment, east))
  (low, high) = (min(start, end), max(start, end))
  (south, north) = (radians(F64(cell.south)), radians(F64(cell.north())))
  (from, to) = (low.clamp(south, north), high.clamp(south, north))
  if from == to { return from.sin() }

  // This is cos(from) - cos(to), in a form that keeps its precision when the two are close.
  inside = 2 * ((from + to) / 2).sin() * ((to - from) / 2).sin()
  ((from - low) * from.sin() + inside + (high - to) * to.sin()) / (high - low)
}

fn latitude_at(segment: Segment, x: Coordinate) -> F64 {
  radians(F64(segment.west.y) + F64(segment.rise()) * F64(x - segment.west.x) / F64(segment.run()))
}

fn radians(units: F64) -> F64 { (units / F64(degree)).to_radians() }
