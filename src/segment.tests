import ./grid { degree, half_turn, quarter_turn }
import ./sketches { cell_at }

fn line(x0: Coordinate, y0: Coordinate, x1: Coordinate, y1: Coordinate) -> Segment {
  Segment.between(Point { x: x0, y: y0 }, Point { x: x1, y: y1 })
}

type Step = Int where -2 <= it <= 5

test "a segment touches a cell if a walk along it does" (x0: Step, y0: Step, x1: Step, y1: Step) {
  // The cell is three steps wide. Each length up to 7 divides 840, so the walk lands on every
  // border that it crosses.
  step = 15 * degree
  cell = cell_at(west: 0, south: 0, level: 3)
  is_reached = any t in 0..=840 {
    0 <= 840 * x0 + t * (x1 - x0) <= 840 * 3 and 0 <= 840 * y0 + t * (y1 - y0) <= 840 * 3
  }

  expect line(x0 * step, y0 * step, x1 * step, y1 * step).touches(cell) == is_reached
}

test "one unit decides whether a long segment touches a corner" {
  cell = cell_at(west: 0, south: 0, level: 24)
  expect line(-quarter_turn, quarter_turn, quarter_turn, -quarter_turn).touches(cell)
  expect not line(-quarter_turn, quarter_turn - 1, quarter_turn, -quarter_turn).touches(cell)
}

test "segments that are almost the same change order exactly where they cross" {
  steep = line(-half_turn, -quarter_turn, half_turn, quarter_turn)
  shallow = line(-half_turn, 1 - quarter_turn, half_turn, quarter_turn - 1)
  expect steep.compare_at(shallow, -1) < 0
  expect steep.compare_at(shallow, 0) == 0
  expect steep.compare_at(shallow, 1) > 0
  expect steep.is_south_of(shallow, -1) and shallow.is_south_of(steep, 0)
  expect not steep.is_south_of(steep, 0)
}
