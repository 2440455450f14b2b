import ./footprint { Edge, Ring }
import ./sketches { Peg, Spot }
import ./sweep

// The margin is in quarters of one of the board's squares.
type Quarters = Int where 0 <= it <= 12

// A path needn't be closed, and may have gaps.
data Stop { x: Peg, y: Peg, is_before_gap: Bool }

fn Stop.spot(self) -> Spot { Spot { x: 1000 * @x, y: 1000 * @y } }

const thousandth = degree / 4000

test "a margin holds just the ground that's near an edge" (stops: [Stop; 7], quarters: Quarters) {
  // The board may have the date line for its west or east side.
  west = each(0, -half_turn, half_turn - 8000 * thousandth)
  legs = List
    .filled_by(6, at => (stops[at], stops[at + 1]))
    .filter(leg => not leg.0.is_before_gap)
    .map(((from, to)) => (from.spot(), to.spot()))
  edges = legs.map(((from, to)) => Segment.between(point_at(west, from), point_at(west, to)))
  border = around(edges, 250 * quarters * thousandth)

  ring = Ring { layer: :outline, polygon: 0, number: 0 }
  ground = sweep.usable_ground(border.map(segment => Edge { segment, ring }))
  for on_board in sketches.spots() {
    spot = Spot { x: 2 * on_board.x - 3750, y: 2 * on_board.y - 3500 }
    flat = point_at(west, spot)
    point = Point { ..flat, x: (flat.x + half_turn).floor_mod(full_turn) - half_turn }
    expect ground.any(trapezoid => trapezoid.holds(point))
      == legs.any(((from, to)) => sketches.comes_near(from, to, spot, 250 * quarters))
  }
}

fn point_at(west: Int, spot: Spot) -> Point {
  Point { x: west + spot.x * thousandth, y: spot.y * thousandth }
}

test "a staircase takes about two segments for each edge, whichever way it goes" {
  (east, north) = (each(1, -1), each(1, -1))
  corners = List.filled_by(101, at => Point { x: east * ((at + 1) / 2), y: north * (at / 2) })
  edges = List.filled_by(100, at => Segment.between(corners[at], corners[at + 1]))
  expect around(edges, degree).size <= 208
}

type Pixels = Int where 1 <= it <= 8
type Tilt = Int where -100 <= it <= 100

// The sweep's work goes by how far the segments run east or west, all told.
test "a turned staircase's margin spans the brush only a few times, however many steps it has" (
  steps: [(Pixels, Pixels); 30],
  tilt: Tilt,
) {
  (east, north) = (each(1, -1), each(1, -1))
  var corners: List<Point> = [Point { x: 0, y: 0 }]
  for (across, up) in steps {
    for (x, y) in List.filled(across, (east, 0)) + List.filled(up, (0, north)) {
      last = corners[corners.size - 1]
      corners.push(Point { x: last.x + 1000 * x - tilt * y, y: last.y + tilt * x + 1000 * y })
    }
  }

  edges = List.filled_by(corners.size - 1, at => Segment.between(corners[at], corners[at + 1]))
  brush_width = 2 * degree
  expect around(edges, degree).sum(segment => segment.run()) < 7 * brush_width
}
