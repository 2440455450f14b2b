// The simple shape that usable ground is cut into.
import ./grid { Coordinate, Point }
import ./segment { Segment }

// The ground between two meridians, from one segment up to another. As with a cell, its north and
// east borders are left out.
pub data Trapezoid { west: Coordinate, east: Coordinate, floor: Segment, ceiling: Segment }

pub fn Trapezoid.holds(self, point: Point) -> Bool {
  @west <= point.x < @east
    and @floor.side_of(point.x, point.y) >= 0
    and @ceiling.side_of(point.x, point.y) < 0
}
