// The simple shape that usable ground is cut into.
import ./footprint { Edge, has_ground, has_segment, is_hairline, is_usable }
import ./grid { Cell, Coordinate, Point }
import ./segment { Segment }

part proofs/trapezoid

// The ground between two meridians, from one segment up to another. As with a cell, its north and
// east borders are left out.
pub data Trapezoid { west: Coordinate, east: Coordinate, floor: Segment, ceiling: Segment }

pub fn Trapezoid.holds(self, point: Point) -> Bool {
  @west <= point.x < @east
    and @floor.side_of(point.x, point.y) >= 0
    and @ceiling.side_of(point.x, point.y) < 0
}

// Returns true if the two share some ground. Sharing a border isn't enough.
pub fn Trapezoid.overlaps(self, cell: Cell) -> Bool {
  claim every point: Point {
    if @holds(point) and cell.holds(point) { result }
  } by {
    (first, last) = (max(@west, cell.west), min(@east, cell.east()) - 1)
    segment.corners_bound_side(@floor, first, cell.south, last, cell.north() - 1, point)
    segment.corners_bound_side(@ceiling, first, cell.south, last, cell.north() - 1, point)
  }

  (west, east) = (max(@west, cell.west), min(@east, cell.east()))
  if west >= east { return false }

  top = cell.north() - 1
  (@floor.side_of(west, top) >= 0 or @floor.side_of(east - 1, top) >= 0)
    and (@ceiling.side_of(west, cell.south) < 0 or @ceiling.side_of(east - 1, cell.south) < 0)
}

// Its floor and ceiling are edges of the scene, which run its whole width without changing places.
pub spec fn Trapezoid.is_gap_in(self, edges: [Edge]) -> Bool {
  has_segment(edges, @floor)
    and has_segment(edges, @ceiling)
    and max(@floor.west.x, @ceiling.west.x) <= @west < @east <= min(@floor.east.x, @ceiling.east.x)
    and @floor.stays_under(@ceiling, @west, @east)
}

// It's such a gap, and has some height.
pub spec fn Trapezoid.is_open_in(self, edges: [Edge]) -> Bool {
  opaque
  @is_gap_in(edges) and not @floor.is_in_line_with(@ceiling)
}

pub spec fn any_holds(ground: [Trapezoid], point: Point) -> Bool {
  any trapezoid in ground { trapezoid.holds(point) }
}
