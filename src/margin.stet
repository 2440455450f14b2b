// Draws the margin around some edges as one closed figure, which winds around just the ground
// that's near them.
//
// The margin is what a square brush paints as it's dragged along the edges. While it keeps heading
// for the same corner, the border is drawn by the corners on its left and right. So a smooth cloud
// takes two segments for each edge, and they don't cross, however wide the margin is.
import ./date_line { crossings, ends_under, is_closed, winding_of }
import ./grid { Coordinate, Point, degree, full_turn, half_turn }
import ./segment { Fraction, Segment }

part proofs/margin

pub type Margin = Int where 0 <= it <= degree

// Some point of an edge is within reach in both longitude and latitude, perhaps across the date
// line.
pub spec fn is_near(edges: [Segment], point: Point, reach: Int) -> Bool {
  any shift in [-full_turn, 0, full_turn] { any_within(edges, point.x - shift, point.y, reach) }
}

pub spec fn any_within(edges: [Segment], x: Int, y: Int, reach: Int) -> Bool {
  any edge in edges { comes_within(edge, x, y, reach) }
}

pub spec fn comes_within(edge: Segment, x: Int, y: Int, reach: Int) -> Bool {
  opaque
  any way: Fraction { is_within_at(edge, x, y, reach, way) }
}

pub spec fn is_within_at(edge: Segment, x: Int, y: Int, reach: Int, way: Fraction) -> Bool {
  0 <= way.top <= way.bottom
    and way.bottom > 0
    and (x - reach) * way.bottom
      <= edge.west.x * way.bottom + edge.run() * way.top
      <= (x + reach) * way.bottom
    and (y - reach) * way.bottom
      <= edge.west.y * way.bottom + edge.rise() * way.top
      <= (y + reach) * way.bottom
}

pub fn around(edges: [Segment], margin: Margin) -> List<Segment> {
  claim is_closed(result)

  // It holds all that's nearer than the margin, and nothing that's further.
  claim every point: Point {
    if grid.world.holds(point) and is_near(edges, point, margin - 1) {
      winding_of(result, point) != 0
    }
  } by {
    prove every edge in copies_in_reach(edges, margin) {
      if comes_within(edge, point.x, point.y, margin - 1) { is_swept(edge, margin, point) }
    } by {
      near_is_swept(edge, margin, point)
    }
  }

  claim every point: Point {
    if winding_of(result, point) != 0 { is_near(edges, point, margin) }
  } by {
    prove every edge in copies_in_reach(edges, margin) {
      if is_swept(edge, margin, point) { comes_within(edge, point.x, point.y, margin) }
    } by {
      swept_is_near(edge, margin, point)
    }
  }

  painted(copies_in_reach(edges, margin), margin)
}

// An edge near the date line has a margin at both ends of the map.
fn copies_in_reach(edges: [Segment], margin: Margin) -> List<Segment> {
  claim every point: Point {
    if grid.world.holds(point) and is_near(edges, point, margin - 1) {
      any_within(result, point.x, point.y, margin - 1)
    }
  }

  claim every point: Point {
    if any_within(result, point.x, point.y, margin) { is_near(edges, point, margin) }
  }

  moved_copies(edges, -full_turn, margin)
    + moved_copies(edges, 0, margin)
    + moved_copies(edges, full_turn, margin)
}

fn moved_copies(edges: [Segment], shift: Int, margin: Margin) -> List<Segment> {
  claim are_moved(result, edges, shift, margin)

  var copies = List<Segment>()
  for edge in edges {
    proof out_of_reach(edge, shift, margin)
    if edge.west.x + shift <= half_turn + margin and edge.east.x + shift >= -half_turn - margin {
      moved = edge.moved_east(shift)
      proof reach_moves(edge, moved, shift, margin)
      proof reach_moves(edge, moved, shift, margin - 1)
      copies.push(moved)
    }
  }

  copies
}

fn painted(edges: [Segment], margin: Margin) -> List<Segment> {
  claim is_closed(result)
  claim every point: Point {
    (winding_of(result, point) != 0) == any_swept(edges, margin, point)
  }

  first = edges.first() else return []
  var brush = Brush { center: first.start(), margin }.ready_for(first)
  var border = brush.back()
  proof outline_holds(brush)
  for at, edge in edges {
    invariant brush.margin == margin and (at > 0 or brush.center == first.start())
    invariant leads(border, brush.left(), brush.right())
    invariant is_painted(border, brush, edges[..at])

    start = brush.ready_for(edge)
    end = Brush { ..start, center: edge.finish() }
    proof outline_holds(start)
    proof stroke_holds(start, end, edge)
    if start != brush { border.append(brush.front() + start.back()) }
    border.append(start.sides_to(end))
    brush = end
  }

  border + brush.front()
}

// A square that's heading for one of its corners. Every border is drawn counterclockwise, so those
// that overlap never cancel.
data Brush { center: Point, margin: Margin, heads_east: Bool = true, heads_north: Bool = true }
  where center.x.abs() + margin <= 2 * full_turn, center.y.abs() + margin <= 2 * full_turn

// It only turns if it has to, so that a staircase of pixels is one stroke.
fn Brush.ready_for(self, edge: Segment) -> Brush {
  claim result.is_ready_for(edge) and result.margin == @margin

  (from, to) = (edge.start(), edge.finish())
  Brush {
    center: from,
    margin: @margin,
    heads_east: if from.x == to.x { @heads_east } else { from.x < to.x },
    heads_north: if from.y == to.y { @heads_north } else { from.y < to.y },
  }
}

fn Brush.corner(self, is_east: Bool, is_north: Bool) -> Point {
  Point {
    x: if is_east { @center.x + @margin } else { @center.x - @margin },
    y: if is_north { @center.y + @margin } else { @center.y - @margin },
  }
}

fn Brush.left(self) -> Point { @corner(not @heads_north, @heads_east) }
fn Brush.right(self) -> Point { @corner(@heads_north, not @heads_east) }

fn Brush.front(self) -> List<Segment> {
  claim leads(result, @right(), @left())

  tip = @corner(@heads_east, @heads_north)
  [Segment.between(@right(), tip), Segment.between(tip, @left())]
}

fn Brush.back(self) -> List<Segment> {
  claim leads(result, @left(), @right())

  tail = @corner(not @heads_east, not @heads_north)
  [Segment.between(@left(), tail), Segment.between(tail, @right())]
}

fn Brush.sides_to(self, end: Brush) -> List<Segment> {
  [Segment.between(@right(), end.right()), Segment.between(end.left(), @left())]
}
