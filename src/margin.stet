// Draws the margin around some edges as one closed figure, which winds around just the ground
// that's near them.
//
// The margin is what a square brush paints as it's dragged along the edges. While it keeps heading
// for the same corner, the border is drawn by the corners on its left and right. So a smooth cloud
// takes two segments for each edge, and they don't cross, however wide the margin is.
import ./date_line { is_closed }
import ./grid { Point, degree, full_turn, half_turn }
import ./segment { Segment }

pub type Margin = Int where 0 <= it <= degree

pub fn around(edges: [Segment], margin: Margin) -> List<Segment> {
  painted(copies_in_reach(edges, margin), margin)
}

// An edge near the date line has a margin at both ends of the map.
fn copies_in_reach(edges: [Segment], margin: Margin) -> List<Segment> {
  var copies = List<Segment>()
  for shift in [-full_turn, 0, full_turn] {
    for edge in edges {
      if edge.west.x + shift <= half_turn + margin and edge.east.x + shift >= -half_turn - margin {
        copies.push(edge.moved_east(shift))
      }
    }
  }

  copies
}

fn painted(edges: [Segment], margin: Margin) -> List<Segment> {
  first = edges.first() else return []
  var brush = Brush { center: first.start(), margin }.ready_for(first)
  var border = brush.back()
  for edge in edges {
    start = brush.ready_for(edge)
    if start != brush { border.append(brush.front() + start.back()) }
    brush = Brush { ..start, center: edge.finish() }
    border.append(start.sides_to(brush))
  }

  border + brush.front()
}

// A square that's heading for one of its corners. Every border is drawn counterclockwise, so those
// that overlap never cancel.
data Brush { center: Point, margin: Margin, heads_east: Bool = true, heads_north: Bool = true }
  where center.x.abs() + margin <= 2 * full_turn, center.y.abs() + margin <= 2 * full_turn

// It only turns if it has to, so that a staircase of pixels is one stroke.
fn Brush.ready_for(self, edge: Segment) -> Brush {
  (from, to) = (edge.start(), edge.finish())
  Brush {
    center: from,
    margin: @margin,
    heads_east: if from.x == to.x { @heads_east } else { from.x < to.x },
    heads_north: if from.y == to.y { @heads_north } else { from.y < to.y },
  }
}

fn Brush.corner(self, is_east: Bool, is_north: Bool) -> Point {
  Point {
    x: if is_east { @center.x + @margin } else { @center.x - @margin },
    y: if is_north { @center.y + @margin } else { @center.y - @margin },
  }
}

fn Brush.left(self) -> Point { @corner(not @heads_north, @heads_east) }
fn Brush.right(self) -> Point { @corner(@heads_north, not @heads_east) }

fn Brush.front(self) -> List<Segment> {
  tip = @corner(@heads_east, @heads_north)
  [Segment.between(@right(), tip), Segment.between(tip, @left())]
}

fn Brush.back(self) -> List<Segment> {
  tail = @corner(not @heads_east, not @heads_north)
  [Segment.between(@left(), tail), Segment.between(tail, @right())]
}

fn Brush.sides_to(self, end: Brush) -> List<Segment> {
  [Segment.between(@right(), end.right()), Segment.between(end.left(), @left())]
}
