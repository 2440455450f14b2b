// Draws the margin around some edges as one closed figure, which winds around just the ground
// that's near them.
//
// The margin is what a square brush paints as it's dragged along the edges. While it keeps heading
// for the same corner, the border is drawn by the corners on its left and right. So a smooth cloud
// takes two segments for each edge, and they don't cross, however wide the margin is.
//
// A turn adds two segments as long as the brush is wide. Level ones are costly, since the sweep
// climbs over them in every strip that they span, and a slightly turned pixel mask turns at every
// corner. So where the brush goes back over its own paint, one coat is taken off, and the level
// segments that then run against each other cancel.
import ./date_line { crossings, ends_under, is_closed, winding_of }
import ./grid { Coordinate, Point, degree, full_turn, half_turn }
import ./segment { Fraction, Segment }

part proofs/margin

pub type Margin = Int where 0 <= it <= degree

// Some point of an edge is within reach in both longitude and latitude, perhaps across the date
// line.
pub spec fn is_near(edges: [Segment], point: Point, reach: Int) -> Bool {
  any shift in [-full_turn, 0, full_turn] { any_within(edges, point.x - shift, point.y, reach) }
}

pub spec fn any_within(edges: [Segment], x: Int, y: Int, reach: Int) -> Bool {
  any edge in edges { comes_within(edge, x, y, reach) }
}

pub spec fn comes_within(edge: Segment, x: Int, y: Int, reach: Int) -> Bool {
  opaque
  any way: Fraction { is_within_at(edge, x, y, reach, way) }
}

pub spec fn is_within_at(edge: Segment, x: Int, y: Int, reach: Int, way: Fraction) -> Bool {
  0 <= way.top <= way.bottom
    and way.bottom > 0
    and (x - reach) * way.bottom
      <= edge.west.x * way.bottom + edge.run() * way.top
      <= (x + reach) * way.bottom
    and (y - reach) * way.bottom
      <= edge.west.y * way.bottom + edge.rise() * way.top
      <= (y + reach) * way.bottom
}

pub fn around(edges: [Segment], margin: Margin) -> List<Segment> {
  claim is_closed(result)

  // It holds all that's nearer than the margin, and nothing that's further.
  claim every point: Point {
    if grid.world.holds(point) and is_near(edges, point, margin - 1) {
      winding_of(result, point) != 0
    }
  } by {
    prove every edge in copies_in_reach(edges, margin) {
      if comes_within(edge, point.x, point.y, margin - 1) { is_swept(edge, margin, point) }
    } by {
      near_is_swept(edge, margin, point)
    }
  }

  claim every point: Point {
    if winding_of(result, point) != 0 { is_near(edges, point, margin) }
  } by {
    prove every edge in copies_in_reach(edges, margin) {
      if is_swept(edge, margin, point) { comes_within(edge, point.x, point.y, margin) }
    } by {
      swept_is_near(edge, margin, point)
    }
  }

  shortened(painted(copies_in_reach(edges, margin), margin))
}

// An edge near the date line has a margin at both ends of the map.
fn copies_in_reach(edges: [Segment], margin: Margin) -> List<Segment> {
  claim every point: Point {
    if grid.world.holds(point) and is_near(edges, point, margin - 1) {
      any_within(result, point.x, point.y, margin - 1)
    }
  }

  claim every point: Point {
    if any_within(result, point.x, point.y, margin) { is_near(edges, point, margin) }
  }

  moved_copies(edges, -full_turn, margin)
    + moved_copies(edges, 0, margin)
    + moved_copies(edges, full_turn, margin)
}

fn moved_copies(edges: [Segment], shift: Int, margin: Margin) -> List<Segment> {
  claim are_moved(result, edges, shift, margin)

  var copies = List<Segment>()
  for edge in edges {
    proof out_of_reach(edge, shift, margin)
    if edge.west.x + shift <= half_turn + margin and edge.east.x + shift >= -half_turn - margin {
      moved = edge.moved_east(shift)
      proof reach_moves(edge, moved, shift, margin)
      proof reach_moves(edge, moved, shift, margin - 1)
      copies.push(moved)
    }
  }

  copies
}

fn painted(edges: [Segment], margin: Margin) -> List<Segment> {
  claim is_closed(result)
  claim every point: Point {
    (winding_of(result, point) != 0) == any_swept(edges, margin, point)
  }

  first = edges.first() else return []
  var brush = Brush { center: first.start(), margin }.ready_for(first)
  var border = brush.back()

  // A stroke goes from one turn to the next. This one began at `turn`, and the last at `earlier`.
  var turn = brush, earlier = brush
  proof outline_holds(brush)
  for at, edge in edges {
    invariant brush.margin == margin and (at > 0 or brush.center == first.start())
    invariant leads(border, brush.left(), brush.right())
    invariant is_painted(border, brush, edges[..at])
    invariant has_coats(border, earlier, turn, brush)

    start = brush.ready_for(edge)
    end = Brush { ..start, center: edge.finish() }
    proof outline_holds(start)
    proof stroke_holds(start, end, edge)
    if brush.is_quarter_turn_from(start) {
      coat = second_coat(earlier, turn, brush)
      proof loop_joins(border, coat, brush)
      border.append(coat)
      proof sides_join(border, brush, start)
      border.append(brush.turn_to(start))
      earlier = turn
      turn = start
    } else if start != brush {
      border.append(brush.front() + start.back())
      earlier = start
      turn = start
    }

    prove is_painted(border, start, edges[..at]) or start.center != brush.center
    prove has_coats(border, earlier, turn, start)
    proof sides_join(border, start, end)
    border.append(start.sides_to(end))
    brush = end
  }

  border + brush.front()
}

// If the brush went north and back south, or south and back north, it left a strip at the turn and
// has now painted it again. This goes clockwise around that strip, to take one coat off.
fn second_coat(earlier: Brush, turn: Brush, now: Brush) -> List<Segment> {
  claim is_loop(result)
  claim every point: Point {
    -Int(earlier.holds(point) and not turn.holds(point) and now.holds(point))
      <= winding_of(result, point)
      <= 0
  }

  (west, east) = (max(earlier.west(), now.west()), min(earlier.east(), now.east()))
  (south, north) = (max(earlier.south(), now.south()), min(earlier.north(), now.north()))
  if turn.center.y > now.center.y {
    clockwise(west, south, east, min(north, turn.south()))
  } else {
    clockwise(west, max(south, turn.north()), east, north)
  }
}

fn clockwise(
  west: Coordinate,
  south: Coordinate,
  east: Coordinate,
  north: Coordinate,
) -> List<Segment> {
  claim is_loop(result)
  claim every point: Point {
    winding_of(result, point) == -Int(west <= point.x < east and south <= point.y < north)
  }

  if west >= east or south >= north { return [] }

  (a, b) = (Point { x: west, y: south }, Point { x: west, y: north })
  (c, d) = (Point { x: east, y: north }, Point { x: east, y: south })
  [Segment.between(a, b), Segment.between(b, c), Segment.between(c, d), Segment.between(d, a)]
}

// Returns the same figure, without the stretches where two level segments run against each other.
fn shortened(border: [Segment]) -> List<Segment> {
  claim is_same_figure(result, border)

  var kept = border.filter(segment => segment.rise() != 0)
  level = border.filter(segment => segment.rise() == 0).sorted_by(it => (it.west.y, it.west.x))
  spec sloped = kept
  proof parts_make_figure(border, sloped, level)
  var unpaired = List<Segment>()
  for at, next in level {
    invariant is_same_figure(kept + unpaired, sloped + level[..at])

    pair_up(edit kept, edit unpaired, next)
  }

  kept + unpaired
}

// If the last unpaired segment is opposed to the next, this keeps just what sticks out at each end.
fn pair_up(edit kept: List<Segment>, edit unpaired: List<Segment>, next: Segment) {
  claim is_same_figure(kept + unpaired, old kept + old unpaired + [next])

  last = unpaired.pop() else return unpaired.push(next)
  if not are_opposed(last, next) { return unpaired.extend([last, next]) }

  one_end = Segment.between(last.start(), next.finish())
  other_end = Segment.between(next.start(), last.finish())
  proof finishes_swap(last, next, one_end, other_end)
  kept.extend([one_end, other_end])
}

// They're level, and go opposite ways along some of the same stretch.
fn are_opposed(a: Segment, b: Segment) -> Bool {
  a.rise() == 0
    and b.rise() == 0
    and a.west.y == b.west.y
    and a.is_reversed != b.is_reversed
    and max(a.west.x, b.west.x) < min(a.east.x, b.east.x)
}

// A square that's heading for one of its corners. Every stroke is drawn counterclockwise, so those
// that overlap never cancel.
data Brush { center: Point, margin: Margin, heads_east: Bool = true, heads_north: Bool = true }
  where center.x.abs() + margin <= 2 * full_turn, center.y.abs() + margin <= 2 * full_turn

// It only turns if it has to, so that a staircase of pixels is one stroke.
fn Brush.ready_for(self, edge: Segment) -> Brush {
  claim result.is_ready_for(edge) and result.margin == @margin

  (from, to) = (edge.start(), edge.finish())
  Brush {
    center: from,
    margin: @margin,
    heads_east: if from.x == to.x { @heads_east } else { from.x < to.x },
    heads_north: if from.y == to.y { @heads_north } else { from.y < to.y },
  }
}

fn Brush.is_quarter_turn_from(self, other: Brush) -> Bool {
  @center == other.center
    and (@heads_east == other.heads_east) != (@heads_north == other.heads_north)
}

fn Brush.west(self) -> Coordinate { @center.x - @margin }
fn Brush.east(self) -> Coordinate { @center.x + @margin }
fn Brush.south(self) -> Coordinate { @center.y - @margin }
fn Brush.north(self) -> Coordinate { @center.y + @margin }

fn Brush.corner(self, is_east: Bool, is_north: Bool) -> Point {
  Point {
    x: if is_east { @east() } else { @west() },
    y: if is_north { @north() } else { @south() },
  }
}

fn Brush.left(self) -> Point { @corner(not @heads_north, @heads_east) }
fn Brush.right(self) -> Point { @corner(@heads_north, not @heads_east) }

fn Brush.front(self) -> List<Segment> {
  claim leads(result, @right(), @left())

  tip = @corner(@heads_east, @heads_north)
  [Segment.between(@right(), tip), Segment.between(tip, @left())]
}

fn Brush.back(self) -> List<Segment> {
  claim leads(result, @left(), @right())

  tail = @corner(not @heads_east, not @heads_north)
  [Segment.between(@left(), tail), Segment.between(tail, @right())]
}

fn Brush.sides_to(self, end: Brush) -> List<Segment> {
  [Segment.between(@right(), end.right()), Segment.between(end.left(), @left())]
}

// In a quarter turn, the left and right corners each move along one side of the brush.
fn Brush.turn_to(self, next: Brush) -> List<Segment> {
  proved require @is_quarter_turn_from(next) and next.margin == @margin
  claim every point: Point {
    winding_of(result, point) + winding_of(next.front(), point) == winding_of(@front(), point)
  } by {
    top_and_bottom(self, point)
    top_and_bottom(next, point)
    along_an_axis(result[0], point)
    along_an_axis(result[1], point)
  }

  @sides_to(next)
}
