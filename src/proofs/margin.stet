part of margin

// The point is in the hexagon that a brush sweeps along the edge, but not on its north or east
// border.
spec fn is_swept(edge: Segment, margin: Margin, point: Point) -> Bool {
  opaque
  edge.west.x - margin <= point.x < edge.east.x + margin
    and min(edge.west.y, edge.east.y) - margin <= point.y < max(edge.west.y, edge.east.y) + margin
    and (edge.run() == 0
      or (is_over_south_side(edge, margin, point) and not is_over_north_side(edge, margin, point)))
}

spec fn is_over_south_side(edge: Segment, margin: Margin, point: Point) -> Bool {
  opaque
  edge.side_of(point.x, point.y) >= -margin * (edge.run() + edge.rise().abs())
}

spec fn is_over_north_side(edge: Segment, margin: Margin, point: Point) -> Bool {
  opaque
  edge.side_of(point.x, point.y) >= margin * (edge.run() + edge.rise().abs())
}

spec fn any_swept(edges: [Segment], margin: Margin, point: Point) -> Bool {
  any edge in edges { is_swept(edge, margin, point) }
}

// The segments would be closed by one more, from the second point back to the first.
spec fn leads(segments: [Segment], from: Point, to: Point) -> Bool {
  (every x: Coordinate { crossings(segments, x) == Int(from.x <= x) - Int(to.x <= x) })
    and every point: Point {
      ends_under(segments, point)
        == Int(from.x == point.x and from.y <= point.y) - Int(to.x == point.x and to.y <= point.y)
    }
}

spec fn Brush.holds(self, point: Point) -> Bool {
  -@margin <= point.x - @center.x < @margin and -@margin <= point.y - @center.y < @margin
}

spec fn Brush.is_ready_for(self, edge: Segment) -> Bool {
  to = edge.finish()
  @center == edge.start()
    and (if @heads_east { @center.x <= to.x } else { to.x <= @center.x })
    and (if @heads_north { @center.y <= to.y } else { to.y <= @center.y })
}

// Once the brush's front has closed it, the border winds around the brush and what it has swept.
spec fn is_painted(border: [Segment], brush: Brush, edges: [Segment]) -> Bool {
  every point: Point {
    turns = winding_of(border, point) + winding_of(brush.front(), point)
    turns >= Int(brush.holds(point))
      and (turns > 0)
        == if edges.is_empty() { brush.holds(point) } else { any_swept(edges, brush.margin, point) }
  }
}

// A brush's back and front wind once around it.
proof fn outline_holds(brush: Brush) {
  claim every point: Point {
    winding_of(brush.back(), point) + winding_of(brush.front(), point) == Int(brush.holds(point))
  } by {
    top_and_bottom(brush, point)
  }
}

// Only a brush's top and bottom can pass under a point. One is in its front, and one in its back.
proof fn top_and_bottom(brush: Brush, point: Point) {
  spec is_spanned = -brush.margin <= point.x - brush.center.x < brush.margin
  spec top = -Int(is_spanned and brush.center.y + brush.margin <= point.y)
  spec bottom = Int(is_spanned and brush.center.y - brush.margin <= point.y)
  claim winding_of(brush.front(), point) == if brush.heads_north { top } else { bottom }
  claim winding_of(brush.back(), point) == if brush.heads_north { bottom } else { top }

  along_an_axis(brush.front()[0], point)
  along_an_axis(brush.front()[1], point)
  along_an_axis(brush.back()[0], point)
  along_an_axis(brush.back()[1], point)
}

proof fn along_an_axis(line: Segment, point: Point) {
  require line.run() == 0 or line.rise() == 0
  claim line.passes_under(point) == (line.spans(point.x) and line.west.y <= point.y)
}

// The two brushes are at the ends of the edge, and are heading along it.
spec fn is_stroke(start: Brush, end: Brush, edge: Segment) -> Bool {
  start.is_ready_for(edge)
    and end.center == edge.finish()
    and end.margin == start.margin
    and end.heads_east == start.heads_east
    and end.heads_north == start.heads_north
}

// A stroke's border winds once around its hexagon, which has the brush in it at both ends.
proof fn stroke_holds(start: Brush, end: Brush, edge: Segment) {
  require is_stroke(start, end, edge)
  claim every point: Point {
    if start.holds(point) or end.holds(point) { is_swept(edge, start.margin, point) }
  } by {
    between_sides(edge, start.center, start.margin, point)
    between_sides(edge, end.center, start.margin, point)
  }

  claim every point: Point {
    winding_of(start.back(), point)
        + winding_of(start.sides_to(end), point)
        + winding_of(end.front(), point)
      == Int(is_swept(edge, start.margin, point))
  } by {
    top_and_bottom(start, point)
    top_and_bottom(end, point)
    sides_pass(start, end, edge, point)
    between_sides(edge, start.center, start.margin, point)
    between_sides(edge, end.center, start.margin, point)
  }
}

// A stroke's sides are its edge, moved to two opposite corners of the brush.
proof fn sides_pass(start: Brush, end: Brush, edge: Segment, point: Point) {
  require is_stroke(start, end, edge)

  spec margin = start.margin
  spec lean = if start.heads_east == start.heads_north { margin } else { -margin }
  spec spans_low = edge.west.x + lean <= point.x < edge.east.x + lean
  spec spans_high = edge.west.x - lean <= point.x < edge.east.x - lean
  spec is_over_low = is_over_south_side(edge, margin, point)
  spec is_over_high = is_over_north_side(edge, margin, point)
  claim winding_of(start.sides_to(end), point)
    == Int(spans_low and is_over_low) - Int(spans_high and is_over_high)
  claim if spans_low and is_over_low { point.y >= min(edge.west.y, edge.east.y) - margin }
  claim if spans_high and not is_over_high { point.y < max(edge.west.y, edge.east.y) + margin }
  claim if spans_low and not is_over_low { point.y < max(edge.west.y, edge.east.y) - margin }
  claim if spans_high and is_over_high { point.y >= min(edge.west.y, edge.east.y) + margin }
  claim if is_over_high { is_over_low }

  if edge.run() == 0 { return }

  sides = start.sides_to(end)
  (low, high) = if start.heads_east { (sides[0], sides[1]) } else { (sides[1], sides[0]) }
  side_moves(edge, low, lean, -margin, point)
  side_moves(edge, high, -lean, margin, point)
  prove lean * edge.rise() == margin * edge.rise().abs()
}

proof fn side_moves(edge: Segment, side: Segment, east: Int, north: Int, point: Point) {
  require side.west.x == edge.west.x + east, side.west.y == edge.west.y + north
  require side.run() == edge.run(), side.rise() == edge.rise()
  claim side.side_of(point.x, point.y)
    == edge.side_of(point.x, point.y) - north * edge.run() + east * edge.rise()
  claim if side.passes_under(point) { point.y >= min(side.west.y, side.east.y) }
  claim if side.spans(point.x) and point.y >= max(side.west.y, side.east.y) {
    side.passes_under(point)
  }
}

// Going away from a side, from the corner of the brush that drew it, never crosses that side.
proof fn between_sides(edge: Segment, center: Point, margin: Margin, point: Point) {
  require center == edge.west or center == edge.east

  spec north = point.y - center.y
  spec east = point.x - center.x
  claim if north >= -margin
      and (edge.rise() <= 0 or east <= margin)
      and (edge.rise() >= 0 or east >= -margin) {
    is_over_south_side(edge, margin, point)
  }

  claim if edge.run() > 0
      and north < margin
      and (edge.rise() <= 0 or east >= -margin)
      and (edge.rise() >= 0 or east <= margin) {
    not is_over_north_side(edge, margin, point)
  }
}

proof fn near_is_swept(edge: Segment, margin: Margin, point: Point) {
  claim if comes_within(edge, point.x, point.y, margin - 1) { is_swept(edge, margin, point) }
}

// The edge starts within reach, or comes within it from the west, the south or the north.
proof fn swept_is_near(edge: Segment, margin: Margin, point: Point) {
  require is_swept(edge, margin, point)
  claim comes_within(edge, point.x, point.y, margin)

  (x, y) = (point.x, point.y)
  prove is_within_at(edge, x, y, margin, Fraction { top: 0, bottom: 1 })
    or is_within_at(edge, x, y, margin, Fraction {
      top: x - margin - edge.west.x,
      bottom: edge.run(),
    })
    or is_within_at(edge, x, y, margin, Fraction {
      top: y - margin - edge.west.y,
      bottom: edge.rise(),
    })
    or is_within_at(edge, x, y, margin, Fraction {
      top: edge.west.y - y - margin,
      bottom: -edge.rise(),
    })
}

// As far as the margin on the map goes, the copies are the edges, moved east.
spec fn are_moved(copies: [Segment], edges: [Segment], shift: Int, margin: Margin) -> Bool {
  (every point: Point {
    if grid.world.holds(point) and any_within(edges, point.x - shift, point.y, margin - 1) {
      any_within(copies, point.x, point.y, margin - 1)
    }
  })
    and every point: Point {
      if any_within(copies, point.x, point.y, margin) {
        any_within(edges, point.x - shift, point.y, margin)
      }
    }
}

proof fn reach_moves(edge: Segment, moved: Segment, shift: Int, reach: Int) {
  require moved.west.x == edge.west.x + shift, moved.west.y == edge.west.y
  require moved.run() == edge.run(), moved.rise() == edge.rise()
  claim every point: Point {
    comes_within(moved, point.x, point.y, reach)
      == comes_within(edge, point.x - shift, point.y, reach)
  }
}

proof fn out_of_reach(edge: Segment, shift: Int, margin: Margin) {
  claim every point: Point {
    if comes_within(edge, point.x - shift, point.y, margin - 1) {
      edge.west.x - margin <= point.x - shift <= edge.east.x + margin
    }
  }
}

spec fn is_loop(segments: [Segment]) -> Bool {
  (every x: Coordinate { crossings(segments, x) == 0 })
    and every point: Point { ends_under(segments, point) == 0 }
}

spec fn is_same_figure(a: [Segment], b: [Segment]) -> Bool {
  (every x: Coordinate { crossings(a, x) == crossings(b, x) }) and every point: Point {
    ends_under(a, point) == ends_under(b, point) and winding_of(a, point) == winding_of(b, point)
  }
}

// Ground that the brush left at its last turn, and has come back to, has at least two coats.
spec fn has_coats(border: [Segment], earlier: Brush, turn: Brush, brush: Brush) -> Bool {
  every point: Point {
    winding_of(border, point) + winding_of(brush.front(), point)
      >= Int(earlier.holds(point) and not turn.holds(point))
        + Int(turn.holds(point) or brush.holds(point))
  }
}

proof fn loop_joins(border: [Segment], more: [Segment], brush: Brush) {
  require leads(border, brush.left(), brush.right()), is_loop(more)
  claim leads(border + more, brush.left(), brush.right())
}

proof fn sides_join(border: [Segment], from: Brush, to: Brush) {
  require leads(border, from.left(), from.right())
  claim leads(border + from.sides_to(to), to.left(), to.right())
}

proof fn parts_make_figure(border: [Segment], sloped: [Segment], level: [Segment]) {
  require sloped == border.filter(segment => segment.rise() != 0)
  require is_permutation(level, border.filter(segment => segment.rise() == 0))
  claim is_same_figure(sloped + level, border)

  order_is_ignored(level, border.filter(segment => segment.rise() == 0))
  prove every point: Point {
    winding_of(border, point) == winding_of(sloped, point) + winding_of(level, point)
  } by {
    windings_add_up(border, point)
  }
}

proof fn order_is_ignored(a: [Segment], b: [Segment]) {
  require is_permutation(a, b)
  claim is_same_figure(a, b)
}

proof fn windings_add_up(border: [Segment], point: Point) {
  claim winding_of(border, point)
    == winding_of(border.filter(segment => segment.rise() != 0), point)
      + winding_of(border.filter(segment => segment.rise() == 0), point)

  if border.size > 0 { windings_add_up(border[..border.size - 1], point) }
}

// What level segments wind around depends only on where they start and finish.
proof fn finishes_swap(a: Segment, b: Segment, c: Segment, d: Segment) {
  require are_opposed(a, b)
  require c == Segment.between(a.start(), b.finish()), d == Segment.between(b.start(), a.finish())
  claim every x: Coordinate {
    a.crossing(x) + b.crossing(x) == c.crossing(x) + d.crossing(x)
  }

  claim every point: Point {
    a.ends_under(point) + b.ends_under(point) == c.ends_under(point) + d.ends_under(point)
  }

  claim every point: Point {
    a.winding(point) + b.winding(point) == c.winding(point) + d.winding(point)
  } by {
    // All four are level.
    along_an_axis(a, point)
    along_an_axis(b, point)
    along_an_axis(c, point)
    along_an_axis(d, point)
  }
}
