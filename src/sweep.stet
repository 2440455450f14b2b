// Subtracts the clouds from the outline, and cuts what's left into trapezoids that don't overlap.
//
// It goes from west to east in strips. Inside a strip no edge begins, ends or crosses another, so
// the edges are stacked like shelves, and the gap between two is either all usable or not at all.
import ./footprint { Edge, Layer, Ring }
import ./grid { Coordinate, half_turn }
import ./segment { Segment }
import ./trapezoid { Trapezoid }

pub fn usable_ground(edges: [Edge]) -> List<Trapezoid> {
  waiting = edges.sorted_by(edge => edge.segment.west.x)
  var ground = Ground {}, stack = List<Edge>(), started = 0
  var west: Coordinate = -half_turn
  while west < half_turn {
    while started < waiting.size and waiting[started].segment.west.x <= west {
      stack.push(waiting[started])
      started += 1
    }

    stack.retain(edge => edge.segment.spans(west))
    stack.sort_with((a, b) => a.segment.is_south_of(b.segment, west))
    next_start = if started < waiting.size { waiting[started].segment.west.x } else { half_turn }
    east = strip_end(stack, west, min(next_start, half_turn))
    ground.add_strip(stack, west, east)
    west = east
  }

  ground.trapezoids
}

// Returns how far east, up to `limit`, the stack keeps all its edges in the same order.
fn strip_end(stack: [Edge], west: Coordinate, limit: Coordinate) -> Coordinate {
  var east = limit
  for edge in stack { east = min(east, edge.segment.east.x) }
  for at in 1..stack.size {
    east = crossing(stack[at - 1].segment, stack[at].segment, west, east)
  }

  east
}

// Returns the first x at which the two have changed places, or `east` if there's none before that.
fn crossing(lower: Segment, upper: Segment, west: Coordinate, east: Coordinate) -> Coordinate {
  if not upper.is_south_of(lower, east - 1) { return east }

  var in_order = west, crossed: Coordinate = east - 1
  while crossed - in_order > 1 {
    middle = in_order + (crossed - in_order) / 2
    if upper.is_south_of(lower, middle) { crossed = middle } else { in_order = middle }
  }

  crossed
}

type Ground {
  trapezoids: List<Trapezoid> = [],
  latest_on_floor: Map<Segment, Size> = Map(),  // These are positions in `trapezoids`.
}

// Climbs the stack, and adds each gap that's usable.
fn Ground.add_strip(edit self, stack: [Edge], west: Coordinate, east: Coordinate) {
  var inside = List<Ring>()
  for at in 1..stack.size {
    ring = stack[at - 1].ring
    if inside.has(ring) { inside.retain(other => other != ring) } else { inside.push(ring) }
    if is_covered(inside, :outline) and not is_covered(inside, :cloud) {
      @add(Trapezoid { west, east, floor: stack[at - 1].segment, ceiling: stack[at].segment })
    }
  }
}

// Returns true if a place that's inside just these rings is in one of the layer's polygons.
fn is_covered(inside: [Ring], layer: Layer) -> Bool {
  inside.any(ring => {
    ring.layer == layer and ring.is_outer() and not inside.any(hole => hole.is_hole_in(ring))
  })
}

fn Ground.add(edit self, gap: Trapezoid) {
  // There's nothing between two edges that lie along each other, as when a cloud ends at the
  // outline.
  if gap.floor.compare_at(gap.ceiling, gap.west) == 0
      and gap.floor.compare_at(gap.ceiling, gap.east - 1) == 0 {
    return
  }

  // Most gaps carry on from the last strip. Joining them leaves about one trapezoid for each edge.
  if @latest_on_floor.get(gap.floor) is some(at) {
    edit latest = @trapezoids[at]
    if latest == Trapezoid { ..gap, west: latest.west, east: gap.west } {
      latest.east = gap.east
      return
    }
  }

  @latest_on_floor[gap.floor] = @trapezoids.size
  @trapezoids.push(gap)
}
