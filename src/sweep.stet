// Subtracts the clouds from the outline, and cuts what's left into trapezoids that don't overlap.
//
// It goes from west to east in strips. Inside a strip no edge begins, ends or crosses another, so
// the edges are stacked like shelves, and the gap between two is either all usable or not at all.
import ./footprint { Edge, Layer, Ring, are_closed, is_in_layer, is_in_ring, is_usable, winding }
import ./grid { Coordinate, Point, half_turn }
import ./segment { Segment }
import ./trapezoid { Trapezoid, any_holds }
import ./windings { Windings }

part proofs/sweep

pub fn usable_ground(edges: [Edge]) -> List<Trapezoid> {
  proved require are_closed(edges)

  // Closed rings can't make the sweep crash.
  claim never panics

  // The trapezoids hold every usable point on the map, and no other.
  claim every point: Point {
    any_holds(result, point) == (-half_turn <= point.x < half_turn and is_usable(edges, point))
  }

  claim every trapezoid in result { trapezoid.is_open_in(edges) }

  waiting = edges.sorted_by(edge => edge.segment.west.x)
  var ground = Ground { scene: proof_only(edges) }, stack = List<Edge>(), started = 0
  var west: Coordinate = -half_turn
  while west < half_turn {
    invariant ground.scene == edges and every edge in stack { edges.has(edge) }
    invariant stands_for(stack, waiting[..started], west)
    invariant every point: Point {
      any_holds(ground.trapezoids, point)
        == (-half_turn <= point.x < west and is_usable(edges, point))
    }

    while started < waiting.size and waiting[started].segment.west.x <= west {
      invariant every edge in stack { edges.has(edge) }

      proof both_grow(stack, waiting[..started], waiting[started], west)
      stack.push(waiting[started])
      started += 1
    }

    restack(edit stack, west)
    next_start = if started < waiting.size { waiting[started].segment.west.x } else { half_turn }
    east = strip_end(stack, west, min(next_start, half_turn))
    proof stack_decides(edges, waiting, started, stack, west, east)
    proof footprint.far_north_is_outside(edges, west)
    ground.add_strip(stack, west, east)
    west = east
  }

  ground.trapezoids
}

// Drops the edges that have ended by x, and puts the rest in order from south to north.
fn restack(edit stack: List<Edge>, x: Coordinate) {
  proved require every edge in stack { edge.segment.west.x <= x }
  claim stands_for(stack, old stack, x) and is_in_order(stack, x)
  claim every edge in stack { (old stack).has(edge) }

  stack.retain(edge => edge.segment.spans(x))
  spec kept = stack
  prove stands_for(kept, old stack, x)
  proof can_be_sorted(stack, x)
  stack.sort_with((a, b) => a.segment.is_south_of(b.segment, x))
  proof order_is_ignored(stack, kept)
}

// Returns how far east, up to `limit`, the stack keeps all its edges in the same order.
fn strip_end(stack: [Edge], west: Coordinate, limit: Coordinate) -> Coordinate {
  proved require west < limit and is_in_order(stack, west)
  claim west < result <= limit and is_stacked(stack, west, result)

  var east = limit
  for edge in stack { east = min(east, edge.segment.east.x) }
  for at in 1..stack.size {
    invariant west < east <= limit and every edge in stack { east <= edge.segment.east.x }
    invariant every i in 1..min(at, stack.size) {
      stack[i - 1].segment.stays_under(stack[i].segment, west, east)
    }

    east = crossing(stack[at - 1].segment, stack[at].segment, west, east)
  }

  east
}

// Returns the first x at which the two have changed places, or `east` if there's none before that.
fn crossing(lower: Segment, upper: Segment, west: Coordinate, east: Coordinate) -> Coordinate {
  proved require lower.spans(west) and west < east and not upper.precedes(lower, west)
  claim west < result <= east and lower.stays_under(upper, west, result)

  if not upper.is_south_of(lower, east - 1) {
    proof segment.in_order_between(lower, upper, west, east - 1)
    return east
  }

  var in_order = west, crossed: Coordinate = east - 1
  while crossed - in_order > 1 {
    invariant west <= in_order < crossed < east and not upper.precedes(lower, in_order)

    middle = in_order + (crossed - in_order) / 2
    if upper.is_south_of(lower, middle) { crossed = middle } else { in_order = middle }
  }

  proof segment.in_order_between(lower, upper, west, in_order)
  crossed
}

type Ground {
  trapezoids: List<Trapezoid> = [],
  latest_on_floor: Map<Segment, Size> = Map(),  // These are positions in `trapezoids`.
  scene: ProofOnly<List<Edge>>,
}
  claim every trapezoid in @trapezoids { trapezoid.is_open_in(@scene) }
  claim every _, at in @latest_on_floor { at < @trapezoids.size }

// Climbs the stack, and adds each gap that's usable.
fn Ground.add_strip(edit self, stack: [Edge], west: Coordinate, east: Coordinate) {
  proved require west < east and is_stacked(stack, west, east)
  proved require every edge in stack { @scene.has(edge) }
  proved require not is_usable(stack, grid.far_north(west))

  // Every usable gap has an edge for its ceiling.
  claim never panics
  claim every point: Point {
    any_holds(@trapezoids, point)
      == (any_holds(old @trapezoids, point) or (west <= point.x < east and is_usable(stack, point)))
  }

  var inside = Windings()
  proof gap_is_uniform(stack, west, east, 0, inside)
  for at, floor in stack {
    invariant are_entered(inside, stack[..at])
    invariant every point: Point {
      any_holds(@trapezoids, point)
        == (any_holds(old @trapezoids, point)
          or (west <= point.x < east and is_usable(stack, point) and is_below(stack, at, point)))
    }

    inside.cross(floor)
    proof gap_is_uniform(stack, west, east, at + 1, inside)
    if inside.is_in(:outline) and not inside.is_in(:cloud) and not inside.is_in(:margin) {
      prove floor.segment.passes_under(grid.far_north(west))
      ceiling = stack.get(at + 1) else panic("a ring is closed, so it has an edge further north")
      @add(Trapezoid { west, east, floor: floor.segment, ceiling: ceiling.segment })
    }
  }
}

fn Ground.add(edit self, gap: Trapezoid) {
  proved require gap.is_gap_in(@scene)
  claim every point: Point {
    any_holds(@trapezoids, point) == (any_holds(old @trapezoids, point) or gap.holds(point))
  }

  // Most gaps carry on from the last strip. Joining them leaves about one trapezoid for each edge.
  if @latest_on_floor.get(gap.floor) is some(at) {
    edit latest = @trapezoids[at]
    if latest == Trapezoid { ..gap, west: latest.west, east: gap.west } {
      latest.east = gap.east
      return
    }
  }

  // There's nothing between two edges that lie along each other, as when a cloud ends at the
  // outline.
  if gap.floor.compare_at(gap.ceiling, gap.west) == 0
      and gap.floor.compare_at(gap.ceiling, gap.east - 1) == 0 {
    proof segment.in_order_between(gap.ceiling, gap.floor, gap.west, gap.east - 1)
    return
  }

  @latest_on_floor[gap.floor] = @trapezoids.size
  @trapezoids.push(gap)
}
