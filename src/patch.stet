// A patch is the part of a scene that's in one cell. Dividing it takes no look at the rest.
import ./area
import ./footprint { Edge, are_closed, has_segment, is_clear, is_usable }
import ./grid { Cell, Level, Point }
import ./segment { Segment }
import ./sweep
import ./trapezoid { Trapezoid, any_holds }

pub type Patch {
  pub readonly cell: Cell,
  ground: List<Trapezoid>,
  borders: List<Segment>,
  pub readonly scene: ProofOnly<List<Edge>>,
}
  // Inside the cell, the ground is just what's usable of the whole scene.
  claim every point: Point {
    if @cell.holds(point) { any_holds(@ground, point) == is_usable(@scene, point) }
  }
  // None of the ground is flat, or outside the cell.
  claim every trapezoid in @ground { trapezoid.is_open_in(@scene) and trapezoid.overlaps(@cell) }
  // No edge that reaches the cell has been dropped.
  claim every edge in @scene { edge.segment.avoids(@cell) or @borders.has(edge.segment) }
  // Nothing else has been kept.
  claim every border in @borders { has_segment(@scene, border) and not border.avoids(@cell) }

pub fn Patch.whole(edges: [Edge]) -> Patch {
  proved require are_closed(edges)
  claim result.scene == edges and result.cell == grid.world

  Patch {
    cell: grid.world,
    ground: sweep.usable_ground(edges).filter(trapezoid => trapezoid.overlaps(grid.world)),
    borders: edges.map(edge => edge.segment).filter(segment => segment.touches(grid.world)),
    scene: proof_only(edges),
  }
}

// The point is usable, and it's this patch that covers it.
pub spec fn Patch.needs(self, point: Point) -> Bool {
  @cell.holds(point) and is_usable(@scene, point)
}

pub spec fn Patch.has_ground(self) -> Bool { footprint.has_ground(@scene, @cell) }

pub fn Patch.usable_km2(self) -> F64 { area.within(@ground, @cell) }

// A cell that no edge touches is all alike, so one corner says whether it's usable.
pub fn Patch.is_full(self) -> Bool {
  claim result == is_clear(@scene, @cell)

  corner = Point { x: @cell.west, y: @cell.south }
  @borders.is_empty() and @ground.any(trapezoid => trapezoid.holds(corner))
}

// Returns the smallest cell that has all of this one's usable ground, or none if there's no such
// ground. That's always worth having, since it takes no more of the budget.
pub fn Patch.tightened(take self, max_level: Level) -> Patch? {
  claim if result is some(tight) {
    tight.cell.is_within(old @cell) and tight.scene == old @scene
  }

  claim if result is some(tight) { tight.has_ground() }
  claim if result is some(tight) { tight.cell.level <= max(old @cell.level, max_level) }
  claim every point: Point {
    if (old self).needs(point) { result is some(tight) and tight.cell.holds(point) }
  }

  if @ground.is_empty() { return none }

  var patch = self
  while patch.cell.level < max_level {
    // It only moves to a quarter that has ground.
    invariant not patch.ground.is_empty()

    // Shrinking loses no usable point.
    invariant every point: Point {
      if (old self).needs(point) { patch.cell.holds(point) }
    }

    [only] = patch.used_quarters() else break
    patch = patch.narrowed(only)
  }

  proof trapezoid.overlap_has_ground(patch.ground[0], patch.scene, patch.cell)
  patch
}

// Returns the cells that can take this one's place: each quarter that's needed, tightened.
pub fn Patch.parts(self, max_level: Level) -> List<Patch> {
  require @cell.level < max_level
  claim every part in result { part.cell.is_within(@cell) and part.scene == @scene }
  claim every part in result { part.cell.level <= max_level and part.has_ground() }
  claim every point: Point {
    if @needs(point) { any_covers(result, point) }
  }

  claim are_apart(result)

  var parts = List<Patch>()
  for quarter in @cell.quarters() {
    if @narrowed(quarter).tightened(max_level) is some(part) { parts.push(part) }
  }

  parts
}

fn Patch.used_quarters(self) -> List<Cell> {
  claim every quarter in result { quarter.is_within(@cell) }
  claim every point: Point {
    if @needs(point) {
      any quarter in result { quarter.holds(point) }
    }
  }

  @cell.quarters().filter(quarter => @ground.any(trapezoid => trapezoid.overlaps(quarter)))
}

fn Patch.narrowed(self, cell: Cell) -> Patch {
  proved require cell.is_within(@cell)
  claim result.cell == cell and result.scene == @scene

  prove every edge in @scene {
    if edge.segment.avoids(@cell) { edge.segment.avoids(cell) }
  }

  Patch {
    cell,
    ground: @ground.filter(trapezoid => trapezoid.overlaps(cell)),
    borders: @borders.filter(segment => segment.touches(cell)),
    scene: @scene,
  }
}

pub spec fn are_apart(patches: [Patch]) -> Bool {
  every j in 0..patches.size {
    every i in 0..j { patches[i].cell.is_apart_from(patches[j].cell) }
  }
}

pub spec fn any_covers(patches: [Patch], point: Point) -> Bool {
  any patch in patches { patch.cell.holds(point) }
}
