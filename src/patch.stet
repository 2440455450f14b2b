// A patch is the part of a scene that's in one cell. Dividing it takes no look at the rest.
import ./area
import ./footprint { Edge }
import ./grid { Cell, Level, Point }
import ./segment { Segment }
import ./sweep
import ./trapezoid { Trapezoid }

pub type Patch { pub readonly cell: Cell, ground: List<Trapezoid>, borders: List<Segment> }

pub fn Patch.whole(edges: [Edge]) -> Patch {
  Patch {
    cell: grid.world,
    ground: sweep.usable_ground(edges),
    borders: edges.map(edge => edge.segment),
  }
}

pub fn Patch.usable_km2(self) -> F64 { area.within(@ground, @cell) }

// A cell that no edge touches is all alike, so one corner says whether it's usable.
pub fn Patch.is_full(self) -> Bool {
  corner = Point { x: @cell.west, y: @cell.south }
  @borders.is_empty() and @ground.any(trapezoid => trapezoid.holds(corner))
}

// Returns the smallest cell that has all of this one's usable ground, or none if there's no such
// ground. That's always worth having, since it takes no more of the budget.
pub fn Patch.tightened(take self, max_level: Level) -> Patch? {
  claim if result is some(tight) { tight.cell.is_within(old @cell) }

  if @ground.is_empty() { return none }

  var patch = self
  while patch.cell.level < max_level {
    [only] = patch.used_quarters() else break
    patch = patch.narrowed(only)
  }

  patch
}

// Returns the cells that can take this one's place: each quarter that's needed, tightened.
pub fn Patch.parts(self, max_level: Level) -> List<Patch> {
  require @cell.level < max_level
  claim every part in result { part.cell.is_within(@cell) }
  claim are_apart(result)

  var parts = List<Patch>()
  for quarter in @cell.quarters() {
    if @narrowed(quarter).tightened(max_level) is some(part) { parts.push(part) }
  }

  parts
}

fn Patch.used_quarters(self) -> List<Cell> {
  @cell.quarters().filter(quarter => @ground.any(trapezoid => trapezoid.overlaps(quarter)))
}

fn Patch.narrowed(self, cell: Cell) -> Patch {
  Patch {
    cell,
    ground: @ground.filter(trapezoid => trapezoid.overlaps(cell)),
    borders: @borders.filter(segment => segment.touches(cell)),
  }
}

pub spec fn are_apart(patches: [Patch]) -> Bool {
  every j in 0..patches.size {
    every i in 0..j { patches[i].cell.is_apart_from(patches[j].cell) }
  }
}
