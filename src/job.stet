// One scene's ground, with the budget and the levels that its cells have to keep to. Every cover
// starts from this, whether it's made or only measured.
import ./footprint { Edge, are_closed, is_usable }
import ./grid { Levels, Point }
import ./outcome { Areas, Outcome }
import ./patch { Patch, any_covers, are_apart }
import ./plan { Budget }
import ./roots { count_roots, roots_of }

pub type Job {
  whole: Patch?,  // the smallest cell that has all the usable ground, if there is any
  pub readonly budget: Budget,
  pub readonly levels: Levels,
  pub readonly edges: ProofOnly<List<Edge>>,
}
  claim are_closed(@edges)
  claim if @whole is some(patch) {
    patch.scene == @edges and patch.has_ground() and patch.cell.level <= @levels.max
  }
  claim every point: Point {
    if @needs(point) { @whole is some(patch) and patch.cell.holds(point) }
  }

// The scene has ground in more cells of the coarsest level than its budget, so no listing of it
// could keep every rule.
pub data OverBudget { budget: Budget }

pub fn Job.new(edges: [Edge], budget: Budget, levels: Levels) -> Job {
  proved require are_closed(edges)
  claim result.edges == edges and result.budget == budget and result.levels == levels

  whole = Patch.whole(edges).tightened(levels.max)
  Job { whole, budget, levels, edges: proof_only(edges) }
}

// The point is on the map, and usable.
pub spec fn Job.needs(self, point: Point) -> Bool {
  grid.world.holds(point) and is_usable(@edges, point)
}

pub fn Job.usable_km2(self) -> F64 { @whole?.usable_km2() else 0 }

// Fails just if `roots` would, but without making them, since they may not fit in memory.
pub fn Job.check_budget(self) { _ = @root_count() }

// Measures the cover that has just the roots, which is the one with the fewest cells.
pub fn Job.coarsest(self) -> Outcome {
  @root_count().plus(Outcome { areas: Areas { usable: @usable_km2() } })
}

fn Job.root_count(self) -> Outcome {
  whole = @whole else return Outcome {}
  count_roots(whole, @levels, @budget) else fail OverBudget { budget: @budget }
}

// This checks the budget itself, so that the count needn't be trusted.
pub fn Job.roots(take self) -> List<Patch> {
  claim if old @levels.min == 0 { succeeds }
  claim if succeeds { are_fit(result, old @budget, old @levels) }
  claim if succeeds {
    every root in result { root.scene == old @edges }
  }

  claim if succeeds {
    every point: Point {
      if (old self).needs(point) { any_covers(result, point) }
    }
  }

  whole = take @whole else return []
  roots = roots_of(whole, @levels)
  if roots.size > @budget { fail OverBudget { budget: @budget } }
  roots
}

// These are patches of one scene, and could be listed together.
pub spec fn are_fit(patches: [Patch], budget: Budget, levels: Levels) -> Bool {
  patches.size <= budget and are_apart(patches) and every patch in patches {
    levels.min <= patch.cell.level <= levels.max
      and patch.has_ground()
      and patch.scene == patches[0].scene
  }
}
