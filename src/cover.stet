// Turns a scene's ground into its list of cells.
import ./area
import ./footprint { has_ground, is_clear, is_usable }
import ./grid { Cell, Levels, Point }
import ./job { Job, are_fit }
import ./outcome { Areas, Outcome }
import ./patch { Patch, any_covers }
import ./plan { Budget, Unfinished }
import ./target { Target, area_ratio, rounding }

pub data Listed { cell: Cell, is_full: Bool }
pub data Cover { cells: List<Listed>, usable_km2: F64 }

// A scene with no usable ground has no cells.
pub fn Cover.of(take job: Job, target: Target? = none) -> Cover {
  spec edges = (old job).edges
  spec budget = (old job).budget
  spec levels = (old job).levels

  // With no coarsest level, any budget will do.
  claim if levels.min == 0 { succeeds }

  // Every usable point on the map is in one of the cells.
  claim if succeeds {
    every point: Point {
      if grid.world.holds(point) and is_usable(edges, point) {
        any listed in result.cells { listed.cell.holds(point) }
      }
    }
  }

  // A cell is marked full if it avoids all clouds and edges, and only then.
  claim if succeeds {
    every listed in result.cells { listed.is_full == is_clear(edges, listed.cell) }
  }

  // Every point in a full cell is usable.
  claim if succeeds {
    every listed in result.cells {
      if listed.is_full {
        every point: Point {
          if listed.cell.holds(point) { is_usable(edges, point) }
        }
      }
    }
  } by {
    footprint.clear_is_usable(edges, listed.cell)
  }

  // Every cell has a usable point, or else a hairline that's too thin to hold one.
  claim if succeeds {
    every listed in result.cells { has_ground(edges, listed.cell) }
  }

  // No cell is coarser or finer than the levels that were asked for.
  claim if succeeds {
    every listed in result.cells { levels.min <= listed.cell.level <= levels.max }
  }

  // The cells never exceed the budget.
  claim if succeeds { result.cells.size <= budget }

  // No point is in two cells.
  claim if succeeds {
    every point: Point {
      every j in 0..result.cells.size {
        every i in 0..j {
          not (result.cells[i].cell.holds(point) and result.cells[j].cell.holds(point))
        }
      }
    }
  }

  job.check_budget()
  room = job.budget
  Unsplit.of(job).cover(target, room) catch Unfinished(_) {
    panic("a search that has room for its whole budget is never stopped")
  }
}

// Measures the cover that `Cover.of` would give, unless the search for it goes far past `room`
// cells. The job should be known to fit its budget, since this makes all of its roots.
pub fn measure(take job: Job, goal: Target, room: Int) -> Outcome {
  Unsplit.of(job).cover(goal, room).outcome()
}

pub fn Cover.areas(self) -> Areas {
  Areas { usable: @usable_km2, listed: @cells.sum(listed => area.of_cell(listed.cell)) }
}

pub fn Cover.outcome(self) -> Outcome { Outcome { cell_count: @cells.size, areas: @areas() } }

// A scene that misses its target has the cells that it would have with no target, which miss too.
pub proof fn a_miss_is_listed_plainly(job: Job, goal: Target) {
  claim if Cover.of(job, goal) returns cover and Cover.of(job) returns plain {
    cover.areas().meets(goal) or identical(cover, plain)
  }
}

// A job whose roots have been made.
type Unsplit { roots: List<Patch>, usable_km2: F64, budget: Budget, levels: Levels }
  claim are_fit(@roots, @budget, @levels)

fn Unsplit.of(take job: Job) -> Unsplit {
  (usable_km2, budget, levels) = (job.usable_km2(), job.budget, job.levels)
  Unsplit { roots: job.roots(), usable_km2, budget, levels }
}

// A cover that's made and one that's measured are both chosen here, so they're always the same.
fn Unsplit.cover(take self, target: Target?, room: Int) -> Cover {
  claim if room >= old @budget { succeeds }

  if target is some(goal) and @meeting(goal, room) is some(cover) { return cover }
  @best()
}

// Returns the fewest cells that meet the target, if any are found.
fn Unsplit.meeting(self, goal: Target, room: Int) -> Cover? {
  coarsest = (copy self).after(Set())
  if coarsest.areas().meets(goal) { return coarsest }

  // An overstatement such as 40.625% may be written either way, so only the cover itself can tell.
  for leeway in [1 + rounding, 1 - rounding] {
    ratio = area_ratio(goal) * leeway
    splits = try plan.fewest_splits(@roots, @budget, @levels.max, @usable_km2, ratio, room)
    cover = (copy self).after(splits)
    if cover.areas().meets(goal) { return cover }
  }

  none
}

// Returns the cells with the least area that the budget allows.
fn Unsplit.best(take self) -> Cover {
  if @roots.is_empty() { return @after(Set()) }

  splits = plan.cells_to_split(@roots, @budget, @levels.max)
  @after(splits)
}

fn Unsplit.after(take self, splits: Set<Cell>) -> Cover {
  cells = refined(take @roots, splits, @budget, @levels)
    .map(patch => Listed { cell: patch.cell, is_full: patch.is_full() })
  Cover { cells, usable_km2: @usable_km2 }
}

// Makes the planned splits. It keeps to the budget itself, so that the plan needn't be trusted.
fn refined(
  take roots: List<Patch>,
  splits: Set<Cell>,
  budget: Budget,
  levels: Levels,
) -> List<Patch> {
  proved require are_fit(roots, budget, levels)
  claim are_fit(result, budget, levels)
  claim every patch in result {
    any root in old roots { patch.scene == root.scene }
  }

  claim every point: Point {
    if any root in old roots { root.needs(point) } { any_covers(result, point) }
  }

  var patches = roots, at = 0
  while at < patches.size {
    invariant are_fit(patches, budget, levels)
    invariant every patch in patches {
      any root in old roots { patch.scene == root.scene }
    }

    invariant every point: Point {
      if any root in old roots { root.needs(point) } { any_covers(patches, point) }
    }

    if splits.has(patches[at].cell) and patches[at].cell.level < levels.max {
      parts = patches[at].parts(levels.max)
      if patches.size - 1 + parts.size <= budget {
        swap_in(edit patches, at, parts)
        continue
      }
    }

    at += 1
  }

  patches
}

// Replaces one patch with its parts.
fn swap_in(edit patches: List<Patch>, at: Size, take parts: List<Patch>) {
  claim every point: Point {
    if (any i, patch in old patches { i != at and patch.cell.holds(point) })
        or any_covers(old parts, point) {
      any_covers(patches, point)
    }
  }

  _ = patches.swap_remove(at)
  patches.append(parts)

  // Saying where each patch has gone keeps the search for this proof short.
  spec last = (old patches).size - 1
  prove every i, part in old parts { patches[last + i].cell == part.cell }  // They go last.
  prove every i, patch in old patches {
    i == at or patches[if i == last { at } else { i }].cell == patch.cell
  }
}
