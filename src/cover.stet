// Turns a scene's edges into its list of cells.
import ./area
import ./footprint { Edge, are_closed, has_ground, is_clear, is_usable }
import ./grid { Cell, Levels, Point }
import ./outcome { Areas, Outcome }
import ./patch { Patch, any_covers, are_apart }
import ./plan { Budget, Unfinished }
import ./roots { count_roots, roots_of }
import ./target { Target, area_ratio, rounding }

pub data Listed { cell: Cell, is_full: Bool }
pub data Cover { cells: List<Listed>, usable_km2: F64 }

// The scene has ground in more cells of the coarsest level than its budget, so no listing of it
// could keep every rule.
pub data OverBudget { budget: Budget }

// A scene with no usable ground has no cells.
pub fn Cover.of(edges: [Edge], budget: Budget, levels: Levels, target: Target? = none) -> Cover {
  proved require are_closed(edges)

  // With no coarsest level, any budget will do.
  claim if levels.min == 0 { succeeds }

  // Every usable point on the map is in one of the cells.
  claim if succeeds {
    every point: Point {
      if grid.world.holds(point) and is_usable(edges, point) {
        any listed in result.cells { listed.cell.holds(point) }
      }
    }
  }

  // A cell is marked full if it avoids all clouds and edges, and only then.
  claim if succeeds {
    every listed in result.cells { listed.is_full == is_clear(edges, listed.cell) }
  }

  // Every point in a full cell is usable.
  claim if succeeds {
    every listed in result.cells {
      if listed.is_full {
        every point: Point {
          if listed.cell.holds(point) { is_usable(edges, point) }
        }
      }
    }
  } by {
    footprint.clear_is_usable(edges, listed.cell)
  }

  // Every cell has a usable point, or else a hairline that's too thin to hold one.
  claim if succeeds {
    every listed in result.cells { has_ground(edges, listed.cell) }
  }

  // No cell is coarser or finer than the levels that were asked for.
  claim if succeeds {
    every listed in result.cells { levels.min <= listed.cell.level <= levels.max }
  }

  // The cells never exceed the budget.
  claim if succeeds { result.cells.size <= budget }

  // No point is in two cells.
  claim if succeeds {
    every point: Point {
      every j in 0..result.cells.size {
        every i in 0..j {
          not (result.cells[i].cell.holds(point) and result.cells[j].cell.holds(point))
        }
      }
    }
  }

  whole = Patch.whole(edges).tightened(levels.max) else return Cover { cells: [], usable_km2: 0 }
  if count_roots(whole, levels, budget) is none { fail OverBudget { budget } }

  usable_km2 = whole.usable_km2()
  roots = roots_of(whole, levels)
  if roots.size > budget { fail OverBudget { budget } }  // So the count needn't be trusted.

  if target is some(goal) {
    met = Cover.meeting(goal, roots, usable_km2, budget, levels, room: budget) catch Unfinished(_) {
      none
    }

    if met is some(cover) { return cover }
  }

  Cover.best(roots, usable_km2, budget, levels)
}

// Measures the cover that has the fewest cells, without making them. It fails just if `Cover.of`
// would.
pub fn coarsest(edges: [Edge], budget: Budget, levels: Levels) -> Outcome {
  proved require are_closed(edges)

  whole = Patch.whole(edges).tightened(levels.max) else return Outcome {}
  count = count_roots(whole, levels, budget) else fail OverBudget { budget }
  count.plus(Outcome { areas: Areas { usable: whole.usable_km2() } })
}

// Measures the cover that `Cover.of` would give, unless the search for it goes far past `room`
// cells.
pub fn measure(edges: [Edge], budget: Budget, levels: Levels, goal: Target, room: Int) -> Outcome {
  proved require are_closed(edges)

  whole = Patch.whole(edges).tightened(levels.max) else return Outcome {}
  (usable_km2, roots) = (whole.usable_km2(), roots_of(whole, levels))
  if roots.size > budget { fail OverBudget { budget } }

  cover = Cover.meeting(goal, roots, usable_km2, budget, levels, room)
    else Cover.best(roots, usable_km2, budget, levels)
  cover.outcome()
}

pub fn Cover.areas(self) -> Areas {
  Areas { usable: @usable_km2, listed: @cells.sum(listed => area.of_cell(listed.cell)) }
}

pub fn Cover.outcome(self) -> Outcome { Outcome { cell_count: @cells.size, areas: @areas() } }

// A scene that misses its target has the cells that it would have with no target, which miss too.
pub proof fn a_miss_is_listed_plainly(edges: [Edge], budget: Budget, levels: Levels, goal: Target) {
  require are_closed(edges)
  claim if Cover.of(edges, budget, levels, goal) returns cover
      and Cover.of(edges, budget, levels) returns plain {
    cover.areas().meets(goal) or identical(cover, plain)
  }
}

// Returns the fewest cells that meet the target, if any are found.
fn Cover.meeting(
  goal: Target,
  roots: [Patch],
  usable_km2: F64,
  budget: Budget,
  levels: Levels,
  room: Int,
) -> Cover? {
  proved require are_fit(roots, budget, levels)

  unsplit = Cover.after(Set(), roots, usable_km2, budget, levels)
  if unsplit.areas().meets(goal) { return unsplit }

  // An overstatement such as 40.625% may be written either way, so only the cover itself can tell.
  for leeway in [1 + rounding, 1 - rounding] {
    splits =
      try plan.fewest_splits(roots, budget, levels.max, usable_km2, area_ratio(goal) * leeway, room)
    cover = Cover.after(splits, roots, usable_km2, budget, levels)
    if cover.areas().meets(goal) { return cover }
  }

  none
}

// Returns the cells with the least area that the budget allows.
fn Cover.best(take roots: List<Patch>, usable_km2: F64, budget: Budget, levels: Levels) -> Cover {
  proved require are_fit(roots, budget, levels)

  Cover.after(plan.cells_to_split(roots, budget, levels.max), roots, usable_km2, budget, levels)
}

fn Cover.after(
  splits: Set<Cell>,
  take roots: List<Patch>,
  usable_km2: F64,
  budget: Budget,
  levels: Levels,
) -> Cover {
  proved require are_fit(roots, budget, levels)

  cells = refined(roots, splits, budget, levels)
    .map(patch => Listed { cell: patch.cell, is_full: patch.is_full() })
  Cover { cells, usable_km2 }
}

// These are patches of one scene, and could be listed together.
spec fn are_fit(patches: [Patch], budget: Budget, levels: Levels) -> Bool {
  patches.size <= budget and are_apart(patches) and every patch in patches {
    levels.min <= patch.cell.level <= levels.max
      and patch.has_ground()
      and patch.scene == patches[0].scene
  }
}

// Makes the planned splits. It keeps to the budget itself, so that the plan needn't be trusted.
fn refined(
  take roots: List<Patch>,
  splits: Set<Cell>,
  budget: Budget,
  levels: Levels,
) -> List<Patch> {
  proved require are_fit(roots, budget, levels)
  claim are_fit(result, budget, levels)
  claim every patch in result {
    any root in old roots { patch.scene == root.scene }
  }

  claim every point: Point {
    if any root in old roots { root.needs(point) } { any_covers(result, point) }
  }

  var patches = roots, at = 0
  while at < patches.size {
    invariant are_fit(patches, budget, levels)
    invariant every patch in patches {
      any root in old roots { patch.scene == root.scene }
    }

    invariant every point: Point {
      if any root in old roots { root.needs(point) } { any_covers(patches, point) }
    }

    if splits.has(patches[at].cell) and patches[at].cell.level < levels.max {
      parts = patches[at].parts(levels.max)
      if patches.size - 1 + parts.size <= budget {
        swap_in(edit patches, at, parts)
        continue
      }
    }

    at += 1
  }

  patches
}

// Replaces one patch with its parts.
fn swap_in(edit patches: List<Patch>, at: Size, take parts: List<Patch>) {
  claim every point: Point {
    if (any i, patch in old patches { i != at and patch.cell.holds(point) })
        or any_covers(old parts, point) {
      any_covers(patches, point)
    }
  }

  _ = patches.swap_remove(at)
  patches.append(parts)

  // Saying where each patch has gone keeps the search for this proof short.
  spec last = (old patches).size - 1
  prove every i, part in old parts { patches[last + i].cell == part.cell }  // They go last.
  prove every i, patch in old patches {
    i == at or patches[if i == last { at } else { i }].cell == patch.cell
  }
}
