// Turns a scene's edges into its list of cells.
import ./area
import ./footprint { Edge, are_closed, has_ground, is_clear, is_usable }
import ./grid { Cell, Level, Point }
import ./patch { Patch, any_covers, are_apart }
import ./plan { Budget }
import ./target { Target, area_ratio, is_met, rounding }

pub data Listed { cell: Cell, is_full: Bool }
pub data Cover { cells: List<Listed>, usable_km2: F64 }

// A scene with no usable ground has no cells.
pub fn Cover.of(edges: [Edge], budget: Budget, max_level: Level, target: Target? = none) -> Cover {
  proved require are_closed(edges)

  // Every usable point on the map is in one of the cells.
  claim every point: Point {
    if grid.world.holds(point) and is_usable(edges, point) {
      any listed in result.cells { listed.cell.holds(point) }
    }
  }

  // A cell is marked full if it avoids all clouds and edges, and only then.
  claim every listed in result.cells { listed.is_full == is_clear(edges, listed.cell) }

  // Every point in a full cell is usable.
  claim every listed in result.cells {
    if listed.is_full {
      every point: Point {
        if listed.cell.holds(point) { is_usable(edges, point) }
      }
    }
  } by {
    footprint.clear_is_usable(edges, listed.cell)
  }

  // Every cell has a usable point, or else a hairline that's too thin to hold one.
  claim every listed in result.cells { has_ground(edges, listed.cell) }

  // No cell is finer than the level that was asked for.
  claim every listed in result.cells { listed.cell.level <= max_level }

  // The cells never exceed the budget.
  claim result.cells.size <= budget

  // No point is in two cells.
  claim every point: Point {
    every j in 0..result.cells.size {
      every i in 0..j {
        not (result.cells[i].cell.holds(point) and result.cells[j].cell.holds(point))
      }
    }
  }

  root = Patch.whole(edges).tightened(max_level) else return Cover { cells: [], usable_km2: 0 }
  if target is some(goal) and Cover.meeting(goal, root, budget, max_level) is some(cover) {
    return cover
  }

  Cover.after(plan.cells_to_split([root], budget, max_level), root, budget, max_level)
}

// A scene that misses its target has the cells that it would have with no target, which miss too.
pub proof fn a_miss_is_listed_plainly(
  edges: [Edge],
  budget: Budget,
  max_level: Level,
  goal: Target,
) {
  require are_closed(edges)
  claim if Cover.of(edges, budget, max_level, goal) returns cover
      and Cover.of(edges, budget, max_level) returns plain {
    cover.areas().meets(goal) or identical(cover, plain)
  }
}

// Returns the fewest cells that meet the target, if any are found.
fn Cover.meeting(goal: Target, root: Patch, budget: Budget, max_level: Level) -> Cover? {
  proved require root.cell.level <= max_level and root.has_ground()

  unsplit = Cover.after(Set(), root, budget, max_level)
  if unsplit.areas().meets(goal) { return unsplit }

  roots = [root]

  // An overstatement such as 40.625% may be written either way, so only the cover itself can tell.
  for leeway in [1 + rounding, 1 - rounding] {
    splits =
      try plan.fewest_splits(roots, budget, max_level, root.usable_km2(), area_ratio(goal) * leeway)
    cover = Cover.after(splits, root, budget, max_level)
    if cover.areas().meets(goal) { return cover }
  }

  none
}

fn Cover.after(splits: Set<Cell>, take root: Patch, budget: Budget, max_level: Level) -> Cover {
  proved require root.cell.level <= max_level and root.has_ground()

  usable_km2 = root.usable_km2()
  cells = refined(root, splits, budget, max_level)
    .map(patch => Listed { cell: patch.cell, is_full: patch.is_full() })
  Cover { cells, usable_km2 }
}

// Makes the planned splits. It keeps to the budget itself, so that the plan needn't be trusted.
fn refined(take root: Patch, splits: Set<Cell>, budget: Budget, max_level: Level) -> List<Patch> {
  proved require root.cell.level <= max_level and root.has_ground()
  claim result.size <= budget and are_apart(result)
  claim every patch in result { patch.scene == (old root).scene }
  claim every patch in result { patch.cell.level <= max_level and patch.has_ground() }
  claim every point: Point {
    if (old root).needs(point) { any_covers(result, point) }
  }

  var patches: List<Patch> = [root], at = 0
  while at < patches.size {
    invariant patches.size <= budget and are_apart(patches)
    invariant every patch in patches { patch.scene == (old root).scene }
    invariant every patch in patches { patch.cell.level <= max_level and patch.has_ground() }
    invariant every point: Point {
      if (old root).needs(point) { any_covers(patches, point) }
    }

    if splits.has(patches[at].cell) and patches[at].cell.level < max_level {
      parts = patches[at].parts(max_level)
      if patches.size - 1 + parts.size <= budget {
        swap_in(edit patches, at, parts)
        continue
      }
    }

    at += 1
  }

  patches
}

// Replaces one patch with its parts.
fn swap_in(edit patches: List<Patch>, at: Size, take parts: List<Patch>) {
  claim every point: Point {
    if (any i, patch in old patches { i != at and patch.cell.holds(point) })
        or any_covers(old parts, point) {
      any_covers(patches, point)
    }
  }

  _ = patches.swap_remove(at)
  patches.append(parts)

  // Saying where each patch has gone keeps the search for this proof short.
  spec last = (old patches).size - 1
  prove every i, part in old parts { patches[last + i].cell == part.cell }  // They go last.
  prove every i, patch in old patches {
    i == at or patches[if i == last { at } else { i }].cell == patch.cell
  }
}

// These are in square kilometers, for one scene or for many.
pub data Areas { usable: F64 = 0, listed: F64 = 0 }

pub fn Cover.areas(self) -> Areas {
  Areas { usable: @usable_km2, listed: @cells.sum(listed => area.of_cell(listed.cell)) }
}

pub fn Areas.plus(self, other: Areas) -> Areas {
  Areas { usable: @usable + other.usable, listed: @listed + other.listed }
}

// If the cells fit exactly, rounding can leave the difference a hair below 0.
pub fn Areas.false_coverage(self) -> F64 { max(@listed - @usable, 0) }

// Returns the false coverage as a percentage of the usable area, if there is any of that.
pub fn Areas.overstatement(self) -> F64? {
  if @usable > 0 { 100 * @false_coverage() / @usable } else { none }
}

pub fn Areas.meets(self, goal: Target) -> Bool { is_met(goal, @overstatement()) }
