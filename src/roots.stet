// A scene's roots are the fewest cells that cover it with none too coarse. There's one for each
// cell of the coarsest level that has ground, tightened, and every listing comes from splitting
// them.
import ./area
import ./grid { Levels, Point }
import ./outcome { Areas, Outcome }
import ./patch { Patch, any_covers, are_apart }

pub fn roots_of(take patch: Patch, levels: Levels) -> List<Patch> {
  proved require patch.cell.level <= levels.max and patch.has_ground()
  claim every root in result {
    root.cell.is_within(old patch.cell) and root.scene == old patch.scene
  }

  claim every root in result {
    levels.min <= root.cell.level <= levels.max and root.has_ground()
  }

  claim every point: Point {
    if (old patch).needs(point) { any_covers(result, point) }
  }

  claim are_apart(result)
  claim if old patch.cell.level >= levels.min { result.size == 1 }

  if patch.cell.level >= levels.min { return [patch] }

  var roots = List<Patch>()
  parts = patch.parts(levels.max)
  for at, part in parts {
    invariant every root in roots {
      every later in at..parts.size { root.cell.is_apart_from(parts[later].cell) }
    }

    invariant every point: Point {
      every done in 0..at {
        if parts[done].needs(point) { any_covers(roots, point) }
      }
    }

    roots.append(roots_of(part, levels))
  }

  roots
}

// Counts the roots and the area that they list without keeping them, since there may be trillions.
// It leaves out the usable area. It's none as soon as there are more than the limit.
pub fn count_roots(patch: Patch, levels: Levels, limit: Int) -> Outcome? {
  claim if patch.cell.level >= levels.min and limit >= 1 { result is not none }

  depth = max(levels.min - patch.cell.level, 0)
  if depth == 0 or patch.is_full() {
    cell_count = 1 << (2 * depth)
    if cell_count > limit { return none }
    return Outcome { cell_count, areas: Areas { listed: area.of_cell(patch.cell) } }
  }

  var total = Outcome {}
  for part in patch.parts(levels.max) {
    more = try count_roots(part, levels, limit - total.cell_count)
    total = total.plus(more)
  }

  total
}
