// Chooses which cells to split, so that the budget removes the most wrongly included area.
//
// Taking the best split each time would get stuck, since a split often gains nothing until its
// quarters are split too. So this explores more splits than the budget allows (search.stet), and
// then finds the best set of them that fits (spending.stet). It does that hopefully, as if one more
// cell would rid any unexplored cell of all its waste. If even so the plan splits none of those, it
// can't be beaten.
//
// A plan is only advice. A bad one would waste area, but couldn't break any rule about the cells.
import ./area
import ./grid { Cell, Level }
import ./patch { Patch }
import ./search { Search, limit_for }
import ./spending { Spending }

pub type Budget = Int where it >= 1

const spare_step = 128
const miss_allowance = 128

// The roots are the scene's cells before any split, and they share its budget.
pub fn cells_to_split(roots: [Patch], budget: Budget, max_level: Level) -> Set<Cell> {
  require roots.size <= budget

  spare = budget - roots.size
  var search = Search(roots, budget, max_level, area.weight)
  while search.budget_searched() < budget {
    search.explore(max(budget, 2 * search.cell_count))
    splits = Spending.of(search.tree, spare, :hopeful).lightest()
    if search.tree.has_explored(splits) { return splits }
  }

  Spending.of(search.tree, spare, :known).lightest()
}

// The search stopped early. The scene takes at least this many cells, whether it meets its target
// or not.
pub data Unfinished { at_least: Int }

// Returns the splits with the fewest cells that list at most `ratio` times the usable area, and
// with that many, the least area. It's none if it finds no such splits within the budget.
//
// `room` never changes the splits. It only lets a search that has gone far past it fail early.
pub fn fewest_splits(
  roots: [Patch],
  budget: Budget,
  max_level: Level,
  usable_km2: F64,
  ratio: F64,
  room: Int = Int.max_value(),
) -> Set<Cell>? {
  require roots.size <= budget, 1 <= ratio < area.max_ratio

  allowed = (ratio * F64(area.usable_weight)).floor().to_int() else panic("the ratio is small")
  var search = Search(roots, budget, max_level, area.relative_weight(_, usable_km2))
  while search.tree.weight > allowed
      and search.cell_count < budget
      and not search.tree.is_complete() {
    explore_one_more(edit search, room)
  }

  if search.has_detoured {
    splits = fewest_known_splits(edit search, allowed, budget, room)

    // A miss that has a use for far more cells than its budget spends nearly all of it.
    at_least = min(search.tree.useful_count / 2, budget - miss_allowance)
    if splits is none and at_least > room { fail Unfinished { at_least } }
    return splits
  }

  // No plan needs more cells than that took, so the rest of a generous budget costs no time.
  // There are fewer cells than roots only if some had just a hairline, which a split may drop.
  enough = search.cell_count.clamp(roots.size, budget)
  spare = enough - roots.size
  limit = limit_for(enough)
  loop {
    search.explore(min(2 * search.cell_count, limit))
    if search.cell_count >= limit {
      return Spending.of(search.tree, spare, :known).cheapest(allowed)
    }

    splits = try Spending.of(search.tree, spare, :hopeful).cheapest(allowed)
    if search.tree.has_explored(splits) { return splits }
  }
}

// Where waste is spread thinly, the explored cells say little about how many a plan needs, and a
// hopeful plan is seldom a real one. So this goes by known plans alone.
fn fewest_known_splits(edit search: Search, allowed: Int, budget: Budget, room: Int) -> Set<Cell>? {
  while search.tree.weight > allowed {
    if search.budget_searched() >= budget or search.tree.is_complete() { return none }
    explore_one_more(edit search, room)
  }

  // A plan takes time for each cell that it may use, so this starts with few.
  root_count = search.root_count
  most_spare = search.tree.useful_count.clamp(root_count, budget) - root_count
  var spare = 0
  while spare < most_spare {
    spare = min(2 * spare + spare_step, most_spare)
    if Spending.of(search.tree, spare, :known).spare_needed(allowed) is some(enough) {
      spare = enough
      break
    }

    if spare / 2 > room { fail Unfinished { at_least: spare / 2 } }
  }

  // Searching is cheap without hopeful plans, so it looks twice as far for a better one.
  search.explore(limit_for(min(2 * (root_count + spare), budget)))
  Spending.of(search.tree, spare, :known).cheapest(allowed)
}

// The target hasn't been met yet, so meeting it takes more than the budget that has been searched,
// and a miss would spend the useful cells. Both are halved, since a better plan may still turn up.
fn explore_one_more(edit search: Search, room: Int) {
  if search.budget_searched() / 2 > room {
    fail Unfinished { at_least: min(search.budget_searched(), search.tree.useful_count) / 2 }
  }

  search.explore(search.cell_count + 1)
}
