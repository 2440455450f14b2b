// Chooses which cells to split, so that the budget removes the most wrongly included area.
//
// Taking the best split each time would get stuck, since a split often gains nothing until its
// quarters are split too. So this explores more splits than the budget allows (search.stet), and
// then finds the best set of them that fits (spending.stet). It does that hopefully, as if one more
// cell would rid any unexplored cell of all its waste. If even so the plan splits none of those, it
// can't be beaten.
//
// A plan is only advice. A bad one would waste area, but couldn't break any rule about the cells.
import ./area
import ./grid { Cell, Level }
import ./patch { Patch }
import ./search { Search, limit_for }
import ./spending { Spending }

pub type Budget = Int where it >= 1

// The roots are the scene's cells before any split, and they share its budget.
pub fn cells_to_split(roots: [Patch], budget: Budget, max_level: Level) -> Set<Cell> {
  require roots.size <= budget

  spare = budget - roots.size
  var search = Search(roots, budget, max_level, area.weight)
  while search.budget_searched() < budget {
    search.explore(max(budget, 2 * search.cell_count))
    splits = Spending.of(search.tree, spare, :hopeful).lightest()
    if search.tree.has_explored(splits) { return splits }
  }

  Spending.of(search.tree, spare, :known).lightest()
}

// Returns the splits with the fewest cells that list at most `ratio` times the usable area, and
// with that many, the least area. It's none if it finds no such splits within the budget.
//
// `room` never changes the splits. It only lets a search that has gone far past that many cells
// fail early, with Unfinished.
pub fn fewest_splits(
  roots: [Patch],
  budget: Budget,
  max_level: Level,
  usable_km2: F64,
  ratio: F64,
  room: Int = Int.max_value(),
) -> Set<Cell>? {
  require roots.size <= budget, 1 <= ratio < area.max_ratio
  claim if room >= budget { succeeds }

  allowed = (ratio * F64(area.usable_weight)).floor().to_int() else panic("the ratio is small")
  aim = Aim { allowed, budget, room }
  var search = Search(roots, budget, max_level, area.relative_weight(_, usable_km2))
  while search.cell_count < budget and aim.wants_more(search) { aim.explore_one_more(edit search) }

  if search.has_detoured {
    aim.by_known_plans(edit search)
  } else {
    aim.by_hopeful_plans(edit search)
  }
}

// A plan should leave no more than the allowed weight.
data Aim { allowed: Int, budget: Budget, room: Int }

fn Aim.is_reached_by(self, search: Search) -> Bool { search.tree.weight <= @allowed }

fn Aim.wants_more(self, search: Search) -> Bool {
  not @is_reached_by(search) and not search.tree.is_complete()
}

// This is the usual way. No plan needs more cells than the search has taken so far, so the rest of
// a generous budget costs no time.
fn Aim.by_hopeful_plans(self, edit search: Search) -> Set<Cell>? {
  // There are fewer cells than roots only if some had just a hairline, which a split may drop.
  enough = search.cell_count.clamp(search.root_count, @budget)
  (spare, limit) = (enough - search.root_count, limit_for(enough))
  loop {
    search.explore(min(2 * search.cell_count, limit))
    if search.cell_count >= limit { break }

    splits = try Spending.of(search.tree, spare, :hopeful).cheapest(@allowed)
    if search.tree.has_explored(splits) { return splits }
  }

  Spending.of(search.tree, spare, :known).cheapest(@allowed)
}

// This is the way for waste that's spread thinly. There the explored cells say little about how
// many a plan needs, and a hopeful plan is seldom a real one.
fn Aim.by_known_plans(self, edit search: Search) -> Set<Cell>? {
  while search.budget_searched() < @budget and @wants_more(search) {
    @explore_one_more(edit search)
  }

  if @is_reached_by(search) {
    spare = @enough_spare(search)

    // Searching is cheap without hopeful plans, so it looks twice as far for a better one.
    search.explore(limit_for(min(2 * (search.root_count + spare), @budget)))
    if Spending.of(search.tree, spare, :known).cheapest(@allowed) is some(splits) { return splits }
  }

  // A miss spends the useful cells, or if there are far more of those, nearly all of its budget.
  useful = search.tree.useful_count
  @check_room(reached: useful, needed: useful, unspent: miss_allowance)
  none
}

// How many cells of its budget a miss is expected to leave unspent, at most.
const miss_allowance = 128

// A plan takes time for each cell that it may use, so each try has only twice the spare cells of
// the last, and this many more.
const spare_step = 128

// Returns the spare cells that a known plan needs, or if none will do, all that could be of use.
fn Aim.enough_spare(self, search: Search) -> Int {
  most = search.tree.useful_count.clamp(search.root_count, @budget) - search.root_count
  var spare = 0
  while spare < most {
    spare = min(2 * spare + spare_step, most)
    if Spending.of(search.tree, spare, :known).spare_needed(@allowed) is some(enough) {
      return enough
    }

    @check_room(reached: spare, needed: spare)
  }

  spare
}

// The aim hasn't been reached yet, so reaching it takes more than the budget that has been
// searched, and a miss would spend the useful cells.
fn Aim.explore_one_more(self, edit search: Search) {
  searched = search.budget_searched()
  @check_room(reached: searched, needed: min(searched, search.tree.useful_count))
  search.explore(search.cell_count + 1)
}

// A search stopped early. The estimate is of the cells that the scene takes, whether it meets its
// target or not. It errs on the low side, but it's no guarantee.
pub data Unfinished { estimate: Int }

// Stops a search that has reached far more cells than there's room for. `needed` is how many the
// scene seems to take, and `unspent` is how many of its budget it may leave.
fn Aim.check_room(self, reached: Int, needed: Int, unspent: Int = 0) {
  most = @budget - unspent
  if discounted(reached, most) > @room { fail Unfinished { estimate: discounted(needed, most) } }
}

// A better plan may still turn up, so only half of the cells count.
fn discounted(cell_count: Int, most: Int) -> Int { min(cell_count / 2, most) }
