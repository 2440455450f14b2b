// Chooses which cells to split, so that the budget removes the most wrongly included area.
//
// Taking the best split each time would get stuck, since a split often gains nothing until its
// quarters are split too. So this explores more splits than the budget allows, most wasteful cell
// first, and then finds the best set of them that fits. It does that as if one more cell would rid
// any unexplored cell of all its waste. If even so the plan splits none of those, it can't be
// beaten.
//
// Waste that's spread thinly, as in fine stripes, draws that search into splits that gain nothing
// for many levels. When most are like that, it makes detours to the cells where splits have gained.
//
// A plan is only advice. A bad one would waste area, but couldn't break any rule about the cells.
import ./area
import ./grid { Cell, Level }
import ./patch { Patch }

pub type Budget = Int where it >= 1

// Waste that no split can remove, such as a hairline cloud, would keep the search going for
// millions of cells. So at (budget + extra_budget) * lookahead cells, it settles for the best that
// it has.
const lookahead = 16
const extra_budget = 128

fn search_limit(budget: Int) -> Int { (budget + extra_budget) * lookahead }

// Each time that a search doubles from this size, it makes a detour if under a quarter of its cells
// are useful.
const first_detour = 2048
const cells_per_useful = 4

// The roots are the scene's cells before any split, and they share its budget.
pub fn cells_to_split(roots: [Patch], budget: Budget, max_level: Level) -> Set<Cell> {
  require roots.size <= budget

  var search = Search { spare: budget - roots.size, max_level, weigh: area.weight }
  search.add_roots(roots)
  while search.budget_searched() < budget {
    search.explore(max(budget, 2 * search.cell_count))
    splits = search.best_splits(:hopeful)
    if search.has_explored(splits) { return splits }
  }

  search.best_splits(:known)
}

// The search stopped early. The scene takes at least this many cells, whether it meets its target
// or not.
pub data Unfinished { at_least: Int }

// Returns the splits with the fewest cells that list at most `ratio` times the usable area, and
// with that many, the least area. It's none if it finds no such splits within the budget.
//
// `room` never changes the splits. It only lets a search that has gone far past it fail early.
pub fn fewest_splits(
  roots: [Patch],
  budget: Budget,
  max_level: Level,
  usable_km2: F64,
  ratio: F64,
  room: Int = Int.max_value(),
) -> Set<Cell>? {
  require roots.size <= budget, 1 <= ratio < area.max_ratio

  allowed = (ratio * F64(area.usable_weight)).floor().to_int() else panic("the ratio is small")
  var search = Search {
    spare: budget - roots.size,
    max_level,
    weigh: area.relative_weight(_, usable_km2),
  }

  search.add_roots(roots)
  while search.weight > allowed and search.cell_count < budget and not search.queue.is_empty() {
    search.explore_one_more(room)
  }

  if search.has_detoured {
    splits = search.fewest_known_splits(allowed, budget, room)

    // A miss that has a use for far more cells than its budget spends nearly all of it.
    at_least = min(search.useful_count / 2, budget - extra_budget)
    if splits is none and at_least > room { fail Unfinished { at_least } }
    return splits
  }

  // No plan needs more cells than that took, so the rest of a generous budget costs no time.
  // There are fewer cells than roots only if some had just a hairline, which a split may drop.
  enough = search.cell_count.clamp(roots.size, budget)
  search.spare = enough - roots.size
  limit = search_limit(enough)
  loop {
    search.explore(min(2 * search.cell_count, limit))
    if search.cell_count >= limit { return search.fewest_splits(allowed, :known) }
    splits = try search.fewest_splits(allowed, :hopeful)
    if search.has_explored(splits) { return splits }
  }
}

// Where waste is spread thinly, the explored cells say little about how many a plan needs, and a
// hopeful plan is seldom a real one. So this goes by known plans alone.
fn Search.fewest_known_splits(edit self, allowed: Int, budget: Budget, room: Int) -> Set<Cell>? {
  while @weight > allowed {
    if @budget_searched() >= budget or @queue.is_empty() { return none }
    @explore_one_more(room)
  }

  // A plan takes time for each cell that it may use, so this starts with few.
  root_count = budget - @spare
  most_spare = @useful_count.clamp(root_count, budget) - root_count
  @spare = 0
  while @spare < most_spare {
    @spare = min(2 * @spare + extra_budget, most_spare)
    if @fewest_spare(allowed, :known) is some(enough) {
      @spare = enough
      break
    }

    if @spare / 2 > room { fail Unfinished { at_least: @spare / 2 } }
  }

  // Searching is cheap without hopeful plans, so it looks twice as far for a better one.
  @explore(search_limit(min(2 * (root_count + @spare), budget)))
  @fewest_splits(allowed, :known)
}

type Search {
  spare: Int,  // how many cells a plan may have beyond the roots
  max_level: Level,
  weigh: fn(Cell) -> Int,
  nodes: List<Node> = [],
  queue: Heap<Unexplored> = Heap(),
  cell_count: Int = 0,  // how many cells there would be, with every explored split but the detours
  weight: i128 = 0,  // what the cells would weigh together, with those too
  useful_count: Int = 0,  // how many there would be, with just the splits that lead to a gain
  order: Order = :waste,
  next_detour: Int = first_detour,
  has_detoured: Bool = false,
}

// The parts are positions in the list of nodes, and come after the node itself. A node with no cell
// is a group of roots, whose parts are listed whether or not anything is split.
type Node {
  cell: Cell?,
  weight: Int,
  parent: Size? = none,
  parts: List<Size> = [],
  leads_to_gain: Bool = false,
  least: Weights = [],
}

// A split takes a spare cell for each part after the first.
fn Node.split_cost(self) -> Int {
  if @cell is none { 0 } else { @parts.size - 1 }
}

// Item n is the least total weight that n spare cells can bring some cells down to. A list ends
// where the budget or the explored splits run out.
type Weights = List<Int>

// `spare` is what's left of the budget after the splits that lead to this patch. The last
// `idle_splits` of those gained nothing.
type Unexplored { node: Size, patch: Patch, waste: Int, spare: Int, idle_splits: Level }

// A split that gains nothing makes four cells of one, so it makes their waste four times as dear.
fn Unexplored.promise(self) -> Int { @waste >> (2 * @idle_splits) }

type Order = waste | promise

fn Order.prefers(self, a: Unexplored, b: Unexplored) -> Bool {
  match self {
    :waste => a.waste > b.waste
    :promise => a.promise() > b.promise()
  }
}

// A known plan has only explored splits. A hopeful one may also split an unexplored cell.
type Outlook = known | hopeful

// Groups the roots by halves, since one node with thousands of parts would keep a long list of
// weights for each. No cells weigh more than the world, which keeps a group's sums in range.
fn Search.add_roots(edit self, roots: [Patch]) {
  if roots is [only] {
    @cell_count += 1
    @useful_count += 1
    return @add(only, parent: none, spare: @spare, idle_splits: 0)
  }

  group = @nodes.size
  @nodes.push(Node { cell: none, weight: @weigh(grid.world), leads_to_gain: true })
  if roots.is_empty() { return }

  for half in roots.chunks(roots.size.ceil_div(2)) {
    position = @nodes.size
    @nodes[group].parts.push(position)
    @add_roots(half)
  }
}

fn Search.add(edit self, take patch: Patch, parent: Size?, spare: Int, idle_splits: Level) {
  (node, weight) = (@nodes.size, @weigh(patch.cell))
  @nodes.push(Node { cell: patch.cell, weight, parent })
  @weight += weight
  if spare <= 0 or patch.cell.level >= @max_level or patch.is_full() { return }

  // Rounding can put the share a hair outside 0 to 1.
  wasted_share = 1 - patch.usable_km2() / area.of_cell(patch.cell)
  waste = (wasted_share * F64(weight)).to_int_clamped(0, weight)
  @queue.push(Unexplored { node, patch, waste, spare, idle_splits }, (a, b) => @order.prefers(a, b))
}

// Returns the largest budget whose limit on searching has been reached.
fn Search.budget_searched(self) -> Int { @cell_count / lookahead - extra_budget }

fn Search.explore(edit self, cell_count: Int) {
  while @cell_count < cell_count {
    if @cell_count >= @next_detour { @detour_if_needed() }
    added = @split_next() else return
    @cell_count += added
  }
}

// The target hasn't been met yet, so meeting it takes more than the budget that has been searched,
// and a miss would spend the useful cells. Both are halved, since a better plan may still turn up.
fn Search.explore_one_more(edit self, room: Int) {
  if @budget_searched() / 2 > room {
    fail Unfinished { at_least: min(@budget_searched(), @useful_count) / 2 }
  }

  @explore(@cell_count + 1)
}

// A detour doesn't count toward the limit on searching, so it takes nothing from the main search.
// It adds half as many cells again at most.
fn Search.detour_if_needed(edit self) {
  @next_detour = 2 * @cell_count
  (wanted, end) = (@cell_count / cells_per_useful, @nodes.size + @cell_count / 2)
  if @useful_count >= wanted { return }

  @has_detoured = true
  @reorder(:promise)
  while @useful_count < wanted and @nodes.size < end and not @queue.is_empty() { _ = @split_next() }
  @reorder(:waste)
}

fn Search.reorder(edit self, order: Order) {
  @order = order
  @queue = Heap.of(replace(edit @queue, Heap()).into_list(), (a, b) => order.prefers(a, b))
}

// Explores the next cell's split, if there is one, and returns how many cells that adds.
fn Search.split_next(edit self) -> Int? {
  next = try @queue.pop((a, b) => @order.prefers(a, b))
  parts = next.patch.parts(@max_level)
  added = parts.size - 1
  gains = parts.count(part => part.cell.level == next.patch.cell.level + 1) < 4
  @weight -= @nodes[next.node].weight
  for part in take parts {
    position = @nodes.size
    @nodes[next.node].parts.push(position)
    @add(part, next.node, next.spare - added, if gains { 0 } else { next.idle_splits + 1 })
  }

  if gains { @record_gain(next.node) }
  added
}

fn Search.record_gain(edit self, at: Size) {
  if @nodes[at].leads_to_gain { return }

  @nodes[at].leads_to_gain = true
  @useful_count += @nodes[at].split_cost()
  if @nodes[at].parent is some(parent) { @record_gain(parent) }
}

fn Search.has_explored(self, splits: Set<Cell>) -> Bool {
  not @queue.unordered().any(left => splits.has(left.patch.cell))
}

fn Search.best_splits(edit self, outlook: Outlook) -> Set<Cell> {
  @find_least_weights(outlook)
  @splits_for(@nodes[0].least.size - 1)
}

fn Search.fewest_splits(edit self, allowed: Int, outlook: Outlook) -> Set<Cell>? {
  spare = try @fewest_spare(allowed, outlook)
  @splits_for(spare)
}

fn Search.fewest_spare(edit self, allowed: Int, outlook: Outlook) -> Int? {
  @find_least_weights(outlook)
  @nodes[0].least.find_where(weight => weight <= allowed)
}

fn Search.find_least_weights(edit self, outlook: Outlook) {
  for edit node in @nodes { node.least = [node.weight] }
  if outlook is :hopeful {
    for left in @queue.unordered() {
      edit node = @nodes[left.node]
      node.least.push(node.weight - left.waste)
    }
  }

  for at in reverse 0..@nodes.size {
    if @nodes[at].parts.is_empty() { continue }
    if @nodes[at].leads_to_gain or @nodes[at].parts.any(part => @nodes[part].least.size > 1) {
      @nodes[at].least = least_weights(@nodes, @nodes[at], @spare + 1)
    }
  }
}

fn Search.splits_for(self, spare: Int) -> Set<Cell> {
  var splits = Set<Cell>()
  spend(@nodes, @nodes[0], spare, edit splits)
  splits
}

fn least_weights(nodes: [Node], node: Node, limit: Int) -> Weights {
  var least = List.filled(node.split_cost(), node.weight)
  least.extend(running_weights(nodes, node, limit)[node.parts.size])
  least.truncate(limit)

  // With relative weights, the parts can weigh more than the whole.
  for edit weight in least { weight = min(weight, node.weight) }
  least
}

// Item n has the weights of the node's first n parts together, for fewer than `limit` spare cells.
fn running_weights(nodes: [Node], node: Node, limit: Int) -> List<Weights> {
  var running: List<Weights> = [[0]]
  for at, part in node.parts {
    running.push(combined(running[at], nodes[part].least, limit))
  }

  running
}

// Tries every way to share the spare cells between two groups.
fn combined(first: [Int], second: [Int], limit: Int) -> Weights {
  var least = List.filled(min(first.size + second.size - 1, limit), Int.max_value())
  for i, weight in first {
    for j, other in second.first_items(least.size - i) {
      least[i + j] = min(least[i + j], weight + other)
    }
  }

  least
}

// Adds the splits that reach `node.least[allowed]`, with as few cells as will do that.
fn spend(nodes: [Node], node: Node, allowed: Int, edit splits: Set<Cell>) {
  target = node.least[allowed]
  if target == node.weight { return }

  if node.cell is some(cell) { splits.add(cell) }
  needed = node.least.partition_point(weight => weight > target)
  var spare = needed - node.split_cost()
  running = running_weights(nodes, node, spare + 1)
  for at, position in reverse node.parts {
    part = nodes[position]
    share = share_of(running[at], part.least, spare, running[at + 1][spare])
    spend(nodes, part, share, edit splits)
    spare -= share
  }
}

// Returns how many of the spare cells `combined` gave the second group, to reach the total.
fn share_of(first: [Int], second: [Int], spare: Int, total: Int) -> Int {
  for share, weight in second {
    if first.get(spare - share) == total - weight { return share }
  }

  panic("the total came from one of these shares")
}
