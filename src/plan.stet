// Chooses which cells to split, so that the budget removes the most wrongly included area.
//
// Taking the best split each time would get stuck, since a split often gains nothing until its
// quarters are split too. So this explores more splits than the budget allows, most wasteful cell
// first, and then finds the best set of them that fits. It does that as if one more cell would rid
// any unexplored cell of all its waste. If even so the plan splits none of those, it can't be
// beaten.
//
// A plan is only advice. A bad one would waste area, but couldn't break any rule about the cells.
import ./area
import ./grid { Cell, Level }
import ./patch { Patch }

pub type Budget = Int where it >= 1

// Waste that no split can remove, such as a hairline cloud, would keep the search going for
// millions of cells. So at (budget + extra_budget) * lookahead cells, it settles for the best that
// it has.
const lookahead = 16
const extra_budget = 128

// The roots are the scene's cells before any split, and they share its budget.
pub fn cells_to_split(roots: [Patch], budget: Budget, max_level: Level) -> Set<Cell> {
  require roots.size <= budget

  var search = Search { spare: budget - roots.size, max_level, weigh: area.weight }
  search.add_roots(roots)
  while search.cell_count / lookahead - extra_budget < budget {
    search.explore(max(budget, 2 * search.cell_count))
    splits = search.best_splits()
    if search.has_explored(splits) { return splits }
  }

  search.queue.clear()
  search.best_splits()
}

// Returns the splits with the fewest cells that list at most `ratio` times the usable area, and
// with that many, the least area. It's none if it finds no such splits within the budget.
pub fn fewest_splits(
  roots: [Patch],
  budget: Budget,
  max_level: Level,
  usable_km2: F64,
  ratio: F64,
) -> Set<Cell>? {
  require roots.size <= budget, 1 <= ratio < area.max_ratio

  allowed = (ratio * F64(area.usable_weight)).floor().to_int() else panic("the ratio is small")
  var search = Search {
    spare: budget - roots.size,
    max_level,
    weigh: area.relative_weight(_, usable_km2),
  }

  search.add_roots(roots)
  while search.weight > allowed and search.cell_count < budget and not search.queue.is_empty() {
    search.explore(search.cell_count + 1)
  }

  // No plan needs more cells than that took, so the rest of a generous budget costs no time.
  // There are fewer cells than roots only if some had just a hairline, which a split may drop.
  enough = search.cell_count.clamp(roots.size, budget)
  search.spare = enough - roots.size
  limit = (enough + extra_budget) * lookahead
  loop {
    search.explore(min(2 * search.cell_count, limit))
    if search.cell_count >= limit { search.queue.clear() }
    splits = try search.fewest_splits(allowed)
    if search.has_explored(splits) { return splits }
  }
}

type Search {
  spare: Int,  // how many cells a plan may have beyond the roots
  max_level: Level,
  weigh: fn(Cell) -> Int,
  nodes: List<Node> = [],
  queue: Heap<Unexplored> = Heap(),
  cell_count: Int = 0,  // how many cells there would be, with every explored split
  weight: i128 = 0,     // what those cells would weigh together
}

// The parts are positions in the list of nodes, and come after the node itself. A node with no cell
// is a group of roots, whose parts are listed whether or not anything is split.
type Node { cell: Cell?, weight: Int, parts: List<Size> = [], least: Weights = [] }

// A split takes a spare cell for each part after the first.
fn Node.split_cost(self) -> Int {
  if @cell is none { 0 } else { @parts.size - 1 }
}

// Item n is the least total weight that n spare cells can bring some cells down to. A list ends
// where the budget or the explored splits run out.
type Weights = List<Int>

// `spare` is what's left of the budget after the splits that lead to this patch.
type Unexplored { node: Size, patch: Patch, waste: Int, spare: Int }

fn is_more_wasteful(a: Unexplored, b: Unexplored) -> Bool { a.waste > b.waste }

// Groups the roots by halves, since one node with thousands of parts would keep a long list of
// weights for each. No cells weigh more than the world, which keeps a group's sums in range.
fn Search.add_roots(edit self, roots: [Patch]) {
  if roots is [only] { return @add(only, @spare) }

  group = @nodes.size
  @nodes.push(Node { cell: none, weight: @weigh(grid.world) })
  if roots.is_empty() { return }

  for half in roots.chunks(roots.size.ceil_div(2)) {
    position = @nodes.size
    @nodes[group].parts.push(position)
    @add_roots(half)
  }
}

fn Search.add(edit self, take patch: Patch, spare: Int) {
  (node, weight) = (@nodes.size, @weigh(patch.cell))
  @nodes.push(Node { cell: patch.cell, weight })
  @cell_count += 1
  @weight += weight
  if spare <= 0 or patch.cell.level >= @max_level or patch.is_full() { return }

  // Rounding can put the share a hair outside 0 to 1.
  wasted_share = 1 - patch.usable_km2() / area.of_cell(patch.cell)
  waste = (wasted_share * F64(weight)).to_int_clamped(0, weight)
  @queue.push(Unexplored { node, patch, waste, spare }, is_more_wasteful)
}

fn Search.explore(edit self, cell_count: Int) {
  while @cell_count < cell_count {
    worst = @queue.pop(is_more_wasteful) else return
    parts = worst.patch.parts(@max_level)
    spare = worst.spare - (parts.size - 1)
    @cell_count -= 1
    @weight -= @nodes[worst.node].weight
    for part in take parts {
      position = @nodes.size
      @nodes[worst.node].parts.push(position)
      @add(part, spare)
    }
  }
}

fn Search.has_explored(self, splits: Set<Cell>) -> Bool {
  not @queue.unordered().any(left => splits.has(left.patch.cell))
}

fn Search.best_splits(edit self) -> Set<Cell> {
  @find_least_weights()
  @splits_for(@nodes[0].least.size - 1)
}

fn Search.fewest_splits(edit self, allowed: Int) -> Set<Cell>? {
  @find_least_weights()
  @splits_for(try @nodes[0].least.find_where(weight => weight <= allowed))
}

fn Search.find_least_weights(edit self) {
  for edit node in @nodes { node.least = [node.weight] }
  for left in @queue.unordered() {
    edit node = @nodes[left.node]
    node.least.push(node.weight - left.waste)
  }

  for at in reverse 0..@nodes.size {
    if @nodes[at].parts.is_empty() { continue }
    @nodes[at].least = least_weights(@nodes, @nodes[at], @spare + 1)
  }
}

fn Search.splits_for(self, spare: Int) -> Set<Cell> {
  var splits = Set<Cell>()
  spend(@nodes, @nodes[0], spare, edit splits)
  splits
}

fn least_weights(nodes: [Node], node: Node, limit: Int) -> Weights {
  var least = List.filled(node.split_cost(), node.weight)
  least.extend(running_weights(nodes, node, limit)[node.parts.size])
  least.truncate(limit)

  // With relative weights, the parts can weigh more than the whole.
  for edit weight in least { weight = min(weight, node.weight) }
  least
}

// Item n has the weights of the node's first n parts together, for fewer than `limit` spare cells.
fn running_weights(nodes: [Node], node: Node, limit: Int) -> List<Weights> {
  var running: List<Weights> = [[0]]
  for at, part in node.parts {
    running.push(combined(running[at], nodes[part].least, limit))
  }

  running
}

// Tries every way to share the spare cells between two groups.
fn combined(first: [Int], second: [Int], limit: Int) -> Weights {
  var least = List.filled(min(first.size + second.size - 1, limit), Int.max_value())
  for i, weight in first {
    for j, other in second.first_items(least.size - i) {
      least[i + j] = min(least[i + j], weight + other)
    }
  }

  least
}

// Adds the splits that reach `node.least[allowed]`, with as few cells as will do that.
fn spend(nodes: [Node], node: Node, allowed: Int, edit splits: Set<Cell>) {
  target = node.least[allowed]
  if target == node.weight { return }

  if node.cell is some(cell) { splits.add(cell) }
  needed = node.least.partition_point(weight => weight > target)
  var spare = needed - node.split_cost()
  running = running_weights(nodes, node, spare + 1)
  for at, position in reverse node.parts {
    part = nodes[position]
    share = share_of(running[at], part.least, spare, running[at + 1][spare])
    spend(nodes, part, share, edit splits)
    spare -= share
  }
}

// Returns how many of the spare cells `combined` gave the second group, to reach the total.
fn share_of(first: [Int], second: [Int], spare: Int, total: Int) -> Int {
  for share, weight in second {
    if first.get(spare - share) == total - weight { return share }
  }

  panic("the total came from one of these shares")
}
