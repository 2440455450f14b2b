// The splits of a scene that have been explored, and a queue of the cells that could be split next.
import ./area
import ./grid { Cell, Level }
import ./patch { Patch }

pub type SplitTree {
  max_level: Level,
  weigh: fn(Cell) -> Int,
  pub readonly nodes: List<Node> = [],
  pub readonly queue: Heap<Unexplored> = Heap(),
  order: Order = :waste,
  pub readonly weight: i128 = 0,   // what the cells would weigh together, with every split
  pub readonly useful_count: Int,  // how many cells, with just the splits that lead to a gain
}

// The parts are positions in the list of nodes, and come after the node itself. A node with no cell
// is a group of roots, whose parts are listed whether or not anything is split.
pub data Node {
  cell: Cell?,
  weight: Int,
  parent: Size? = none,
  parts: List<Size> = [],
  leads_to_gain: Bool = false,
}

// A split takes a spare cell for each part after the first.
pub fn Node.split_cost(self) -> Int {
  if @cell is none { 0 } else { @parts.size - 1 }
}

// `spare` is what's left of the budget after the splits that lead to this patch. The last
// `idle_splits` of those gained nothing.
pub data Unexplored { node: Size, patch: Patch, waste: Int, spare: Int, idle_splits: Level }

// A split that gains nothing makes four cells of one, so it makes their waste four times as dear.
fn Unexplored.promise(self) -> Int { @waste >> (2 * @idle_splits) }

pub type Order = waste | promise

fn Order.prefers(self, a: Unexplored, b: Unexplored) -> Bool {
  match self {
    :waste => a.waste > b.waste
    :promise => a.promise() > b.promise()
  }
}

// A cell is never queued if the splits that lead to it use up the budget.
pub fn SplitTree.new(
  roots: [Patch],
  budget: Int,
  max_level: Level,
  take weigh: fn(Cell) -> Int,
) -> SplitTree {
  var tree = SplitTree { max_level, weigh, useful_count: roots.size }
  tree.add_roots(roots, spare: budget - roots.size)
  tree
}

// Groups the roots by halves, since one node with thousands of parts would keep a long list of
// weights for each. No cells weigh more than the world, which keeps a group's sums in range.
fn SplitTree.add_roots(edit self, roots: [Patch], spare: Int) {
  if roots is [only] { return @add(only, parent: none, spare, idle_splits: 0) }

  group = @nodes.size
  @nodes.push(Node { cell: none, weight: @weigh(grid.world), leads_to_gain: true })
  if roots.is_empty() { return }

  for half in roots.chunks(roots.size.ceil_div(2)) {
    position = @nodes.size
    @nodes[group].parts.push(position)
    @add_roots(half, spare)
  }
}

fn SplitTree.add(edit self, take patch: Patch, parent: Size?, spare: Int, idle_splits: Level) {
  (node, weight) = (@nodes.size, @weigh(patch.cell))
  @nodes.push(Node { cell: patch.cell, weight, parent })
  @weight += weight
  if spare <= 0 or patch.cell.level >= @max_level or patch.is_full() { return }

  // Rounding can put the share a hair outside 0 to 1.
  wasted_share = 1 - patch.usable_km2() / area.of_cell(patch.cell)
  waste = (wasted_share * F64(weight)).to_int_clamped(0, weight)
  @queue.push(Unexplored { node, patch, waste, spare, idle_splits }, (a, b) => @order.prefers(a, b))
}

pub fn SplitTree.reorder(edit self, order: Order) {
  @order = order
  @queue = Heap.of(replace(edit @queue, Heap()).into_list(), (a, b) => order.prefers(a, b))
}

// Explores the next cell's split, if there is one, and returns how many cells that adds.
pub fn SplitTree.split_next(edit self) -> Int? {
  next = try @queue.pop((a, b) => @order.prefers(a, b))
  parts = next.patch.parts(@max_level)
  added = parts.size - 1
  gains = parts.count(part => part.cell.level == next.patch.cell.level + 1) < 4
  @weight -= @nodes[next.node].weight
  for part in take parts {
    position = @nodes.size
    @nodes[next.node].parts.push(position)
    @add(part, next.node, next.spare - added, if gains { 0 } else { next.idle_splits + 1 })
  }

  if gains { @record_gain(next.node) }
  added
}

fn SplitTree.record_gain(edit self, at: Size) {
  if @nodes[at].leads_to_gain { return }

  @nodes[at].leads_to_gain = true
  @useful_count += @nodes[at].split_cost()
  if @nodes[at].parent is some(parent) { @record_gain(parent) }
}

pub fn SplitTree.is_complete(self) -> Bool { @queue.is_empty() }

pub fn SplitTree.has_explored(self, splits: Set<Cell>) -> Bool {
  not @queue.unordered().any(left => splits.has(left.patch.cell))
}
