// Finds the best ways to spend spare cells on a tree's splits. A cell is spare if the budget has it
// beyond the roots.
import ./grid { Cell }
import ./split_tree { Node, SplitTree }

// A known plan has only explored splits. A hopeful one may also split an unexplored cell, as if one
// spare cell would rid it of all its waste.
pub type Outlook = known | hopeful

// Item n is the least total weight that n spare cells can bring some cells down to. A list ends
// where the spare cells or the explored splits run out.
type Weights = List<Int>

// There's a list of weights for each node. The first node stands for the whole scene.
pub type Spending { nodes: [Node], least: List<Weights> }

// This takes time for each spare cell, whether or not a plan uses it.
pub fn Spending.of(tree: SplitTree, spare: Int, outlook: Outlook) -> Spending {
  var least = tree.nodes.map(node => List.filled(1, node.weight))
  if outlook is :hopeful {
    for left in tree.queue.unordered() {
      least[left.node].push(tree.nodes[left.node].weight - left.waste)
    }
  }

  for at, node in reverse tree.nodes {
    if node.parts.is_empty() { continue }
    if node.leads_to_gain or node.parts.any(part => least[part].size > 1) {
      least[at] = least_weights(node, least, spare + 1)
    }
  }

  Spending { nodes: tree.nodes, least }
}

// Returns the splits that leave the least weight.
pub fn Spending.lightest(self) -> Set<Cell> { @splits_for(@least[0].size - 1) }

// Returns the splits that get down to the allowed weight with the fewest cells, if any do.
pub fn Spending.cheapest(self, allowed: Int) -> Set<Cell>? {
  spare = try @spare_needed(allowed)
  @splits_for(spare)
}

pub fn Spending.spare_needed(self, allowed: Int) -> Int? {
  @least[0].find_where(weight => weight <= allowed)
}

fn Spending.splits_for(self, spare: Int) -> Set<Cell> {
  var splits = Set<Cell>()
  @spend(0, spare, edit splits)
  splits
}

// Adds the splits that reach `least[at][available]`, with as few cells as will do that.
fn Spending.spend(self, at: Size, available: Int, edit splits: Set<Cell>) {
  node = @nodes[at]
  target = @least[at][available]
  if target == node.weight { return }

  if node.cell is some(cell) { splits.add(cell) }
  needed = @least[at].partition_point(weight => weight > target)
  var spare = needed - node.split_cost()
  running = running_weights(node, @least, spare + 1)
  for before, part in reverse node.parts {
    share = share_of(running[before], @least[part], spare, running[before + 1][spare])
    @spend(part, share, edit splits)
    spare -= share
  }
}

fn least_weights(node: Node, least: [Weights], limit: Int) -> Weights {
  var weights = List.filled(node.split_cost(), node.weight)
  weights.extend(running_weights(node, least, limit)[node.parts.size])
  weights.truncate(limit)

  // With relative weights, the parts can weigh more than the whole.
  for edit weight in weights { weight = min(weight, node.weight) }
  weights
}

// Item n has the weights of the node's first n parts together, for fewer than `limit` spare cells.
fn running_weights(node: Node, least: [Weights], limit: Int) -> List<Weights> {
  var running: List<Weights> = [[0]]
  for at, part in node.parts { running.push(combined(running[at], least[part], limit)) }
  running
}

// Tries every way to share the spare cells between two groups.
fn combined(first: [Int], second: [Int], limit: Int) -> Weights {
  var least = List.filled(min(first.size + second.size - 1, limit), Int.max_value())
  for i, weight in first {
    for j, other in second.first_items(least.size - i) {
      least[i + j] = min(least[i + j], weight + other)
    }
  }

  least
}

// Returns how many of the spare cells `combined` gave the second group, to reach the total.
fn share_of(first: [Int], second: [Int], spare: Int, total: Int) -> Int {
  for share, weight in second {
    if first.get(spare - share) == total - weight { return share }
  }

  panic("the total came from one of these shares")
}
