// Decides which splits to explore, and how many.
//
// It takes the most wasteful cell first. Waste that's spread thinly, as in fine stripes, draws that
// into splits that gain nothing for many levels. When most are like that, it makes detours to the
// cells where splits have gained.
import ./grid { Cell, Level }
import ./patch { Patch }
import ./split_tree { SplitTree }

// Waste that no split can remove, such as a hairline cloud, would keep a search going for millions
// of cells. So there's a limit on searching, at which a plan settles for the best that it has. The
// head start gives a small budget room to look far enough.
const lookahead = 16
const head_start = 128

pub fn limit_for(budget: Int) -> Int { (budget + head_start) * lookahead }

// Each time that a search doubles from this size, it makes a detour if under a quarter of its cells
// are useful.
const first_detour = 2048
const cells_per_useful = 4

pub type Search {
  pub readonly tree: SplitTree,
  pub readonly root_count: Int,
  pub readonly cell_count: Int,  // how many cells, with every explored split but the detours
  next_detour: Int = first_detour,
  pub readonly has_detoured: Bool = false,
}

pub fn Search.new(
  roots: [Patch],
  budget: Int,
  max_level: Level,
  take weigh: fn(Cell) -> Int,
) -> Search {
  tree = SplitTree(roots, budget, max_level, weigh)
  Search { tree, root_count: roots.size, cell_count: roots.size }
}

// Returns the largest budget whose limit on searching has been reached.
pub fn Search.budget_searched(self) -> Int { @cell_count / lookahead - head_start }

// Explores until there are this many cells, or no splits are left.
pub fn Search.explore(edit self, cell_count: Int) {
  while @cell_count < cell_count {
    if @cell_count >= @next_detour { @detour_if_needed() }
    added = @tree.split_next() else return
    @cell_count += added
  }
}

// A detour doesn't count toward the limit on searching, so it takes nothing from the main search.
// It adds half as many cells again at most.
fn Search.detour_if_needed(edit self) {
  @next_detour = 2 * @cell_count
  (wanted, end) = (@cell_count / cells_per_useful, @tree.nodes.size + @cell_count / 2)
  if @tree.useful_count >= wanted { return }

  @has_detoured = true
  @tree.reorder(:promise)
  while @tree.useful_count < wanted and @tree.nodes.size < end and not @tree.is_complete() {
    _ = @tree.split_next()
  }

  @tree.reorder(:waste)
}
