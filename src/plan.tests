import ./footprint
import ./grid { degree }
import ./sketches { Sketch, box }

data Outcome { weight: Int = 0, km2: F64 = 0, cell_count: Int = 0 }

fn Outcome.plus(self, other: Outcome) -> Outcome {
  Outcome {
    weight: @weight + other.weight,
    km2: @km2 + other.km2,
    cell_count: @cell_count + other.cell_count,
  }
}

fn unsplit(patch: Patch) -> Outcome {
  Outcome { weight: area.weight(patch.cell), km2: area.of_cell(patch.cell), cell_count: 1 }
}

fn following(splits: Set<Cell>, patch: Patch, max_level: Level) -> Outcome {
  if not splits.has(patch.cell) { return unsplit(patch) }

  var total = Outcome {}
  for part in patch.parts(max_level) { total = total.plus(following(splits, part, max_level)) }
  total
}

// Lists every way to split the patch within the budget.
fn all_outcomes(patch: Patch, budget: Int, max_level: Level) -> List<Outcome> {
  if patch.cell.level == max_level or patch.is_full() { return [unsplit(patch)] }

  parts = patch.parts(max_level)
  if parts.size > budget { return [unsplit(patch)] }

  var sums: List<Outcome> = [Outcome {}]
  for part in parts {
    choices = all_outcomes(part, budget - parts.size + 1, max_level)
    sums = sums.flat_map(sum => choices.map(choice => sum.plus(choice)))
    sums.retain(sum => sum.cell_count <= budget)
  }

  sums + [unsplit(patch)]
}

fn expect_best(sketch: Sketch, budget: Budget, max_level: Level) {
  root = Patch.whole(sketch.edges()).tightened(max_level) else return
  planned = following(cells_to_split(root, budget, max_level), root, max_level)
  expect (planned.weight, planned.cell_count)
    == all_outcomes(root, budget, max_level).map(it => (it.weight, it.cell_count)).min()
}

type SmallBudget = Int where 1 <= it <= 12

test "no way to spend a small budget leaves less area, or as little with fewer cells" (
  sketch: Sketch,
  budget: SmallBudget,
) {
  expect_best(sketch, budget, each(9, 24))
}

type LargeBudget = Int where 1 <= it <= 300

// A cover would skip the splits that don't fit, and so hide this mistake.
test "a plan fits its budget" (sketch: Sketch, budget: LargeBudget) {
  root = Patch.whole(sketch.edges()).tightened(24) else return
  expect following(cells_to_split(root, budget, 24), root, 24).cell_count <= budget
}

test "the last spare cell goes to a small cell, if no larger one can use it" {
  outline = sketches.Shape { outer: [(3, 1), (1, 7), (2, 4), (0, 0), (0, 0)], holes: [] }
  expect_best(Sketch { place: :on_date_line, outline, more_outline: none, clouds: [] }, 4, 24)
}

test "the search gives up on a cloud that's thinner than any cell" {
  edges = footprint.edges_of([box(0, 0, 45, 45)], [box(1, 1, 44, 1.000001)])
  root = Patch.whole(edges).tightened(24) else panic("it has usable ground")
  expect cells_to_split(root, 100, 24).is_empty()
}

test "a split that gains nothing is made only if there's budget for the one that follows" {
  // The scene is one cell, and the cloud is a quarter of one of its quarters.
  edges = footprint.edges_of([box(0, 0, 45, 45)], [box(0, 0, 11.25, 11.25)])
  root = Patch.whole(edges).tightened(24) else panic("it has usable ground")
  expect cells_to_split(root, 5, 24).is_empty()
  expect cells_to_split(root, each(6, 500), 24).map(cell => cell.key()) == ["120", "1200"]
}

// Tries a ratio just above and just below the best that each number of cells can reach.
fn expect_fewest(whole: Patch, budget: Budget, max_level: Level) {
  root = whole.tightened(max_level) else return
  usable = root.usable_km2()
  outcomes = all_outcomes(root, budget, max_level).sorted_by(it => (it.cell_count, it.km2))
  for group in outcomes.chunks_by(it => it.cell_count) {
    for allowed in [group[0].km2 * (1 + 1e-11), group[0].km2 * (1 - 1e-11)] {
      if not (1.00001 <= allowed / usable < area.max_ratio) { continue }

      splits = fewest_splits(root, budget, max_level, allowed / usable)
      best = outcomes.first_where(it => it.km2 <= allowed) else {
        expect splits is none
        continue
      }

      planned = following(splits else panic("a plan was missed"), root, max_level)
      expect planned.cell_count == best.cell_count and planned.km2 <= best.km2 * (1 + 1e-13)
    }
  }
}

test "no way to reach a ratio has fewer cells, or as few with less area" (
  sketch: Sketch,
  budget: SmallBudget,
) {
  expect_fewest(Patch.whole(sketch.edges()), budget, each(9, 24))
}

test "the fewest cells are found for a tiny scene, even beside a pole or across the date line" {
  (x, y, size) = (each(12.3, 179.99995), each(0.0, -35.1, 89.99, -90), each(0.0001, 0.003))
  outline = sketches.polygon([(x, y), (x + size, y + size / 3), (x + size / 4, y + size)])
  expect_fewest(Patch.whole(footprint.edges_of([outline], [])), 12, 24)
}

test "a budget that's never used up doesn't keep the search going" {
  edges = footprint.edges_of([box(0, 0, 32, 45)], [box(1, 1, 31, 1.000001)])
  root = Patch.whole(edges).tightened(24) else panic("it has usable ground")
  splits = fewest_splits(root, Int.max_value(), 24, 1.25) else panic("five cells are enough")
  expect following(splits, root, 24).cell_count == 5
}
