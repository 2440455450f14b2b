import ./footprint
import ./grid { degree }
import ./sketches { Sketch, box }

data Outcome { weight: Int = 0, km2: F64 = 0, cell_count: Int = 0 }

fn Outcome.plus(self, other: Outcome) -> Outcome {
  Outcome {
    weight: @weight + other.weight,
    km2: @km2 + other.km2,
    cell_count: @cell_count + other.cell_count,
  }
}

fn unsplit(patch: Patch) -> Outcome {
  Outcome { weight: area.weight(patch.cell), km2: area.of_cell(patch.cell), cell_count: 1 }
}

fn following(splits: Set<Cell>, patches: [Patch], max_level: Level) -> Outcome {
  var total = Outcome {}
  for patch in patches {
    total = total.plus(
      if splits.has(patch.cell) {
        following(splits, patch.parts(max_level), max_level)
      } else {
        unsplit(patch)
      }
    )
  }

  total
}

// Lists every way to split the patches within the budget.
fn all_outcomes(patches: [Patch], budget: Int, max_level: Level) -> List<Outcome> {
  if patches.size > budget { return [] }

  var sums: List<Outcome> = [Outcome {}]
  for patch in patches {
    var choices: List<Outcome> = [unsplit(patch)]
    if patch.cell.level < max_level and not patch.is_full() {
      choices.append(all_outcomes(patch.parts(max_level), budget - patches.size + 1, max_level))
    }

    sums = sums.flat_map(sum => choices.map(choice => sum.plus(choice)))
    sums.retain(sum => sum.cell_count <= budget)
  }

  sums
}

fn expect_best(sketch: Sketch, budget: Budget, max_level: Level) {
  root = Patch.whole(sketch.edges()).tightened(max_level) else return
  expect_best_from([root], budget, max_level)
}

fn expect_best_from(roots: [Patch], budget: Budget, max_level: Level) {
  planned = following(cells_to_split(roots, budget, max_level), roots, max_level)
  expect (planned.weight, planned.cell_count)
    == all_outcomes(roots, budget, max_level).map(it => (it.weight, it.cell_count)).min()
}

type SmallBudget = Int where 1 <= it <= 12

test "no way to spend a small budget leaves less area, or as little with fewer cells" (
  sketch: Sketch,
  budget: SmallBudget,
) {
  expect_best(sketch, budget, each(9, 24))
}

type LargeBudget = Int where 1 <= it <= 300

// A cover would skip the splits that don't fit, and so hide this mistake.
test "a plan fits its budget" (sketch: Sketch, budget: LargeBudget) {
  root = Patch.whole(sketch.edges()).tightened(24) else return
  expect following(cells_to_split([root], budget, 24), [root], 24).cell_count <= budget
}

test "the last spare cell goes to a small cell, if no larger one can use it" {
  outline = sketches.Shape { outer: [(3, 1), (1, 7), (2, 4), (0, 0), (0, 0)], holes: [] }
  expect_best(Sketch { place: :on_date_line, outline, more_outline: none, clouds: [] }, 4, 24)
}

test "the search gives up on a cloud that's thinner than any cell" {
  edges = footprint.edges_of([box(0, 0, 45, 45)], [box(1, 1, 44, 1.000001)])
  root = Patch.whole(edges).tightened(24) else panic("it has usable ground")
  expect cells_to_split([root], 100, 24).is_empty()
}

test "a split that gains nothing is made only if there's budget for the one that follows" {
  // The scene is one cell, and the cloud is a quarter of one of its quarters.
  edges = footprint.edges_of([box(0, 0, 45, 45)], [box(0, 0, 11.25, 11.25)])
  root = Patch.whole(edges).tightened(24) else panic("it has usable ground")
  expect cells_to_split([root], 5, 24).is_empty()
  expect cells_to_split([root], each(6, 500), 24).map(cell => cell.key()) == ["120", "1200"]
}

fn expect_fewest(whole: Patch, budget: Budget, max_level: Level) {
  root = whole.tightened(max_level) else return
  expect_fewest_from([root], root.usable_km2(), budget, max_level)
}

// Tries a ratio just above and just below the best that each number of cells can reach.
fn expect_fewest_from(roots: [Patch], usable: F64, budget: Budget, max_level: Level) {
  outcomes = all_outcomes(roots, budget, max_level).sorted_by(it => (it.cell_count, it.km2))
  for group in outcomes.chunks_by(it => it.cell_count) {
    for allowed in [group[0].km2 * (1 + 1e-11), group[0].km2 * (1 - 1e-11)] {
      if not (1.00001 <= allowed / usable < area.max_ratio) { continue }

      splits = fewest_splits(roots, budget, max_level, usable, allowed / usable)
      best = outcomes.first_where(it => it.km2 <= allowed) else {
        expect splits is none
        continue
      }

      planned = following(splits else panic("a plan was missed"), roots, max_level)
      expect planned.cell_count == best.cell_count and planned.km2 <= best.km2 * (1 + 1e-13)
    }
  }
}

test "no way to reach a ratio has fewer cells, or as few with less area" (
  sketch: Sketch,
  budget: SmallBudget,
) {
  expect_fewest(Patch.whole(sketch.edges()), budget, each(9, 24))
}

test "the fewest cells are found for a tiny scene, even beside a pole or across the date line" {
  (x, y, size) = (each(12.3, 179.99995), each(0.0, -35.1, 89.99, -90), each(0.0001, 0.003))
  outline = sketches.polygon([(x, y), (x + size, y + size / 3), (x + size / 4, y + size)])
  expect_fewest(Patch.whole(footprint.edges_of([outline], [])), 12, 24)
}

test "a budget that's never used up doesn't keep the search going" {
  edges = footprint.edges_of([box(0, 0, 32, 45)], [box(1, 1, 31, 1.000001)])
  root = Patch.whole(edges).tightened(24) else panic("it has usable ground")
  splits = fewest_splits([root], Int.max_value(), 24, root.usable_km2(), 1.25)
    else panic("five cells are enough")
  expect following(splits, [root], 24).cell_count == 5
}

type Spare = Int where 0 <= it <= 4

test "several roots share a budget in the best way, with or without a ratio" (
  sketch: Sketch,
  spare: Spare,
) {
  root = Patch.whole(sketch.edges()).tightened(24) else return
  var roots: List<Patch> = [root]
  for _ in 0..each(1, 2) {
    roots = roots.flat_map(patch => if patch.cell.level < 24 { patch.parts(24) } else { [patch] })
  }

  expect_best_from(roots, roots.size + spare, 24)
  expect_fewest_from(roots, root.usable_km2(), roots.size + spare, 24)
}

test "many roots that are each far larger than the usable area can still reach a ratio" {
  // Each speck is two cells of level 14, on either side of the middle of a cell of level 6.
  (wide, narrow) = (360.0 / 64, 360.0 / 16384)
  specks = List.filled_by(32, at => {
    middle = (F64(at) + 0.5) * wide
    box(middle - narrow, 0, middle + narrow, narrow)
  })

  roots = specks.filter_map(speck => Patch.whole(footprint.edges_of([speck], [])).tightened(24))
  usable = roots.sum(root => root.usable_km2())
  splits = fewest_splits(roots, 64, 24, usable, 1.01) else panic("64 cells fit exactly")
  expect following(splits, roots, 24).cell_count == 64
  expect fewest_splits(roots, 63, 24, usable, 100) is none
}

test "no roots need no splits" { expect cells_to_split([], 5, 24).is_empty() }
