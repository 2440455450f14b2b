import ./footprint { Edge, Polygon }
import ./grid { Level }
import ./job { OverBudget }
import ./roots { roots_of }
import ./sketches { Sketch, box, is_in_cell }
import ./sweep
import ./target { Hundredths }

type TestBudget = Int where 1 <= it <= 200

test "a sketch's cells keep every rule" (sketch: Sketch, budget: TestBudget, max_level: Level) {
  expect_every_rule(sketch, budget, Levels { max: max_level })
}

fn expect_every_rule(sketch: Sketch, budget: Budget, levels: Levels) {
  cells = Cover.of(Job(sketch.edges(), budget, levels)).cells
  expect cells.size <= budget
  expect cells.all(listed => levels.min <= listed.cell.level <= levels.max)

  keys = cells.map(listed => listed.cell.key()).sorted()
  for at in 1..keys.size { expect not keys[at].starts_with(keys[at - 1]) }

  for spot in sketches.spots() {
    point = sketch.point_at(spot)
    if sketch.is_usable(spot) {
      expect cells.count(listed => is_in_cell(point, listed.cell)) == 1
    } else {
      expect not cells.any(listed => is_in_cell(point, listed.cell) and listed.is_full)
    }
  }
}

// The claim's exception for hairlines would allow a cell where two edges meet under a cloud.
test "each of a sketch's cells has some usable area" (sketch: Sketch, budget: TestBudget) {
  edges = sketch.edges(margin: each(0, 125))
  ground = sweep.usable_ground(edges)
  cells = Cover.of(Job(edges, budget, Levels {})).cells
  expect cells.all(listed => area.within(ground, listed.cell) > 0)
}

fn cover_of(outline: Polygon, clouds: [Polygon], budget: Budget, max_level: Level = 24) -> Cover {
  Cover.of(Job(footprint.edges_of([outline], clouds), budget, Levels { max: max_level }))
}

fn Cover.keys(self) -> List<Text> { @cells.map(listed => listed.cell.key()).sorted() }

test "a scene across the date line has a cell on each side, or with a budget of 1, the world" {
  expect cover_of(box(135, 0, -135, 45), [], 2).keys() == ["020", "131"]
  expect cover_of(box(135, 0, -135, 45), [], 1).keys() == [""]
}

test "a scene that's a little larger than a cell has that one full, in a rim of partial ones" {
  cells = cover_of(box(-1, -1, 46, 46), [], 50, max_level: 4).cells
  expect cells.size == 13
  expect cells.filter(listed => listed.is_full).map(listed => listed.cell.key()) == ["120"]
}

test "a scene that fills half its cell is overstated by 100%, and with two cells, not at all" {
  percent = cover_of(box(0, 0, 22.5, 45), [], 1).areas().overstatement()
  expect percent?.to_fixed(6) == "100.000000"
  expect cover_of(box(0, 0, 22.5, 45), [], 2).areas().overstatement()?.to_fixed(6) == "0.000000"
}

test "a scene that's all cloud has no cells" {
  cover = cover_of(box(1, 1, 2, 2), [box(0, 0, 3, 3)], 8)
  expect cover.cells.is_empty() and cover.areas().overstatement() is none
}

// These reach the poles, both names of the date line, and edges of exactly half a turn or a whole
// one.
type Meridian = Int where -4 <= it <= 4
type Parallel = Int where -2 <= it <= 2

test "any ring that the reader accepts has cells at least as large as its usable area" (
  corners: [(Meridian, Parallel); 6],
  budget: TestBudget,
) {
  // The second size is a few units, so that edges cross between one whole number and the next.
  size = each(45.0, 1e-12)
  outline = sketches.polygon(corners.map(((x, y)) => (F64(2 * x) * size, F64(y) * size)))
  areas = cover_of(outline, [], budget).areas()
  expect 0 <= areas.usable <= areas.listed + 1e-6
}

test "rounding doesn't give a sliver a negative area" {
  (east, north) = (F64(each(1..=8)) / 1e9, 89.9999 + F64(each(0..8)) / 1e9)
  sliver = sketches.polygon([(0, 89.9999), (east, north), (east, north + 1e-9)])
  expect cover_of(sliver, [], 1).areas().usable >= 0
}

// These are in millionths of a degree.
type Offset = Int where 0 <= it <= 100_000
type Percent = Int where 1 <= it <= 99

test "with the recommended margin, a cloud that was clipped to the outline leaves no cells" (
  corners: [(Offset, Offset); 4],
  cuts: [Percent; 4],
) {
  var clipped = List<(Int, Int)>()
  for at, (x, y) in corners {
    (next_x, next_y) = corners[(at + 1) % 4]
    clipped.extend([(x, y), (x + (next_x - x) * cuts[at] / 100, y + (next_y - y) * cuts[at] / 100)])
  }

  outline = sketches.polygon(corners.map(((x, y)) => (F64(x) / 1e6, F64(y) / 1e6)))
  cloud = sketches.polygon(clipped.map(((x, y)) => (F64(x) / 1e6, F64(y) / 1e6)))
  edges = footprint.edges_of([outline], [cloud], grid.from_degrees(0.000002))
  expect Cover.of(Job(edges, 64, Levels {})).cells.is_empty()
}

fn Cover.written(self) -> Hundredths {
  Hundredths.read((@areas().overstatement() else 0).to_fixed(2)) else panic("it's no sliver")
}

fn root_count(edges: [Edge], levels: Levels) -> Int {
  whole = Patch.whole(edges).tightened(levels.max) else return 0
  roots_of(whole, levels).size
}

// Takes what a budget reaches with no target as the target, and then a hundredth less.
fn expect_agrees_with_budgets(edges: [Edge], budget: Budget, limit: Budget, levels: Levels) {
  least = root_count(edges, levels)
  reached = Cover.of(Job(edges, budget, levels)).written()
  for percent in [reached, reached - 0.01] {
    goal = Target.of(percent) else continue
    cover = Cover.of(Job(edges, limit, levels), goal)
    count = cover.cells.size
    if cover.written() > goal {
      expect cover == Cover.of(Job(edges, limit, levels))
    } else if count > least {
      expect cover.areas().listed
        <= Cover.of(Job(edges, count, levels)).areas().listed * (1 + 1e-13)
      expect Cover.of(Job(edges, count - 1, levels)).written() > goal
    }
  }
}

test "a target gets the least budget that meets it, or else the cover with no target" (
  sketch: Sketch,
  budget: TestBudget,
  limit: TestBudget,
) {
  expect_agrees_with_budgets(sketch.edges(), budget, limit, Levels { max: each(11, 24) })
}

// One cell overstates these by exactly 40.625%.
test "an overstatement that's halfway between two hundredths is judged as it's written" {
  (side, row) = (45 / F64(1 << each(0..6)), F64(each(-2..2)))
  edges = footprint.edges_of([box(0, row * side, side * 32 / 45, (row + 1) * side)], [])
  expect_agrees_with_budgets(edges, 1, Int.max_value(), Levels {})
}

test "ground that has no area meets any target with one cell" {
  edges = footprint.edges_of([box(1, 89.999999999, 2, 90)], [])
  cover = Cover.of(Job(edges, 64, Levels {}), 0)
  expect cover.cells.size == 1 and cover.areas().overstatement() is none
}

type Extra = Int where 0 <= it <= 60

test "with a coarsest level, any budget that's enough for it keeps every rule" (
  sketch: Sketch,
  extra: Extra,
) {
  min = sketch.board_level() + each(0, 3)
  levels = Levels { min, max: each(min, 24) }
  least = root_count(sketch.edges(), levels)
  expect_every_rule(sketch, max(least + extra, 1), levels)
  expect Job(sketch.edges(), max(least, 1), levels).coarsest().cell_count == least
  if least > 1 {
    short = Job(sketch.edges(), least - 1, levels)
    expect Cover.of(short, each(none, 10_000)) fails OverBudget { .. }
    expect short.coarsest() fails OverBudget { .. }
  }
}

test "with a coarsest level too, a target gets the least budget that meets it" (
  sketch: Sketch,
  extra: Extra,
  limit: Extra,
) {
  levels = Levels { min: sketch.board_level() + each(1, 3) }
  least = max(root_count(sketch.edges(), levels), 1)
  expect_agrees_with_budgets(sketch.edges(), least + extra, least + limit, levels)
}

test "a full cell that's too coarse is listed as its quarters" {
  edges = footprint.edges_of([box(-1, -1, 46, 46)], [])
  cells = Cover.of(Job(edges, 16, Levels { min: 4 })).cells
  expect cells.filter(listed => listed.is_full).map(listed => listed.cell.key()).sorted()
    == ["1200", "1201", "1202", "1203"]
  expect Cover.of(Job(edges, 15, Levels { min: 4 })) fails OverBudget { budget: 15 }
}

test "ground that has no area meets any target with as few cells as the coarsest level allows" {
  edges = footprint.edges_of([box(1, 89.999999999, 2, 90)], [])
  cover = Cover.of(Job(edges, 64, Levels { min: 10 }), 0)
  expect cover.cells.size == 4 and cover.areas().overstatement() is none
}

// Shapes that are a few units wide have hairlines, which a split may drop.
test "a scene of hairlines is refused by the check just if it can't be listed" (
  corners: [(Meridian, Parallel); 4],
  budget: TestBudget,
) {
  outline = sketches.polygon(corners.map(((x, y)) => (F64(x) * 2.5e-13, F64(y) * 22.5)))
  (edges, levels) = (footprint.edges_of([outline], []), Levels { min: each(3, 7), max: 12 })
  job = Job(edges, budget, levels)
  expect (job.coarsest() succeeds) == (Cover.of(job, each(none, 50)) succeeds)
  expect (job.check_budget() succeeds) == (job.roots() succeeds)
}

test "a cover that's only measured is the one that's made, or takes as many cells as it was said to" (
  sketch: Sketch,
  hundredths: u8,
) {
  (edges, goal) = (sketch.edges(), Hundredths.units(Int(hundredths)))
  levels = Levels { max: sketch.board_level() + 10 }
  job = Job(edges, 2500, levels)
  made = Cover.of(job, goal).outcome()
  measured = measure(job, goal, room: 1) catch Unfinished(e) {
    expect e.estimate <= made.cell_count
    return
  }

  expect measured == made
}
