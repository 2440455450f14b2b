import ./area
import ./footprint
import ./grid { Cell, Level }
import ./sketches { Sketch, box }
import ./sweep
import ./trapezoid { Trapezoid }

// Goes by areas, where the program goes by which side of an edge a corner is on.
fn keys_with_area(ground: [Trapezoid], cell: Cell, level: Level) -> List<Text> {
  // Where an edge only touches a cell, rounding can leave it a square millimeter or so.
  if area.within(ground, cell) < 1e-9 { return [] }
  if cell.level == level { return [cell.key()] }
  cell.quarters().flat_map(quarter => keys_with_area(ground, quarter, level))
}

test "there's one root in each cell of the coarsest level that has ground" (sketch: Sketch) {
  level = sketch.board_level() + each(0..=4)
  levels = Levels { min: level, max: each(level, 24) }
  patch = Patch.whole(sketch.edges()).tightened(levels.max) else return
  roots = roots_of(patch, levels)
  expect roots.map(root => copy root.cell.key()[..level]).sorted()
    == keys_with_area(sweep.usable_ground(sketch.edges()), grid.world, level)

  count = count_roots(patch, levels, roots.size) else panic("they're within the limit")
  expect count.cell_count == roots.size
  km2 = count.areas.listed
  expect (km2 - roots.sum(root => area.of_cell(root.cell))).abs() <= 1e-12 * km2
  expect count_roots(patch, levels, roots.size - 1) is none
}

fn patch_of(outline: footprint.Polygon) -> Patch {
  Patch.whole(footprint.edges_of([outline], [])).tightened(24) else panic("it has usable ground")
}

test "a root is as small as its ground allows" {
  expect roots_of(patch_of(box(0, 0, 56.25, 11.25)), Levels { min: 3 }).map(root => root.cell.key())
    == ["120", "12100"]
}

test "a scene with trillions of roots is soon found to have too many" {
  expect count_roots(patch_of(box(-80, -60, 80, 60)), Levels { min: 24 }, each(64, 1_000_000_000))
    is none
}
