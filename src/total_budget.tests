import ./footprint
import ./grid { Levels }
import ./listing { Listing }
import ./sketches { Sketch, box }

type SmallBudget = Int where 1 <= it <= 40
data Drawn { sketch: Sketch, budget: SmallBudget?, hundredths: u16? }
type Catalog = List<Drawn> where it.size <= 4

fn Drawn.scene(self) -> Scene {
  Scene {
    ..scene_of(@sketch.polygons(@sketch.outlines())),
    clouds: @sketch.polygons(@sketch.clouds),
    budget: @budget,
    target: if @hundredths is some(units) { Hundredths.units(units) } else { none },
  }
}

fn scene_of(outline: [footprint.Polygon]) -> Scene {
  Scene { id: "a", outline, clouds: [], budget: none, target: none, other_properties: Map() }
}

// Counts the keys that a run with this `--target` writes.
fn Archive.cells_at(self, target: Target) -> Int {
  @scenes.sum(scene => {
    listing = Listing.of(scene, @terms, target)
    listing.full_cells.size + listing.partial_cells.size
  })
}

fn expect_lowest(archive: Archive, total: Budget, lowest: Target) {
  found = archive.shared_target(total, lowest) catch TooSmall(e) {
    expect e.needed == archive.cells_at(10_000) and e.needed > total
    return
  }

  expect archive.cells_at(found) <= total
  if found > lowest {
    expect archive.cells_at(found - 0.01) > total and archive.cells_at(lowest) > total
  }

  backward = archive.scenes.reversed()
  expect Archive { ..archive, scenes: backward }.shared_target(total, lowest) == found
}

test "a catalog fits at its shared target, and not below it, in either order" (
  catalog: Catalog,
  budget: SmallBudget,
  share: SmallBudget,
  lowest: u8,
) {
  scenes = catalog.map(drawn => drawn.scene())
  (max_level, margin) = each((24, 0), (11, grid.degree / 50))
  archive = Archive { scenes, terms: Terms { budget, levels: Levels { max: max_level }, margin } }
  expect_lowest(archive, 1 + share * scenes.size / 2, Hundredths.units(10 * Int(lowest)))
}

test "the same goes for tiny scenes, and for overstatements halfway between two hundredths" {
  (y, size) = (each(0.0, -33.75, 78.75, 89.9), each(0.0001, 0.003))
  tiny = sketches.polygon([(1, y), (1 + size, y + size / 3), (1 + size / 4, y + size)])
  scenes = [scene_of([each(tiny, box(0, y - 1.40625, 1, y))])]
  for total in 1..=12 {
    expect_lowest(Archive { scenes, terms: Terms { budget: 20 } }, total, 0)
  }
}

test "a total that's small is found quickly, however generous a scene's budget" {
  scenes = [scene_of([box(1, 1, 2.1, 2.3)])]
  archive = Archive { scenes, terms: Terms { budget: Int.max_value() } }
  found = archive.shared_target(100, 0)
  expect archive.cells_at(found) <= 100 < archive.cells_at(found - 0.01)
}

test "a sample that's unlike the rest doesn't change the answer" {
  (plain, empty) = (scene_of([box(1, 1, 2.1, 2.3)]), scene_of([]))
  (sampled, other) = each((plain, empty), (empty, plain), (Scene { ..plain, target: 0 }, plain))
  scenes = List.filled_by(sample_stride * min_sample_size, at => if at % sample_stride == 0 {
    sampled
  } else {
    other
  })

  expect_lowest(
    Archive { scenes, terms: Terms { budget: 20, levels: Levels { max: 12 } } },
    each(100, 1000),
    0,
  )
}

test "a catalog fits even beside a pole, where a miss has fewer cells than a looser target" {
  scenes = [scene_of([sketches.polygon([(1, -90), (1.0003, -90), (1.0001, -89.9998)])])]
  archive = Archive { scenes, terms: Terms { budget: 64 } }
  expect archive.cells_at(0) < archive.cells_at(50)
  for total in 1..=40 {
    found = archive.shared_target(total, 0)
    expect archive.cells_at(found) <= total
    expect found == 0 or archive.cells_at(found - 0.01) > total
  }
}

test "with a coarsest level too, a catalog fits at its shared target, and not below it" (
  sketches: [Sketch; 2],
  share: SmallBudget,
) {
  scenes = sketches.map(sketch => {
    Drawn { sketch: Sketch { ..sketch, place: :pampas }, budget: none, hundredths: none }.scene()
  })

  archive = Archive { scenes, terms: Terms { budget: 50, levels: Levels { min: each(10, 11) } } }
  expect_lowest(archive, 2 * share, 0)
}

test "a total that a coarsest level passes by far is refused without making the cells" {
  // The scene has some ground in a square of 8,194 by 8,194 cells.
  (side, over) = (360.0 / 2048, 1e-6)
  scenes = [scene_of([box(-over, -over, side + over, side + over)])]
  archive = Archive { scenes, terms: Terms { budget: Int.max_value(), levels: Levels { min: 24 } } }
  expect archive.shared_target(1000, 0) fails TooSmall { needed: 67_141_636 }
}

test "the least total counts the cells that a scene's own target adds to its roots" {
  scenes = [Scene { ..scene_of([box(1, 1, 2.1, 2.3)]), target: 10 }]
  archive = Archive { scenes, terms: Terms { budget: 500, levels: Levels { min: 9 } } }
  expect_lowest(archive, each(1, 9, 500), 0)
}

fn striped(outline: footprint.Polygon) -> Scene {
  clouds = List.filled_by(20, at => box(0, 2.2 * F64(at) + 1, 45, 2.2 * F64(at) + 1.1))
  Scene { ..scene_of([outline]), clouds }
}

// No cell fits in a stripe, so the scene that's one cell misses every low target with that one.
test "a scene whose search is put off is still counted as it's listed, even if it misses" {
  outline = each(box(0, 0, 45, 45), box(0.3, 0.3, 44.1, 44.4))
  scenes = [striped(outline), scene_of([box(1, 1, 3.1, 3.3)])]
  archive = Archive { scenes, terms: Terms { budget: Int.max_value(), levels: Levels { max: 10 } } }
  expect_lowest(archive, each(12, 40), 0)
}
