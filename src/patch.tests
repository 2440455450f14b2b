import ./footprint { Polygon }
import ./sketches { Peg, Spot, box, cell_at, polygon }

fn scene(outline: Polygon, clouds: [Polygon]) -> Patch {
  Patch.whole(footprint.edges_of([outline], clouds))
}

// This runs from 0° to 45° both ways.
const square = cell_at(west: 0, south: 0, level: 3)

test "a patch tightens to the smallest cell that it fits, down to the finest allowed" {
  expect scene(box(0, 0, 45, 45), []).tightened(24)?.cell == square
  expect scene(box(1, 1, 2, 2), []).tightened(3)?.cell == square
  expect scene(box(0, 0, 80, 45), [box(45, 0, 80, 45)]).tightened(24)?.cell == square
  expect scene(box(1, 1, 2, 2), [box(1, 1, 2, 2)]).tightened(24) is none
}

test "a quarter that the scene only touches at a corner is left out" {
  corners: List<(F64, F64)> = [(0, 0), (45, 0), (0, 45), (45, 45)]
  missing = each(0..4)
  triangle = polygon(corners.filter(corner => corner != corners[missing]))
  expect scene(triangle, []).narrowed(square).parts(24).map(part => part.cell)
    == square.quarters().filter(quarter => quarter != square.quarters()[missing])
}

test "a tenth of a millimeter over a cell's border needs a cell of its own" {
  tight = scene(box(44.9, 10, 45.000000001, 10.000000001), []).tightened(24) else panic("usable")
  expect tight.parts(24).last() is some(part)
    and part.cell.west == square.east()
    and part.cell.level == 24
}

test "a hairline needs a cell, even where it's too thin to hold a point" {
  // It climbs 600 m for each unit that it goes east, and is only 6 cm tall. So after 22.5° it holds
  // no point until far past this cell.
  hairline = polygon([(0, 0), (0.000000002, 45), (0.000000002, 45.000001)])
  cell = cell_at(west: 0, south: grid.full_turn / 16 + 10 * (grid.full_turn >> 24), level: 24)
  expect scene(hairline, []).narrowed(cell).tightened(24)?.cell == cell
}

fn fills_square(outline: Polygon, clouds: [Polygon]) -> Bool {
  scene(outline, clouds).narrowed(square).is_full()
}

test "a cell is full only if it's inside the outline, and clear of all clouds and edges" {
  around = box(-1, -1, 46, 46)
  expect fills_square(around, [])
  expect fills_square(around, [box(45.000000001, 0, 47, 1)])
  expect not fills_square(around, [box(45, 45, 47, 47)])
  expect not fills_square(around, [box(9, 9, 9.000000001, 9.000000001)])
  expect not fills_square(around, [box(-2, -2, 47, 47)])
  expect not fills_square(box(0, -1, 46, 46), [])
  expect not fills_square(box(50, 50, 60, 60), [])
}

test "the date line isn't an edge of a scene that crosses it" {
  beside = cell_at(west: each(-180, 135) * grid.degree, south: 0, level: 3)
  expect scene(box(130, -1, -130, 46), []).narrowed(beside).is_full()
}

// The cloud's corners and its margin are whole numbers of cells, so many cells only just touch it.
test "a cell is full just if it doesn't touch a cloud or its margin" (pegs: [(Peg, Peg); 5]) {
  (side, width) = (grid.full_turn >> 10, each(1, 2))

  // Of the 1,024 columns, these are in the middle of the map, on the date line, and beside it.
  first_column = each(512, 1020, 1015, 1)
  ring = pegs.map(((x, y)) => Point { x: (first_column + x - 512) * side, y: y * side })
  middle = F64(first_column - 512) * 360 / 1024
  outline = box(middle - 9, -9, middle + 9, 9)
  whole = Patch.whole(footprint.edges_of([outline], [Polygon { rings: [ring] }], width * side))
  for x in -3..11 {
    for y in -3..11 {
      cell = cell_at(((first_column + x).floor_mod(1024) - 512) * side, y * side, 10)
      center = Spot { x: 1000 * x + 500, y: 1000 * y + 500 }
      is_touched = sketches.is_near_ring(pegs, center, 1000 * width + 500)
      expect whole.narrowed(cell).is_full() == not (is_touched or sketches.surrounds(pegs, center))
    }
  }
}
