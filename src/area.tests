import ./footprint { Polygon }
import ./grid { world }
import ./sketches { Sketch, box, polygon }
import ./sweep

fn usable_km2(outline: Polygon, clouds: [Polygon], margin: F64 = 0) -> Text {
  edges = footprint.edges_of([outline], clouds, grid.from_degrees(margin))
  within(sweep.usable_ground(edges), world).to_fixed(1)
}

test "the top cell has the area of the Earth" {
  expect (of_cell(world) / 1e6).to_fixed(3) == "510.066"
}

// With r for the radius and d for a degree, this is r² d sin d.
test "a square degree has the same area on the date line as off it" {
  expect usable_km2(box(0, 0, 1, 1), []) == "12363.7"
  expect usable_km2(box(179.5, -1, -179.5, 0), []) == "12363.7"
}

test "clouds count once where they overlap, and not at all outside the outline" {
  expect usable_km2(box(0, 0, 4, 1), [box(1, -1, 3, 2), box(2, -1, 9, 2)]) == "12363.7"
}

// This is r² (1 - cos 60°).
test "a slanted edge is measured on the sphere" {
  expect usable_km2(polygon([(0.0, 0.0), (60.0, 0.0), (60.0, 60.0)]), []) == "20294866.4"
}

test "the quarters of a cell add up to it" (sketch: Sketch) {
  ground = sweep.usable_ground(sketch.edges())
  var cell = world
  for _ in 0..16 {
    quarters = cell.quarters()
    expect quarters.sum(weight) == weight(cell)
    tolerance = of_cell(cell) * 1e-6
    expect (quarters.sum(of_cell) - of_cell(cell)).abs() <= tolerance
    expect (quarters.sum(q => within(ground, q)) - within(ground, cell)).abs() <= tolerance
    expect -tolerance <= within(ground, cell) <= of_cell(cell) + tolerance

    // Follow an edge down, since that's where the ground is clipped.
    cell = quarters.max_by(q => within(ground, q) * (of_cell(q) - within(ground, q)))
      else panic("there are four")
  }
}

test "a margin grows a box into a box, even one with no width or height" {
  (east, north) = (each(2.0, 3.0), each(2.0, 3.0))
  expect usable_km2(box(0, 0, 9, 9), [box(2, 2, east, north)], margin: 0.5)
    == usable_km2(box(0, 0, 9, 9), [box(1.5, 1.5, east + 0.5, north + 0.5)])
}

fn cap(latitude: F64) -> Polygon { polygon([0.0, 120.0, -120.0].map(x => (x, latitude))) }

test "a margin stops at the pole" {
  up = each(1.0, -1.0)
  expect usable_km2(cap(80 * up), [box(0, 85 * up, 40, 89.5 * up)], margin: 1)
    == usable_km2(cap(80 * up), [box(-1, 84 * up, 41, 90 * up)])
}

test "a pole that a cloud's rings enclose has no margin of its own" {
  up = each(1.0, -1.0)
  belt = each(
    Polygon { rings: cap(70 * up).rings + cap(85 * up).rings },
    box(-180, 70 * up, 180, 85 * up),
  )
  expect usable_km2(cap(80 * up), [belt], margin: 1) == usable_km2(cap(86 * up), [])
}
