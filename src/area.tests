import ./footprint { Polygon }
import ./grid { world }
import ./sketches { Sketch, box, polygon }
import ./sweep

fn usable_km2(outline: Polygon, clouds: [Polygon]) -> Text {
  within(sweep.usable_ground(footprint.edges_of([outline], clouds)), world).to_fixed(1)
}

test "the top cell has the area of the Earth" {
  expect (of_cell(world) / 1e6).to_fixed(3) == "510.066"
}

// With r for the radius and d for a degree, this is r² d sin d.
test "a square degree has the same area on the date line as off it" {
  expect usable_km2(box(0, 0, 1, 1), []) == "12363.7"
  expect usable_km2(box(179.5, -1, -179.5, 0), []) == "12363.7"
}

test "clouds count once where they overlap, and not at all outside the outline" {
  expect usable_km2(box(0, 0, 4, 1), [box(1, -1, 3, 2), box(2, -1, 9, 2)]) == "12363.7"
}

// This is r² (1 - cos 60°).
test "a slanted edge is measured on the sphere" {
  expect usable_km2(polygon([(0.0, 0.0), (60.0, 0.0), (60.0, 60.0)]), []) == "20294866.4"
}

test "the quarters of a cell add up to it" (sketch: Sketch) {
  ground = sweep.usable_ground(sketch.edges())
  var cell = world
  for _ in 0..16 {
    quarters = cell.quarters()
    expect quarters.sum(weight) == weight(cell)
    tolerance = of_cell(cell) * 1e-6
    expect (quarters.sum(of_cell) - of_cell(cell)).abs() <= tolerance
    expect (quarters.sum(q => within(ground, q)) - within(ground, cell)).abs() <= tolerance
    expect -tolerance <= within(ground, cell) <= of_cell(cell) + tolerance

    // Follow an edge down, since that's where the ground is clipped.
    cell = quarters.max_by(q => within(ground, q) * (of_cell(q) - within(ground, q)))
      else panic("there are four")
  }
}
