import ./footprint { Polygon }
import ./grid { Point, degree }
import ./sketches { Sketch, box, polygon }

fn ground_of(outline: [Polygon], clouds: [Polygon]) -> List<Trapezoid> {
  usable_ground(footprint.edges_of(outline, clouds))
}

test "each usable spot is in one trapezoid, and no other spot is in any" (sketch: Sketch) {
  ground = usable_ground(sketch.edges())
  for spot in sketches.spots() {
    holders = ground.count(trapezoid => trapezoid.holds(sketch.point_at(spot)))
    expect holders == if sketch.is_usable(spot) { 1 } else { 0 }
  }
}

test "a margin takes away just the spots that are near a cloud's edges" (sketch: Sketch) {
  margin = each(125, 500)
  if margin * sketch.place.square > 1000 * degree { return }

  ground = usable_ground(sketch.edges(margin))
  for spot in sketches.spots() {
    holders = ground.count(trapezoid => trapezoid.holds(sketch.point_at(spot)))
    expect holders == Int(sketch.is_usable(spot) and not sketch.is_in_margin(spot, margin))
  }
}

test "a box across the date line is split in two" {
  expect ground_of([box(179, 0, -178, 1)], []).map(t => (t.west / degree, t.east / degree))
    == [(-180, -178), (179, 180)]
}

test "clouds that only cover the scene between them leave nothing" {
  [a, b, c, d] = [(0.1, 0.0), (1.0, 0.3), (0.9, 1.1), (0.0, 0.7)]
  expect ground_of([polygon([a, b, c, d])], [polygon([a, b, c]), polygon([a, c, d])]).is_empty()
}

test "clouds or holes that are piled up don't cancel each other" {
  pile = List.filled(each(1..=5), box(0, 0, 3, 3))
  expect ground_of([box(1, 1, 2, 2)], pile).is_empty()

  holed = Polygon { rings: box(1, 1, 2, 2).rings + pile.flat_map(hole => hole.rings) }
  expect ground_of([holed], []).is_empty()
}

test "a trapezoid isn't cut by corners that are elsewhere" {
  diamond = polygon([(1.0, 5.0), (2.0, 4.0), (3.0, 5.0), (2.0, 6.0)])
  expect ground_of([box(0, 0, 4, 1)], [diamond]).size == 1
}

test "a ring around a pole holds the ground nearer to that pole" {
  hemisphere = each(1, -1)
  ground = ground_of([polygon([-100.0, 20.0, 140.0].map(x => (x, F64(85 * hemisphere))))], [])
  for x in -180..180 by 15 {
    for y in [-89, 0, 84, 86, 89] {
      point = Point { x: x * degree, y: y * hemisphere * degree }
      expect ground.any(trapezoid => trapezoid.holds(point)) == (y > 85)
    }
  }
}
