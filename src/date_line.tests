import ./grid { degree }

// Flattens a ring, all in whole degrees, and leaves out the segments that run north and south.
fn flattened(corners: [(Int, Int)]) -> List<(Int, Int, Int, Int)> {
  flatten(corners.map(((x, y)) => Point { x: x * degree, y: y * degree }))
    .filter(s => s.run() > 0)
    .map(s => (s.west.x / degree, s.west.y / degree, s.east.x / degree, s.east.y / degree))
    .sorted()
}

test "a ring away from the date line is left alone" {
  expect flattened([(-60, -35), (-58, -35), (-58, -35), (-58, -33), (-60, -35)])
    == [(-60, -35, -58, -35), (-60, -35, -58, -33)]
}

test "an edge that crosses the date line is at both ends of the map, however it's written" {
  (west, east) = (each(179, -181), each(-178, 182))
  expect flattened([(west, 0), (east, 0), (east, 3)])
    == [(-181, 0, -178, 0), (-181, 0, -178, 3), (179, 0, 182, 0), (179, 0, 182, 3)]
}

test "an edge along the date line touches the cells on both sides of it" {
  ring = [Point { x: 0, y: 0 }, Point { x: half_turn, y: 0 }, Point { x: half_turn, y: degree }]
  expect flatten(ring).filter(s => s.run() == 0).map(s => s.west.x) == [-half_turn, half_turn]
}

test "a corner that's written as both 180 and -180 is one place" {
  segments = flattened([(179, 0), (180, 0), (-180, 0), (-179, 0), (-179, 1), (179, 1)])
  expect segments.all(((west, _, east, _)) => east - west <= 2)
}

test "a box as wide as the world is a band" {
  expect flattened([(-180, 5), (180, 5), (180, 9), (-180, 9), (-180, 5)]).filter(s => s.0 == -180)
    == [(-180, 5, 180, 5), (-180, 9, 180, 9)]
}

test "a ring around a pole is closed along that pole, whichever way it goes" {
  (hemisphere, direction) = (each(1, -1), each(1, -1))
  segments = flattened([-120, 0, 120].map(x => (x * direction, 85 * hemisphere)))
  expect segments.filter(s => s.1.abs() == 90) == [(-180, 90 * hemisphere, 180, 90 * hemisphere)]
}

test "a side that runs along the date line may change its name for it on the way" {
  ring = [(179, 0), (180, 0), (180, 1), (-180, each(1, 2)), (-180, 3), (179, 3)]
  expect flattened(ring).filter(s => s.0 >= -180) == [(179, 0, 180, 0), (179, 3, 180, 3)]
}

test "a ring that stays in one hemisphere encloses that pole, even if it loops back on its way" {
  hemisphere = each(1, -1)
  ring = [(-120, 5), (0, 5), (100, 5), (100, 80), (10, 80), (10, 1), (120, 1)]
  segments = flattened(ring.map(((x, y)) => (x, y * hemisphere)))
  expect segments.filter(s => s.1.abs() == 90).map(s => s.1) == [90 * hemisphere]
}

test "the equator encloses the south pole, whichever way it goes" {
  direction = each(1, -1)
  expect flattened([-120, 0, 120].map(x => (x * direction, 0))).has((-180, -90, 180, -90))
}
