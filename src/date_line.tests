import ./cover { Cover }
import ./footprint
import ./grid { degree }
import ./job { Job }
import ./sketches
import ./sweep

// Flattens a ring, all in whole degrees, and leaves out the segments that run north and south.
fn flattened(corners: [(Int, Int)]) -> List<(Int, Int, Int, Int)> {
  flatten(corners.map(((x, y)) => Point { x: x * degree, y: y * degree }))
    .filter(s => s.run() > 0)
    .map(s => (s.west.x / degree, s.west.y / degree, s.east.x / degree, s.east.y / degree))
    .sorted()
}

test "a ring away from the date line is left alone" {
  expect flattened([(-60, -35), (-58, -35), (-58, -35), (-58, -33), (-60, -35)])
    == [(-60, -35, -58, -35), (-60, -35, -58, -33)]
}

test "an edge that crosses the date line is at both ends of the map, however it's written" {
  (west, east) = (each(179, -181), each(-178, 182))
  expect flattened([(west, 0), (east, 0), (east, 3)])
    == [(-181, 0, -178, 0), (-181, 0, -178, 3), (179, 0, 182, 0), (179, 0, 182, 3)]
}

test "an edge along the date line touches the cells on both sides of it" {
  ring = [Point { x: 0, y: 0 }, Point { x: half_turn, y: 0 }, Point { x: half_turn, y: degree }]
  expect flatten(ring).filter(s => s.run() == 0).map(s => s.west.x) == [-half_turn, half_turn]
}

test "a corner that's written as both 180 and -180 is one place" {
  segments = flattened([(179, 0), (180, 0), (-180, 0), (-179, 0), (-179, 1), (179, 1)])
  expect segments.all(((west, _, east, _)) => east - west <= 2)
}

test "a box as wide as the world is a band" {
  expect flattened([(-180, 5), (180, 5), (180, 9), (-180, 9), (-180, 5)]).filter(s => s.0 == -180)
    == [(-180, 5, 180, 5), (-180, 9, 180, 9)]
}

test "a band that reaches a pole may have a corner anywhere along it" {
  expect_ground(
    [(-180, 80), (180, 80), (180, 90), (each(-100, 0, 100), 90), (-180, 90)],
    (_, y) => y > 80,
  )
}

test "a ring around a pole is closed along that pole, whichever way it goes" {
  (hemisphere, direction) = (each(1, -1), each(1, -1))
  segments = flattened([-120, 0, 120].map(x => (x * direction, 85 * hemisphere)))
  expect segments.filter(s => s.1.abs() == 90) == [(-180, 90 * hemisphere, 180, 90 * hemisphere)]
}

test "a side that runs along the date line may change its name for it on the way" {
  ring = [(179, 0), (180, 0), (180, 1), (-180, each(1, 2)), (-180, 3), (179, 3)]
  expect flattened(ring).filter(s => s.0 >= -180) == [(179, 0, 180, 0), (179, 3, 180, 3)]
}

test "a slit along the date line, in a scene that crosses it, isn't a band around the world" {
  ring = [(179, 0), (180, 0), (180, 1), (-180, 1), (-180, 0), (-179, 0), (-179, 2), (179, 2)]
  expect_ground(ring, (x, y) => x.abs() > 179 and 0 < y < 2)
}

test "a ring that stays in one hemisphere encloses that pole, even if it loops back on its way" {
  hemisphere = each(1, -1)
  ring = [(-120, 5), (0, 5), (100, 5), (100, 80), (10, 80), (10, 1), (120, 1)]
  segments = flattened(ring.map(((x, y)) => (x, y * hemisphere)))
  expect segments.filter(s => s.1.abs() == 90).map(s => s.1) == [90 * hemisphere]
}

test "the equator encloses the south pole, whichever way it goes" {
  direction = each(1, -1)
  expect flattened([-120, 0, 120].map(x => (x * direction, 0))).has((-180, -90, 180, -90))
}

test "an edge of half a turn goes the way that it's written" {
  expect flattened([(-90, 0), (90, 0), (90, 9)]) == [(-90, 0, 90, 0), (-90, 0, 90, 9)]
  expect flattened([(90, 0), (270, 0), (270, 9)])
    == [(-270, 0, -90, 0), (-270, 0, -90, 9), (90, 0, 270, 0), (90, 0, 270, 9)]
}

// Compares the ring's ground and its cells with the right answer, at places all over the globe.
fn expect_ground(ring: [(Int, Int)], is_inside: fn(F64, F64) -> Bool) {
  edges = footprint.edges_of([sketches.polygon(ring.map(((x, y)) => (F64(x), F64(y))))], [])
  (ground, cells) =
    (sweep.usable_ground(edges), Cover.of(Job(edges, 60, grid.Levels { max: 6 })).cells)
  for site in sketches.survey_sites() {
    (point, is_usable) = (site.point(), is_inside(site.x, site.y))
    expect ground.any(trapezoid => trapezoid.holds(point)) == is_usable

    holder = cells.first_where(listed => sketches.is_in_cell(point, listed.cell))
    expect if is_usable { holder is not none } else { holder?.is_full != true }
  }
}

// There are five meridians, so many corners are on the date line, and no edge is half a turn. Each
// has two names, such as -180 and 180, or -36 and 324.
type Meridian = Int where 0 <= it <= 4
type Parallel = Int where -3 <= it <= 3
data Corner { meridian: Meridian, is_named_east: Bool, parallel: Parallel }

fn Corner.degrees(self) -> (Int, Int) {
  east = (180 + 72 * @meridian) % 360
  (if @is_named_east { east } else { east - 360 }, 30 * @parallel)
}

// An edge on the globe, which goes `step` degrees east from the longitude x.
data Arc { x: Int, step: Int, from_y: Int, to_y: Int, changes_longitude: Bool }

fn arcs_of(ring: [(Int, Int)]) -> List<Arc> {
  moves = List
    .filled_by(ring.size, at => (ring[at], ring[(at + 1) % ring.size]))
    .filter(((from, to)) => from != to)
  northward = moves.map(((from, to)) => if from.0 == to.0 { to.1 - from.1 } else { 0 })
  var band_sides = List<Int>(), leaves_map = false
  for at, (from, to) in moves {
    turns_back =
      northward[(at + moves.size - 1) % moves.size] * northward[(at + 1) % moves.size] < 0
    if (to.0 - from.0).abs() == 360 and turns_back {
      band_sides.push(at)
    } else if (to.0 - from.0).abs() > 180 and (from.1 + to.1).abs() < 180 {
      leaves_map = true
    }
  }

  List.filled_by(moves.size, at => {
    (from, to) = moves[at]
    var step = to.0 - from.0
    if leaves_map or not band_sides.has(at) {
      while step.abs() > 180 { step -= 360 * step.sign() }
    }

    Arc { x: from.0, step, from_y: from.1, to_y: to.1, changes_longitude: from.0 != to.0 }
  })
}

fn Arc.is_north_of(self, x: F64, y: F64) -> Bool {
  turns = (x - F64(@x)) * F64(@step.sign()) / 360
  (along, width) = (360 * (turns - turns.floor()), F64(@step.abs()))
  along < width and F64(@from_y) + F64(@to_y - @from_y) * along / width > y
}

// This model never cuts the globe. It walks south from the north pole, and counts what it crosses.
fn encloses(arcs: [Arc], x: F64, y: F64) -> Bool {
  followed = [-90, 90].filter(pole => {
    arcs.any(arc => arc.changes_longitude and arc.from_y == pole and arc.to_y == pole)
  })

  latitude_sum = arcs.sum(arc => arc.step.abs() * (arc.from_y + arc.to_y))
  is_northern = if followed is [pole] { pole > 0 } else { latitude_sum > 0 }
  turns_at_pole = if is_northern { arcs.sum(arc => arc.step) / 360 } else { 0 }
  turns_at_pole != arcs.filter(arc => arc.is_north_of(x, y)).sum(arc => arc.step.sign())
}

fn expect_as_on_globe(ring: [(Int, Int)]) {
  arcs = arcs_of(ring)
  expect_ground(ring, (x, y) => encloses(arcs, x, y))
}

test "any ring holds the same ground on the map as on the globe" (corners: [Corner; 7]) {
  expect_as_on_globe(corners.map(corner => corner.degrees()))
}

test "a ring holds the same ground, however many times it's traced" (corners: [Corner; 5]) {
  ring = corners.map(corner => corner.degrees())
  arcs = arcs_of(ring)
  expect_ground(each(ring + ring, ring + ring + ring), (x, y) => encloses(arcs, x, y))
}

test "a band that's traced twice is the same band" {
  band: List<(Int, Int)> = [(-180, 5), (180, 5), (180, 30), (-180, 30), (-180, 5)]
  expect_ground(band + band, (_, y) => 5 < y < 30)
}

test "a ring that goes back the way it came holds nothing" {
  ring: List<(Int, Int)> = [(0, 10), (120, 10), (each(60, -120), 70), (0, 10)]
  expect_ground(ring + ring.reversed(), (_, _) => false)
}

test "a ring may go around the globe once or twice, either way" (
  names_and_parallels: [(Bool, Parallel); 5],
  first: Meridian,
) {
  stride = each(1, 2, 3, 4)
  expect_as_on_globe(List.filled_by(5, at => {
    (is_named_east, parallel) = names_and_parallels[at]
    Corner { meridian: (first + at * stride) % 5, is_named_east, parallel }.degrees()
  }))
}

test "a ring may run along the date line by both its names" (
  along: [(Bool, Parallel); 5],
  others: [Corner; 2],
) {
  ring = along.map(((is_east, parallel)) => (if is_east { 180 } else { -180 }, 30 * parallel))
  expect_as_on_globe(ring + others.map(corner => corner.degrees()))
}

// The right answer comes from the ring in degrees east, so it takes no rule about the date line.
test "a ring that crosses the date line holds the same ground, whatever it calls that line" (
  parallels: [Parallel; 5],
) {
  crossing: List<(Int, Int)> = [(216, 15), (144, 15)]
  arcs = arcs_of(crossing + parallels.map(parallel => (180, 30 * parallel)))

  var written: List<(Int, Int)> = [(-144, 15), (144, 15)]
  for parallel in parallels { written.push((each(180, -180), 30 * parallel)) }
  expect_ground(written, (x, y) => encloses(arcs, x, y))
}

type Height = Int where -2 <= it <= 3
type Start = Int where 0 <= it < 8

// This is how GeoJSON draws Antarctica. The right answer here takes no rule about the date line.
test "a shape as wide as the world holds what's between its base and its skyline" (
  heights: [Height; 6],
  start: Start,
  is_reversed: Bool,
) {
  (base, up) = (each(-90, -75), each(1, -1))
  var ring = List.filled_by(6, at => (72 * at - 180, 30 * heights[at] * up))
  ring.extend([(180, base * up), (-180, base * up)])
  if is_reversed { ring.reverse() }

  expect_ground(ring[start..] + ring[..start + 1], (x, y) => {
    at = ((x + 180) / 72).floor().to_int() else panic("x is on the map")
    share = (x + 180) / 72 - F64(at)
    F64(base) < y * F64(up) < 30 * (F64(heights[at]) * (1 - share) + F64(heights[at + 1]) * share)
  })
}

type Stride = Int where 1 <= it <= 72
type West = Int where -360 <= it <= 0

// The right answer is the shape as it looks on paper, so it takes no rule about poles.
test "a shape of any width that stands on a pole holds what's between the pole and its skyline" (
  heights: [Height; 6],
  west: West,
  stride: Stride,
  start: Start,
  is_reversed: Bool,
) {
  up = each(1, -1)
  var ring = List.filled_by(6, at => (west + stride * at, 29 * heights[at] * up))
  ring.extend([(west + 5 * stride, -90 * up), (west, -90 * up)])
  if is_reversed { ring.reverse() }

  expect_ground(ring[start..] + ring[..start + 1], (x, y) => {
    turns = (x - F64(west)) / 360
    strides = 360 * (turns - turns.floor()) / F64(stride)
    at = strides.floor().to_int(0, 4) else return false
    share = strides - F64(at)
    y * F64(up) < 29 * (F64(heights[at]) * (1 - share) + F64(heights[at + 1]) * share)
  })
}

test "only corners at a pole whose written longitudes differ make an edge along it" {
  other = each(180, -180)
  ring = [(-60, 10), (60, 10), (180, 10), (180, -90), (other, -90), (-179, 10)]
  expect flattened(ring).has((-180, -90, 180, -90)) == (other != 180)
}

test "a ring with an edge along each pole encloses the nearer one" {
  up = each(1, -1)
  ring = [(-120, 10 * up), (0, 90), (10, 90), (10, -90), (20, -90), (140, 10 * up)]
  expect flattened(ring).has((-180, 90 * up, 180, 90 * up))
}
