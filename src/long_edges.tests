// These tests go through the reader, since they're about longitudes as they're written.
import ./footprint
import ./scene { parsed, problem }
import ./sketches
import ./sweep
import ./trapezoid { Trapezoid }

// These are in billionths of a degree.
type West = Int where -360_000_000_000 <= it <= 0
type East = Int where 0 <= it <= 360_000_000_000

test "a ring is refused just if one of its edges is over 360 degrees long" (
  west: West,
  other: East,
) {
  turn = 360_000_000_000
  east = East.of(each(other, west + turn, west + turn + 1)) else return

  // The longest edge may be anywhere in the ring, and go either way.
  (longitudes, first, stride) = ([west, east, 0], each(0..3), each(1, 2))
  corners = List.filled_by(4, at => "[{longitudes[(first + at * stride) % 3]}e-9, 0]").join(",")
  for (good, bad) in [
    ("[0, 0, 12], [2.5, 0], [0, 2e0], [0, 0]", "{corners}"),
    ("[0, 0]]", "[0, 0]], [{corners}]"),
    ("[1, 1], [3, 1], [1, 3], [1, 1]", "{corners}"),
  ] {
    message = problem(good, bad)
    expect if east - west > turn { message.contains("within 360") } else { message == "none" }
  }
}

// From here on, longitudes are written with 16 decimal places, and are counted in the last of them.
const written_degree = 10_000_000_000_000_000
const ninth_place = written_degree / 1_000_000_000  // 1e-9°
const tolerance = ninth_place / 10_000              // 1e-13°

// Generated numbers tend to be small or round, so this scrambles one to fill all the places.
fn fraction_of_degree(seed: u64) -> Int { Int((seed *% 0x9e37_79b9_7f4a_7c15) >> 11) }

fn geometry(rings: [List<(Int, Int)>]) -> Text {
  polygons = rings.map(ring => (ring + ring[..1]).map(((x, y)) => "[{x}e-16,{y}]").join(","))
  `{"type":"MultiPolygon","coordinates":[` + polygons.map(ring => "[[{ring}]]").join(",") + "]}"
}

// It's none if the scene is refused.
fn ground_of(outline: List<(Int, Int)>, clouds: [List<(Int, Int)>] = []) -> List<Trapezoid>? {
  (area, hidden) = (geometry([outline]), geometry(clouds))
  text = `{"type":"Feature","id":1,"geometry":` + area + `,"properties":{"clouds":` + hidden + "}}"
  scene = parsed(text) catch _ { return none }
  sweep.usable_ground(footprint.edges_of(scene.outline, scene.clouds))
}

// Says which of some places all over the globe are usable.
fn survey(ground: [Trapezoid]) -> List<Bool> {
  sketches.survey_sites().map(site => ground.any(it => it.holds(site.point())))
}

type HalfTurns = Int where 0 <= it <= 2
type Parallel = Int where -2 <= it <= 2
data Corner { half_turns: HalfTurns, parallel: Parallel, is_off: Bool }

test "a ring of long edges holds the same ground with any number of places, or 1e-13 off" (
  corners: [Corner; 6],
  seeds: [u64; 4],
) {
  start = each(-360, -181, -1) * written_degree
  for seed in seeds {
    west = start + fraction_of_degree(seed)
    written = corners.map(corner => {
      x = west + 180 * written_degree * corner.half_turns
      (x + tolerance * Int(corner.is_off), 30 * corner.parallel)
    })

    nine_places = corners.map(corner => {
      (west.round_up(ninth_place) + 180 * written_degree * corner.half_turns, 30 * corner.parallel)
    })

    ground = ground_of(written) else panic("no edge is over 360 degrees")
    exact = ground_of(nine_places) else panic("no edge is over 360 degrees")
    expect survey(ground) == survey(exact)

    // With no long edge, a ring that's 1e-13 wide is a hairline, which may be kept or not.
    if corners.any(corner => corner.half_turns != corners[0].half_turns) {
      expect ground.is_empty() == exact.is_empty()
    }
  }
}

fn belt(west: Int, east: Int) -> List<(Int, Int)> {
  [(west, -60), (east, -60), (east, 60), (west, 60)]
}

test "a box counts as 180 or 360 degrees wide if it's 1e-13 off, but not if it's 1e-9 off" (
  seed: u64,
) {
  west = each(-360, -181, -1) * written_degree + fraction_of_degree(seed)
  inside = Point {
    x: (west / written_degree + 90 + 180).floor_mod(360) * grid.degree - grid.half_turn,
    y: 0,
  }

  for off in [-ninth_place, -tolerance, 0, tolerance, ninth_place] {
    half = ground_of(belt(west, west + 180 * written_degree + off))?.any(it => it.holds(inside))
    whole = ground_of(belt(west, west + 360 * written_degree + off))?.any(it => it.holds(inside))
    expect half == (off < ninth_place)
    expect whole == if off == ninth_place { none } else { some(off > -ninth_place) }
  }
}

test "clouds that go around the world leave no sliver where they meet" (seed: u64) {
  west = fraction_of_degree(seed) - 181 * written_degree
  middle = west + 180 * written_degree + each(-tolerance, 0, tolerance)
  east = west + 360 * written_degree
  clouds: List<List<(Int, Int)>> =
    each([belt(west, east)], [belt(west, middle), belt(middle, east)])
  expect ground_of(belt(0, 360 * written_degree), clouds)?.is_empty() == true
}

test "the end of a long edge that has nine places stays where it's written" (west: West) {
  (width, off) = (each(180, 360), each(-tolerance, tolerance))
  east = west * ninth_place + width * written_degree + off
  if east > 360 * written_degree { return }

  text = `{"type":"Feature","id":1,"geometry":` + geometry([belt(east, west * ninth_place)]) + "}"
  expect parsed(text).outline[0].rings[0].map(corner => corner.x - west * grid.nanodegree)
    == [width, 0, 0, width, width].map(degrees => degrees * grid.degree)
}
