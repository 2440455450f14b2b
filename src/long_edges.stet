// Judges how wide an edge was written, in spite of rounding. One that's over 360° wide is a
// mistake, and one of 180° or 360° is made exactly that.
//
// The rules in date_line.stet can then compare longitudes exactly.
import ./footprint { Polygon }
import ./grid { Point, full_turn, half_turn, nanodegree }

// Reading and scaling a longitude moves it by under a quarter of a unit, and 1e-13° is under half
// of one. So once both ends are rounded, an edge that should count as exact is off by at most this.
const slack = 1

// Returns the position of the first corner that's over 360° from the one before. Taken the short
// way, such an edge would turn a world-wide shape into a sliver.
pub fn find_too_wide(ring: [Point]) -> Size? {
  for at in 1..ring.size {
    if width_to(ring, at) > full_turn + slack { return at }
  }

  none
}

fn width_to(ring: [Point], at: Size) -> Int { (ring[at].x - ring[at - 1].x).abs() }

// Every corner of the scene that's on a long edge's meridians moves with it, so rings that meet
// there leave no sliver between them.
pub fn make_exact(edit outline: [Polygon], edit clouds: [Polygon]) {
  ends = long_edge_ends(outline) + long_edge_ends(clouds)
  if ends.is_empty() { return }

  shifts = shifts_to_join(meridians_near(ends, outline + clouds))
  shift(edit outline, shifts)
  shift(edit clouds, shifts)
}

// Longitudes that are 180° or 360° apart share a meridian here, since they have to move together.
fn meridian(longitude: Int) -> Int { longitude.floor_mod(half_turn) }

fn long_edge_ends(polygons: [Polygon]) -> List<Int> {
  var ends = List<Int>()
  for polygon in polygons {
    for ring in polygon.rings {
      for at in 1..ring.size {
        width = width_to(ring, at)
        if (width - half_turn).abs() <= slack or (width - full_turn).abs() <= slack {
          ends.extend([ring[at - 1].x, ring[at].x])
        }
      }
    }
  }

  ends
}

// Returns the meridians that have a corner, and that rounding could have parted from these.
fn meridians_near(longitudes: [Int], polygons: [Polygon]) -> Set<Int> {
  var used = Set<Int>(), near = Set<Int>()
  for polygon in polygons {
    for ring in polygon.rings { used.extend(ring.map(corner => meridian(corner.x))) }
  }

  for longitude in longitudes {
    for off in -slack..=slack { near.add(meridian(longitude + off)) }
  }

  near.intersection(used)
}

// Returns how far east to move each meridian, so that each run of neighbors becomes one. They move
// to the roundest of them, so that a longitude with up to nine decimal places stays where it is.
fn shifts_to_join(meridians: Set<Int>) -> Map<Int, Int> {
  var shifts = Map<Int, Int>()
  for first in meridians {
    if meridians.has(meridian(first - 1)) { continue }

    var run: List<Int> = [first]
    while meridians.has(meridian(first + run.size)) { run.push(first + run.size) }
    roundest = run.max_by(x => x.gcd(nanodegree)) else panic("a run has its first meridian")
    for x in run { shifts[meridian(x)] = roundest - x }
  }

  shifts
}

fn shift(edit polygons: [Polygon], shifts: Map<Int, Int>) {
  for edit polygon in polygons {
    for edit ring in polygon.rings {
      for edit corner in ring {
        if shifts.get(meridian(corner.x)) is some(step) { corner.x += step }
      }
    }
  }
}
