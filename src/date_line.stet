// Lays a ring of corners on the globe flat on the map, which is cut at the date line.
//
// A point is outside a ring if as many of its segments pass south of the point going east as going
// west. That needs no edge along the cut. So a ring is split just by drawing each edge that reaches
// the date line at both ends of the map, and a cell beside the line can still be full.
//
// These are the rules about edges. long_edges.stet has already refused any that's over 360° wide,
// and made those of 180° and 360° exact.
// - An edge goes the short way, or if it's half a turn, the way that it's written (`short_way`).
// - The exception is the side of a box as wide as the world (`is_side_of_band`), in a ring that
//   doesn't otherwise cross the date line (`crosses_date_line`).
// - A ring that goes around the globe encloses one of the poles (`enclosed_pole`).
import ./grid { Coordinate, Point, full_turn, half_turn, quarter_turn }
import ./segment { Segment }

part proofs/date_line

// The ring crosses each meridian as often going east as west, and wherever a segment finishes
// another starts, except at the cut.
pub spec fn is_closed(segments: [Segment]) -> Bool {
  (every x in -half_turn..half_turn { crossings(segments, x) == 0 }) and every point: Point {
    if -half_turn < point.x < half_turn { ends_under(segments, point) == 0 }
  }
}

pub spec fn crossings(segments: [Segment], x: Coordinate) -> Int {
  segments.sum(segment => segment.crossing(x))
}

pub spec fn winding_of(segments: [Segment], point: Point) -> Int {
  segments.sum(segment => segment.winding(point))
}

pub spec fn ends_under(segments: [Segment], point: Point) -> Int {
  segments.sum(segment => segment.ends_under(point))
}

// The first corner may be repeated at the end, as in GeoJSON.
pub fn flatten(ring: [Point]) -> List<Segment> {
  // Any ring is closed on the map, even if it crosses the date line or goes around a pole.
  claim is_closed(result)
  claim if ring.is_empty() { result.is_empty() }

  course = Course.of(ring)

  // A ring that goes around the globe encloses a pole, which is a line on the map. It goes back
  // along that once for each turn.
  y = course.pole.y
  x = if course.turns > 0 { half_turn } else { -half_turn }
  pole = Segment.between(Point { x, y }, Point { x: -x, y })
  var segments = take course.edges
  segments.grow_by(course.turns.abs(), pole)
  segments
}

// A ring's own edges on the map, and the net number of times that they go east around the globe.
// Unless that's 0, the ring encloses the pole.
pub data Course { edges: List<Segment>, turns: Int, pole: Pole }

pub fn Course.of(ring: [Point]) -> Course {
  claim every x in -half_turn..half_turn { crossings(result.edges, x) == result.turns }
  claim every point: Point {
    if -half_turn < point.x < half_turn { ends_under(result.edges, point) == 0 }
  }

  claim if ring.is_empty() { result.edges.is_empty() and result.turns == 0 }

  var corners = copy ring
  corners.dedup()
  if corners.size > 1 and corners.first() == corners.last() { _ = corners.pop() }

  may_be_band = not crosses_date_line(corners)
  var segments = List<Segment>(), travel = i128(0), latitude_sum = i128(0)
  spec first = corner_at(corners, 0)
  for at, from in corners {
    invariant is_path(segments, first, corner_at(corners, at), travel)

    to = corners[(at + 1) % corners.size]
    is_band = may_be_band and is_side_of_band(corners, at)
    step = if is_band { to.x - from.x } else { short_way(to.x - from.x) }
    copies = on_map(from, to, step)
    proof paths_join(segments, copies, first, from, to, travel, step)
    segments.append(copies)
    travel += step
    latitude_sum += i128(step.abs()) * (from.y + to.y)
  }

  proof round_trip(segments, first, travel)
  turns = Int(travel / full_turn)
  Course { edges: segments, turns, pole: enclosed_pole(corners, latitude_sum) }
}

pub table Pole | y: Coordinate {
  north        | quarter_turn
  south        | -quarter_turn
}

// An edge is along a pole if both ends are there, and their written longitudes differ. So one from
// 180° to -180° counts, even where it has no width.
fn Pole.has_edge(self, from: Point, to: Point) -> Bool {
  from.y == @y and to.y == @y and from.x != to.x
}

fn Pole.has_edge_of(self, corners: [Point]) -> Bool {
  any at, from in corners { @has_edge(from, corners[(at + 1) % corners.size]) }
}

// A ring around the globe that has an edge along just one pole encloses it. Any other takes the
// nearer, by the sum of its edges' latitudes, each weighted by its width.
fn enclosed_pole(corners: [Point], latitude_sum: i128) -> Pole {
  match (Pole.north.has_edge_of(corners), Pole.south.has_edge_of(corners)) {
    (true, false) => :north
    (false, true) => :south
    else => if latitude_sum > 0 { :north } else { :south }
  }
}

// Returns the step east, of at most half a turn either way, that ends at the same longitude.
fn short_way(step: Int) -> Int {
  if step.abs() <= half_turn { step } else { (step + half_turn).floor_mod(full_turn) - half_turn }
}

// An edge from -180° to 180° usually joins two names for one place. But if the ring comes to it
// along that meridian, and goes back the way it came, it's the side of a box as wide as the world.
fn is_side_of_band(corners: [Point], at: Size) -> Bool {
  count = corners.size
  (before, from) = (corners[(at + count - 1) % count], corners[at])
  (to, after) = (corners[(at + 1) % count], corners[(at + 2) % count])
  (to.x - from.x).abs() == full_turn
    and before.x == from.x
    and to.x == after.x
    and (before.y < from.y) == (after.y < to.y)
}

// A box as wide as the world never leaves the map. In a ring that does, what looks like its side is
// a slit along the date line. An edge along a pole doesn't count, since it stays in one place.
fn crosses_date_line(corners: [Point]) -> Bool {
  for at, from in corners {
    to = corners[(at + 1) % corners.size]
    if (to.x - from.x).abs() <= half_turn or is_side_of_band(corners, at) { continue }
    if not Pole.all.any(pole => pole.has_edge(from, to)) { return true }
  }

  false
}

// Returns each copy of an edge that reaches the map, given how far east the edge goes.
fn on_map(from: Point, to: Point, step: Int) -> List<Segment> {
  proved require step.abs() <= full_turn and is_same_meridian(from.x + step, to.x)
  claim is_path(result, from, to, step)

  var copies = List<Segment>()
  for shift in [-full_turn, 0, full_turn] {
    start = short_way(from.x) + shift
    end = start + step
    if min(start, end) <= half_turn and max(start, end) >= -half_turn {
      copies.push(Segment.between(Point { x: start, y: from.y }, Point { x: end, y: to.y }))
    }
  }

  // The copies cross a meridian of the map just where the edge crosses it on the globe.
  prove every x in -half_turn..half_turn {
    crossings(copies, x) == laps(short_way(from.x) + step, x) - laps(short_way(from.x), x)
  }

  proof laps_repeat(from.x, short_way(from.x), step)
  copies
}
