part of date_line

spec fn is_same_meridian(a: Int, b: Int) -> Bool { (a - b).floor_mod(full_turn) == 0 }

// On the globe, the corner is at the point or due south of it.
spec fn is_under(corner: Point, point: Point) -> Bool {
  is_same_meridian(corner.x, point.x) and corner.y <= point.y
}

// This goes up by one each time that a longitude goes east past the meridian x.
spec fn laps(longitude: Int, x: Int) -> Int { (longitude - x - 1).floor_div(full_turn) }

spec fn crosses_each_lap(segments: [Segment], start: Int, travel: Int, x: Coordinate) -> Bool {
  crossings(segments, x) == laps(start + travel, x) - laps(start, x)
}

// After the last corner comes the first again. For a ring with no corners, any point will do.
spec fn corner_at(corners: [Point], at: Int) -> Point {
  corners.get(at) else corners.first() else Point { x: 0, y: 0 }
}

// The segments lead from one corner to the other, and go east by `travel` in all.
spec fn is_path(segments: [Segment], from: Point, to: Point, travel: Int) -> Bool {
  is_same_meridian(from.x + travel, to.x)
    and (every x in -half_turn..half_turn { crosses_each_lap(segments, from.x, travel, x) })
    and every point: Point {
      if -half_turn < point.x < half_turn {
        ends_under(segments, point) == Int(is_under(from, point)) - Int(is_under(to, point))
      }
    }
}

// A step passes the same meridians, whichever name its start goes by.
proof fn laps_repeat(a: Int, b: Int, step: Int) {
  require is_same_meridian(a, b)
  claim every x in -half_turn..half_turn {
    laps(a + step, x) - laps(a, x) == laps(b + step, x) - laps(b, x)
  }
}

proof fn paths_join(
  first: [Segment],
  second: [Segment],
  from: Point,
  middle: Point,
  to: Point,
  travel: Int,
  step: Int,
) {
  require is_path(first, from, middle, travel), is_path(second, middle, to, step)
  claim is_path(first + second, from, to, travel + step)

  laps_repeat(from.x + travel, middle.x, step)
}

// A path back to its start has no loose ends, and crosses each meridian once for each turn.
proof fn round_trip(segments: [Segment], corner: Point, travel: Int) {
  require is_path(segments, corner, corner, travel)
  claim every x in -half_turn..half_turn { crossings(segments, x) == travel / full_turn }
}
