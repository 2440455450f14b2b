type Digit = Int where 0 <= it <= 3

test "a key spells the way down to its cell" (digits: [Digit; 24]) {
  var cell = world, key = ""
  expect cell.key() == ""
  for digit in digits {
    cell = cell.quarters()[digit]
    key.add_int(digit)
    expect cell.key() == key
  }

  expect cell.side() << finest_level == full_turn
  expect from_degrees(F64(cell.west) / F64(degree)) == cell.west
}

test "the world divides into a western and an eastern hemisphere" {
  [west, east, _, _] = world.quarters()
  expect (west.west, west.east(), east.west, east.east()) == (-half_turn, 0, 0, half_turn)
  expect (west.south, west.north()) == (-quarter_turn, quarter_turn)
}

type Nanodegrees = Int where -360_000_000_000 <= it <= 360_000_000_000

test "nine decimal places are kept exactly" (nanodegrees: Nanodegrees) {
  expect from_degrees(F64(nanodegrees) / 1e9) == nanodegrees * 4096
}
