part of grid

spec fn square_at(column: Int, row: Int, level: Level) -> Square {
  side = full_turn >> level
  Square { west: column * side - half_turn, south: row * side - quarter_turn, side }
}

// The last bits of a cell's column and row say which quarter of its parent it is.
proof fn one_more_digit(key: [u8], column: Int, row: Int, level: Level) {
  require column >= 0, row >= 0, level > 0
  require square_named(key) == square_at(column / 2, row / 2, level - 1)

  spec longer = key + signed_decimal(2 * (row % 2) + column % 2)
  claim longer.size == key.size + 1
  claim square_named(longer) == square_at(column, row, level) by { cases level }
}
