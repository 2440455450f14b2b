part of listing

spec fn listed_at(cells: [Listed], is_full: Bool, point: Point) -> Int {
  cells.filter(listed => listed.is_full == is_full).count(listed => listed.cell.holds(point))
}

proof fn same_holders(cells: [Listed], names: [Text]) {
  require names.size == cells.size, every at, listed in cells { listed.cell.is_named(names[at]) }
  claim every point: Point {
    keys_at(names, point) == cells.count(listed => listed.cell.holds(point))
  }

  if cells.size > 0 {
    same_holders(cells[..cells.size - 1], names[..names.size - 1])
  }
}

// If no two cells hold a point, it's counted once or not at all.
proof fn counted_once(cells: [Listed]) {
  require every point: Point {
    every j in 0..cells.size {
      every i in 0..j {
        not (cells[i].cell.holds(point) and cells[j].cell.holds(point))
      }
    }
  }

  claim every point: Point {
    listed_at(cells, true, point) + listed_at(cells, false, point)
      == Int(any listed in cells { listed.cell.holds(point) })
  }

  if cells.size > 0 { counted_once(cells[..cells.size - 1]) }
}
