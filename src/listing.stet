// One scene's line in the new catalog.
import json { Json }
import ./cover { Cover, Listed }
import ./footprint { has_ground, is_clear, is_in_layer, is_usable }
import ./grid { Cell, Point, key_holds }
import ./margin
import ./outcome { Areas }
import ./plan { Budget }
import ./scene { Scene }
import ./target { Target, Verdict }
import ./terms { Terms }

part proofs/listing

pub data Listing {
  id: Text,
  full_cells: List<Text>,
  partial_cells: List<Text>,
  areas: Areas,
  verdict: Verdict?,
  line: Text,
}

// These claims are about the keys, as the reseller reads them.
pub fn Listing.of(scene: Scene, terms: Terms, default_target: Target?) -> Listing {
  spec levels = terms.levels
  spec cloud_margin = terms.margin
  spec edges = footprint.edges_of(scene.outline, scene.clouds, cloud_margin)

  // With no coarsest level, every scene is listed.
  claim if levels.min == 0 { succeeds }

  // Every usable point on the map is in one of the cells.
  claim if succeeds {
    every point: Point {
      if grid.world.holds(point) and is_usable(edges, point) { result.cells_at(point) == 1 }
    }
  }

  // The margin loses no ground that's further than that from the clouds' edges.
  spec cloud_edges = footprint.written_edges(scene.clouds)
  claim if succeeds {
    every point: Point {
      if grid.world.holds(point)
          and is_in_layer(edges, :outline, point)
          and not is_in_layer(edges, :cloud, point)
          and not margin.is_near(cloud_edges, point, cloud_margin) {
        result.cells_at(point) == 1
      }
    }
  }

  // No point in a full cell is nearer than that.
  claim if succeeds {
    every key in result.full_cells {
      every point: Point {
        if cloud_margin > 0 and key_holds(key, point) {
          not margin.is_near(cloud_edges, point, cloud_margin - 1)
        }
      }
    }
  }

  // No point is in two cells.
  claim if succeeds {
    every point: Point { result.cells_at(point) <= 1 }
  }

  // Every point in a full cell is usable.
  claim if succeeds {
    every key in result.full_cells {
      every point: Point {
        if key_holds(key, point) { is_usable(edges, point) }
      }
    }
  }

  // A full cell avoids all clouds and edges.
  claim if succeeds {
    every key in result.full_cells {
      any cell: Cell { cell.is_named(key) and is_clear(edges, cell) }
    }
  }

  // A partial cell doesn't, but it has a usable point or a hairline.
  claim if succeeds {
    every key in result.partial_cells {
      any cell: Cell {
        cell.is_named(key) and not is_clear(edges, cell) and has_ground(edges, cell)
      }
    }
  }

  // No cell is coarser or finer than the levels that were asked for.
  claim if succeeds {
    every key in result.full_cells + result.partial_cells { levels.min <= key.size <= levels.max }
  }

  // A scene's own budget comes before the command line's.
  claim if succeeds {
    result.full_cells.size + result.partial_cells.size <= (scene.budget else terms.budget)
  }

  // So does its own target, which it's said to meet just if it does.
  claim if succeeds { result.verdict?.target == (scene.target else default_target) }
  claim if succeeds and result.verdict is some(verdict) {
    verdict.is_met == result.areas.meets(verdict.target)
  }

  // The line has those two lists and that verdict, under the scene's id.
  claim if succeeds {
    any written: Line {
      result.line == written.text()
        and written.id == scene.id
        and written.full_cells == result.full_cells
        and written.partial_cells == result.partial_cells
        and (written.meets_target else none) == result.verdict?.is_met
    }
  }

  job = terms.job_for(scene)
  (budget, target) = (job.budget, scene.target else default_target)
  cover = Cover.of(job, target)
  areas = cover.areas()
  verdict = target.map(goal => Verdict { target: goal, is_met: areas.meets(goal) })
  line = Line {
    id: scene.id,
    cell_budget: budget,
    full_cells: keys(cover, is_full: true),
    partial_cells: keys(cover, is_full: false),
    usable_km2: rounded(areas.usable, places: 6),
    listed_km2: rounded(areas.listed, places: 6),
    false_km2: rounded(areas.false_coverage(), places: 6),
    overstatement_percent: areas.overstatement().map(percent => rounded(percent, places: 2)),
    target_percent: verdict.map(it => some(F64(it.target))),
    meets_target: verdict.map(it => some(it.is_met)),
    properties: scene.other_properties,
  }

  proof counted_once(cover.cells)
  text = line.text()
  Listing {
    id: scene.id,
    full_cells: line.full_cells,
    partial_cells: line.partial_cells,
    areas,
    verdict,
    line: text,
  }
}

spec fn Listing.cells_at(self, point: Point) -> Int {
  keys_at(@full_cells, point) + keys_at(@partial_cells, point)
}

spec fn keys_at(list: [Text], point: Point) -> Int { list.count(key => key_holds(key, point)) }

data Line {
  id: Text,
  cell_budget: Budget,
  full_cells: List<Text>,
  partial_cells: List<Text>,
  usable_km2: F64,
  listed_km2: F64,
  false_km2: F64,
  overstatement_percent: F64?,
  target_percent: F64??,  // These two are left out if they're none, where a `T?` would be null.
  meets_target: Bool??,
  properties: Map<Text, json.RawJson>,
}

Line is Json { writes_null = true }

fn Line.text(self) -> Text { json.encode(self) + "\n" }

fn keys(cover: Cover, is_full: Bool) -> List<Text> {
  // There's one key for each cell of that kind, and no other.
  claim result.size == cover.cells.count(listed => listed.is_full == is_full)
  claim every key in result {
    any listed in cover.cells { listed.is_full == is_full and listed.cell.is_named(key) }
  }

  claim every point: Point {
    keys_at(result, point) == listed_at(cover.cells, is_full, point)
  }

  chosen = cover.cells.filter(listed => listed.is_full == is_full)
  names = chosen.map(listed => listed.cell.key())
  proof same_holders(chosen, names)
  names.sorted()
}

fn rounded(number: F64, places: Int) -> F64 {
  number.to_fixed(places).to_float() else panic("areas are finite")
}
