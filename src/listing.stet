// One scene's line in the new catalog.
import json { Json }
import ./cover { Areas, Cover }
import ./footprint
import ./grid { Level }
import ./plan { Budget }
import ./scene { Scene }

pub data Listing { id: Text, full_count: Size, partial_count: Size, areas: Areas, line: Text }

pub fn Listing.of(scene: Scene, default_budget: Budget, max_level: Level) -> Listing {
  // A scene's own budget comes before the command line's.
  claim result.full_count + result.partial_count <= (scene.budget else default_budget)

  budget = scene.budget else default_budget
  cover = Cover.of(footprint.edges_of(scene.outline, scene.clouds), budget, max_level)
  areas = cover.areas()
  line = Line {
    id: scene.id,
    cell_budget: budget,
    full_cells: keys(cover, is_full: true),
    partial_cells: keys(cover, is_full: false),
    usable_km2: rounded(areas.usable, places: 6),
    listed_km2: rounded(areas.listed, places: 6),
    false_km2: rounded(areas.false_coverage(), places: 6),
    overstatement_percent: areas.overstatement().map(percent => rounded(percent, places: 2)),
    properties: scene.other_properties,
  }

  Listing {
    id: scene.id,
    full_count: line.full_cells.size,
    partial_count: line.partial_cells.size,
    areas,
    line: json.encode(line) + "\n",
  }
}

data Line {
  id: Text,
  cell_budget: Budget,
  full_cells: List<Text>,
  partial_cells: List<Text>,
  usable_km2: F64,
  listed_km2: F64,
  false_km2: F64,
  overstatement_percent: F64?,
  properties: Map<Text, json.RawJson>,
}

Line is Json { writes_null = true }

fn keys(cover: Cover, is_full: Bool) -> List<Text> {
  cover.cells.filter(listed => listed.is_full == is_full).map(listed => listed.cell.key()).sorted()
}

fn rounded(number: F64, places: Int) -> F64 {
  number.to_fixed(places).to_float() else panic("areas are finite")
}
