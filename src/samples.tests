// Scenes as they're written in a catalog, for the tests that run the whole command.

// Each ring is the text of its positions.
pub fn feature(id: Str, outline: [Str], clouds: [Str]) -> Text {
  `{"type":"Feature","id":"`
    + id
    + `","geometry":{"type":"Polygon","coordinates":[`
    + outline.map(ring => "[{ring}]").join(",")
    + `]},"properties":{"clouds":{"type":"MultiPolygon","coordinates":[`
    + clouds.map(ring => "[[{ring}]]").join(",")
    + "]}}}"
}

// Returns a cloud for `feature`, which puts the outer brackets around it.
pub fn with_hole(cloud: Str, hole: Str) -> Text { "{cloud}],[{hole}" }

// Adds properties, which are given as JSON, to a scene that `feature` wrote.
pub fn having(property: Str, scene: Str) -> Text {
  scene.replace(`"properties":{`, `"properties":{` + property + ",")
}

// These two are rings. The second is in the middle of the first.
pub const degree_box = "[-59,-35],[-58,-35],[-58,-34],[-59,-34],[-59,-35]"
pub const inner_box = "[-58.7,-34.7],[-58.3,-34.7],[-58.3,-34.3],[-58.7,-34.3],[-58.7,-34.7]"

// This is clear, and about half a degree wide.
pub fn pampa(id: Str = "pampa") -> Text {
  feature(
    id,
    ["[-62.31,-36.42],[-61.83,-36.33],[-61.95,-35.91],[-62.43,-36.01],[-62.31,-36.42]"],
    [],
  )
}

// A cloud reaches over its edge.
pub fn salta(id: Str = "salta") -> Text {
  outline = "[-65.61,-24.98],[-65.22,-24.91],[-65.29,-24.53],[-65.68,-24.61],[-65.61,-24.98]"
  feature(id, [outline], ["[-65.52,-24.83],[-65.17,-24.79],[-65.36,-24.58],[-65.52,-24.83]"])
}

// This crosses the date line.
pub fn fiji(id: Str = "fiji") -> Text {
  outline = "[179.83,-16.97],[-179.79,-16.91],[-179.86,-16.58],[179.76,-16.66],[179.83,-16.97]"
  feature(id, [outline], [])
}

// A cloud hides all of it.
pub fn overcast() -> Text {
  outline = "[-58.5,-34.7],[-58.3,-34.7],[-58.3,-34.5],[-58.5,-34.5],[-58.5,-34.7]"
  feature("overcast", [outline], [degree_box])
}

// This has ground in 36 cells of level 8.
pub fn mosaic() -> Text {
  feature("mosaic", ["[-68.1,-40.2],[-61.2,-39.9],[-61.5,-33.1],[-68.3,-33.4],[-68.1,-40.2]"], [])
}

// This is two cells of level 3, one on each side of the date line, and a cloud hides half of one.
pub const pacific = `{"type":"Feature","id":"pacific","geometry":{"type":"Polygon","coordinates":`
  + `[[[135,0],[-135,0],[-135,45],[135,45],[135,0]]]},"properties":{"cell_budget":2,"gsd":0.70,`
  + `"clouds":{"type":"Polygon","coordinates":[[[130,-5],[157.5,-5],[157.5,50],[130,50],[130,-5]]]}}}`

// Its hole is the whole of it.
pub const hollow = `{"type":"Feature","id":"hollow","geometry":{"type":"MultiPolygon",`
  + `"coordinates":[[[[0,0],[1,0],[0,1],[0,0]],[[0,0],[0,1],[1,0],[0,0]]]]}}`

// This is the cell 120, with a rim of one degree.
pub const square = `{"type":"Feature","id":"square","geometry":{"type":"Polygon","coordinates":`
  + `[[[-1,-1],[46,-1],[46,46],[-1,46],[-1,-1]]]}}`
