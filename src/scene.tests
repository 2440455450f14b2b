import ./sketches { polygon }

const sample = `
  {"type": "Feature", "id": "a",
  "geometry": {"type": "Polygon", "coordinates": [[[0, 0, 12], [2.5, 0], [0, 2e0], [0, 0]]]},
  "properties": {"cell_budget": 7, "gsd": 0.70,
    "clouds": {"type": "MultiPolygon", "coordinates": [[[[1, 1], [3, 1], [1, 3], [1, 1]]]]}}}
  `

pub fn parsed(text: Str) -> Scene { Scene.read(json.parse(text).root()) }

test "a feature has an outline, clouds, a budget and other properties" {
  scene = parsed(sample)
  expect scene.id == "a" and scene.budget == 7
  expect scene.outline == [polygon([(0, 0), (2.5, 0), (0, 2), (0, 0)])]
  expect scene.clouds == [polygon([(1, 1), (3, 1), (1, 3), (1, 1)])]
  expect json.encode(scene.other_properties) == `{"gsd":0.70}`
}

test "an id may be a number, and the properties may be null" {
  scene = parsed(sample.replace(`"a"`, "17").replace(`"properties"`, `"properties": null, "x"`))
  expect scene.id == "17" and scene.budget is none and scene.clouds.is_empty()
}

test "every polygon and every hole is read" {
  rings = [1, 2, 3].map(n => "[[0, 0], [{n}, 0], [0, 1], [0, 0]]").join(",")
  many = "[[{rings}], [{rings}], [{rings}]]"
  scene = parsed(sample.replace("[[[[1, 1], [3, 1], [1, 3], [1, 1]]]]", many))
  expected = [1.0, 2.0, 3.0].map(n => polygon([(0, 0), (n, 0), (0, 1), (0, 0)]).rings[0])
  expect scene.clouds.map(cloud => cloud.rings) == [expected, expected, expected]
}

// Returns the mistake that's found once some of the sample is replaced, or "none".
pub fn problem(good: Str, bad: Str) -> Text {
  _ = parsed(sample.replace(good, bad)) catch e { return "{e.path}: {e.reason}" }
  "none"
}

test "a mistake is reported with its place" {
  expect problem(`"Feature"`, `"Point"`) == "type: must be Feature"
  expect problem(`"id"`, `"name"`) == "id: is needed"
  expect problem(`"Polygon"`, `"Point"`) == "geometry: must be a Polygon or a MultiPolygon"
  expect problem(`"clouds":`, `"clouds": 12, "x":`)
    == "properties.clouds: must be a Polygon or a MultiPolygon"
  expect problem("2.5", "360.1")
    == "geometry.coordinates[0][1][0]: must be from -360 to 360 degrees"
  expect problem("2e0", "-91") == "geometry.coordinates[0][2][1]: must be from -90 to 90 degrees"
  expect problem("[0, 0]]", "[0, 1]]") == "geometry.coordinates[0]: must end where it starts"
  expect problem("[2.5, 0], ", "") == "geometry.coordinates[0]: must have 4 or more items"
  expect problem("[2.5, 0]", "[2.5]") == "geometry.coordinates[0][1][1]: is needed"
  expect problem("2.5", "1e999") == "geometry.coordinates[0][1][0]: is too large a number"
  expect problem(": 7", ": 0") == "properties.cell_budget: must be a whole number, 1 or more"
  expect problem(`"properties":`, `"properties": [], "x":`) == "properties: must be an object"
}

test "a target is a number from 0 to 10000 in whole hundredths, and isn't passed on" {
  for (text, hundredths) in [("0", 0), ("0.07", 7), ("12.340", 1234), ("1e4", 1_000_000)] {
    scene = parsed(sample.replace(`"gsd": 0.70`, `"target_percent": ` + text))
    expect scene.target?.units == hundredths and scene.other_properties.is_empty()
  }

  absent = parsed(sample.replace(`"gsd": 0.70`, `"target_percent": null`))
  expect absent.target is none and absent.other_properties.is_empty()

  for wrong in [
    "-0.01",
    "10000.01",
    "12.345",
    "1e999",
    `"12"`,
    `"12.0000000000000000"`,
    "true",
    "[]",
  ] {
    expect problem(`"gsd": 0.70`, `"target_percent": ` + wrong)
      .starts_with("properties.target_percent: must be a number")
  }
}
