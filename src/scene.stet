// Reads one scene from a GeoJSON Feature.
import json
import ./footprint { Polygon }
import ./grid { Coordinate, Point }
import ./long_edges
import ./plan { Budget }
import ./target { Hundredths, Target, loosest }

pub data Scene {
  id: Text,
  outline: List<Polygon>,
  clouds: List<Polygon>,
  budget: Budget?,
  target: Target?,
  other_properties: Map<Text, json.RawJson>,
}

pub fn Scene.read(feature: json.Node) -> Scene {
  if feature.at("type").as_text() != "Feature" { fail feature.at("type").error("must be Feature") }

  properties = feature.at("properties")
  clouds = properties.at("clouds")
  var scene = Scene {
    id: read_id(feature.at("id")),
    outline: read_geometry(feature.at("geometry")),
    clouds: if clouds.has_value() { read_geometry(clouds) } else { [] },
    budget: properties.at("cell_budget").opt_int(min: 1),
    target: read_target(properties.at("target_percent")),
    other_properties: read_others(properties),
  }

  long_edges.make_exact(edit scene.outline, edit scene.clouds)
  scene
}

fn read_id(id: json.Node) -> Text {
  if id.value() is :number(digits) { return digits }
  id.text(min: 1)
}

fn read_target(percent: json.Node) -> Target? {
  if not percent.has_value() { return none }

  // `decimal` would take a long number in quotes.
  if percent.value() is not :number(_) { fail percent.error("must be a number") }
  Hundredths.units(percent.decimal(min: 0, max: loosest.units, places: 2))
}

fn read_others(properties: json.Node) -> Map<Text, json.RawJson> {
  var others = Map<Text, json.RawJson>()
  if not properties.has_value() { return others }

  for member in properties.entries() {
    if member.name is not "clouds" | "cell_budget" | "target_percent" {
      others[member.name] = member.value.raw()
    }
  }

  others
}

fn read_geometry(geometry: json.Node) -> List<Polygon> {
  coordinates = geometry.at("coordinates")
  match geometry.at("type").as_text() else "" {
    "Polygon" => [read_polygon(coordinates)]
    "MultiPolygon" => coordinates.list(read_polygon)
    else => fail geometry.error("must be a Polygon or a MultiPolygon")
  }
}

fn read_polygon(rings: json.Node) -> Polygon { Polygon { rings: rings.list(read_ring) } }

fn read_ring(ring: json.Node) -> List<Point> {
  corners = ring.list(min_items: 4, read_position)
  if corners.first() != corners.last() { fail ring.error("must end where it starts") }
  if long_edges.find_too_wide(corners) is some(at) {
    fail ring.item(at).item(0).error("must be within 360 degrees of the longitude before it")
  }

  corners
}

// Some catalogs write 181° for 179° west. Any altitude is ignored.
fn read_position(position: json.Node) -> Point {
  Point { x: read_degrees(position.item(0), 360), y: read_degrees(position.item(1), 90) }
}

fn read_degrees(number: json.Node, limit: Int) -> Coordinate {
  degrees = number.float()
  if degrees.abs() <= F64(limit) { return grid.from_degrees(degrees) }
  fail number.error("must be from -{limit} to {limit} degrees")
}
