// A scene's outline, clouds and margin, as edges on the flat map, and what it means to be usable.
import ./date_line { Course, crossings, is_closed }
import ./grid { Cell, Coordinate, Point, half_turn }
import ./margin { Margin }
import ./segment { Segment }

part proofs/footprint

// The first ring is the outer one, and any others are holes in it.
pub data Polygon { rings: List<List<Point>> }

pub type Layer = outline | cloud | margin

// Names one ring of one polygon.
pub data Ring { layer: Layer, polygon: Size, number: Size }

pub fn Ring.is_outer(self) -> Bool { @number == 0 }

pub fn Ring.is_hole_in(self, outer: Ring) -> Bool {
  @layer == outer.layer and @polygon == outer.polygon and not @is_outer()
}

pub data Edge { segment: Segment, ring: Ring }

// The margin of all the clouds is one ring.
const margin_ring = Ring { layer: :margin, polygon: 0, number: 0 }

pub fn edges_of(outline: [Polygon], clouds: [Polygon], cloud_margin: Margin = 0) -> List<Edge> {
  // Every ring of a scene is closed on the map.
  claim are_closed(result)

  // Each ring is there under its own name, and nothing else is.
  claim every ring: Ring {
    segments_of(result, ring) == match ring.layer {
      :outline => date_line.flatten(corners_of(outline, ring))
      :cloud => date_line.flatten(corners_of(clouds, ring))
      :margin => if ring == margin_ring { margin_border(clouds, cloud_margin) } else { [] }
    }
  }

  // The margin has all that's nearer than its width to the clouds' edges, and nothing that's
  // further.
  claim every point: Point {
    if is_in_layer(result, :margin, point) {
      margin.is_near(written_edges(clouds), point, cloud_margin)
    } else if cloud_margin > 0 and grid.world.holds(point) {
      not margin.is_near(written_edges(clouds), point, cloud_margin - 1)
    }
  }

  proof closed_when_joined(layer_edges(:outline, outline), layer_edges(:cloud, clouds))
  var edges = layer_edges(:outline, outline) + layer_edges(:cloud, clouds)
  border = ring_edges(margin_ring, margin_border(clouds, cloud_margin))
  edges.append(border)
  proof margin_is_one_ring(edges)
  edges
}

fn margin_border(clouds: [Polygon], cloud_margin: Margin) -> List<Segment> {
  if cloud_margin == 0 { [] } else { margin.around(written_edges(clouds), cloud_margin) }
}

// The line that closes a ring along a pole isn't one of these, so it gets no margin.
pub fn written_edges(polygons: [Polygon]) -> List<Segment> {
  claim every edge: Segment {
    result.has(edge) == any polygon in polygons {
      any ring in polygon.rings { Course.of(ring).edges.has(edge) }
    }
  }

  polygons.flat_map(polygon => polygon.rings.flat_map(ring => Course.of(ring).edges))
}

fn layer_edges(layer: Layer, polygons: [Polygon]) -> List<Edge> {
  claim are_closed(result)
  claim every ring: Ring {
    segments_of(result, ring)
      == if ring.layer == layer { date_line.flatten(corners_of(polygons, ring)) } else { [] }
  }

  var edges = List<Edge>()
  for polygon, shape in polygons {
    for number, corners in shape.rings {
      invariant every ring: Ring {
        is_done = ring.layer == layer and (ring.polygon, ring.number) < (polygon, number)
        segments_of(edges, ring)
          == if is_done { date_line.flatten(corners_of(polygons, ring)) } else { [] }
      }

      more = ring_edges(Ring { layer, polygon, number }, date_line.flatten(corners))
      edges.append(more)
    }
  }

  edges
}

fn ring_edges(ring: Ring, segments: [Segment]) -> List<Edge> {
  proved require is_closed(segments)
  claim are_closed(result)
  claim every other: Ring {
    segments_of(result, other) == if other == ring { segments } else { [] }
  }

  segments.map(segment => Edge { segment, ring })
}

// A ring that the scene doesn't have has no corners.
pub spec fn corners_of(polygons: [Polygon], ring: Ring) -> [Point] {
  shape = polygons.get(ring.polygon) else return []
  shape.rings.get(ring.number) else []
}

pub spec fn are_closed(edges: [Edge]) -> Bool {
  opaque
  every ring: Ring { is_closed(segments_of(edges, ring)) }
}

pub spec fn segments_of(edges: [Edge], ring: Ring) -> [Segment] {
  edges.filter(edge => edge.ring == ring).map(edge => edge.segment)
}

pub spec fn has_segment(edges: [Edge], segment: Segment) -> Bool {
  any edge in edges { edge.segment == segment }
}

// A point is usable if it's in a polygon of the outline, and in no cloud or margin.
pub spec fn is_usable(edges: [Edge], point: Point) -> Bool {
  is_in_layer(edges, :outline, point)
    and not is_in_layer(edges, :cloud, point)
    and not is_in_layer(edges, :margin, point)
}

// No edge of any layer reaches the cell, and it's on the usable side of them all.
pub spec fn is_clear(edges: [Edge], cell: Cell) -> Bool {
  is_usable(edges, Point { x: cell.west, y: cell.south })
    and every edge in edges { edge.segment.avoids(cell) }
}

// The cell has a usable point, or else a hairline.
pub spec fn has_ground(edges: [Edge], cell: Cell) -> Bool {
  opaque
  (any point: Point { cell.holds(point) and is_usable(edges, point) }) or any below: Point {
    any above: Point {
      cell.holds(below) and cell.holds(above) and is_hairline(edges, below, above)
    }
  }
}

// Two edges that aren't in line pass between neighboring points. So there may be ground between
// them that's too thin to hold a point.
pub spec fn is_hairline(edges: [Edge], below: Point, above: Point) -> Bool {
  below.steps_to(above) == 1 and any a in edges {
    any b in edges {
      a.segment.passes_between(below, above)
        and b.segment.passes_between(below, above)
        and not a.segment.is_in_line_with(b.segment)
    }
  }
}

// The point is in some polygon's first ring, and in none of that polygon's others.
pub spec fn is_in_layer(edges: [Edge], layer: Layer, point: Point) -> Bool {
  any outer: Ring {
    outer.layer == layer
      and outer.number == 0
      and is_in_ring(edges, outer, point)
      and not any hole: Ring {
        hole.layer == layer
          and hole.polygon == outer.polygon
          and hole.number > 0
          and is_in_ring(edges, hole, point)
      }
  }
}

pub spec fn is_in_ring(edges: [Edge], ring: Ring, point: Point) -> Bool {
  winding(edges, ring, point) != 0
}

// Tracing a ring a second time doesn't change which ground is usable.
pub proof fn retracing_changes_nothing(edges: [Edge], ring: Ring, point: Point) {
  spec retraced = edges + edges.filter(edge => edge.ring == ring)
  claim is_usable(retraced, point) == is_usable(edges, point)

  prove every other: Ring {
    is_in_ring(retraced, other, point) == is_in_ring(edges, other, point)
  }
}

// The net number of times that the ring goes counterclockwise around the point.
pub spec fn winding(edges: [Edge], ring: Ring, point: Point) -> Int {
  edges.sum(edge => if edge.ring == ring { edge.segment.winding(point) } else { 0 })
}
