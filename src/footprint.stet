// A scene's outline and clouds, as edges on the flat map, and what it means to be usable.
import ./date_line
import ./grid { Cell, Point }
import ./segment { Segment }

// The first ring is the outer one, and any others are holes in it.
pub data Polygon { rings: List<List<Point>> }

pub type Layer = outline | cloud

// Names one ring of one polygon.
pub data Ring { layer: Layer, polygon: Size, number: Size }

pub fn Ring.is_outer(self) -> Bool { @number == 0 }

pub fn Ring.is_hole_in(self, outer: Ring) -> Bool {
  @layer == outer.layer and @polygon == outer.polygon and not @is_outer()
}

pub data Edge { segment: Segment, ring: Ring }

pub fn edges_of(outline: [Polygon], clouds: [Polygon]) -> List<Edge> {
  layer_edges(:outline, outline) + layer_edges(:cloud, clouds)
}

fn layer_edges(layer: Layer, polygons: [Polygon]) -> List<Edge> {
  var edges = List<Edge>()
  for polygon, shape in polygons {
    for number, corners in shape.rings {
      ring = Ring { layer, polygon, number }
      for segment in date_line.flatten(corners) { edges.push(Edge { segment, ring }) }
    }
  }

  edges
}

// A point is usable if it's in a polygon of the outline, and in no cloud.
pub spec fn is_usable(edges: [Edge], point: Point) -> Bool {
  is_in_layer(edges, :outline, point) and not is_in_layer(edges, :cloud, point)
}

// No edge of the outline or of a cloud reaches the cell, and it's on the usable side of them all.
pub spec fn is_clear(edges: [Edge], cell: Cell) -> Bool {
  is_usable(edges, Point { x: cell.west, y: cell.south })
    and every edge in edges { edge.segment.avoids(cell) }
}

pub spec fn is_in_layer(edges: [Edge], layer: Layer, point: Point) -> Bool {
  any outer: Ring {
    outer.layer == layer
      and outer.is_outer()
      and is_in_ring(edges, outer, point)
      and not any hole: Ring { hole.is_hole_in(outer) and is_in_ring(edges, hole, point) }
  }
}

pub spec fn is_in_ring(edges: [Edge], ring: Ring, point: Point) -> Bool {
  count_under(edges, ring, point) % 2 == 1
}

pub spec fn count_under(edges: [Edge], ring: Ring, point: Point) -> Int {
  edges.count(edge => edge.ring == ring and edge.segment.passes_under(point))
}
