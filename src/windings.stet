// The rings that wind around a place, and the net number of times that each does.
import ./footprint { Edge, Layer, Ring }

data Winding { ring: Ring, turns: Int }

pub type Windings { inside: List<Winding> = [] }
  claim every winding in @inside { winding.turns != 0 }
  claim every j in 0..@inside.size {
    every i in 0..j { @inside[i].ring != @inside[j].ring }
  }

// The place starts south of every edge.
pub fn Windings.new() -> Windings { Windings {} }

pub spec fn Windings.of(self, ring: Ring) -> Int {
  if @inside.find_where(winding => winding.ring == ring) is some(at) {
    @inside[at].turns
  } else {
    0
  }
}

// Moves the place north, over an edge.
pub fn Windings.cross(edit self, edge: Edge) {
  proved require @of(edge.ring).abs() < Int.max_value()
  claim never panics
  claim every ring: Ring {
    @of(ring) == (old self).of(ring) + if ring == edge.ring { edge.segment.direction() } else { 0 }
  }

  step = edge.segment.direction()
  at = @inside.find_where(winding => winding.ring == edge.ring)
    else return @inside.push(Winding { ring: edge.ring, turns: step })
  @inside[at].turns += step
  if @inside[at].turns == 0 { _ = @inside.swap_remove(at) }
}

// Returns true if the place is in one of the layer's polygons.
pub fn Windings.is_in(self, layer: Layer) -> Bool {
  claim result == @covers(layer)

  prove every winding in @inside { @of(winding.ring) != 0 }
  @inside.any(outer => {
    outer.ring.layer == layer
      and outer.ring.is_outer()
      and not @inside.any(hole => hole.ring.is_hole_in(outer.ring))
  })
}

pub spec fn Windings.covers(self, layer: Layer) -> Bool {
  any ring: Ring {
    @of(ring) != 0
      and ring.layer == layer
      and ring.is_outer()
      and not any hole: Ring { @of(hole) != 0 and hole.is_hole_in(ring) }
  }
}
