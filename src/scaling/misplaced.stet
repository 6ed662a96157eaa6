// Finds a ring that rounding has taken out of the ring around it, or into another.
import ../ring_corner { RingCorner, has_corner }
import ../shape { Provisional, RingId, Shape }

// Returns the first ring of an assembled draft that isn't directly inside the same ring as before.
// Sound rings can still be misplaced: a small one can jump an edge, or outlast the ring around it.
pub fn first_misplaced(assembled: Provisional, shape: Shape, origins: [RingId]) -> RingCorner? {
  claim if result is some(found) { has_corner(shape, found.source, found.corner) }

  for id in assembled.shape.ring_ids() {
    origin = origins[assembled.position_of(id)]
    around = assembled.shape.ring_around(id).map(outer => origins[assembled.position_of(outer)])
    if around != shape.ring_around(origin) {
      ring = shape.ring(origin)
      return RingCorner { source: ring.source, corner: ring.corners[0] }
    }
  }

  none
}
