// The place on the original drawing that a scaling's report or failure points to.
import ./point { Point }
import ./shape { RingId, Shape }

// A corner, and the source of a ring that has it.
pub data RingCorner { source: Size, corner: Point }

pub spec fn has_corner(shape: Shape, source: Size, corner: Point) -> Bool {
  any id: RingId {
    shape.has_ring(id) and shape.ring(id).source == source and shape.ring(id).corners.has(corner)
  }
}
