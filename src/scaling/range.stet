// Finds the corners that scaling would take out of the range of coordinates.
import ../point { Point }
import ../ratio { Ratio }
import ../ring_corner { RingCorner, has_corner }
import ../shape { RingId, Shape }

pub spec fn stays_in_range(shape: Shape, ratio: Ratio) -> Bool {
  every id: RingId {
    if shape.has_ring(id) {
      every corner in shape.ring(id).corners { ratio.apply(corner) is not none }
    }
  }
}

pub spec fn is_least_out_of_range(least: Point, shape: Shape, ratio: Ratio) -> Bool {
  ratio.apply(least) is none and every id: RingId {
    if shape.has_ring(id) {
      every corner in shape.ring(id).corners { least <= corner or ratio.apply(corner) is not none }
    }
  }
}

pub fn least_out_of_range(shape: Shape, ratio: Ratio) -> RingCorner? {
  claim (result is none) == stays_in_range(shape, ratio)
  claim if result is some(found) {
    is_least_out_of_range(found.corner, shape, ratio)
      and has_corner(shape, found.source, found.corner)
  }

  var least: RingCorner? = none
  ids = shape.ring_ids()
  for done, id in ids {
    invariant if least is some(found) {
      ratio.apply(found.corner) is none and has_corner(shape, found.source, found.corner)
    }

    invariant every earlier in ids[..done] {
      every corner in shape.ring(earlier).corners {
        ratio.apply(corner) is not none or (least is some(found) and found.corner <= corner)
      }
    }

    ring = shape.ring(id)
    corner = ring.corners.filter(corner => ratio.apply(corner) is none).min() else continue
    if least is not some(found) or corner < found.corner {
      least = RingCorner { source: ring.source, corner }
    }
  }

  least
}
