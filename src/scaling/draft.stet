// Rounds and trims a shape's rings, so that they can be assembled again.
import ../loss { Loss, times_left_out }
import ../point { Point }
import ../ratio { Ratio }
import ../ring { Ring }
import ../ring_corner { RingCorner }
import ../shape { RingId, Shape }
import ../trim { Trimmed, trim }

// The rings that are large enough to keep. `rings[i]` is `origins[i]`, rounded and trimmed.
pub data Draft { rings: List<List<Point>>, origins: List<RingId>, report: List<Loss> }

// Says whether each scaled ring takes its source and all of its corners from one of the original's.
pub spec fn is_scaled_from(scaled: Shape, shape: Shape, ratio: Ratio) -> Bool {
  every id: RingId {
    if scaled.has_ring(id) {
      any origin: RingId {
        shape.has_ring(origin)
          and shape.ring(origin).source == scaled.ring(id).source
          and come_from(scaled.ring(id).corners, shape.ring(origin).corners, ratio)
      }
    }
  }
}

spec fn come_from(points: [Point], corners: [Point], ratio: Ratio) -> Bool {
  every point in points {
    any corner in corners { ratio.takes(corner, point) }
  }
}

// The corners have to stay in range.
pub fn draft_of(shape: Shape, ratio: Ratio) -> Draft {
  claim result.rings.size == result.origins.size
  claim every i, origin in result.origins {
    shape.has_ring(origin) and come_from(result.rings[i], shape.ring(origin).corners, ratio)
  }

  claim every source: Int {
    shape.uses_among(result.origins, source) + times_left_out(result.report, source)
      == shape.uses_of(source)
  }

  var draft = Draft { rings: [], origins: [], report: [] }
  ids = shape.ring_ids()
  for done, id in ids {
    invariant every source: Int {
      shape.uses_among(draft.origins, source) + times_left_out(draft.report, source)
        == shape.uses_among(ids[..done], source)
    }

    ring = shape.ring(id)
    Trimmed { corners, tip } = scaled_corners(ring, ratio)
    if corners.size < 3 {
      draft.report.push(:left_out(RingCorner { source: ring.source, corner: ring.corners[0] }))
      continue
    }

    draft.rings.push(corners.map(corner => corner.at))
    draft.origins.push(id)
    if tip is some(position) {
      corner = ring.corners[position]
      draft.report.push(:trimmed(RingCorner { source: ring.source, corner }))
    }
  }

  draft
}

// Returns a ring's corners as a draft has them, each with the positions in the ring that it came
// from. A draft doesn't keep those positions, since only a collision needs them, and for just one
// ring. Keeping them all would cost every scaling some time, and a fifth more memory.
pub fn scaled_corners(ring: Ring, ratio: Ratio) -> Trimmed {
  trim(ring.corners.map(corner => ratio.apply(corner) else panic("it's in range")))
}

pub fn sources_of(shape: Shape, origins: [RingId]) -> List<Size> {
  claim result.size == origins.size
  claim every i, origin in origins { result[i] == shape.ring(origin).source }
  claim every source: Size { result.count_of(source) == shape.uses_among(origins, source) }

  origins.map(id => shape.ring(id).source)
}
