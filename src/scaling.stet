// Scales a shape's rings so that they can be assembled again, and traces what goes wrong with them
// back to the original.
import ./edge { Edge }
import ./fault { Contact, Crossing, Fault, Overlap }
import ./loss { Loss, times_left_out }
import ./point { Point }
import ./ratio { Ratio }
import ./ring { Ring }
import ./shape { Provisional, RingId, Shape }
import ./trim { Trimmed, trim }
import ./unscalable { Collision, RingCorner }

// The rings that are large enough to keep. `rings[i]` is `origins[i]`, rounded and trimmed.
pub data Draft { rings: List<List<Point>>, origins: List<RingId>, report: List<Loss> }

// Says whether each scaled ring takes its source and all of its corners from one of the original's.
pub spec fn is_scaled_from(scaled: Shape, shape: Shape, ratio: Ratio) -> Bool {
  every id: RingId {
    if scaled.has_ring(id) {
      any origin: RingId {
        shape.has_ring(origin)
          and shape.ring(origin).source == scaled.ring(id).source
          and come_from(scaled.ring(id).corners, shape.ring(origin).corners, ratio)
      }
    }
  }
}

spec fn come_from(points: [Point], corners: [Point], ratio: Ratio) -> Bool {
  every point in points {
    any corner in corners { ratio.takes(corner, point) }
  }
}

pub spec fn has_corner(shape: Shape, source: Size, corner: Point) -> Bool {
  any id: RingId {
    shape.has_ring(id) and shape.ring(id).source == source and shape.ring(id).corners.has(corner)
  }
}

pub spec fn stays_in_range(shape: Shape, ratio: Ratio) -> Bool {
  every id: RingId {
    if shape.has_ring(id) {
      every corner in shape.ring(id).corners { ratio.apply(corner) is not none }
    }
  }
}

pub spec fn is_least_out_of_range(least: Point, shape: Shape, ratio: Ratio) -> Bool {
  ratio.apply(least) is none and every id: RingId {
    if shape.has_ring(id) {
      every corner in shape.ring(id).corners { least <= corner or ratio.apply(corner) is not none }
    }
  }
}

pub fn least_out_of_range(shape: Shape, ratio: Ratio) -> RingCorner? {
  claim (result is none) == stays_in_range(shape, ratio)
  claim if result is some(found) {
    is_least_out_of_range(found.corner, shape, ratio)
      and has_corner(shape, found.source, found.corner)
  }

  var least: RingCorner? = none
  ids = shape.ring_ids()
  for done, id in ids {
    invariant if least is some(found) {
      ratio.apply(found.corner) is none and has_corner(shape, found.source, found.corner)
    }

    invariant every earlier in ids[..done] {
      every corner in shape.ring(earlier).corners {
        ratio.apply(corner) is not none or (least is some(found) and found.corner <= corner)
      }
    }

    ring = shape.ring(id)
    corner = ring.corners.filter(corner => ratio.apply(corner) is none).min() else continue
    if least is not some(found) or corner < found.corner {
      least = RingCorner { source: ring.source, corner }
    }
  }

  least
}

// The corners have to stay in range.
pub fn draft_of(shape: Shape, ratio: Ratio) -> Draft {
  claim result.rings.size == result.origins.size
  claim every i, origin in result.origins {
    shape.has_ring(origin) and come_from(result.rings[i], shape.ring(origin).corners, ratio)
  }

  claim every source: Int {
    shape.uses_among(result.origins, source) + times_left_out(result.report, source)
      == shape.uses_of(source)
  }

  var draft = Draft { rings: [], origins: [], report: [] }
  ids = shape.ring_ids()
  for done, id in ids {
    invariant every source: Int {
      shape.uses_among(draft.origins, source) + times_left_out(draft.report, source)
        == shape.uses_among(ids[..done], source)
    }

    ring = shape.ring(id)
    Trimmed { corners, tip } = scaled_corners(ring, ratio)
    if corners.size < 3 {
      draft.report.push(:left_out(RingCorner { source: ring.source, corner: ring.corners[0] }))
      continue
    }

    draft.rings.push(corners.map(corner => corner.at))
    draft.origins.push(id)
    if tip is some(position) {
      corner = ring.corners[position]
      draft.report.push(:trimmed(RingCorner { source: ring.source, corner }))
    }
  }

  draft
}

fn scaled_corners(ring: Ring, ratio: Ratio) -> Trimmed {
  trim(ring.corners.map(corner => ratio.apply(corner) else panic("it's in range")))
}

pub fn sources_of(shape: Shape, origins: [RingId]) -> List<Size> {
  claim result.size == origins.size
  claim every i, origin in origins { result[i] == shape.ring(origin).source }
  claim every source: Size { result.count_of(source) == shape.uses_among(origins, source) }

  origins.map(id => shape.ring(id).source)
}

// Takes the fault that assembling found in a draft's rings.
pub fn collision_of(fault: Fault, shape: Shape, ratio: Ratio, origins: [RingId]) -> Collision {
  claim has_corner(shape, result.source, result.corner)

  culprit = culprit_of(fault)
  ring = shape.ring(origins[culprit.ring])
  corners = scaled_corners(ring, ratio).corners
  position = match culprit.part {
    :whole_ring => 0
    :start_of(edge) => corners[edge].last
    :end_of(edge) => corners[(edge + 1) % corners.size].first
  }

  Collision {
    source: ring.source,
    corner: ring.corners[position],
    other: if culprit.other == culprit.ring {
      none
    } else {
      shape.ring(origins[culprit.other]).source
    },
  }
}

// A part of a draft's ring, and the ring that it's too close to.
data Culprit { ring: Size, part: Part, at: Point, other: Size }

// The numbers are those of the draft's edges.
type Part = whole_ring | start_of(Size) | end_of(Size)

fn culprit_of(fault: Fault) -> Culprit {
  match fault {
    :duplicate_ring(twin) => Culprit {
      ring: twin.ring,
      part: :whole_ring,
      at: twin.at,
      other: twin.original,
    }
    :crossing(Crossing { first, second, at }) => nearest_end(first, second, at.rounded())
    :corner_crossing(Contact { first, second, at }) | :self_touch(Contact { first, second, at }) =>
      nearest_end(first, second, at)
    :overlap(Overlap { first, second, from, .. }) => nearest_end(first, second, from)
    :too_few_corners(_) | :tangle(_) => panic("a draft has no short rings, and isn't repaired")
  }
}

// Long edges can cross far from any corner. But of their four ends, the nearest to the crossing is
// also the nearest to the other edge, so that's where the gap was narrow.
fn nearest_end(a: Edge, b: Edge, at: Point) -> Culprit {
  ends = ends_of(a, b.ring) + ends_of(b, a.ring)
  ends.min_by(end => squared_distance(end.at, at)) else panic("edges have ends")
}

fn ends_of(edge: Edge, other: Size) -> List<Culprit> {
  [
    Culprit { ring: edge.ring, part: :start_of(edge.index), at: edge.from, other },
    Culprit { ring: edge.ring, part: :end_of(edge.index), at: edge.to, other },
  ]
}

fn squared_distance(a: Point, b: Point) -> i128 {
  (run, rise) = (i128(b.x) - a.x, i128(b.y) - a.y)
  run * run + rise * rise
}

// Returns the first ring of an assembled draft that isn't directly inside the same ring as before.
// Sound rings can still be misplaced: a small one can jump an edge, or outlast the ring around it.
pub fn first_misplaced(assembled: Provisional, shape: Shape, origins: [RingId]) -> RingCorner? {
  claim if result is some(found) { has_corner(shape, found.source, found.corner) }

  for id in assembled.shape.ring_ids() {
    origin = origins[assembled.position_of(id)]
    around = assembled.shape.ring_around(id).map(outer => origins[assembled.position_of(outer)])
    if around != shape.ring_around(origin) {
      ring = shape.ring(origin)
      return RingCorner { source: ring.source, corner: ring.corners[0] }
    }
  }

  none
}
