// Scales a shape's rings so that they can be assembled again, and traces what goes wrong with them
// back to the original.
import ./edge { Edge }
import ./fault { Contact, Crossing, Fault, Overlap }
import ./point { Point }
import ./ratio { Ratio }
import ./ring { without_repeats }
import ./shape { RingId, Shape }
import ./unscalable { Collision, RingCorner }

// The rings that are large enough to keep. `rings[i][j]` is where corner j of `origins[i]` landed,
// so merged corners are still repeated, and an edge's numbers lead back to the original.
pub data Draft { rings: List<List<Point>>, origins: List<RingId> }

// Says whether each scaled ring takes its source and all of its corners from one of the original's.
pub spec fn is_scaled_from(scaled: Shape, shape: Shape, ratio: Ratio) -> Bool {
  every id: RingId {
    if scaled.has_ring(id) {
      any origin: RingId {
        shape.has_ring(origin)
          and shape.ring(origin).source == scaled.ring(id).source
          and come_from(scaled.ring(id).corners, shape.ring(origin).corners, ratio)
      }
    }
  }
}

spec fn come_from(points: [Point], corners: [Point], ratio: Ratio) -> Bool {
  every point in points {
    any corner in corners { ratio.takes(corner, point) }
  }
}

pub spec fn has_corner(shape: Shape, source: Size, corner: Point) -> Bool {
  any id: RingId {
    shape.has_ring(id) and shape.ring(id).source == source and shape.ring(id).corners.has(corner)
  }
}

pub spec fn stays_in_range(shape: Shape, ratio: Ratio) -> Bool {
  every id: RingId {
    if shape.has_ring(id) {
      every corner in shape.ring(id).corners { ratio.apply(corner) is not none }
    }
  }
}

pub spec fn is_least_out_of_range(least: Point, shape: Shape, ratio: Ratio) -> Bool {
  ratio.apply(least) is none and every id: RingId {
    if shape.has_ring(id) {
      every corner in shape.ring(id).corners { least <= corner or ratio.apply(corner) is not none }
    }
  }
}

pub fn least_out_of_range(shape: Shape, ratio: Ratio) -> RingCorner? {
  claim (result is none) == stays_in_range(shape, ratio)
  claim if result is some(found) {
    is_least_out_of_range(found.corner, shape, ratio)
      and has_corner(shape, found.source, found.corner)
  }

  var least: RingCorner? = none
  ids = shape.ring_ids()
  for done, id in ids {
    invariant if least is some(found) {
      ratio.apply(found.corner) is none and has_corner(shape, found.source, found.corner)
    }

    invariant every earlier in ids[..done] {
      every corner in shape.ring(earlier).corners {
        ratio.apply(corner) is not none or (least is some(found) and found.corner <= corner)
      }
    }

    ring = shape.ring(id)
    corner = ring.corners.filter(corner => ratio.apply(corner) is none).min() else continue
    if least is not some(found) or corner < found.corner {
      least = RingCorner { source: ring.source, corner }
    }
  }

  least
}

// The corners have to stay in range.
pub fn draft_of(shape: Shape, ratio: Ratio) -> Draft {
  claim result.rings.size == result.origins.size
  claim every i, origin in result.origins {
    shape.has_ring(origin) and come_from(result.rings[i], shape.ring(origin).corners, ratio)
  }

  var draft = Draft { rings: [], origins: [] }
  for id in shape.ring_ids() {
    points = shape.ring(id).corners.map(corner => ratio.apply(corner) else panic("it's in range"))
    if without_repeats(points).size >= 3 {
      draft.rings.push(points)
      draft.origins.push(id)
    }
  }

  draft
}

pub fn sources_of(shape: Shape, origins: [RingId]) -> List<Size> {
  origins.map(id => shape.ring(id).source)
}

// Takes the fault that assembling found in a draft's rings.
pub fn collision_of(fault: Fault, shape: Shape, origins: [RingId]) -> Collision {
  claim has_corner(shape, result.source, result.corner)

  culprit = culprit_of(fault)
  ring = shape.ring(origins[culprit.ring])
  Collision {
    source: ring.source,
    corner: ring.corners[culprit.index % ring.corners.size],
    other: if culprit.other == culprit.ring {
      none
    } else {
      shape.ring(origins[culprit.other]).source
    },
  }
}

// A corner of a draft's ring, and the ring that it's too close to. An `index` that's past the last
// corner stands for the first.
data Culprit { ring: Size, index: Size, at: Point, other: Size }

fn culprit_of(fault: Fault) -> Culprit {
  match fault {
    :duplicate_ring(twin) => Culprit {
      ring: twin.ring,
      index: 0,
      at: twin.at,
      other: twin.original,
    }
    :crossing(Crossing { first, second, at }) => nearest_end(first, second, at.rounded())
    :corner_crossing(Contact { first, second, at }) | :self_touch(Contact { first, second, at }) =>
      nearest_end(first, second, at)
    :overlap(Overlap { first, second, from, .. }) => nearest_end(first, second, from)
    :too_few_corners(_) | :tangle(_) => panic("a draft has no short rings, and isn't repaired")
  }
}

// Long edges can cross far from any corner. But of their four ends, the nearest to the crossing is
// also the nearest to the other edge, so that's where the gap was narrow.
fn nearest_end(a: Edge, b: Edge, at: Point) -> Culprit {
  ends = ends_of(a, b.ring) + ends_of(b, a.ring)
  ends.min_by(end => squared_distance(end.at, at)) else panic("edges have ends")
}

fn ends_of(edge: Edge, other: Size) -> List<Culprit> {
  [
    Culprit { ring: edge.ring, index: edge.index, at: edge.from, other },
    Culprit { ring: edge.ring, index: edge.index + 1, at: edge.to, other },
  ]
}

fn squared_distance(a: Point, b: Point) -> i128 {
  (run, rise) = (i128(b.x) - a.x, i128(b.y) - a.y)
  run * run + rise * rise
}

// Returns the first ring of an assembled draft that isn't directly inside the same ring as before.
// Sound rings can still be misplaced: a small one can jump an edge, or outlast the ring around it.
pub fn first_misplaced(assembled: Shape, shape: Shape, origins: [RingId]) -> RingCorner? {
  claim if result is some(found) { has_corner(shape, found.source, found.corner) }

  for id in assembled.ring_ids() {
    origin = origins[assembled.ring(id).source]
    around = assembled.ring_around(id).map(outer => origins[assembled.ring(outer).source])
    if around != shape.ring_around(origin) {
      ring = shape.ring(origin)
      return RingCorner { source: ring.source, corner: ring.corners[0] }
    }
  }

  none
}
