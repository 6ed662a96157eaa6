// Scales a shape's rings so that they can be assembled again, and traces what goes wrong with them
// back to the original.
import ./edge { Edge }
import ./fault { Contact, Crossing, Fault, Overlap }
import ./point { Point }
import ./ratio { Ratio }
import ./ring { without_repeats }
import ./shape { RingId, Shape }
import ./unscalable { Collision, RingCorner, Unscalable }

// The rings that are large enough to keep. `rings[i][j]` is where corner j of `origins[i]` landed,
// so merged corners are still repeated, and an edge's numbers lead back to the original.
pub data Draft { rings: List<List<Point>>, origins: List<RingId> }

pub fn draft_of(shape: Shape, ratio: Ratio) -> Draft fails Unscalable {
  var draft = Draft { rings: [], origins: [] }, least: RingCorner? = none
  for id in shape.ring_ids() {
    ring = shape.ring(id)
    var points = List<Point>()
    for corner in ring.corners {
      if ratio.apply(corner) is some(point) {
        points.push(point)
      } else if least is not some(found) or corner < found.corner {
        least = RingCorner { source: ring.source, corner }
      }
    }

    if without_repeats(points).size >= 3 {
      draft.rings.push(points)
      draft.origins.push(id)
    }
  }

  if least is some(found) { fail Unscalable.out_of_range(found) }
  draft
}

pub fn sources_of(shape: Shape, origins: [RingId]) -> List<Size> {
  origins.map(id => shape.ring(id).source)
}

// Takes the fault that assembling found in a draft's rings.
pub fn collision_of(fault: Fault, shape: Shape, origins: [RingId]) -> Collision {
  culprit = culprit_of(fault)
  ring = shape.ring(origins[culprit.ring])
  Collision {
    source: ring.source,
    corner: ring.corners[culprit.index % ring.corners.size],
    other: if culprit.other == culprit.ring {
      none
    } else {
      shape.ring(origins[culprit.other]).source
    },
  }
}

// A corner of a draft's ring, and the ring that it's too close to. An `index` that's past the last
// corner stands for the first.
data Culprit { ring: Size, index: Size, at: Point, other: Size }

fn culprit_of(fault: Fault) -> Culprit {
  match fault {
    :duplicate_ring(twin) => Culprit {
      ring: twin.ring,
      index: 0,
      at: twin.at,
      other: twin.original,
    }
    :crossing(Crossing { first, second, at }) => nearest_end(first, second, at.rounded())
    :corner_crossing(Contact { first, second, at }) | :self_touch(Contact { first, second, at }) =>
      nearest_end(first, second, at)
    :overlap(Overlap { first, second, from, .. }) => nearest_end(first, second, from)
    :too_few_corners(_) | :tangle(_) => panic("a draft has no short rings, and isn't repaired")
  }
}

// Long edges can cross far from any corner. But of their four ends, the nearest to the crossing is
// also the nearest to the other edge, so that's where the gap was narrow.
fn nearest_end(a: Edge, b: Edge, at: Point) -> Culprit {
  ends = ends_of(a, b.ring) + ends_of(b, a.ring)
  ends.min_by(end => squared_distance(end.at, at)) else panic("edges have ends")
}

fn ends_of(edge: Edge, other: Size) -> List<Culprit> {
  [
    Culprit { ring: edge.ring, index: edge.index, at: edge.from, other },
    Culprit { ring: edge.ring, index: edge.index + 1, at: edge.to, other },
  ]
}

fn squared_distance(a: Point, b: Point) -> i128 {
  (run, rise) = (i128(b.x) - a.x, i128(b.y) - a.y)
  run * run + rise * rise
}

// Returns the first ring of an assembled draft that isn't directly inside the same ring as before.
// Sound rings can still be misplaced: a small one can jump an edge, or outlast the ring around it.
pub fn first_misplaced(assembled: Shape, shape: Shape, origins: [RingId]) -> RingCorner? {
  for id in assembled.ring_ids() {
    origin = origins[assembled.ring(id).source]
    around = assembled.ring_around(id).map(outer => origins[assembled.ring(outer).source])
    if around != shape.ring_around(origin) {
      ring = shape.ring(origin)
      return RingCorner { source: ring.source, corner: ring.corners[0] }
    }
  }

  none
}
