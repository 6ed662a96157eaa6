// Traces a fault in a draft's rings back to a corner of the original.
import ../edge { Edge }
import ../fault { Contact, Crossing, Fault, Overlap }
import ../point { Point }
import ../ratio { Ratio }
import ../ring_corner { has_corner }
import ../shape { RingId, Shape }
import ../unscalable { Collision }
import ./draft { scaled_corners }

// Takes the fault that assembling found in a draft's rings.
pub fn collision_of(fault: Fault, shape: Shape, ratio: Ratio, origins: [RingId]) -> Collision {
  claim has_corner(shape, result.source, result.corner)

  culprit = culprit_of(fault)
  ring = shape.ring(origins[culprit.ring])

  // The draft doesn't keep where its corners came from, so that's worked out again for this ring.
  corners = scaled_corners(ring, ratio).corners
  position = match culprit.part {
    :whole_ring => 0
    :start_of(edge) => corners[edge].last
    :end_of(edge) => corners[(edge + 1) % corners.size].first
  }

  Collision {
    source: ring.source,
    corner: ring.corners[position],
    other: if culprit.other == culprit.ring {
      none
    } else {
      shape.ring(origins[culprit.other]).source
    },
  }
}

// A part of a draft's ring, and the ring that it's too close to.
data Culprit { ring: Size, part: Part, other: Size }

// The numbers are those of the draft's edges.
type Part = whole_ring | start_of(Size) | end_of(Size)

fn culprit_of(fault: Fault) -> Culprit {
  match fault {
    :duplicate_ring(twin) => Culprit { ring: twin.ring, part: :whole_ring, other: twin.original }
    :crossing(Crossing { first, second, at }) => nearest_end(first, second, at.rounded())
    :corner_crossing(Contact { first, second, at }) | :self_touch(Contact { first, second, at }) =>
      nearest_end(first, second, at)
    :overlap(Overlap { first, second, from, .. }) => nearest_end(first, second, from)
    :too_few_corners(_) | :tangle(_) => panic("a draft has no short rings, and isn't repaired")
  }
}

// Long edges can cross far from any corner. But of their four ends, the nearest to the crossing is
// also the nearest to the other edge, so that's where the gap was narrow.
fn nearest_end(a: Edge, b: Edge, at: Point) -> Culprit {
  ends = ends_of(a, b.ring) + ends_of(b, a.ring)
  ends.min_by(end => squared_distance(end.at, at))?.culprit else panic("edges have ends")
}

data End { at: Point, culprit: Culprit }

fn ends_of(edge: Edge, other: Size) -> List<End> {
  Edge { ring, index, from, to } = edge
  [
    End { at: from, culprit: Culprit { ring, part: :start_of(index), other } },
    End { at: to, culprit: Culprit { ring, part: :end_of(index), other } },
  ]
}

fn squared_distance(a: Point, b: Point) -> i128 {
  (run, rise) = (i128(b.x) - a.x, i128(b.y) - a.y)
  run * run + rise * rise
}
