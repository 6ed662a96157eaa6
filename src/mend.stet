// Turns rings whose edges don't cross into sound ones, around what an odd number of them cover.
import ./cover { Cover, cover_of, depths_among }
import ./discard { CopiedRing, Discard, EmptyCover, Stretch }
import ./edge { Edge, edges_of }
import ./fault { Tangle }
import ./layers { Side }
import ./overlay { Overlay, Segment }
import ./point { Point }
import ./trace { Piece, Traced, trace_rings }

pub data Mended { outlines: List<Traced>, report: List<Discard> }

pub fn mend(rings: [List<Point>]) -> Mended fails Tangle {
  claim if fails Tangle(tangle) { tangle.is_in(rings) }

  Sifted { kept, dropped } = sift(rings)
  depths = depths_among(kept, rings)
  overlay = Overlay(strokes_of(kept, depths, dropped, rings), Stroke.segment)

  // This is 1 for a stretch with the inside just above it, -1 for one with the inside just below,
  // and 0 for one with the same on both sides.
  changes = overlay.totals(Stroke.change_going_up)
  Mended {
    outlines: trace_rings(border_of(overlay, changes)),
    report: dropped + removed_from(overlay, changes),
  }
}

data Sifted { kept: List<Cover>, dropped: List<Discard> }

fn sift(rings: [List<Point>]) -> Sifted fails Tangle {
  claim if fails Tangle(tangle) { tangle.is_in(rings) }

  var kept = List<Cover>(), dropped = List<Discard>(), originals = Map<List<(Point, Point)>, Size>()
  for ring, points in rings {
    cover = cover_of(ring, rings) else {
      dropped.push(:covers_nothing(EmptyCover { ring, at: points.first() }))
      continue
    }

    original = originals.get_or_insert(cover.outline(), ring)
    if original == ring {
      kept.push(cover)
    } else {
      dropped.push(:copied_ring(CopiedRing { ring, original, at: points[0] }))
    }
  }

  Sifted { kept, dropped }
}

// What a repair lays over each other.
type Stroke =
  // The report names these, where they aren't border.
  | kept_edge(Edge)
  // These only cut stretches, so that the corners don't depend on which of two copies came first.
  | copied_edge(Segment)
  // These decide what's border, and give it its source, so that no spike or cut does.
  | side(CoverSide)

// A side of a kept ring's cover. Just within a cover is inside if an even number of others are
// around it, and otherwise outside.
data CoverSide { segment: Segment, ring: Size, has_inside_above: Bool }

fn Stroke.segment(self) -> Segment {
  match self {
    :kept_edge(edge) => Segment.of(edge)
    :copied_edge(segment) => segment
    :side(side) => side.segment
  }
}

fn Stroke.change_going_up(self) -> Int {
  :side(side) = self else return 0
  if side.has_inside_above { 1 } else { -1 }
}

// The strokes of each kind are in input order.
fn strokes_of(
  kept: [Cover],
  depths: [Size],
  dropped: [Discard],
  rings: [List<Point>],
) -> List<Stroke> {
  var strokes = List<Stroke>()
  for cover in kept {
    for edge in edges_of(cover.ring, rings[cover.ring]) { strokes.push(:kept_edge(edge)) }
  }

  for discard in dropped {
    :copied_ring(twin) = discard else continue
    for edge in edges_of(twin.ring, rings[twin.ring]) {
      strokes.push(:copied_edge(Segment.of(edge)))
    }
  }

  for i, cover in kept {
    for Side { left, right, is_floor } in cover.sides {
      (segment, has_inside_above) = (Segment { left, right }, is_floor == (depths[i] % 2 == 0))
      strokes.push(:side(CoverSide { segment, ring: cover.ring, has_inside_above }))
    }
  }

  strokes
}

// Returns the stretches where inside meets outside.
fn border_of(overlay: Overlay<Stroke>, changes: [Int]) -> List<Piece> {
  sources = overlay.firsts(stroke => if stroke is :side(side) { side.ring } else { none })
  var pieces = List<Piece>()
  for i, Segment { left, right } in overlay.stretches {
    if changes[i] == 0 { continue }

    source = sources[i] else panic("the border is on the covers' sides")
    (from, to) = if changes[i] > 0 { (left, right) } else { (right, left) }
    pieces.push(Piece { from, to, source })
  }

  pieces
}

// Returns the rest of the kept rings' stretches. Each goes on for as long as its edge does.
fn removed_from(overlay: Overlay<Stroke>, changes: [Int]) -> List<Discard> {
  edges = overlay.firsts(stroke => if stroke is :kept_edge(edge) { edge } else { none })
  var removed = List<Stretch>()
  for i, Segment { left, right } in overlay.stretches {
    edge = edges[i] else continue
    if changes[i] != 0 { continue }

    if removed.last() is some(last) and last.to == left and last.edge.has(right) {
      removed[removed.size - 1] = Stretch { ..last, to: right }
    } else {
      removed.push(Stretch { edge, from: left, to: right })
    }
  }

  removed.sort_by(stretch => (stretch.from, stretch.to))
  removed.map(stretch => :stretch(stretch))
}
