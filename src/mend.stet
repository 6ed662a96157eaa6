// Turns rings whose edges don't cross into sound ones, around what an odd number of them cover.
import ./cover { Cover, alternating_sides, cover_of }
import ./edge { edges_of }
import ./fault { Tangle }
import ./overlay { Stroke, overlay }
import ./point { Point }
import ./report { CopiedRing, Discard, EmptyCover, Stretch }
import ./trace { Piece, Traced, trace_rings }

pub data Mended { outlines: List<Traced>, report: List<Discard> }

pub fn mend(rings: [List<Point>]) -> Mended fails Tangle {
  claim if fails Tangle(tangle) { tangle.is_in(rings) }

  Sifted { kept, dropped } = sift(rings)
  var strokes = edge_strokes(kept, dropped, rings)
  strokes.append(alternating_sides(kept, rings))

  stretches = overlay(strokes)
  Mended { outlines: trace_rings(border_of(stretches)), report: dropped + removed_from(stretches) }
}

data Sifted { kept: List<Cover>, dropped: List<Discard> }

fn sift(rings: [List<Point>]) -> Sifted fails Tangle {
  claim if fails Tangle(tangle) { tangle.is_in(rings) }

  var kept = List<Cover>(), dropped = List<Discard>(), originals = Map<List<(Point, Point)>, Size>()
  for ring, points in rings {
    cover = cover_of(ring, rings) else {
      dropped.push(:covers_nothing(EmptyCover { ring, at: points.first() }))
      continue
    }

    original = originals.get_or_insert(cover.outline(), ring)
    if original == ring {
      kept.push(cover)
    } else {
      dropped.push(:copied_ring(CopiedRing { ring, original, at: points[0] }))
    }
  }

  Sifted { kept, dropped }
}

// Returns weightless strokes. Those of kept rings name the stretches that are removed. A copy's
// only cut stretches, so that the corners don't depend on which of two copies came first.
fn edge_strokes(kept: [Cover], dropped: [Discard], rings: [List<Point>]) -> List<Stroke> {
  var strokes = List<Stroke>()
  for cover in kept {
    for edge in edges_of(cover.ring, rings[cover.ring]) {
      strokes.push(Stroke { ..Stroke.of(edge), weight: 0 })
    }
  }

  for discard in dropped {
    :copied_ring(twin) = discard else continue
    for edge in edges_of(twin.ring, rings[twin.ring]) {
      strokes.push(Stroke { ..Stroke.of(edge), weight: 0, edge: none })
    }
  }

  strokes
}

// Returns the stretches where inside meets outside, as the pieces that `trace_rings` takes. Only
// the covers' sides have weight, so no spike or cut is a piece's source.
fn border_of(stretches: [Stroke]) -> List<Piece> {
  var pieces = List<Piece>()
  for Stroke { left, right, weight, edge } in stretches {
    if weight == 0 { continue }

    source = edge?.ring else panic("the border is on kept rings' edges")
    (from, to) = if weight > 0 { (left, right) } else { (right, left) }
    pieces.push(Piece { from, to, source })
  }

  pieces
}

// Returns the rest of the kept rings' stretches. Each goes on for as long as its edge does.
fn removed_from(stretches: [Stroke]) -> List<Discard> {
  var removed = List<Stretch>()
  for stretch in stretches {
    edge = stretch.edge else continue
    if stretch.weight != 0 { continue }

    if removed.last() is some(last) and last.to == stretch.left and last.edge.has(stretch.right) {
      removed[removed.size - 1] = Stretch { ..last, to: stretch.right }
    } else {
      removed.push(Stretch { edge, from: stretch.left, to: stretch.right })
    }
  }

  removed.sort_by(stretch => (stretch.from, stretch.to))
  removed.map(stretch => :stretch(stretch))
}
