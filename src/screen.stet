// Sets aside the rings that are wrong as a whole, so that each gets one fault and not one per edge.
import ./edge { Edge, are_closed, edges_of, has_an_edge, ring_leaves }
import ./fault { DuplicateRing, Fault, ShortRing, has_rings_first }
import ./outline { Measure, around, is_same_outline }
import ./point { Point }
import ./ring { without_repeats }

// The faults of the rings that were set aside, and the edges of the rest.
pub data Screened { faults: List<Fault>, edges: List<Edge> }

pub fn screen_rings(rings: [List<Point>]) -> Screened {
  claim are_ring_faults(result.faults, rings)

  // Each edge of the other rings is passed on once, and nothing else is.
  claim every edge: Edge {
    result.edges.count_of(edge)
      == if edge.is_in(rings) and not sets_aside(result.faults, edge.ring) { 1 } else { 0 }
  }

  claim are_closed(result.edges)
  claim every ring in 0..rings.size {
    sets_aside(result.faults, ring) or has_an_edge(ring, rings[ring])
  }

  var faults = List<Fault>(), edges = List<Edge>(), originals = Map<List<Point>, Size>()
  for ring, points in rings {
    invariant every fault in faults { fault.whole_ring() is some(earlier) and earlier < ring }
    invariant every key, earlier in originals {
      earlier < ring and is_same_outline(key, rings[earlier])
    }

    invariant every edge: Edge {
      edges.count_of(edge)
        == if edge.ring < ring and edge.is_in(rings) and not sets_aside(faults, edge.ring) {
          1
        } else {
          0
        }
    }

    corners = without_repeats(points)
    if corners.size < 3 {
      faults.push(:too_few_corners(ShortRing { ring, corners }))
      continue
    }

    proof ring_leaves(ring, points, points.find(corners[0]) else 0, points.find(corners[1]) else 0)
    original = originals.get_or_insert(canonical(corners), ring)
    if original == ring {
      edges.append(edges_of(ring, points))
    } else {
      faults.push(:duplicate_ring(DuplicateRing { ring, original, at: corners[0] }))
    }
  }

  prove every edge in edges {
    any next in edges { next.from == edge.to }
  } by {
    prove edges.count_of(edge) > 0
    ring_leaves(edge.ring, rings[edge.ring], (edge.index + 1) % rings[edge.ring].size, edge.index)
  }

  Screened { faults, edges }
}

// Says whether these are real faults of whole rings, in input order.
pub spec fn are_ring_faults(faults: [Fault], rings: [List<Point>]) -> Bool {
  (every fault in faults { fault.is_in(rings) and fault.whole_ring() is not none })
    and has_rings_first(faults)
}

pub spec fn sets_aside(faults: [Fault], ring: Int) -> Bool {
  any fault in faults { fault.whole_ring() is some(named) and named == ring }
}

// Gives the same list for a ring whichever way it runs, and wherever it starts.
fn canonical(corners: [Point]) -> List<Point> {
  claim is_same_outline(result, corners)

  prove every measure: Measure {
    around(corners.reversed(), measure) == outline.backward(measure, around(corners, measure))
  } by {
    outline.around_reversed(corners, corners.reversed(), measure)
  }

  forward = least_rotation(corners)
  backward = least_rotation(corners.reversed())
  if forward < backward { forward } else { backward }
}

// Starting at the least corner isn't enough, since a faulty ring may visit it twice. Two candidate
// starts are compared until they differ, which rules out the greater and every start that it
// matched on the way, so this takes linear time.
fn least_rotation(corners: [Point]) -> List<Point> {
  claim every measure: Measure { around(result, measure) == around(corners, measure) }

  var best = 0, rival = 1, matched = 0
  while rival < corners.size and matched < corners.size {
    ours = corners[(best + matched) % corners.size]
    theirs = corners[(rival + matched) % corners.size]
    if ours == theirs {
      matched += 1
    } else if ours < theirs {
      (rival, matched) = (rival + matched + 1, 0)
    } else {
      best = max(best + matched + 1, rival)
      (rival, matched) = (best + 1, 0)
    }
  }

  rotated = corners[best..] + corners[..best]
  prove every measure: Measure { around(rotated, measure) == around(corners, measure) } by {
    if best < corners.size { outline.around_restarted(corners, best, measure) }
  }

  rotated
}
