// Sets aside the rings that are wrong as a whole, so that each gets one fault and not one per edge.
import ./edge { Edge, edges_of }
import ./fault { DuplicateRing, Fault, ShortRing }
import ./point { Point }
import ./ring { without_repeats }

// The faults of the rings that were set aside, and the edges of the rest.
pub data Screened { faults: List<Fault>, edges: List<Edge> }

pub fn screen_rings(rings: [List<Point>]) -> Screened {
  var faults = List<Fault>(), edges = List<Edge>(), originals = Map<List<Point>, Size>()
  for ring, points in rings {
    corners = without_repeats(points)
    if corners.size < 3 {
      faults.push(:too_few_corners(ShortRing { ring, corners }))
      continue
    }

    original = originals.get_or_insert(canonical(corners), ring)
    if original == ring {
      edges.append(edges_of(ring, points))
    } else {
      faults.push(:duplicate_ring(DuplicateRing { ring, original, at: corners[0] }))
    }
  }

  Screened { faults, edges }
}

// Gives the same list for a ring whichever way it runs, and wherever it starts.
fn canonical(corners: [Point]) -> List<Point> {
  forward = least_rotation(corners)
  backward = least_rotation(corners.reversed())
  if forward < backward { forward } else { backward }
}

// Starting at the least corner isn't enough, since a faulty ring may visit it twice. Two candidate
// starts are compared until they differ, which rules out the greater and every start that it
// matched on the way, so this takes linear time.
fn least_rotation(corners: [Point]) -> List<Point> {
  var best = 0, rival = 1, matched = 0
  while rival < corners.size and matched < corners.size {
    ours = corners[(best + matched) % corners.size]
    theirs = corners[(rival + matched) % corners.size]
    if ours == theirs {
      matched += 1
    } else if ours < theirs {
      (rival, matched) = (rival + matched + 1, 0)
    } else {
      best = max(best + matched + 1, rival)
      (rival, matched) = (best + 1, 0)
    }
  }

  corners[best..] + corners[..best]
}
