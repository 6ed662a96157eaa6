// The area that a ring winds around, whatever spikes, cuts and extra laps it was drawn with.
//
// This is only for rings whose edges don't cross.
import ./edge { Edge, edges_of }
import ./fault { Tangle }
import ./layers { Side, depths_of }
import ./overlay { Overlay, Segment }
import ./point { Point, turn }
import ./sweep { Sweep }

pub data Cover { ring: Size, sides: List<Side>, twice_area: i128 }

// A stretch of a ring, and what it adds to the ring's winding number on the way from below it to
// above it.
data Step { left: Point, right: Point, winding: Int }

// Returns none if the ring covers nothing.
pub fn cover_of(ring: Size, rings: [List<Point>]) -> Cover? fails Tangle {
  claim if fails Tangle(tangle) { tangle.is_in(rings) }

  steps = steps_of(edges_of(ring, rings[ring]))

  // A ring that winds around all of its cover alike runs along each side equally often.
  laps = (try steps.first()).winding.abs()
  if steps.first_where(step => step.winding.abs() != laps) is some(uneven) {
    fail tangle_of(ring, ring, uneven.left, rings)
  }

  var signed_area: i128 = 0
  for step in steps {
    signed_area += step.winding.sign() * turn(Point(0, 0), step.left, step.right)
  }

  is_counterclockwise = signed_area >= 0
  sides = steps.map(step => {
    Side { left: step.left, right: step.right, is_floor: (step.winding > 0) == is_counterclockwise }
  })

  _ = depths_of([sides]) catch clash { fail tangle_of(ring, ring, clash.at, rings) }
  Cover { ring, sides, twice_area: signed_area.abs() }
}

// Leaves out the stretches where the edges cancel, as they do in a spike or a cut.
fn steps_of(take edges: List<Edge>) -> List<Step> {
  overlay = Overlay(edges, Segment.of)

  // A ring that runs counterclockwise has rightward edges below it, so those add 1.
  windings = overlay.totals(edge => if edge.is_rightward() { 1 } else { -1 })
  var steps = List<Step>()
  steps.reserve(windings.size)
  for i, Segment { left, right } in overlay.stretches {
    if windings[i] != 0 { steps.push(Step { left, right, winding: windings[i] }) }
  }

  steps
}

// Returns the ends of the cover's straight sides. Two covers are the same exactly when these are.
pub fn Cover.outline(self) -> List<(Point, Point)> {
  var straights = List<(Point, Point)>()
  for side in @sides {
    if straights.last() is some((left, right))
        and right == side.left
        and turn(left, right, side.right) == 0 {
      straights[straights.size - 1] = (left, side.right)
    } else {
      straights.push((side.left, side.right))
    }
  }

  straights.sort()
  straights
}

// Returns how many of the others each cover lies within. They have to all differ.
pub fn depths_among(covers: [Cover], rings: [List<Point>]) -> List<Size> fails Tangle {
  claim if fails Tangle(tangle) { tangle.is_in(rings) }

  var by_size: List<Size> = List.filled_by(covers.size, position => position)
  by_size.sort_by(position => -covers[position].twice_area)
  found = depths_of(by_size.map(position => covers[position].sides)) catch clash {
    (a, b) = (covers[by_size[clash.first]], covers[by_size[clash.second]])
    fail tangle_of(a.ring, b.ring, clash.at, rings)
  }

  var depths: List<Size> = List.filled(covers.size, 0)
  for rank, position in by_size { depths[position] = found[rank] }
  depths
}

// A tangle is marked where it was found, if that's on both rings. Otherwise it's marked where they
// first meet. They do meet, or each would be wholly inside or outside the other's cover.
fn tangle_of(a: Size, b: Size, found_at: Point, rings: [List<Point>]) -> Tangle {
  claim result.is_in(rings)

  (ours, theirs) = (edges_of(a, rings[a]), edges_of(b, rings[b]))
  at = if is_on_both(found_at, ours, theirs) { found_at } else { first_meeting(ours + theirs) }
  if not is_on_both(at, ours, theirs) { panic("a tangle's point is on its rings") }

  Tangle { first: min(a, b), second: if a == b { none } else { max(a, b) }, at }
}

fn is_on_both(point: Point, ours: [Edge], theirs: [Edge]) -> Bool {
  ours.any(edge => edge.has(point)) and theirs.any(edge => edge.has(point))
}

fn first_meeting(take edges: List<Edge>) -> Point {
  for junction in Sweep(edges) {
    spokes = junction.leftward + junction.rightward
    if spokes.any(spoke => spoke.ring != spokes[0].ring) {
      return junction.at.to_point() else panic("edges that don't cross meet at corners")
    }
  }

  panic("tangled rings meet")
}
