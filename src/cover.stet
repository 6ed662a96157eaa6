// The area that a ring winds around, whatever spikes, cuts and extra laps it was drawn with.
//
// This is only for rings whose edges don't cross.
import ./edge { Edge, edges_of }
import ./fault { Tangle }
import ./layers { depths_of }
import ./overlay { Stroke, overlay }
import ./point { Point, turn }
import ./sweep { Sweep }

// The sides are where the cover meets what's outside it. One weighs 1 if the cover is above it, and
// otherwise -1.
pub data Cover { ring: Size, sides: List<Stroke>, twice_area: i128 }

// Returns none if the ring covers nothing.
pub fn cover_of(ring: Size, rings: [List<Point>]) -> Cover? fails Tangle {
  claim if fails Tangle(tangle) { tangle.is_in(rings) }

  var sides = overlay(edges_of(ring, rings[ring]).map(Stroke.of))
  sides.retain(side => side.weight != 0)

  // A ring that winds around all of its cover alike runs along each side equally often.
  laps = (try sides.first()).weight.abs()
  if sides.first_where(side => side.weight.abs() != laps) is some(uneven) {
    fail tangle_of(ring, ring, uneven.left, rings)
  }

  var signed_area: i128 = 0
  for side in sides {
    signed_area += side.weight.sign() * turn(Point(0, 0), side.left, side.right)
  }

  direction = if signed_area < 0 { -1 } else { 1 }
  for edit side in sides { side.weight = direction * side.weight.sign() }

  _ = depths_of([sides]) catch clash { fail tangle_of(ring, ring, clash.at, rings) }
  Cover { ring, sides, twice_area: signed_area.abs() }
}

// Returns the ends of the cover's straight sides. Two covers are the same exactly when these are.
pub fn Cover.outline(self) -> List<(Point, Point)> {
  var straights = List<(Point, Point)>()
  for side in @sides {
    if straights.last() is some((left, right))
        and right == side.left
        and turn(left, right, side.right) == 0 {
      straights[straights.size - 1] = (left, side.right)
    } else {
      straights.push((side.left, side.right))
    }
  }

  straights.sort()
  straights
}

// Returns the sides of covers that all differ, with weights that add up to 1 in the area that an
// odd number of them have, and to 0 elsewhere.
pub fn alternating_sides(take covers: List<Cover>, rings: [List<Point>]) -> List<Stroke>
    fails Tangle {
  claim if fails Tangle(tangle) { tangle.is_in(rings) }

  covers.sort_by(cover => -cover.twice_area)
  depths = depths_of(covers.map(cover => cover.sides)) catch clash {
    fail tangle_of(covers[clash.first].ring, covers[clash.second].ring, clash.at, rings)
  }

  var sides = List<Stroke>()
  for i, cover in covers {
    sign = if depths[i] % 2 == 0 { 1 } else { -1 }
    for side in cover.sides { sides.push(Stroke { ..side, weight: sign * side.weight }) }
  }

  sides
}

// A tangle is marked where it was found, if that's on both rings. Otherwise it's marked where they
// first meet. They do meet, or each would be wholly inside or outside the other's cover.
fn tangle_of(a: Size, b: Size, found_at: Point, rings: [List<Point>]) -> Tangle {
  claim result.is_in(rings)

  (ours, theirs) = (edges_of(a, rings[a]), edges_of(b, rings[b]))
  at = if is_on_both(found_at, ours, theirs) { found_at } else { first_meeting(ours + theirs) }
  if not is_on_both(at, ours, theirs) { panic("a tangle's point is on its rings") }

  Tangle { first: min(a, b), second: if a == b { none } else { max(a, b) }, at }
}

fn is_on_both(point: Point, ours: [Edge], theirs: [Edge]) -> Bool {
  ours.any(edge => edge.has(point)) and theirs.any(edge => edge.has(point))
}

fn first_meeting(take edges: List<Edge>) -> Point {
  for junction in Sweep(edges) {
    spokes = junction.leftward + junction.rightward
    if spokes.any(spoke => spoke.ring != spokes[0].ring) {
      return junction.at.to_point() else panic("edges that don't cross meet at corners")
    }
  }

  panic("tangled rings meet")
}
