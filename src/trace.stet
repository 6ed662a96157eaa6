// Joins the pieces of a border into rings, so that each polygon is connected and no ring touches
// itself.
import ./edge { Edge }
import ./point { Point }
import ./sweep { Sweep }

// `source` is the least of those of the ring's pieces.
pub data Traced { corners: List<Point>, source: Size }

// Where a walk along the border goes from one piece onto another. They're the same piece if it's
// only touched there, on its right, by another's corner.
data Turn { at: Point, from: Size, onto: Size }

// Each piece has the inside on its left, and is an Edge whose `ring` is its source and whose
// `index` is its position in the list. Pieces may touch, but not cross or overlap.
pub fn trace_rings(pieces: [Edge]) -> List<Traced> {
  turns = turns_of(pieces)
  next = next_turns(turns)
  var rings = List<Traced>(), is_taken = List.filled(turns.size, false)

  // A walk that comes back to a point has closed a ring, which is cut off from the path so far.
  var path = List<Turn>(), positions = Map<Point, Size>()
  for start in 0..turns.size {
    if is_taken[start] { continue }

    var current = start
    loop {
      turn = turns[current]
      if positions.get(turn.at) is some(position) {
        closed = path.split_off(position)
        for passed in closed { positions.swap_remove(passed.at) }
        rings.push(ring_along(closed, pieces))
      }

      if is_taken[current] { break }
      is_taken[current] = true
      positions[turn.at] = path.size
      path.push(turn)
      current = next[current]
    }
  }

  rings
}

// Returns the turns from left to right. Each is as far to the left as can be, so a walk never
// leaves the part of the inside that it began beside.
fn turns_of(pieces: [Edge]) -> List<Turn> {
  var turns = List<Turn>()
  for junction in Sweep(pieces) {
    at = junction.at.to_point() else panic("pieces that don't cross meet at corners")
    spokes = junction.rightward + junction.leftward.reversed()
    for i, spoke in spokes {
      is_arriving = spoke.is_rightward() == (i >= junction.rightward.size)
      clockwise = spokes[(i - 1).floor_mod(spokes.size)]
      if is_arriving {
        turns.push(Turn { at, from: spoke.index, onto: clockwise.index })
      }
    }
  }

  turns
}

// Returns the position of the turn after each. From left to right, the first turn onto a piece
// leads to the first turn from it, and so on, whichever way the piece runs.
fn next_turns(turns: [Turn]) -> List<Size> {
  var departures: List<Size> = List.filled_by(turns.size, i => i), arrivals = copy departures
  departures.sort_by_int(i => turns[i].onto)
  arrivals.sort_by_int(i => turns[i].from)

  var next: List<Size> = List.filled(turns.size, 0)
  for i, departure in departures { next[departure] = arrivals[i] }
  next
}

// A point where a ring stays on the same piece isn't one of its corners.
fn ring_along(path: [Turn], pieces: [Edge]) -> Traced {
  var corners = List<Point>(), previous = path[path.size - 1].onto, source = pieces[previous].ring
  for turn in path {
    if turn.onto != previous { corners.push(turn.at) }
    source = min(source, pieces[turn.onto].ring)
    previous = turn.onto
  }

  Traced { corners, source }
}
