// Joins the pieces of a border into rings, so that each polygon is connected and no ring touches
// itself.
import ./edge { Edge }
import ./point { Point }
import ./sweep { Sweep }

// A straight part of the border, which has the inside on its left.
pub data Piece { from: Point, to: Point, source: Size }

// `source` is the least of those of the ring's pieces.
pub data Traced { corners: List<Point>, source: Size }

// Where a walk along the border goes from one piece onto another, by their positions. They're the
// same piece if it's only touched there, on its right, by another's corner.
data Turn { at: Point, from: Size, onto: Size }

// Pieces may touch, but not cross or overlap.
pub fn trace_rings(pieces: [Piece]) -> List<Traced> {
  turns = turns_of(pieces)
  next = next_turns(turns)
  var rings = List<Traced>(), is_taken = List.filled(turns.size, false)

  // A walk that comes back to a point has closed a ring, which is cut off from the path so far.
  var path = List<Turn>(), positions = Map<Point, Size>()
  for start in 0..turns.size {
    if is_taken[start] { continue }

    var current = start
    loop {
      turn = turns[current]
      if positions.get(turn.at) is some(position) {
        closed = path.split_off(position)
        for passed in closed { positions.swap_remove(passed.at) }
        rings.push(ring_along(closed, pieces))
      }

      if is_taken[current] { break }
      is_taken[current] = true
      positions[turn.at] = path.size
      path.push(turn)
      current = next[current]
    }
  }

  rings
}

// Returns the turns from left to right. Each is as far to the left as can be, so a walk never
// leaves the part of the inside that it began beside.
fn turns_of(pieces: [Piece]) -> List<Turn> {
  // The sweep takes the edges of lists of points, so piece i is list i, with just its two ends.
  edges = List.filled_by(pieces.size, i => {
    Edge { ring: i, index: 0, from: pieces[i].from, to: pieces[i].to }
  })

  var turns = List<Turn>()
  for junction in Sweep(edges) {
    at = junction.at.to_point() else panic("pieces that don't cross meet at corners")
    spokes = junction.rightward + junction.leftward.reversed()
    for i, spoke in spokes {
      is_arriving = spoke.is_rightward() == (i >= junction.rightward.size)
      clockwise = spokes[(i - 1).floor_mod(spokes.size)]
      if is_arriving {
        turns.push(Turn { at, from: spoke.ring, onto: clockwise.ring })
      }
    }
  }

  turns
}

// Returns the position of the turn after each. From left to right, the first turn onto a piece
// leads to the first turn from it, and so on, whichever way the piece runs.
fn next_turns(turns: [Turn]) -> List<Size> {
  var departures: List<Size> = List.filled_by(turns.size, i => i), arrivals = copy departures
  departures.sort_by_int(i => turns[i].onto)
  arrivals.sort_by_int(i => turns[i].from)

  var next: List<Size> = List.filled(turns.size, 0)
  for i, departure in departures { next[departure] = arrivals[i] }
  next
}

// A point where a ring stays on the same piece isn't one of its corners.
fn ring_along(path: [Turn], pieces: [Piece]) -> Traced {
  var previous = path[path.size - 1].onto
  var corners = List<Point>(), source = pieces[previous].source
  for turn in path {
    if turn.onto != previous { corners.push(turn.at) }
    source = min(source, pieces[turn.onto].source)
    previous = turn.onto
  }

  Traced { corners, source }
}
