// A Bentley-Ottmann sweep. A line moves over the edges from left to right, and stops at each corner
// and each crossing, so only edges that become neighbors on it are ever compared.
//
// The line takes points with the same x from bottom to top, as if it leaned very slightly. Vertical
// edges then need no special handling.
import ./cursor_list { CursorList }
import ./edge { Edge, crossing_point, has_lower_slope }
import ./exact_point { ExactPoint, is_before, side_of }
import ./point { Point, sort_key }

// A point where edges meet. Both lists go from bottom to top, and an edge that passes through the
// point is in both. It comes before any edge that begins there and runs along it.
pub data Junction {
  at: ExactPoint,
  leftward: List<Edge>,   // The edges that extend to the left of the point.
  rightward: List<Edge>,  // Those that extend to its right.
  below: Edge?,           // The nearest edge that passes under the point.
}

// Yields every junction, in order.
pub type Sweep {
  corners: List<Point>,         // Those not reached yet, with the next one last.
  waiting: List<Edge>,          // Likewise, by their left ends.
  crossings: Heap<ExactPoint>,  // Those found ahead of the line. Some may be there twice.
  active: CursorList<Edge>,     // The edges that the line cuts, from bottom to top.
}

// The edges have to make up whole rings.
pub fn Sweep.new(take edges: List<Edge>) -> Sweep {
  var corners = edges.map(edge => edge.from)
  corners.sort_by_int(sort_key)
  corners.dedup()
  corners.reverse()
  edges.sort_by_int(edge => sort_key(edge.left()))
  edges.reverse()
  Sweep { corners, waiting: edges, crossings: Heap(), active: CursorList() }
}

pub Sweep is Iterator {
  fn next(edit self) -> Junction? {
    at = try @next_stop()
    corner = at.to_point()
    @active.seek(edge => side_of(at, edge.left(), edge.right()) > 0)
    below = @active.previous()

    var leftward = List<Edge>()
    while @active.remove_next_if(next => side_of(at, next.left(), next.right()) == 0)
        is some(edge) {
      leftward.push(edge)
    }

    var rightward = leftward.filter(edge => corner != edge.right())
    while @waiting.last() is some(edge) and corner == edge.left() {
      rightward.push(edge)
      _ = @waiting.pop()
    }

    rightward.sort_with(has_lower_slope)
    for edge in rightward { @active.insert(edge) }

    above = @active.next()
    @look_for_crossing(below, rightward.first() else above)
    @look_for_crossing(rightward.last(), above)
    Junction { at, leftward, rightward, below }
  }
}

// Removes and returns the first corner or crossing that's still ahead.
fn Sweep.next_stop(edit self) -> ExactPoint? {
  var stop = ExactPoint.of(try @corners.last())
  if @crossings.peek() is some(crossing) and is_before(crossing, stop) {
    stop = crossing
  } else {
    _ = @corners.pop()
  }

  while @crossings.peek() == stop { @crossings.pop(is_before) }
  stop
}

fn Sweep.look_for_crossing(edit self, below: Edge?, above: Edge?) {
  lower = below else return
  upper = above else return

  // Neighbors that are moving apart can only have crossed behind the line.
  if has_lower_slope(upper, lower) and crossing_point(lower, upper) is some(point) {
    @crossings.push(point, is_before)
  }
}
