// A Bentley-Ottmann sweep. A line moves over the edges from left to right, and stops at each corner
// and each crossing, so only edges that become neighbors on it are ever compared.
//
// The line takes points with the same x from bottom to top, as if it leaned very slightly. Vertical
// edges then need no special handling.
//
// Where edges are stacked along each other, only the two that reach farthest stay on the line. The
// rest are *buried*: they're in no junction after that, so a deep stack costs no more than a pair.
import ./cursor_list { CursorList }
import ./edge { Edge, are_closed, crossing_point, has_lower_slope, have_same_slope }
import ./exact_point { ExactPoint, is_before, side_of }
import ./point { Point, sort_key }

// A point where edges meet. Both lists go from bottom to top, and an edge that passes through the
// point is in both. It comes before any edge that begins there and runs along it.
pub data Junction {
  at: ExactPoint,
  leftward: List<Edge>,   // The edges that extend to the left of the point.
  rightward: List<Edge>,  // Those that extend to its right.
  below: Edge?,           // The nearest edge that passes under the point.
}

pub spec fn Junction.starts(self, edge: Edge) -> Bool {
  @rightward.has(edge) and @at.to_point() == edge.left()
}

// Says whether the edges are the caller's, and none leaves the point twice.
pub spec fn Junction.is_in(self, rings: [List<Point>]) -> Bool {
  (every edge in @leftward { edge.is_in(rings) })
    and every edge in @rightward { edge.is_in(rings) and @rightward.count_of(edge) == 1 }
}

// Yields every junction, in order.
pub type Sweep {
  corners: List<Point>,         // Those not reached yet, with the next one last.
  waiting: List<Edge>,          // Likewise, by their left ends.
  crossings: Heap<ExactPoint>,  // Those found ahead of the line. Some may be there twice.
  active: CursorList<Edge>,     // The unburied edges that the line cuts, from bottom to top.
}
  claim is_falling(@corners)
  claim every i in 0..@waiting.size {
    every j in 0..i { @waiting[i].left() <= @waiting[j].left() }
  }

spec fn is_falling(corners: [Point]) -> Bool {
  every i in 0..corners.size {
    every j in 0..i { corners[i] < corners[j] }
  }
}

// Says whether the line has yet to reach an edge, and will stop at the left end of each such edge.
pub spec fn Sweep.awaits(self, edge: Edge) -> Bool {
  @waiting.has(edge) and every other in @waiting { @corners.has(other.left()) }
}

// How many copies of an edge are on the line or ahead of it.
pub spec fn Sweep.copies_of(self, edge: Edge) -> Int {
  @waiting.count_of(edge) + @active.items().count_of(edge)
}

// The edges have to make up whole rings.
pub fn Sweep.new(take edges: List<Edge>) -> Sweep {
  claim every edge: Edge { result.copies_of(edge) == (old edges).count_of(edge) }
  claim if are_closed(old edges) {
    every edge in old edges { result.awaits(edge) }
  }

  var corners = edges.map(edge => edge.from)
  corners.sort_by_int(sort_key)
  corners.dedup()
  prove every edge in edges { corners.has(edge.from) }
  corners.reverse()
  prove every edge in edges { corners.has(edge.from) }

  // Each edge ends where another begins, so both of its ends are corners.
  prove if are_closed(edges) {
    every edge in edges { corners.has(edge.to) and corners.has(edge.left()) }
  }

  edges.sort_by_int(edge => sort_key(edge.left()))
  edges.reverse()

  // This step only makes the proof quicker.
  prove if are_closed(old edges) {
    every edge in edges { corners.has(edge.left()) }
  }

  Sweep { corners, waiting: edges, crossings: Heap(), active: CursorList() }
}

pub Sweep is Iterator {
  fn next(edit self) -> Junction? {
    // No edge is made up or repeated.
    claim every edge: Edge { @copies_of(edge) <= (old self).copies_of(edge) }
    claim if result is some(junction) {
      every edge: Edge {
        junction.leftward.count_of(edge) <= (old self).copies_of(edge)
          and junction.rightward.count_of(edge) <= (old self).copies_of(edge)
      }
    }

    // No edge is skipped. Each one waits until the junction at its left end, and the sweep goes on
    // until then. That it stays on the line until it ends or is buried is only tested.
    claim every edge: Edge {
      if (old self).awaits(edge) {
        result is some(junction) and (@awaits(edge) or junction.starts(edge))
      }
    }

    at = try next_stop(edit @corners, edit @crossings)
    corner = at.to_point()
    @active.seek(edge => side_of(at, edge.left(), edge.right()) > 0)
    below = @active.previous()
    leftward = remove_edges_through(edit @active, at)

    var rightward = leftward.filter(edge => corner != edge.right())
    move_edges_from(edit @waiting, corner, edit rightward)
    rightward.sort_with(has_lower_slope)
    kept = unburied(rightward)
    insert_all(edit @active, kept)

    above = @active.next()
    look_for_crossing(edit @crossings, below, kept.first() else above)
    look_for_crossing(edit @crossings, kept.last(), above)
    Junction { at, leftward, rightward, below }
  }
}

// Removes and returns the first corner or crossing that's still ahead.
fn next_stop(edit corners: List<Point>, edit crossings: Heap<ExactPoint>) -> ExactPoint? {
  claim (result is none) == (old corners).is_empty()

  // A corner is only removed by stopping at it.
  claim corners == old corners
    or (result is some(found)
      and found.to_point() is some(corner)
      and old corners == corners + [corner])

  var stop = ExactPoint.of(try corners.last())
  if crossings.peek() is some(crossing) and is_before(crossing, stop) {
    stop = crossing
  } else {
    _ = corners.pop()
  }

  while crossings.peek() == stop { crossings.pop(is_before) }
  stop
}

// Removes and returns the edges after the cursor that the point is on.
fn remove_edges_through(edit active: CursorList<Edge>, at: ExactPoint) -> List<Edge> {
  claim every edge: Edge {
    active.items().count_of(edge) + result.count_of(edge) == (old active).items().count_of(edge)
  }

  var removed = List<Edge>()
  while active.remove_next_if(next => side_of(at, next.left(), next.right()) == 0) is some(edge) {
    removed.push(edge)
  }

  removed
}

// Moves the edges that begin at the corner, if it is one, from the end of `waiting`.
fn move_edges_from(edit waiting: List<Edge>, corner: Point?, edit rightward: List<Edge>) {
  claim waiting.is_prefix_of(old waiting)
  claim if waiting.last() is some(next) { corner != next.left() }
  claim every edge in (old waiting)[waiting.size..] { corner == edge.left() }
  claim every edge: Edge {
    waiting.count_of(edge) + rightward.count_of(edge)
      == (old waiting).count_of(edge) + (old rightward).count_of(edge)
  }

  while waiting.last() is some(edge) and corner == edge.left() {
    rightward.push(edge)
    _ = waiting.pop()
  }
}

// Takes the edges that leave a point, in order of slope, and keeps the two of each slope that reach
// farthest. One meets all that the stack does, and the other shows how far it's an overlap.
fn unburied(edges: [Edge]) -> List<Edge> {
  claim every edge: Edge { result.count_of(edge) <= edges.count_of(edge) }

  var kept = List<Edge>()
  for edge in edges {
    if kept.size >= 2 and have_same_slope(kept[kept.size - 2], edge) {
      last = kept.size - 1
      shorter = if kept[last - 1].right() < kept[last].right() { last - 1 } else { last }
      if edge.right() <= kept[shorter].right() { continue }
      _ = kept.remove(shorter)
    }

    kept.push(edge)
  }

  kept
}

fn insert_all(edit active: CursorList<Edge>, edges: [Edge]) {
  claim every edge: Edge {
    active.items().count_of(edge) == (old active).items().count_of(edge) + edges.count_of(edge)
  }

  for edge in edges { active.insert(edge) }
}

fn look_for_crossing(edit crossings: Heap<ExactPoint>, below: Edge?, above: Edge?) {
  lower = below else return
  upper = above else return

  // Neighbors that are moving apart can only have crossed behind the line.
  if has_lower_slope(upper, lower) and crossing_point(lower, upper) is some(point) {
    crossings.push(point, is_before)
  }
}
