// Adds up segments that lie along each other, so that a stack of any depth becomes a single row.
import ./edge { Edge }
import ./point { Point, sort_key }

// A segment with a weight, which is what it adds to the winding number on the way from below it to
// above it. As in the sweep, a vertical one's left end is its bottom, and "above" is to its left.
pub data Stroke { left: Point, right: Point, weight: Int, edge: Edge? }

// A ring that runs counterclockwise has rightward edges below it, so those weigh 1.
pub fn Stroke.of(edge: Edge) -> Stroke {
  weight = if edge.is_rightward() { 1 } else { -1 }
  Stroke { left: edge.left(), right: edge.right(), weight, edge }
}

// Cuts the strokes wherever another on the same line ends, and returns each stretch once. It has
// the total weight of the strokes along it, and whichever of their edges is first in the input. If
// that total isn't 0, weightless strokes are passed over, as they had no part in it.
//
// The stretches of one line come together, from left to right. There are fewer than two for each
// stroke, however deep the stacks are.
pub fn overlay(strokes: [Stroke]) -> List<Stroke> {
  var stretches = List<Stroke>()
  for _, row in strokes.group_by(line_of) {
    if row.size == 1 { stretches.push(row[0]) } else { stretches.append(overlay_row(row)) }
  }

  stretches
}

// The least whole step along a line, and where the line is among those with that slope.
data Line { run: Int, rise: Int, offset: i128 }

fn line_of(stroke: Stroke) -> Line {
  (width, height) = (Int(stroke.right.x) - stroke.left.x, Int(stroke.right.y) - stroke.left.y)
  steps = width.gcd(height)
  (run, rise) = (width / steps, height / steps)
  Line { run, rise, offset: i128(run) * stroke.left.y - i128(rise) * stroke.left.x }
}

// One end of the stroke at a position in its row.
data End { at: Point, stroke: Size }

fn overlay_row(row: [Stroke]) -> List<Stroke> {
  var ends = List<End>()
  for i, stroke in row {
    ends.extend([End { at: stroke.left, stroke: i }, End { at: stroke.right, stroke: i }])
  }

  ends.sort_by_int(end => sort_key(end.at))

  var stretches = List<Stroke>(), depth = 0, weight = 0
  var named = Heap<Stroke>(), weighted = Heap<Stroke>()
  for i, End { at, stroke: position } in ends {
    stroke = row[position]
    change = if at == stroke.left { 1 } else { -1 }
    depth += change
    weight += change * stroke.weight
    if at == stroke.left and stroke.edge is not none {
      named.push(stroke, has_earlier_edge)
      if stroke.weight != 0 { weighted.push(stroke, has_earlier_edge) }
    }

    if depth == 0 or ends[i + 1].at == at { continue }

    edge = if weight == 0 { first_edge(edit named, at) } else { first_edge(edit weighted, at) }
    stretches.push(Stroke { left: at, right: ends[i + 1].at, weight, edge })
  }

  stretches
}

// Returns the earliest edge that goes on past a point. One that has ended stays in the heap until
// it comes to the top.
fn first_edge(edit strokes: Heap<Stroke>, at: Point) -> Edge? {
  while strokes.peek() is some(first) and first.right <= at { strokes.pop(has_earlier_edge) }
  strokes.peek()?.edge
}

fn has_earlier_edge(a: Stroke, b: Stroke) -> Bool {
  a.edge is some(ours)
    and b.edge is some(theirs)
    and (ours.ring, ours.index) < (theirs.ring, theirs.index)
}
