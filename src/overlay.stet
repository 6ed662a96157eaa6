// Lays segments over each other, so that a stack of any depth becomes a single row of stretches.
import ./edge { Edge }
import ./point { Point, sort_key }

// As in the sweep, a vertical segment's left end is its bottom.
pub data Segment { left: Point, right: Point }

pub fn Segment.of(edge: Edge) -> Segment { Segment { left: edge.left(), right: edge.right() } }

// The segments of some items, cut wherever another on the same line ends. Each stretch is there
// once, so there are fewer than two for each item, however deep the stacks are.
pub type Overlay<T: Plain> {
  pub readonly stretches: List<Segment>,  // Those of one line come together, from left to right.
  items: List<T>,
  spans: List<Span>,  // One for each item.
}

// Stands for `stretches[start..end]`.
data Span { start: Size, end: Size }

// In both of these, `item` is a position among the items.
data Member { row: Size, item: Size }
data End { at: Point, item: Size, is_left: Bool }

pub fn Overlay.new(take items: List<T>, segment_of: fn(T) -> Segment) -> Overlay<T> {
  members = members_by_row(items, segment_of)
  var stretches = List<Segment>(), spans = List.filled(items.size, Span { start: 0, end: 0 })
  var ends = List<End>()
  stretches.reserve(items.size)
  for row in members.chunks_by(member => member.row) {
    // Most lines have just one item, which needs no cutting.
    if row is [only] {
      spans[only.item] = Span { start: stretches.size, end: stretches.size + 1 }
      stretches.push(segment_of(items[only.item]))
      continue
    }

    ends.clear()
    for Member { item, .. } in row {
      Segment { left, right } = segment_of(items[item])
      ends.extend([End { at: left, item, is_left: true }, End { at: right, item, is_left: false }])
    }

    ends.sort_by_int(end => sort_key(end.at))
    cut_row(ends, edit stretches, edit spans)
  }

  Overlay { stretches, items, spans }
}

// Each line's items make a row, and the rows are numbered as they're met.
fn members_by_row<T: Plain>(items: [T], segment_of: fn(T) -> Segment) -> List<Member> {
  var rows = Map<Line, Size>()
  rows.reserve(items.size)
  var members = List.filled_by(items.size, item => {
    Member { row: rows.get_or_insert(line_of(segment_of(items[item])), rows.size), item }
  })

  is_any_row_shared = rows.size < items.size
  if is_any_row_shared { members.sort_by_int(member => member.row) }
  members
}

// The least whole step along a line, and where the line is among those with that slope.
data Line { run: Int, rise: Int, offset: i128 }

fn line_of(segment: Segment) -> Line {
  Segment { left, right } = segment
  (width, height) = (Int(right.x) - left.x, Int(right.y) - left.y)
  steps = width.gcd(height)
  (run, rise) = (width / steps, height / steps)
  Line { run, rise, offset: i128(run) * left.y - i128(rise) * left.x }
}

// Takes the ends on one line, from left to right. Adds its stretches, and sets its items' spans.
fn cut_row(ends: [End], edit stretches: List<Segment>, edit spans: [Span]) {
  var depth = 0
  for i, End { at, item, is_left } in ends {
    if is_left {
      spans[item].start = stretches.size
      depth += 1
    } else {
      spans[item].end = stretches.size
      depth -= 1
    }

    if depth > 0 and ends[i + 1].at != at {
      stretches.push(Segment { left: at, right: ends[i + 1].at })
    }
  }
}

// Returns, for each stretch, the sum over the items along it.
pub fn Overlay.totals(self, amount_of: fn(T) -> Int) -> List<Int> {
  // Each starts out as the change from the stretch before.
  var totals = List.filled(@stretches.size, 0)
  for position, Span { start, end } in @spans {
    amount = amount_of(@items[position])
    totals[start] += amount
    if end < totals.size { totals[end] -= amount }
  }

  for i in 1..totals.size { totals[i] += totals[i - 1] }
  totals
}

// Returns, for each stretch, what `pick` gives for the first item along it that it gives anything
// for.
pub fn Overlay.firsts<T: Plain, U: Plain>(self, pick: fn(T) -> U?) -> List<U?> {
  var waiting = List<Size>()
  for position, item in @items {
    if pick(item) is not none { waiting.push(position) }
  }

  waiting.sort_by_int(item => -@spans[item].start)

  // An item that has ended stays in the heap until it comes to the top.
  var begun = Heap<Size>()
  List.filled_by(@stretches.size, stretch => {
    while waiting.last() is some(next) and @spans[next].start == stretch {
      begun.push(next, is_earlier)
      _ = waiting.pop()
    }

    while begun.peek() is some(first) and @spans[first].end <= stretch { begun.pop(is_earlier) }
    pick(@items[try begun.peek()])
  })
}

fn is_earlier(a: Size, b: Size) -> Bool { a < b }
