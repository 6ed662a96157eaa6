// Finds the few boxes that hold a point among many, such as those of a shape's polygons or a
// polygon's holes.
import ./bounds { Bounds }
import ./point { Point }

// This many boxes are as quick to look at one by one.
const max_leaf_size = 16

// A box, and its position in the list that was indexed.
data Entry { bounds: Bounds, position: Size }

pub type BoxIndex { bounds: Bounds, content: Content }

type Content = entries(List<Entry>) | parts(BoxIndex, BoxIndex)

// Says whether a search for any point in the box leads to the position.
pub spec fn BoxIndex.lists(self, position: Int, box: Bounds) -> Bool {
  @bounds.holds(box) and match @content {
    :entries(entries) => any entry in entries { entry.position == position and entry.bounds == box }
    :parts(first, second) => first.lists(position, box) or second.lists(position, box)
  }
}

// Returns none if there are too few boxes to need an index.
pub fn index_of(count: Size, bounds_of: pure fn(Size) -> Bounds) -> Box<BoxIndex>? {
  if count <= max_leaf_size { return none }

  var entries = List.filled_by(count, position => Entry { bounds: bounds_of(position), position })
  Box.of(divide(edit entries))
}

// allow(may-not-terminate): Each division halves how far apart the boxes' middles are, in x or y.
// So however they're clustered, this goes at most 64 deep.
fn divide(edit entries: [Entry]) -> BoxIndex {
  claim every entry in old entries { result.lists(entry.position, entry.bounds) }

  if entries.size > max_leaf_size and divider_of(entries) is some(divider) {
    count = partition(edit entries, divider)
    spec parted = entries
    (first, second) = (divide(edit entries[..count]), divide(edit entries[count..]))
    prove every entry in parted {
      first.lists(entry.position, entry.bounds) or second.lists(entry.position, entry.bounds)
    }

    return BoxIndex { bounds: first.bounds.joined(second.bounds), content: :parts(first, second) }
  }

  var bounds = entries[0].bounds
  for entry in entries { bounds = bounds.joined(entry.bounds) }
  BoxIndex { bounds, content: :entries(entries) }
}

// Moves the entries that aren't past the divider to the front, and returns how many there are.
fn partition(edit entries: [Entry], divider: Divider) -> Size {
  claim is_permutation(entries, old entries)

  var count = 0
  for i in 0..entries.size {
    if not is_past(entries[i].bounds, divider) {
      entries.swap(count, i)
      count += 1
    }
  }

  count
}

// An upright or a level line, at an x or a y.
type Divider = upright(Int) | level(Int)

// Says whether a box's middle is to the right of the divider, or above it.
fn is_past(box: Bounds, divider: Divider) -> Bool {
  match divider {
    :upright(x) => box.middle().x > x
    :level(y) => box.middle().y > y
  }
}

// Divides whichever way the boxes' middles are more spread out for the boxes' size, so that long
// ones stay apart if they lie side by side. Returns none if they all have the same middle.
fn divider_of(entries: [Entry]) -> Divider? {
  var middles = Bounds.around([]), widths = 0, heights = 0
  for Entry { bounds, .. } in entries {
    middles = middles.joined(Bounds { low: bounds.middle(), high: bounds.middle() })
    widths += bounds.width() + 1
    heights += bounds.height() + 1
  }

  if middles.low == middles.high { return none }
  if i128(middles.width()) * heights > i128(middles.height()) * widths {
    :upright(middles.middle().x)
  } else {
    :level(middles.middle().y)
  }
}

// Positions in rising order: all those below a count, or just some.
pub type Candidates = all(Size) | listed(List<Size>)

pub fn Candidates.count(self) -> Size {
  match self {
    :all(count) => count
    :listed(positions) => positions.size
  }
}

pub fn Candidates.at(self, step: Size) -> Size {
  match self {
    :all(_) => step
    :listed(positions) => positions[step]
  }
}

// Says whether a position comes up at some step from `start` on.
pub spec fn Candidates.has_from(self, start: Int, position: Int) -> Bool {
  match self {
    :all(count) => start <= position < count
    :listed(positions) => any step in max(start, 0)..positions.size { positions[step] == position }
  }
}

// Collecting a box and sorting it costs many times as much as a plain look at it. So if more than
// a small share of the boxes hold a point, beyond a few, it's quicker to look at them all.
const always_listed = 16
const boxes_per_listed = 32

fn max_listed(count: Size) -> Int { always_listed + count / boxes_per_listed }

// Of `count` boxes, returns at least those that hold the point.
pub fn candidates(index: Box<BoxIndex>?, count: Size, point: Point) -> Candidates {
  claim match result {
    :all(total) => total == count
    :listed(positions) => positions.is_sorted()
      and index is some(boxes)
      and every position: Size, box: Bounds {
        if box.has(point) and boxes.lists(position, box) { positions.has(position) }
      }
  }

  var near = List<Size>()
  if index is some(boxes) and boxes.collect(point, edit near, max_listed(count)) {
    near.sort()
    return :listed(near)
  }

  :all(count)
}

// Adds the positions of the boxes that hold the point. Gives up, and returns false, once there are
// more than `limit`.
fn BoxIndex.collect(self, point: Point, edit found: List<Size>, limit: Int) -> Bool {
  claim every position in old found { found.has(position) }
  claim every position: Size, box: Bounds {
    if result and box.has(point) and @lists(position, box) { found.has(position) }
  }

  if not @bounds.has(point) { return true }

  match @content {
    :parts(first, second) =>
      first.collect(point, edit found, limit) and second.collect(point, edit found, limit)
    :entries(entries) => {
      for entry in entries {
        if entry.bounds.has(point) { found.push(entry.position) }
        if found.size > limit { return false }
      }

      true
    }
  }
}
