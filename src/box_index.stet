// Finds the few boxes that hold a point among many, such as those of a shape's polygons or a
// polygon's holes.
import ./bounds { Bounds }
import ./outline { Location }
import ./point { Point }

// This many boxes are as quick to look at one by one.
const few = 16

// A box, and its position in the list that was indexed.
data Entry { bounds: Bounds, position: Size }

pub type BoxIndex { bounds: Bounds, content: Content }

type Content = entries(List<Entry>) | parts(BoxIndex, BoxIndex)

// Says whether a search for any point in the box leads to the position.
pub spec fn BoxIndex.lists(self, position: Int, box: Bounds) -> Bool {
  @bounds.holds(box) and match @content {
    :entries(entries) => any entry in entries { entry.position == position and entry.bounds == box }
    :parts(first, second) => first.lists(position, box) or second.lists(position, box)
  }
}

// Returns none if there are too few boxes to need an index.
pub fn index_of(count: Size, bounds_of: pure fn(Size) -> Bounds) -> Box<BoxIndex>? {
  if count <= few { return none }

  var entries = List.filled_by(count, position => Entry { bounds: bounds_of(position), position })
  Box.of(divide(edit entries))
}

// allow(may-not-terminate): Each division halves how far apart the boxes' middles are, in x or in y.
// So however they're clustered, this goes at most 64 deep.
fn divide(edit entries: [Entry]) -> BoxIndex {
  claim every entry in old entries { result.lists(entry.position, entry.bounds) }

  if entries.size > few and divider_of(entries) is some(divider) {
    count = partition(edit entries, divider)
    (first, second) = (divide(edit entries[..count]), divide(edit entries[count..]))
    return BoxIndex { bounds: first.bounds.joined(second.bounds), content: :parts(first, second) }
  }

  var bounds = entries[0].bounds
  for entry in entries { bounds = bounds.joined(entry.bounds) }
  BoxIndex { bounds, content: :entries(entries) }
}

// Moves the entries that aren't past the divider to the front, and returns how many there are.
fn partition(edit entries: [Entry], divider: Divider) -> Size {
  var count = 0
  for i in 0..entries.size {
    if not divider.is_before(entries[i].bounds) {
      entries.swap(count, i)
      count += 1
    }
  }

  count
}

// An upright or a level line, at an x or a y.
type Divider = upright(Int) | level(Int)

fn Divider.is_before(self, box: Bounds) -> Bool {
  match self {
    :upright(x) => x < box.middle().x
    :level(y) => y < box.middle().y
  }
}

// Divides whichever way the boxes' middles are more spread out for the boxes' size, so that long
// ones stay apart if they lie side by side. Returns none if they all have the same middle.
fn divider_of(entries: [Entry]) -> Divider? {
  var middles = Bounds.around([]), widths = 0, heights = 0
  for Entry { bounds, .. } in entries {
    middles = middles.joined(Bounds { low: bounds.middle(), high: bounds.middle() })
    widths += bounds.width() + 1
    heights += bounds.height() + 1
  }

  if middles.low == middles.high { return none }
  if i128(middles.width()) * heights > i128(middles.height()) * widths {
    :upright(middles.middle().x)
  } else {
    :level(middles.middle().y)
  }
}

// Asks about positions below `count` in order, and returns the first answer that isn't `outside`.
// It may skip those whose boxes don't hold the point.
pub fn first_location(
  index: Box<BoxIndex>?,
  count: Size,
  point: Point,
  locate: pure fn(Size) -> Location,
) -> Location {
  // If many of the boxes hold the point, it's quicker to ask about all than to sort those.
  var near = List<Size>()
  if index is some(boxes) and boxes.collect(point, edit near, few + count / 32) {
    near.sort()
    for position in near {
      location = locate(position)
      if location is not :outside { return location }
    }
  } else {
    for position in 0..count {
      location = locate(position)
      if location is not :outside { return location }
    }
  }

  :outside
}

// Adds the positions of the boxes that hold the point. Gives up, and returns false, once there are
// more than `limit`.
fn BoxIndex.collect(self, point: Point, edit found: List<Size>, limit: Int) -> Bool {
  if not @bounds.has(point) { return true }

  match @content {
    :parts(first, second) =>
      first.collect(point, edit found, limit) and second.collect(point, edit found, limit)
    :entries(entries) => {
      for entry in entries {
        if entry.bounds.has(point) { found.push(entry.position) }
        if found.size > limit { return false }
      }

      true
    }
  }
}
