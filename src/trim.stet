// Removes the tips that rounding leaves where a ring was sharp or thin.
import ./point { Point, turn }

// Neighboring points that have merged. The ring arrives at position `first`, and leaves from
// `last`.
pub data Corner { at: Point, first: Size, last: Size }

// `tip` is the position of the first point that was removed as one, if any was.
pub data Trimmed { corners: List<Corner>, tip: Size? }

// Merges neighbors that coincide, and removes tips until there's none, or fewer than three corners.
pub fn trim(points: [Point]) -> Trimmed {
  claim every corner in result.corners { points.has(corner.at) }

  var corners = List<Corner>(), tip: Size? = none
  corners.reserve(points.size)
  for position, at in points {
    while corners is [.., before, last] and is_tip(before.at, last.at, at) {
      tip = tip else last.first
      _ = corners.pop()
    }

    if corners.last()?.at == at {
      corners[corners.size - 1].last = position
    } else {
      corners.push(Corner { at, first: position, last: position })
    }
  }

  // Any tip that's left is at one end of the list, where the ring closes.
  var start = 0
  while corners.size - start >= 3 {
    (first, last) = (corners[start], corners[corners.size - 1])
    if last.at == first.at {
      corners[start].first = last.first
      _ = corners.pop()
    } else if is_tip(corners[corners.size - 2].at, last.at, first.at) {
      tip = tip else last.first
      _ = corners.pop()
    } else if is_tip(last.at, first.at, corners[start + 1].at) {
      tip = tip else first.first
      start += 1
    } else {
      break
    }
  }

  corners.remove_range(0, start)
  Trimmed { corners, tip }
}

// Says whether a path turns straight back at a corner.
fn is_tip(before: Point, corner: Point, after: Point) -> Bool {
  turn(before, corner, after) == 0 and not corner.is_on_segment(before, after)
}
