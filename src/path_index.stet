// Boxes around a path, around its halves, around their halves and so on, so that locating a point
// only has to look at the edges near it.
import ./bounds { Bounds, path_in_bounds }
import ./outline { along, along_split, term }
import ./point { Point, turn }

// A path with at most this many points isn't halved, since its edges are as quick to look at.
const short_path = 48

// The halves share the path's middle point.
pub type PathIndex { pub readonly bounds: Bounds, halves: Box<(PathIndex, PathIndex)>? }

pub spec fn PathIndex.fits(self, path: [Point]) -> Bool {
  (every point in path { @bounds.has(point) })
    and if @halves is some((first, second)) {
      path.size > 2 and first.fits(path[..path.size / 2 + 1]) and second.fits(path[path.size / 2..])
    }
}

// allow(may-not-terminate): Each call halves the path.
pub fn PathIndex.new(path: [Point]) -> PathIndex {
  claim result.fits(path)

  if path.size <= short_path {
    return PathIndex { bounds: Bounds.around(path), halves: none }
  }

  middle = path.size / 2
  (first, second) = (PathIndex(path[..middle + 1]), PathIndex(path[middle..]))
  PathIndex { bounds: first.bounds.joined(second.bounds), halves: Box.of((first, second)) }
}

// Whether a point is on a path, and whether the path cuts the ray that runs to the right from it an
// odd number of times.
pub data Tally { is_on_path: Bool, is_odd: Bool }

pub spec fn Tally.is_for(self, path: [Point], point: Point) -> Bool {
  (contacts, cuts) = (along(path, :contacts(point)), along(path, :ray_cuts(point)))
  contacts >= 0 and @is_on_path == (contacts > 0) and cuts >= 0 and @is_odd == (cuts % 2 == 1)
}

pub fn Tally.plus(self, other: Tally) -> Tally {
  Tally { is_on_path: @is_on_path or other.is_on_path, is_odd: @is_odd != other.is_odd }
}

// The path has to be the one that was indexed, and can't be empty.
pub fn PathIndex.tally(self, path: [Point], point: Point) -> Tally {
  claim if @fits(path) { result.is_for(path, point) }

  // The ray either misses the box or passes right through it, so only the path's ends matter.
  if not @bounds.has(point) {
    proof if @fits(path) and path.size > 0 { path_in_bounds(path, @bounds, point) }
    is_odd = point.x < @bounds.low.x and is_level_between(point, path[0], path[path.size - 1])
    return Tally { is_on_path: false, is_odd }
  }

  if @halves is some((first, second)) {
    middle = path.size / 2
    proof if @fits(path) {
      along_split(path, middle, :contacts(point))
      along_split(path, middle, :ray_cuts(point))
    }

    return first.tally(path[..middle + 1], point).plus(second.tally(path[middle..], point))
  }

  tally_of(path, point)
}

// Looks at every edge.
inline fn tally_of(path: [Point], point: Point) -> Tally {
  claim result.is_for(path, point)

  var total = Tally { is_on_path: false, is_odd: false }
  for end in 1..path.size {
    total = total.plus(edge_tally(path[end - 1], path[end], point))
  }

  total
}

pub inline fn edge_tally(a: Point, b: Point, point: Point) -> Tally {
  claim result.is_on_path == (term(:contacts(point), a, b) == 1)
  claim result.is_odd == (term(:ray_cuts(point), a, b) == 1)

  if point.y < min(a.y, b.y) or max(a.y, b.y) < point.y {
    return Tally { is_on_path: false, is_odd: false }
  }

  side = turn(a, b, point)
  Tally {
    is_on_path: side == 0 and min(a.x, b.x) <= point.x <= max(a.x, b.x) and a != b,
    is_odd: is_level_between(point, a, b) and (if a.y < b.y { side > 0 } else { side < 0 }),
  }
}

// A corner that's level with the ray counts as below it, so that the two edges that meet there
// aren't both counted.
fn is_level_between(point: Point, a: Point, b: Point) -> Bool {
  (a.y <= point.y) != (b.y <= point.y)
}
