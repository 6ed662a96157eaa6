// One closed outline, with its repeated corners dropped and its direction settled.
import ./bounds { Bounds, beyond_bounds_is_outside }
import ./outline {
  Location, Measure, along, around, backward, is_same_outline, location_in, twice_area_of,
}
import ./path_index { PathIndex, edge_tally }
import ./point { Point, turn, wedge }

// With y pointing up, a shell runs counterclockwise and a hole clockwise, so that the filled side
// is always on the left.
pub type Role = shell | hole

pub type Ring {
  // The position in the input of the ring that this came from. After a repair, several can have the
  // same one.
  pub readonly source: Size,
  // They start at the least one, which isn't repeated at the end.
  pub readonly corners: List<Point>,
  pub readonly twice_area: i128,  // Of all that the ring surrounds.
  index: PathIndex,               // Of every edge but the one that closes the ring.
}
  claim has_no_repeats(@corners)
  claim @twice_area == twice_area_of(@corners)
  claim @index.fits(@corners)
  claim every corner in @corners { @corners[0] <= corner }

pub spec fn has_no_repeats(corners: [Point]) -> Bool {
  (corners.size < 2 or corners[0] != corners[corners.size - 1])
    and every i in 1..corners.size { corners[i - 1] != corners[i] }
}

// Says whether this is the ring that the caller gave at its `source`.
pub spec fn Ring.is_in(self, rings: [List<Point>]) -> Bool {
  @source < rings.size
    and is_same_outline(@corners, rings[@source])
    and every corner in @corners { rings[@source].has(corner) }
}

// This isn't Ring.new, since the package's users could then make a Ring that nothing has checked.
pub fn normalized(source: Size, points: [Point], role: Role) -> Ring {
  claim result.source == source
  claim is_same_outline(result.corners, points)
  claim every corner in result.corners { points.has(corner) }
  claim result.twice_area == twice_area_of(points)
  claim every point: Point {
    location_in(result.corners, point) == location_in(points, point)
  }

  claim match role {
    :shell => around(result.corners, :shoelace) >= 0
    :hole => around(result.corners, :shoelace) <= 0
  }

  distinct = without_repeats(points)
  area = twice_signed_area(distinct)
  is_backward = (area < 0) == (role is :shell)
  directed = if is_backward { reversed(distinct) } else { distinct }
  corners = from_least_corner(directed)
  Ring { source, twice_area: area.abs(), index: PathIndex(corners), corners }
}

internal fn Ring.set_source(edit self, source: Size) { @source = source }

internal fn Ring.bounds(self) -> Bounds {
  claim every point: Point {
    result.has(point) or location_in(@corners, point) is :outside
  } by {
    if not result.has(point) { beyond_bounds_is_outside(@corners, result, point) }
  }

  @index.bounds
}

// Says where a point lies in relation to this ring alone, whether it's a shell or a hole.
pub fn Ring.locate(self, point: Point) -> Location {
  claim result == location_in(@corners, point)

  if not @bounds().has(point) { return :outside }

  last = @corners.last() else return :outside
  tally = @index.tally(@corners, point).plus(edge_tally(last, @corners[0], point))
  if tally.is_on_path { :border } else if tally.is_odd { :inside } else { :outside }
}

// The shoelace formula's total over the edges that end at the first `count` corners.
spec fn shoelace_so_far(corners: [Point], count: Int) -> Int {
  if not 0 < count <= corners.size { return 0 }
  wedge(corners[corners.size - 1], corners[0]) + along(corners[..count], :shoelace)
}

// The result is positive if the corners run counterclockwise.
fn twice_signed_area(corners: [Point]) -> i128 {
  claim result == around(corners, :shoelace)

  var previous = corners.last() else return 0
  var total: i128 = 0
  for index, corner in corners {
    invariant previous == corners[if index == 0 { corners.size - 1 } else { index - 1 }]
    invariant total == shoelace_so_far(corners, index)

    total += turn(Point(0, 0), previous, corner)
    previous = corner
  }

  total
}

// Drops each point that repeats the one before it, and a last point that repeats the first.
pub fn without_repeats(points: [Point]) -> List<Point> {
  claim every measure: Measure { around(result, measure) == around(points, measure) }
  claim has_no_repeats(result)
  claim result.first() == points.first()
  claim every corner in result { points.has(corner) }

  var kept = List<Point>()
  for index, point in points {
    invariant kept.first() == points[..index].first() and kept.last() == points[..index].last()
    invariant every measure: Measure { along(kept, measure) == along(points[..index], measure) }
    invariant every i in 1..kept.size { kept[i - 1] != kept[i] }

    if kept.last() != point { kept.push(point) }
  }

  if kept.size > 1 and kept.first() == kept.last() { kept.truncate(kept.size - 1) }
  kept
}

fn reversed(corners: [Point]) -> List<Point> {
  claim every measure: Measure {
    around(result, measure) == backward(measure, around(corners, measure))
  } by {
    outline.around_reversed(corners, result, measure)
  }

  corners.reversed()
}

fn from_least_corner(corners: [Point]) -> List<Point> {
  claim every measure: Measure { around(result, measure) == around(corners, measure) }
  claim every corner in result { result[0] <= corner }

  start = corners.find_min_by(corner => corner) else return []
  prove every measure: Measure {
    around(corners[start..] + corners[..start], measure) == around(corners, measure)
  } by {
    outline.around_restarted(corners, start, measure)
  }

  corners[start..] + corners[..start]
}
