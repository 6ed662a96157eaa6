// Polygons with holes, and the shape that several of them make up. This file has what callers
// use, and its parts have what only the package does.
part shape/building, shape/ring_ids, shape/sources

import ./box_index { BoxIndex, candidates, index_of }
import ./centroid { Moments }
import ./exact_point { ExactPoint }
import ./outline { Location, around, location_in, twice_area_of }
import ./point { Point }
import ./ring { Ring, normalized }

// Stands for `shape.polygons[polygon].holes[hole]`.
pub data HoleId { polygon: Size, hole: Size }

// What's inside a shell, apart from the holes directly inside it. An island in one of those holes
// is another Polygon.
pub type Polygon {
  pub readonly shell: Ring,
  pub readonly holes: List<Ring>,
  pub readonly island_in: HoleId?,
  hole_index: Box<BoxIndex>? = none,
}
  claim around(@shell.corners, :shoelace) >= 0
  claim every hole in @holes { around(hole.corners, :shoelace) <= 0 }
  claim if @hole_index is some(index) {
    every position, hole in @holes { index.lists(position, hole.bounds()) }
  }

// Polygons that meet only at points, if at all, in order of their shells' least corners.
pub type Shape { pub readonly polygons: List<Polygon>, shell_index: Box<BoxIndex>? = none }
  claim if @shell_index is some(index) {
    every position, polygon in @polygons { index.lists(position, polygon.shell.bounds()) }
  }

// The area itself may end in a half, but twice the area is always whole.
pub fn Polygon.twice_area(self) -> i128 {
  claim result == @shoelace_total()

  var total = @shell.twice_area
  for hole in @holes { total -= hole.twice_area }
  total
}

pub fn Shape.twice_area(self) -> i128 {
  claim result == @polygons.sum(polygon => polygon.shoelace_total())

  var total: i128 = 0
  for polygon in @polygons { total += polygon.twice_area() }
  total
}

pub spec fn Polygon.shoelace_total(self) -> Int {
  twice_area_of(@shell.corners) - @holes.sum(hole => twice_area_of(hole.corners))
}

// These are rounded if the area is over 2^52.
pub fn Polygon.area(self) -> F64 { F64(@twice_area()) / 2.0 }
pub fn Shape.area(self) -> F64 { F64(@twice_area()) / 2.0 }

// Returns the center of mass, which may be in a hole or outside the shell.
pub fn Polygon.centroid(self) -> ExactPoint {
  var moments = Moments()
  @add_to(edit moments)
  moments.centroid() else panic("a polygon without faults has some area")
}

// Returns none if there are no polygons.
pub fn Shape.centroid(self) -> ExactPoint? {
  var moments = Moments()
  for polygon in @polygons { polygon.add_to(edit moments) }
  moments.centroid()
}

fn Polygon.add_to(self, edit moments: Moments) {
  moments.add_ring(@shell.corners)
  for hole in @holes { moments.add_ring(hole.corners) }
}

// A point in a hole is outside, and one on a hole's edge is on the border.
pub fn Polygon.locate(self, point: Point) -> Location {
  claim result == @location_of(point)

  // Nothing that's in a hole, or beyond the shell, counts as inside.
  claim (result is :inside)
    == (location_in(@shell.corners, point) is :inside
      and every hole in @holes { location_in(hole.corners, point) is :outside })

  in_shell = @shell.locate(point)
  if in_shell is not :inside { return in_shell }

  near = candidates(@hole_index, @holes.size, point)
  for step in 0..near.count() {
    invariant every position, hole in @holes {
      near.has_from(step, position) or location_in(hole.corners, point) is :outside
    }

    prove every hole in @holes[..min(near.at(step), @holes.size)] {
      location_in(hole.corners, point) is :outside
    }

    match @holes[near.at(step)].locate(point) {
      :inside => return :outside
      :border => return :border
      :outside => {}
    }
  }

  :inside
}

pub fn Shape.locate(self, point: Point) -> Location {
  claim result == @location_of(point)
  claim (result is :outside)
    == every polygon in @polygons { polygon.location_of(point) is :outside }

  near = candidates(@shell_index, @polygons.size, point)
  for step in 0..near.count() {
    invariant every position, polygon in @polygons {
      near.has_from(step, position) or polygon.location_of(point) is :outside
    }

    prove every polygon in @polygons[..min(near.at(step), @polygons.size)] {
      polygon.location_of(point) is :outside
    }

    location = @polygons[near.at(step)].locate(point)
    if location is not :outside { return location }
  }

  :outside
}

// The first hole that a point is in or on decides, and likewise the first polygon. In a sound shape
// any others agree with it.
pub spec fn Polygon.location_of(self, point: Point) -> Location {
  in_shell = location_in(@shell.corners, point)
  if in_shell is not :inside { return in_shell }

  index =
    @holes.find_where(hole => location_in(hole.corners, point) is not :outside) else return :inside
  if location_in(@holes[index].corners, point) is :border { :border } else { :outside }
}

pub spec fn Shape.location_of(self, point: Point) -> Location {
  index =
    @polygons.find_where(polygon => polygon.location_of(point) is not :outside) else return :outside
  @polygons[index].location_of(point)
}

// Says whether each island is in a hole that exists, of an earlier polygon.
pub spec fn Shape.has_real_lakes(self) -> Bool {
  every index, polygon in @polygons {
    if polygon.island_in is some(lake) { lake.polygon < index and @has_hole(lake) }
  }
}

pub spec fn Shape.has_hole(self, id: HoleId) -> Bool {
  id.polygon < @polygons.size and id.hole < @polygons[id.polygon].holes.size
}

// Says whether the shape has each of the caller's rings once, as a shell or a hole, and no others.
pub spec fn Shape.is_made_of(self, rings: [List<Point>]) -> Bool {
  @is_part_of(rings) and every source in 0..rings.size { @uses_of(source) == 1 }
}

pub spec fn Shape.is_part_of(self, rings: [List<Point>]) -> Bool {
  every polygon in @polygons {
    polygon.shell.is_in(rings) and every hole in polygon.holes { hole.is_in(rings) }
  }
}
