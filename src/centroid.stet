// The exact center of mass of the area that some rings enclose.
import ./exact_point { ExactPoint, in_lowest_terms }
import ./point { Point, turn }

// Totals over the triangles between the origin and each edge. Each triangle weighs twice its signed
// area, so a clockwise ring takes its own area away. `x` and `y` are three times the weighted sums
// of the triangles' centroids.
pub type Moments { weight: i128 = 0, x: i128 = 0, y: i128 = 0 }

pub fn Moments.new() -> Moments { Moments {} }

pub fn Moments.add_ring(edit self, corners: [Point]) {
  var previous = corners.last() else return
  for corner in corners {
    weight = turn(Point(0, 0), previous, corner)
    @weight += weight
    @x += weight * (i128(previous.x) + corner.x)
    @y += weight * (i128(previous.y) + corner.y)
    previous = corner
  }
}

// Returns none if the rings enclose nothing.
pub fn Moments.centroid(self) -> ExactPoint? {
  if @weight == 0 { none } else { in_lowest_terms(@x, @y, 3 * @weight) }
}
