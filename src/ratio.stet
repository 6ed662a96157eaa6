// The fraction that a shape is scaled by, and where it takes a point.
import ./point { Point }

pub type Factor = Int where 1 <= it <= 2_147_483_647

pub data Ratio { numerator: Factor, denominator: Factor }

// Says whether a corner, scaled exactly and then rounded, lands on a point.
pub spec fn Ratio.takes(self, corner: Point, point: Point) -> Bool {
  @rounds(corner.x, point.x) and @rounds(corner.y, point.y)
}

spec fn Ratio.rounds(self, coordinate: Int, whole: Int) -> Bool {
  twice_error = 2 * (whole * @denominator - coordinate * @numerator).abs()
  twice_error < @denominator or (twice_error == @denominator and whole % 2 == 0)
}

// Returns the nearest grid point, or none if that's out of range. A half goes to the even side.
pub fn Ratio.apply(self, point: Point) -> Point? {
  claim every landed: Point { (result == landed) == @takes(point, landed) }

  Point.of(@times(point.x), @times(point.y))
}

fn Ratio.times(self, coordinate: i32) -> Int {
  claim @rounds(coordinate, result)
  claim every whole: Int {
    if @rounds(coordinate, whole) { whole == result }
  }

  Int(coordinate).mul_div(@numerator, @denominator, :half_even) else panic("it has under 63 bits")
}
