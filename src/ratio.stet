// The fraction that a shape is scaled by, and where it takes a point.
import ./point { Point }

pub type Factor = Int where 1 <= it <= 2_147_483_647

pub data Ratio { numerator: Factor, denominator: Factor }

// Returns the nearest grid point, or none if that's out of range. A half goes to the even side.
pub fn Ratio.apply(self, point: Point) -> Point? { Point.of(@times(point.x), @times(point.y)) }

fn Ratio.times(self, coordinate: i32) -> Int {
  Int(coordinate).mul_div(@numerator, @denominator, :half_even) else panic("it has under 63 bits")
}
