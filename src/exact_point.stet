// Points that needn't be on the grid, such as a centroid or the place where two edges cross.
import ./point { Point }

// The point (x_numerator / denominator, y_numerator / denominator). It's kept in lowest terms, so
// `==` says whether two are the same place.
pub type ExactPoint {
  pub readonly x_numerator: i128,
  pub readonly y_numerator: i128,
  pub readonly denominator: i128,
} where denominator > 0

pub ExactPoint is Equal

pub ExactPoint is Shown {
  fn text(self) -> Text {
    "({fraction_text(@x_numerator, @denominator)}, {fraction_text(@y_numerator, @denominator)})"
  }
}

pub fn ExactPoint.of(point: Point) -> ExactPoint {
  ExactPoint { x_numerator: point.x, y_numerator: point.y, denominator: 1 }
}

// The point has to lie within the range of a Point's coordinates.
pub fn in_lowest_terms(x: i128, y: i128, denominator: i128) -> ExactPoint {
  require denominator > 0
  claim result.x_numerator * denominator == x * result.denominator
  claim result.y_numerator * denominator == y * result.denominator

  common = gcd(y.abs(), gcd(x.abs(), denominator))
  proof canceling_keeps_ratio(x, denominator, common)
  proof canceling_keeps_ratio(y, denominator, common)
  ExactPoint { x_numerator: x / common, y_numerator: y / common, denominator: denominator / common }
}

// These two are approximate, and meant for drawing and display.
pub fn ExactPoint.x(self) -> F64 { F64(@x_numerator) / F64(@denominator) }
pub fn ExactPoint.y(self) -> F64 { F64(@y_numerator) / F64(@denominator) }

// Returns the nearest grid point. A half goes to the even side.
pub fn ExactPoint.rounded(self) -> Point {
  Point(nearest(@x_numerator, @denominator), nearest(@y_numerator, @denominator))
}

fn nearest(numerator: i128, denominator: i128) -> i32 {
  i32(numerator.div_round(denominator, :half_even) else panic("a denominator is positive"))
}

fn fraction_text(numerator: i128, denominator: i128) -> Text {
  common = gcd(numerator.abs(), denominator)
  if common == denominator { return "{numerator / common}" }
  "{numerator / common}/{denominator / common}"
}

fn gcd(a: i128, b: i128) -> i128 {
  require a >= 0 and b > 0
  decreases b
  claim 0 < result <= b and a % result == 0 and b % result == 0

  rest = a % b

  // allow(deep-input): b at least halves in every two calls.
  if rest == 0 { b } else { gcd(b, rest) }
}

proof fn canceling_keeps_ratio(a: Int, b: Int, common: Int) {
  require common > 0 and a % common == 0 and b % common == 0
  claim (a / common) * b == a * (b / common)

  prove a == (a / common) * common and b == (b / common) * common
}
