// Points that needn't be on the grid, such as a centroid or the place where two edges cross.
import ./point { Point, turn }

// The point (x_numerator / denominator, y_numerator / denominator). It's kept in lowest terms, so
// `==` says whether two are the same place.
pub type ExactPoint {
  pub readonly x_numerator: i128,
  pub readonly y_numerator: i128,
  pub readonly denominator: i128,
} where denominator > 0

pub ExactPoint is Equal

pub ExactPoint is Shown {
  fn text(self) -> Text {
    "({fraction_text(@x_numerator, @denominator)}, {fraction_text(@y_numerator, @denominator)})"
  }
}

pub fn ExactPoint.of(point: Point) -> ExactPoint {
  ExactPoint { x_numerator: point.x, y_numerator: point.y, denominator: 1 }
}

// The point has to lie within the range of a Point's coordinates.
pub fn in_lowest_terms(x: i128, y: i128, denominator: i128) -> ExactPoint {
  require denominator > 0
  claim result.x_numerator * denominator == x * result.denominator
  claim result.y_numerator * denominator == y * result.denominator

  common = gcd(y.abs(), gcd(x.abs(), denominator))
  proof canceling_keeps_ratio(x, denominator, common)
  proof canceling_keeps_ratio(y, denominator, common)
  ExactPoint { x_numerator: x / common, y_numerator: y / common, denominator: denominator / common }
}

// These two are approximate, and meant for drawing and display.
pub fn ExactPoint.x(self) -> F64 { F64(@x_numerator) / F64(@denominator) }
pub fn ExactPoint.y(self) -> F64 { F64(@y_numerator) / F64(@denominator) }

// Returns the nearest grid point. A half goes to the even side.
pub fn ExactPoint.rounded(self) -> Point {
  Point(nearest(@x_numerator, @denominator), nearest(@y_numerator, @denominator))
}

// Returns none if the point isn't on the grid.
pub fn ExactPoint.to_point(self) -> Point? {
  if @denominator == 1 { Point(i32(@x_numerator), i32(@y_numerator)) } else { none }
}

// The same order as Point's: from left to right, and then from bottom to top.
pub fn is_before(a: ExactPoint, b: ExactPoint) -> Bool {
  claim result
    == ((a.x_numerator * b.denominator, a.y_numerator * b.denominator)
      < (b.x_numerator * a.denominator, b.y_numerator * a.denominator))

  by_x = compare_products(a.x_numerator, b.denominator, b.x_numerator, a.denominator)
  if by_x != 0 { return by_x < 0 }
  compare_products(a.y_numerator, b.denominator, b.y_numerator, a.denominator) < 0
}

// Returns a positive number if the point is above a segment, a negative one if it's below, and 0 if
// it's on it. The point has to be between `left` and `right` in the order of `is_before`.
pub fn side_of(point: ExactPoint, left: Point, right: Point) -> i128 {
  spec height = (right.x - left.x) * (point.y_numerator - point.denominator * left.y)
    - (right.y - left.y) * (point.x_numerator - point.denominator * left.x)
  claim if left.x < right.x {
    (result > 0) == (height > 0) and (result < 0) == (height < 0)
  }

  if point.to_point() is some(on_grid) { return turn(left, right, on_grid) }
  if left.x == right.x { return 0 }

  x = point.x_numerator - point.denominator * left.x
  y = point.y_numerator - point.denominator * left.y
  compare_products(y, i128(right.x) - left.x, x, i128(right.y) - left.y)
}

// Returns the sign of a * a_factor - b * b_factor. Those products may not fit in an i128.
fn compare_products(a: i128, a_factor: i128, b: i128, b_factor: i128) -> i128 {
  claim (result > 0) == (a * a_factor > b * b_factor)
  claim (result < 0) == (a * a_factor < b * b_factor)

  (a_high, a_low) = wide_product(a, a_factor)
  (b_high, b_low) = wide_product(b, b_factor)
  if a_high != b_high { (a_high - b_high).sign() } else { (a_low - b_low).sign() }
}

// A numerator has at most 99 bits and a denominator 67, so either half of the one times the other
// fits in an i128.
const low_bits = 48
const base: i128 = 1 << low_bits

// Returns the product's high and low parts.
fn wide_product(numerator: i128, factor: i128) -> (i128, i128) {
  claim result.0 * base + result.1 == numerator * factor and 0 <= result.1 < base

  low = (numerator & (base - 1)) * factor
  ((numerator >> low_bits) * factor + (low >> low_bits), low & (base - 1))
}

fn nearest(numerator: i128, denominator: i128) -> i32 {
  i32(numerator.div_round(denominator, :half_even) else panic("a denominator is positive"))
}

fn fraction_text(numerator: i128, denominator: i128) -> Text {
  common = gcd(numerator.abs(), denominator)
  if common == denominator { return "{numerator / common}" }
  "{numerator / common}/{denominator / common}"
}

fn gcd(a: i128, b: i128) -> i128 {
  require a >= 0 and b > 0
  decreases b
  claim 0 < result <= b and a % result == 0 and b % result == 0

  rest = a % b

  // allow(deep-input): b at least halves in every two calls.
  if rest == 0 { b } else { gcd(b, rest) }
}

proof fn canceling_keeps_ratio(a: Int, b: Int, common: Int) {
  require common > 0 and a % common == 0 and b % common == 0
  claim (a / common) * b == a * (b / common)
}
