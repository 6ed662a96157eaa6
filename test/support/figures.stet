// The points and rings that the scripts build their scenes from.
import polygons { Point }

pub type Scene = List<List<Point>>

pub fn at(x: Int, y: Int) -> Point { Point(i32(x), i32(y)) }

pub fn rectangle(left: Int, bottom: Int, right: Int, top: Int) -> List<Point> {
  [at(left, bottom), at(right, bottom), at(right, top), at(left, top)]
}

pub fn square(left: Int, bottom: Int, side: Int) -> List<Point> {
  rectangle(left, bottom, left + side, bottom + side)
}

// Rectangles that stand on the x axis, each around those before it.
pub fn arches(count: Size) -> Scene {
  List.filled_by(count, i => rectangle(-i - 1, 0, i + 1, i + 1))
}

// Thin triangles that all touch at the origin.
pub fn fan(count: Size, length: Int) -> Scene {
  List.filled_by(count, i => [at(0, 0), at(length, 2 * i), at(length, 2 * i + 1)])
}
