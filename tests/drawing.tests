// Short ways to write rings in tests, and to read them back from a shape.
import polygons { Point, Ring, Shape }

// Reads rings such as "0,0 4,0 0,4 | 1,1 2,1 1,2".
pub fn drawn(text: Str) -> List<List<Point>> {
  text.split('|').map(ring => ring.words().map(corner => {
    (x, y) = corner.cut(',')
    Point(coordinate(x), coordinate(y else ""))
  }))
}

fn coordinate(text: Str) -> i32 { i32(text.to_int() else panic("a drawing has a bad number")) }

pub fn box(left: Int, bottom: Int, right: Int, top: Int) -> Text {
  "{left},{bottom} {right},{bottom} {right},{top} {left},{top}"
}

pub fn shape_of(text: Str) -> Shape { polygons.assemble(drawn(text)) }

// Lists each polygon's shell, and then its holes.
pub fn rings_of(shape: Shape) -> List<Ring> {
  shape.polygons.flat_map(polygon => [polygon.shell] + polygon.holes)
}

fn ring_text(ring: Ring) -> Text {
  "{ring.source}: {ring.corners.map(corner => "{corner.x},{corner.y}").join(" ")}"
}

// Lists each polygon's shell and then its holes, each after its source.
pub fn layout_of(shape: Shape) -> List<Text> {
  shape.polygons.map(polygon => ([polygon.shell] + polygon.holes).map(ring_text).join(" | "))
}
