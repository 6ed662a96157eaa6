// Short ways to write rings in tests.
import polygons { Point }

// Reads rings such as "0,0 4,0 0,4 | 1,1 2,1 1,2".
pub fn drawn(text: Str) -> List<List<Point>> {
  text.split('|').map(ring => ring.words().map(corner => {
    (x, y) = corner.cut(',')
    Point(coordinate(x), coordinate(y else ""))
  }))
}

fn coordinate(text: Str) -> i32 { i32(text.to_int() else panic("a drawing has a bad number")) }

// Returns no faults if the rings are accepted.
pub fn faults_of(rings: [List<Point>]) -> List<polygons.Fault> {
  _ = polygons.assemble(rings) catch invalid { return invalid.faults }
  []
}
