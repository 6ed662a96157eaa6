// Assembles a park from untidy rings and draws it, and then shows why a tangled fence is refused.
import polygons { Location, Point, Shape }

fn ring(corners: [(i32, i32)]) -> List<Point> { corners.map(((x, y)) => Point(x, y)) }

fn main() {
  // These come in no particular order or direction, and some corners are repeated.
  island = ring([(14, 4), (20, 4), (20, 4), (20, 6), (14, 6)])
  park = ring([(0, 0), (0, 6), (4, 10), (32, 10), (32, 0), (0, 0)])
  pond = ring([(9, 2), (25, 2), (28, 5), (25, 8), (9, 8), (6, 5)])
  report("The park", [island, park, pond])

  fence = ring([(0, 0), (5, 3), (5, 0), (0, 3)])
  shed = ring([(5, 1), (8, 1), (8, 2), (5, 2)])
  report("The yard", [fence, shed])
}

fn report(name: Str, rings: [List<Point>]) {
  shape = polygons.assemble(rings, max_faults: 100) catch invalid {
    Console.print("{name} is refused:")
    for fault in invalid.faults { Console.print("  {fault}") }
    if invalid.has_more { Console.print("  and more") }
    return
  }

  Console.print("{name} has an area of {shape.area()}:")
  for polygon in shape.polygons {
    kind = if polygon.island_in is none { "a shell" } else { "an island" }
    Console.print(
      "  ring {polygon.shell.source} is {kind}, centered near {polygon.centroid().rounded()}"
    )
    for hole in polygon.holes { Console.print("    ring {hole.source} is a hole in it") }
  }

  draw(shape, 32, 10)
}

fn draw(shape: Shape, right: i32, top: i32) {
  for y in reverse 0..=top {
    var row = ""
    for x in 0..=right { row.add(symbol(shape.locate(Point(x, y)))) }
    Console.print(row.trim_end())
  }
}

table symbol(location: Location) -> Str {
  :inside  => "."
  :border  => "#"
  :outside => " "
}
