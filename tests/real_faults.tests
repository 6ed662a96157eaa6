// On random faulty scenes, every fault is real, and no crossing or overlap goes unreported.
import big { Integer }
import polygons { Edge, ExactPoint, Fault, Point }
import ./drawing { faults_of }
import ./model
import ./scenes { messy_scene }

fn edges_in(scene: [List<Point>]) -> List<Edge> {
  var edges = List<Edge>()
  for ring, points in scene {
    for index, from in points {
      edges.push(Edge { ring, index, from, to: points[(index + 1) % points.size] })
    }
  }

  edges.filter(edge => edge.from != edge.to)
}

fn is_in_line(edge: Edge, point: ExactPoint) -> Bool {
  (run, rise) = (Int(edge.to.x) - edge.from.x, Int(edge.to.y) - edge.from.y)
  x = point.x_numerator - point.denominator * edge.from.x
  y = point.y_numerator - point.denominator * edge.from.y
  Integer.from_i128(x).mul_int(rise) == Integer.from_i128(y).mul_int(run)
}

// Returns the corner that a ring came from, before it left `at` along `edge`.
fn came_from(edges: [Edge], edge: Edge, at: Point) -> Point {
  if edge.from != at { return edge.from }

  ring = edges.filter(other => other.ring == edge.ring)
  position = ring.find(edge) else panic("the edge is one of the input's")
  ring[(position + ring.size - 1) % ring.size].from
}

fn undirected(edges: [Edge], ring: Size) -> List<List<Point>> {
  edges.filter(edge => edge.ring == ring).map(edge => [edge.from, edge.to].sorted()).sorted()
}

fn expect_from_input(edges: [Edge], first: Edge, second: Edge) {
  expect edges.find(first) is some(i) and edges.find(second) is some(j) and i < j
}

test "every fault is real" (seed: Int) {
  scene = messy_scene(seed)
  edges = edges_in(scene)
  for fault in faults_of(scene) {
    match fault {
      :too_few_corners(short) => {
        expect Set.of(scene[short.ring]).size < 3
        expect fault.at() == ExactPoint.of(scene[short.ring][0])
      }
      :duplicate_ring(twin) => {
        expect twin.original < twin.ring
        expect undirected(edges, twin.ring) == undirected(edges, twin.original)
        expect fault.at() == ExactPoint.of(scene[twin.ring][0])
      }
      :crossing(polygons.Crossing { first, second, at }) => {
        expect_from_input(edges, first, second)
        expect model.segments_cross(first.from, first.to, second.from, second.to)
        expect is_in_line(first, at) and is_in_line(second, at) and fault.at() == at
      }
      :corner_crossing(contact) | :self_touch(contact) => {
        (first, second, at) = (contact.first, contact.second, contact.at)
        expect_from_input(edges, first, second)
        expect first.to != at and second.to != at and fault.at() == ExactPoint.of(at)

        start = came_from(edges, first, at)
        before = model.side_of_path(start, at, first.to, came_from(edges, second, at))
        after = model.side_of_path(start, at, first.to, second.to)
        if fault is :self_touch(_) {
          expect before * after == 1 and first.ring == second.ring
        } else {
          expect before * after == -1
        }
      }
      :overlap(polygons.Overlap { first, second, from, .. }) => {
        expect_from_input(edges, first, second)
        expect model.segments_overlap(first.from, first.to, second.from, second.to)
        expect fault.at() == ExactPoint.of(from)
      }
    }
  }
}

fn is_set_aside(ring: Size, faults: [Fault]) -> Bool {
  faults.any(fault => fault is :too_few_corners(short) and short.ring == ring)
    or faults.any(fault => fault is :duplicate_ring(twin) and twin.ring == ring)
}

test "every crossing is marked once, and every overlapping edge is named" (seed: Int) {
  scene = messy_scene(seed)
  faults = faults_of(scene)
  edges = edges_in(scene).filter(edge => not is_set_aside(edge.ring, faults))
  for a in edges {
    for b in edges {
      if model.segments_cross(a.from, a.to, b.from, b.to) {
        marks = faults.count(fault => {
          fault is :crossing(found) and is_in_line(a, found.at) and is_in_line(b, found.at)
        })

        expect marks == 1
      }

      if a != b and model.segments_overlap(a.from, a.to, b.from, b.to) {
        expect faults.any(fault => fault is :overlap(found) and [found.first, found.second].has(a))
      }
    }
  }
}
