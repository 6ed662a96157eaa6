// On random faulty scenes, every fault is real, and no crossing or overlap goes unreported.
import big { Integer }
import polygons { Edge, ExactPoint, Fault, Point }
import ./model
import ./refusals { faults_of }
import ./scenes { faulty_scenes }

fn edges_in(scene: [List<Point>]) -> List<Edge> {
  var edges = List<Edge>()
  for ring, points in scene {
    for index, from in points {
      edges.push(Edge { ring, index, from, to: points[(index + 1) % points.size] })
    }
  }

  edges.filter(edge => edge.from != edge.to)
}

fn is_in_line(edge: Edge, point: ExactPoint) -> Bool {
  (run, rise) = (Int(edge.to.x) - edge.from.x, Int(edge.to.y) - edge.from.y)
  x = point.x_numerator - point.denominator * edge.from.x
  y = point.y_numerator - point.denominator * edge.from.y
  Integer.from_i128(x).mul_int(rise) == Integer.from_i128(y).mul_int(run)
}

// Returns the corner that a ring came from, before it left `at` along `edge`.
fn came_from(edges: [Edge], edge: Edge, at: Point) -> Point {
  if edge.from != at { return edge.from }

  ring = edges.filter(other => other.ring == edge.ring)
  position = ring.find(edge) else panic("the edge is one of the input's")
  ring[(position + ring.size - 1) % ring.size].from
}

fn undirected(edges: [Edge], ring: Size) -> List<List<Point>> {
  edges.filter(edge => edge.ring == ring).map(edge => [edge.from, edge.to].sorted()).sorted()
}

fn expect_from_input(edges: [Edge], first: Edge, second: Edge) {
  expect edges.find(first) is some(i) and edges.find(second) is some(j) and i < j
}

pub fn expect_real_faults(scene: [List<Point>], faults: [Fault]) {
  edges = edges_in(scene)
  for fault in faults {
    match fault {
      :too_few_corners(short) => {
        expect Set.of(scene[short.ring]).size < 3
        expect fault.at() == ExactPoint.of(scene[short.ring][0])
      }
      :duplicate_ring(twin) => {
        expect twin.original < twin.ring
        expect undirected(edges, twin.ring) == undirected(edges, twin.original)
        expect fault.at() == ExactPoint.of(scene[twin.ring][0])
      }
      :crossing(polygons.Crossing { first, second, at }) => {
        expect_from_input(edges, first, second)
        expect model.segments_cross(first.from, first.to, second.from, second.to)
        expect is_in_line(first, at) and is_in_line(second, at) and fault.at() == at
        expect model.is_in_lowest_terms(at)
      }
      :corner_crossing(contact) | :self_touch(contact) => {
        (first, second, at) = (contact.first, contact.second, contact.at)
        expect_from_input(edges, first, second)
        expect first.to != at and second.to != at and fault.at() == ExactPoint.of(at)

        start = came_from(edges, first, at)
        before = model.side_of_path(start, at, first.to, came_from(edges, second, at))
        after = model.side_of_path(start, at, first.to, second.to)
        if fault is :self_touch(_) {
          expect before * after == 1 and first.ring == second.ring
        } else {
          expect before * after == -1
        }
      }
      :overlap(polygons.Overlap { first, second, from, to }) => {
        expect_from_input(edges, first, second)
        expect model.segments_overlap(first.from, first.to, second.from, second.to)
        expect fault.at() == ExactPoint.of(from)

        // The shared stretch is between the middle two of the four ends.
        expect [first.from, first.to, second.from, second.to].sorted()[1..3] == [from, to]
      }
      :tangle(_) => panic("assembling lists no tangles")
    }
  }
}

test "every fault is real" (seed: Int) {
  for scene in faulty_scenes(seed) { expect_real_faults(scene, faults_of(scene)) }
}

fn is_set_aside(ring: Size, faults: [Fault]) -> Bool {
  faults.any(fault => fault is :too_few_corners(short) and short.ring == ring)
    or faults.any(fault => fault is :duplicate_ring(twin) and twin.ring == ring)
}

pub fn expect_crossings_and_overlaps(scene: [List<Point>], faults: [Fault]) {
  edges = edges_in(scene).filter(edge => not is_set_aside(edge.ring, faults))
  for a in edges {
    (bottom, top) = (min(a.from.y, a.to.y), max(a.from.y, a.to.y))
    for b in edges {
      // This only saves time on tall scenes.
      if max(b.from.y, b.to.y) < bottom or min(b.from.y, b.to.y) > top { continue }

      if model.segments_cross(a.from, a.to, b.from, b.to) {
        marks = faults.count(fault => {
          fault is :crossing(found) and is_in_line(a, found.at) and is_in_line(b, found.at)
        })

        expect marks == 1
      }

      if a != b and model.segments_overlap(a.from, a.to, b.from, b.to) {
        expect faults.any(fault => fault is :overlap(found) and [found.first, found.second].has(a))

        // Not every pair is listed, but the stretch that they share is within one that is.
        ends = [a.from, a.to, b.from, b.to].sorted()[1..3]
        expect faults.any(fault => {
          fault is :overlap(found)
            and ends.all(end => found.first.has(end) and found.second.has(end))
        })
      }
    }
  }
}

test "every crossing is marked once, and every overlapping edge and stretch is named" (seed: Int) {
  for scene in faulty_scenes(seed) { expect_crossings_and_overlaps(scene, faults_of(scene)) }
}

test "no fault is listed twice" (seed: Int) {
  for scene in faulty_scenes(seed) {
    texts = faults_of(scene).map(fault => fault.text())
    expect Set.of(texts).size == texts.size
  }
}
