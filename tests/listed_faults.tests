// On random faulty scenes, the faults that NOTES.md asks for are listed, and in its order.
import big { Integer }
import polygons { DuplicateRing, ExactPoint, Fault, Point, ShortRing }
import ./model { PointFault }
import ./refusals { assembly_refusal, faults_of }
import ./scenes { faulty_scenes, tangled_scene }

fn whole_ring_fault(scene: [List<Point>], ring: Size) -> Fault? {
  corners = model.corners_of(scene[ring])
  if corners.size < 3 { return :too_few_corners(ShortRing { ring, corners }) }

  original = try scene[..ring].find_where(other => model.is_same_ring(other, corners))
  :duplicate_ring(DuplicateRing { ring, original, at: corners[0] })
}

fn point_fault(fault: Fault) -> PointFault? {
  match fault {
    :crossing(_) => :crossing
    :corner_crossing(_) => :corner_crossing
    :self_touch(_) => :self_touch
    :overlap(_) | :too_few_corners(_) | :duplicate_ring(_) | :tangle(_) => none
  }
}

fn place_of(fault: Fault) -> ExactPoint { fault.at() else panic("only an empty ring has no place") }

// Returns the sign of a - b, by x and then by y.
fn compare(a: ExactPoint, b: ExactPoint) -> Int {
  for (ours, theirs) in [(a.x_numerator, b.x_numerator), (a.y_numerator, b.y_numerator)] {
    order = product(ours, b.denominator).compare(product(theirs, a.denominator))
    if order != 0 { return order }
  }

  0
}

fn product(a: i128, b: i128) -> Integer { Integer.from_i128(a).mul(Integer.from_i128(b)) }

pub fn expect_faults_in_order(scene: [List<Point>], faults: [Fault]) {
  of_rings = List.filled_by(scene.size, ring => whole_ring_fault(scene, ring)).filter_map(f => f)
  expect faults.first_items(of_rings.size) == of_rings

  rest = faults[of_rings.size..]
  expect not rest.any(fault => fault is :too_few_corners(_) | :duplicate_ring(_))
  for i in 1..rest.size {
    order = compare(place_of(rest[i - 1]), place_of(rest[i]))
    expect order < 0 or (order == 0 and rest[i - 1] is :overlap(_))
  }
}

pub fn expect_each_corners_fault(scene: [List<Point>], faults: [Fault]) {
  var rings = List<List<Point>>()
  for ring, points in scene {
    if whole_ring_fault(scene, ring) is none { rings.push(model.corners_of(points)) }
  }

  by_place = faults.group_by(fault => fault.at()?.to_point())
  for corner in Set.of(rings.flatten()) {
    listed = if by_place.get(corner) is some(here) { here.filter_map(point_fault) } else { [] }
    expect listed.size <= 1 and listed.first() == model.fault_at(rings, corner)
  }
}

test "faults of whole rings come first, and the rest from left to right" (seed: Int) {
  for scene in faulty_scenes(seed) { expect_faults_in_order(scene, faults_of(scene)) }
}

test "each corner gets its fault, whatever else is wrong" (seed: Int) {
  for scene in faulty_scenes(seed) { expect_each_corners_fault(scene, faults_of(scene)) }
}

// Without this, a change to the scenes could leave the tests above with little to find.
test "tangled scenes often have each kind of fault, among others" {
  lists = List.filled_by(200, seed => faults_of(tangled_scene(seed))).filter(list => list.size > 2)
  kind = each(PointFault.all)
  expect lists.count(list => list.any(fault => point_fault(fault) == kind)) >= 20
}

test "max_faults keeps the first faults, and has_more says whether there are others" (seed: Int) {
  for scene in faulty_scenes(seed) {
    faults = faults_of(scene)
    expect assembly_refusal(scene, none)?.has_more != true
    for limit in 1..=faults.size + 1 {
      expect (assembly_refusal(scene, limit) is none) == faults.is_empty()
      if assembly_refusal(scene, limit) is some(invalid) {
        expect invalid.faults == faults.first_items(limit)
        expect invalid.has_more == (limit < faults.size)
      }
    }
  }
}
