import polygons { Invalid }
import ./drawing { drawn }
import ./refusals { faults_of }

fn faults_in(text: Str) -> List<Text> { faults_of(drawn(text)).map(fault => fault.text()) }

test "a bow tie's fault names its edges as the caller numbered them" {
  expect faults_in("0,0 0,0 3,3 3,0 3,0 0,3 0,0")
    == ["ring 0 edge 1 (0, 0)-(3, 3) crosses ring 0 edge 4 (3, 0)-(0, 3) at (3/2, 3/2)"]
}

test "every crossing is listed" {
  expect faults_in("0,0 4,0 4,4 0,4 | 2,2 6,2 6,6 2,6") == [
    "ring 0 edge 2 (4, 4)-(0, 4) crosses ring 1 edge 3 (2, 6)-(2, 2) at (2, 4)",
    "ring 0 edge 1 (4, 0)-(4, 4) crosses ring 1 edge 0 (2, 2)-(6, 2) at (4, 2)",
  ]

  expect faults_in("0,10 6,-8 -10,3 10,3 -6,-8").size == 5
}

test "a ring needs three corners" {
  expect faults_in("| 1,1 1,1 1,1 | 0,0 2,2 2,2 0,0") == [
    "ring 0 has fewer than 3 corners: []",
    "ring 1 has fewer than 3 corners: [(1, 1)]",
    "ring 2 has fewer than 3 corners: [(0, 0), (2, 2)]",
  ]
}

test "only an empty ring's fault has no place" {
  expect faults_of(drawn("| 1,1 | 3,2 0,0")).map(fault => fault.at()?.text() else "none")
    == ["none", "(1, 1)", "(3, 2)"]
}

test "a spike, a flat ring and a shared wall are overlaps" {
  expect faults_in("0,0 6,0 4,0 4,4")
    == ["ring 0 edge 0 (0, 0)-(6, 0) overlaps ring 0 edge 1 (6, 0)-(4, 0) from (4, 0) to (6, 0)"]

  expect faults_in("0,0 1,1 2,2") == [
    "ring 0 edge 0 (0, 0)-(1, 1) overlaps ring 0 edge 2 (2, 2)-(0, 0) from (0, 0) to (1, 1)",
    "ring 0 edge 1 (1, 1)-(2, 2) overlaps ring 0 edge 2 (2, 2)-(0, 0) from (1, 1) to (2, 2)",
  ]

  expect faults_in("0,0 2,0 2,4 | 2,1 2,9 5,5")
    == ["ring 0 edge 1 (2, 0)-(2, 4) overlaps ring 1 edge 0 (2, 1)-(2, 9) from (2, 1) to (2, 4)"]
}

test "a stack of edges gives one overlap for each but the first, and not one for each pair" {
  // Each triangle stands on the same stretch, and is inside the next.
  stack = List.filled_by(20, i => "0,0 2,0 1,{i + 1}").join(" | ")
  faults = faults_of(drawn(stack))
  expect faults.size == 19 and faults.all(fault => fault is :overlap(_))
}

test "a figure of eight that crosses at one of its corners is refused" {
  expect faults_in("0,0 2,2 2,2 4,4 4,0 2,2 0,4") == [
    "the outline crosses at the corner (2, 2), on ring 0 edge 2 (2, 2)-(4, 4) and ring 0 edge 5 (2, 2)-(0, 4)",
  ]
}

test "a ring that leaves another through its own corners is refused" {
  faults = faults_of(drawn("0,0 4,0 4,4 0,4 | 2,2 4,1 6,2 4,3"))
  expect faults.all(fault => fault is :corner_crossing(_))
  expect faults.filter_map(fault => fault.at()?.text()) == ["(4, 1)", "(4, 3)"]
}

test "a ring may not touch itself" {
  expect faults_in("0,0 4,0 4,4 2,0 0,4")
    == ["ring 0 edge 0 (0, 0)-(4, 0) touches ring 0 edge 3 (2, 0)-(0, 4) at (2, 0)"]
}

test "different rings may touch at points" {
  other = each("4,4 6,4 4,6", "4,2 6,1 6,3", "0,0 2,1 1,2", "2,0 4,2 2,4 0,2")
  expect faults_in("0,0 4,0 4,4 0,4 | {other}") == []
}

test "a ring that's given twice is one fault" {
  expect faults_in("0,0 4,0 4,4 0,4 | 4,4 4,0 4,0 0,0 0,4 4,4")
    == ["ring 1 at (4, 4) repeats ring 0"]
}

test "max_faults cuts the list short, and says so" {
  star = drawn("0,10 6,-8 -10,3 10,3 -6,-8 | 0,0 | 1,1")
  limit = each(1, 2, 3, 6, 7, 8, Int.max_value())
  expect polygons.assemble(star, limit) fails Invalid { .. }
  _ = polygons.assemble(star, limit) catch invalid {
    expect invalid.faults == faults_of(star).first_items(limit)
    expect invalid.has_more == (limit < 7)
  }
}

test "a refusal's message gives the first fault" {
  faults = faults_of(drawn("1,1"))
  first = "starting with: ring 0 has fewer than 3 corners: [(1, 1)]"
  expect Invalid { faults, has_more: false }.text() == "the rings have 1 fault, {first}"
  expect Invalid { faults, has_more: true }.text()
    == "the rings have more than 1 fault (max_faults), {first}"
}
