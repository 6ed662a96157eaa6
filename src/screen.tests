test "least_rotation finds the least of all rotations" (first: Bool, rest: List<Bool>) {
  corners = ([first] + rest).map(bit => Point(0, if bit { 1 } else { 0 }))
  rotations = List.filled_by(corners.size, start => corners[start..] + corners[..start])
  expect least_rotation(corners) == rotations.sorted()[0]
}
