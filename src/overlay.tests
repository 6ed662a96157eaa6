import ./edge { edges_of }

fn winding_of(edge: Edge) -> Int {
  if edge.is_rightward() { 1 } else { -1 }
}

test "a spike cancels itself, and the rest of its line is left" {
  overlay = Overlay(edges_of(0, [Point(0, 0), Point(6, 0), Point(4, 0), Point(4, 4)]), Segment.of)
  expect overlay.stretches.map(stretch => "{stretch.left}-{stretch.right}")
    == ["(0, 0)-(4, 0)", "(4, 0)-(6, 0)", "(4, 0)-(4, 4)", "(0, 0)-(4, 4)"]
  expect overlay.totals(winding_of) == [1, 0, 1, -1]
  expect overlay.firsts(edge => some(edge.index)) == [0, 0, 2, 3]
}

type Small = i32 where 0 <= it <= 3

fn Edge.contains(self, stretch: Segment) -> Bool { @has(stretch.left) and @has(stretch.right) }

// Some edges add nothing, and some are passed over.
fn amount_of(edge: Edge) -> Int {
  if edge.index % 4 == 1 { 0 } else { winding_of(edge) }
}

fn picked(edge: Edge) -> Edge? {
  if edge.index % 3 == 0 { none } else { edge }
}

test "each stretch has the total and the first of the items along it" (
  points: List<(Small, Small)>,
) {
  edges = edges_of(0, points.map(((x, y)) => Point(x, y)))
  overlay = Overlay(edges, Segment.of)
  (totals, firsts) = (overlay.totals(amount_of), overlay.firsts(picked))
  expect totals.size == overlay.stretches.size == firsts.size
  for i, stretch in overlay.stretches {
    along = edges.filter(edge => edge.contains(stretch))
    expect not along.is_empty() and stretch.left < stretch.right
    expect totals[i] == along.sum(amount_of)
    expect firsts[i] == along.filter_map(picked).first()
  }

  // The stretches within an edge run from one of its ends to the other, with no gap or overlap.
  for edge in edges {
    parts = overlay.stretches.filter(stretch => edge.contains(stretch))
    expect parts.map(part => part.left) + [edge.right()]
      == [edge.left()] + parts.map(part => part.right)
  }
}
