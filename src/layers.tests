import ./edge { edges_of }

type Small = i32 where 0 <= it <= 7

// A box of height 1 on the x axis. Where two overlap, both their floors and their tops are stacked.
data Span { left: i32, right: i32 }

fn Span.sides(self) -> List<Side> {
  corners = [Point(@left, 0), Point(@right, 0), Point(@right, 1), Point(@left, 1)]
  edges_of(0, corners).map(edge => {
    Side { left: edge.left(), right: edge.right(), is_floor: edge.is_rightward() }
  })
}

fn Span.holds(self, other: Span) -> Bool { @left <= other.left and other.right <= @right }

fn Span.clashes_with(self, other: Span) -> Bool {
  @left < other.right and other.left < @right and not @holds(other) and not other.holds(self)
}

test "boxes in a row clash exactly when two of them overlap in part" (spans: List<(Small, Small)>) {
  var boxes = List<Span>()
  for (left, right) in spans {
    if left < right { boxes.push_unique(Span { left, right }) }
  }

  boxes.sort_by(box => box.left - box.right)
  depths = depths_of(boxes.map(box => box.sides())) catch clash {
    expect boxes[clash.first].clashes_with(boxes[clash.second])
    return
  }

  expect not boxes.any(a => boxes.any(b => a.clashes_with(b)))
  expect depths == boxes.map(box => boxes.count(other => other.holds(box)) - 1)
}

test "a region whose sides don't pair up clashes with itself" {
  (wide, narrow) = (Span { left: 0, right: 9 }.sides(), Span { left: 20, right: 22 }.sides())
  backward = narrow.map(side => Side { ..side, is_floor: not side.is_floor })
  expect depths_of([wide + narrow]) == [0]
  expect depths_of([wide + backward]) fails Clash { first: 0, second: 0, .. }
  expect depths_of([backward]) fails Clash { first: 0, second: 0, .. }
}
