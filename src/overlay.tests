import ./edge { edges_of }

fn describe(stroke: Stroke) -> Text {
  "{stroke.left}-{stroke.right} weighs {stroke.weight} on edge {stroke.edge?.index else -1}"
}

test "a spike cancels itself, and the rest of its line is left" {
  ring = [Point(0, 0), Point(6, 0), Point(4, 0), Point(4, 4)]
  expect overlay(edges_of(0, ring).map(Stroke.of)).map(describe) == [
    "(0, 0)-(4, 0) weighs 1 on edge 0",
    "(4, 0)-(6, 0) weighs 0 on edge 0",
    "(4, 0)-(4, 4) weighs 1 on edge 2",
    "(0, 0)-(4, 4) weighs -1 on edge 3",
  ]
}

type Small = i32 where 0 <= it <= 3

fn Stroke.contains(self, other: Stroke) -> Bool {
  other.left.is_on_segment(@left, @right) and other.right.is_on_segment(@left, @right)
}

test "each stretch adds up the strokes along it" (points: List<(Small, Small)>) {
  strokes = edges_of(0, points.map(((x, y)) => Point(x, y))).map(edge => {
    stroke = Stroke.of(edge)
    Stroke {
      ..stroke,
      weight: if edge.index % 4 == 1 { 0 } else { stroke.weight },
      edge: if edge.index % 3 == 0 { none } else { stroke.edge },
    }
  })

  stretches = overlay(strokes)
  for stretch in stretches {
    along = strokes.filter(stroke => stroke.contains(stretch))
    expect not along.is_empty() and stretch.left < stretch.right
    expect stretch.weight == along.sum(stroke => stroke.weight)
    counted = along.filter(stroke => stretch.weight == 0 or stroke.weight != 0)
    expect stretch.edge == counted.filter_map(stroke => stroke.edge).first()
  }

  // The stretches within a stroke run from one of its ends to the other, with no gap or overlap.
  for stroke in strokes {
    parts = stretches.filter(stretch => stroke.contains(stretch))
    expect parts.map(part => part.left) + [stroke.right]
      == [stroke.left] + parts.map(part => part.right)
  }
}
