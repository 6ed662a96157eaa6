import /tests/drawing { drawn }
import ./edge { edges_of }

// Returns each ring from its least corner, after its source.
fn traced(text: Str) -> List<Text> {
  var pieces = List<Piece>()
  for source, points in drawn(text) {
    for Edge { from, to, .. } in edges_of(source, points) {
      pieces.push(Piece { from, to, source })
    }
  }

  trace_rings(pieces).map(Traced.text).sorted()
}

fn Traced.text(self) -> Text {
  start = @corners.find_min_by(corner => corner) else panic("a ring has corners")
  corners = @corners[start..] + @corners[..start]
  "{@source}: {corners.map(corner => "{corner.x},{corner.y}").join(" ")}"
}

test "rings that touch keep their own corners, and gain none" {
  expect traced("0,0 2,0 4,0 4,4 0,4 | 4,2 2,1 2,3 | 2,4 3,6 1,6")
    == ["0: 0,0 2,0 4,0 4,4 0,4", "1: 2,1 2,3 4,2", "2: 1,6 2,4 3,6"]
}

test "a ring that touches itself becomes a shell and a hole, or two shells" {
  expect traced("0,0 5,0 3,4 7,4 5,0 10,0 10,10 0,10")
    == ["0: 0,0 5,0 10,0 10,10 0,10", "0: 3,4 7,4 5,0"]

  expect traced("0,0 4,0 4,4 2,0 0,4") == ["0: 0,0 2,0 0,4", "0: 2,0 4,0 4,4"]
}

test "a hole that touches its shell twice cuts it in two" {
  expect traced("0,0 4,0 4,4 0,4 | 0,2 2,3 4,2 2,1")
    == ["0: 0,0 4,0 4,2 2,1 0,2", "0: 0,2 2,3 4,2 4,4 0,4"]
}
