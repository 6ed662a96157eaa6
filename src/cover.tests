import /tests/drawing { drawn }

fn covers_in(rings: [List<Point>]) -> List<Cover> {
  List.filled_by(rings.size, ring => cover_of(ring, rings)).filter_map(cover => cover)
}

fn twice_area_covered(text: Str) -> i128 { cover_of(0, drawn(text))?.twice_area else 0 }

test twice_area_covered {
  ""                            => 0
  "0,0 1,1 2,2"                 => 0
  "0,0 4,0 0,4 0,0 0,4 4,0"     => 0
  "0,0 0,4 4,0 9,0"             => 16
  "0,0 4,0 0,4 0,0 4,0 0,4"     => 16
  "0,0 4,0 9,0 5,4 5,0 4,0 0,4" => 32
}

test "covers are the same however their rings were drawn" {
  other = each("0,4 4,0 2,0 0,0", "0,0 4,0 0,4 0,0 4,0 0,4", "0,0 4,0 9,9 4,0 2,2 0,4")
  covers = covers_in(drawn("0,0 4,0 0,4 | {other} | 0,0 4,0 0,5"))
  expect covers[0].outline() == covers[1].outline()
  expect covers[0].outline() != covers[2].outline()
}

fn tangle_in(text: Str) -> Text? {
  rings = drawn(text)
  _ = depths_among(covers_in(rings), rings) catch tangle {
    return "{tangle.first} and {tangle.second else tangle.first} at {tangle.at}"
  }

  none
}

test "a ring that winds around two parts differently is tangled with itself" {
  // Two triangles at the ends of a bridge, in opposite directions.
  expect tangle_in("0,0 4,0 9,0 5,4 5,0 4,0 0,4") is none
  expect tangle_in("0,0 4,0 5,0 5,4 9,0 4,0 0,4") == "0 and 0 at (5, 0)"

  // The same, with two laps of the second.
  expect tangle_in("0,0 4,0 9,0 5,4 5,0 9,0 5,4 5,0 4,0 0,4") == "0 and 0 at (5, 0)"
}

test "rings that share a stretch are only tangled if they overlap in part" {
  expect tangle_in("0,0 4,0 4,4 0,4 | 4,0 8,0 8,4 4,4 | 0,0 2,0 2,4 0,4") is none
  expect tangle_in("0,0 4,0 4,4 0,4 | 2,0 6,0 6,4 2,4") == "0 and 1 at (4, 0)"
}

test "rings that only meet on a cut are marked there" {
  // The box covers the keyhole's hole, and crosses its cut at a corner.
  keyhole = "0,0 10,0 10,10 0,10 0,5 2,5 3,5 3,7 7,7 7,3 3,3 3,5 2,5 0,5"
  expect tangle_in("{keyhole} | 2,2 8,2 8,8 2,8") == "0 and 1 at (2, 5)"
}
