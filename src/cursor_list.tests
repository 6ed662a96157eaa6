type Few = Int where 0 <= it <= 5
data Splice { key: Few, removals: Few, insertions: Few }

test "a CursorList agrees with a plain sorted list" (splices: List<Splice>) {
  var list = CursorList<Int>.new(each(2, 5)), model = List<Int>()
  for splice in splices {
    list.seek(item => item < splice.key)
    var cursor = model.count(item => item < splice.key)
    for _ in 0..splice.removals {
      expected: Int? = if model.get(cursor) == splice.key { model.remove(cursor) } else { none }
      expect list.remove_next_if(item => item == splice.key) == expected
    }

    for _ in 0..splice.insertions {
      list.insert(splice.key)
      model.insert(cursor, splice.key)
      cursor += 1
    }

    expect list.previous() == model.get(cursor - 1) and list.next() == model.get(cursor)
    expect list.blocks.flat_map(block => block) == model
  }
}
