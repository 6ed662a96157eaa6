// A list that's searched by bisection, and edited at a cursor.
//
// The sweep can't use a sorted map, since the order of its edges depends on where it has got to.
// The items are kept in short blocks, so that an edit doesn't move all those after it.

pub type CursorList<T: Plain> {
  blocks: List<List<T>>,  // Only the first can be empty.
  max_block_size: Size,
  // The cursor is just before blocks[block][offset]. The offset is 0 only in the first block.
  block: Size = 0,
  offset: Size = 0,
}

pub fn CursorList.new(max_block_size: Size = 128) -> CursorList<T> {
  require max_block_size >= 2

  CursorList { blocks: [[]], max_block_size }
}

// Moves the cursor to just after the items that pass the test. They have to come before the rest.
pub fn CursorList.seek(edit self, is_before: fn(T) -> Bool) {
  @block = @blocks[1..].partition_point(items => is_before(items[0]))
  @offset = @blocks[@block].partition_point(is_before)
}

pub fn CursorList.previous(self) -> T? { try @blocks[@block].get(@offset - 1) }

pub fn CursorList.next(self) -> T? {
  (block, offset) = try @next_position()
  @blocks[block][offset]
}

// Removes and returns the item after the cursor, if it passes the test.
pub fn CursorList.remove_next_if(edit self, matches: fn(T) -> Bool) -> T? {
  (block, offset) = try @next_position()
  if not matches(@blocks[block][offset]) { return none }

  item = @blocks[block].remove(offset)
  if block > 0 and @blocks[block].is_empty() { _ = @blocks.remove(block) }
  item
}

// Inserts an item, and leaves the cursor after it.
pub fn CursorList.insert(edit self, item: T) {
  @blocks[@block].insert(@offset, item)
  @offset += 1
  if @blocks[@block].size <= @max_block_size { return }

  half = @max_block_size / 2
  upper = @blocks[@block].split_off(half)
  @blocks.insert(@block + 1, upper)
  if @offset > half {
    @block += 1
    @offset -= half
  }
}

fn CursorList.next_position(self) -> (Size, Size)? {
  if @offset < @blocks[@block].size { return (@block, @offset) }
  if @block + 1 < @blocks.size { (@block + 1, 0) } else { none }
}
