// A list that's searched by bisection, and edited at a cursor.
//
// The sweep can't use a sorted map, since the order of its edges depends on where it has got to.
// The items are kept in short blocks, so that an edit doesn't move all those after it.

pub type CursorList<T: Plain> {
  blocks: List<List<T>>,
  max_block_size: Size,
  // The cursor is just before blocks[block][offset].
  block: Size = 0,
  offset: Size = 0,
}
  claim @max_block_size >= 2
  claim @block < @blocks.size and @offset <= @blocks[@block].size
  // Only the first block can be empty, or have the cursor at its start.
  claim every i in 1..@blocks.size { @blocks[i].size > 0 }
  claim @offset > 0 or @block == 0

// The items on either side of the cursor. The claims don't depend on how they're split into blocks.
pub spec fn CursorList.behind(self) -> [T] {
  opaque
  joined(@blocks[..@block]) + @blocks[@block][..@offset]
}

pub spec fn CursorList.ahead(self) -> [T] {
  opaque
  @blocks[@block][@offset..] + joined(@blocks[@block + 1..])
}

pub spec fn CursorList.items(self) -> [T] { @behind() + @ahead() }

spec fn joined<T: Exact>(blocks: [List<T>]) -> [T] { blocks.flat_map(block => block) }

pub fn CursorList.new(max_block_size: Size = 128) -> CursorList<T> {
  require max_block_size >= 2
  claim result.items().size == 0

  CursorList { blocks: [[]], max_block_size }
}

// Moves the cursor to just after the items that pass the test. They have to come before the rest.
pub fn CursorList.seek(edit self, is_before: fn(T) -> Bool) {
  claim identical(@items(), (old self).items())
  claim if @behind().last() is some(item) { is_before(item) }
  claim if @ahead().first() is some(item) { not is_before(item) }

  @block = @blocks[1..].partition_point(items => is_before(items[0]))
  @offset = @blocks[@block].partition_point(is_before)

  // The items depend only on the blocks, which haven't changed.
  proof cursor_moves_no_item(old self)
}

proof fn cursor_moves_no_item<T: Plain>(list: CursorList<T>) {
  claim identical(list.items(), joined(list.blocks))
}

pub fn CursorList.previous(self) -> T? {
  claim identical(result, @behind().last())

  try @blocks[@block].get(@offset - 1)
}

pub fn CursorList.next(self) -> T? {
  claim identical(result, @ahead().first())

  (block, offset) = try @next_position()
  @blocks[block][offset]
}

// Removes and returns the item after the cursor, if it passes the test.
pub fn CursorList.remove_next_if(edit self, matches: fn(T) -> Bool) -> T? {
  spec was_ahead = (old self).ahead()

  claim identical(@behind(), (old self).behind())
  claim (result is not none) == (was_ahead.size > 0 and matches(was_ahead[0]))
  claim identical(was_ahead, if result is some(removed) { [removed] + @ahead() } else { @ahead() })

  (block, offset) = try @next_position()
  if not matches(@blocks[block][offset]) { return none }

  item = @blocks[block].remove(offset)
  if block > 0 and @blocks[block].is_empty() { _ = @blocks.remove(block) }
  item
}

// Inserts an item, and leaves the cursor after it.
pub fn CursorList.insert(edit self, item: T) {
  claim identical(@behind(), (old self).behind() + [item])
  claim identical(@ahead(), (old self).ahead())

  @blocks[@block].insert(@offset, item)
  @offset += 1
  if @blocks[@block].size <= @max_block_size { return }

  half = @max_block_size / 2
  upper = @blocks[@block].split_off(half)
  @blocks.insert(@block + 1, upper)
  if @offset > half {
    @block += 1
    @offset -= half
  }
}

fn CursorList.next_position(self) -> (Size, Size)? {
  if @offset < @blocks[@block].size { return (@block, @offset) }
  if @block + 1 < @blocks.size { (@block + 1, 0) } else { none }
}
