// A stack that grows a small block at a time. A list that doubled would make one call wait while
// all of it was copied.

import ./cars { ObjectId, no_object }

const block_size = 1024

pub type IdStack { blocks: List<List<ObjectId>> = [], size: Size = 0 }

pub fn IdStack.new() -> IdStack { IdStack {} }

pub fn IdStack.is_empty(self) -> Bool { @size == 0 }

// Makes room for `count` ids in all.
pub fn IdStack.make_room(edit self, count: Size) {
  while @blocks.size * block_size < count { @blocks.push(List.filled(block_size, no_object)) }
}

// Lets go of any more room than `count` ids would need, or than those in it do.
pub fn IdStack.trim(edit self, count: Size) {
  @blocks.truncate(max(count, @size).ceil_div(block_size))
  @blocks.shrink_to_fit()
}

pub fn IdStack.push(edit self, id: ObjectId) {
  @make_room(@size + 1)
  @blocks[@size / block_size][@size % block_size] = id
  @size += 1
}

pub fn IdStack.pop(edit self) -> ObjectId? {
  if @size == 0 { return none }
  @size -= 1
  @blocks[@size / block_size][@size % block_size]
}

// Keeps the blocks for reuse.
pub fn IdStack.clear(edit self) { @size = 0 }
