// A stack that grows a small block at a time. A list that doubled could make one step take as long
// as fifty others.

import ./cars { ObjectId, no_object }

const block_size = 1024

pub type IdStack { blocks: List<List<ObjectId>> = [], size: Size = 0 }

pub fn IdStack.new() -> IdStack { IdStack {} }

pub fn IdStack.is_empty(self) -> Bool { @size == 0 }

pub fn IdStack.push(edit self, id: ObjectId) {
  if @size == @blocks.size * block_size { @blocks.push(List.filled(block_size, no_object)) }
  @blocks[@size / block_size][@size % block_size] = id
  @size += 1
}

pub fn IdStack.pop(edit self) -> ObjectId? {
  if @size == 0 { return none }
  @size -= 1
  @blocks[@size / block_size][@size % block_size]
}

// Keeps the blocks for reuse.
pub fn IdStack.clear(edit self) { @size = 0 }
