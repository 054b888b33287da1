// A car is a fixed-size block of bytes, in which objects are laid end to end:
//
//     | id: u32 | link count: u32 | content size: u32 | links: u32 each | contents |
//
// A link holds its target's id, which stays the same when the target moves.

pub const header_size = 12
pub const link_size = 4

const link_count_at = 4
const content_size_at = 8

// An object's position in the handle table.
pub type ObjectId = u32

// Stands for an empty link, and in a header for an object that has moved out.
pub const no_object: ObjectId = 0

// Where an object starts in its car.
pub type Offset = u32

// A car has room for at least a header, and each of its offsets fits in 32 bits.
pub type CarSize = Int where header_size <= it <= 0xffff_ffff

pub type Car { bytes: List<u8>, pub readonly used: Offset = 0 }

pub fn object_size(link_count: Size, content_size: Size) -> Int {
  header_size + link_count * link_size + content_size
}

pub fn Car.new(size: CarSize) -> Car { Car { bytes: List.filled(size, u8(0)) } }

pub fn Car.room(self) -> Int { @bytes.size - @used }

// Adds an object whose links are empty and whose contents are zero.
pub fn Car.add(edit self, id: ObjectId, link_count: Size, content_size: Size) -> Offset {
  at = @claim_room(object_size(link_count, content_size))
  @bytes[at..@used].fill(0)
  @bytes.store_le32(at, id)
  @bytes.store_le32(Int(at) + link_count_at, u32(link_count))
  @bytes.store_le32(Int(at) + content_size_at, u32(content_size))
  at
}

// Moves an object to the end of another car, and returns its offset there.
pub fn Car.move_to(edit self, at: Offset, edit destination: Car) -> Offset {
  size = @size_of(at)
  new_at = destination.claim_room(size)
  destination.bytes[new_at..new_at + size].copy_from(@bytes[at..at + size])

  // The sizes stay behind, so that `each_object` can step over the gap.
  @bytes.store_le32(at, no_object)
  new_at
}

fn Car.claim_room(edit self, size: Int) -> Offset {
  require 0 <= size <= @room()

  replace(edit @used, u32(@used + size))
}

pub fn Car.clear(edit self) { @used = 0 }

pub fn Car.each_object(self, visit: fn(ObjectId, Offset)) {
  var at: Offset = 0
  while at < @used {
    id = @bytes.load_le32(at)
    if id != no_object { visit(id, at) }
    at += u32(@size_of(at))
  }
}

pub fn Car.size_of(self, at: Offset) -> Int { object_size(@link_count(at), @content_size(at)) }

pub fn Car.link_count(self, at: Offset) -> Size { @bytes.load_le32(Int(at) + link_count_at) }

fn Car.content_size(self, at: Offset) -> Size { @bytes.load_le32(Int(at) + content_size_at) }

pub fn Car.link(self, at: Offset, index: Size) -> ObjectId { @bytes.load_le32(link_at(at, index)) }

pub fn Car.set_link(edit self, at: Offset, index: Size, target: ObjectId) {
  @bytes.store_le32(link_at(at, index), target)
}

pub fn Car.contents(self, at: Offset) -> edit [u8] {
  start = link_at(at, @link_count(at))
  end = start + @content_size(at)
  @bytes[start..end]
}

fn link_at(at: Offset, index: Size) -> Int { Int(at) + header_size + index * link_size }
