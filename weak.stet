// An object's weak links follow its contents, and the two together are its cargo:
//
//     | contents | weak links: 8 bytes each | their count: u32 |
//
// A car treats the whole cargo as bytes, so steps copy weak links and never look at them. Each
// holds a whole handle, which finds nothing once its object is reclaimed. So none is ever cleared,
// however many lead to a dead city. An object with no weak links has no count, as its slot says.

import ./cars
import ./handles { Handle, stored_size }

const count_size = 4

// The bytes that this many weak links add to an object.
pub fn size(link_count: Size) -> Int {
  if link_count == 0 { 0 } else { link_count * stored_size + count_size }
}

pub fn count(cargo: [u8]) -> u32 {
  claim result == count_in(cargo)

  cargo.load_le32(cargo.size - count_size)
}

pub fn set_count(edit cargo: [u8], link_count: u32) {
  claim count_in(cargo) == link_count and cargo.size == (old cargo).size
  claim every at in 0..cargo.size - count_size { cargo[at] == (old cargo)[at] }

  cargo.store_le32(cargo.size - count_size, link_count)
}

// What a link was last set to, which may have been reclaimed since.
pub fn target(cargo: [u8], index: Size) -> Handle? {
  claim if index < count_in(cargo) { result == targets(cargo, true)[index] }

  handles.load(cargo, content_size(cargo) + index * stored_size)
}

pub fn set_target(edit cargo: [u8], index: Size, handle: Handle?) {
  claim cargo.size == (old cargo).size
  claim if index < count_in(old cargo) {
    targets(cargo, true) == targets(old cargo, true).with_item_at(index, handle)
      and contents(cargo, true) == contents(old cargo, true)
  }

  handles.store(edit cargo, content_size(cargo) + index * stored_size, handle)
}

// Where the weak links start, in a cargo that has some.
pub fn content_size(cargo: [u8]) -> Int {
  claim result == start(cargo)

  cargo.size - count_size - Int(count(cargo)) * stored_size
}

// The part of a cargo that's the game's own bytes.
pub spec fn contents(cargo: [u8], has_weak_links: Bool) -> [u8] {
  if has_weak_links { cargo[..max(start(cargo), 0)] } else { cargo }
}

// What each weak link in a cargo was last set to.
pub spec fn targets(cargo: [u8], has_weak_links: Bool) -> [Handle?] {
  opaque

  claim result.size == if has_weak_links { count_in(cargo) } else { 0 }
  claim every index, handle in result {
    handle == handles.stored(cargo, start(cargo) + index * stored_size)
  }

  range_list(0, if has_weak_links { count_in(cargo) } else { 0 })
    .map(index => handles.stored(cargo, start(cargo) + index * stored_size))
}

spec fn count_in(cargo: [u8]) -> u32 { cars.word(cargo, cargo.size - count_size) }

spec fn start(cargo: [u8]) -> Int { cargo.size - count_size - count_in(cargo) * stored_size }

pub proof fn new_cargo_is_blank(cargo: [u8], bytes: Size, link_count: Size) {
  require cargo.size == bytes + size(link_count), link_count == 0 or count_in(cargo) == link_count
  require every at in 0..bytes + link_count * stored_size { cargo[at] == 0 }

  spec own = contents(cargo, link_count > 0)
  spec links = targets(cargo, link_count > 0)

  claim own.size == bytes and every byte in own { byte == 0 }
  claim links.size == link_count and every link in links { link is none }
}

pub proof fn new_contents_keep_targets(cargo: [u8], was: [u8], bytes: [u8], has_weak_links: Bool) {
  require bytes.size == contents(was, has_weak_links).size, cargo == bytes + was[bytes.size..]

  claim contents(cargo, has_weak_links) == bytes
  claim targets(cargo, has_weak_links) == targets(was, has_weak_links)
}
