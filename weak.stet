// An object's weak links follow its contents, and the two together are its cargo:
//
//     | contents | weak links: 8 bytes each | their count: u32 |
//
// A car takes the whole cargo for contents, so steps copy weak links and never look at them. Each
// holds a whole handle, which finds nothing once its object is reclaimed. So none is ever cleared,
// however many lead to a dead city. An object with no weak links has no count, as its slot says.

import ./handles { Handle, stored_size }

const count_size = 4

// The bytes that this many weak links add to an object.
pub fn size(link_count: Size) -> Int {
  if link_count == 0 { 0 } else { link_count * stored_size + count_size }
}

pub fn count(cargo: [u8]) -> u32 { cargo.load_le32(cargo.size - count_size) }

pub fn set_count(edit cargo: [u8], link_count: u32) {
  cargo.store_le32(cargo.size - count_size, link_count)
}

// What a link was last set to, which may have been reclaimed since.
pub fn target(cargo: [u8], index: Size) -> Handle? { handles.load(cargo, offset(cargo, index)) }

pub fn set_target(edit cargo: [u8], index: Size, handle: Handle?) {
  handles.store(edit cargo, offset(cargo, index), handle)
}

fn offset(cargo: [u8], index: Size) -> Int { cargo.size - size(count(cargo)) + index * stored_size }
