// Structures that several tests build.
import railyard { Handle, Notice, Yard }
import ./rings { Layout, Ring, small_room }

// With its header, a small room takes 28 bytes.
pub const small_room_size = 28

const small_ring = Layout { room: small_room, is_two_way: true, is_rooted: false }

pub fn add_small_room(edit yard: Yard, number: Int) -> Handle {
  room = small_room.create(edit yard)
  rings.write_number(edit yard, room, number)
  room
}

// Builds a two-way ring of small rooms, with no root.
pub fn add_ring(edit yard: Yard, size: Size) -> List<Handle> {
  Ring.new(edit yard, size, small_ring).rooms
}

// Checks a ring from `add_ring`.
pub fn expect_intact(yard: Yard, ring: [Handle]) {
  Ring { layout: small_ring, rooms: ring }.check_is_intact(yard)
}

// Builds a one-way ring of the usual rooms. The first is a root.
pub fn add_city(edit yard: Yard, size: Size, is_watched: Bool = false) -> List<Handle> {
  Ring.new(edit yard, size, Layout { is_watched }).rooms
}

// Makes a root, which has one weak link unless the test says otherwise.
pub fn add_player(
  edit yard: Yard,
  links: Size = 0,
  bytes: Size = 0,
  weak_links: Size = 1,
) -> Handle {
  player = yard.create(links, bytes, weak_links)
  yard.add_root(player)
  player
}

pub fn take_notices(edit yard: Yard) -> List<Notice> {
  var notices = List<Notice>()
  while yard.take_notice() is some(notice) { notices.push(notice) }
  notices
}
