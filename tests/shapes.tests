// Structures that several tests build.
import railyard { Handle, Notice, Yard }

pub const next = 0
pub const previous = 1
pub const spare = 2

// With its header, a room takes 28 bytes.
pub const room_size = 28

pub fn add_room(edit yard: Yard, number: Int) -> Handle {
  room = yard.create(links: 3, bytes: 4)
  yard.contents(room).store_le32(0, u32(number))
  room
}

// Builds a doubly linked ring of numbered rooms, with no root.
pub fn add_ring(edit yard: Yard, size: Size) -> List<Handle> {
  var rooms = List<Handle>()
  for number in 0..size { rooms.push(add_room(edit yard, number)) }
  for number, room in rooms {
    yard.set_link(room, next, rooms[(number + 1) % size])
    yard.set_link(rooms[(number + 1) % size], previous, room)
  }

  rooms
}

// Builds a ring of rooms of 40 bytes, each linked only to the next. The first is a root.
pub fn add_city(edit yard: Yard, size: Size) -> List<Handle> {
  rooms = List.filled_by(size, _ => yard.create(links: 3, bytes: 16))
  for number, room in rooms { yard.set_link(room, next, rooms[(number + 1) % size]) }
  yard.add_root(rooms[0])
  rooms
}

// Makes a root, which has one weak link unless the test says otherwise.
pub fn add_player(
  edit yard: Yard,
  links: Size = 0,
  bytes: Size = 0,
  weak_links: Size = 1,
) -> Handle {
  player = yard.create(links, bytes, weak_links)
  yard.add_root(player)
  player
}

pub fn take_notices(edit yard: Yard) -> List<Notice> {
  var notices = List<Notice>()
  while yard.take_notice() is some(notice) { notices.push(notice) }
  notices
}

pub fn expect_intact(yard: Yard, ring: [Handle]) {
  for number, room in ring {
    expect yard.contents(room).load_le32(0) == number
    expect yard.link(room, next) == ring[(number + 1) % ring.size]
    expect yard.link(ring[(number + 1) % ring.size], previous) == room
  }
}
