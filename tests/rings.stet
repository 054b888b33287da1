// Builds and checks rings of rooms, for the tests here and for the programs in tests/programs.
import railyard { Handle, Refusal, Yard }
import random

// A room's links. No ring uses its spare one.
pub const next = 0
pub const previous = 1
pub const spare = 2

pub data Room { links: Size, bytes: Size }

// This takes 40 bytes with its header, and is the room that README.md's figures are for.
pub const usual_room = Room { links: 3, bytes: 16 }

// This takes 28 bytes, and just has room for its number. It's for tests with tiny cars.
pub const small_room = Room { links: 3, bytes: 4 }

// This takes 16 bytes, so a car has as many links to follow as it can. It has no number.
pub const bare_room = Room { links: 1, bytes: 0 }

// How a ring differs from the usual one, in which each room links to the one created after it.
pub data Layout {
  room: Room = usual_room,
  is_rooted: Bool = true,      // The first room is a root.
  is_two_way: Bool = false,    // Each room also links to the one before.
  is_scattered: Bool = false,  // They're linked in a random order.
  is_watched: Bool = false,    // Each has its number for a tag.
}

// The rooms are in the order of their links, and are numbered from 0.
pub data Ring { layout: Layout, rooms: List<Handle> }

pub fn Ring.new(edit yard: Yard, size: Size, layout: Layout = Layout {}) -> Ring {
  var rooms = List.filled_by(size, _ => layout.room.create(edit yard)), rng = random.new(1)
  if layout.is_scattered { rng.shuffle(edit rooms) }
  _ = layout.link_up(edit yard, size, (edit _, number) => rooms[number])
  Ring { layout, rooms }
}

// Returns the first room, and keeps no list of the others. It's for measuring a whole process,
// whose large allocations then are all the yard's.
pub fn add_unlisted(edit yard: Yard, size: Size, layout: Layout) -> Handle {
  require not layout.is_scattered

  layout.link_up(edit yard, size, (edit heap, _) => layout.room.create(edit heap))
}

// Asks for each room in turn, and returns the first.
fn Layout.link_up(
  self,
  edit yard: Yard,
  size: Size,
  room_at: fn(edit Yard, Size) -> Handle fails Refusal,
) -> Handle {
  first = room_at(edit yard, 0)
  var room = first
  for number in 0..size {
    if @room.bytes > 0 { write_number(edit yard, room, number) }
    if @is_watched { yard.watch(room, number) }
    following = if number + 1 < size { room_at(edit yard, number + 1) } else { first }
    yard.set_link(room, next, following)
    if @is_two_way { yard.set_link(following, previous, room) }
    room = following
  }

  if @is_rooted { yard.add_root(first) }
  first
}

pub fn Room.create(self, edit yard: Yard) -> Handle { yard.create(@links, @bytes) }

pub fn write_number(edit yard: Yard, room: Handle, number: Int) {
  yard.contents(room).store_le32(0, u32(number))
}

pub fn Ring.unroot(self, edit yard: Yard) { yard.remove_root(@rooms[0]) }

pub fn Ring.check_is_intact(self, yard: Yard) {
  for number, room in @rooms {
    (contents, following) = (yard.contents(room), @rooms[(number + 1) % @rooms.size])
    is_intact = (@layout.room.bytes == 0 or holds_only(contents, number))
      and yard.link(room, next) == following
      and (not @layout.is_two_way or yard.link(following, previous) == room)

    if not is_intact { panic("a live room was damaged") }
  }
}

fn holds_only(contents: [u8], number: Int) -> Bool {
  contents.load_le32(0) == number and contents[4..].all(byte => byte == 0)
}

pub fn Ring.check_is_gone(self, yard: Yard) {
  if @rooms.any(room => yard.has(room)) { panic("a dead room is still there") }
}

// Takes all the notices, which have to be one for each room.
pub fn Ring.check_notices(self, edit yard: Yard) {
  var is_noticed = List.filled(@rooms.size, false)
  while yard.take_notice() is some(notice) {
    if @rooms.get(notice.tag) != notice.handle { panic("a notice isn't a room's own") }
    if replace(edit is_noticed[notice.tag], true) { panic("a room gave two notices") }
  }

  if is_noticed.has(false) { panic("a room gave no notice") }
}
