// The handle table says where each object is now. Handles and links both lead through it, so moving
// an object changes one slot, however many references it has.

import ./cars { Address, ObjectId, no_object }
import ./id_set { IdSet }
import ./marks { Track }
import ./watches { Notice, Watches }

// A slot that reaches this generation is never used again, since starting over at 0 would revive
// its old handles.
const last_generation: u32 = 0xffff_fffe

// A slot that `trim` lets go mustn't start over either, so the table keeps the highest generation
// of each group of this many. With just one group, a single worn-out slot would retire them all.
const group_size = 1024

// A slot's size code is the size of its object's contents, or else one of these two flags. Then
// that size has to be read from the object itself.
const large_code = 0xffe       // The contents have this many bytes or more.
const weak_links_code = 0xfff  // The object has weak links, whatever its size.

const size_shift = 4
const address_shift = 16
const track_bits: u64 = 0xf
const size_bits: u64 = 0xfff << size_shift

// Names one object wherever it moves, and finds nothing once that object is reclaimed. It doesn't
// keep the object alive. Use it only with the yard that it came from.
pub type Handle { id: ObjectId, generation: u32 }
  claim @generation % 2 == 1

pub Handle is Equal

// The bytes that `store` writes. They're all zero for none.
pub const stored_size = 8

// These two aren't methods, since a game could then forge a handle.
pub fn store(edit bytes: [u8], at: Int, handle: Handle?) {
  claim stored(bytes, at) == handle and bytes.size == (old bytes).size
  claim every other, byte in old bytes { at <= other < at + stored_size or bytes[other] == byte }

  bytes.store_le32(at, handle?.id else 0)
  bytes.store_le32(at + 4, handle?.generation else 0)
}

pub fn load(bytes: [u8], at: Int) -> Handle? {
  claim result == stored(bytes, at)

  (id, generation) = (bytes.load_le32(at), bytes.load_le32(at + 4))
  if generation % 2 == 1 { Handle { id, generation } } else { none }
}

pub spec fn id_in(handle: Handle) -> ObjectId { handle.id }

pub spec fn stored(bytes: [u8], at: Int) -> Handle? {
  (id, generation) = (cars.word(bytes, at), cars.word(bytes, at + 4))
  if generation % 2 == 1 { Handle { id, generation } } else { none }
}

// The generation is odd while the slot holds an object, so no handle matches a vacant slot, even a
// handle from another table. The rest is all that a game's call needs to know about the object, so
// that it waits for neither its header nor its mark. `place` is:
//
//     | address: 48 bits | size code: 12 bits | track: 4 bits |
pub type Slot { generation: u32 = 0, pub readonly link_count: u32 = 0, place: u64 = 0 }

// The bytes in those three fields.
const slot_size = 4 + 4 + 8

pub fn Slot.address(self) -> Address { Int(@place >> address_shift) }

fn Slot.size_code(self) -> u32 { u32((@place & size_bits) >> size_shift) }

// This is none if the contents are large, or the object has weak links.
pub inline fn Slot.content_size(self) -> u32? {
  if @size_code() < large_code { @size_code() } else { none }
}

pub fn Slot.has_weak_links(self) -> Bool { @size_code() == weak_links_code }

pub fn Slot.track(self) -> Track { Int(@place & track_bits) }

fn Slot.is_taken(self) -> Bool { @generation % 2 == 1 }

pub spec fn Slot.has_size(self, cargo_size: Int, has_weak_links: Bool) -> Bool {
  if has_weak_links { @has_weak_links() } else { @size_code() == min(cargo_size, large_code) }
}

fn Slot.is_spoken_for(self) -> Bool { @is_taken() or @generation >= last_generation }

fn Slot.move(edit self, address: Address, track: Track) {
  claim @address() == address and @track() == track by bits
  claim @size_code() == (old self).size_code() by bits
  claim @generation == old @generation and @link_count == old @link_count

  @place = (u64(address) << address_shift) | (@place & size_bits) | u64(track)
}

// The first slot takes up the id of `no_object`.
pub type HandleTable {
  slots: List<Slot> = [Slot {}],
  last_id: ObjectId,

  // This has room for every slot, so that reclaiming an object never has to grow a list.
  vacant: IdSet = IdSet.new(),

  // The generation at which each group's slots start, or 0 if this doesn't reach that far.
  floors: List<u32> = [],

  // Every object that goes passes through `remove`, which posts its notice.
  pub readonly watches: Watches = Watches.new(),
}
  claim 0 < @slots.size <= @last_id + 1 and @slots[no_object].generation == 0
  claim @vacant.room() >= @slots.size
  claim every id: Size {
    @vacant.has(id) == (0 < id < @slots.size and not @slots[id].is_spoken_for())
  }
  claim every floor in @floors { floor % 2 == 0 }
  claim agree(@slots, @floors, @watches)

// A full table takes 64 GB, so tests give it fewer ids.
pub fn HandleTable.new(last_id: ObjectId = 0xffff_ffff) -> HandleTable {
  claim every notice: Notice { result.watches.owed(notice) == 0 }

  HandleTable { last_id }
}

// The id that `add` will use next, or none if all are taken.
pub fn HandleTable.next_id(self) -> ObjectId? {
  claim if result is none {
    every id in 1..=@last_id { slot_for(@slots, @floors, id).is_spoken_for() }
  }

  claim if result is some(id) {
    id <= @last_id and @is_vacant(id) and every lower in 1..id { not @is_vacant(lower) }
  }

  if @vacant.lowest() is some(id) { return u32(id) }
  for id in @slots.size..=@last_id {
    if not new_slot(@floors, id).is_spoken_for() { return u32(id) }
  }

  none
}

fn new_slot(floors: [u32], id: Size) -> Slot {
  Slot { generation: floors.get(id / group_size) else 0 }
}

pub fn HandleTable.add(
  edit self,
  address: Address,
  track: Track,
  link_count: u32,
  cargo_size: u32,
  has_weak_links: Bool = false,
) -> Handle {
  claim @find(result) == (old self).next_id() and @find(result) is not none
  claim every handle: Handle {
    if (old self).has_expired(handle) { @has_expired(handle) }
  }

  // The handle was never given out before, and no object loses its slot to it.
  claim not (old self).has_expired(result) and not (old self).is_taken(result.id)
  claim @is_taken(result.id) and @differs_only_at(old self, result.id)
  claim @size() == max((old self).size(), result.id + 1)

  // `trim` keeps every slot below one that's taken, so the low ones have to be used first.
  claim (old self).is_vacant(result.id)
    and every lower in 1..result.id { not (old self).is_vacant(lower) }

  claim @slot(result.id).address() == address and @slot(result.id).track() == track
  claim @slot(result.id).link_count == link_count
  claim @slot(result.id).has_size(cargo_size, has_weak_links)

  id = @next_id() else panic("the caller checks that an id is left")
  if id < @slots.size { @vacant.remove(id) } else { @vacant.make_room(id + 1) }
  while @slots.size <= id {
    invariant (old @slots).size <= @slots.size <= max((old @slots).size, id + 1)
    invariant every at, slot in @slots { slot == slot_for(old @slots, @floors, at) }

    @slots.push(new_slot(@floors, @slots.size))
  }

  edit slot = @slots[id]
  slot.link_count = link_count
  slot.generation += 1

  // Without weak links, the cargo is all contents.
  size_code = if has_weak_links { weak_links_code } else { min(cargo_size, large_code) }
  slot.place = u64(size_code) << size_shift
  slot.move(address, track)
  if @vacant.lowest() is some(next) { @slots.prefetch(next) }
  @handle(id)
}

// Like `move`, this checks that the object is where the caller found its header.
pub fn HandleTable.remove(edit self, id: ObjectId, from: Address) {
  require @is_at(id, from)

  claim (old self).is_at(id, from) and @has_removed(old self, id)
  claim every handle: Handle {
    if (old self).find(handle) == id or (old self).has_expired(handle) { @has_expired(handle) }
  }

  claim every handle: Handle {
    if handle.id != id { @find(handle) == (old self).find(handle) }
  }

  @watches.post(id)
  edit slot = @slots[id]
  slot.generation += 1
  if slot.generation < last_generation { @vacant.add(id) }
}

// Lets go of the slots after the last one that's taken, and of the watches' spare room.
pub fn HandleTable.trim(edit self) {
  claim @has_only_trimmed(old self) and (@size() == 1 or @is_taken(@size() - 1))
  claim @watches.queue() == (old @watches).queue() and @watches.owes_the_same_as(old @watches)
  claim every handle: Handle {
    @find(handle) == (old self).find(handle)
      and (@has_expired(handle) or not (old self).has_expired(handle))
  }

  size = (@slots.find_last_where(slot => slot.is_taken()) else no_object) + 1
  @floors.grow_to(@slots.size.ceil_div(group_size), 0)
  for id in size..@slots.size {
    invariant @floors.size * group_size >= @slots.size and @floors.size >= (old @floors).size
    invariant every floor in @floors { floor % 2 == 0 }
    invariant every group, floor in old @floors { @floors[group] >= floor }
    invariant every done in size..id { @floors[done / group_size] >= @slots[done].generation }

    edit floor = @floors[id / group_size]
    floor = max(floor, @slots[id].generation)
  }

  @slots.truncate(size)
  @slots.shrink_to_fit()
  @watches.trim()

  @vacant = IdSet.new()
  @vacant.make_room(size)
  for id in 1..size {
    invariant @vacant.room() >= size
    invariant every other: Size {
      @vacant.has(other) == (0 < other < id and not @slots[other].is_spoken_for())
    }

    if not @slots[id].is_spoken_for() { @vacant.add(id) }
  }
}

pub fn HandleTable.watch(edit self, handle: Handle, tag: Int) {
  require @find(handle) is not none

  claim @has_only_rewatched(old self)
  claim every notice: Notice {
    @watches.owed(notice)
      == if notice.handle == handle { Int(notice.tag == tag) } else { (old @watches).owed(notice) }
  }

  @watches.put(handle.id, Notice { handle, tag })
}

pub fn HandleTable.unwatch(edit self, id: ObjectId) {
  claim @has_only_rewatched(old self)
  claim every notice: Notice {
    @watches.owed(notice)
      == if (old self).find(notice.handle) == id { 0 } else { (old @watches).owed(notice) }
  }

  @watches.cancel(id)
}

pub fn HandleTable.take_notice(edit self) -> Notice? {
  claim @has_only_rewatched(old self) and result == (old @watches).queue().first()
  claim if result is some(notice) { @has_expired(notice.handle) }
  claim every notice: Notice {
    @watches.owed(notice) == (old @watches).owed(notice) - Int(result == notice)
  }

  @watches.take_first()
}

pub fn HandleTable.find(self, handle: Handle) -> ObjectId? {
  claim if @has_expired(handle) { result is none }
  claim if result is some(id) { @is_taken(id) and @handle(id) == handle }

  slot = try @slots.get(handle.id)
  if slot.generation == handle.generation { handle.id } else { none }
}

pub fn HandleTable.handle(self, id: ObjectId) -> Handle {
  require @slots[id].is_taken()

  claim @find(result) == id

  Handle { id, generation: @slots[id].generation }
}

pub fn HandleTable.slot(self, id: ObjectId) -> read Slot { @slots[id] }

pub fn HandleTable.move(edit self, id: ObjectId, from: Address, to: Address, track: Track) {
  require @is_at(id, from)

  claim (old self).is_at(id, from) and @is_at(id, to) and @slot(id).track() == track
  claim @has_moved(old self, id)
  claim every handle: Handle {
    @find(handle) == (old self).find(handle)
      and @has_expired(handle) == (old self).has_expired(handle)
  }

  @slots[id].move(to, track)
}

pub fn HandleTable.prefetch(self, id: ObjectId) { @slots.prefetch(id) }

pub inline fn HandleTable.is_at(self, id: ObjectId, at: Address) -> Bool {
  id < @slots.size and @slots[id].is_taken() and @slots[id].address() == at
}

pub fn HandleTable.size(self) -> Size { @slots.size }

pub fn HandleTable.bytes_in_slots(self) -> Int { @slots.size * slot_size }

pub spec fn HandleTable.is_taken(self, id: Int) -> Bool {
  0 <= id < @slots.size and @slots[id].is_taken()
}

// Whether the id's slot holds no object and isn't worn out, even if the table has yet to reach it.
pub spec fn HandleTable.is_vacant(self, id: Size) -> Bool {
  id != no_object
    and not @is_taken(id)
    and slot_for(@slots, @floors, id).generation < last_generation
}

pub spec fn HandleTable.differs_only_at(self, before: HandleTable, id: Int) -> Bool {
  @slots.size >= before.slots.size
    and (every other in 0..before.slots.size {
      other == id or @slots[other] == before.slots[other]
    })
    and every other in before.slots.size..@slots.size { other == id or not @is_taken(other) }
}

// Whether only slots that weren't taken have changed or gone.
pub spec fn HandleTable.has_only_trimmed(self, before: HandleTable) -> Bool {
  0 < @slots.size <= before.slots.size and every id, slot in before.slots {
    @is_taken(id) == slot.is_taken() and (not slot.is_taken() or @slots[id] == slot)
  }
}

// Whether the handle's slot has moved on to a later generation.
pub spec fn HandleTable.has_expired(self, handle: Handle) -> Bool {
  handle.generation < slot_for(@slots, @floors, handle.id).generation
}

// An id's slot, or the one that it would be given.
spec fn slot_for(slots: [Slot], floors: [u32], id: Size) -> Slot {
  if id < slots.size { slots[id] } else { new_slot(floors, id) }
}

// Whether only one slot's address and track have changed, so that every handle is as it was.
pub spec fn HandleTable.has_moved(self, before: HandleTable, id: ObjectId) -> Bool {
  @is_taken(id)
    and @differs_only_at(before, id)
    and @has_only_lost(before)
    and @slot(id).link_count == before.slot(id).link_count
    and @slot(id).size_code() == before.slot(id).size_code()
}

// Whether only one slot has changed, so that its handle has expired and every other is as it was.
pub spec fn HandleTable.has_removed(self, before: HandleTable, id: ObjectId) -> Bool {
  not @is_taken(id) and @differs_only_at(before, id) and @has_only_lost(before)
}

// Whether each slot has the generation that it had before, unless it has been vacated since, and no
// notice has been lost or made up.
pub spec fn HandleTable.has_only_lost(self, before: HandleTable) -> Bool {
  @size() == before.size()
    and @floors == before.floors
    and @watches.owes_the_same_as(before.watches)
    and every id, slot in @slots {
      slot.generation == before.slots[id].generation
        or (slot.generation > before.slots[id].generation and not slot.is_taken())
    }
}

// Whether nothing has changed since `before` but watches and notices.
pub spec fn HandleTable.has_only_rewatched(self, before: HandleTable) -> Bool {
  @slots == before.slots and @floors == before.floors and @last_id == before.last_id
}

// Whether each watch is for the object that's in its slot now, and each notice that's ready is for
// one that has left its slot.
spec fn agree(slots: [Slot], floors: [u32], all: Watches) -> Bool {
  opaque
  (every id: ObjectId {
    if all.get(id) is some(notice) {
      notice.handle.id == id
        and id < slots.size
        and notice.handle.generation == slots[id].generation
    }
  })
    and every notice in all.queue() {
      notice.handle.generation < slot_for(slots, floors, notice.handle.id).generation
    }
}

// A notice that's owed is ready just when its object has left its slot.
pub proof fn notices_follow_slots(table: HandleTable) {
  claim every notice: Notice {
    table.watches.queue().has(notice)
      == (table.watches.owed(notice) > 0 and table.find(notice.handle) is none)
  }

  claim every notice: Notice {
    if table.find(notice.handle) is some(id) {
      table.watches.owed(notice) == Int(table.watches.get(id) == notice)
    }
  }

  claim every id: ObjectId {
    if table.watches.get(id) is some(notice) { table.find(notice.handle) == id }
  }
}
