// The handle table says where each object is now. Handles and links both lead through it, so moving
// an object changes one entry, however many references it has.

import ./car { ObjectId, no_object }

// A slot that reaches this generation is never used again, since starting over at 0 would revive
// its old handles.
const last_generation: u32 = 0xffff_fffe

// Names one object wherever it moves, and finds nothing once that object is reclaimed. It doesn't
// keep the object alive. Use it only with the yard that it came from.
pub type Handle { id: ObjectId, generation: u32 }

pub Handle is Equal

// The generation is odd while the slot holds an object, so no handle matches a vacant slot, even a
// handle from another table.
type Slot<Entry: Plain> { generation: u32 = 0, next_vacant: ObjectId = no_object, entry: Entry }

// The vacant slots are chained together, so that reclaiming an object never has to grow a list.
pub type HandleTable<Entry: Plain> { slots: List<Slot<Entry>>, first_vacant: ObjectId = no_object }

// `filler` takes up the slot whose id is `no_object`.
pub fn HandleTable.new(filler: Entry) -> HandleTable<Entry> {
  HandleTable { slots: [Slot { entry: filler }] }
}

// The id that `add` will use next, or none if all are taken.
pub fn HandleTable.next_id(self) -> ObjectId? {
  if @first_vacant != no_object { @first_vacant } else { u32.of(@slots.size) }
}

pub fn HandleTable.add(edit self, entry: Entry) -> Handle {
  claim @find(result) == (old self).next_id() and @find(result) is not none
  claim every handle: Handle {
    if (old self).has_expired(handle) { @has_expired(handle) }
  }

  id = @next_id() else panic("the caller checks that an id is left")
  if id == @slots.size { @slots.push(Slot { entry }) }
  edit slot = @slots[id]
  @first_vacant = slot.next_vacant
  slot.generation += 1
  slot.entry = entry
  @handle(id)
}

pub fn HandleTable.remove(edit self, id: ObjectId) {
  claim every handle: Handle {
    if (old self).find(handle) == id or (old self).has_expired(handle) { @has_expired(handle) }
  }

  claim every handle: Handle {
    if handle.id != id { @find(handle) == (old self).find(handle) }
  }

  edit slot = @slots[id]
  slot.generation += 1
  if slot.generation < last_generation { slot.next_vacant = replace(edit @first_vacant, id) }
}

pub fn HandleTable.find(self, handle: Handle) -> ObjectId? {
  claim if @has_expired(handle) { result is none }

  slot = try @slots.get(handle.id)
  if slot.generation == handle.generation { handle.id } else { none }
}

pub fn HandleTable.handle(self, id: ObjectId) -> Handle {
  Handle { id, generation: @slots[id].generation }
}

pub fn HandleTable.entry(self, id: ObjectId) -> edit Entry { @slots[id].entry }

pub fn HandleTable.prefetch(self, id: ObjectId) { @slots.prefetch(id) }

// Whether the handle's slot has moved on to a later generation.
pub spec fn HandleTable.has_expired(self, handle: Handle) -> Bool {
  handle.id < @slots.size and handle.generation < @slots[handle.id].generation
}
