fn remove(edit handles: HandleTable, handle: Handle) {
  id = handles.find(handle) else panic("the handle was already removed")
  handles.remove(id, handles.slot(id).address())
}

test "a handle doesn't find the object that takes its slot" {
  var handles = HandleTable.new()
  first = handles.add(1, 0, 0, 0)
  remove(edit handles, first)
  expect handles.find(first) is none

  second = handles.add(2, 0, 0, 0)
  expect second.id == first.id and second != first
  expect handles.find(first) is none
  expect handles.find(second) is some(id) and handles.slot(id).address() == 2
}

test "vacant slots are all used before the table grows" {
  var handles = HandleTable.new()
  for _ in 0..10 {
    added = List.filled_by(5, number => handles.add(number, 0, 0, 0))
    for number, handle in added {
      expect handle.id != no_object and handles.slot(handle.id).address() == number
      remove(edit handles, handle)
    }
  }

  expect handles.next_id() is some(id) and id <= 5
  expect handles.slots.size == 6
}

test "a slot is retired before its generation can wrap around" {
  var handles = HandleTable.new()
  remove(edit handles, handles.add(1, 0, 0, 0))
  handles.slots[1].generation = last_generation - 2

  last = handles.add(2, 0, 0, 0)
  remove(edit handles, last)
  expect last.id == 1 and handles.add(3, 0, 0, 0).id == 2
  expect handles.find(last) is none
}

test "a table whose slots are all retired has no id left" {
  var handles = HandleTable.new(last_id: 1)
  remove(edit handles, handles.add(1, 0, 0, 0))
  handles.slots[1].generation = last_generation - 2
  remove(edit handles, handles.add(2, 0, 0, 0))
  expect handles.next_id() is none
}

// These are the limits in NOTES.md. Each object takes two generations.
expect HandleTable.new().last_id == (1 << 32) - 1 and last_generation / 2 == (1 << 31) - 1

test "a slot keeps its counts through a move" (
  first: (Address, Track),
  second: (Address, Track),
  link_count: u32,
  content_size: u32,
) {
  var handles = HandleTable.new()
  id = handles.add(first.0, first.1, link_count, content_size).id
  expect (handles.slot(id).address(), handles.slot(id).track()) == first

  handles.move(id, first.0, second.0, second.1)
  slot = handles.slot(id)
  expect (slot.address(), slot.track()) == second and slot.link_count == link_count
  expect slot.content_size() == min(content_size, large_size)
}
