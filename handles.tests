fn remove(edit handles: HandleTable, handle: Handle) {
  id = handles.find(handle) else panic("the handle was already removed")
  handles.remove(id, handles.slot(id).address())
}

test "a handle doesn't find the object that takes its slot" {
  var handles = HandleTable.new()
  first = handles.add(1, 0, 0, 0)
  remove(edit handles, first)
  expect handles.find(first) is none

  second = handles.add(2, 0, 0, 0)
  expect second.id == first.id and second != first
  expect handles.find(first) is none
  expect handles.find(second) is some(id) and handles.slot(id).address() == 2
}

test "vacant slots are all used before the table grows" {
  var handles = HandleTable.new()
  for _ in 0..10 {
    added = List.filled_by(5, number => handles.add(number, 0, 0, 0))
    for number, handle in added {
      expect handle.id != no_object and handles.slot(handle.id).address() == number
      remove(edit handles, handle)
    }
  }

  expect handles.next_id() is some(id) and id <= 5
  expect handles.slots.size == 6
}

test "a slot is retired before its generation can wrap around" {
  var handles = HandleTable.new()
  remove(edit handles, handles.add(1, 0, 0, 0))
  handles.slots[1].generation = last_generation - 2

  last = handles.add(2, 0, 0, 0)
  remove(edit handles, last)
  expect last.id == 1 and handles.add(3, 0, 0, 0).id == 2
  expect handles.find(last) is none
}

test "a table whose slots are all retired has no id left" {
  var handles = HandleTable.new(last_id: 1)
  remove(edit handles, handles.add(1, 0, 0, 0))
  handles.slots[1].generation = last_generation - 2
  remove(edit handles, handles.add(2, 0, 0, 0))
  expect handles.next_id() is none
}

// These are the limits in NOTES.md. Each object takes two generations.
expect HandleTable.new().last_id == (1 << 32) - 1 and last_generation / 2 == (1 << 31) - 1

test "a slot keeps its counts through a move" (
  first: (Address, Track),
  second: (Address, Track),
  link_count: u32,
  content_size: u32,
) {
  var handles = HandleTable.new()
  id = handles.add(first.0, first.1, link_count, content_size).id
  expect (handles.slot(id).address(), handles.slot(id).track()) == first

  handles.move(id, first.0, second.0, second.1)
  slot = handles.slot(id)
  expect (slot.address(), slot.track()) == second and slot.link_count == link_count
  expect slot.size_code() == min(content_size, large_code)
  expect slot.content_size() == if content_size < large_code { content_size } else { none }
}

test "trim keeps the slots up to the last that's taken, and the lowest are then used first" {
  var handles = HandleTable.new()
  added = List.filled_by(9, number => handles.add(number, 0, 7, 0))
  for id in [1, 9, 5, 7, 3, 8, 2] { remove(edit handles, added[id - 1]) }
  handles.trim()
  expect handles.size() == 7
  expect added.filter_map(handle => handles.find(handle)) == [4, 6]
  expect handles.slot(4).link_count == 7 and handles.slot(6).address() == 5

  expect List.filled_by(7, _ => handles.add(0, 0, 0, 0).id) == [1, 2, 3, 5, 7, 8, 9]
  expect added.filter_map(handle => handles.find(handle)) == [4, 6]
}

test "no handle is given out twice, however the table is trimmed" (rounds: List<(u8, u8, Bool)>) {
  var handles = HandleTable.new(), present = List<Handle>(), given = Set<Handle>()
  for (added, removed, is_trimmed) in rounds.first_items(12) {
    for _ in 0..8 * Int(added) {
      handle = handles.add(0, 0, 0, 0)
      expect not given.has(handle)
      given.add(handle)
      present.push(handle)
    }

    for handle in present.split_off(max(present.size - 10 * Int(removed), 0)) {
      remove(edit handles, handle)
    }

    if is_trimmed { handles.trim() }
    expect given.count(handle => handles.find(handle) is not none) == present.size
  }
}

test "a worn-out slot that's let go retires its own group, and wears out no other" {
  var handles = HandleTable.new()
  added = List.filled_by(3 * group_size, _ => handles.add(0, 0, 0, 0))
  for handle in added { remove(edit handles, handle) }
  uses_left = each(0, 1)
  handles.slots[group_size + 5].generation = u32(last_generation - 2 * uses_left)
  handles.trim()
  expect handles.size() == 1

  again = List.filled_by(3 * group_size, _ => handles.add(0, 0, 0, 0))
  expect again.count(handle => handle.id / group_size == 1) == group_size * uses_left
  expect again.all(handle => handle.id / group_size == 1 or handle.generation <= 3)
  expect added.all(handle => handles.find(handle) is none)
}

test "trim brings no retired slot back" {
  var handles = HandleTable.new(last_id: 2)
  remove(edit handles, handles.add(1, 0, 0, 0))
  handles.slots[1].generation = last_generation - 2
  (last, other) = (handles.add(2, 0, 0, 0), handles.add(3, 0, 0, 0))
  remove(edit handles, last)
  handles.trim()
  expect handles.next_id() is none

  remove(edit handles, other)
  handles.trim()
  expect handles.next_id() is none and handles.size() == 1
}
