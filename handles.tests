fn remove(edit handles: HandleTable, handle: Handle) {
  handles.remove(handles.find(handle) else panic("the handle was already removed"))
}

test "a handle doesn't find the object that takes its slot" {
  var handles = HandleTable.new()
  first = handles.add(1, 0, 0)
  remove(edit handles, first)
  expect handles.find(first) is none

  second = handles.add(2, 0, 0)
  expect second.id == first.id and second != first
  expect handles.find(first) is none
  expect handles.find(second) is some(id) and handles.slot(id).address == 2
}

test "vacant slots are all used before the table grows" {
  var handles = HandleTable.new()
  for _ in 0..10 {
    added = List.filled_by(5, number => handles.add(number, 0, 0))
    for number, handle in added {
      expect handle.id != no_object and handles.slot(handle.id).address == number
      remove(edit handles, handle)
    }
  }

  expect handles.next_id() is some(id) and id <= 5
  expect handles.slots.size == 6
}

test "a slot is retired before its generation can wrap around" {
  var handles = HandleTable.new()
  remove(edit handles, handles.add(1, 0, 0))
  handles.slots[1].generation = last_generation - 2

  last = handles.add(2, 0, 0)
  remove(edit handles, last)
  expect last.id == 1 and handles.add(3, 0, 0).id == 2
  expect handles.find(last) is none
}
