fn remove(edit handles: HandleTable<Int>, handle: Handle) {
  handles.remove(handles.find(handle) else panic("the handle was already removed"))
}

test "a handle doesn't find the object that takes its slot" {
  var handles = HandleTable<Int>.new(0)
  first = handles.add(1)
  remove(edit handles, first)
  expect handles.find(first) is none

  second = handles.add(2)
  expect second.id == first.id and second != first
  expect handles.find(first) is none
  expect handles.find(second) is some(id) and handles.entry(id) == 2
}

test "vacant slots are all used before the table grows" {
  var handles = HandleTable<Int>.new(0)
  for _ in 0..10 {
    added = List.filled_by(5, number => handles.add(number))
    for number, handle in added {
      expect handle.id != no_object and handles.entry(handle.id) == number
      remove(edit handles, handle)
    }
  }

  expect handles.next_id() is some(id) and id <= 5
  expect handles.slots.size == 6
}

test "a slot is retired before its generation can wrap around" {
  var handles = HandleTable<Int>.new(0)
  remove(edit handles, handles.add(1))
  handles.slots[1].generation = last_generation - 2

  last = handles.add(2)
  remove(edit handles, last)
  expect last.id == 1 and handles.add(3).id == 2
  expect handles.find(last) is none
}
