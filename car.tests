fn clear_and_list(edit car: Car) -> List<ObjectId> {
  var ids = List<ObjectId>()
  car.each_object((id, _) => ids.push(id))
  car.clear()
  ids
}

test "an object keeps its links and contents in another car" (
  links: List<u32>,
  contents: List<u8>,
) {
  size = object_size(links.size, contents.size)
  var first = Car.new(size), second = Car.new(size + 13)
  _ = second.add(1, 0, 1)
  at = first.add(2, links.size, contents.size)
  for index, target in links { first.set_link(at, index, target) }
  first.contents(at).copy_from(contents)

  moved = first.move_to(at, edit second)
  expect List.filled_by(second.link_count(moved), index => second.link(moved, index)) == links
  expect second.contents(moved) == contents
  expect second.room() == 0
  expect clear_and_list(edit second) == [1, 2]
}

test "clearing a car passes over the objects that moved out" {
  var car = Car.new(100), other = Car.new(100)
  _ = car.add(1, 2, 3)
  middle = car.add(2, 1, 7)
  _ = car.add(3, 0, 0)
  _ = car.move_to(middle, edit other)
  expect clear_and_list(edit car) == [1, 3]
  expect car.room() == 100
}

test "a new object shows nothing of the one that was there before" {
  var car = Car.new(20)
  before = car.add(1, 1, 4)
  car.set_link(before, 0, 9)
  car.contents(before).fill(0xff)
  car.clear()

  at = car.add(2, 1, 4)
  expect car.link(at, 0) == no_object and car.contents(at) == [0, 0, 0, 0]
}
