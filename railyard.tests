test "an object starts blank, and holds what it's given" {
  var yard = Yard.new()
  room = yard.create(links: 2, bytes: 4)
  owner = yard.create()
  expect yard.link_count(room) == 2 and yard.contents(room) == [0, 0, 0, 0]

  yard.contents(room).copy_from("hall")
  yard.set_link(room, 1, owner)
  expect yard.contents(room).utf8() == "hall"
  expect yard.link(room, 0) is none and yard.link(room, 1) == owner

  yard.set_link(room, 1, none)
  expect yard.link(room, 1) is none
  expect yard.object_count() == 2 and yard.car_count() == 1
}

test "a link that the object doesn't have is refused" {
  var yard = Yard.new()
  room = yard.create(links: 2, bytes: 4)
  index = each(-1, 2, Int.min_value(), Int.max_value())
  expect yard.link(room, index) fails :no_such_link(_, 2)
  expect yard.set_link(room, index, room) fails :no_such_link(_, 2)
  expect yard.contents(room) == [0, 0, 0, 0]
}

test "an object can fill a car, but no more" {
  var yard = Yard.new(car_size: 64)
  expect yard.create(links: 10, bytes: 13) fails :too_large(65, 64)
  expect yard.create(links: 1 << 56, bytes: 1 << 56) fails :too_large(_, 64)
  expect yard.object_count() == 0 and yard.car_count() == 0
  expect yard.create(links: 10, bytes: 12) succeeds
}

expect "{Refusal.too_large(65, 64)}" == "an object of 65 bytes exceeds the car_size of 64"
