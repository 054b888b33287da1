test "an object starts blank, and holds what it's given" {
  var yard = Yard.new()
  room = yard.create(links: 2, bytes: 4)
  owner = yard.create()
  expect yard.link_count(room) == 2 and yard.contents(room) == [0, 0, 0, 0]

  yard.contents(room).copy_from("hall")
  yard.set_link(room, 1, owner)
  expect yard.contents(room).utf8() == "hall"
  expect yard.link(room, 0) is none and yard.link(room, 1) == owner

  yard.set_link(room, 1, none)
  expect yard.link(room, 1) is none
  expect yard.object_count() == 2 and yard.car_count() == 1
}

test "a link that the object doesn't have is refused" {
  var yard = Yard.new()
  room = yard.create(links: 2, bytes: 4)
  index = each(-1, 2, Int.min_value(), Int.max_value())
  expect yard.link(room, index) fails :no_such_link(_, 2)
  expect yard.set_link(room, index, room) fails :no_such_link(_, 2)
  expect yard.contents(room) == [0, 0, 0, 0]
}

test "an object can fill a car, but no more" {
  var yard = Yard.new(car_size: 64)
  expect yard.create(links: 10, bytes: 13) fails :too_large(65, 64)
  expect yard.create(links: 1 << 56, bytes: 1 << 56) fails :too_large(_, 64)
  expect yard.object_count() == 0 and yard.car_count() == 0
  expect yard.create(links: 10, bytes: 12) succeeds
}

expect "{Refusal.too_large(65, 64)}" == "an object of 65 bytes exceeds the car_size of 64"

test "roots are counted" {
  var yard = Yard.new()
  player = yard.create()
  for _ in 0..2 { yard.add_root(player) }
  for _ in 0..2 { yard.remove_root(player) }
  expect yard.remove_root(player) fails :not_a_root
}

fn Yard.car_of(self, handle: Handle) -> CarId { @place(@resolve(handle)).car }

fn Yard.train_of(self, handle: Handle) -> TrainNumber { @trains.train_of(@car_of(handle)) }

fn Yard.wanted_by(self, handle: Handle) -> TrainNumber {
  @objects.entry(@resolve(handle)).wanted_by
}

// The numbers of leaving and staying objects that are remembered for an object's car.
fn Yard.remembered_with(self, handle: Handle) -> (Int, Int) {
  remembered = @trains.remembered(@car_of(handle))
  (remembered.leaving.size, remembered.staying.size)
}

test "the barrier remembers just the links that point to an older car" {
  var yard = Yard.new(car_size: 16)
  rooms = List.filled_by(100, _ => yard.create(links: 1))
  var second = 1
  while yard.train_of(rooms[second - 1]) != yard.train_of(rooms[second]) { second += 1 }

  (front, back, far) = (rooms[second - 1], rooms[second], rooms[99])
  for target in [front, back, far] {
    yard.set_link(front, 0, target)
    expect yard.remembered_with(target) == (0, 0)
  }

  yard.set_link(back, 0, front)
  expect yard.remembered_with(front) == (0, 1) and yard.wanted_by(front) == yard.train_of(back)
  yard.set_link(far, 0, front)
  expect yard.remembered_with(front) == (1, 1) and yard.wanted_by(front) == yard.train_of(far)
}

test "a popular object is remembered once, for the newest train that links to it" {
  var yard = Yard.new(car_size: 64)
  sun = yard.create(bytes: 52)
  rooms = List.filled_by(5000, _ => yard.create(links: 1))
  for room in rooms + rooms.reversed() { yard.set_link(room, 0, sun) }
  expect yard.remembered_with(sun) == (1, 0) and yard.wanted_by(sun) == yard.train_of(rooms[4999])
}
