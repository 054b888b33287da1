import railyard { Handle, Yard }
import ./rings { next, previous }
import ./shapes { add_city, add_ring, add_small_room, expect_intact, small_room_size }

test "steps stay due until they're taken, and idle steps earn no credit" {
  var yard = Yard.new(10 * small_room_size)
  for _ in 0..100 { yard.step() }
  expect yard.steps_due() == 1

  _ = add_ring(edit yard, 20)
  expect yard.steps_due() == 24
  for _ in 0..4 { yard.step() }
  expect yard.steps_due() == 20
}

test "a city's steps are due if there's been no full collection" {
  var yard = Yard.new()
  _ = add_city(edit yard, 3000)
  expect yard.steps_due() == 87
  for _ in 0..4 { yard.step() }
  expect yard.steps_due() == 83
}

test "a full collection settles the steps that are due, whether the city lives or dies" {
  var yard = Yard.new()
  city = add_city(edit yard, 300_000)
  is_abandoned = each(false, true)
  if is_abandoned { yard.remove_root(city[0]) }
  expect yard.steps_due() == 8789

  yard.collect_all()
  expect yard.steps_due() == 1
  expect yard.object_count() == if is_abandoned { 0 } else { 300_000 }
  expect city.all(room => yard.has(room) != is_abandoned)
}

test "it leaves no part of a step owed, and earns no credit however often it's called" {
  var yard = Yard.new(), new_yard = Yard.new()
  _ = add_city(edit yard, 3000)
  (collections, idle_steps) = each((1, 0), (3, 100))
  for _ in 0..collections { yard.collect_all() }
  for _ in 0..idle_steps { yard.step() }

  (rooms, due) = each((68, 1), (69, 2), (4096, 120))
  for _ in 0..rooms {
    _ = yard.create(links: 3, bytes: 16)
    _ = new_yard.create(links: 3, bytes: 16)
    expect yard.steps_due() == new_yard.steps_due()
  }

  expect yard.steps_due() == due
}

test "a world that stays the same size stays within a few times its own memory" {
  rooms_per_car = 16
  var yard = Yard.new(rooms_per_car * small_room_size), cities = Deque<List<Handle>>()
  (city_count, city_size) = each((100, 16), (10, 160))
  for _ in 0..30 * city_count {
    city = add_ring(edit yard, city_size)
    yard.add_root(city[0])
    cities.push_back(city)
    if cities.size > city_count { yard.remove_root(cities.remove(0)[0]) }
    expect yard.car_count() <= 3 * city_count * city_size / rooms_per_car
    for _ in 0..yard.steps_due() { yard.step() }
  }

  for city in cities { expect_intact(yard, city) }
}

test "a ring that moves to a newer train needs only a few more cars" {
  var yard = Yard.new(16 * small_room_size)
  ring = add_ring(edit yard, 16 * 200)
  yard.add_root(ring[each(0, 1600, 3199)])
  for _ in 0..5 * 200 {
    yard.step()
    expect yard.car_count() <= 200 + 16
  }

  expect_intact(yard, ring)
}

test "a long chain that points against the order of its cars doesn't stall collection" {
  var yard = Yard.new(4 * small_room_size)
  rooms = add_ring(edit yard, 800)
  yard.set_link(rooms[0], previous, none)
  yard.add_root(rooms[0])
  yard.collect_all()

  // The rooms now lie in order in one train. From here on, they're only reached from the far end.
  yard.add_root(rooms[799])
  yard.remove_root(rooms[0])
  for room in rooms { yard.set_link(room, next, none) }

  litter = add_small_room(edit yard, 0)
  for _ in 0..2 * yard.car_count() { yard.step() }
  expect not yard.has(litter) and yard.object_count() == 800
}

test "nor does one whose far end was wanted before its train was the oldest" {
  var yard = Yard.new(4 * small_room_size)
  rooms = List.filled_by(800, number => add_small_room(edit yard, number))
  for at in 1..800 { yard.set_link(rooms[at], previous, rooms[at - 1]) }
  yard.add_root(rooms[799])

  litter = add_small_room(edit yard, 0)
  for _ in 0..3 * yard.car_count() { yard.step() }
  expect not yard.has(litter) and yard.object_count() == 800
}

test "a car that's emptied early stops counting at once, even the last of its train" {
  var yard = Yard.new(10 * small_room_size)

  // Litter uses up the trains, so that the last three cars are in one. It also fills two of those.
  for _ in 0..10 { _ = yard.create(bytes: 10 * small_room_size - 12) }
  cellar = add_small_room(edit yard, 0)
  _ = yard.create(bytes: 10 * small_room_size - 12)
  hall = add_small_room(edit yard, 1)
  _ = yard.create(bytes: 9 * small_room_size - 12)
  yard.set_link(hall, next, cellar)
  while yard.car_count() > 8 { yard.step() }
  yard.add_root(hall)
  while yard.car_count() > 3 { yard.step() }

  // The cellar moves to a new car at the back. The hall then leaves early, and the cellar follows.
  expect yard.step().moved_bytes == 3 * small_room_size
  expect yard.object_count() == 4 and yard.car_count() == 3
}

// Small entries make the chain that moves slowest, and those over half a car waste the most room.
test "a queue whose dead entries all lead to its live ones stays within twice its own memory" {
  car_size = 4096
  entry_size = each(16, 100, car_size / 2 + 1)
  live_cars = 40
  var yard = Yard.new(car_size), entries = Deque<Handle>()
  queue = yard.create(links: 1)
  yard.add_root(queue)
  for _ in 0..20 * live_cars {
    for _ in 0..car_size / entry_size {
      entry = yard.create(links: 1, bytes: entry_size - 16)
      if entries.last() is some(last) { yard.set_link(last, next, entry) }
      entries.push_back(entry)
      if entries.size > live_cars * (car_size / entry_size) { _ = entries.pop_front() }
      yard.set_link(queue, next, entries[0])
    }

    expect yard.car_count() <= 2 * live_cars
    for _ in 0..yard.steps_due() { yard.step() }
  }

  expect entries.all(entry => yard.has(entry))
}
