import railyard { Handle, Yard }
import ./shapes { add_ring, expect_intact, room_size }

test "steps stay due until they're taken, and idle steps earn no credit" {
  var yard = Yard.new(10 * room_size)
  for _ in 0..100 { yard.step() }
  expect yard.steps_due() == 1

  _ = add_ring(edit yard, 20)
  expect yard.steps_due() == 24
  for _ in 0..4 { yard.step() }
  expect yard.steps_due() == 20
}

test "a world that stays the same size stays within a few times its own memory" {
  rooms_per_car = 16
  var yard = Yard.new(rooms_per_car * room_size), cities = Deque<List<Handle>>()
  (city_count, city_size) = each((100, 16), (10, 160))
  for _ in 0..30 * city_count {
    city = add_ring(edit yard, city_size)
    yard.add_root(city[0])
    cities.push_back(city)
    if cities.size > city_count { yard.remove_root(cities.remove(0)[0]) }
    expect yard.car_count() <= 3 * city_count * city_size / rooms_per_car
    for _ in 0..yard.steps_due() { yard.step() }
  }

  for city in cities { expect_intact(yard, city) }
}
