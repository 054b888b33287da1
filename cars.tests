// Adds a blank object at the end of a car.
fn Cars.add(edit self, edit car: Car, id: ObjectId, link_count: u32, cargo_size: u32) -> Address {
  @write_blank(car.end, id, link_count, cargo_size)
  replace(edit car.end, car.end + object_size(link_count, cargo_size))
}

fn Cars.cargo_at(self, at: Address) -> edit [u8] { @cargo(at, @link_count(at), @cargo_size(at)) }

fn Cars.ids(self, car: Car) -> List<ObjectId> {
  var ids = List<ObjectId>()
  @each_object(car, (id, _) => ids.push(id))
  ids
}

test "an object keeps its links and cargo in another car" (links: List<u32>, cargo: List<u8>) {
  size = object_size(links.size, cargo.size)
  var cars = Cars.new(size + 13)
  var second = cars.take_empty(), first = cars.take_empty()
  _ = cars.add(edit second, 1, 0, 1)
  at = cars.add(edit first, 2, u32(links.size), u32(cargo.size))
  for index, target in links { cars.set_link(at, index, target) }
  cars.cargo_at(at).copy_from(cargo)

  moved = second.end
  cars.copy_object(at, moved, size)
  cars.vacate(at)
  second.end += size
  expect List.filled_by(cars.link_count(moved), index => cars.link(moved, index)) == links
  expect cars.cargo_at(moved) == cargo
  expect cars.ids(second) == [1, 2] and cars.ids(first) == []
}

test "a walk through a car passes over the objects that moved out" {
  var cars = Cars.new(100)
  var car = cars.take_empty()
  _ = cars.add(edit car, 1, 2, 3)
  middle = cars.add(edit car, 2, 1, 7)
  _ = cars.add(edit car, 3, 0, 0)
  cars.vacate(middle)
  expect cars.ids(car) == [1, 3]

  cars.give_back(car)
  expect cars.in_use() == 0 and cars.take_empty() == Car { start: car.start, end: car.start }
}

test "a new object shows nothing of the one that was there before" {
  var cars = Cars.new(20)
  var car = cars.take_empty()
  before = cars.add(edit car, 1, 1, 4)
  cars.set_link(before, 0, 9)
  cars.cargo_at(before).fill(0xff)
  cars.give_back(car)

  car = cars.take_empty()
  at = cars.add(edit car, 2, 1, 4)
  expect at == before and cars.link(at, 0) == no_object and cars.cargo_at(at) == [0, 0, 0, 0]
}

test "spare cars are built ahead in a large yard, but not in a small one" {
  var cars = Cars.new(20)
  (count, spares) = each((3, 0), (1000, max_spares))
  for _ in 0..count { _ = cars.take_empty() }
  cars.stock_spares()
  expect cars.in_use() == count and cars.spare.size == spares

  for _ in 0..spares { _ = cars.take_empty() }
  expect cars.bodies.size == count + spares
}

test "trim keeps a few spares, and the others' numbers are used again" {
  var cars = Cars.new(20)
  taken = List.filled_by(1000, _ => cars.take_empty())
  (count, spares) = each((0, 0), (20, 2), (500, max_spares), (995, 5))
  for car in taken[count..] { cars.give_back(car) }
  for _ in 0..each(1, 2) { cars.trim() }
  expect cars.in_use() == count and cars.bodies.sum(body => body.size) == 20 * (count + spares)

  again = List.filled_by(1000 - count, _ => cars.take_empty())
  expect again.sorted_by(car => car.start) == taken[count..]
  expect cars.in_use() == 1000 and cars.bodies.map(body => body.size) == List.filled(1000, 20)
}
