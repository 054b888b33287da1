import railyard { Yard }
import ./shapes { add_city, add_player }

test "a weak link empties when its target goes, and doesn't give the next object in that slot" {
  var yard = Yard.new()
  player = add_player(edit yard, links: 1, bytes: 4, weak_links: 2)
  expect yard.weak_link(player, 0) is none and yard.weak_link(player, 1) is none

  yard.contents(player).copy_from("anna")
  (sword, hall) = (yard.create(), yard.create())
  yard.add_root(hall)
  yard.set_weak_link(player, 0, sword)
  yard.set_weak_link(player, 1, hall)
  expect yard.weak_link(player, 0) == sword and yard.weak_link(player, 1) == hall

  yard.collect_all()
  expect yard.object_count() == 2
  expect yard.weak_link(player, 0) is none and yard.weak_link(player, 1) == hall
  expect yard.link(player, 0) is none and yard.contents(player).utf8() == "anna"

  for _ in 0..1000 { _ = add_player(edit yard) }
  expect yard.weak_link(player, 0) is none

  yard.set_weak_link(player, 0, hall)
  yard.set_weak_link(player, 1, none)
  expect yard.weak_link(player, 0) == hall and yard.weak_link(player, 1) is none
}

test "abandoned cities go though players remember their rooms, unless that's by ordinary links" {
  var yard = Yard.new()
  is_weak = each(true, false)
  cities = List.filled_by(100, _ => add_city(edit yard, 3000))
  players = List.filled_by(1000, _ => add_player(edit yard, links: 1))
  for k, player in players {
    room = cities[k % 100][k]
    if is_weak { yard.set_weak_link(player, 0, room) } else { yard.set_link(player, 0, room) }
  }

  for city in cities[..50] { yard.remove_root(city[0]) }
  yard.collect_all()
  expect yard.object_count() == if is_weak { 151_000 } else { 301_000 }
  for k, player in players {
    expect yard.weak_link(player, 0)
      == if is_weak and k % 100 >= 50 { cities[k % 100][k] } else { none }
  }
}

test "weak links are refused as links are, and are numbered apart from them" {
  var yard = Yard.new()
  gone = yard.create(weak_links: 1)
  object = add_player(edit yard, links: 1, weak_links: 2)
  yard.set_weak_link(object, 0, object)
  yard.collect_all()
  expect yard.link_count(object) == 1 and yard.weak_link_count(object) == 2

  index = each(2, -1, Int.min_value(), Int.max_value())
  expect yard.weak_link(object, index) fails :no_such_link(_, 2)
  expect yard.set_weak_link(object, index, object) fails :no_such_link(_, 2)
  expect yard.set_weak_link(object, index, gone) fails :no_such_link(_, 2)
  expect yard.link(object, 1) fails :no_such_link(1, 1)
  expect yard.set_link(object, 1, object) fails :no_such_link(1, 1)

  expect yard.set_weak_link(object, 0, gone) fails :reclaimed
  expect yard.weak_link(object, 0) == object
  expect yard.weak_link_count(gone) fails :reclaimed
  expect yard.weak_link(gone, 0) fails :reclaimed
  expect yard.set_weak_link(gone, 0, object) fails :reclaimed
  expect yard.create(weak_links: 20_000) fails :too_large(_, _)
}

test "an object with no weak links has none, whatever its contents end with" {
  var yard = Yard.new()
  object = yard.create(bytes: each(0, 12, 4094, 4095, 4096))
  yard.contents(object).fill(1)
  expect yard.weak_link_count(object) == 0
  expect yard.weak_link(object, 0) fails :no_such_link(0, 0)
}

test "weak links count in an object's size, and in the steps that are due" {
  var yard = Yard.new(car_size: 64)
  expect yard.create(links: 1, bytes: 5, weak_links: 5) fails :too_large(65, 64)
  expect yard.create(1 << 56, 1 << 56, 1 << 56) fails :too_large(_, 64)
  _ = yard.create(links: 1, bytes: 4, weak_links: 5)
  expect yard.steps_due() == 12 and yard.car_count() == 1
}
