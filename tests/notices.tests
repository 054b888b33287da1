import railyard { Handle, Notice, Refusal, Yard }
import random
import ./shapes { add_city, add_player, take_notices }

test "each watched object gives one notice, with its last tag, in the order that they went" {
  var yard = Yard.new()
  (a, b, c, d) = (yard.create(), yard.create(), yard.create(), yard.create())
  yard.add_root(c)
  for (object, tag) in [(a, 1), (a, -7), (b, 2), (c, 3), (d, -7)] { yard.watch(object, tag) }
  yard.unwatch(b)
  expect yard.take_notice() is none

  yard.collect_all()
  expect yard.watch(a, 5) fails :reclaimed
  expect yard.unwatch(a) fails :reclaimed
  expect yard.unwatch(b) fails :reclaimed

  yard.remove_root(c)
  yard.collect_all()
  notices = take_notices(edit yard)
  expect notices.map(notice => notice.tag) == [-7, -7, 3]
  handles = notices.map(notice => notice.handle)
  expect handles == [a, d, c] or handles == [d, a, c]
}

test "only a watched object can be unwatched, and only once" {
  var yard = Yard.new()
  object = add_player(edit yard, links: 1, weak_links: 2)
  expect yard.unwatch(object) fails :not_watched
  for tag in 0..2 { yard.watch(object, tag) }
  yard.unwatch(object)
  expect yard.unwatch(object) fails :not_watched
}

expect "{Refusal.not_watched}" == "the object isn't watched"

test "a tag can be any whole number, and isn't passed on to the next object in that slot" {
  var yard = Yard.new()
  (first, tag) = (yard.create(), each(Int.min_value(), -1, 0, Int.max_value()))
  yard.watch(first, tag)
  yard.collect_all()

  second = yard.create()
  expect yard.unwatch(second) fails :not_watched
  yard.collect_all()
  expect take_notices(edit yard) == [Notice { handle: first, tag }]
}

test "what a weak link gives can be rooted, and then gives no notice until it's let go" {
  var yard = Yard.new()
  (room, chest) = (yard.create(links: 3, bytes: 16), yard.create())
  yard.watch(room, 9)
  yard.set_link(room, 0, chest)
  player = add_player(edit yard)
  yard.set_weak_link(player, 0, room)

  remembered = yard.weak_link(player, 0) else panic("no step has been taken")
  yard.add_root(remembered)
  yard.collect_all()
  expect yard.has(room) and yard.has(chest) and yard.take_notice() is none

  yard.remove_root(remembered)
  yard.collect_all()
  expect not yard.has(room) and not yard.has(chest) and yard.weak_link(player, 0) is none
  expect take_notices(edit yard) == [Notice { handle: room, tag: 9 }]
}

test "a dead city goes though the game keeps watching its rooms and linking to them weakly" {
  var yard = Yard.new()
  city = add_city(edit yard, 20_000, is_watched: true)
  player = add_player(edit yard)
  yard.collect_all()
  yard.remove_root(city[0])

  var left_alone = copy yard, tick = 0
  while yard.has(city[tick]) {
    expect tick < 2000 and yard.take_notice() is none
    yard.set_weak_link(player, 0, city[tick])
    expect yard.weak_link(player, 0) == city[tick]
    yard.watch(city[tick], tick)
    expect yard.step() == left_alone.step()
    tick += 1
  }

  // The city's cars are yet to be recycled, but none of its rooms can be reached or unwatched.
  expect yard.object_count() == 1 and yard.weak_link(player, 0) is none
  expect yard.set_weak_link(player, 0, city[0]) fails :reclaimed
  expect yard.watch(city[0], -1) fails :reclaimed
  expect yard.unwatch(city[0]) fails :reclaimed

  var notices = take_notices(edit yard)
  for _ in 0..yard.car_count() {
    yard.step()
    notices.append(take_notices(edit yard))
  }

  expect notices.sorted_by(notice => notice.tag)
    == List.filled_by(20_000, number => Notice { handle: city[number], tag: number })
}

test "a game takes the same steps as its twin that has neither feature" (seed: u32) {
  var rng = random.new(seed), objects = List<Handle>()
  var yard = Yard.new(64 + rng.below(500)), twin = copy yard
  for _ in 0..400 {
    // The twin's objects have contents where the others have a weak link.
    objects.push(yard.create(links: 2, weak_links: 1))
    expect twin.create(links: 2, bytes: 12) == objects[objects.size - 1]

    present = objects.filter(object => yard.has(object))
    [a, b, c, d] =
      List.filled_by(4, _ => present[rng.below(present.size)]) else panic("4 are chosen")
    (index, is_rooted) = (rng.below(2), rng.below(40) == 0)
    yard.set_link(a, index, b)
    twin.set_link(a, index, b)
    if is_rooted {
      yard.add_root(a)
      twin.add_root(a)
    }

    _ = yard.weak_link(c, 0)
    yard.set_weak_link(c, 0, d)
    yard.watch(d, 1)
    for _ in 0..rng.below(2) { expect yard.step() == twin.step() }
    expect yard.steps_due() == twin.steps_due() and yard.car_count() == twin.car_count()
    expect present.all(object => yard.has(object) == twin.has(object))
  }
}
