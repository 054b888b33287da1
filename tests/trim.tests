import railyard { Handle, Notice, Yard }
import random
import sim
import ./shapes { add_city, add_player, add_ring, expect_intact, take_notices }

// This leaves out the spare room in lists, which test/trim.sh counts too.
fn bytes_to_copy(yard: Yard) -> Int {
  var copies = List<Yard>()
  copies.reserve(1)
  sim.bytes_allocated(() => copies.push(copy yard))
}

test "trim lets go of empty cars, and the yard then grows again" {
  var yard = Yard.new()
  town = add_ring(edit yard, 1000)
  yard.add_root(town[0])
  for _ in 0..1000 { _ = yard.create(bytes: 16_000) }
  yard.collect_all()
  expect bytes_to_copy(yard) > 16_000_000

  car_count = yard.car_count()
  yard.trim()
  expect bytes_to_copy(yard) < 250_000 and yard.car_count() == car_count

  event = add_ring(edit yard, 50_000)
  yard.add_root(event[0])
  yard.collect_all()
  expect_intact(yard, town)
  expect_intact(yard, event)
}

test "trim keeps the roots, their counts and the steps that are due" {
  var yard = Yard.new()
  yard.trim()
  rooms = add_city(edit yard, 3000)
  for _ in 0..2 { yard.add_root(rooms[0]) }
  for _ in 0..2 { yard.trim() }
  expect yard.object_count() == 3000 and yard.steps_due() == 87

  for _ in 0..3 { yard.remove_root(rooms[0]) }
  expect yard.remove_root(rooms[0]) fails :not_a_root
  yard.trim()
  expect yard.object_count() == 3000 and rooms.all(room => yard.has(room))
}

test "what takes a slot that was let go is found by no old handle, weak link or notice" {
  var yard = Yard.new()
  player = add_player(edit yard)
  gone = add_ring(edit yard, 3000)
  yard.set_weak_link(player, 0, gone[2000])
  yard.watch(gone[2000], 1)
  yard.collect_all()
  yard.trim()
  expect gone.all(room => not yard.has(room))
  expect yard.add_root(gone[2000]) fails :reclaimed

  rooms = add_ring(edit yard, 4000)
  expect gone.all(room => not yard.has(room)) and yard.weak_link(player, 0) is none
  expect yard.take_notice()?.handle == gone[2000] and yard.take_notice() is none
  expect_intact(yard, rooms)
}

test "a dropped train's objects hold their slots until their cars are recycled" {
  var yard = Yard.new(256)
  gone = add_ring(edit yard, 500)
  while yard.object_count() > 0 { yard.step() }

  var rooms = List<Handle>()
  while yard.car_count() > rooms.size {
    yard.trim()
    rooms.push(add_player(edit yard, bytes: 200))
    expect gone.all(room => not yard.has(room))
    yard.step()
  }

  expect rooms.size > 10 and rooms.all(room => yard.has(room))
}

test "a vacant slot that's kept takes only its own 16 bytes, its mark and a bit" {
  var yard = Yard.new()
  for _ in 0..100_000 { _ = yard.create() }
  _ = add_player(edit yard)
  yard.collect_all()
  yard.trim()
  expect bytes_to_copy(yard) < 17 * 100_000 + 50_000
}

test "players who join after an event has gone keep none of its slots" {
  var yard = Yard.new()
  event = add_city(edit yard, 100_000)
  yard.collect_all()
  yard.remove_root(event[0])
  yard.collect_all()
  for _ in 0..1000 { _ = add_player(edit yard, weak_links: 0) }
  yard.trim()
  expect bytes_to_copy(yard) < 100_000
}

test "nor does one who replaces a player from the event, though the yard was trimmed in between" {
  var yard = Yard.new()
  _ = add_ring(edit yard, 100_000)
  first = add_player(edit yard)
  yard.collect_all()
  yard.trim()
  yard.remove_root(first)
  yard.collect_all()
  _ = add_player(edit yard)
  yard.trim()
  expect bytes_to_copy(yard) < 100_000 and not yard.has(first)
}

fn expect_one_each(notices: [Notice], rooms: [Handle]) {
  expect notices.sorted_by(notice => notice.tag)
    == List.filled_by(rooms.size, number => Notice { handle: rooms[number], tag: number })
}

test "trim keeps the watches, and the notices in their order, but not the room of those taken" {
  var yard = Yard.new()
  town = add_city(edit yard, 300, is_watched: true)
  event = add_city(edit yard, 30_000, is_watched: true)
  yard.remove_root(event[0])
  yard.collect_all()
  var untrimmed = copy yard

  var notices =
    List.filled_by(each(0, 1, 29_999, 30_000), _ => yard.take_notice() else panic("too few"))
  yard.trim()
  notices.append(take_notices(edit yard))
  expect notices == take_notices(edit untrimmed)
  expect_one_each(notices, event)

  yard.trim()
  expect bytes_to_copy(yard) < 100_000

  yard.remove_root(town[0])
  yard.collect_all()
  expect_one_each(take_notices(edit yard), town)
}

test "a dead city goes in the same step though the yard is trimmed after each" {
  var yard = Yard.new()
  city = add_city(edit yard, 20_000, is_watched: true)
  yard.collect_all()
  yard.remove_root(city[0])

  var untrimmed = copy yard
  for _ in 0..500 {
    expect yard.step() == untrimmed.step()
    yard.trim()
    expect yard.has(city[0]) == untrimmed.has(city[0])
  }

  expect yard.object_count() == 0
  expect_one_each(take_notices(edit yard), city)
  expect_one_each(take_notices(edit untrimmed), city)
}

test "trim lets go of the room for extra roots, and for sorting a large car" {
  var yard = Yard.new(each(16 * 1024, 4 << 20))
  objects = List.filled_by(100_000, _ => yard.create())
  for object in objects + objects { yard.add_root(object) }
  yard.collect_all()
  for object in objects + objects { yard.remove_root(object) }
  yard.collect_all()
  yard.trim()
  expect yard.car_count() == 0 and bytes_to_copy(yard) < 30_000
}

// test/headroom.sh tries the whole rule, on worlds that are large enough to use up its 64 MB.
test "with nothing to let go, trim asks for one copy of the tables at most" (seed: u32) {
  var yard = Yard.new(1024), rng = random.new(seed)
  (kept_share, watched_share) = (rng.below(5), rng.below(5))
  for tag in 0..rng.below(10_000) {
    object = yard.create()
    for _ in 0..2 * Int(rng.below(4) < kept_share) { yard.add_root(object) }
    for _ in 0..2 * Int(rng.below(4) < watched_share) { yard.watch(object, tag) }
    if watched_share == 4 and rng.below(2) == 0 { yard.unwatch(object) }
    if rng.below(500) == 0 { yard.collect_all() }
    if rng.below(8) == 0 { _ = yard.take_notice() }
  }

  yard.trim()
  tables = bytes_to_copy(yard) - 1024 * yard.car_count()
  expect sim.bytes_allocated(() => yard.trim()) <= tables + 1024
}
