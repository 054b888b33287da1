// Exact answers at the edges of what a game can do.
import railyard { Handle, Notice, Refusal, Yard }
import ./rings { Layout, Ring, bare_room }
import ./shapes { take_notices }

test "a missing link's refusal gives its index, and how many links of its kind there are" {
  var yard = Yard.new(), texts = List<Text>()
  object = yard.create(links: 2, weak_links: 1)
  _ = yard.link(object, -1) catch e { texts.push("{e}") }
  _ = yard.weak_link(object, 1) catch e { texts.push("{e}") }
  expect texts
    == ["there's no link -1 in an object with 2", "there's no link 1 in an object with 1"]
}

expect "{Refusal.reclaimed}" == "the object has been reclaimed"
expect "{Refusal.not_a_root}" == "the object isn't a root"
expect "{Refusal.out_of_handles}" == "the yard has no handles left"

test "the smallest car holds one object, with nothing in it" {
  var yard = Yard.new(car_size: 12)
  (a, b, c) = (yard.create(), yard.create(), yard.create())
  expect yard.car_count() == 3 and yard.steps_due() == 36
  expect yard.create(bytes: 1) fails :too_large(13, 12)
  expect yard.create(links: 1) fails :too_large(16, 12)
  expect yard.create(weak_links: 1) fails :too_large(24, 12)

  yard.add_root(b)
  yard.watch(c, 7)
  yard.collect_all()
  yard.trim()
  expect yard.has(b) and not yard.has(a) and not yard.has(c)
  expect yard.object_count() == 1 and yard.car_count() == 1
  expect take_notices(edit yard) == [Notice { handle: c, tag: 7 }]
}

fn add_watched_ring(edit yard: Yard) -> List<Handle> {
  Ring.new(edit yard, 100, Layout { room: bare_room, is_watched: true }).rooms
}

test "a handle is the same key whether it comes from create, a link or a notice" {
  var yard = Yard.new(car_size: 256), numbers = Map<Handle, Int>()
  ring = add_watched_ring(edit yard)
  for number, object in ring { numbers[object] = number }
  yard.collect_all()

  var reached = ring[0]
  for step in 1..=100 {
    reached = yard.link(reached, 0) else panic("a ring has no end")
    expect numbers.get(reached) == step % 100
  }

  yard.remove_root(ring[0])
  yard.collect_all()
  yard.trim()
  expect not add_watched_ring(edit yard).any(object => numbers.has(object))

  notices = take_notices(edit yard)
  for notice in notices { expect numbers.swap_remove(notice.handle) == notice.tag }
  expect notices.size == 100 and numbers.is_empty()
}

test "an object that just fills a car keeps its contents apart from both kinds of link" {
  var yard = Yard.new()
  object = yard.create(links: 1, bytes: 16_356, weak_links: 1)
  expect yard.steps_due() == 12

  yard.add_root(object)
  yard.set_link(object, 0, object)
  yard.set_weak_link(object, 0, object)
  yard.contents(object).fill(255)
  yard.collect_all()
  yard.trim()
  expect yard.car_count() == 1 and yard.contents(object) == List.filled(16_356, u8(255))
  expect yard.weak_link_count(object) == 1
  expect yard.link(object, 0) == object and yard.weak_link(object, 0) == object
  expect yard.create(links: 1, bytes: 16_357, weak_links: 1) fails :too_large(16_385, 16_384)
}

test "a copy of a yard shares nothing with the first" {
  var first = Yard.new()
  room = first.create(bytes: 4)
  first.add_root(room)
  first.contents(room).copy_from("hall")
  first.watch(room, 5)

  var second = copy first
  second.contents(room).copy_from("barn")
  second.remove_root(room)
  second.collect_all()
  second.trim()
  expect not second.has(room) and take_notices(edit second) == [Notice { handle: room, tag: 5 }]

  first.collect_all()
  expect first.contents(room).utf8() == "hall" and first.take_notice() is none
}
