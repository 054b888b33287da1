import railyard { Yard }
import random
import ./rings { next, spare }
import ./shapes { add_ring, add_small_room, expect_intact, small_room_size }

test "an empty yard can be stepped" {
  var yard = Yard.new()
  for _ in 0..5 { expect yard.step().reclaimed_objects == 0 }
  expect yard.car_count() == 0
}

test "a rooted ring survives beside a dead one" {
  var yard = Yard.new(each(small_room_size, 100, 4096))
  dead = add_ring(edit yard, 60)
  live = add_ring(edit yard, 60)
  yard.add_root(live[each(0, 30, 59)])
  yard.set_link(dead[7], spare, live[7])
  for _ in 0..3 { yard.collect_all() }
  expect_intact(yard, live)
  expect yard.object_count() == 60 and not dead.any(room => yard.has(room))
}

test "a dead cycle across many cars gathers in one train, and is dropped whole" {
  var yard = Yard.new(4 * small_room_size)
  ring = add_ring(edit yard, 200)
  expect yard.car_count() == 50

  var step = yard.step()
  while step.reclaimed_objects == 0 { step = yard.step() }
  expect step.action == :dropped_train and step.reclaimed_objects == 200

  // None of it can be revived, though its cars haven't been recycled yet.
  for room in ring { expect yard.add_root(room) fails :reclaimed }
  for _ in 0..yard.car_count() { expect yard.step().action == :recycled_car }
  expect yard.car_count() == 0
}

test "a reclaimed object's handle is refused, even after its memory is reused" {
  var yard = Yard.new()
  gone = add_small_room(edit yard, 1)
  yard.collect_all()
  room = add_small_room(edit yard, 2)
  yard.set_link(room, next, room)

  expect not yard.has(gone)
  expect yard.contents(gone) fails :reclaimed
  expect yard.link_count(gone) fails :reclaimed
  expect yard.link(gone, next) fails :reclaimed
  expect yard.set_link(gone, next, none) fails :reclaimed
  expect yard.set_link(room, next, gone) fails :reclaimed
  expect yard.add_root(gone) fails :reclaimed
  expect yard.remove_root(gone) fails :reclaimed
  expect yard.link(room, next) == room
}

// This is the "futile collection" that can stall a train collector whose barrier forgets
// references.
test "moving the only reference to a train about doesn't hold up the garbage behind it" {
  var yard = Yard.new(small_room_size)
  ring = add_ring(edit yard, each(2, 3, 5))
  var held = ring[each(0, 1)]
  yard.add_root(held)
  yard.collect_all()
  _ = add_ring(edit yard, 10)

  player = add_small_room(edit yard, 0)
  yard.add_root(player)
  is_held_by_link = each(false, true)
  if is_held_by_link {
    yard.set_link(player, spare, held)
    yard.remove_root(held)
  }

  direction = each(0, 1)
  for _ in 0..500 {
    neighbour = yard.link(held, direction) else panic("a ring has no end")
    if is_held_by_link {
      yard.set_link(player, spare, neighbour)
    } else {
      yard.add_root(neighbour)
      yard.remove_root(held)
    }

    held = neighbour
    yard.step()
  }

  expect yard.object_count() == ring.size + 1
  expect_intact(yard, ring)
}

test "a popular object keeps its admirers, and dies with them" {
  var yard = Yard.new(1024)
  sun = add_small_room(edit yard, 42)
  ring = add_ring(edit yard, 1000)
  yard.set_link(sun, spare, ring[0])
  for room in ring { yard.set_link(room, spare, sun) }
  yard.add_root(ring[500])
  yard.collect_all()
  for room in ring { expect yard.link(room, spare) == sun }
  expect yard.contents(sun).load_le32(0) == 42

  yard.remove_root(ring[500])
  yard.collect_all()
  expect yard.object_count() == 0 and yard.car_count() == 0
}

test "a dead city goes even if the game keeps changing its links" (seed: u32) {
  var yard = Yard.new(4 * small_room_size), rng = random.new(seed)
  city = add_ring(edit yard, 200)
  player = add_small_room(edit yard, 0)
  yard.add_root(player)
  for _ in 0..20 * yard.car_count() {
    if not yard.has(city[0]) { break }
    for _ in 0..10 {
      yard.set_link(city[rng.below(200)], spare, city.get(rng.below(220)) else player)
    }

    yard.step()
  }

  expect yard.object_count() == 1
}

test "a dead city that new litter keeps linking to goes once that stops" {
  var yard = Yard.new(4 * small_room_size)
  city = add_ring(edit yard, 200)
  for _ in 0..2000 {
    litter = add_small_room(edit yard, 0)
    if yard.has(city[0]) { yard.set_link(litter, spare, city[0]) }
    yard.step()
  }

  for _ in 0..20 * yard.car_count() { yard.step() }
  expect yard.object_count() == 0
}
