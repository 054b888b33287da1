import random

test "an object starts blank, and holds what it's given" {
  var yard = Yard.new()
  room = yard.create(links: 2, bytes: 4)
  owner = yard.create()
  expect yard.link_count(room) == 2 and yard.contents(room) == [0, 0, 0, 0]

  yard.contents(room).copy_from("hall")
  yard.set_link(room, 1, owner)
  expect yard.contents(room).utf8() == "hall"
  expect yard.link(room, 0) is none and yard.link(room, 1) == owner

  yard.set_link(room, 1, none)
  expect yard.link(room, 1) is none
  expect yard.object_count() == 2 and yard.car_count() == 1
}

test "a link that the object doesn't have is refused" {
  var yard = Yard.new()
  room = yard.create(links: 2, bytes: 4)
  index = each(-1, 2, Int.min_value(), Int.max_value())
  expect yard.link(room, index) fails :no_such_link(_, 2)
  expect yard.set_link(room, index, room) fails :no_such_link(_, 2)
  expect yard.contents(room) == [0, 0, 0, 0]
}

test "an object can fill a car, but no more" {
  var yard = Yard.new(car_size: 64)
  expect yard.create(links: 10, bytes: 13) fails :too_large(65, 64)
  expect yard.create(links: 1 << 56, bytes: 1 << 56) fails :too_large(_, 64)
  expect yard.object_count() == 0 and yard.car_count() == 0
  expect yard.create(links: 10, bytes: 12) succeeds
}

expect "{Refusal.too_large(65, 64)}" == "an object of 65 bytes exceeds the car_size of 64"

test "a yard with no handles left refuses an object, until it has reclaimed one" {
  var yard = Yard { objects: HandleTable.new(last_id: 3), trains: Trains.new(each(16, 64)) }
  rooms = List.filled_by(3, _ => yard.create(links: 1))
  yard.add_root(rooms[0])
  yard.set_link(rooms[0], 0, rooms[2])

  before = (yard.object_count(), yard.car_count(), yard.debt)
  expect yard.create() fails :out_of_handles
  expect yard.create(bytes: 100) fails :too_large(_, _)
  expect (yard.object_count(), yard.car_count(), yard.debt) == before

  yard.collect_all()
  newest = yard.create()
  expect not rooms.has(newest) and not yard.has(rooms[1]) and yard.link(rooms[0], 0) == rooms[2]
  expect yard.create() fails :out_of_handles
}

test "a notice that hasn't been taken doesn't hold its object's handle slot" {
  var yard = Yard { objects: HandleTable.new(last_id: 1), trains: Trains.new(64) }
  for tag in 0..5 {
    yard.watch(yard.create(), tag)
    yard.collect_all()
  }

  for tag in 0..5 { expect yard.take_notice()?.tag == tag }
}

test "a yard grows past the slots that a worn-out one has retired" {
  var yard = Yard.new()
  player = yard.create(links: 1)
  yard.add_root(player)
  _ = yard.create()
  yard.collect_all()
  handles.wear_down(edit yard.objects, 2)
  last = yard.create()
  yard.collect_all()

  for _ in 0..2 {
    yard.trim()
    expect yard.objects.size() == 2

    room = yard.create(links: 1)
    yard.set_link(player, 0, room)
    yard.set_link(room, 0, player)
    yard.trim()
    yard.collect_all()
    expect yard.find(room) == 1024 and yard.link(room, 0) == player and not yard.has(last)

    yard.set_link(player, 0, none)
    yard.collect_all()
  }
}

// Builds a rooted ring in a random order, and checks the slot that each of its rooms takes.
fn Yard.add_ring_in_low_slots(edit self, size: Size, edit rng: random.Rng) -> Handle {
  var lowest_vacant = 1
  var rooms = List.filled_by(size, _ => {
    while lowest_vacant < @objects.size() and handles.holds_object(@objects, lowest_vacant) {
      lowest_vacant += 1
    }

    room = @create(links: 1)
    expect lowest_vacant <= @resolve(room) <= lowest_vacant + 1024
    room
  })

  rng.shuffle(edit rooms)
  for at, room in rooms { @set_link(room, 0, rooms[(at + 1) % size]) }
  @add_root(rooms[0])
  rooms[0]
}

test "a new object takes one of the lowest vacant slots, whatever has come and gone" (seed: u32) {
  var rng = random.new(seed), rings = List<Handle>()
  var yard = Yard.new(64 + rng.below(4000))
  for _ in 0..30 {
    match rng.below(8) {
      0 | 1 | 2 =>
        rings.push(yard.add_ring_in_low_slots(1 + rng.below(1 << rng.below(14)), edit rng))
      3 | 4 => if rings.size > 0 { yard.remove_root(rings.swap_remove(rng.below(rings.size))) }
      5 => for _ in 0..rng.below(4 * yard.car_count() + 1) { yard.step() }
      6 => yard.collect_all()
      else => yard.trim()
    }
  }
}

test "roots are counted" {
  var yard = Yard.new()
  player = yard.create()
  for _ in 0..2 { yard.add_root(player) }
  for _ in 0..2 { yard.remove_root(player) }
  expect yard.remove_root(player) fails :not_a_root
}

fn Yard.mark(self, handle: Handle) -> Mark { @barrier.mark(@resolve(handle)) }

fn Yard.track(self, handle: Handle) -> Track { marks.track(@mark(handle)) }

// The track of the newest train that's remembered to want the object.
fn Yard.wanted_by(edit self, handle: Handle) -> Track? {
  @barrier.flush()
  if marks.is_wanted(@mark(handle)) { marks.wanted_by(@mark(handle)) } else { none }
}

fn Yard.leaving_with(edit self, handle: Handle) -> Int {
  @barrier.flush()
  @barrier.leaving_count(@track(handle))
}

test "the barrier remembers just the links that don't point to a newer train" {
  var yard = Yard.new(car_size: 16)
  rooms = List.filled_by(100, _ => yard.create(links: 1))
  far = rooms[99]
  expect yard.track(rooms[98]) == yard.track(far) and yard.track(rooms[0]) != yard.track(far)

  yard.set_link(rooms[0], 0, far)
  expect yard.wanted_by(far) is none
  yard.set_link(far, 0, rooms[98])
  expect yard.wanted_by(rooms[98]) == yard.track(far) and yard.leaving_with(rooms[98]) == 0
  yard.set_link(far, 0, rooms[0])
  expect yard.wanted_by(rooms[0]) == yard.track(far) and yard.leaving_with(rooms[0]) == 1
}

test "a popular object is remembered once, for the newest train that links to it" {
  var yard = Yard.new(car_size: 64)
  sun = yard.create(bytes: 52)
  rooms = List.filled_by(5000, _ => yard.create(links: 1))
  for room in rooms + rooms.reversed() { yard.set_link(room, 0, sun) }
  expect yard.leaving_with(sun) == 1 and yard.wanted_by(sun) == yard.track(rooms[4999])
}

// Some of the objects are too large for `move_small`, or have too many links.
fn Yard.add_tangle(edit self, edit rng: random.Rng) -> List<Handle> {
  objects = List.filled_by(100, _ => @create(rng.below(few_links + 3), rng.below(100)))
  for object in objects {
    contents = rng.bytes(@contents(object).size)
    @contents(object).copy_from(contents)
    if rng.below(8) == 0 { @add_root(object) }
    for index in 0..@link_count(object) {
      @set_link(object, index, objects.get(rng.below(2 * objects.size)))
    }
  }

  @add_root(objects[0])
  objects
}

fn Yard.expect_same_as(edit self, edit other: Yard, objects: [Handle]) {
  @barrier.flush()
  other.barrier.flush()
  expect @barrier.marks == other.barrier.marks
  for track in 0..marks.track_count {
    expect @barrier.leaving_count(track) == other.barrier.leaving_count(track)
    expect @trains.room(track) == other.trains.room(track)
  }

  for object in objects {
    id = @find(object) else continue
    expect @objects.slot(id) == other.objects.slot(id)
    expect @contents(object) == other.contents(object)
    for index in 0..@link_count(object) { expect @link(object, index) == other.link(object, index) }
  }
}

test "move_small does just what a move of each of its objects would" (seed: u32, steps: u8) {
  var rng = random.new(seed)
  var yard = Yard.new(400 + rng.below(2000))
  objects = yard.add_tangle(edit rng)
  for _ in 0..steps { yard.step() }
  loop {
    yard.barrier.flush()
    if yard.barrier.is_oldest_wanted() and not yard.trains.has_scrap { break }
    yard.step()
  }

  yard.siding.unfetched = no_car
  yard.sort_car(yard.trains.uncouple_oldest_car())
  var plain = copy yard
  for bin in reverse 0..bin_count {
    addresses = copy yard.siding.bins[bin]
    var done = 0
    while done < addresses.size {
      if not marks.is_wanted(yard.barrier.mark(yard.trains.cars.id(addresses[done]))) { break }
      (count, size) = yard.move_some(bin, done)
      var plain_size = 0
      for at in addresses[done..done + count] { plain_size += plain.move(at) }
      expect size == plain_size
      yard.expect_same_as(edit plain, objects)
      done += count
    }
  }
}
