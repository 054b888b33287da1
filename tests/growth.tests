// A list that outgrows its room may be copied whole, and whether it is depends on the system and on
// what memory was let go before. So this counts the bytes that a call asks for, which are the most
// that it could have to copy or clear anywhere, and are the same in every run.
import railyard { Handle, Yard }
import random
import sim
import ./shapes { add_ring, add_small_room }

// Both allow for lists that have just doubled.
const record_bytes_per_car = 128
const record_bytes_per_object = 40

// What a call may need however small a car is, for the barrier and for sorting.
const scratch_bytes = 8 * 1024

// `create` may also build these, and double the handle table.
const spare_cars = 16

type World { yard: Yard, car_size: Int, rng: random.Rng, objects: List<Handle> = [] }

// The bytes in a few cars, and in a small record for each of the yard's.
fn World.allowance(self) -> Int {
  6 * @car_size + record_bytes_per_car * @yard.car_count() + scratch_bytes
}

fn World.add(edit self, bytes: Size) {
  @objects.reserve(1)
  asked = sim.bytes_allocated(() => @objects.push(@yard.create(links: 3, bytes)))
  expect asked <= @allowance() + spare_cars * @car_size + record_bytes_per_object * @objects.size
}

// Links all the objects into a chain, in both directions, and roots its first.
fn World.chain(edit self, is_shuffled: Bool) {
  var order = copy @objects
  if is_shuffled { @rng.shuffle(edit order) }
  @yard.add_root(order[0])
  for at in 1..order.size {
    @set_link(order[at - 1], 0, order[at])
    @set_link(order[at], 1, order[at - 1])
  }
}

fn World.set_link(edit self, source: Handle, index: Int, target: Handle) {
  expect sim.bytes_allocated(() => @yard.set_link(source, index, target)) <= @allowance()
}

fn World.link_at_random(edit self) {
  (source, target) = (@rng.below(@objects.size), @rng.below(@objects.size))
  @set_link(@objects[source], 2, @objects[target])
}

fn World.step(edit self) {
  expect sim.bytes_allocated(() => { @yard.step() }) <= @allowance()
}

test "no call asks for memory in proportion to the bytes that the world holds" (seed: u32) {
  is_shuffled = each(false, true)
  var rng = random.new(seed)
  car_size = 512 + rng.below(16 * 1024)
  largest = car_size / (2 + rng.below(8))
  var world = World { yard: Yard.new(car_size), car_size, rng }

  // The heap grows as objects are created. Steps grow it too if the chain is shuffled, since they
  // then leave gaps in many cars as they move it to a newer train.
  for _ in 0..3 {
    car_count = world.yard.car_count() + 1 + world.rng.below(100)
    while world.yard.car_count() < car_count { world.add(world.rng.below(largest)) }
    world.chain(is_shuffled)
    for _ in 0..world.rng.below(20) { world.link_at_random() }
    for _ in 0..world.rng.below(5 * car_count) { world.step() }
  }
}

test "nor does any step or link, as a yard that was trimmed grows again" (seed: u32) {
  var rng = random.new(seed)
  car_size = 512 + rng.below(16 * 1024)
  var world = World { yard: Yard.new(car_size), car_size, rng }
  for _ in 0..3 {
    // The last of these may be kept, and with it all the slots.
    litter = List.filled_by(5000, _ => world.yard.create())
    if world.rng.below(2) == 0 { world.yard.add_root(litter[4999]) }
    world.yard.collect_all()
    world.yard.trim()

    for _ in 0..1 + world.rng.below(2000) { world.objects.push(world.yard.create(links: 3)) }
    world.chain(is_shuffled: true)
    for _ in 0..5 * world.yard.car_count() { world.step() }
  }
}

test "no step asks for memory for a notice, and taking one asks for none" {
  var yard = Yard.new(1024)
  rooms = if each(false, true) {
    add_ring(edit yard, 20_000)
  } else {
    List.filled_by(20_000, number => add_small_room(edit yard, number))
  }

  // A copy's lists have no room to spare, so this is the worst case for a step.
  var unwatched = copy yard
  for number, room in rooms { yard.watch(room, number) }
  var watched = copy yard
  while watched.car_count() > 0 {
    expect sim.bytes_allocated(() => { watched.step() })
      == sim.bytes_allocated(() => { unwatched.step() })
  }

  var taken = 0
  expect sim.bytes_allocated(() => {
    while watched.take_notice() is not none { taken += 1 }
  }) == 0

  expect taken == rooms.size
}

// Makes 200 watched rooms that nothing leads to, and then takes the steps and the notices.
fn play_litter_tick(edit yard: Yard, tick: Int, edit notice_counts: [u8]) {
  for tag in 200 * tick..200 * (tick + 1) { yard.watch(yard.create(links: 3, bytes: 16), tag) }
  for _ in 0..yard.steps_due() { yard.step() }
  while yard.take_notice() is some(notice) { notice_counts[notice.tag] += 1 }
}

test "a game that watches all of its litter doesn't need more and more memory" {
  var yard = Yard.new(), notice_counts = List.filled(2_000_000, u8(0))
  for tick in 0..1000 { play_litter_tick(edit yard, tick, edit notice_counts) }

  // The yard holds at least what a copy of it takes, and can't grow by more than it asks for.
  var copies = List<Yard>()
  copies.reserve(1)
  held = sim.bytes_allocated(() => copies.push(copy yard))
  asked = sim.bytes_allocated(() => {
    for tick in 1000..10_000 { play_litter_tick(edit yard, tick, edit notice_counts) }
  })

  expect asked <= held

  yard.collect_all()
  while yard.take_notice() is some(notice) { notice_counts[notice.tag] += 1 }
  expect notice_counts.all(count => count == 1)
}
