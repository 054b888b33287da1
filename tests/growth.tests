// A list that outgrows its room may be copied whole, and whether it is depends on the system and on
// what memory was let go before. So this counts the bytes that a call asks for, which are the most
// that it could have to copy or clear anywhere, and are the same in every run.
import railyard { Handle, Yard }
import random
import sim

// Both allow for lists that have just doubled.
const record_bytes_per_car = 128
const record_bytes_per_object = 40

// What a call may need however small a car is, for the barrier and for sorting.
const scratch_bytes = 8 * 1024

// `create` may also build these, and double the handle table.
const spare_cars = 16

type World { yard: Yard, car_size: Int, rng: random.Rng, objects: List<Handle> = [] }

// The bytes in a few cars, and in a small record for each of the yard's.
fn World.allowance(self) -> Int {
  6 * @car_size + record_bytes_per_car * @yard.car_count() + scratch_bytes
}

fn World.add(edit self, bytes: Size) {
  @objects.reserve(1)
  asked = sim.bytes_allocated(() => @objects.push(@yard.create(links: 3, bytes)))
  expect asked <= @allowance() + spare_cars * @car_size + record_bytes_per_object * @objects.size
}

// Links all the objects into a chain, in both directions, and roots its first.
fn World.chain(edit self, is_shuffled: Bool) {
  var order = copy @objects
  if is_shuffled { @rng.shuffle(edit order) }
  @yard.add_root(order[0])
  for at in 1..order.size {
    @set_link(order[at - 1], 0, order[at])
    @set_link(order[at], 1, order[at - 1])
  }
}

fn World.set_link(edit self, source: Handle, index: Int, target: Handle) {
  expect sim.bytes_allocated(() => @yard.set_link(source, index, target)) <= @allowance()
}

fn World.link_at_random(edit self) {
  (source, target) = (@rng.below(@objects.size), @rng.below(@objects.size))
  @set_link(@objects[source], 2, @objects[target])
}

fn World.step(edit self) {
  expect sim.bytes_allocated(() => { @yard.step() }) <= @allowance()
}

test "no call asks for memory in proportion to the bytes that the world holds" (seed: u32) {
  is_shuffled = each(false, true)
  var rng = random.new(seed)
  car_size = 512 + rng.below(16 * 1024)
  largest = car_size / (2 + rng.below(8))
  var world = World { yard: Yard.new(car_size), car_size, rng }

  // The heap grows as objects are created. Steps grow it too if the chain is shuffled, since they
  // then leave gaps in many cars as they move it to a newer train.
  for _ in 0..3 {
    car_count = world.yard.car_count() + 1 + world.rng.below(100)
    while world.yard.car_count() < car_count { world.add(world.rng.below(largest)) }
    world.chain(is_shuffled)
    for _ in 0..world.rng.below(20) { world.link_at_random() }
    for _ in 0..world.rng.below(5 * car_count) { world.step() }
  }
}
