// Carries the plan's lemmas over to a whole yard.

part of railyard

proof fn yard_follows_itself(yard: Yard) { claim yard.follows(yard) }

proof fn following_adds_up(first: Yard, second: Yard, third: Yard) {
  require second.follows(first), third.follows(second)

  claim third.follows(first)

  plan.following_adds_up(first.plan(), second.plan(), third.plan())
}

proof fn addresses_are_in_car(yard: Yard, car: Car) {
  require yard.trains.is_valid(), yard.trains.is_whole(car)

  claim every at: Address {
    not car.start <= at < car.end
      or (yard.trains.cars.number_of(at) == yard.trains.cars.number_of(car.start)
        and yard.trains.cars.offset_of(at) == at - car.start)
  }
}

// All that the rules say of one object's place and bytes.
proof fn object_is_sound(yard: Yard, id: ObjectId) {
  require yard.is_consistent(), yard.objects.is_taken(id)

  spec seat = yard.seats[id]

  claim seat.is_taken and yard.plan().describes(id, seat) and yard.plan().fits(seat)
  claim images.is_inside(yard.trains.cars.bodies, seat)
  claim images.spells(yard.trains.cars.bodies[seat.car], seat.offset, id, seat)

  images.object_is_written(yard.trains.cars.bodies, yard.seats, id)
}

// A write to one object's contents or weak links keeps the rules, and changes no other object.
proof fn cargo_write_is_sound(before: Yard, after: Yard, handle: Handle) {
  require before.is_sound(), before.id_of(handle) is not none

  spec seat = before.seat_of(handle)
  spec start = seat.offset + seat.size - seat.cargo_size()
  spec bodies = after.trains.cars.bodies

  require identical(after, Yard { ..before, trains: after.trains }),
    after.trains.has_only_rewritten(before.trains)
  require cars.differ_only_in(bodies, before.trains.cars.bodies, seat.car, start, seat.cargo_size())

  claim after.is_sound() and identical(after.plan(), before.plan())
  claim every other: Handle {
    other == handle
      or (after.bytes_of(other) == before.bytes_of(other)
        and after.weak_targets(other) == before.weak_targets(other))
  }

  id = before.id_of(handle) else never
  object_is_sound(before, id)
  trains.bytes_dont_matter(before.trains, after.trains)
  images.own_write_keeps_objects(
    bodies,
    after.seats,
    before.trains.cars.bodies,
    before.seats,
    id,
    start,
    seat.cargo_size(),
  )
}

proof fn watching_is_sound(before: Yard, after: Yard) {
  require before.is_sound(), after.objects.has_only_rewatched(before.objects)
  require identical(after, Yard { ..before, objects: after.objects })

  claim after.is_sound() and after.has_only_rewatched(before)

  plan.watching_is_sound(before.plan(), after.plan())
}

proof fn trimming_is_sound(before: Yard, after: Yard) {
  require before.is_sound(), before.barrier.is_flushed(), after.barrier.is_flushed()
  require after.trains.is_valid(), after.siding.is_empty()
  require after.objects.has_only_trimmed(before.objects),
    every handle: Handle {
      after.objects.find(handle) == before.objects.find(handle)
        and (after.objects.has_expired(handle) or not before.objects.has_expired(handle))
    }

  require after.barrier.oldest == before.barrier.oldest,
    after.barrier.marks == before.barrier.marks[..after.objects.size()],
    after.barrier.counts_as_well_as(before.barrier)
  require after.extra_roots == before.extra_roots,
    identical(after.plan(), Plan {
      ..before.plan(),
      seats: before.seats[..after.objects.size()],
      objects: after.objects,
      barrier: after.barrier,
    })

  require after.trains.cars.bodies.size == before.trains.cars.bodies.size
  require every number, _ in before.trains.berths {
    after.trains.cars.bodies.get(number) == before.trains.cars.bodies.get(number)
  }

  claim after.is_sound()
  claim every handle: Handle {
    after.leaves_alone(before, handle) and after.keeps_roots(before, handle)
  }

  plan.trimming_is_sound(before.plan(), after.plan())
  trains.trains_are_in_order(before.trains)
  prove every seat in before.seats { not seat.is_taken or before.plan().fits(seat) }
  images.trimming_keeps_objects(
    after.trains.cars.bodies, after.seats, before.trains.cars.bodies, before.seats,
  )
  prove every handle: Handle { after.id_of(handle) == before.id_of(handle) }
  prove every handle: Handle { after.seat_of(handle) == before.seat_of(handle) }
  prove every handle: Handle { after.cargo_of(handle) == before.cargo_of(handle) }
}

proof fn restacking_is_sound(before: Yard, after: Yard) {
  require after.barrier.has_only_restacked(before.barrier),
    identical(after, Yard { ..before, barrier: after.barrier })

  claim if before.is_between_cars() { after.is_between_cars() and after.follows(before) }

  if before.is_between_cars() {
    plan.noting_is_sound(before.plan(), after.barrier, before.trains.front(), [])
    yard_follows_itself(before)
  }
}

// A run of objects that `move_small` is copying from one car to the room at the back of a train.
spec data Run {
  before: Plan,
  bodies: List<List<u8>>,
  source: CarNumber,
  track: Track,
  car: CarNumber,
  start: Int,
}

// The plan as it will be once the trains are told that `moved` bytes were filled.
spec fn Run.plan(self, seats: [Seat], objects: HandleTable, barrier: Barrier, moved: Int) -> Plan {
  Plan { ..@before, seats, objects, barrier, berths: trains.filled_by(@before.berths, @car, moved) }
}

spec fn Run.can_start(self) -> Bool {
  @before.is_sound()
    and images.hold(@bodies, @before.seats)
    and @before.is_loose(@source)
    and trains.has_boarded(@before.berths, @before.berths, @track, @car, @start, 0)
}

spec fn Run.has_reached(self, now: Plan, copies: [u8]) -> Bool {
  now.is_sound()
    and now.follows(@before)
    and now.has_unloaded(@before, @source, copies.size)
    and images.are_copied(copies, @car, @start, now.seats, @bodies, @before.seats)
}

// The first `small_size` bytes at an object's seat have its header, and all of it if it's small.
proof fn small_object_is_read(run: Run, now: Plan, copies: [u8], id: ObjectId, object: [u8]) {
  require run.can_start(), run.has_reached(now, copies), id < now.seats.size

  spec seat = now.seats[id]

  require seat.is_taken, seat.car == run.source, run.source < run.bodies.size
  require cars.is_copy(object, 0, run.bodies[run.source], seat.offset, small_size),
    object.size == small_size

  claim id < run.before.seats.size and seat == run.before.seats[id]
  claim cars.has_header(object, 0, id, seat.links.size, seat.cargo_size())
  claim if seat.size <= small_size and seat.links.size <= few_links {
    object[..seat.size] == images.image(run.bodies, seat)
      and cars.targets_in(
        object[header_size..header_size + few_links * cars.link_size],
        seat.links.size,
      ) == seat.links
  }

  images.object_is_written(run.bodies, run.before.seats, id)
}

proof fn run_goes_on(
  run: Run,
  now: Plan,
  copies: [u8],
  marked: Barrier,
  next: Plan,
  more: [u8],
  id: ObjectId,
) {
  require run.can_start(), run.has_reached(now, copies), next.has_moved(now, marked, id)
  require id < run.before.seats.size,
    now.seats[id] == run.before.seats[id],
    now.seats[id].car == run.source
  require next.seats[id].car == run.car, next.seats[id].offset == run.start + copies.size
  require more == copies + images.image(run.bodies, now.seats[id]),
    more.size == copies.size + now.seats[id].size

  claim run.has_reached(next, more)

  plan.move_is_sound(now, marked, next, id)
}

// Between steps, an object that has a slot and isn't present is in the scrap.
proof fn cars_are_in_trains(yard: Yard) {
  require yard.is_between_cars()

  claim yard.plan().has_no_stray_cars()
  claim every id: ObjectId {
    not yard.objects.is_taken(id)
      or yard.plan().is_present(id)
        != (yard.trains.has_scrap and yard.objects.slot(id).track() == yard.trains.scrap_track)
  } by {
    plan.seat_is_sound(yard.plan(), id)
  }

  trains.trains_are_in_order(yard.trains)
  prove every car, _ in yard.trains.berths { not yard.plan().is_loose(car) }
}

proof fn no_link_dangles(yard: Yard, id: ObjectId) {
  require yard.is_sound(), yard.plan().is_present(id)

  claim every target in yard.seats[id].links {
    (target != no_object) == yard.plan().is_present(target)
  }

  plan.seat_is_sound(yard.plan(), no_object)
}

proof fn object_survives(before: Yard, after: Yard, handle: Handle) {
  require before.is_sound(), after.is_sound(), after.follows(before)

  claim if after.id_of(handle) is not none {
    after.keeps(before, handle)
  } else {
    after.is_gone(handle) or not (before.is_gone(handle) or before.id_of(handle) is not none)
  }

  unfold after.plan().follows(before.plan())
  if after.id_of(handle) is some(id) {
    unfold images.are_intact(
      after.trains.cars.bodies, after.seats, before.trains.cars.bodies, before.seats,
    )
    prove after.keeps_cargo(before, handle) and after.seats[id].links == before.seats[id].links
    no_link_dangles(after, id)
  }
}

proof fn path_survives(before: Yard, after: Yard, path: [Handle], at: Int) {
  require before.is_sound(),
    after.is_sound(),
    after.follows(before),
    before.is_path(path),
    0 <= at < path.size

  claim after.keeps(before, path[at])

  unfold after.plan().follows(before.plan())
  if at > 0 {
    path_survives(before, after, path, at - 1)
    source = after.id_of(path[at - 1]) else never
    prove after.seats[source].links == before.seats[source].links
    no_link_dangles(after, source)
  }

  prove after.id_of(path[at]) is not none
  object_survives(before, after, path[at])
}
