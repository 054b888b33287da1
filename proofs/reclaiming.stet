// Emptying a car and dropping a train keep the plan sound.

part of plan

pub proof fn uncoupling_is_sound(before: Plan, after: Plan, track: Track, car: CarNumber) {
  require before.is_sound(),
    before.is_emptying(none),
    trains.has_uncoupled(after.berths, before.berths, track, car)
  require identical(after, Plan { ..before, berths: after.berths, passed: 0 })

  claim after.is_sound() and after.follows(before) and after.is_emptying(car)
  claim every other: CarNumber { after.uncounted(other) == before.uncounted(other) }

  prove after.seats_fit()

  prove after.slots_agree()

  prove after.wants_can_be_met() and after.roots_are_remembered()
  prove after.links_are_safe() by {
    unfold before.links_are_safe()
    unfold after.links_are_safe()
  }
}

// An object can be removed if its train was dropped, or if it's unwanted when its turn comes.
pub proof fn removal_is_sound(before: Plan, after: Plan, id: ObjectId) {
  require before.is_sound(), id < before.seats.size, before.seats[id].is_taken

  spec was = before.seats[id]

  require before.is_emptying(was.car),
    after.objects.has_removed(before.objects, id),
    after.passed >= before.passed
  require identical(after, Plan {
    ..before,
    seats: before.seats.with_item_at(id, Seat {}),
    objects: after.objects,
    passed: after.passed,
  })

  require not before.is_present(id)
    or (was.track == before.front
      and after.passed == was.offset
      and before.barrier.is_flushed()
      and marks.lead(before.barrier.marks[id]) == 0)

  claim after.is_sound() and after.follows(before)
  claim every car: CarNumber {
    after.uncounted(car) == before.uncounted(car) + if car == was.car { was.size } else { 0 }
  }

  seat_is_sound(before, id)
  prove not before.is_root(id)
  prove after.seats_fit()

  prove after.slots_agree()

  prove after.wants_can_be_met() and after.roots_are_remembered()

  // Any object that still links to this one is in front of it, and so has been passed over.
  prove every source, seat in before.seats {
    source == id
      or not before.is_present(source)
      or not before.is_safe(seat, id)
      or after.is_passed_over(seat)
  }

  prove after.links_are_safe()
}

// A car's count of vacated bytes may change, and it can be given back once no object is in it.
pub proof fn vacating_is_sound(before: Plan, after: Plan, car: CarNumber) {
  require before.is_sound(), identical(after, Plan { ..before, berths: after.berths })
  require trains.differ_only_at(after.berths, before.berths, car), before.berths.has(car)
  require if after.berths.has(car) {
    after.berth(car) == Berth { ..before.berth(car), vacated: after.berth(car).vacated }
  } else {
    load(before.seats, car) == 0
  }

  claim after.is_sound() and after.follows(before)

  prove after.seats_fit()

  prove after.links_are_safe()
}

// If nothing is leaving the oldest train, then it has no root, and no later train links to it.
pub proof fn dropping_is_sound(before: Plan, after: Plan) {
  require before.is_sound(), before.barrier.is_flushed(), before.has_no_stray_cars()
  require every id in 1..before.barrier.marks.size {
    not barrier.leaves(before.barrier.marks[id], before.front)
  }

  require after.barrier.is_flushed(),
    after.barrier.marks == before.barrier.marks,
    after.barrier.oldest == after.front
  require before.rank(after.front) == 1
  require identical(after, Plan {
    ..before,
    barrier: after.barrier,
    front: after.front,
    train_count: max(before.train_count - 1, 2),
  })

  claim after.is_sound() and after.follows(before)

  prove every id, seat in before.seats {
    after.is_present(id) == (before.is_present(id) and seat.track != before.front)
  } by {
    seat_is_sound(before, id)
  }

  prove every id, seat in before.seats {
    not seat.is_taken
      or (marks.track(before.barrier.marks[id]) == seat.track
        and (seat.track != before.front or marks.lead(before.barrier.marks[id]) < 2))
  }

  prove after.seats_fit()

  prove after.slots_agree()

  prove after.roots_are_remembered()

  prove after.links_are_safe()
}
