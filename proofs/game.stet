// The game's calls keep the plan sound.

part of plan

pub proof fn adding_is_sound(before: Plan, after: Plan, id: ObjectId, seat: Seat) {
  require before.is_sound(), before.has_no_stray_cars(), not before.objects.is_taken(id)
  require after.front == before.front,
    after.offset_bits == before.offset_bits,
    after.passed == before.passed
  require before.train_count <= after.train_count <= max_trains,
    after.rank(seat.track) == after.train_count - 1
  require after.seats == with_seat(before.seats, id, seat),
    seat.is_taken,
    seat.cargo_size() >= 0,
    seat.offset >= 0
  require every target in seat.links { target == no_object }
  require trains.has_boarded(
    after.berths, before.berths, seat.track, seat.car, seat.offset, seat.size,
  )
  require after.objects.differs_only_at(before.objects, id),
    after.objects.size() == after.seats.size
  require after.objects.is_taken(id), after.describes(id, seat)
  require after.barrier.has_new_mark(before.barrier, id, marks.unwanted(seat.track))

  claim after.is_sound() and after.has_unloaded_nothing(before) and not before.is_present(id)
  claim every other: ObjectId {
    after.is_present(other) == (other == id or before.is_present(other))
  }

  prove every other, its in before.seats { not its.is_taken or (other != id and before.fits(its)) }

  prove every other in 0..after.seats.size {
    after.is_present(other) == (other == id or before.is_present(other))
  }

  prove every car: CarNumber {
    load(after.seats, car) == load(before.seats, car) + seat.bytes_in(car)
  }

  prove are_apart(after.seats)

  prove after.seats_fit()

  prove after.slots_agree()

  prove after.wants_can_be_met()

  prove after.roots_are_remembered()

  prove every its in before.seats {
    every target in its.links {
      not its.is_taken or not before.is_safe(its, target) or after.is_safe(its, target)
    }
  }

  prove after.links_are_safe()
}

pub proof fn linking_is_sound(
  before: Plan,
  after: Plan,
  id: ObjectId,
  index: Int,
  target: ObjectId,
) {
  require before.is_sound(), before.is_present(id), target == no_object or before.is_present(target)
  require 0 <= index < before.seats[id].links.size,
    before.barrier.remembers(before.seats[id].track, target)
  require identical(after, Plan { ..before, seats: relinked(before.seats, id, index, target) })

  claim after.is_sound() and after.has_unloaded_nothing(before)

  prove after.slots_agree()

  prove after.wants_can_be_met()

  prove after.roots_are_remembered()

  prove after.links_are_safe()
}

pub proof fn watching_is_sound(before: Plan, after: Plan) {
  require before.is_sound(), after.objects.has_only_rewatched(before.objects)
  require identical(after, Plan { ..before, objects: after.objects })

  claim after.is_sound()

  prove after.slots_agree()
  prove after.links_are_safe()
}

// The slots, marks and seats after the last object can all go together.
pub proof fn trimming_is_sound(before: Plan, after: Plan) {
  require before.is_sound(), after.objects.has_only_trimmed(before.objects)
  require after.barrier.is_flushed(), before.barrier.is_flushed()
  require after.barrier.oldest == before.barrier.oldest,
    after.barrier.marks == before.barrier.marks[..after.objects.size()]
  require identical(after, Plan {
    ..before,
    seats: before.seats[..after.objects.size()],
    objects: after.objects,
    barrier: after.barrier,
  })

  claim after.is_sound()
  claim every car: CarNumber { load(after.seats, car) == load(before.seats, car) }
  claim every id in after.seats.size..before.seats.size { not before.seats[id].is_taken }
  claim every id: ObjectId {
    after.is_present(id) == before.is_present(id) and after.is_root(id) == before.is_root(id)
  }

  prove every id in after.seats.size..before.seats.size { not before.seats[id].is_taken }
  prove after.wants_can_be_met()
}

// `marked` is the barrier once the object's mark says whether it's a root. If it is, the barrier
// is then told that the next train wants it.
pub proof fn rooting_is_sound(
  before: Plan,
  marked: Barrier,
  after: Plan,
  id: ObjectId,
  mark: Mark,
) {
  require before.is_sound(),
    before.is_present(id),
    identical(after, Plan { ..before, barrier: after.barrier })

  spec source = marks.root_source(marks.track(mark))
  spec targets = if marks.is_root(mark) { [id][..] } else { [id][..0] }

  require marks.track(mark) == marks.track(before.barrier.marks[id]),
    marks.lead(mark) == marks.lead(before.barrier.marks[id])
  require marked.has_new_mark(before.barrier, id, mark),
    after.barrier.has_noted(marked, source, targets)

  claim after.is_sound()
  claim every other: ObjectId {
    after.is_root(other) == if other == id { marks.is_root(mark) } else { before.is_root(other) }
  }

  seat_is_sound(before, id)
  middle = Plan { ..before, barrier: marked }

  prove middle.wants_can_be_met()

  noting_keeps_wants(middle, after.barrier, source, targets)
  noting_forgets_nothing(marked, after.barrier, source, targets)
  prove after.seats_fit()

  prove after.slots_agree()

  prove after.links_are_safe()
}
