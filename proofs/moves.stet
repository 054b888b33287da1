// Moving a wanted object keeps the plan sound.

part of plan

// What both `move` and `move_small` do for an object. `marked` is the barrier once that has its new
// mark, and before its links are remembered.
pub spec fn Plan.has_moved(self, before: Plan, marked: Barrier, id: ObjectId) -> Bool {
  if id >= min(min(@seats.size, before.seats.size), before.barrier.marks.size) { return false }
  (was, seat, mark) = (before.seats[id], @seats[id], before.barrier.marks[id])
  was.is_taken
    and was.track == @front
    and not before.is_passed_over(was)
    and marks.lead(mark) >= 1
    and @front == before.front
    and @train_count == before.train_count
    and @offset_bits == before.offset_bits
    and @passed == before.passed
    and @seats == before.seats.with_item_at(id, seat)
    and seat.is_like(was)
    and trains.has_boarded(@berths, before.berths, seat.track, seat.car, seat.offset, seat.size)
    and @objects.has_moved(before.objects, id)
    and @objects.slot(id).track() == seat.track
    and @is_address_of(@objects.slot(id).address(), seat)
    and seat.track == marks.track(before.mark_after_move(mark))
    and marked.has_new_mark(before.barrier, id, before.mark_after_move(mark))
    and @barrier.has_noted(marked, seat.track, seat.links)
}

pub spec fn Plan.newest(self) -> Track { (@front + @train_count - 1).floor_mod(marks.track_count) }

pub spec fn Plan.mark_after_move(self, mark: Mark) -> Mark { marks.after_move(mark, @newest()) }

pub proof fn move_is_sound(before: Plan, marked: Barrier, after: Plan, id: ObjectId) {
  require before.is_sound(), after.has_moved(before, marked, id)

  spec was = before.seats[id]

  claim after.is_sound() and after.follows(before)
  claim after.has_unloaded(before, was.car, was.size)

  move_keeps_layout(before, marked, after, id)
  move_keeps_marks(before, marked, after, id)
  move_keeps_links(before, marked, after, id)
}

// An object goes to a train that exists, and that's no older than any which its mark remembers.
pub proof fn destination_exists(plan: Plan, id: ObjectId) {
  require plan.is_sound(), plan.is_present(id), plan.seats[id].track == plan.front
  require marks.lead(plan.barrier.marks[id]) >= 1

  spec mark = plan.barrier.marks[id]

  claim marks.lead(mark) - 1
    <= plan.rank(marks.track(plan.mark_after_move(mark)))
    < plan.train_count
  claim marks.track(mark) == plan.front
}

proof fn move_keeps_layout(before: Plan, marked: Barrier, after: Plan, id: ObjectId) {
  require before.is_sound(), after.has_moved(before, marked, id)

  claim after.seats_fit()
  claim are_apart(after.seats) by { unfold are_apart(before.seats) }
  claim after.slots_agree()
}

proof fn move_keeps_marks(before: Plan, marked: Barrier, after: Plan, id: ObjectId) {
  require before.is_sound(), after.has_moved(before, marked, id)

  claim after.wants_can_be_met() and after.roots_are_remembered() and after.follows(before)

  destination_exists(before, id)
  middle = Plan { ..after, barrier: marked }
  prove every other in 0..before.seats.size { after.is_present(other) == before.is_present(other) }
  prove middle.slots_agree() by {
    unfold before.slots_agree()
    unfold middle.slots_agree()
  }

  prove middle.wants_can_be_met() by {
    unfold before.wants_can_be_met()
    unfold middle.wants_can_be_met()
  }

  noting_keeps_wants(middle, after.barrier, after.seats[id].track, after.seats[id].links)
  noting_forgets_nothing(marked, after.barrier, after.seats[id].track, after.seats[id].links)
  prove middle.roots_are_remembered() by {
    unfold before.roots_are_remembered()
    unfold middle.roots_are_remembered()
  }

  prove after.roots_are_remembered() by {
    unfold after.roots_are_remembered()
    unfold middle.roots_are_remembered()
  }

  prove after.follows(before) by { unfold after.follows(before) }
}

proof fn noting_keeps_wants(plan: Plan, barrier: Barrier, source: Track, targets: [ObjectId]) {
  require plan.slots_agree(), plan.wants_can_be_met(), 2 <= plan.train_count <= max_trains
  require barrier.has_noted(plan.barrier, source, targets),
    every id in targets { plan.may_want(source, id) }

  spec after = Plan { ..plan, barrier }

  claim after.wants_can_be_met()
}

proof fn noting_forgets_nothing(
  before: Barrier,
  after: Barrier,
  source: Track,
  targets: [ObjectId],
) {
  require after.has_noted(before, source, targets)

  claim every from: Track {
    every id in 0..before.marks.size { not before.remembers(from, id) or after.remembers(from, id) }
  }
}

proof fn move_keeps_links(before: Plan, marked: Barrier, after: Plan, id: ObjectId) {
  require before.is_sound(), after.has_moved(before, marked, id)

  claim after.links_are_safe()

  prove every source, seat in after.seats {
    every target in seat.links {
      not after.is_present(source) or after.is_passed_over(seat) or after.is_safe(seat, target)
    }
  } by {
    move_keeps_link(before, marked, after, id, source, target)
  }
}

proof fn move_keeps_link(
  before: Plan,
  marked: Barrier,
  after: Plan,
  id: ObjectId,
  source: Int,
  target: ObjectId,
) {
  require before.is_sound(), after.has_moved(before, marked, id)
  require after.is_present(source),
    not after.is_passed_over(after.seats[source]),
    after.seats[source].links.has(target)

  spec seat = after.seats[source]

  claim after.is_safe(seat, target)

  destination_exists(before, id)
  noting_forgets_nothing(marked, after.barrier, after.seats[id].track, after.seats[id].links)
  seat_is_sound(before, source)
  prove before.is_safe(before.seats[source], target)
  if target != no_object { seat_is_sound(before, target) }
}

// All that the rules say of one object's place.
pub proof fn seat_is_sound(plan: Plan, id: Int) {
  require plan.is_sound(), 0 <= id < plan.seats.size

  spec seat = plan.seats[id]

  claim plan.objects.is_taken(id) == seat.is_taken
  claim if seat.is_taken { plan.describes(id, seat) and plan.fits(seat) }
}

pub proof fn unfilled_bytes_are_free(plan: Plan, car: CarNumber, size: Int) {
  require plan.is_sound()

  claim every seat in plan.seats {
    not seat.is_taken or seat.misses(car, plan.berth(car).filled, size)
  }
}

pub proof fn following_adds_up(first: Plan, second: Plan, third: Plan) {
  require second.follows(first), third.follows(second)

  about second.follows(first), third.follows(second)
  claim third.follows(first)
}

// The barrier may be told of more links from a train that exists, or be flushed, at any time.
pub proof fn noting_is_sound(plan: Plan, barrier: Barrier, source: Track, targets: [ObjectId]) {
  require plan.is_sound(),
    barrier.has_noted(plan.barrier, source, targets),
    plan.rank(source) < plan.train_count

  spec after = Plan { ..plan, barrier }

  claim after.is_sound() and after.follows(plan)

  noting_keeps_wants(plan, barrier, source, targets)
  noting_forgets_nothing(plan.barrier, barrier, source, targets)
  prove after.seats_fit()

  prove after.links_are_safe()
}

pub proof fn recounting_is_sound(plan: Plan, barrier: Barrier) {
  require plan.is_sound(), barrier.has_only_recounted(plan.barrier)

  spec after = Plan { ..plan, barrier }

  claim after.is_sound() and after.follows(plan)

  prove after.seats_fit()

  prove after.slots_agree()
}
