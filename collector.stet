// The steps of the train algorithm.
//
// Garbage is only ever wanted by trains that existed when it died, or by the next if it was a root.
// So a dead cycle gathers in one of those, which nothing behind it wants, and is dropped with it.

part of railyard

// Survivors and dead cycles are moved several times for each car that's freed, so collection has to
// run well ahead of creation. More steps would trade time for memory.
const steps_per_new_car = 12

// A step aims to take a quarter of a car out of the oldest train, so that a train of n cars goes in
// about 4n steps. The share is a trade: more makes steps longer, and less lets a chain hold up the
// garbage behind it for longer (tests/chains.tests).
const steps_per_old_car = 4

// How many objects `leave_early` fetches at once.
const early_batch = 32

// A chain only shows one object at a time, and in a large world each is a wait for memory. So
// `leave_early` fetches at most once for every 64 bytes of a car. An object with a link takes 16 or
// more, so that still moves a quarter of a car. A few fetches are quick, however small a car is.
const bytes_per_fetch = (header_size + cars.link_size) * steps_per_old_car
const min_fetches = 32

// Where a step sorts its car's objects. It's only kept between steps so that they needn't allocate.
data Siding {
  bins: [List<Address>; bin_count] = [List<Address>(); bin_count],
  unsorted: List<Address> = [],

  // The part of the next car that hasn't been prefetched.
  unfetched: Car = no_car,
}

// How many of a car's bytes have left the oldest train, gone to the back of it, or been reclaimed.
data Tally { left: Size, stayed: Size = 0, reclaimed: Size = 0 }

fn Tally.total(self) -> Int { @left + @stayed + @reclaimed }

pub type Action =
  | emptied_car    // The oldest car's survivors moved out, and the rest were reclaimed.
  | dropped_train  // Nothing outside the oldest train wanted it, so all of it was reclaimed.
  | recycled_car   // One car of a dropped train, and its handles, were made ready for reuse.

// What one step did. One that drops a train which the game had revived may also have emptied a car.
pub data Step { action: Action, moved_bytes: Size, reclaimed_objects: Size }

// Does one small piece of collection. Any object that no root leads to may be reclaimed by it.
pub fn Yard.step(edit self) -> ignorable Step {
  claim if (old self).is_sound() {
    @is_sound() and @follows(old self) and result.moved_bytes < 3 * @car_size()
  }

  claim @debt == max(old @debt - @car_size(), 0)

  @debt = max(@debt - @car_size(), 0)
  @flush()
  spec flushed = self
  count_before = @object_count()
  (action, moved_bytes) = if @trains.has_scrap {
    @recycle_scrap()
    (Action.recycled_car, 0)
  } else if @barrier.is_oldest_wanted() {
    @shorten_oldest_train()
  } else {
    @drop_oldest_train()
    (Action.dropped_train, 0)
  }

  proof if (old self).is_sound() { following_adds_up(old self, flushed, self) }
  Step { action, moved_bytes, reclaimed_objects: count_before - @object_count() }
}

// How many steps would keep pace with the objects that have been created. It's at least 1, since a
// game can abandon things without creating any. Steps that a tick has no time for stay due.
pub fn Yard.steps_due(self) -> Int {
  claim result >= 1

  // Nothing else in a yard's past makes a difference.
  claim if @debt < 2 * @car_size() { result == 1 } else { result == @debt / @car_size() }

  max(@debt / @car_size(), 1)
}

// Steps until all that's unreachable has been reclaimed, which settles the steps that were due.
// This stops the world, so it's for tests, loading screens and the like.
pub fn Yard.collect_all(edit self) {
  claim if (old self).is_sound() { @is_sound() and @follows(old self) }

  // As in a new yard, nothing is owed, and there's no credit.
  claim @debt == 0 and @steps_due() == 1

  // The notices of all the objects that have gone are ready.
  claim every notice: Notice {
    @owed(notice) == 0 or @has(notice.handle) or @ready_notices().has(notice)
  }

  last = @trains.newest() + 1
  while @trains.oldest <= last or @trains.has_scrap { @step() }
  @debt = 0
}

fn Yard.recycle_scrap(edit self) {
  spec is_ready = (old self).is_between_cars() and old @trains.has_scrap

  claim if is_ready { @is_between_cars() and @follows(old self) }

  car = @uncouple()
  @siding.unsorted.clear()
  @trains.cars.each_object(car, (id, at) => {
    invariant every listed in @siding.unsorted { car.start <= listed < car.end }

    @objects.prefetch(id)
    @siding.unsorted.push(at)
  })

  spec number = @trains.cars.number_of(car.start)
  var removed = 0
  for index in 0..@siding.unsorted.size {
    invariant if is_ready {
      @is_emptying(car, removed)
        and @follows(old self)
        and not @trains.is_running(@plan().berth(number).track)
    }

    at = @siding.unsorted[index]
    proof if is_ready { addresses_are_in_car(self, car) }
    removed += @remove(@trains.cars.id(at), at)
  }

  @give_back(car, removed)
}

// Empties the oldest car, and returns what came of that and the bytes moved.
//
// If that leaves the train dead, the next step drops it, unless the game has revived it by linking
// to one of its objects. Doing so before every step would hold up all the garbage in the yard, for
// a step for each object in the train. So a train that dies for a second time is dropped at once.
fn Yard.shorten_oldest_train(edit self) -> (Action, Int) {
  spec is_ready = (old self).is_at_rest() and not old @trains.has_scrap

  claim if is_ready {
    @is_at_rest() and @follows(old self) and result.1 < 3 * @car_size()
  }

  moved = @empty_oldest_car()
  @flush()
  if @barrier.is_oldest_wanted() { return (:emptied_car, moved) }
  if not @has_oldest_died {
    @has_oldest_died = true
    return (:emptied_car, moved)
  }

  @drop_oldest_train()
  (:dropped_train, moved)
}

// Returns the number of bytes moved.
fn Yard.empty_oldest_car(edit self) -> Int {
  spec is_ready = (old self).is_at_rest() and not old @trains.has_scrap

  claim if is_ready {
    @is_at_rest() and @follows(old self) and result < 3 * @car_size()
  }

  car = @uncouple()
  @siding.unfetched = @trains.next_car()
  left = @sort_and_move_leaving(car)
  tally = @settle_rest(proof_only(car), left)
  @give_back(car, tally.total())
  @trains.cars.prefetch_all(@siding.unfetched)
  tally.left + tally.stayed + @make_up_for_stall(tally.left + tally.reclaimed)
}

// Moves nearly all of the objects that will leave the train, and returns their size. The others are
// left in the `not_leaving` bin, in order.
inline fn Yard.sort_and_move_leaving(edit self, car: Car) -> Size {
  spec number = (old @trains).cars.number_of(car.start)
  spec is_ready = (old self).is_emptying(car, 0) and (old @siding).is_empty() and old @passed == 0

  claim if is_ready {
    @has_unloaded(old self, number, result) and @has_rest_of(car, result)
  }

  proof if is_ready { addresses_are_in_car(self, car) }
  @sort_car(car)
  left = @move_leaving(proof_only(number))

  // Those objects' links call for more.
  @sort_again()
  left + @move_leaving(proof_only(number))
}

// Moves or reclaims each object in the `not_leaving` bin, once `left` bytes have left the car.
//
// A link to an object is remembered unless it comes from in front. So in the car's order, an object
// that's still unwanted when its turn comes has no link to it from any that remains.
inline fn Yard.settle_rest(edit self, car: ProofOnly<Car>, left: Size) -> Tally {
  spec number = (old @trains).cars.number_of(car.start)
  spec is_ready = (old self).has_rest_of(car, left)
    and (old self).plan().berth(number).track == (old @trains).front()

  claim if is_ready {
    @is_emptying(car, result.total()) and @follows(old self) and @siding.is_empty()
  }

  proof if is_ready { addresses_are_in_car(self, car) }
  var tally = Tally { left }, done = 0, have_some_left = false
  while done < @siding.bins[not_leaving].size {
    invariant if is_ready { @is_emptying(car, tally.total()) and @follows(old self) }
    invariant if is_ready {
      @awaits_bin(not_leaving, done, number) and @plan().berth(number).track == @trains.front()
    }

    at = @siding.bins[not_leaving][done]
    id = @trains.cars.id(at)

    // The links of what has just moved are still in the barrier's queue, and one may want this
    // object. If it came from a later train, the object should leave too, and not go round again.
    // A link from this train only matters if nothing else wants the object.
    if have_some_left or not marks.is_wanted(@barrier.mark(id)) { @flush() }
    have_some_left = marks.is_leaving(@barrier.mark(id))
    if marks.is_wanted(@barrier.mark(id)) {
      (count, size) = @move_some(not_leaving, done)
      if have_some_left { tally.left += size } else { tally.stayed += size }
      done += count
    } else {
      tally.reclaimed += @remove(id, at)
      @trains.count_reclaimed()
      done += 1
    }
  }

  @siding.bins[not_leaving].clear()
  tally
}

// The oldest train is stalling if a car shortened it by less than a step's share. Then this moves
// objects out of its other cars. Returns the bytes moved.
inline fn Yard.make_up_for_stall(edit self, progress: Size) -> Int {
  claim if (old self).is_at_rest() {
    @is_at_rest() and @follows(old self) and result < 2 * @car_size()
  }

  is_stalling = progress * steps_per_old_car < @car_size()
  if is_stalling { @leave_early(@car_size() - progress) } else { 0 }
}

// Puts each of the car's objects in the bin for its mark, and asks for the slots that will change.
fn Yard.sort_car(edit self, car: Car) {
  claim if (old @siding).is_empty() { @siding.sorts(car) }

  @trains.cars.each_object(car, (id, at) => {
    invariant if (old @siding).is_empty() {
      @siding.sorts(car) and every sorted in @siding.bins[not_leaving] { sorted < at }
    }

    @objects.prefetch(id)
    @siding.bins[marks.bin(@barrier.mark(id))].push(at)
  })
}

fn Yard.sort_again(edit self) {
  claim every car: Car {
    if (old @siding).sorts(car) { @siding.sorts(car) }
  }

  swap(edit @siding.unsorted, edit @siding.bins[not_leaving])
  @siding.bins[not_leaving].clear()
  for index, at in @siding.unsorted {
    invariant if is_rising(@siding.unsorted) {
      every sorted in @siding.bins[not_leaving] {
        every later in index..@siding.unsorted.size { sorted < @siding.unsorted[later] }
      }
    }

    @siding.bins[marks.bin(@barrier.mark(@trains.cars.id(at)))].push(at)
  }
}

// Empties the bins of the objects that are leaving, and returns the bytes moved.
fn Yard.move_leaving(edit self, car: ProofOnly<CarNumber>) -> Size {
  spec is_ready = (old self).is_consistent()
    and every bin: Bin { (old self).awaits_bin(bin, 0, car) }

  claim if is_ready { @has_unloaded(old self, car, result) }
  claim every bin: Bin {
    @siding.bins[bin] == if bin > not_leaving { [] } else { (old @siding).bins[bin] }
  }

  var moved = 0
  for bin in not_leaving + 1..bin_count {
    var done = 0
    while done < @siding.bins[bin].size {
      invariant if is_ready { @has_unloaded(old self, car, moved) }

      proof if is_ready {
        prove (old self).awaits_bin(bin, 0, car) and @car_at(bin, done) == car
      }

      (count, size) = @move_some(bin, done)
      done += count
      moved += size
    }

    @siding.bins[bin].clear()
  }

  @flush()
  moved
}

// Moves at least one object from a bin, starting at `first`. Returns their number and their size.
fn Yard.move_some(edit self, bin: Bin, first: Size) -> (Size, Size) {
  spec car = (old self).car_at(bin, first)
  spec is_ready = (old self).is_consistent() and (old self).awaits_bin(bin, first, car)

  claim if is_ready { @has_unloaded(old self, car, result.1) }

  (count, size) = @move_small(bin, first)
  if count > 0 { (count, size) } else { (1, @move(@siding.bins[bin][first])) }
}

// Does what `move` would for each object from `first` on, for as long as they're small, have the
// same mark and fit in the same car. Returns their number and their size.
simd fn Yard.move_small(edit self, bin: Bin, first: Size) -> (Size, Size) {
  spec car = (old self).car_at(bin, first)
  spec is_ready = (old self).is_consistent() and (old self).awaits_bin(bin, first, car)

  claim if is_ready { @has_unloaded(old self, car, result.1) }
  claim if result.0 == 0 { result.1 == 0 }

  addresses = @siding.bins[bin][first..]
  mark = @barrier.mark(@trains.cars.id(addresses[0]))
  new_mark = @mark_after_move(mark)
  track = marks.track(new_mark)
  (start, limit) = @trains.room(track)
  if limit - start < small_size { return (0, 0) }

  spec run = Run {
    before: @plan(),
    bodies: @trains.cars.bodies,
    source: car,
    track,
    car: @trains.cars.number_of(start),
    start: @trains.cars.offset_of(start),
  }

  proof if is_ready {
    trains.trains_are_in_order(@trains)
    trains.room_is_free(@trains, track)
    prove run.has_reached(run.before, [])
    prove every from in addresses { @awaits(from, car) }
  }

  spec all_cars = @trains.cars
  var moved = 0, count = 0
  @trains.cars.fill_from(start, (edit room, others) => {
    source = others.body(addresses[0])
    unfetched = others.bytes_in(@siding.unfetched)
    for from in addresses {
      invariant 0 <= moved <= room.size and count >= 0 and (count > 0 or moved == 0)
      invariant if is_ready {
        run.has_reached(run.plan(@seats, @objects, @barrier, moved), room[..moved])
      }

      invariant if is_ready {
        every any_track: Track {
          @barrier.miscount(any_track)
            == (if barrier.leaves(mark, any_track) { count } else { 0 })
              - (if barrier.leaves(new_mark, any_track) { count } else { 0 })
        }
      }

      offset = others.offset(from)
      if moved > room.size - small_size or offset > source.size - small_size { break }
      object = source[offset..offset + small_size]
      (id, link_count, size) = cars.read_header(object)
      if size > small_size or link_count > few_links { break }

      // A mark may have risen since it was sorted, if the barrier's queue has filled.
      if @barrier.mark(id) != mark or not @barrier.has_room_for_few() { break }

      // Asking for the next car bit by bit hides the wait for it.
      cars.prefetch_small(unfetched, moved)

      spec now = run.plan(@seats, @objects, @barrier, moved)
      spec copies = room[..moved]
      @objects.move(id, from, start + moved, track)
      @barrier.set_mark(id, new_mark)
      spec marked = @barrier
      @barrier.remember_few(track, cars.first_links(object), link_count)
      room[moved..moved + small_size].copy_from(object)
      reseat(edit @seats, others, id, start + moved, track)
      proof if is_ready {
        next = run.plan(@seats, @objects, @barrier, moved + size)
        plan.seat_is_sound(now, id)
        prove now.seats[id].car == car and now.seats[id].offset == offset and offset >= now.passed
        small_object_is_read(run, now, copies, id, object)
        cars.stays_in_car(all_cars, start, start + moved)
        trains.room_fills_in_turn(run.before.berths, track, run.car, run.start, moved, size)

        // What was copied past the object's end isn't counted, and the next copy overwrites it.
        prove room[..moved + size] == copies + object[..size]
        run_goes_on(run, now, copies, marked, next, room[..moved + size], id)
      }

      moved += size
      count += 1
    }
  })

  proof if is_ready {
    bodies = @trains.cars.bodies
    plan.unfilled_bytes_are_free(run.before, run.car, limit - start)
    images.copying_keeps_objects(
      bodies,
      @seats,
      run.bodies,
      run.before.seats,
      run.car,
      run.start,
      moved,
      limit - start,
    )
    trains.bytes_dont_matter(old @trains, @trains)
  }

  @siding.unfetched.start += moved
  @trains.count_moved(track, count, moved)
  spec uncounted = @plan()
  @barrier.count_moves(mark, new_mark, count)
  proof if is_ready {
    prove identical(uncounted, run.plan(@seats, @objects, uncounted.barrier, moved))
    plan.recounting_is_sound(uncounted, @barrier)
  }

  (count, moved)
}

// Makes up for a car that did little to shorten the oldest train, by moving up to about `bytes` out
// of it from other cars. Otherwise a chain that points towards the front would give up one car for
// each lap of its train, and a train of n cars would take n * n / 2 steps. Returns the bytes moved.
//
// It only knows of objects that started leaving after their train became the oldest. The first lap
// finds all the others.
fn Yard.leave_early(edit self, bytes: Int) -> Int {
  spec is_ready = (old self).is_between_cars() and bytes > 0

  claim if is_ready {
    @is_between_cars() and @follows(old self) and result < bytes + @car_size()
  }

  var moved = 0, budget = bytes, looks = @car_size() / header_size
  var fetches = max(@car_size() / bytes_per_fetch, min_fetches)
  while moved < budget and looks > 0 and fetches > 0 {
    invariant if is_ready {
      @is_between_cars() and @follows(old self) and budget <= bytes and moved < bytes + @car_size()
    }

    @flush()
    if not (@barrier.is_oldest_wanted() and @barrier.knows_any_leaving()) { break }

    // They're scattered, so a few are fetched at once.
    fetches -= 1
    var ids = [no_object; early_batch], count = 0
    spec flushed = self
    while count < early_batch and looks > 0 and @barrier.pop_known_leaving() is some(id) {
      looks -= 1
      if not @barrier.is_leaving_oldest(id) { continue }
      @objects.prefetch(id)
      ids[count] = id
      count += 1
    }

    proof restacking_is_sound(flushed, self)
    for id in ids[..count] { @trains.cars.prefetch_object(@objects.slot(id).address()) }

    // With this many it's no chain, so the lap will make headway too, and the step can be short.
    // This much and what the oldest car gave up still come to a step's share.
    if count == early_batch { budget = bytes.ceil_div(steps_per_old_car) }
    for id in ids[..count] {
      invariant if is_ready {
        @is_between_cars()
          and @follows(old self)
          and budget <= bytes
          and moved < bytes + @car_size()
      }

      if moved >= budget {
        spec before = self
        @barrier.push_known_leaving(id)
        proof restacking_is_sound(before, self)
        continue
      }

      moved += @move_early(@objects.slot(id).address())
    }
  }

  moved
}

// Moves a survivor to the back of the train that wants it, and returns its size.
fn Yard.move(edit self, from: Address) -> Size {
  spec car = (old @trains).cars.number_of(from)
  spec is_ready = (old self).is_consistent()
    and (not (old self).plan().is_loose(car) or (old self).awaits(from, car))

  claim if is_ready { @has_unloaded(old self, car, result) }

  // The object was in the oldest train, and its bytes there are free now.
  claim if is_ready {
    @trains.berths.has(car)
      and @plan().berth(car).track == @trains.front()
      and images.are_free(@seats, car, @trains.cars.offset_of(from), header_size)
      and result <= @car_size()
  }

  (id, link_count, size) = @trains.cars.header(from)
  mark = @barrier.mark(id)
  new_mark = @mark_after_move(mark)
  track = marks.track(new_mark)
  to = @trains.move(from, size, track)
  @objects.move(id, from, to, track)
  @barrier.count_moves(mark, new_mark, 1)
  @barrier.set_mark(id, new_mark)
  spec marked = @barrier
  @barrier.remember_links(track, @trains.cars.links(from, link_count))
  reseat(edit @seats, @trains.cars, id, to, track)
  proof if is_ready {
    (was, seat, bodies, old_bodies) =
      ((old @seats)[id], @seats[id], @trains.cars.bodies, old @trains.cars.bodies)
    trains.trains_are_in_order(old @trains)
    object_is_sound(old self, id)
    prove size == was.size and link_count == was.links.size
    plan.destination_exists((old self).plan(), id)
    prove @trains.is_valid() and seat.offset == (old self).plan().berth(seat.car).filled
    plan.unfilled_bytes_are_free((old self).plan(), seat.car, size)
    images.one_copy_keeps_objects(bodies, old_bodies, old @seats, id, seat)
    images.links_are_written(
      bodies[car],
      was.offset,
      was.offset + header_size + link_count * cars.link_size,
      id,
      was,
    )
    plan.move_is_sound((old self).plan(), marked, @plan(), id)
    prove images.are_free(@seats, car, was.offset, header_size)
  }

  size
}

// Only a wanted object of the oldest train has anywhere to go.
inline fn Yard.mark_after_move(self, mark: Mark) -> Mark {
  require marks.is_wanted(mark), marks.track(mark) == @trains.oldest_track()

  claim result == @plan().mark_after_move(mark)
    and marks.lead(mark) >= 1
    and marks.track(mark) == @trains.front()

  marks.after_move(mark, @trains.newest_track())
}

inline fn Yard.flush(edit self) {
  claim @barrier.is_flushed() and identical(self, Yard { ..old self, barrier: @barrier })
  claim if (old self).is_consistent() { @has_unloaded_nothing(old self) }

  @barrier.flush()
  proof if (old self).is_consistent() {
    plan.noting_is_sound((old self).plan(), @barrier, @trains.front(), [])
  }
}

// Frees the slot of an object in the car that's being emptied, and returns its size.
inline fn Yard.remove(edit self, id: ObjectId, at: Address) -> Size {
  spec car = (old @trains).cars.number_of(at)
  spec track = (old self).plan().berth(car).track
  spec is_unwanted = track == (old @trains).front()
    and (old self).awaits(at, car)
    and (old @barrier).is_flushed()
    and marks.lead((old @barrier).marks.get(id) else 0) == 0
  spec is_ready = (old self).is_consistent()
    and (old self).plan().is_emptying(car)
    and (is_unwanted or not (old @trains).is_running(track))

  claim if is_ready { @has_unloaded(old self, car, result) }
  claim @passed == max(old @passed, @trains.cars.offset_of(at))

  @objects.remove(id, at)
  @seats = proof_only(plan.with_seat(@seats, id, Seat {}))
  @passed = proof_only(max(@passed, @trains.cars.offset_of(at)))
  size = @trains.cars.size_of(at)
  proof if is_ready {
    object_is_sound(old self, id)
    prove size == (old @seats)[id].size
    plan.removal_is_sound((old self).plan(), @plan(), id)
    images.intact_objects_are_held(@trains.cars.bodies, @seats, @trains.cars.bodies, old @seats)
  }

  size
}

// Takes the first car off the scrap, or if there's none, off the oldest train.
inline fn Yard.uncouple(edit self) -> Car {
  claim if (old self).is_between_cars() {
    @is_emptying(result, 0)
      and @follows(old self)
      and @passed == 0
      and @plan().berth(@trains.cars.number_of(result.start)).track
        == (if old @trains.has_scrap { @trains.scrap_track } else { @trains.front() })
  }

  car = if @trains.has_scrap { @trains.uncouple_scrap() } else { @trains.uncouple_oldest_car() }
  @passed = proof_only(0)
  proof if (old self).is_between_cars() {
    track = if old @trains.has_scrap { @trains.scrap_track } else { @trains.front() }
    plan.uncoupling_is_sound((old self).plan(), @plan(), track, @trains.cars.number_of(car.start))
  }

  car
}

inline fn Yard.give_back(edit self, car: Car, emptied: Size) {
  claim if (old self).is_emptying(car, emptied) {
    @is_between_cars() and @follows(old self) and emptied <= @car_size()
  }

  @trains.give_back(car, emptied)
  proof if (old self).is_emptying(car, emptied) {
    number = @trains.cars.number_of(car.start)
    prove (old self).plan().is_loose(number) and (old self).plan().uncounted(number) == emptied
    trains.trains_are_in_order(old @trains)
    plan.vacating_is_sound((old self).plan(), @plan(), number)
    yard_follows_itself(old self)
  }
}

// Moves an object out of a car that stays coupled, unless that was its last.
inline fn Yard.move_early(edit self, at: Address) -> Size {
  claim if (old self).is_between_cars() {
    @is_between_cars() and @follows(old self) and result <= @car_size()
  }

  size = @move(at)
  spec moved = self
  @trains.vacate(at, size)
  proof if (old self).is_between_cars() {
    car = @trains.cars.number_of(at)
    prove not moved.plan().is_loose(car) and moved.plan().uncounted(car) == size
    plan.vacating_is_sound(moved.plan(), @plan(), car)
    images.free_write_keeps_objects(
      @trains.cars.bodies,
      moved.trains.cars.bodies,
      @seats,
      car,
      @trains.cars.offset_of(at),
      4,
    )
    following_adds_up(old self, moved, self)
  }

  size
}

fn Yard.drop_oldest_train(edit self) {
  spec is_dead = (old self).is_between_cars()
    and (old @barrier).is_flushed()
    and not (old @barrier).is_oldest_wanted()

  claim if is_dead { @is_between_cars() and @follows(old self) }

  @trains.drop_oldest()
  @barrier.set_oldest(@trains.oldest_track())
  @has_oldest_died = false
  proof if is_dead {
    trains.trains_are_in_order(old @trains)

    plan.dropping_is_sound((old self).plan(), @plan())
  }
}
