// The steps of the train algorithm.
//
// Garbage is only ever wanted by trains that existed when it died, or by the next if it was a root.
// So a dead cycle gathers in one of those, which nothing behind it wants, and is dropped with it.

part of railyard

// Survivors and dead cycles are moved several times for each car that's freed, so collection has to
// run well ahead of creation. More steps would trade time for memory.
const steps_per_new_car = 12

// How many objects `leave_early` fetches at once.
const early_batch = 32

// Where a step sorts its car's objects. It's only kept between steps so that they needn't allocate.
data Siding {
  bins: [List<Address>; bin_count] = [List<Address>(); bin_count],
  unsorted: List<Address> = [],

  // The part of the next car that hasn't been prefetched.
  unfetched: Car = no_car,
}

pub type Action =
  | emptied_car    // The oldest car's survivors moved out, and the rest were reclaimed.
  | dropped_train  // Nothing outside the oldest train wanted it, so all of it was reclaimed.
  | recycled_car   // One car of a dropped train, and its handles, were made ready for reuse.

// What one step did.
pub data Step { action: Action, moved_bytes: Size, reclaimed_objects: Size }

// Does one small piece of collection. Any object that no root leads to may be reclaimed by it.
pub fn Yard.step(edit self) -> ignorable Step {
  @debt = max(@debt - @car_size(), 0)
  @barrier.flush()
  count_before = @object_count()
  (action, moved_bytes) = if @trains.has_scrap {
    @recycle_scrap()
    (Action.recycled_car, 0)
  } else if @barrier.is_oldest_wanted() {
    (Action.emptied_car, @empty_oldest_car())
  } else {
    @trains.drop_oldest()
    @barrier.set_oldest(@trains.oldest_track())
    (Action.dropped_train, 0)
  }

  Step { action, moved_bytes, reclaimed_objects: count_before - @object_count() }
}

// How many steps would keep pace with the objects that have been created. It's at least 1, since a
// game can abandon things without creating any. Steps that a tick has no time for stay due.
pub fn Yard.steps_due(self) -> Int { max(@debt / @car_size(), 1) }

// Steps until all that's unreachable has been reclaimed. This stops the world, so it's for tests,
// loading screens and the like.
pub fn Yard.collect_all(edit self) {
  last = @trains.newest() + 1
  while @trains.oldest <= last or @trains.has_scrap { @step() }
}

fn Yard.recycle_scrap(edit self) {
  car = @trains.uncouple_scrap()
  @trains.cars.each_object(car, (id, _) => @objects.prefetch(id))
  var removed = 0
  @trains.cars.each_object(car, (id, at) => {
    @objects.remove(id, at)
    removed += @trains.cars.size_of(at)
  })

  @trains.give_back(car, removed)
}

// Returns the number of bytes moved.
fn Yard.empty_oldest_car(edit self) -> Int {
  car = @trains.uncouple_oldest_car()
  @siding.unfetched = @trains.next_car()
  @sort_car(car)
  var left = @move_leaving(), stayed = 0, reclaimed = 0

  // Those objects' links call for more, and that's nearly all that will leave.
  @sort_again()
  left += @move_leaving()

  // A link to an object is remembered unless it comes from in front. So taken in order, an object
  // that's still unwanted when its turn comes has no link to it from any that remains.
  var done = 0, have_some_left = false
  while done < @siding.bins[not_leaving].size {
    at = @siding.bins[not_leaving][done]
    id = @trains.cars.id(at)
    if have_some_left or not marks.is_wanted(@barrier.mark(id)) { @barrier.flush() }
    have_some_left = marks.is_leaving(@barrier.mark(id))
    if marks.is_wanted(@barrier.mark(id)) {
      (count, size) = @move_some(not_leaving, done)
      if have_some_left { left += size } else { stayed += size }
      done += count
    } else {
      reclaimed += @trains.cars.size_of(at)
      @objects.remove(id, at)
      @trains.count_reclaimed()
      done += 1
    }
  }

  @siding.bins[not_leaving].clear()
  @trains.give_back(car, left + stayed + reclaimed)
  @trains.cars.prefetch_all(@siding.unfetched)
  progress = left + reclaimed
  is_stalling = progress * 4 < @car_size()
  left + stayed + if is_stalling { @leave_early(@car_size() - progress) } else { 0 }
}

// Puts each of the car's objects in the bin for its mark, and asks for the slots that will change.
fn Yard.sort_car(edit self, car: Car) {
  @trains.cars.each_object(car, (id, at) => {
    @objects.prefetch(id)
    @siding.bins[marks.bin(@barrier.mark(id))].push(at)
  })
}

fn Yard.sort_again(edit self) {
  swap(edit @siding.unsorted, edit @siding.bins[not_leaving])
  @siding.bins[not_leaving].clear()
  for at in @siding.unsorted {
    @siding.bins[marks.bin(@barrier.mark(@trains.cars.id(at)))].push(at)
  }
}

// Empties the bins of the objects that are leaving, and returns the bytes moved.
fn Yard.move_leaving(edit self) -> Int {
  var moved = 0
  for bin in not_leaving + 1..bin_count {
    var done = 0
    while done < @siding.bins[bin].size {
      (count, size) = @move_some(bin, done)
      done += count
      moved += size
    }

    @siding.bins[bin].clear()
  }

  @barrier.flush()
  moved
}

// Moves at least one object from a bin, starting at `first`. Returns their number and their size.
fn Yard.move_some(edit self, bin: Bin, first: Size) -> (Int, Int) {
  (count, size) = @move_small(bin, first)
  if count > 0 { (count, size) } else { (1, @move(@siding.bins[bin][first])) }
}

// Does what `move` would for each object from `first` on, for as long as they're small, have the
// same mark and fit in the same car. Returns their number and their size.
simd fn Yard.move_small(edit self, bin: Bin, first: Size) -> (Size, Size) {
  addresses = @siding.bins[bin][first..]
  mark = @barrier.mark(@trains.cars.id(addresses[0]))
  new_mark = marks.after_move(mark, @trains.newest_track())
  track = marks.track(new_mark)
  (start, limit) = @trains.room(track)
  if limit - start < small_size { return (0, 0) }

  var moved = 0, count = 0
  @trains.cars.fill_from(start, (edit room, others) => {
    source = others.body(addresses[0])
    unfetched = others.bytes_in(@siding.unfetched)
    for from in addresses {
      offset = others.offset(from)
      if moved > room.size - small_size or offset > source.size - small_size { break }
      object = source[offset..offset + small_size]
      (id, link_count, size) = cars.read_header(object)
      if size > small_size or link_count > few_links { break }

      // A mark may have risen since it was sorted, if the barrier's queue has filled.
      if @barrier.mark(id) != mark or not @barrier.has_room_for_few() { break }

      // Asking for the next car bit by bit hides the wait for it.
      cars.prefetch_small(unfetched, moved)

      @objects.move(id, from, start + moved, track)
      @barrier.set_mark(id, new_mark)
      @barrier.remember_few(track, cars.first_links(object), link_count)
      room[moved..moved + small_size].copy_from(object)
      moved += size
      count += 1
    }
  })

  @siding.unfetched.start += moved
  @trains.count_moved(track, count, moved)
  @barrier.count_moves(mark, new_mark, count)
  (count, moved)
}

// Makes up for a car that did little to shorten the oldest train, by moving about `bytes` out of it
// from other cars. Otherwise a chain that points towards the front would give up one car for each
// lap of its train, and a train of n cars would take n * n / 2 steps. Returns the bytes moved.
//
// It only knows of objects that started leaving after their train became the oldest. The first lap
// finds all the others.
fn Yard.leave_early(edit self, bytes: Int) -> Int {
  var moved = 0, budget = bytes, looks = @car_size() / header_size
  while moved < budget and looks > 0 {
    @barrier.flush()
    if not (@barrier.is_oldest_wanted() and @barrier.knows_any_leaving()) { break }

    // They're scattered, so a few are fetched at once.
    var ids = [no_object; early_batch], count = 0
    while count < early_batch and looks > 0 and @barrier.pop_known_leaving() is some(id) {
      looks -= 1
      if not @barrier.is_leaving_oldest(id) { continue }
      @objects.prefetch(id)
      ids[count] = id
      count += 1
    }

    for id in ids[..count] { @trains.cars.prefetch_object(@objects.slot(id).address()) }

    // With this many it's no chain, so the lap will make headway too, and the step can be short.
    if count == early_batch { budget = bytes.ceil_div(4) }
    for id in ids[..count] {
      if moved >= budget {
        @barrier.push_known_leaving(id)
        continue
      }

      at = @objects.slot(id).address()
      size = @move(at)
      @trains.vacate(at, size)
      moved += size
    }
  }

  moved
}

// Moves a survivor to the back of the train that wants it, and returns its size.
fn Yard.move(edit self, from: Address) -> Int {
  (id, link_count, size) = @trains.cars.header(from)
  mark = @barrier.mark(id)
  new_mark = marks.after_move(mark, @trains.newest_track())
  track = marks.track(new_mark)
  @objects.move(id, from, @trains.move(from, size, track), track)
  @barrier.set_mark(id, new_mark)
  @barrier.count_moves(mark, new_mark, 1)
  @barrier.remember_links(track, @trains.cars.links(from, link_count))
  size
}
