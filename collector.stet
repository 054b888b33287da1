// The steps of the train algorithm.
//
// Garbage is only ever wanted by trains that existed when it died, or by the next if it was a root.
// So a dead cycle gathers in one of those, which nothing behind it wants, and is dropped with it.

part of railyard

// Survivors and dead cycles are moved several times for each car that's freed, so collection has to
// run well ahead of creation. More steps would trade time for memory.
const steps_per_new_car = 12

pub type Action =
  | emptied_car    // The oldest car's survivors moved out, and the rest were reclaimed.
  | dropped_train  // Nothing outside the oldest train wanted it, so all of it was reclaimed.
  | recycled_car   // One car of a dropped train, and its handles, were made ready for reuse.

// What one step did.
pub data Step { action: Action, moved_bytes: Size, reclaimed_objects: Size }

// Does one small piece of collection. Any object that no root leads to may be reclaimed by it.
pub fn Yard.step(edit self) -> ignorable Step {
  @debt = max(@debt - @car_size(), 0)
  @barrier.flush()
  count_before = @object_count()
  (action, moved_bytes) = if @trains.has_scrap {
    @recycle_scrap()
    (Action.recycled_car, 0)
  } else if @barrier.is_oldest_wanted() {
    (Action.emptied_car, @empty_oldest_car())
  } else {
    @trains.drop_oldest()
    @barrier.set_oldest(@trains.oldest_track())
    (Action.dropped_train, 0)
  }

  Step { action, moved_bytes, reclaimed_objects: count_before - @object_count() }
}

// How many steps would keep pace with the objects that have been created. It's at least 1, since a
// game can abandon things without creating any. Steps that a tick has no time for stay due.
pub fn Yard.steps_due(self) -> Int { max(@debt / @car_size(), 1) }

// Steps until all that's unreachable has been reclaimed. This stops the world, so it's for tests,
// loading screens and the like.
pub fn Yard.collect_all(edit self) {
  last = @trains.newest() + 1
  while @trains.oldest <= last or @trains.has_scrap { @step() }
}

fn Yard.recycle_scrap(edit self) {
  car = @trains.uncouple_scrap()
  @trains.cars.each_object(car, (id, _) => @objects.remove(id))
  @trains.cars.give_back(car)
}

// Returns the number of bytes moved.
fn Yard.empty_oldest_car(edit self) -> Int {
  car = @trains.uncouple_oldest_car()
  var waiting = List<ObjectId>()
  @trains.cars.each_object(car, (id, _) => {
    @objects.prefetch(id)
    waiting.push(id)
  })

  var left = 0, stayed = 0, reclaimed = 0
  waiting.retain(id => {
    is_leaving = marks.is_leaving(@barrier.mark(id))
    if is_leaving { left += @move(id) }
    not is_leaving
  })

  // A link to an object is remembered unless it comes from in front. So taken in order, an object
  // that's still unwanted when its turn comes has no link to it from any that remains.
  for id in waiting {
    if not marks.is_leaving(@barrier.mark(id)) { @barrier.flush() }
    if marks.is_leaving(@barrier.mark(id)) {
      left += @move(id)
    } else if marks.is_wanted(@barrier.mark(id)) {
      stayed += @move(id)
    } else {
      reclaimed += @size_of(id)
      @objects.remove(id)
      @trains.count_reclaimed()
    }
  }

  @barrier.flush()
  @trains.cars.give_back(car)
  progress = left + reclaimed
  is_stalling = progress * 4 < @car_size()
  left + stayed + if is_stalling { @leave_early(@car_size() - progress) } else { 0 }
}

// Makes up for a car that did little to shorten the oldest train, by moving about `bytes` out of it
// from other cars. Otherwise a chain that points towards the front would give up one car for each
// lap of its train, and a train of n cars would take n * n / 2 steps. Returns the bytes moved.
fn Yard.leave_early(edit self, bytes: Int) -> Int {
  var moved = 0, skipped = 0, has_surveyed = false
  while moved + skipped * link_size < bytes and @barrier.is_oldest_wanted() {
    if @barrier.pop_known_leaving() is some(id) {
      if @barrier.is_leaving_oldest(id) { moved += @move(id) } else { skipped += 1 }
      @barrier.flush()
    } else {
      if has_surveyed { break }
      @survey()
      has_surveyed = true
    }
  }

  moved
}

// Looks in one more car for objects that were already leaving when their train became the oldest.
fn Yard.survey(edit self) {
  car = @trains.next_unsurveyed_car() else return
  @trains.cars.each_object(car, (id, _) => {
    if marks.is_leaving(@barrier.mark(id)) { @barrier.push_known_leaving(id) }
  })
}

// Moves a survivor to the back of the train that wants it, and returns its size.
fn Yard.move(edit self, id: ObjectId) -> Int {
  mark = @barrier.mark(id)
  track = if marks.is_root(mark) { @trains.newest_track() } else { marks.wanted_by(mark) }
  at = @trains.move(@objects.slot(id).address, track)
  @objects.move(id, at)
  @barrier.count_departures(Int(marks.is_leaving(mark)))
  @barrier.reset(id, track)

  if marks.is_root(mark) { @barrier.add_root(id) }
  for index in 0..@trains.cars.link_count(at) {
    @barrier.remember_link(id, @trains.cars.link(at, index))
  }

  @size_of(id)
}

fn Yard.size_of(self, id: ObjectId) -> Int { @trains.cars.size_of(@objects.slot(id).address) }
