// The steps of the train algorithm.
//
// Garbage is only ever wanted by trains that existed when it died, or by the next if it was a root.
// So a dead cycle gathers in one of those, which nothing behind it wants, and is dropped with it.

part of railyard

// Survivors and dead cycles are moved several times for each car that's freed, so collection has to
// run well ahead of creation. More steps would trade time for memory.
const steps_per_new_car = 12

pub type Action =
  | emptied_car    // The oldest car's survivors moved out, and the rest were reclaimed.
  | dropped_train  // Nothing outside the oldest train wanted it, so all of it was reclaimed.
  | recycled_car   // One car of a dropped train, and its handles, were made ready for reuse.

// What one step did.
pub data Step { action: Action, moved_bytes: Size, reclaimed_objects: Size }

// Does one small piece of collection. Any object that no root leads to may be reclaimed by it.
pub fn Yard.step(edit self) -> ignorable Step {
  @debt = max(@debt - @trains.car_size, 0)
  count_before = @object_count()
  (action, moved_bytes) = if @trains.has_scrap() {
    @trains.recycle_scrap(id => @objects.remove(id))
    (Action.recycled_car, 0)
  } else if @trains.wanted_car() is not none {
    (Action.emptied_car, @empty_oldest_car())
  } else {
    @trains.drop_oldest()
    (Action.dropped_train, 0)
  }

  Step { action, moved_bytes, reclaimed_objects: count_before - @object_count() }
}

// How many steps would keep pace with the objects that have been created. It's at least 1, since a
// game can abandon things without creating any. Steps that a tick has no time for stay due.
pub fn Yard.steps_due(self) -> Int { max(@debt / @trains.car_size, 1) }

// Steps until all that's unreachable has been reclaimed. This stops the world, so it's for tests,
// loading screens and the like.
pub fn Yard.collect_all(edit self) {
  last = @trains.newest() + 1
  while @trains.oldest <= last or @trains.has_scrap() { @step() }
}

// Returns the number of bytes moved. A moved object's links pass through the barrier, which adds
// its neighbours in this car to the remembered set, so that set is also the list of what's left to
// trace.
fn Yard.empty_oldest_car(edit self) -> Int {
  car = @trains.uncouple_oldest_car()

  // A step mostly waits for handle table entries, so it asks for them all before it needs any.
  @trains.body(car).each_id(id => @objects.prefetch(id))

  var left = 0, stayed = 0
  while @trains.take_leaving(car) is some(id) { left += @move(id) }
  while @trains.take_staying(car) is some(id) {
    // An object that a later train wanted too has already left.
    if @place(id).car == car { stayed += @move(id) }
  }

  @trains.recycle_uncoupled(car, id => @objects.remove(id))
  left + stayed + @leave_early(stayed)
}

// Makes up for the bytes that only went to the back of the oldest train, by moving as many out of
// it from other cars. Otherwise a chain that points towards the front would give up one car for
// each lap of its train, and a train of n cars would take n * n / 2 steps. Returns the bytes moved.
fn Yard.leave_early(edit self, bytes: Int) -> Int {
  var moved = 0
  while moved < bytes and @trains.wanted_car() is some(car) {
    moved += @move(
      @trains.take_leaving(car) else panic("a wanted car has an object that's leaving")
    )
  }

  moved
}

// Moves a survivor to the back of the train that wants it, and returns its size.
fn Yard.move(edit self, id: ObjectId) -> Int {
  edit object = @objects.entry(id)
  is_root = object.root_count > 0
  size = @trains.body(object.place.car).size_of(object.place.offset)
  place = @trains.move(object.place, if is_root { @trains.newest() } else { object.wanted_by })
  object.place = place

  // No car that links to it is behind it now.
  object.wanted_by = no_train

  if is_root { @remember_root(id) }
  for index in 0..@trains.body(place.car).link_count(place.offset) {
    target = @trains.body(place.car).link(place.offset, index)
    if target != no_object { @remember_link(place.car, target) }
  }

  size
}
