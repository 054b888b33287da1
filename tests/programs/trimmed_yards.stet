// Each of these games ends by trimming its yard, which the scripts then weigh.
import railyard { Yard }
import ./world { World }

// With enough ballast, the heap is at its peak at the end, and the rest of that peak is what the
// yard holds.
pub fn hold_with_ballast(yard: Yard, ballast_size: Size) {
  ballast = List.filled(ballast_size, u8(0))
  if ballast[yard.car_count()] > yard.object_count() { panic("this only keeps both alive") }
}

pub fn unwatched() -> Yard {
  var world = World.new()
  world.collect_event()
  world.trim_to_town()
  take world.yard
}

pub fn notices_taken() -> Yard {
  var world = World.new(is_watched: true)
  world.collect_event()
  world.event.check_notices(edit world.yard)
  world.trim_to_town()
  check_town_is_still_watched(world)
  take world.yard
}

pub fn notices_waiting() -> Yard {
  var world = World.new(is_watched: true)
  world.collect_event()
  world.trim_to_town()
  world.event.check_notices(edit world.yard)
  world.trim_to_town()
  check_town_is_still_watched(world)
  take world.yard
}

fn check_town_is_still_watched(world: World) {
  var yard = copy world.yard
  world.town.unroot(edit yard)
  yard.collect_all()
  world.town.check_notices(edit yard)
}

pub fn event_first() -> Yard {
  var world = World.with_event_first()
  world.collect_event()
  world.trim_to_town()
  take world.yard
}

pub fn town_abandoned_too() -> Yard {
  var world = World.with_event_first()
  world.collect_event()
  world.trim_to_town()
  world.town.unroot(edit world.yard)
  world.yard.collect_all()
  world.yard.trim()
  take world.yard
}

pub fn joined_after() -> Yard {
  var world = World.new()
  world.collect_event()
  world.join(1000)
  trim_to_survivors(world)
}

pub fn joined_after_scattered() -> Yard {
  var world = World.new(is_event_scattered: true)
  world.collect_event()
  world.join(1)
  trim_to_survivors(world)
}

pub fn stayed() -> Yard {
  var world = World.new()
  world.join(1)
  world.collect_event()
  trim_to_survivors(world)
}

pub fn replaced_once() -> Yard {
  var world = World.new()
  world.join(1)
  world.collect_event()
  world.yard.trim()
  world.leave()
  world.yard.collect_all()
  world.join(1)
  trim_to_survivors(world)
}

pub fn replaced_often() -> Yard {
  var world = World.new()
  world.join(100)
  world.collect_event()
  world.yard.trim()
  _ = world.play()
  world.yard.collect_all()
  trim_to_survivors(world)
}

// Steps alone reclaim the event, so the last players to leave may still be there.
pub fn never_collected() -> Yard {
  var world = World.new()
  world.join(100)
  world.event.unroot(edit world.yard)
  _ = world.play()
  world.yard.trim()
  world.check_survivors()
  take world.yard
}

fn trim_to_survivors(take world: World) -> Yard {
  world.yard.trim()
  world.check_only_survivors_are_left()
  take world.yard
}
