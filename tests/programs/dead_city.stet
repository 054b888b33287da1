// Runs a dead city up to one of the steps that reclaim it, so that test/work.sh can count its work.
import railyard { Yard }
import ../rings { Layout, Ring, bare_room }

pub type Stage = last_gathering | drop | first_recycling | last_recycling

// Takes all the steps before that stage's, and then `more`.
pub fn run_to(stage: Stage, room_count: Size, more: Size) {
  var yard = dead_city(room_count)
  for _ in 0..steps_before(stage, room_count) + more { yard.step() }
}

fn steps_before(stage: Stage, room_count: Size) -> Int {
  var yard = dead_city(room_count), before_gathered = 0, before_drop = 0
  loop {
    step = yard.step()
    if step.reclaimed_objects > 0 { break }
    if step.action == :emptied_car { before_gathered = before_drop }
    before_drop += 1
  }

  if yard.object_count() != 0 { panic("the city wasn't dropped whole") }
  match stage {
    :last_gathering => before_gathered
    :drop => before_drop
    :first_recycling => before_drop + 1
    :last_recycling => before_drop + yard.car_count()
  }
}

fn dead_city(room_count: Size) -> Yard {
  var yard = Yard.new(car_size: 256)
  _ = Ring.new(edit yard, room_count, Layout { room: bare_room, is_rooted: false })
  yard
}
