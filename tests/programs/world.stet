// A town of 30,000 rooms holds an event that needs 2,970,000 more, while players come and go.
import railyard { Handle, Yard }
import ../rings { Layout, Ring, usual_room }
import ./step_log { StepLog }

pub const town_size = 30_000
pub const event_size = 2_970_000
const tick_count = 100_000

// The players are in the order that they joined, and the first `left` of them have left.
pub data World { yard: Yard, town: Ring, event: Ring, players: List<Handle> = [], left: Size = 0 }

pub fn World.new(is_watched: Bool = false, is_event_scattered: Bool = false) -> World {
  var yard = Yard.new()
  town = Ring.new(edit yard, town_size, Layout { is_watched })
  event = Ring.new(edit yard, event_size, Layout { is_watched, is_scattered: is_event_scattered })
  World { yard, town, event }
}

// Here the town has the highest handle slots.
pub fn World.with_event_first() -> World {
  var yard = Yard.new()
  event = Ring.new(edit yard, event_size)
  town = Ring.new(edit yard, town_size)
  World { yard, town, event }
}

// The event lives through one full collection, and is reclaimed by another.
pub fn World.collect_event(edit self) {
  @yard.collect_all()
  @event.unroot(edit @yard)
  @yard.collect_all()
}

// Trims a yard that has only the town left.
pub fn World.trim_to_town(edit self) {
  @yard.trim()
  if @yard.object_count() != town_size or @yard.car_count() != 74 { panic("the counts are wrong") }
  @town.check_is_intact(@yard)
}

pub fn World.join(edit self, count: Size) {
  for _ in 0..count {
    player = usual_room.create(edit @yard)
    @yard.add_root(player)
    @players.push(player)
  }
}

pub fn World.leave(edit self) {
  @yard.remove_root(@players[@left])
  @left += 1
}

// Replaces the oldest player on each tick, and takes the steps that are due.
pub fn World.play(edit self) -> StepLog {
  var log = StepLog {}
  for _ in 0..tick_count {
    @leave()
    @join(1)
    log.take_steps(edit @yard, @yard.steps_due())
  }

  log
}

pub fn World.check_survivors(self) {
  @town.check_is_intact(@yard)
  @event.check_is_gone(@yard)
  if not @players[@left..].all(player => @yard.has(player)) { panic("a player was lost") }
}

pub fn World.check_only_survivors_are_left(self) {
  @check_survivors()
  if @players[..@left].any(player => @yard.has(player)) { panic("a player who left is there") }
  if @yard.object_count() != town_size + @players.size - @left { panic("the count is wrong") }
}
