// A trimmed yard grows back to 3,000,000 rooms. This prints the time of each step after that.
import ../rings { Ring }
import ./step_log { StepLog }
import ./world { World, event_size, town_size }

const step_count = 40_000

fn main() {
  var world = World.new(), log = StepLog {}
  world.collect_event()
  world.trim_to_town()
  second = Ring.new(edit world.yard, event_size)
  log.take_steps(edit world.yard, step_count)

  if world.yard.object_count() != town_size + event_size { panic("the count is wrong") }
  world.check_survivors()
  second.check_is_intact(world.yard)
  log.print()
}
