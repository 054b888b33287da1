// Players come and go while steps alone reclaim an event, and its millions of slots fall vacant.
// This prints the time of each step.
import ./world { World }

fn main() {
  var world = World.new()
  world.join(100)
  world.event.unroot(edit world.yard)
  log = world.play()
  world.check_survivors()
  log.print()
}
