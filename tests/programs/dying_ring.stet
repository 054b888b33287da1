// Abandons a huge ring whose rooms are all watched, and which a crowd of players remember by weak
// links. It checks the outcome, and prints the time of each step.
import railyard { Handle, Yard }
import ../rings { Layout, Ring }
import ./step_log { StepLog }

const room_count = 3_000_000
const player_count = 300_000
const step_count = 40_000

fn check_is_forgotten(yard: Yard, ring: Ring, players: [Handle]) {
  ring.check_is_gone(yard)
  if players.any(player => yard.weak_link(player, 0) is not none) {
    panic("a weak link isn't empty")
  }
}

fn main() {
  var yard = Yard.new(), log = StepLog {}
  ring = Ring.new(edit yard, room_count, Layout { is_watched: true })
  players = List.filled_by(player_count, _ => yard.create(weak_links: 1))
  for player in players {
    yard.add_root(player)
    yard.set_weak_link(player, 0, ring.rooms[0])
  }

  yard.collect_all()
  ring.unroot(edit yard)
  log.take_steps(edit yard, step_count)
  check_is_forgotten(yard, ring, players)

  // These take slots that the rooms had, while the rooms' notices are waiting.
  for _ in 0..1000 { yard.add_root(yard.create()) }
  ring.check_notices(edit yard)
  check_is_forgotten(yard, ring, players)
  log.print()
}
