// Draws a game, plays it, and trims its yard once. This prints by how many bytes that call raised
// the process's peak, beyond the size of the tables that the yard keeps. It only runs on Linux.
import cli
import railyard { Handle, Yard }
import random
import ./process

// Prints the room that `trim` needed in one game, beyond copies of the tables that it kept.
data Options { seed: Int }

Options is cli.Cli

// What becomes of a crowd of objects before the yard is trimmed.
type Fate = stays | abandoned | abandoned_but_last

// Litter is collected in small batches, so it leaves many notices and few slots.
type Crowd {
  size: Size,
  bytes: Size,
  fate: Fate,
  is_litter: Bool,
  is_watched: Bool,
  is_rooted_twice: Bool,
}

// It has up to 8,400,000 objects, and up to about 400 MB. Its size is often just over a power of
// two, where a table that doubles wastes the most.
fn Crowd.draw(edit rng: random.Rng) -> Crowd {
  bytes = [0, 16, 200, 2000][rng.below(4)]
  largest = 1 << min(23, (400_000_000 / (16 + bytes)).bit_width() - 1)
  Crowd {
    size: if rng.below(2) == 0 { largest + 1 } else { 1 + rng.below(largest) },
    bytes,
    fate: Fate.all[rng.below(3)],
    is_litter: rng.below(4) == 0,
    is_watched: rng.below(2) == 0,
    is_rooted_twice: rng.below(4) == 0,
  }
}

// This counts what the yard has to keep by README.md's figures, without asking the yard.
type Game {
  yard: Yard,
  slots: Size = 0,
  watched_slots: Size = 0,
  notices: Size = 0,
  extra_roots: Size = 0,
  most_cars: Size = 0,
}

fn Game.table_bytes(self) -> Int {
  @slots * 17 + @slots / 8 + @watched_slots * 8 + @notices * 24 + @extra_roots * 32 + @most_cars * 8
}

fn Game.create(edit self, crowd: Crowd) -> Handle {
  object = @yard.create(links: 1, bytes: crowd.bytes)
  @most_cars = max(@most_cars, @yard.car_count())
  if crowd.is_watched {
    @yard.watch(object, 0)
    @notices += 1
  }

  object
}

fn Game.drop_litter(edit self, crowd: Crowd) {
  for number in 0..crowd.size {
    _ = @create(crowd)
    if number % 500_000 == 0 { @yard.collect_all() }
  }
}

fn Game.add_chain(edit self, crowd: Crowd) {
  first = @create(crowd)
  var last = first
  for _ in 1..crowd.size {
    object = @create(crowd)
    @yard.set_link(last, 0, object)
    if crowd.fate == :stays and crowd.is_rooted_twice {
      for _ in 0..2 { @yard.add_root(object) }
      @extra_roots += 1
    }

    last = object
  }

  if crowd.fate == :abandoned { return }
  @yard.add_root(if crowd.fate == :stays { first } else { last })
  @slots = max(@slots, @yard.object_count())
  if crowd.is_watched { @watched_slots = @slots }
}

fn main() -> u8 {
  options = cli.read<Options>("headroom") catch e { return cli.report(e) }
  var rng = random.new(options.seed)
  var game = Game { yard: Yard.new(4096 << (2 * rng.below(4))) }
  for _ in 0..1 + rng.below(2) {
    crowd = Crowd.draw(edit rng)
    if crowd.is_litter { game.drop_litter(crowd) } else { game.add_chain(crowd) }
  }

  game.yard.collect_all()
  before = process.peak_bytes()
  game.yard.trim()
  Console.print("beyond_copies={process.peak_bytes() - before - game.table_bytes()}")
  0
}
