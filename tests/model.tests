// Compares a Yard with a plain graph that never moves or reclaims anything.
import railyard { Handle, Yard }
import random

const max_links = 3
const max_bytes = 9
const largest_object = 12 + 4 * max_links + max_bytes

// Nodes refer to each other by their positions in the list of all that were ever created.
data Node { handle: Handle, links: List<Int?>, contents: List<u8>, root_count: Int = 0 }

// The first number of each move but `create` picks a node.
type Move =
  | create(links: u8, bytes: u8)
  | link(source: u8, index: u8, target: u8)
  | unlink(source: u8, index: u8)
  | write(node: u8, byte: u8)
  | add_root(u8)
  | remove_root(u8)
  | step

type Game { yard: Yard, car_size: Int, nodes: List<Node> = [] }

fn Game.new(car_size: Int) -> Game { Game { yard: Yard.new(car_size), car_size } }

fn Game.nodes_where(self, matches: fn(Node) -> Bool) -> List<Int> {
  List.filled_by(@nodes.size, at => at).filter(at => matches(@nodes[at]))
}

fn Game.present(self) -> List<Int> { @nodes_where(node => @yard.has(node.handle)) }

fn Game.reachable(self) -> List<Int> {
  var seen = Set<Int>(), pending = @nodes_where(node => node.root_count > 0)
  while pending.pop() is some(at) {
    if seen.has(at) { continue }
    seen.add(at)
    pending.extend(@nodes[at].links.filter_map(link => link))
  }

  seen.keys().sorted()
}

// Makes the move in both the yard and the graph, on nodes from `choices`.
fn Game.play(edit self, move: Move, choices: [Int]) {
  if choices.is_empty() and move is not (:create(_, _) | :step) { return }
  match move {
    :create(links, bytes) => @create(links % (max_links + 1), bytes % (max_bytes + 1))
    :link(source, index, target) => @set_link(pick(choices, source), index, pick(choices, target))
    :unlink(source, index) => @set_link(pick(choices, source), index, none)
    :write(choice, byte) => {
      edit node = @nodes[pick(choices, choice)]
      node.contents = List.filled_by(node.contents.size, at => byte +% u8(at))
      @yard.contents(node.handle).copy_from(node.contents)
    }
    :add_root(choice) => {
      edit node = @nodes[pick(choices, choice)]
      node.root_count += 1
      @yard.add_root(node.handle)
    }
    :remove_root(choice) => {
      roots = @nodes_where(node => node.root_count > 0)
      if roots.is_empty() { return }
      edit node = @nodes[pick(roots, choice)]
      node.root_count -= 1
      @yard.remove_root(node.handle)
    }
    :step => expect @yard.step().moved_bytes < 3 * @car_size
  }
}

fn pick(choices: [Int], choice: u8) -> Int { choices[Int(choice) % choices.size] }

fn Game.create(edit self, links: Size, bytes: Size) {
  handle = @yard.create(links, bytes)
  @nodes.push(Node { handle, links: List.filled(links, none), contents: List.filled(bytes, 0) })
}

fn Game.set_link(edit self, source: Int, choice: u8, target: Int?) {
  if @nodes[source].links.is_empty() { return }
  index = Int(choice) % @nodes[source].links.size
  @nodes[source].links[index] = target
  @yard.set_link(@nodes[source].handle, index, target.map(at => @nodes[at].handle))
}

// All that's reachable is present, and all that's present is as the game left it.
fn Game.expect_agreement(self) {
  for at in @reachable() { expect @yard.has(@nodes[at].handle) }
  present = @present()
  expect @yard.object_count() == present.size
  for at in present {
    node = @nodes[at]
    expect @yard.contents(node.handle) == node.contents
    expect @yard.link_count(node.handle) == node.links.size
    for index, link in node.links {
      expect @yard.link(node.handle, index) == link.map(target => @nodes[target].handle)
      if link is some(target) { expect @yard.has(@nodes[target].handle) }
    }
  }
}

fn Game.expect_exact_collection(edit self) {
  @yard.collect_all()
  @expect_agreement()
  expect @present() == @reachable()
}

fn random_move(edit rng: random.Rng) -> Move {
  [a, b, c] = rng.bytes(3) else panic("three bytes were asked for")
  match rng.below(20) {
    0..=2 => :create(a | 2, b)
    3..=11 => :link(a, b, c)
    12 => :unlink(a, b)
    13 => :write(a, b)
    14 => :add_root(a)
    15 => :remove_root(a)
    else => :step
  }
}

test "a yard agrees with a plain graph" (extra_room: u8, moves: List<Move>) {
  var game = Game.new(largest_object + Int(extra_room))
  for move in moves {
    game.play(move, game.present())
    game.expect_agreement()
  }

  game.expect_exact_collection()
}

test "they agree through a long game that also revives garbage" (extra_room: u8, seed: u32) {
  var game = Game.new(largest_object + Int(extra_room)), rng = random.new(seed)
  for _ in 0..30 { game.create(max_links, rng.below(max_bytes + 1)) }
  for _ in 0..4 { game.play(:add_root(u8(rng.below(30))), game.present()) }
  for turn in 0..600 {
    move = random_move(edit rng)

    // The graph is given time to get tangled before the first step.
    if turn < 100 and move is :step { continue }
    game.play(move, game.present())
    if move is :step { game.expect_agreement() }
  }

  game.expect_exact_collection()
}

test "garbage goes while the game keeps changing all that it can reach" (
  extra_room: u8,
  seed: u32,
) {
  var game = Game.new(largest_object + Int(extra_room)), rng = random.new(seed)
  for _ in 0..40 { game.create(max_links, rng.below(max_bytes + 1)) }

  // The odd nodes are a dead tangle, which shares its cars with the even ones and links to them.
  for at in 0..40 {
    for index in 0..max_links {
      game.set_link(at, u8(index), if at % 2 == 0 { 2 * rng.below(20) } else { rng.below(40) })
    }
  }

  for _ in 0..4 { game.play(:add_root(0), [2 * rng.below(20)]) }
  for _ in 0..3000 {
    if not game.present().any(at => at < 40 and at % 2 == 1) { break }

    // The newest node is a choice too, or none could ever become reachable.
    newest = game.present().last_items(1).filter(at => at >= 40)
    game.play(random_move(edit rng), game.reachable() + newest)
  }

  expect not game.present().any(at => at < 40 and at % 2 == 1)
  game.expect_agreement()
}

test "every world of four objects with one link each is collected exactly" {
  for objects_per_car in 1..=3 {
    for root in 0..4 {
      for shape in 0..5.pow(4) {
        var game = Game.new(16 * objects_per_car)
        for _ in 0..4 { game.create(1, 0) }
        for at in 0..4 {
          target = shape / 5.pow(at) % 5
          if target < 4 { game.set_link(at, 0, target) }
        }

        game.play(:add_root(0), [root])
        game.expect_exact_collection()
      }
    }
  }
}

test "a dropped train's car doesn't bring its remembered set to its next train" {
  var game = Game.new(largest_object)
  moves: List<Move> = [
    :create(0, 0),
    :create(1, 0),
    :step,
    :create(17, 0),
    :create(0, 0),
    :link(1, 0, 0),
    :create(0, 0),
    :link(2, 0, 21),
    :create(0, 0),
    :step,
    :link(13, 0, 14),
    :step,
    :step,
    :step,
    :create(0, 0),
    :add_root(0),
  ]

  for move in moves { game.play(move, game.present()) }
  game.expect_exact_collection()
}
