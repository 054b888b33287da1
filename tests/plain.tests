// Makes the same calls on a real yard and a plain one. These games are too large for model.tests,
// which checks everything after each move, so they reach what only happens at scale.
import railyard { Refusal }
import random

type Pair {
  real: railyard.Yard,
  plain: Yard,
  rng: random.Rng,

  // The real handle for each plain one.
  handles: List<railyard.Handle> = [],

  // The notices that the real yard has yet to give, oldest first.
  awaited: Deque<Batch> = Deque(),
}

// The notices of objects that went together, and how many more steps they may take to be ready.
data Batch { notices: List<railyard.Notice>, steps_left: Int }

fn Pair.new(car_size: CarSize, seed: Int) -> Pair {
  Pair { real: railyard.Yard.new(car_size), plain: Yard.new(car_size), rng: random.new(seed) }
}

fn refusal(call: fn() fails Refusal) -> Refusal? {
  call() catch e { return e }
  none
}

fn Pair.create(edit self, links: Size, bytes: Size, weak_links: Size = 0) {
  expected = refusal(() => { _ = @plain.create(links, bytes, weak_links) })
  expect refusal(() => @handles.push(@real.create(links, bytes, weak_links))) == expected
  if expected is not none { return }

  newest = @handles.size - 1
  @expect_same(newest)
  contents = @rng.bytes(bytes)
  @plain.contents(newest).copy_from(contents)
  @real.contents(@handles[newest]).copy_from(contents)
}

fn Pair.set_link(edit self, source: Handle, index: Int, target: Handle?) {
  real_target = target.map(handle => @handles[handle])
  expected = refusal(() => @plain.set_link(source, index, target))
  expect refusal(() => @real.set_link(@handles[source], index, real_target)) == expected
}

fn Pair.set_weak_link(edit self, source: Handle, index: Int, target: Handle?) {
  real_target = target.map(handle => @handles[handle])
  expected = refusal(() => @plain.set_weak_link(source, index, target))
  expect refusal(() => @real.set_weak_link(@handles[source], index, real_target)) == expected
}

fn Pair.add_root(edit self, handle: Handle) {
  expected = refusal(() => @plain.add_root(handle))
  expect refusal(() => @real.add_root(@handles[handle])) == expected
}

fn Pair.remove_root(edit self, handle: Handle) {
  expected = refusal(() => @plain.remove_root(handle))
  expect refusal(() => @real.remove_root(@handles[handle])) == expected
}

fn Pair.watch(edit self, handle: Handle, tag: Int) {
  expected = refusal(() => @plain.watch(handle, tag))
  expect refusal(() => @real.watch(@handles[handle], tag)) == expected
}

fn Pair.unwatch(edit self, handle: Handle) {
  expected = refusal(() => @plain.unwatch(handle))
  expect refusal(() => @real.unwatch(@handles[handle])) == expected
}

// A notice has to be of the oldest batch, and there has to be one if any batch is due.
fn Pair.take_notice(edit self) {
  notice = @real.take_notice() else {
    expect @awaited.all(batch => batch.steps_left > 0)
    return
  }

  edit notices = @awaited[0].notices
  _ = notices.swap_remove(notices.find(notice) else panic("that notice isn't next"))
  if notices.is_empty() { _ = @awaited.pop_front() }
}

// Makes a batch of the plain yard's notices, once `steps` have brought the earlier ones nearer.
fn Pair.await_notices(edit self, steps: Int, steps_left: Int) {
  for at in 0..@awaited.size { @awaited[at].steps_left -= steps }
  var notices = List<railyard.Notice>()
  while @plain.take_notice() is some(notice) {
    notices.push(railyard.Notice { handle: @handles[notice.handle], tag: notice.tag })
  }

  if not notices.is_empty() { @awaited.push_back(Batch { notices, steps_left }) }
}

// The real yard chooses when garbage goes, so the plain one follows it, once that's been checked.
fn Pair.take_steps(edit self, count: Int) -> ignorable List<railyard.Step> {
  var steps = List<railyard.Step>()
  for _ in 0..count {
    expect @real.steps_due() == @plain.steps_due()
    count_before = @real.object_count()
    step = @real.step()
    @plain.step()
    expect step.moved_bytes < 3 * @plain.car_size
    expect step.reclaimed_objects == count_before - @real.object_count()
    steps.push(step)
  }

  is_kept = @handles.map(handle => @real.has(handle))
  for handle, is_reachable in @plain.reachable() { expect is_kept[handle] or not is_reachable }
  @plain.keep_only(is_kept)
  @await_notices(steps: count, steps_left: @real.car_count())
  @expect_all_same()
  steps
}

fn Pair.collect_all(edit self) {
  @real.collect_all()
  @plain.collect_all()
  @await_notices(steps: 0, steps_left: 0)
  for at in 0..@awaited.size { @awaited[at].steps_left = 0 }
  @expect_all_same()
}

fn Pair.trim(edit self) {
  @real.trim()
  @plain.trim()
  @expect_all_same()
}

fn Pair.expect_all_same(self) {
  expect @real.object_count() == @plain.object_count()
  expect @real.steps_due() == @plain.steps_due()
  for handle in 0..@handles.size { @expect_same(handle) }
}

fn Pair.expect_same(self, handle: Handle) {
  real = @handles[handle]
  expect @real.has(real) == @plain.has(handle)
  if not @plain.has(handle) { return }
  expect @real.contents(real) == @plain.contents(handle)
  expect @real.link_count(real) == @plain.link_count(handle)
  for index in 0..@plain.link_count(handle) {
    target = @plain.link(handle, index)
    expect @real.link(real, index) == target.map(at => @handles[at])
    if target is some(at) { expect @plain.has(at) }
  }

  expect @real.weak_link_count(real) == @plain.weak_link_count(handle)
  for index in 0..@plain.weak_link_count(handle) {
    expect @real.weak_link(real, index) == @plain.weak_link(handle, index).map(at => @handles[at])
  }
}

// Any object that was ever created, though usually a recent one.
fn Pair.any_object(edit self) -> Handle {
  span = if @rng.below(4) == 0 { @handles.size } else { min(@handles.size, 60) }
  @handles.size - 1 - @rng.below(span)
}

fn Pair.play(edit self) {
  match @rng.below(100) {
    0 => @create(@rng.below(40), @rng.below(300))
    1..=15 => @create(@rng.below(5), @rng.below(20))
    16 => @add_root(@any_object())
    17..=24 => @remove_root(@any_object())
    25..=27 => @set_link(@any_object(), @rng.below(4), none)
    28..=33 => @set_link(@any_object(), @rng.below(41) - 1, @any_object())
    else => @set_link(@any_object(), @rng.below(4), @any_object())
  }
}

// Half of these moves are ordinary ones.
fn Pair.play_weakly(edit self) {
  match @rng.below(100) {
    0 => @create(@rng.below(10), @rng.below(100), @rng.below(20))
    1..=8 => @create(@rng.below(5), @rng.below(20), 1 + @rng.below(3))
    9..=11 => @set_weak_link(@any_object(), @rng.below(3), none)
    12..=15 => @set_weak_link(@any_object(), @rng.below(21) - 1, @any_object())
    16..=49 => @set_weak_link(@any_object(), @rng.below(3), @any_object())
    else => @play()
  }
}

test "a yard gives the plain one's answers in a large game" (seed: u32, scale: u8) {
  var pair = Pair.new((48 + Int(seed) % 48) << (scale % 7), seed)
  pair.create(4, 0)
  for _ in 0..12 {
    for _ in 0..pair.rng.below(1500) { pair.play() }
    pair.take_steps(1 + pair.rng.below(pair.real.steps_due()))
  }

  pair.collect_all()
}

test "they agree on a game that goes on after full collections" (seed: u32, extra_room: u8) {
  var pair = Pair.new(48 + Int(extra_room), seed)
  pair.create(4, 0)
  for _ in 0..12 {
    for _ in 0..pair.rng.below(300) { pair.play() }
    pair.take_steps(pair.rng.below(pair.real.steps_due() + 3))
    for _ in 0..pair.rng.below(3) { pair.collect_all() }
  }
}

test "they agree on a game that has weak links" (seed: u32, scale: u8) {
  var pair = Pair.new((48 + Int(seed) % 48) << (scale % 5), seed)
  pair.create(4, 0)
  for _ in 0..12 {
    for _ in 0..pair.rng.below(600) { pair.play_weakly() }
    for _ in 0..3 { pair.take_steps(1 + pair.rng.below(pair.real.steps_due())) }
    if pair.rng.below(8) == 0 { pair.collect_all() }
  }

  pair.collect_all()
}

// Steps are taken singly, so that each has a batch of its own.
test "they agree on notices, whether those are taken at once or left to pile up" (seed: u32) {
  var pair = Pair.new(48 + Int(seed) % 400, seed)
  pair.create(4, 0)
  most_taken = each(1, 4, 100)
  for _ in 0..150 {
    for _ in 0..pair.rng.below(20) { pair.play_weakly() }
    for _ in 0..pair.rng.below(6) { pair.watch(pair.any_object(), pair.rng.below(5) - 2) }
    if pair.rng.below(2) == 0 { pair.unwatch(pair.any_object()) }
    if pair.rng.below(60) == 0 { pair.collect_all() }
    if pair.rng.below(3) > 0 { pair.take_steps(1) }
    for _ in 0..pair.rng.below(most_taken) { pair.take_notice() }
  }

  pair.collect_all()
  while not pair.awaited.is_empty() { pair.take_notice() }
  pair.take_notice()
}

// Now and then the world swells, so that there's much to let go once that has been reclaimed.
fn Pair.play_round(edit self) -> List<railyard.Step> {
  for _ in 0..@rng.below(if @rng.below(12) == 0 { 600 } else { 20 }) { @play_weakly() }
  for _ in 0..@rng.below(6) { @watch(@any_object(), @rng.below(1000)) }
  if @rng.below(2) == 0 { @unwatch(@any_object()) }
  for _ in 0..@rng.below(4) { @take_notice() }
  if @rng.below(40) == 0 { @collect_all() }
  if @rng.below(3) == 0 { [] } else { @take_steps(1 + @rng.below(@real.steps_due())) }
}

test "they agree on a game that trims, which takes the same steps as one that doesn't" (seed: u32) {
  var pair = Pair.new(48 + Int(seed) % 400, seed), rng = random.new(seed)
  pair.create(4, 0)
  var untrimmed = copy pair
  rarity = each(1, 8)
  for _ in 0..80 {
    expect pair.play_round() == untrimmed.play_round()
    if rng.below(rarity) == 0 { pair.trim() }
    expect pair.real.car_count() == untrimmed.real.car_count()
    expect pair.plain.objects == untrimmed.plain.objects
  }

  pair.collect_all()
  pair.trim()
  while not pair.awaited.is_empty() { pair.take_notice() }
  pair.take_notice()
}

test "they agree on cars that have more links than the barrier can queue" (seed: u32) {
  var pair = Pair.new(each(16 * 1024, 1 << 20), seed)
  for _ in 0..1500 { pair.create(8, 1) }
  for handle in 0..each(1, 1000) { pair.add_root(handle) }
  for _ in 0..4 {
    for source in 0..1500 {
      if pair.rng.below(2) == 0 { pair.set_link(source, pair.rng.below(8), pair.any_object()) }
    }

    pair.add_root(pair.any_object())
    pair.take_steps(1 + pair.rng.below(4))
  }

  pair.collect_all()
}

test "they agree on objects whose counts are near a power of two" {
  count = (1 << each(3, 7, 8, 12, 16)) + each(-2, -1, 0, 1)
  (links, bytes) = each((count, 3), (3, count))
  var pair = Pair.new(300_000, 1)
  for _ in 0..2 { pair.create(2, 5) }
  pair.create(links, bytes)
  pair.create(2, 5)
  pair.add_root(0)
  pair.set_link(0, 1, 2)
  for index in [-1, links - 1, links] { pair.set_link(2, index, 3) }
  pair.collect_all()
  expect pair.real.object_count() == 3
}

test "they agree on weak links beside contents that are too large for a slot" {
  (bytes, weak_links) = (each(0, 4082, 4083, 4093, 4094, 4095, 4096), each(0, 1, 511, 1 << 16))
  var pair = Pair.new(1 << 20, 1)
  for _ in 0..2 { pair.create(2, bytes, weak_links) }
  pair.create(2, 5)
  pair.add_root(0)
  for at, index in [-1, 0, weak_links - 1, weak_links] { pair.set_weak_link(0, index, at % 2) }
  pair.expect_all_same()
  pair.collect_all()
}
