// The write barrier, which keeps each car's remembered set.
//
// A step only needs to know which train an object should go to, since a move rewrites no links. So
// all the links to an object are folded into its mark, which names the newest train that they came
// from, and a car's remembered set is its objects' marks. An object with a million references costs
// a step no more than an object with one.
//
// A link from an older train needn't be remembered, since its source will move first, and pass
// through the barrier again then. Within a train, it's quicker to remember every link than to find
// out which end is in front.
//
// Nothing is forgotten when a link is overwritten or a root is removed. If it were, a game that
// kept shifting the only reference to a train, always away from the car that's next, could keep
// that train at the front forever, and no garbage behind it would be reached. As it is, a
// remembered object has to leave the train, at the price of one needless move if it has died in the
// meantime.
//
// Links wait in a queue, and are marked a few hundred at a time by a loop that has no branch to
// mispredict. Whoever asks whether an object is wanted has to call `flush` first.

import ./cars { ObjectId, few_links, link_size, no_object }
import ./id_stack { IdStack }
import ./marks { Mark, Track, track_count }

// There's room for a typical car's links. The game's are marked sooner, so that few are left over
// for a step.
const queue_capacity = 1536
const game_queue_limit = 256

// For each source track and mark, the low byte is the new mark, and the high byte is 1 if that
// starts its object leaving.
const outcomes: [[u16; 256]; track_count] = tabulate_outcomes()

fn tabulate_outcomes() -> [[u16; 256]; track_count] {
  var rows = [[u16(0); 256]; track_count]
  for source in 0..track_count {
    for mark in 0..256 {
      raised = marks.wanted_from(u8(mark), source)
      starts_leaving = marks.is_leaving(raised) and not marks.is_leaving(u8(mark))
      rows[source][mark] = u16(raised) | if starts_leaving { 0x100 } else { 0 }
    }
  }

  rows
}

type QueueSize = Int where 0 <= it <= queue_capacity

pub type Barrier {
  // There's one for each id.
  marks: List<Mark> = [marks.unchanging],

  // Each waiting link's target, and its source's track.
  targets: [ObjectId; queue_capacity] = [no_object; queue_capacity],
  sources: [u8; queue_capacity] = [0; queue_capacity],
  queued: QueueSize = 0,

  // How many objects a later train or a root wants from each track's train.
  leaving_counts: [Int; track_count] = [0; track_count],

  // Objects that have started leaving since their train became the oldest. Some may have left.
  known_leaving: IdStack = IdStack.new(),
  oldest: Track = 0,
}

pub fn Barrier.new() -> Barrier { Barrier {} }

pub fn Barrier.mark(self, id: ObjectId) -> Mark { @marks[id] }

// Marks a new object, whose id may be new too.
pub fn Barrier.add(edit self, id: ObjectId, track: Track) {
  if id == @marks.size {
    @marks.push(0)

    // An object only starts leaving a train once, so with this much no step has to allocate more.
    @known_leaving.make_room(id)
  }

  @marks[id] = marks.unwanted(track)
}

// Gives an object that has moved its mark from `marks.after_move`. `count_moves` has to follow.
pub fn Barrier.set_mark(edit self, id: ObjectId, mark: Mark) { @marks[id] = mark }

// Notes that some objects of the oldest train have moved, and had their marks changed like this.
pub fn Barrier.count_moves(edit self, before: Mark, after: Mark, count: Size) {
  if marks.is_leaving(before) { @leaving_counts[@oldest] -= count }
  if marks.is_leaving(after) { @leaving_counts[marks.track(after)] += count }
}

// Notes that the game has linked an object of the train on `source` to `target`, or to `no_object`.
pub inline fn Barrier.remember_link(edit self, source: Track, target: ObjectId) {
  @enqueue(source, target, game_queue_limit)
}

// Notes the links of an object that has moved to the train on `source`.
pub fn Barrier.remember_links(edit self, source: Track, links: [u8]) {
  var rest = links
  while rest.size >= few_links * link_size {
    if not @has_room_for_few() { @mark_targets() }
    @remember_few(source, rest, few_links)
    rest = rest[few_links * link_size..]
  }

  for at in 0..rest.size by link_size { @enqueue(source, rest.load_le32(at), queue_capacity) }
}

pub inline fn Barrier.has_room_for_few(self) -> Bool { @queued <= queue_capacity - few_links }

// Does the same for the first `count` of `few_links` links, with no branch.
pub inline fn Barrier.remember_few(edit self, source: Track, links: [u8], count: u32) {
  at = @queued
  for k in 0..few_links { @targets[at + k] = links.load_le32(k * link_size) }
  for k in 0..few_links { @sources[at + k] = u8(source) }
  @queued = at + count
}

pub fn Barrier.add_root(edit self, id: ObjectId) {
  @marks[id] = marks.with_root(@marks[id])
  @enqueue(marks.root_source(marks.track(@marks[id])), id, game_queue_limit)
}

pub fn Barrier.remove_root(edit self, id: ObjectId) { @marks[id] = marks.without_root(@marks[id]) }

inline fn Barrier.enqueue(edit self, source: Track, target: ObjectId, limit: QueueSize) {
  if @queued >= limit { @mark_targets() }

  at = @queued
  (@targets[at], @sources[at]) = (target, u8(source))
  @queued = at + 1
}

// Marks the targets of the links that are waiting.
pub inline fn Barrier.flush(edit self) {
  if @queued > 0 { @mark_targets() }
}

fn Barrier.mark_targets(edit self) {
  claim @queued == 0

  // The targets that start leaving are gathered at the front of the queue.
  var started = 0
  for at in 0..replace(edit @queued, 0) {
    target = @targets[at]
    outcome = outcomes[marks.track(@sources[at])][@marks[target]]
    @marks[target] = u8(outcome & 0xff)
    @targets[started] = target
    started += (outcome >> 8) & 1
  }

  var from_oldest = 0
  for at in 0..started {
    target = @targets[at]
    track = marks.track(@marks[target])
    @leaving_counts[track] += 1
    @targets[from_oldest] = target
    from_oldest += Int(track == @oldest)
  }

  for target in @targets[..from_oldest] { @known_leaving.push(target) }
}

pub fn Barrier.leaving_count(self, track: Track) -> Int { @leaving_counts[track] }

// Whether any object is leaving the oldest train. If none is, the train is dead.
pub fn Barrier.is_oldest_wanted(self) -> Bool { @leaving_counts[@oldest] > 0 }

pub fn Barrier.set_oldest(edit self, track: Track) {
  @oldest = track
  @known_leaving.clear()
}

pub fn Barrier.is_leaving_oldest(self, id: ObjectId) -> Bool {
  marks.is_leaving(@marks[id]) and marks.track(@marks[id]) == @oldest
}

pub fn Barrier.knows_any_leaving(self) -> Bool { not @known_leaving.is_empty() }

pub fn Barrier.push_known_leaving(edit self, id: ObjectId) { @known_leaving.push(id) }

pub fn Barrier.pop_known_leaving(edit self) -> ObjectId? { @known_leaving.pop() }
