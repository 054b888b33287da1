// The write barrier, which keeps each car's remembered set.
//
// A step only needs to know which train an object should go to, since a move rewrites no links. So
// all the links to an object are folded into its mark, which names the newest train that they came
// from, and a car's remembered set is its objects' marks. An object with a million references costs
// a step no more than an object with one.
//
// A link from an older train needn't be remembered, since its source will move first, and pass
// through the barrier again then. Within a train, it's quicker to remember every link than to find
// out which end is in front.
//
// Nothing is forgotten when a link is overwritten or a root is removed. If it were, a game that
// kept shifting the only reference to a train, always away from the car that's next, could keep
// that train at the front forever, and no garbage behind it would be reached. As it is, a
// remembered object has to leave the train, at the price of one needless move if it has died in the
// meantime.
//
// Links wait in a queue, and are marked a few hundred at a time by a loop that has no branch to
// mispredict. Whoever asks whether an object is wanted has to call `flush` first.

import ./cars { ObjectId, few_links, link_size, no_object, targets_in }
import ./id_stack { IdStack }
import ./marks { Mark, Track, track_count }

// There's room for a typical car's links. The game's are marked sooner, so that few are left over
// for a step.
const queue_capacity = 1536
const game_queue_limit = 256

// For each source track and mark, the low byte is the new mark, and the high byte is 1 if that
// starts its object leaving.
const outcomes: [[u16; 256]; track_count] = tabulate_outcomes()

fn tabulate_outcomes() -> [[u16; 256]; track_count] {
  var rows = [[u16(0); 256]; track_count]
  for source in 0..track_count {
    for mark in 0..256 { rows[source][mark] = outcome_of(u8(mark), source) }
  }

  rows
}

// A proof can't follow the loops that fill the table, so the build checks each entry for it.
const are_outcomes_right: Bool = check_outcomes()

fn check_outcomes() -> Bool {
  every source in 0..track_count {
    every mark in 0..256 { outcomes[source][mark] == outcome_of(u8(mark), source) }
  }
}

fn outcome_of(mark: Mark, source: Track) -> u16 {
  raised = marks.wanted_from(mark, source)
  u16(raised) | if marks.is_leaving(raised) and not marks.is_leaving(mark) { 0x100 } else { 0 }
}

// Returns the mark after a reference from `source`, and 1 if that starts its object leaving.
inline fn raise(mark: Mark, source: Track) -> (Mark, Int) {
  claim result.0 == marks.wanted_from(mark, source)
  claim result.1 == Int(marks.is_leaving(result.0) and not marks.is_leaving(mark))

  outcome = outcomes[source][mark]
  prove are_outcomes_right
  prove outcome == outcome_of(mark, source)
  (u8(outcome & 0xff), (outcome >> 8) & 1)
}

type QueueSize = Int where 0 <= it <= queue_capacity

pub type Barrier {
  // There's one for each id.
  pub readonly marks: List<Mark> = [marks.unchanging],

  // Each waiting link's target, and its source's track.
  targets: [ObjectId; queue_capacity] = [no_object; queue_capacity],
  sources: [u8; queue_capacity] = [0; queue_capacity],
  queued: QueueSize = 0,

  // How many objects a later train or a root wants from each track's train.
  leaving_counts: [Int; track_count] = [0; track_count],

  // Objects that have started leaving since their train became the oldest. Some may have left.
  known_leaving: IdStack = IdStack.new(),
  pub readonly oldest: Track = 0,
}
  claim @marks.size > 0 and @marks[no_object] == marks.unchanging
  claim every source in @sources { source < track_count }

pub fn Barrier.new() -> Barrier { Barrier {} }

pub fn Barrier.mark(self, id: ObjectId) -> Mark { @marks[id] }

pub fn Barrier.bytes_in_marks(self) -> Size { @marks.size }

// Marks a new object, whose id may be new too, and may even follow some that are retired.
pub fn Barrier.add(edit self, id: ObjectId, track: Track, object_count: Size) {
  require id >= @marks.size or not marks.is_leaving(@marks[id])

  claim @has_new_mark(old self, id, marks.unwanted(track)) and @counts_as_well_as(old self)

  while @marks.size <= id { @marks.push(0) }

  @marks[id] = marks.unwanted(track)

  // An object only starts leaving a train once, so with this much no step has to allocate more.
  @known_leaving.make_room(object_count)
}

// Lets go of the marks from `id_count` on, and of the stack's room for objects that have gone. The
// stack names none of those, since it's cleared before any that it names can be reclaimed.
pub fn Barrier.trim(edit self, id_count: Size, object_count: Size) {
  require 0 < id_count <= @marks.size, not @marks[id_count..].any(marks.is_leaving)

  claim @marks == (old @marks)[..id_count] and @counts_as_well_as(old self)
  claim identical(self, Barrier { ..old self, marks: @marks, known_leaving: @known_leaving })

  @marks.truncate(id_count)
  @marks.shrink_to_fit()
  @known_leaving.trim(object_count)
}

// Gives an object that has moved its mark from `marks.after_move`. `count_moves` has to follow.
pub fn Barrier.set_mark(edit self, id: ObjectId, mark: Mark) {
  require id != no_object

  claim @has_new_mark(old self, id, mark) and id < (old @marks).size
  claim every track: Track {
    @miscount(track)
      == (old self).miscount(track)
        + Int(leaves((old @marks)[id], track))
        - Int(leaves(mark, track))
  }

  @marks[id] = mark
}

// Notes that some objects of the oldest train have moved, and had their marks changed like this.
pub fn Barrier.count_moves(edit self, before: Mark, after: Mark, count: Size) {
  claim @has_only_recounted(old self)
  claim every track: Track {
    @miscount(track)
      == (old self).miscount(track)
        - (if leaves(before, track) { count } else { 0 })
        + (if leaves(after, track) { count } else { 0 })
  }

  if marks.is_leaving(before) { @leaving_counts[marks.track(before)] -= count }
  if marks.is_leaving(after) { @leaving_counts[marks.track(after)] += count }
}

// Notes that the game has linked an object of the train on `source` to `target`, or to `no_object`.
pub inline fn Barrier.remember_link(edit self, source: Track, target: ObjectId) {
  claim @has_noted(old self, source, [target])

  @enqueue(source, target, game_queue_limit)
}

// Notes the links of an object that has moved to the train on `source`.
pub fn Barrier.remember_links(edit self, source: Track, links: [u8]) {
  spec targets = targets_in(links, links.size / link_size)

  claim @has_noted(old self, source, targets)

  var rest = links
  spec var done = 0
  while rest.size >= few_links * link_size {
    invariant 0 <= done <= targets.size and rest == links[done * link_size..]

    spec before = self
    if not @has_room_for_few() { @mark_targets() }
    proof notes_add_up(old self, before, self, source, targets[..done], [])
    spec with_room = self
    @remember_few(source, rest, few_links)
    proof notes_add_up(
      old self,
      with_room,
      self,
      source,
      targets[..done],
      targets_in(rest, few_links),
    )
    rest = rest[few_links * link_size..]
    spec done += few_links
  }

  for index in 0..rest.size / link_size {
    spec before = self
    @enqueue(source, rest.load_le32(index * link_size), queue_capacity)
    proof notes_add_up(old self, before, self, source, targets[..done + index], [
      targets[done + index],
    ])
  }
}

pub inline fn Barrier.has_room_for_few(self) -> Bool { @queued <= queue_capacity - few_links }

// Does the same for the first `count` of `few_links` links, with no branch.
pub inline fn Barrier.remember_few(edit self, source: Track, links: [u8], count: u32) {
  require count <= few_links, links.size >= few_links * link_size

  claim @has_noted(old self, source, targets_in(links, count)) and @marks == old @marks

  at = @queued
  for k in 0..few_links { @targets[at + k] = links.load_le32(k * link_size) }
  for k in 0..few_links { @sources[at + k] = u8(source) }
  @queued = at + count
  prove every k in 0..count {
    @targets[at + k] == targets_in(links, count)[k] and @sources[at + k] == source
  }
}

pub fn Barrier.add_root(edit self, id: ObjectId) {
  require no_object < id < @marks.size
  spec rooted = (old self).with_mark(id, marks.with_root((old @marks)[id]))

  claim @has_noted(rooted, marks.root_source(marks.track((old @marks)[id])), [id])

  @marks[id] = marks.with_root(@marks[id])
  @enqueue(marks.root_source(marks.track(@marks[id])), id, game_queue_limit)
}

pub fn Barrier.remove_root(edit self, id: ObjectId) {
  claim @has_new_mark(old self, id, marks.without_root((old @marks)[id]))
    and @counts_as_well_as(old self)

  @marks[id] = marks.without_root(@marks[id])
}

inline fn Barrier.enqueue(edit self, source: Track, target: ObjectId, limit: QueueSize) {
  claim @has_noted(old self, source, [target])

  if @queued >= limit { @mark_targets() }

  at = @queued
  (@targets[at], @sources[at]) = (target, u8(source))
  @queued = at + 1
}

// Marks the targets of the links that are waiting.
pub inline fn Barrier.flush(edit self) {
  claim @is_flushed() and every source: Track { @has_noted(old self, source, []) }

  if @queued > 0 { @mark_targets() }
}

fn Barrier.mark_targets(edit self) {
  claim @queued == 0
  claim every source: Track { @has_noted(old self, source, []) }

  // The targets that start leaving are gathered at the front of the queue.
  var started = 0
  spec var tracks = List<Track>()
  for at in 0..replace(edit @queued, 0) {
    invariant 0 <= started <= at and tracks.size == started
    invariant every later in at..queue_capacity { @targets[later] == (old @targets)[later] }
    invariant @marks.size == (old @marks).size and @marks[no_object] == marks.unchanging
    invariant every id, mark in @marks {
      marks.only_rose((old @marks)[id], mark)
        and (mark == (old @marks)[id] or (old self).is_waiting(marks.wanted_by(mark), id))
    }

    invariant every done in 0..at { @has_marked(Int(@sources[done]), (old @targets)[done]) }
    invariant every k, track in tracks {
      @targets[k] < @marks.size and marks.track(@marks[@targets[k]]) == track
    }

    invariant every track: Track {
      leaving_from(@marks, track) == leaving_from(old @marks, track) + tracks.count_of(track)
    }

    target = @targets[at]
    prove marks.track(@sources[at]) == @sources[at]
      and (old self).is_waiting(Int(@sources[at]), target)
    (mark, starts) = raise(@marks[target], marks.track(@sources[at]))
    @marks[target] = mark
    @targets[started] = target
    started += starts
    spec tracks = if starts == 1 { tracks + [marks.track(mark)] } else { tracks }
  }

  var from_oldest = 0
  for at in 0..started {
    invariant 0 <= from_oldest <= at
    invariant every k in at..started {
      @targets[k] < @marks.size and marks.track(@marks[@targets[k]]) == tracks[k]
    }

    invariant every track: Track {
      @leaving_counts[track] == (old @leaving_counts)[track] + tracks[..at].count_of(track)
    }

    target = @targets[at]
    track = marks.track(@marks[target])
    @leaving_counts[track] += 1
    @targets[from_oldest] = target
    from_oldest += Int(track == @oldest)
  }

  for target in @targets[..from_oldest] { @known_leaving.push(target) }
}

pub fn Barrier.leaving_count(self, track: Track) -> Int { @leaving_counts[track] }

// Whether any object is leaving the oldest train. If none is, the train is dead.
pub fn Barrier.is_oldest_wanted(self) -> Bool {
  claim if @miscount(@oldest) == 0 {
    result == any mark in @marks[1..] { leaves(mark, @oldest) }
  }

  @leaving_counts[@oldest] > 0
}

pub fn Barrier.set_oldest(edit self, track: Track) {
  @oldest = track
  @known_leaving.clear()
}

pub fn Barrier.is_leaving_oldest(self, id: ObjectId) -> Bool {
  marks.is_leaving(@marks[id]) and marks.track(@marks[id]) == @oldest
}

pub fn Barrier.knows_any_leaving(self) -> Bool { not @known_leaving.is_empty() }

pub fn Barrier.push_known_leaving(edit self, id: ObjectId) { @known_leaving.push(id) }

pub fn Barrier.pop_known_leaving(edit self) -> ObjectId? { @known_leaving.pop() }

// Whether the mark is that of an object which is leaving the train on `track`.
pub spec fn leaves(mark: Mark, track: Track) -> Bool {
  marks.lead(mark) >= 2 and marks.track(mark) == track
}

spec fn leaving_from(all: [Mark], track: Track) -> Int {
  all.count(mark => leaves(mark, track)) - Int(leaves(marks.unchanging, track))
}

// How far a train's count of leaving objects is from the truth.
pub spec fn Barrier.miscount(self, track: Track) -> Int {
  @leaving_counts[track] - leaving_from(@marks, track)
}

pub spec fn Barrier.counts_as_well_as(self, before: Barrier) -> Bool {
  every track: Track { @miscount(track) == before.miscount(track) }
}

pub spec fn Barrier.is_flushed(self) -> Bool { @queued == 0 }

pub spec fn Barrier.is_waiting(self, source: Track, target: Int) -> Bool {
  any at in 0..@queued { @sources[at] == source and @targets[at] == target }
}

pub spec fn Barrier.has_marked(self, source: Track, target: Int) -> Bool {
  0 <= target < @marks.size and marks.covers(@marks[target], source)
}

// Whether a reference from the train on `source` is in the target's mark, or still in the queue.
pub spec fn Barrier.remembers(self, source: Track, target: Int) -> Bool {
  @has_marked(source, target) or @is_waiting(source, target)
}

// Whether all that has happened since `before` is that `source` has referred to `targets`. No
// reference was forgotten or made up, and each object that started leaving was counted.
pub spec fn Barrier.has_noted(self, before: Barrier, source: Track, targets: [ObjectId]) -> Bool {
  @marks.size == before.marks.size
    and @oldest == before.oldest
    and @counts_as_well_as(before)
    and (every target in targets { @remembers(source, target) })
    and (every id, mark in @marks {
      marks.only_rose(before.marks[id], mark)
        and (mark == before.marks[id] or before.is_told(marks.wanted_by(mark), id, source, targets))
    })
    and every from: Track {
      every id: ObjectId {
        (not before.is_waiting(from, id) or @remembers(from, id))
          and (not @is_waiting(from, id) or before.is_told(from, id, source, targets))
      }
    }
}

// Whether a reference from `from` to `id` is waiting, or is one of those from `source` to
// `targets`.
pub spec fn Barrier.is_told(
  self,
  from: Track,
  id: Int,
  source: Track,
  targets: [ObjectId],
) -> Bool {
  @is_waiting(from, id) or (from == source and any target in targets { target == id })
}

// Whether one mark has been replaced or added since `before`, with the same links waiting.
pub spec fn Barrier.has_new_mark(self, before: Barrier, id: ObjectId, mark: Mark) -> Bool {
  @marks
      == (if id < before.marks.size {
        before.marks.with_item_at(id, mark)
      } else {
        padded(before.marks, id) + [mark]
      })
    and id < @marks.size
    and @oldest == before.oldest
    and @queued == before.queued
    and @sources == before.sources
    and @targets == before.targets
}

// The marks, with blank ones for any retired ids between them and `size`.
pub spec fn padded(all: [Mark], size: Int) -> [Mark] {
  all + repeated_byte(0, max(size - all.size, 0))
}

pub spec fn Barrier.with_mark(self, id: ObjectId, mark: Mark) -> Barrier {
  require no_object < id < @marks.size

  Barrier { ..self, marks: @marks.with_item_at(id, mark) }
}

pub proof fn notes_add_up(
  first: Barrier,
  second: Barrier,
  third: Barrier,
  source: Track,
  earlier: [ObjectId],
  later: [ObjectId],
) {
  require second.has_noted(first, source, earlier), third.has_noted(second, source, later)

  claim third.has_noted(first, source, earlier + later)
}

// Whether nothing has changed since `before` but the stack of leaving objects.
pub spec fn Barrier.has_only_restacked(self, before: Barrier) -> Bool {
  identical(self, Barrier { ..before, known_leaving: @known_leaving })
}

pub spec fn Barrier.has_only_recounted(self, before: Barrier) -> Bool {
  identical(self, Barrier { ..before, leaving_counts: @leaving_counts })
}
