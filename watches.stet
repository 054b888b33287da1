// The objects that are watched, and the notices that wait to be taken.
//
// `watch` writes an object's whole notice in a record. When the object goes, a step only chains
// that record to the back of a queue, so it never has to grow a list, however many notices are
// waiting.

import ./cars { ObjectId }
import ./handles { Handle }

// Says that a watched object has been reclaimed.
pub data Notice { handle: Handle, tag: Int }

type Position = Size

// A record is a watched object's, or in the queue, or in the chain of vacant ones.
data Record { notice: Notice, next: Position? = none }

pub type Watches {
  records: List<Record> = [],

  // How many of those aren't vacant.
  used_count: Size = 0,

  // This only reaches as far as the last id that has been watched.
  by_id: List<Position?> = [],

  first_ready: Position? = none,
  last_ready: Position? = none,
  first_vacant: Position? = none,

  // The two chains, each from its first record on.
  ready: ProofOnly<List<Position>> = proof_only([]),
  vacant: ProofOnly<List<Position>> = proof_only([]),
}
  claim @is_valid()

pub fn Watches.new() -> Watches {
  claim result.queue() == [] and every id: ObjectId { result.get(id) is none }

  Watches {}
}

pub fn Watches.has(self, id: ObjectId) -> Bool {
  claim result == (@get(id) is not none)

  @position(id) is not none
}

// Sets the notice that an object will give, in place of any that it had.
pub fn Watches.put(edit self, id: ObjectId, notice: Notice) {
  claim @get(id) == notice and @differs_only_at(old self, id) and @queue() == (old self).queue()

  if @position(id) is some(at) {
    @records[at].notice = notice
    return
  }

  @by_id.grow_to(id + 1, none)
  @used_count += 1
  if @first_vacant is some(at) {
    @first_vacant = replace(edit @records[at], Record { notice }).next
    @vacant = proof_only(@vacant[1..])
    @by_id[id] = at
  } else {
    @by_id[id] = @records.size
    @records.push(Record { notice })
  }
}

pub fn Watches.cancel(edit self, id: ObjectId) {
  claim @get(id) is none and @differs_only_at(old self, id) and @queue() == (old self).queue()

  at = @position(id) else return
  @by_id[id] = none
  @records[at].next = replace(edit @first_vacant, at)
  @used_count -= 1
  @vacant = proof_only([at] + @vacant)
}

// Makes an object's notice ready, if it's watched.
pub inline fn Watches.post(edit self, id: ObjectId) {
  claim @get(id) is none and @differs_only_at(old self, id)
  claim @queue()
    == if (old self).get(id) is some(notice) {
      (old self).queue() + [notice]
    } else {
      (old self).queue()
    }

  at = @position(id) else return
  @by_id[id] = none
  @make_ready(at)
}

// Adds a notice to the back of the queue, in a new record.
fn Watches.put_ready(edit self, notice: Notice) {
  claim @queue() == (old self).queue() + [notice]
  claim every id: ObjectId { @get(id) == (old self).get(id) }

  @used_count += 1
  @records.push(Record { notice })
  @make_ready(@records.size - 1)
}

inline fn Watches.make_ready(edit self, at: Position) {
  proved require @is_unchained(at) and every position in @by_id { position != at }

  if @last_ready is some(last) { @records[last].next = at } else { @first_ready = at }
  @last_ready = at
  @ready = proof_only(@ready + [at])
}

// Takes the notice that has been ready for longest.
pub fn Watches.take_first(edit self) -> Notice? {
  claim result == (old self).queue().first()
  claim @queue() == (old self).queue()[Int(result is not none)..]
  claim every id: ObjectId { @get(id) == (old self).get(id) }

  at = try @first_ready
  edit record = @records[at]
  @first_ready = replace(edit record.next, @first_vacant)
  @first_vacant = at
  @used_count -= 1
  if @first_ready is none { @last_ready = none }
  @vacant = proof_only([at] + @vacant)
  @ready = proof_only(@ready[1..])
  record.notice
}

// Lets go of the vacant records, and of the ids after the last that's watched.
pub fn Watches.trim(edit self) {
  claim @queue() == (old self).queue() and @owes_the_same_as(old self)
  claim every id: ObjectId { @get(id) == (old self).get(id) }

  // If these lists grew by doubling, they could need twice the room.
  last_watched = @by_id.find_last_where(position => position is not none)
  var packed = Watches.new()
  packed.records.reserve(@used_count)
  if last_watched is some(id) { packed.by_id.reserve(id + 1) }

  while @take_first() is some(notice) {
    invariant packed.queue() + @queue() == (old self).queue()

    packed.put_ready(notice)
  }

  for id, position in @by_id {
    invariant packed.queue() == (old self).queue()
    invariant every other: ObjectId {
      packed.get(other) == if other < id { @get(other) } else { none }
    }

    if position is some(at) { packed.put(u32(id), @records[at].notice) }
  }

  self = packed
}

inline fn Watches.position(self, id: ObjectId) -> Position? {
  if id < @by_id.size { @by_id[id] } else { none }
}

// The notice that an object will give, if it's watched.
pub spec fn Watches.get(self, id: ObjectId) -> Notice? {
  opaque
  if @position(id) is some(at) { @records.get(at)?.notice } else { none }
}

// The notices that are ready, oldest first.
pub spec fn Watches.queue(self) -> [Notice] {
  opaque
  @ready.map(at => @records[at].notice)
}

// How many times this notice is still to be given, whether it's ready or its object is watched.
pub spec fn Watches.owed(self, notice: Notice) -> Int {
  opaque
  Int(@get(handles.id_in(notice.handle)) == notice) + @queue().count_of(notice)
}

pub spec fn Watches.owes_the_same_as(self, before: Watches) -> Bool {
  every notice: Notice { @owed(notice) == before.owed(notice) }
}

pub spec fn Watches.differs_only_at(self, before: Watches, id: ObjectId) -> Bool {
  every other: ObjectId { other == id or @get(other) == before.get(other) }
}

// Whether the real fields agree with the two chains, and no record has two uses.
spec fn Watches.is_valid(self) -> Bool {
  opaque
  is_chain(@records, @ready)
    and is_chain(@records, @vacant)
    and @first_ready == @ready.first()
    and @last_ready == @ready.last()
    and @first_vacant == @vacant.first()
    and (every at in @ready {
      every other in @vacant { at != other }
    })
    and every id, position in @by_id {
      if position is some(at) {
        @is_unchained(at) and every earlier in 0..id { @by_id[earlier] != at }
      }
    }
}

// Whether there's such a record, and it's in neither chain.
spec fn Watches.is_unchained(self, at: Position) -> Bool {
  at < @records.size
    and @records[at].next is none
    and (every other in @ready { at != other })
    and every other in @vacant { at != other }
}

spec fn is_chain(records: [Record], order: [Position]) -> Bool {
  every index, at in order {
    at < records.size
      and records[at].next == order.get(index + 1)
      and every earlier in 0..index { order[earlier] != at }
  }
}
