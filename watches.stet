// The objects that are watched, and the notices that wait to be taken.
//
// `watch` writes an object's whole notice in a record. When the object goes, a step only chains
// that record to the back of a queue, so it never has to grow a list, however many notices are
// waiting.

import ./cars { ObjectId }
import ./handles { Handle }

// Says that a watched object has been reclaimed.
pub data Notice { handle: Handle, tag: Int }

type Position = Size

// A record is a watched object's, or in the queue, or in the chain of vacant ones.
data Record { notice: Notice, next: Position? = none }

pub type Watches {
  records: List<Record> = [],

  // This only reaches as far as the last id that has been watched.
  by_id: List<Position?> = [],

  first_ready: Position? = none,
  last_ready: Position? = none,
  first_vacant: Position? = none,
}

pub fn Watches.new() -> Watches { Watches {} }

pub fn Watches.has(self, id: ObjectId) -> Bool { @position(id) is not none }

// Sets the notice that an object will give, in place of any that it had.
pub fn Watches.put(edit self, id: ObjectId, notice: Notice) {
  if @position(id) is some(at) {
    @records[at].notice = notice
    return
  }

  @by_id.grow_to(id + 1, none)
  if @first_vacant is some(at) {
    @first_vacant = replace(edit @records[at], Record { notice }).next
    @by_id[id] = at
  } else {
    @by_id[id] = @records.size
    @records.push(Record { notice })
  }
}

pub fn Watches.cancel(edit self, id: ObjectId) {
  at = @position(id) else return
  @by_id[id] = none
  @records[at].next = replace(edit @first_vacant, at)
}

// Makes an object's notice ready, if it's watched.
pub inline fn Watches.post(edit self, id: ObjectId) {
  at = @position(id) else return
  @by_id[id] = none
  if @last_ready is some(last) { @records[last].next = at } else { @first_ready = at }
  @last_ready = at
}

// Takes the notice that has been ready for longest.
pub fn Watches.take_first(edit self) -> Notice? {
  at = try @first_ready
  edit record = @records[at]
  @first_ready = replace(edit record.next, @first_vacant)
  @first_vacant = at
  if @first_ready is none { @last_ready = none }
  record.notice
}

inline fn Watches.position(self, id: ObjectId) -> Position? {
  if id < @by_id.size { @by_id[id] } else { none }
}
