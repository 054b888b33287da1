// A mark is the one byte that the collector keeps for each object:
//
//     | lead: 3 bits | is a root: 1 bit | track: 4 bits |
//
// The track says which train the object is in, and the lead which is the newest train that has
// referred to it since it last moved. A lead of 0 means none, 1 its own train, 2 the next one, and
// so on. A whole world's marks fit in the processor's cache, which its handle table doesn't.

pub const track_count = 16

// The most that a lead can tell apart.
pub const max_trains = 7

// Trains take the tracks in turn. There are over twice as many tracks as trains, so two tracks are
// enough to tell which train is the newer.
pub type Track = Int where 0 <= it < track_count

pub type Mark = u8

const track_bits: Mark = 0x0f
const root_bit: Mark = 0x10
const lead_shift = 5

// No barrier changes this mark, so giving it to `no_object` saves testing for empty links.
pub const unchanging: Mark = 0xe0

pub fn track_after(track: Track, count: Int) -> Track {
  claim result == (track + count).floor_mod(track_count)

  (track + count) & (track_count - 1)
}

// The mark of an object that has just joined a train.
pub fn unwanted(track: Track) -> Mark {
  claim has_parts(result, track, is_rooted: false, wanted_lead: 0)

  u8(track)
}

pub fn track(mark: Mark) -> Track { Int(mark & track_bits) }

pub fn is_root(mark: Mark) -> Bool { mark & root_bit != 0 }

pub fn with_root(mark: Mark) -> Mark {
  claim has_parts(result, track(mark), true, lead(mark))

  mark | root_bit
}

pub fn without_root(mark: Mark) -> Mark {
  claim has_parts(result, track(mark), false, lead(mark))

  mark & ~root_bit
}

pub fn is_wanted(mark: Mark) -> Bool {
  claim result == (lead(mark) >= 1)

  mark >= 1 << lead_shift
}

// Whether a later train wants the object.
pub fn is_leaving(mark: Mark) -> Bool {
  claim result == (lead(mark) >= 2)

  mark >= 2 << lead_shift
}

// A step sorts objects into bins. Those that are leaving share a bin if they share a mark, and all
// the rest go in the first.
pub const bin_count = 16
pub const not_leaving = 3

pub type Bin = Int where 0 <= it < bin_count

pub fn bin(mark: Mark) -> Bin {
  claim if is_leaving(mark) { result > not_leaving } else { result == not_leaving }

  max(Int(mark >> 4), not_leaving)
}

// The track of the newest train that wants an object, if any does.
pub fn wanted_by(mark: Mark) -> Track {
  claim if is_wanted(mark) { lead_for(track(mark), result) == lead(mark) }

  track_after(track(mark), Int(mark >> lead_shift) - 1)
}

// What the mark becomes when the train on `source` refers to its object.
pub fn wanted_from(mark: Mark, source: Track) -> Mark {
  claim only_rose(mark, result) and covers(result, source)
  claim lead(result) == max(lead(mark), lead_for(track(mark), source))
  claim result == mark or wanted_by(result) == source
  claim if mark == unchanging { result == unchanging }

  distance = track_after(source, -track(mark))
  if distance >= max_trains { return mark }  // The source is the older train.
  max(mark, (mark & (root_bit | track_bits)) | u8((distance + 1) << lead_shift))
}

// A root counts as a link from the train after its object's. That may not exist yet, but will by
// the time that the object's own train is the oldest.
pub fn root_source(track: Track) -> Track {
  claim lead_for(track, result) == 2

  track_after(track, 1)
}

// The mark of a survivor once it has moved. It goes to the back of the train that wants it, where
// no link to it comes from behind. A root goes to the newest train.
pub fn after_move(mark: Mark, newest: Track) -> Mark {
  claim if is_root(mark) {
    has_parts(result, newest, true, 2)
  } else {
    has_parts(result, wanted_by(mark), false, 0)
  }

  if is_root(mark) {
    wanted_from(with_root(unwanted(newest)), root_source(newest))
  } else {
    unwanted(wanted_by(mark))
  }
}

pub spec fn lead(mark: Mark) -> Int { Int(mark) / 32 }

pub spec fn has_parts(mark: Mark, own: Track, is_rooted: Bool, wanted_lead: Int) -> Bool {
  track(mark) == own and is_root(mark) == is_rooted and lead(mark) == wanted_lead
}

// The lead that a reference from the train on `source` calls for, which is none if that's older.
pub spec fn lead_for(own: Track, source: Track) -> Int {
  distance = if source >= own { source - own } else { source - own + track_count }
  if distance < max_trains { distance + 1 } else { 0 }
}

// Whether the mark already allows for a reference from the train on `source`.
pub spec fn covers(mark: Mark, source: Track) -> Bool {
  lead(mark) >= lead_for(track(mark), source)
}

pub spec fn only_rose(before: Mark, after: Mark) -> Bool {
  track(after) == track(before)
    and is_root(after) == is_root(before)
    and lead(after) >= lead(before)
}

// Tracks wrap round safely. For any two trains that can exist together, however many came before,
// a mark tells from their tracks what their numbers would.
pub proof fn tracks_keep_trains_in_order(own: Size, source: Size) {
  require -max_trains < source - own < max_trains

  spec mark = wanted_from(unwanted(track_after(0, own)), track_after(0, source))

  claim is_wanted(mark) == (source >= own) and is_leaving(mark) == (source > own)
  claim if source >= own { wanted_by(mark) == track_after(0, source) }
}
