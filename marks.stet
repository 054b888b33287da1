// A mark is the one byte that the collector keeps for each object:
//
//     | lead: 3 bits | is a root: 1 bit | track: 4 bits |
//
// The track says which train the object is in, and the lead which is the newest train that has
// referred to it since it last moved. A lead of 0 means none, 1 its own train, 2 the next one, and
// so on. A whole world's marks fit in the processor's cache, which its handle table doesn't.

pub const track_count = 16

// The most that a lead can tell apart.
pub const max_trains = 7

// Trains take the tracks in turn. There are over twice as many tracks as trains, so two tracks are
// enough to tell which train is the newer.
pub type Track = Int where 0 <= it < track_count

pub type Mark = u8

const track_bits: Mark = 0x0f
const root_bit: Mark = 0x10
const lead_shift = 5

// No barrier changes this mark, so giving it to `no_object` saves testing for empty links.
pub const unchanging: Mark = 0xe0

pub fn track_after(track: Track, count: Int) -> Track { (track + count) & (track_count - 1) }

// The mark of an object that has just joined a train.
pub fn unwanted(track: Track) -> Mark { u8(track) }

pub fn track(mark: Mark) -> Track { Int(mark & track_bits) }

pub fn is_root(mark: Mark) -> Bool { mark & root_bit != 0 }

pub fn with_root(mark: Mark) -> Mark { mark | root_bit }

pub fn without_root(mark: Mark) -> Mark { mark & ~root_bit }

pub fn is_wanted(mark: Mark) -> Bool { mark >= 1 << lead_shift }

// Whether a later train wants the object.
pub fn is_leaving(mark: Mark) -> Bool { mark >= 2 << lead_shift }

// A step sorts objects into bins. Those that are leaving share a bin if they share a mark, and all
// the rest go in the first.
pub const bin_count = 16
pub const not_leaving = 3

pub type Bin = Int where 0 <= it < bin_count

pub fn bin(mark: Mark) -> Bin { max(Int(mark >> 4), not_leaving) }

// The track of the newest train that wants an object, if any does.
pub fn wanted_by(mark: Mark) -> Track { track_after(track(mark), Int(mark >> lead_shift) - 1) }

// What the mark becomes when the train on `source` refers to its object.
pub fn wanted_from(mark: Mark, source: Track) -> Mark {
  distance = track_after(source, -track(mark))
  if distance >= max_trains { return mark }  // The source is the older train.
  max(mark, (mark & (root_bit | track_bits)) | u8((distance + 1) << lead_shift))
}

// A root counts as a link from the train after its object's. That may not exist yet, but will by
// the time that the object's own train is the oldest.
pub fn root_source(track: Track) -> Track { track_after(track, 1) }

// The mark of a survivor once it has moved. It goes to the back of the train that wants it, where
// no link to it comes from behind. A root goes to the newest train.
pub fn after_move(mark: Mark, newest: Track) -> Mark {
  if is_root(mark) {
    wanted_from(with_root(unwanted(newest)), root_source(newest))
  } else {
    unwanted(wanted_by(mark))
  }
}
