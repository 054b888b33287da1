// A set of ids that finds its lowest without a search. It has a bit for each id, and a summary of
// which words have any. The summary is a set of the same kind, 64 times smaller, so adding or
// removing an id changes at most 6 words, even with room for 2^32 ids.

const word_size = 64

pub type IdSet {
  words: List<u64> = [0],
  summary: Box<IdSet>? = none,

  // The first word that has any ids, if one does.
  first: Size = 0,
}
  claim @first < @words.size
  claim every at, word in @words { word == 0 or (@first <= at and @words[@first] != 0) }
  claim if @summary is some(summary) {
    summary.room() >= @words.size
      and every at: Size { summary.has(at) == (at < @words.size and @words[at] != 0) }
  } else {
    @words.size == 1
  }

pub fn IdSet.new() -> IdSet {
  claim every id: Size { not result.has(id) }

  IdSet {}
}

// Makes room for the ids below `count`. No other call allocates.
pub fn IdSet.make_room(edit self, count: Size) {
  decreases count

  claim terminates
  claim @room() >= max(count, (old self).room())
  claim every id: Size { @has(id) == (old self).has(id) }

  size = count.ceil_div(word_size)
  if size <= @words.size { return }
  @words.grow_to(size, 0)
  var summary = @summary.take() else Box.of(IdSet { words: [u64(Int(@words[0] != 0))] })

  // allow(deep-input): each summary is 64 times smaller than the last.
  summary.make_room(size)
  @summary = summary
}

pub fn IdSet.add(edit self, id: Size) {
  require id < @room()

  claim never allocates
  claim @room() == (old self).room()
  claim every other: Size { @has(other) == (other == id or (old self).has(other)) }

  at = id / word_size
  if @words[at] == 0 and edit @summary is some(summary) {
    summary.add(at)
    @first = summary.lowest() else 0
  }

  @words[at] |= bit_for(id)
}

pub fn IdSet.remove(edit self, id: Size) {
  require id < @room()

  claim @room() == (old self).room()
  claim every other: Size { @has(other) == (other != id and (old self).has(other)) }

  at = id / word_size
  @words[at] &= ~bit_for(id)
  if @words[at] == 0 and edit @summary is some(summary) {
    summary.remove(at)
    @first = summary.lowest() else 0
  }
}

pub fn IdSet.lowest(self) -> Size? {
  claim if result is some(id) {
    @has(id) and every lower in 0..id { not @has(lower) }
  } else {
    every id: Size { not @has(id) }
  }

  word = @words[@first]
  if word == 0 { none } else { @first * word_size + word.trailing_zeros() }
}

pub fn IdSet.room(self) -> Int { @words.size * word_size }

fn bit_for(id: Size) -> u64 { u64(1) << (id % word_size) }

pub spec fn IdSet.has(self, id: Size) -> Bool {
  id < @room() and has_bit(@words[id / word_size], id % word_size)
}
