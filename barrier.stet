// The write barrier, which keeps each car's remembered set.
//
// A step only needs to know which train an object should go to, since a move rewrites no links. So
// all the links to an object are folded into its mark, which names the newest train that they came
// from, and a car's remembered set is its objects' marks. An object with a million references costs
// a step no more than an object with one.
//
// A link from an older train needn't be remembered, since its source will move first, and pass
// through the barrier again then. Within a train, it's quicker to remember every link than to find
// out which end is in front.
//
// Nothing is forgotten when a link is overwritten or a root is removed. If it were, a game that
// kept shifting the only reference to a train, always away from the car that's next, could keep
// that train at the front forever, and no garbage behind it would be reached. As it is, a
// remembered object has to leave the train, at the price of one needless move if it has died in the
// meantime.

part of railyard

// Notes that the train on `source` refers to `target`, which may be `no_object`.
fn Yard.remember(edit self, source: Track, target: ObjectId) {
  mark = @marks[target]
  raised = marks.wanted_from(mark, source)
  @marks[target] = raised
  if marks.is_leaving(raised) and not marks.is_leaving(mark) {
    @trains.count_leaving(marks.track(mark))
    if marks.track(mark) == @trains.oldest_track() { @known_leaving.push(target) }
  }
}

// A root counts as a link from the next train. That may not exist yet, but will by the time that
// the object's own train is the oldest.
fn Yard.remember_root(edit self, id: ObjectId) {
  @marks[id] = marks.with_root(@marks[id])
  @remember(marks.track_after(marks.track(@marks[id]), 1), id)
}
