// The write barrier, which keeps each car's remembered set.
//
// Cars are emptied oldest first, so only links that point forwards, to an older car, have to be
// remembered. Any other link's source will move first, and pass through the barrier again then.
//
// A step only needs to know which train an object should go to, since a move rewrites no links. So
// all the links to an object are folded into `wanted_by`, the newest train that they came from, and
// an object with a million references costs a step no more than an object with one.
//
// Nothing is forgotten when a link is overwritten or a root is removed. If it were, a game that
// kept shifting the only reference to a train, always away from the car that's next, could keep
// that train at the front forever, and no garbage behind it would be reached. As it is, a
// remembered object has to leave the train, at the price of one needless move if it has died in the
// meantime.

part of railyard

// Notes that an object in the car `source` links to `target`.
fn Yard.remember_link(edit self, source: CarId, target: ObjectId) {
  if @trains.is_behind(source, @place(target).car) { @want(target, @trains.train_of(source)) }
}

// A root counts as a link from the next train. That may not exist yet, but will by the time that
// the object's own train is the oldest.
fn Yard.remember_root(edit self, id: ObjectId) { @want(id, @trains.train_of(@place(id).car) + 1) }

fn Yard.want(edit self, id: ObjectId, train: TrainNumber) {
  edit object = @objects.entry(id)
  if object.wanted_by >= train { return }
  was_leaving = object.wanted_by > @trains.train_of(object.place.car)
  object.wanted_by = train
  if not was_leaving { @trains.remember(object.place.car, id, train) }
}
