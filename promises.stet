// What a game can rely on, in terms of its handles. None of this is compiled into a game.

part of railyard

// The object's contents, as `contents` gives them.
pub spec fn Yard.bytes_of(self, handle: Handle) -> [u8] {
  weak.contents(@cargo_of(handle), @seat_of(handle).has_weak_links)
}

// What each of the object's weak links was last set to, whether or not that's still there.
pub spec fn Yard.weak_targets(self, handle: Handle) -> [Handle?] {
  weak.targets(@cargo_of(handle), @seat_of(handle).has_weak_links)
}

// Whether the object has this link, and `link` gives that target for it.
pub spec fn Yard.leads_to(self, source: Handle, index: Int, target: Handle?) -> Bool {
  @seat_of(source).links.get(index) is some(id)
    and if target is some(handle) { @id_of(handle) == id } else { id == no_object }
}

// Whether the object is there, with the contents, the links and the weak links that it had before.
pub spec fn Yard.keeps(self, before: Yard, handle: Handle) -> Bool {
  @keeps_cargo(before, handle) and every index: Size {
    every target: Handle? {
      @leads_to(handle, index, target) == before.leads_to(handle, index, target)
    }
  }
}

// The same, except that its ordinary links may have other targets.
pub spec fn Yard.keeps_cargo(self, before: Yard, handle: Handle) -> Bool {
  @id_of(handle) is not none
    and @id_of(handle) == before.id_of(handle)
    and @bytes_of(handle) == before.bytes_of(handle)
    and @weak_targets(handle) == before.weak_targets(handle)
    and @seat_of(handle).links.size == before.seat_of(handle).links.size
}

// Whether the handle's object has been reclaimed, alone or with its train.
pub spec fn Yard.is_gone(self, handle: Handle) -> Bool {
  @objects.has_expired(handle) or (@objects.find(handle) is not none and @id_of(handle) is none)
}

// Whether the handle's object is as it was before, or is still gone.
pub spec fn Yard.leaves_alone(self, before: Yard, handle: Handle) -> Bool {
  if before.id_of(handle) is not none { return @keeps(before, handle) }
  @id_of(handle) is none and (@is_gone(handle) or not before.is_gone(handle))
}

// Whether nothing has changed but one link.
pub spec fn Yard.has_relinked(self, before: Yard, source: Handle, index: Int) -> Bool {
  @keeps_cargo(before, source)
    and (every other: Handle {
      (other == source or @leaves_alone(before, other)) and @keeps_roots(before, other)
    })
    and every other: Size {
      every target: Handle? {
        other == index or @leads_to(source, other, target) == before.leads_to(source, other, target)
      }
    }
}

// Whether nothing has changed but this object's weak links. The plan has every link and root, and
// all that the barrier remembers of them.
pub spec fn Yard.has_relinked_weakly(self, before: Yard, source: Handle) -> Bool {
  identical(@plan(), before.plan())
    and @bytes_of(source) == before.bytes_of(source)
    and every other: Handle {
      (other == source or @leaves_alone(before, other)) and @keeps_roots(before, other)
    }
}

// Whether nothing has changed but this object's count of roots.
pub spec fn Yard.has_rerooted(self, before: Yard, handle: Handle) -> Bool {
  every other: Handle {
    @leaves_alone(before, other) and (other == handle or @keeps_roots(before, other))
  }
}

// Whether nothing has changed but watches and notices, which no link, root or mark depends on.
pub spec fn Yard.has_only_rewatched(self, before: Yard) -> Bool {
  identical(self, Yard { ..before, objects: @objects })
    and @objects.has_only_rewatched(before.objects)
    and every handle: Handle {
      @leaves_alone(before, handle) and @keeps_roots(before, handle)
    }
}

// How many times `take_notice` is still to give this notice, if its object goes or has gone.
pub spec fn Yard.owed(self, notice: Notice) -> Int { @objects.watches.owed(notice) }

pub spec fn Yard.is_watched(self, handle: Handle) -> Bool {
  any notice: Notice { notice.handle == handle and @owed(notice) > 0 }
}

// The notices that `take_notice` would give now, in order.
pub spec fn Yard.ready_notices(self) -> [Notice] { @objects.watches.queue() }

pub spec fn Yard.is_root(self, handle: Handle) -> Bool { @root_count(handle) > 0 }

// How many more times the object has been added as a root than it has been removed.
pub spec fn Yard.root_count(self, handle: Handle) -> Int {
  id = @id_of(handle) else return 0
  Int(@plan().is_root(id)) + (@extra_roots.get(id) else 0)
}

pub spec fn Yard.keeps_roots(self, before: Yard, handle: Handle) -> Bool {
  @root_count(handle) == before.root_count(handle)
}

// Whether the first object is a root, and each links to the next.
pub spec fn Yard.is_path(self, path: [Handle]) -> Bool {
  path.size > 0 and @is_root(path[0]) and every at in 1..path.size {
    @id_of(path[at]) is some(id) and @seat_of(path[at - 1]).links.has(id)
  }
}

spec fn Yard.seat_of(self, handle: Handle) -> Seat {
  if @id_of(handle) is some(id) { @seats[id] } else { Seat {} }
}

spec fn Yard.cargo_of(self, handle: Handle) -> [u8] {
  seat = @seat_of(handle)
  images.cargo(images.image(@trains.cars.bodies, seat), seat.links.size)
}

// `step` and `collect_all` claim that they lead from `before` to such an `after`.
pub proof fn collection_is_safe(before: Yard, after: Yard) {
  require before.is_sound(), after.is_sound(), after.follows(before)

  // All that a root leads to is still there.
  claim every path: List<Handle> {
    not before.is_path(path) or after.keeps(before, path[path.size - 1])
  } by {
    if before.is_path(path) { path_survives(before, after, path, path.size - 1) }
  }

  // Every object is either just as it was, or gone. Nothing comes back.
  claim every handle: Handle {
    if after.id_of(handle) is not none {
      after.keeps(before, handle)
    } else {
      after.is_gone(handle) or not (before.is_gone(handle) or before.id_of(handle) is not none)
    }
  } by {
    object_survives(before, after, handle)
  }

  // No root is lost or made up.
  claim every handle: Handle { after.keeps_roots(before, handle) }
}

// No notice is ready while its object is there. Once that's gone, all that's owed for it is ready,
// unless a dropped train's cars are still being recycled.
pub proof fn notices_are_timely(yard: Yard) {
  require yard.is_sound()

  claim every notice in yard.ready_notices() {
    yard.owed(notice) > 0 and not yard.has(notice.handle)
  }

  claim every notice: Notice {
    yard.owed(notice) == 0
      or yard.has(notice.handle)
      or yard.trains.has_scrap
      or yard.ready_notices().has(notice)
  }
}

// This stands for a game's reading of an object's contents.
fn Yard.read_contents(self, handle: Handle) -> [u8] fails Refusal {
  claim if @has(handle) { succeeds } else { fails :reclaimed }
  claim if succeeds and @is_sound() { result == @bytes_of(handle) } by {
    object_is_sound(self, @id_of(handle) else never)
  }

  @contents(handle)
}

// A game writes to an object's contents by itself, so this stands for any such write.
fn Yard.overwrite(edit self, handle: Handle, bytes: [u8]) fails Refusal {
  claim if succeeds and (old self).is_sound() {
    @is_sound()
      and @bytes_of(handle) == bytes
      and identical(@plan(), (old self).plan())
      and identical(@extra_roots, old @extra_roots)
      and @debt == old @debt
      and every other: Handle {
        (other == handle or @bytes_of(other) == (old self).bytes_of(other))
          and @weak_targets(other) == (old self).weak_targets(other)
      }
  }

  @contents(handle).copy_from(bytes)
  proof if (old self).is_sound() {
    object_is_sound(old self, (old self).id_of(handle) else never)
    cargo_write_is_sound(old self, self, handle)
    (cargo, was) = (@cargo_of(handle), (old self).cargo_of(handle))
    prove bytes.size == (old self).bytes_of(handle).size
    prove cargo == bytes + was[bytes.size..]
    weak.new_contents_keep_targets(cargo, was, bytes, @seat_of(handle).has_weak_links)
  }
}
