// A plain version of the yard, with the same calls. Nothing in it moves, and only `collect_all`
// reclaims anything, by tracing the whole graph. The tests compare the real yard's answers with it.
import railyard { Refusal }

pub type CarSize = railyard.CarSize

pub const default_car_size = 16 * 1024

// The object's position in the list of all that were ever created.
pub type Handle = Int

data Object {
  links: List<Handle?>,
  weak_links: List<Handle?>,
  contents: List<u8>,
  root_count: Int = 0,
  tag: Int? = none,
}

pub data Notice { handle: Handle, tag: Int }

pub type Yard {
  car_size: CarSize,
  objects: List<Object?> = [],
  debt: Int = 0,
  notices: Deque<Notice> = Deque(),
}

pub fn Yard.new(car_size: CarSize = default_car_size) -> Yard { Yard { car_size } }

pub fn Yard.create(edit self, links: Size = 0, bytes: Size = 0, weak_links: Size = 0) -> Handle
    fails Refusal {
  size = 12 + 4 * links + bytes + if weak_links > 0 { 4 + 8 * weak_links } else { 0 }
  if size > @car_size { fail :too_large(size, @car_size) }
  @debt += 12 * size
  @objects.push(Object {
    links: List.filled(links, none),
    weak_links: List.filled(weak_links, none),
    contents: List.filled(bytes, 0),
  })

  @objects.size - 1
}

pub fn Yard.has(self, handle: Handle) -> Bool { @objects[handle] is not none }

pub fn Yard.contents(self, handle: Handle) -> edit [u8] fails Refusal {
  @object(handle).contents[..]
}

pub fn Yard.link_count(self, handle: Handle) -> Size fails Refusal { @object(handle).links.size }

pub fn Yard.link(self, source: Handle, index: Int) -> Handle? fails Refusal {
  check_index(index, @link_count(source))
  @object(source).links[index]
}

pub fn Yard.set_link(edit self, source: Handle, index: Int, target: Handle?) fails Refusal {
  check_index(index, @link_count(source))
  if target is some(handle) and not @has(handle) { fail :reclaimed }
  @object(source).links[index] = target
}

pub fn Yard.weak_link_count(self, handle: Handle) -> Size fails Refusal {
  @object(handle).weak_links.size
}

pub fn Yard.weak_link(self, source: Handle, index: Int) -> Handle? fails Refusal {
  check_index(index, @weak_link_count(source))
  @object(source).weak_links[index]
}

pub fn Yard.set_weak_link(edit self, source: Handle, index: Int, target: Handle?) fails Refusal {
  check_index(index, @weak_link_count(source))
  if target is some(handle) and not @has(handle) { fail :reclaimed }
  @object(source).weak_links[index] = target
}

pub fn Yard.add_root(edit self, handle: Handle) fails Refusal { @object(handle).root_count += 1 }

pub fn Yard.remove_root(edit self, handle: Handle) fails Refusal {
  if @object(handle).root_count == 0 { fail :not_a_root }
  @object(handle).root_count -= 1
}

pub fn Yard.watch(edit self, handle: Handle, tag: Int) fails Refusal { @object(handle).tag = tag }

pub fn Yard.unwatch(edit self, handle: Handle) fails Refusal {
  if @object(handle).tag is none { fail :not_watched }
  @object(handle).tag = none
}

pub fn Yard.take_notice(edit self) -> Notice? { @notices.pop_front() }

pub fn Yard.step(edit self) { @debt = max(@debt - @car_size, 0) }

pub fn Yard.steps_due(self) -> Int { max(@debt / @car_size, 1) }

pub fn Yard.collect_all(edit self) {
  @keep_only(@reachable())
  @debt = 0
}

// Reclaims all the other objects, gives their notices and empties the weak links to them.
fn Yard.keep_only(edit self, is_kept: [Bool]) {
  for handle in 0..@objects.size {
    if not is_kept[handle] and @objects[handle].take()?.tag is some(tag) {
      @notices.push_back(Notice { handle, tag })
    }

    if edit @objects[handle] is some(object) {
      for edit link in object.weak_links {
        if link is some(target) and not is_kept[target] { link = none }
      }
    }
  }
}

// A game can't tell that this has been called, except by its memory.
pub fn Yard.trim(edit self) {}

pub fn Yard.object_count(self) -> Size { @objects.count(object => object is not none) }

pub fn Yard.car_count(self) -> Size { 0 }

// Says for each handle whether a root leads to it.
pub fn Yard.reachable(self) -> List<Bool> {
  var seen = List.filled(@objects.size, false), pending = List<Handle>()
  for handle, object in @objects {
    if (object?.root_count else 0) > 0 { pending.push(handle) }
  }

  while pending.pop() is some(handle) {
    if not seen[handle] and @objects[handle] is some(object) {
      seen[handle] = true
      pending.extend(object.links.filter_map(link => link))
    }
  }

  seen
}

fn Yard.object(self, handle: Handle) -> edit Object fails Refusal {
  @objects[handle] else fail :reclaimed
}

fn check_index(index: Int, link_count: Size) fails Refusal {
  if not 0 <= index < link_count { fail :no_such_link(index, link_count) }
}
