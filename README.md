# railyard

A managed heap for a game's world, collected by the train algorithm between ticks. Objects live in
fixed-size cars, and cars form trains. Each step empties the oldest car, moving its survivors to the
trains that refer to them, so an abandoned city gathers in one train and is dropped whole. A step's
work depends on the size of a car, and not on the size of the world.

## Using it
Add the package with `stet add DIR game/railyard`, where DIR is this folder.

```stet
import game/railyard { Yard }

fn main() {
  var yard = Yard.new()

  // A room and its owner point at each other, and a root keeps both alive.
  room = yard.create(links: 1, bytes: 4)
  owner = yard.create(links: 1)
  yard.contents(room).copy_from("hall")
  yard.set_link(room, 0, owner)
  yard.set_link(owner, 0, room)
  yard.add_root(owner)

  for tick in 1..=20 {
    if tick == 10 {
      Console.print("leaving the {yard.contents(room).utf8_lossy()}")
      yard.remove_root(owner)
    }

    // Collect between ticks, for no more steps than a tick has time for.
    for _ in 0..min(yard.steps_due(), 20) { yard.step() }
  }

  Console.print("the room is still there: {yard.has(room)}")  // false
}
```

**Only roots and links keep an object alive.** A handle is a small value that you can copy, compare
and use as a key. It follows its object through every move, and is refused once that's reclaimed. So
link to a new object, or root it, before the next step. **A handle is only good in the yard that made
it.** Another yard needn't refuse it, and there it may name an unrelated object.

**Stop using what you've abandoned.** Garbage may last for as long as you keep rooting it or making new
links to it, even from other garbage, and so may all that it leads to. All other garbage still goes in
the meantime, even if it links to the garbage that lasts.

| Call | What it does |
|-|-|
| `Yard.new(car_size)` | Makes an empty heap. A car holds 16 KiB unless you say otherwise. For a large world, use at least 4 KiB. |
| `create(links, bytes, weak_links)` | Makes a blank object. It takes `12 + 4 * links + bytes` bytes, and `4 + 8 * weak_links` more if it has any of those. All that has to fit in a car, and counts towards the steps due. |
| `contents(object)` | Gives its bytes, to read or change in place. |
| `link(object, index)`, `link_count(object)` | Read its links. An empty one is `none`. |
| `set_link(object, index, target)` | Changes a link, through the write barrier. |
| `weak_link(object, index)`, `weak_link_count(object)` | Read its weak links. One is `none` if it's empty, or once its target is reclaimed. |
| `set_weak_link(object, index, target)` | Changes a weak link. |
| `watch(object, tag)`, `unwatch(object)` | Ask for a notice when it's reclaimed, and cancel that. The tag is any `Int`, and watching again replaces it. |
| `take_notice()` | Gives the next `Notice`, with the object's `handle` and its `tag`, or `none` if none is ready. |
| `add_root(object)`, `remove_root(object)` | Hold and release an object. Roots are counted. |
| `has(object)` | Says whether it's still there. |
| `step()` | Does one piece of collection, and says what it moved and reclaimed. |
| `steps_due()` | Says how many steps would keep pace with what you've created. It's at least 1. |
| `collect_all()` | Stops the world until all garbage is gone. No steps are then owed for earlier objects, and `steps_due` starts again as in a new yard. The notices of all reclaimed objects are ready. |
| `trim()` | Lets go of the memory that's being kept for reuse. It's never refused, and is no collection. Call it after the world has shrunk, and not on a timer. |
| `object_count()`, `car_count()` | Say how large the heap is. |

A call that's refused fails with a `Refusal`, and changes nothing.

### Weak links and notices
```stet
import game/railyard { Yard }

fn main() {
  var yard = Yard.new()

  // A player remembers a room, which has row 42 in the game's database.
  player = yard.create(weak_links: 1)
  yard.add_root(player)
  room = yard.create()
  yard.set_weak_link(player, 0, room)
  yard.watch(room, 42)
  Console.print("remembered: {yard.weak_link(player, 0) == room}")  // true

  // Neither of those keeps the room alive.
  for _ in 1..=20 {
    for _ in 0..min(yard.steps_due(), 20) { yard.step() }
    while yard.take_notice() is some(notice) { Console.print("free row {notice.tag}") }  // 42
  }

  Console.print("forgotten: {yard.weak_link(player, 0) is none}")  // true
}
```

**A weak link gives its target for just as long as `has` finds that,** reachable or not. To keep what it
gives, root it or link to it before the next step. Weak links are numbered from 0, apart from the
ordinary ones. Setting or reading one doesn't count as using its target, and nor does watching.

**A notice may come a little after its object has gone,** by no more steps than `car_count` gives just
after the step that reclaimed it. Those of an earlier step come first. Notices wait until you take them,
and hold up no collection. Each watched object or waiting notice takes 24 bytes outside the cars, and
a game that watches also needs up to 8 bytes for each handle slot. That memory is kept for reuse,
until you call `trim`.

### Giving memory back
A yard keeps its empty cars, its vacant handle slots and the room that watches, notices and extra roots
have had. Once the world has shrunk, call `collect_all`, take the notices, and call `trim` to let those
go. It's safe at any time. It reclaims nothing, later steps do just what they would have, notices still
come in their order, and old handles are still refused.

**Beyond what the game needed before the call, `trim` needs room for copies of the tables that it keeps,
and at most 64 MB more,** however much it lets go. That counts memory that it asks for and never uses, as
`ulimit -v` and `ulimit -d` do. The copies take under 1 MB for a town of 30,000 rooms. For 3,000,000 they
take 51 MB, or 147 MB if every room is watched.

It keeps up to 16 spare cars, 100 to 200 bytes for each car that the yard has had, and 4 bytes for every
1,024 handle slots that it has had. **It also keeps every slot up to the last that holds an object,** at
17 bytes and 1 bit each, and 8 bytes more up to the last that's watched. A new object takes the lowest
vacant slot, or one at most 1,024 above it, whether or not you've called `trim`. It keeps that slot until
it has been reclaimed and its car recycled. So only what you create while the world is large holds many
slots, and once that has gone too, the next `trim` lets them go.

Here a town of 30,000 rooms of 40 bytes has had an event with 2,970,000 more, which has been collected:

| | The process before `trim` | The process after | What the yard holds |
|-|-|-|-|
| The town was created first | 191 MB | 4 MB | 2.8 MB |
| Each room was watched too, and the notices were taken | 293 MB | 5 MB | 4.2 MB |
| The event was created first | 191 MB | 55 MB | 54 MB |

The process took 2.5 MB before the event. In the first row it comes down to about 4 MB after each of ten
such events. That was measured on Linux, and it's Stet's runtime that decides what goes back to the
system. The program can use again whatever the runtime keeps, which is more in two cases:
- **After a small event,** it may keep that event's memory. In 1,600 events of mixed sizes, the process
  usually came down to about 4 MB, and the most that it kept was 18 MB.
- **In a program that uses tasks,** it gives back the cars' memory a little later, while the program
  waits. The first two rows come down to about 140 MB at once, and an event of 1 GB hardly at all. Each
  comes down to under 10 MB within two seconds of ticks.

### When to call `trim`
**Call it when the world has shrunk by a lot and will stay small for a while,** as after an event, and
not on a timer. A steady world soon needs again all that `trim` lets go. So each call copies the tables,
they double again, and the runtime keeps the room of the old copies. Here 100 rings of 3,000 rooms have
one replaced on each tick:

| The process levels off at | Never trimmed | Trimmed every 100 ticks | The same, with tasks | Each `trim` takes |
|-|-|-|-|-|
| With every room watched | 37 MB | 78 MB | 78 MB | 10 ms |
| With none watched | 23 MB | 39 MB | 45 MB | 2 ms |

Trimming every 10 ticks or every 1,000 costs about as much memory.

### Choosing a car size
**For a world of a million objects or more, keep the default, or use at least 4 KiB.** Smaller cars make
most steps shorter, and more of them due. But each car has a record of 100 to 200 bytes, which `trim`
keeps, and now and then a step doubles a list of those. So tiny cars take more memory, and make the
longest step longer. Here are the town and the event from above, and the longest step as a dead ring of
3,000,000 rooms goes, at its best of five runs:

| Car size | The process before `trim` | The process after | The longest step |
|-|-|-|-|
| 16 KiB, the default | 191 MB | 4 MB | under 0.1 ms |
| 4 KiB | 193 MB | 6 MB | under 0.1 ms |
| 1 KiB | 202 MB | 17 MB | under 0.1 ms |
| 256 bytes | 242 MB | 51 MB | 0.6 ms |
| 64 bytes | 507 MB | 275 MB | 0.6 ms |

That step is longer if its list has to be copied, as "Waits that grow with the world" says. Every size
from 12 bytes to 2^32 - 1 is allowed.

## The demo
    stet build demo/main.stet -o tmp/demo && tmp/demo

It runs a world of 300,000 objects through 19.6 million link updates, abandons 500 cities on the way,
and reports its longest step. `--cities`, `--ticks` and `--seed` change the world.

## How fast it is
    stet build bench/main.stet -o tmp/bench && tmp/bench

This runs a game server's load for 10,000 ticks: 300,000 live objects, 4,000 link changes and 200
short-lived objects a tick, and a city abandoned every tenth. On a shared Xeon core:

| | |
|-|-|
| The whole run, on a busy machine | 6.8 s |
| of which steps | 2.3 s |
| The median step | 11 µs |
| One step in 1,000 | 47 µs |
| The longest step, taking each step's best of four runs | 60 to 85 µs |
| Peak memory | 31 MB |

In any one run the longest step is 0.1 to 0.9 ms, because the machine interrupts it. The time outside
steps is nearly all spent waiting for objects that aren't in the cache.

### Waits that grow with the world
These were measured on Linux, with the default car and objects of 40 bytes, in a program that had let go of 30 MB.

| Call | When it waits | 300,000 objects | 3,000,000 objects |
|-|-|-|-|
| `create` | The number of objects first reaches a power of two, and it doubles the handle table and the marks: about 17 bytes for each object, whatever its size | 2 ms | 5 ms |
| `create` | `trim` leaves those tables full, so they next double when a new slot is needed, and again at each doubling from there | 3 ms | up to 12 ms |
| `add_root` on an object that's already a root | The table of such objects is full, and it doubles that. Here every object is rooted twice | 2.5 ms | 30 ms |
| `watch` | One of its tables is full, and it grows that: 24 bytes for each watched object or waiting notice, or 8 for each handle slot. `trim` leaves them full. Here every object is watched | 2 to 3 ms | 5 to 9 ms |
| `collect_all` | Always. Here the world is a rooted ring, linked in order | 50 ms | 500 ms |
| `collect_all` | It's slower if the ring was linked in a random order | 100 to 150 ms | 1.5 to 2 s |
| `trim` | Always. Here the world is that large, or has been since the last `trim` | 2 to 4 ms | 20 to 30 ms |
| `trim` | It's slower if each of those objects is watched, or has a notice waiting | 10 to 16 ms | 80 to 110 ms |
| Dropping a yard | Always, as it frees each car | 0.5 ms | 9 ms |
| `step` or `create` | It builds a car, and has to double a list that has a small record for each: about 20 ns a car | under 0.1 ms | 0.2 ms |

Linux remaps the largest tables. A system that copies them all makes `create` wait for about 7 ns an
object, or 15 ms at the last doubling before 3,000,000, and `watch` then copies its table too. Copying
a yard copies all of its memory. `trim` copies the tables that it keeps, and "Giving memory back" says
how much room it needs. The work of taking a notice, or of setting or reading a weak link, doesn't grow
with the world.

Any call that needs new memory also waits for the system to clear it, which doesn't grow with the
world. Once a program's heap is past 32 MB, Stet's runtime takes huge pages, one or two at a time,
and that's 0.2 to 0.8 ms for every 2 to 4 MB. It's usually `create` that waits. Steps seldom grow the
heap, unless they leave gaps in many cars, as with a long chain that was linked in a random order.
Then a few steps wait too. With objects of 16 bytes, the longest took 0.4 ms in a chain of 3,000,000,
and about 0.7 ms in chains of both 6,000,000 and 12,000,000.

## How it works
- **Popular objects** cost a step no more than others. Links go through a handle table, so a move
  rewrites none of them (handles.stet), and a car's remembered set folds all the links to an object
  into one byte, which names the newest train that wants it (marks.stet, barrier.stet).
- **Shuffling can't stall it.** The barrier doesn't forget a reference until its target has moved, so
  the oldest train shrinks on every lap, however the game shifts its references about.
- **Nor can reviving a dead train.** If the game links into a train that was about to be dropped, the
  step that moves the last wanted object out drops it too, before the game can do so again.
- **Long chains can't stall it.** When a car does little to shorten its train, the step also moves up
  to about a car of wanted objects out of that train's other cars (collector.stet), and gives back
  any that it empties (couplings.stet). In all, a step moves less than three cars' worth. Each link
  of a chain can be a wait for memory, so with the default car it follows at most 256 in turn.
- **A dead train is dropped in constant time.** Later steps recycle its cars, one each (trains.stet).
- **No step looks at a weak link.** Each holds a whole handle, which stops finding its object by itself
  (weak.stet).
- **No step finds room for a notice.** `watch` writes it, and the step that frees the object's handle
  slot only chains it to a queue (watches.stet).
- **The lowest vacant slot is known without a search.** Each slot has a bit, and so has each word of
  those, and so on up. Taking or freeing a slot changes at most six of them (id_set.stet).
- **`trim` revives no handle.** For each group of slots that it lets go, it keeps their highest
  generation, and a slot that's added there later starts from that (handles.stet).
- **`trim` prompts the runtime to give memory back.** If it has let go of 4 MB or more of cars and slots,
  it ends by asking for as much again, in blocks of 34 MB. It drops each unused before it asks for the
  next (railyard.stet).
- **It's laid out for the cache.** An object's slot has all that's needed to reach its links and
  contents, and the barrier and the steps work in batches.
- **A growing heap copies no objects.** Each car is an allocation of its own (cars.stet).

## What's proved, and what's tested
The proofs say that a yard loses and changes nothing that you can reach. **That garbage goes, even in
`collect_all`, is only tested. So are how long a call takes, and how many bytes it needs or a yard holds.**

**Proved,** for every sequence of calls that return, with any size of car and of world:
- All that a root leads to survives `step` and `collect_all`. Every object that's still there,
  reachable or not, has the contents and the links that it had, and no ordinary link leads to one
  that's gone.
- In the yard that made it, a handle finds its own object or is refused. Once that's reclaimed, alone
  or with its train, no call brings it back, and `create` never gives out that handle again.
- A new yard is empty, and a new object is blank. `set_link` changes just that link, a write to
  `contents` just those bytes, and adding or removing a root changes no object.
- A weak link starts empty. It gives the very object that it was last set to for just as long as `has`
  finds that, and otherwise nothing. `set_weak_link` changes just that weak link, and no other call
  changes it.
- An object that's watched when it's reclaimed gives exactly one notice, with its last tag. No other
  object gives any, and none comes while its object is still there.
- A notice is ready as soon as its object is gone, unless a dropped train's cars are still being
  recycled. After `collect_all` it's always ready.
- `set_weak_link`, `watch`, `unwatch` and `take_notice` change no ordinary link or root, and don't
  count as linking to an object or rooting it.
- `trim` keeps every object, with its contents, links, weak links, roots and watch, and keeps the
  notices that are ready in their order. It changes none of `object_count`, `car_count` and
  `steps_due`.
- `trim` leaves at most 16 spare cars, and no handle slot after the last that's in use. A reclaimed
  object's slot is in use until its car has been recycled.
- A new object takes the lowest vacant slot, or one at most 1,024 above it. A slot is vacant if it's
  neither in use nor retired. That slots aren't retired early is only tested.
- An object is a root for just as long as it has been added more often than removed. No other call
  changes that count.
- A call is refused just when its object is gone, has no such link, isn't a root or isn't watched, or
  when a link's new target is gone, or a new object is too large or has no handle left. Its `Refusal`
  says which. A call that's refused changes nothing.
- The `moved_bytes` that a step reports are less than three cars' worth.
- Each car's worth of new objects makes 12 steps due, and each `step` takes one off, down to none.
  `collect_all` leaves none due, as in a new yard, and no other call changes the count. `steps_due`
  gives it rounded down, but never less than 1.

promises.stet has the words for those claims. They rest on the rules in plan.stet, which every call
is proved to keep: no two objects share a byte, slots and marks agree with the cars, the barrier
remembers each link that matters, and the counts of vacated bytes and of leaving objects are exact.
The packing of marks and slots, the wrapping of tracks, the order of cars and the queue of notices are
proved for those.

**Checked at run time.** It isn't proved that a call never panics, or that it ends. The proofs above
rely on these checks, so a slip there would be a panic, and not a lost object:
- An object that's moved or reclaimed is where its slot says, and one that's moved is a wanted object
  of the oldest train.
- A step has accounted for every byte of the car that it emptied or recycled.
- A new object doesn't overwrite the mark of one that's leaving, and `trim` doesn't let go of one.
- A spare car still has its bytes when `trim` comes to it.
- An object's weak links lie within its own bytes.
- Indexes and arithmetic that the compiler can't prove safe are in range.

**Only tested:**
- That all garbage goes even while the game shuffles, and that none of those checks fails, by
  comparing random games with a plain graph (tests/).
- That garbage which the game keeps rooting or linking to holds up only itself and what it leads to
  (tests/lasting.tests). In random worlds of many shapes, the rest goes within 12 steps for each car
  in the yard (tests/lasting_worlds.tests).
- That its answers are those of a plain version in which nothing moves, on large random games
  (tests/plain.tests) and on the benchmark's (test/bench_answers.sh). That covers the numbers in a `Refusal`
  and `object_count`, the order of notices, and how many steps they may lag.
- That weak links and watching put off no reclamation: a game that has them takes the same steps as
  its twin that doesn't (tests/notices.tests).
- That `trim` puts off no reclamation: a game that trims takes the same steps as its twin that doesn't
  (tests/plain.tests and tests/trim.tests).
- That a worn-out slot which `trim` lets go retires no more than its own group of 1,024 (handles.tests).
- How many bytes a yard holds after `trim`, and that no step takes over 1 ms, at its best of five runs,
  once it has grown back to 3,000,000 objects (test/trim.sh).
- The same two, while players come and go and an event's slots fall vacant (test/slots_freed.sh and
  test/slots_freed_in_play.sh).
- That on Linux the process takes at most 50 MB after each of ten large events, of 120 MB or of 1 GB,
  and in six series of mixed ones (test/process_shrinks.sh). That program uses no tasks.
- That on Linux `trim` needs no more than its copies and 64 MB, in 60 random games (test/headroom.sh),
  and that large events still fit the limits that they fit without it (test/limits.sh). Both go by the
  peak of what the process has mapped. Real limits were only tried by hand.
- That `move_small` leaves the very same addresses and marks as `move` (railyard.tests). Both are
  proved to keep the rules.
- That memory levels off, that a car which is emptied early stops counting at once, and that cycles
  of 500,000 objects are dropped whole, with and without popular objects (tests/ and test/).
- That no step, new link or new object asks for memory in proportion to the bytes that the world
  holds, that no step or `take_notice` asks for any for a notice, and that memory levels off when
  2,000,000 short-lived objects are watched (tests/growth.tests).
- That no step takes over 0.5 ms in rings of up to 3,000,000 objects, linked in order, after the
  program has let memory go. Linked in a random order, at most one in 1,000 takes over 0.25 ms. Both
  take each step's best of five runs (test/stalls.sh).
- That no step takes over 1 ms, at its best of five runs, as a ring of 3,000,000 watched rooms goes,
  with 300,000 weak links to it and no notice taken (test/stalls.sh).
- That a step follows only a few hundred links in turn, and that chains still move on at a steady
  pace (tests/chains.tests).
- That the steps which finish gathering a dead city, drop it, and recycle its first and last cars do
  at most half as much work again for 200,000 rooms as for 2,000, and so does `create` with that many
  slots (test/work.sh).
- That the benchmark takes 192,522 steps, with at most 1,372 cars (test/bench_answers.sh).
- That the examples above run as shown (test/readme.sh).
