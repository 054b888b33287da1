# railyard

This package is a garbage-collected heap for a game server that can't stop its world to collect. You
keep the world's objects in a `Yard`, and call `step` a few times between ticks. Each step does a small
amount of work, however large the world is, and in time the steps reclaim even a whole abandoned city
whose rooms all still point at one another.

It uses the train algorithm. Objects live in blocks of a fixed size, which are called cars, and cars
form trains. A step empties the oldest car, and moves its survivors to the trains that refer to them. So
a dead city gathers in one train, and is dropped whole.

## Running it
The demo runs a world of 300,000 objects through 19.6 million link updates in a few seconds. It abandons
500 cities on the way, and reports its longest step. `--cities`, `--ticks` and `--seed` change the world.

    stet build demo/main.stet -o tmp/demo && tmp/demo

To use the package in your own program, run `stet add DIR game/railyard`, where DIR is this folder.

```stet
import game/railyard { Yard }

fn main() {
  var yard = Yard.new()

  // A room and its owner point at each other, and a root keeps both alive.
  room = yard.create(links: 1, bytes: 4)
  owner = yard.create(links: 1)
  yard.contents(room).copy_from("hall")
  yard.set_link(room, 0, owner)
  yard.set_link(owner, 0, room)
  yard.add_root(owner)

  for tick in 1..=20 {
    if tick == 10 {
      Console.print("leaving the {yard.contents(room).utf8_lossy()}")
      yard.remove_root(owner)
    }

    // Collect between ticks, for no more steps than a tick has time for.
    for _ in 0..min(yard.steps_due(), 20) { yard.step() }
  }

  Console.print("the room is still there: {yard.has(room)}")  // false
}
```

- **Only roots and links keep an object alive.** So link to a new object, or root it, before the next step.
- **You reach an object by its handle,** which is a small value that you can copy, compare and use as a
  key. It's only good in the yard that made it. In another yard it may name an unrelated object.
- **Stop using what you've abandoned.** Garbage may last for as long as you keep rooting it or making new
  links to it, even from other garbage, and so may all that it leads to.

## What's proved, and what's only tested
It's proved that a yard loses and changes nothing that you can reach. **It's only tested that garbage
goes, even in `collect_all`. So are how long a call takes, and how much memory it needs or a yard holds.**

**These are proved** for every sequence of calls that return, with any size of car and of world:
- All that a root leads to survives `step` and `collect_all`. Every object that's still there, reachable
  or not, has the contents and the links that it had, and no ordinary link leads to one that's gone.
- In the yard that made it, a handle finds its own object or is refused. Once that's reclaimed, no call
  brings it back, and `create` never gives out that handle again.
- A new yard is empty, and a new object is blank. Setting a link or a weak link, or writing to `contents`,
  changes just that. Adding or removing a root changes no object.
- An object is a root for just as long as it has been added more often than removed.
- A weak link gives the very object that it was last set to for just as long as `has` finds that,
  reachable or not, and otherwise gives nothing.
- An object that's watched when it's reclaimed gives exactly one notice, with its last tag, and no other
  object gives any. No notice comes while its object is there. It's ready as soon as that's gone, unless
  a dropped train's cars are still being recycled, and always after `collect_all`.
- `set_weak_link`, `watch`, `unwatch` and `take_notice` change no ordinary link or root, and don't count
  as linking to an object or rooting it.
- `trim` keeps every object, with its contents, links, weak links, roots and watch, and keeps the notices
  that are ready in their order. It changes none of `object_count`, `car_count` and `steps_due`.
- `trim` leaves at most 16 spare cars, and no slot in the table of handles after the last that's in use.
  A new object takes the lowest vacant slot, or one at most 1,024 above it.
- A call is refused just when its object is gone, has no such link, isn't a root or isn't watched, or
  when a link's new target is gone, or a new object is too large or has no handle left. It then fails
  with a `Refusal` that says which, and changes nothing.
- The `moved_bytes` that a step reports are less than three cars' worth.
- Each car's worth of new objects makes 12 steps due, and each `step` takes one off, down to none.
  `collect_all` leaves none due, as in a new yard, and no other call changes the count. `steps_due` gives
  it rounded down, but never less than 1.

**It isn't proved that a call ends, or that it never panics.** The proofs rely on a few checks at run
time, which "How it works" lists. A slip there would be a panic, and not a lost object.

**These are only tested:**
- All garbage goes, even while the game shuffles its links. Cycles of 500,000 objects are dropped whole.
  Garbage that the game keeps using holds up no other. In random worlds of many shapes, the rest goes
  within 12 steps for each car in the yard.
- A yard gives the answers of a plain version in which nothing moves, in random games and in the
  benchmark's. That covers the numbers in a `Refusal` and `object_count`, the order of notices, and how
  long they may lag.
- Weak links, watching and `trim` put off no reclamation: a game takes the same steps without them.
- Steps stay short in worlds of 3,000,000 objects, each at its best of five runs. None takes over 0.5 ms
  as a ring moves. If the ring is linked in a random order, at most one in 1,000 takes over 0.25 ms. None
  takes over 1 ms as a watched ring dies, as players outlast an event, or once a trimmed yard has regrown.
- The work of a step doesn't grow with the dead city, nor that of `create` with the vacant slots. No step,
  new link or new object asks for memory in proportion to the bytes that the world holds.
- A steady world's memory levels off, and no handle slot is retired earlier than NOTES.md allows.
- `trim` gives memory back, and needs no more room than "Giving memory back" says. The test of that room
  goes by the peak of what the process has mapped. Real limits were only tried by hand.

`stet prove --thorough` checks the proofs, and `stet test --thorough --scripts` runs the tests, which
include the examples on this page.

## The calls
| Call | What it does |
|-|-|
| `Yard.new(car_size)` | Makes an empty heap. A car holds 16 KiB unless you say otherwise. |
| `create(links, bytes, weak_links)` | Makes a blank object. It takes `12 + 4 * links + bytes` bytes, and `4 + 8 * weak_links` more if it has any of those. All that has to fit in a car, and counts towards the steps due. |
| `contents(object)` | Gives its bytes, to read or change in place. |
| `link(object, index)`, `link_count(object)` | Read its links. An empty one is `none`. |
| `set_link(object, index, target)` | Changes a link. |
| `weak_link(object, index)`, `weak_link_count(object)` | Read its weak links. They're numbered from 0, apart from the ordinary ones, and are refused as those are. |
| `set_weak_link(object, index, target)` | Changes a weak link. |
| `watch(object, tag)`, `unwatch(object)` | Ask for a notice when it's reclaimed, and cancel that. The tag is any `Int`, and watching again replaces it. |
| `take_notice()` | Gives the next `Notice`, with the object's `handle` and its `tag`, or `none` if none is ready. |
| `add_root(object)`, `remove_root(object)` | Hold and release an object. |
| `has(object)` | Says whether it's still there. |
| `step()` | Does one piece of collection, and says what it moved and reclaimed. |
| `steps_due()` | Says how many steps would keep pace with what you've created. |
| `collect_all()` | Stops the world until all garbage is gone. |
| `trim()` | Lets go of the memory that's being kept for reuse. It's never refused, and reclaims nothing. |
| `object_count()`, `car_count()` | Say how large the heap is. |

### Weak links and notices
```stet
import game/railyard { Yard }

fn main() {
  var yard = Yard.new()

  // A player remembers a room, which has row 42 in the game's database.
  player = yard.create(weak_links: 1)
  yard.add_root(player)
  room = yard.create()
  yard.set_weak_link(player, 0, room)
  yard.watch(room, 42)
  Console.print("remembered: {yard.weak_link(player, 0) == room}")  // true

  // Neither of those keeps the room alive.
  for _ in 1..=20 {
    for _ in 0..min(yard.steps_due(), 20) { yard.step() }
    while yard.take_notice() is some(notice) { Console.print("free row {notice.tag}") }  // 42
  }

  Console.print("forgotten: {yard.weak_link(player, 0) is none}")  // true
}
```

To keep what a weak link gives, root it or link to it before the next step.

A notice may come a little after its object has gone, by no more steps than `car_count` gives just after
the step that reclaimed it. Those of an earlier step come first. Notices wait until you take them, and
hold up no collection.

## Memory
The figures from here on were measured on Linux. Unless they say otherwise, a car has the default size,
and a room takes 40 bytes.

Besides its cars, a yard has a record of 100 to 200 bytes for each car that it has had. Each object has a
handle slot of 17 bytes and 1 bit, until it has been reclaimed and its car recycled. Each watched object or
waiting notice takes 24 bytes, and each slot up to the last that's watched takes 8 more.

**Steps alone can grow a live world by half,** since they may leave gaps in many cars. A two-way ring of
3,000,000 rooms, linked in a random order, went from 7,335 cars to 10,969. The process went from 187 MB to
250 MB, and stayed there.

### Giving memory back
A yard keeps its empty cars, its vacant slots and the room that watches, notices and extra roots have had.
To let those go, call `collect_all`, take the notices, and call `trim`. It keeps the cars' records, and 4
bytes for every 1,024 slots that the yard has had. An object that was created while the world was large
keeps all the slots below its own, until it has gone too and you trim again.

Here a town of 30,000 rooms, in a process of 2.5 MB, has had an event with 2,970,000 more:

| | The process before `trim` | The process after | What the yard holds |
|-|-|-|-|
| The town was created first | 191 MB | 4 MB | 2.8 MB |
| Each room was watched too, and the notices were taken | 293 MB | 5 MB | 4.2 MB |
| The event was created first | 191 MB | 55 MB | 54 MB |

If the town came first, the process comes down to 50 MB or less after every event. That's tested
for ten in a row, of 120 MB, of 1 GB or of mixed sizes. But it's Stet's runtime that decides what goes back
to the system. The program can use again whatever the runtime keeps, which is more in two cases:
- **After a small event,** it may keep that event's memory. In 1,600 events of mixed sizes, the most that
  it kept was 18 MB.
- **In a program that uses tasks,** the memory may go back a little after `trim` returns, while the program
  waits. The first two rows come down to about 140 MB at once, and an event of 1 GB hardly at all. Each
  comes down to under 10 MB within two seconds of ticks.

**Beyond what the game needed before the call, `trim` needs room for copies of the tables that it keeps,
and at most 64 MB more,** however much it lets go. That counts memory that it asks for and never uses, as
`ulimit -v` and `ulimit -d` do. The copies take under 1 MB for a town of 30,000 rooms. For 3,000,000 they
take 51 MB, or 147 MB if every room is watched.

**Call `trim` when the world has shrunk by a lot and will stay small for a while, and not on a timer.** A
steady world's tables soon double again, and the runtime keeps the room of the old copies. Here 100 rings
of 3,000 rooms have one replaced on each tick. Trimming every 10 ticks or every 1,000 costs about as much.

| The process levels off at | Never trimmed | Trimmed every 100 ticks | The same, with tasks | Each `trim` takes |
|-|-|-|-|-|
| With every room watched | 37 MB | 78 MB | 78 MB | 10 ms |
| With none watched | 23 MB | 39 MB | 45 MB | 2 ms |

### Choosing a car size
Every size from 12 bytes to 2^32 - 1 is allowed. **For a world of a million objects or more, use at least
4 KiB.** Smaller cars make most steps shorter, and more of them due. But their records take more memory,
and lengthen the step that doubles a list of them. Here are the town and the event from above, and the
longest step as a dead ring of 3,000,000 rooms goes, at its best of five runs:

| Car size | The process before `trim` | The process after | The longest step |
|-|-|-|-|
| 16 KiB, the default | 191 MB | 4 MB | under 0.1 ms |
| 4 KiB | 193 MB | 6 MB | under 0.1 ms |
| 1 KiB | 202 MB | 17 MB | under 0.1 ms |
| 256 bytes | 242 MB | 51 MB | 0.6 ms |
| 64 bytes | 507 MB | 275 MB | 0.6 ms |

## Speed
    stet build bench/main.stet -o tmp/bench && tmp/bench

This runs a game server's load for 10,000 ticks: 300,000 live objects, 4,000 link changes and 200
short-lived objects a tick, and a city abandoned every tenth. It takes 192,522 steps, and at most 1,372
cars. On a shared Xeon core:

| | |
|-|-|
| The whole run, on a busy machine | 6.8 s |
| of which steps | 2.3 s |
| The median step | 11 µs |
| One step in 1,000 | 47 µs |
| The longest step, taking each step's best of four runs | 60 to 85 µs |
| Peak memory | 31 MB |

In any one run the longest step is 0.1 to 0.9 ms, because the machine interrupts it.

### Waits that grow with the world
These were measured with objects of 40 bytes, in a program that had let go of 30 MB.

| Call | When it waits | 300,000 objects | 3,000,000 objects |
|-|-|-|-|
| `create` | The number of objects first reaches a power of two, and it doubles the handle table and the marks: about 17 bytes for each object, whatever its size | 2 ms | 5 ms |
| `create` | `trim` leaves those tables full, so they next double when a new slot is needed, and again at each doubling from there | 3 ms | up to 12 ms |
| `add_root` on an object that's already a root | The table of such objects is full, and it doubles that. Here every object is rooted twice | 2.5 ms | 30 ms |
| `watch` | One of its tables is full, and it grows that: 24 bytes for each watched object or waiting notice, or 8 for each handle slot. `trim` leaves them full. Here every object is watched | 2 to 3 ms | 5 to 9 ms |
| `collect_all` | Always. Here the world is a rooted ring, linked in order | 50 ms | 500 ms |
| `collect_all` | It's slower if the ring was linked in a random order | 100 to 150 ms | 1.5 to 2 s |
| `trim` | Always. Here the world is that large, or has been since the last `trim` | 2 to 4 ms | 20 to 30 ms |
| `trim` | It's slower if each of those objects is watched, or has a notice waiting | 10 to 16 ms | 80 to 110 ms |
| Dropping a yard | Always, as it frees each car | 0.5 ms | 9 ms |
| `step` or `create` | It builds a car, and has to double a list that has a small record for each: about 20 ns a car | under 0.1 ms | 0.2 ms |

Linux remaps the largest tables. A system that copies them all makes `create` wait for about 7 ns an
object, or 15 ms at the last doubling before 3,000,000, and `watch` then copies its table too. Copying
a yard copies all of its memory. The work of taking a notice, or of setting or reading a weak link,
doesn't grow with the world.

Any call that needs new memory also waits for the system to clear it, which doesn't grow with the world.
Once a program's heap is past 32 MB, Stet's runtime takes huge pages, and that's 0.2 to 0.8 ms for every
2 to 4 MB. It's usually `create` that waits, but a few steps do when they grow the heap. In a randomly
linked chain of 16-byte objects, the longest took 0.4 ms with 3,000,000 of them, and about 0.7 ms with
both 6,000,000 and 12,000,000.

## How it works
- **Popular objects** need no special car and no threshold. Links go through a handle table, so a move
  rewrites none of them (handles.stet), and a car's remembered set folds all the links to an object into
  one byte, which names the newest train that wants it (marks.stet, barrier.stet).
- **Shuffling can't stall it.** The write barrier doesn't forget a reference until its target has moved,
  so the oldest train shrinks on every lap.
- **Nor can reviving a dead train.** If the game links into a train that was about to be dropped, the
  step that moves the last wanted object out drops it too, before the game can do so again.
- **Nor can a long chain.** When a car does little to shorten its train, the step also moves up to about a
  car of wanted objects out of that train's other cars (collector.stet). Any that it empties stops
  counting in `car_count` at once. Each link can be a wait for memory, so with the default car it follows
  at most 256 in turn.
- **A dead train is dropped in constant time.** Later steps recycle its cars, one each (trains.stet).
- **A growing heap copies no objects.** Each car is an allocation of its own (cars.stet).
- **No step looks at a weak link, or finds room for a notice.** A weak link holds a whole handle
  (weak.stet), and `watch` writes the notice in advance (watches.stet).
- **The lowest vacant slot is known without a search,** from a tree of bits (id_set.stet).
- **`trim` revives no handle,** since a slot that's added later starts from the highest generation that its
  group has had (handles.stet). It ends by prompting the runtime to give memory back (runtime_memory.stet).

promises.stet has the words that the claims use. They rest on the rules in plan.stet, which every call is
proved to keep, and on these checks at run time:
- An object that's moved or reclaimed is where its slot says, and one that's moved is a wanted object
  of the oldest train.
- A step has accounted for every byte of the car that it emptied or recycled.
- A new object doesn't overwrite the mark of one that's leaving, and `trim` doesn't let go of one.
- A spare car still has its bytes when `trim` comes to it.
- An object's weak links lie within its own bytes.
- Indexes and arithmetic that the compiler can't prove safe are in range.

Each module's own tests are beside it, and tests/ has those that use the package as a game would. The
scripts in test/ check time and memory at full size, mostly by running the programs in tests/programs/.
