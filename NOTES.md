# Notes

## Open questions about the spec
- Does a program that uses tasks have to come down to 50 MB as soon as `trim` returns? There Stet's runtime
  only gives the cars' memory back at once if it's asked for a block about as large, which rule 14 forbids.
  I took it that a little later will do. README.md gives the figures.

## Rules that must always hold
1. Anything that I can reach from a root keeps its contents and its links, however often it moves.
2. Anything that I can't reach is reclaimed if steps continue, even a cycle that spans many cars, and
   even while I keep shuffling links and roots. There's one exception: garbage may last for as long as
   I keep rooting it or making new links to it, even from other garbage, and so may all that it leads
   to. It holds up nothing else. All other garbage still goes in the meantime, even if it links to the
   garbage that lasts.
3. A step does a few cars' work at most, however large the world, the dead city or the crowd of
   references to one object, weak or not, however many objects are watched, notices are waiting or slots
   are vacant, and even while the heap grows. Its time doesn't depend on how many bytes the world holds,
   on any system, whatever memory I've used and let go before. It may wait for the system to supply new
   memory, so long as that wait doesn't grow with the world and README.md gives it.
4. In the yard that made it, a handle finds its own object or is refused, whichever slots are used again.
   It never finds another, and no link leads to an object that was reclaimed.
5. A call that's refused changes nothing.
6. A world that stays the same size doesn't need more and more memory. The garbage that rule 2 lets
   last counts as part of the world, and so do the notices that I haven't taken.
7. After a full collection, I owe no steps for anything that I created before it, not even part of one.
8. A weak link gives the very object that I set it to, or nothing once that's reclaimed. It never gives
   another.
9. Weak links and watching keep nothing alive.
10. Each object that's watched when it's reclaimed gives me exactly one notice, with its last tag, and
    no other object gives any.
11. Every object that's still there keeps its contents, links, roots and watch through `trim`.
12. After `trim`, a yard holds no memory for reuse but a few spare cars, a small record for each car
    that it has had, and the handle slots up to the last one that holds an object. An object holds its
    slot until its car has been recycled.
13. A new object takes the lowest vacant handle slot, or one at most 1,024 above it, whether or not I've
    ever called `trim`. A slot that's worn out or retired isn't vacant.
14. Beyond what my game needed before the call, `trim` needs room for copies of the tables that it keeps
    and at most 64 MB more, however much it lets go. Memory that it asks for counts, even if it's never
    used.

## Other rules
- The game adds and removes its roots. A handle alone keeps nothing alive.
- A popular object needs no special car, and no threshold makes it popular. It mustn't lengthen a step.
- Besides the oldest car, a step may move about a car's worth of wanted objects from elsewhere in the
  oldest train. A car that this empties stops counting in `car_count` at once.
- Using another piece of garbage before each step doesn't keep a dead train: other garbage waits for a
  number of steps that goes by the cars ahead of it, and not by the objects. So a step that moves the
  last wanted object out of a train which the game had revived also drops it. It reports
  `dropped_train`, with the bytes that it moved.
- A dead cycle inside one car may last until its train is dropped.
- An object's number of links, of weak links and of bytes is fixed when it's created.
- An unreachable object can be used, linked to or rooted until it's reclaimed, and all that it leads
  to is still there. Linking to it or rooting it, even briefly, counts as using it, and can put off
  its reclamation. Steps don't trace the whole world to find out that it's garbage.
- Setting or reading a weak link doesn't count as using its target, and nor does watching an object.
  Neither ever puts off a reclamation.
- Weak links are numbered from 0, apart from the ordinary links, and are refused as those are. One gives
  its target for just as long as `has` finds that, reachable or not.
- Weak links count in an object's size, both for fitting in a car and for the steps due. An object
  with none pays nothing for them.
- Watching an object again replaces its tag, so one `unwatch` cancels any number of `watch` calls. Once
  the object is gone both calls are refused as `reclaimed`, watched or not, and its notice still comes.
- A notice is never ready while `has` finds its object. It may lag behind the step that reclaimed the
  object, by no more steps than `car_count` gives just after that step. After `collect_all`, all are ready.
- The notices of an earlier step come first, and those of one step come in any order. They wait until
  they're taken, however many there are, and hold up no collection and no handle slot.
- The time to take a notice, or to set or read a weak link, doesn't grow with the world.
- Each car's worth of new objects makes 12 steps due. At least one is always due, those that aren't
  taken stay due, and extra steps earn no credit. Nor does `collect_all`, however often it's called:
  after it, `steps_due` answers as a new yard would, given the same new objects and steps.
- Empty cars, handle slots and the room for watches, notices and extra roots are kept for reuse, so a
  yard's memory only shrinks when I call `trim`.
- `trim` is never refused, and may take a time that grows with the world. It's no collection: it leaves
  `object_count`, `car_count` and `steps_due` as they were, and later steps do just what they would
  have. Notices that are waiting still come, in their order.
- After an event of 2,970,000 rooms in a town of 30,000, `trim` brings the process down to 50 MB or less,
  however many came before. README.md gives the cases in which Stet's runtime keeps more.
- `trim` leaves as many cars spare as `create` would, if it has them: one for every 8 in use, up to 16.
- To keep rule 13, a yard may hold up to a byte more for each slot, and no call gains a wait that grows
  with the world.
- `create` keeps a few cars spare, and a step that runs out of them allocates another. No more are
  kept spare to avoid that wait. Now and then a step doubles one of the lists of cars, and that copy,
  of a small record for each car, is the only work in a step that grows with the world.
- No other call takes over a wait that a step is spared, except that `watch` may wait to grow its
  tables, which also hold the notices. README.md names each call that has a wait that grows with the
  world, and says how long it is.
- Where a short step conflicts with speed or memory, the short step wins.
- A yard has 2^32 - 1 handle slots, and each serves 2^31 - 1 objects in turn. When none is left,
  `create` is refused.
- To keep rule 4, `trim` keeps one count of 4 bytes for each group of 1,024 slots that it has cut into.
  A slot that's then added to a group counts as having served as many objects as the busiest that was
  let go from it. So a worn-out slot may retire its own group, but no other.
- A handle is only good in the yard that made it. Another yard needn't refuse it, and there it may
  name an unrelated object.
