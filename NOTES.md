# Notes

## Rules that must always hold
1. Anything that I can reach from a root keeps its contents and its links, however often it moves. Every
   object that's still there keeps those, its roots and its watch through `trim`.
2. Anything that I can't reach is reclaimed if steps continue, even a cycle that spans many cars, and
   even while I keep shuffling links and roots. Weak links and watching keep nothing alive, and put off
   nothing. There's one exception: garbage may last for as long as I keep rooting it or making new links
   to it, even briefly or from other garbage, and so may all that it leads to. All other garbage still
   goes in the meantime, even if it links to the garbage that lasts. It waits for a number of steps that
   goes by the cars ahead of it, and not by the objects.
3. A step does a few cars' work at most, however large the world, the dead city or the crowd of
   references to one object, weak or not, however many objects are watched, notices are waiting or slots
   are vacant, and even while the heap grows. Its time doesn't depend on how many bytes the world holds,
   on any system, whatever memory I've used and let go before. It may wait for the system to supply new
   memory, so long as that wait doesn't grow with the world and README.md gives it. Where a short step
   conflicts with speed or memory, the short step wins.
4. In the yard that made it, a handle finds its own object or is refused, and a weak link gives the very
   object that I set it to, or nothing once that's reclaimed. Neither ever finds another, whichever slots
   are used again, and no link leads to an object that was reclaimed.
5. A call that's refused changes nothing.
6. A world that stays the same size doesn't need more and more memory. The garbage that rule 2 lets
   last counts as part of the world, and so do the notices that I haven't taken.
7. After a full collection, I owe no steps for anything that I created before it, not even part of one.
8. Each object that's watched when it's reclaimed gives me exactly one notice, with its last tag, and
   no other object gives any.
9. A new object takes the lowest vacant handle slot, or one at most 1,024 above it, whether or not I've
   ever called `trim`. It holds that slot until its car has been recycled. A slot that's worn out or
   retired isn't vacant.
10. After `trim`, a yard holds no memory for reuse but a few spare cars, a small record for each car
    that it has had, and the handle slots up to the last one that holds an object.
11. Beyond what my game needed before the call, `trim` needs room for copies of the tables that it keeps
    and at most 64 MB more, however much it lets go. Memory that it asks for counts, even if it's never
    used.

## Other rules
- An object's number of links, of weak links and of bytes is fixed when it's created.
- An unreachable object can be used, linked to or rooted until it's reclaimed, and all that it leads
  to is still there. Steps don't trace the whole world to find out that it's garbage.
- A dead cycle inside one car may last until its train is dropped.
- A step that both empties a car and drops a train which the game had revived reports `dropped_train`,
  with the bytes that it moved.
- One `unwatch` cancels any number of `watch` calls. Once the object is gone both calls are refused as
  `reclaimed`, watched or not, and its notice still comes.
- The notices of one step come in any order. However many are waiting, they hold no handle slot.
- `create` keeps one car spare for every 8 in use, up to 16, and `trim` leaves as many, if it has them.
  A step that runs out of them allocates another, and no more are kept to avoid that wait.
- The only work in a step that grows with the world is the doubling of a list of cars, now and then. No
  other call takes over a wait that a step is spared, except that `watch` may wait to grow its tables,
  which also hold the notices. README.md names each call that has a wait that grows with the world, and
  says how long it is. It also gives the cases in which Stet's runtime keeps memory after `trim`.
- A yard has 2^32 - 1 handle slots, and each serves 2^31 - 1 objects in turn. When none is left,
  `create` is refused. A slot that's added to a group of 1,024 which `trim` has cut into counts as having
  served as many objects as the busiest that was let go from it. So a worn-out slot may retire its own
  group, but no other.
