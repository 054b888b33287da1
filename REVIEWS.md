# Reviews

## 2027-01-07, at 82f6afe
One bug, which costs memory. No lost object, wrong answer or panic was seen.

A room has 3 links and 16 bytes, and cars are of the default size. The town is a rooted ring of 30,000
rooms, and the event one of 2,970,000, created after it. A player is one rooted room. What a yard
holds was weighed as test/trim.sh does it.

### Bug: after `trim`, new objects take high slots while lower ones are vacant
The next `trim` then keeps 3,000,000 slots, though nothing that's left was created in the event.

**Input.**
1. Create the town, the event and then one player, and call `collect_all`.
2. Remove the event's root, and call `collect_all` and `trim`. The player rightly holds all the slots.
3. Remove the player's root, and call `collect_all`.
4. Create another player, and call `trim`.

**The right answer** is that the yard holds about 2.8 MB. NOTES.md says "After `trim`, new objects take
the lowest vacant slots first, so that the next one can let go of more", and 2,970,000 lower slots are
vacant at 4. README.md says that what's created in a large world holds slots "for as long as it lives".

**What it did.** It holds 53.3 MB, for 30,001 objects. With one more `trim` between 3 and 4, it holds
2.8 MB.

It doesn't wear off in a running game. Have 100 players at 1. After 2, on each tick remove the root of
the oldest, create another, and take the steps that are due. After 100,000 ticks, each has been replaced
1,000 times. Call `collect_all` and `trim`, and the yard still holds 53.3 MB, for 30,100 objects.

### For the owner to decide
The ticket allows both of these, and README.md names both gaps, but they're larger than it suggests.

1. **After a few events, `trim` hardly shrinks the process.** Create the town. Then again and again
   create the event, call `collect_all`, remove its root, and call `collect_all` and `trim`. After each
   `trim` the process takes 21, 5, 43, 18, 25, **144, 147 and 147 MB**, from about 190 MB, and it was
   no lower after 14 events. The yard itself holds 2.8 MB after the sixth, as after the first. If each
   of the event's rooms also links to a random other, it's 143 MB from the fourth on. With every room
   watched, it stayed under 45 MB for 14 events. README.md gives only the first two events, and 35 MB
   at most. Is that enough for a server that holds one every weekend?
2. **What's created after the event has gone, but before `trim`, may hold its slots too.** In the
   ticket's case 1, create 1,000 players just before `trim`. The yard then holds 53.3 MB, and not 2.8.
   If the event's ring was linked in a random order, a single player makes it 30.6 MB. README.md only
   warns of what's created "while the world is large". Should a game have to trim before it creates?

### What else was tried, and held
- 1,500 random games against a separate model, with cars of 12 to 70,000 bytes, objects that fill a
  car, bursts of 3,000 objects, copies of the yard, and `trim` between any two steps. They compared
  contents, links, weak links, notices, old handles, `object_count`, and what `collect_all` leaves.
- 462 worlds of a steady size, paced by `steps_due`, whose cities were replaced 48 times over. They had
  seven shapes, and objects that were tiny, just over a half or a third of a car, or tiny and
  car-sized in turn. The number of cars levelled off.
- 2,000,000 objects that were rooted twice and watched, and then released. `trim` left 0.2 MB.
- The time and the extra memory of `trim` at 3,000,000 objects, watched or not, or with notices
  waiting. They're about as README.md says. Of the steps after it, none was slow in every run.

## 2027-01-07, a second review, at 467bfd8
No new bug was seen. The code hasn't changed since the review above, so its bug is still open. This one
looked at the collector at its limits, mostly from another project that added the package with `stet add`.
Rooms, the town and the event are as above.

### For the owner to decide
None of these breaks a rule. README.md names the cause of each, but a user wouldn't expect the result.

1. **Calling `trim` regularly makes a steady server larger.** Keep 100 rooted rings of 3,000 watched rooms.
   On each tick replace one at random, take the steps that are due, and take the notices. Without `trim`
   the process stays at 37 MB. With `trim` every 100 ticks it stays at **73 MB**, and on every tick at
   about 85 MB. If nothing is watched, those are 23, 29 and about 40 MB. It did level off. README.md says
   that `trim` needs extra room "while it runs". Should it warn against calling `trim` on a timer?
2. **Small cars make the longest step longer, and `trim` less useful.** The comment on `Yard.new` only
   says "Smaller cars make shorter steps". With cars of 256 bytes, abandon a ring of 3,000,000 rooms and
   step until it has gone. The same step takes about **2 ms** in run after run, where with the default
   car none took over 0.3 ms. In the ticket's case 1, `trim` leaves the process at 21 MB with the default
   car, **68 MB** with cars of 256 bytes, and **293 MB** with cars of 64. Should README.md advise a least size?
3. **Steps alone can grow a live world by half.** Create 3,000,000 rooted rooms, taking the steps that are
   due. Link them both ways in a ring, in a random order, and remove all the roots but one. Then only
   step. `car_count` goes from 7,335 to as much as **11,010**, which is 60 MB more, kept until `trim`.
   README.md says that such a world grows the heap, but not by how much. Should it?

### What else was tried, and held
- 2,570 random games against a separate model, with cities of up to 20,000 objects and cars of 16 to
  300,000 bytes. Some objects filled a car with links, or had about 4,096 bytes, with and without weak
  links. Between steps, up to 512 roots ran along their rings or jumped about, and the game kept rooting
  one dead city. Contents, links and notices were right, and all other garbage went within 8 steps a car.
- 2^31 + 5 short-lived objects in turn, which is enough to wear out a slot, with watches, weak links and
  `trim` for the last 14. Old handles and weak links stayed dead.
- Cars of 2^31 - 1, 2^31, 2^31 + 1 and 2^32 - 1 bytes, with an object that nearly fills one, through
  `collect_all` and `trim`. Sizes of 2^56 and indexes at the ends of `Int` are refused with the right numbers.
- 24 two-way rings whose objects were each replaced about 60 times, while the dead ones kept their links.
  The number of cars levelled off at no more than 1.6 times the world's own.
- Steps in worlds of 3,000,000 watched objects in a random order: rings, 31 chains, and hubs of 4,093
  links. The longest took 0.25 ms, at its best of four runs.
- `collect_all` on rings, trees, grids and tangles of 3,000,000, live or dead, in order or not. It left just
  what was reachable, in 2.2 s at most.
- 30,000,000 removals and additions of a second root, among 3,000,000 such objects. None took 1 ms. `trim`
  then took 16 to 64 ms, a case that README.md's table doesn't list.
- The benchmark against the commit before `trim`: the same steps, digest and memory, and times within
  the machine's noise. The demo with 1 to 1,000 cities. Handles as keys, and `stet release`, in the
  other project.
