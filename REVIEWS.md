# Reviews

## 2027-01-07, at 82f6afe
One bug, which costs memory. No lost object, wrong answer or panic was seen.

A room has 3 links and 16 bytes, and cars are of the default size. The town is a rooted ring of 30,000
rooms, and the event one of 2,970,000, created after it. A player is one rooted room. What a yard
holds was weighed as test/trim.sh does it.

### Bug: after `trim`, new objects take high slots while lower ones are vacant
The next `trim` then keeps 3,000,000 slots, though nothing that's left was created in the event.

**Input.**
1. Create the town, the event and then one player, and call `collect_all`.
2. Remove the event's root, and call `collect_all` and `trim`. The player rightly holds all the slots.
3. Remove the player's root, and call `collect_all`.
4. Create another player, and call `trim`.

**The right answer** is that the yard holds about 2.8 MB. NOTES.md says "After `trim`, new objects take
the lowest vacant slots first, so that the next one can let go of more", and 2,970,000 lower slots are
vacant at 4. README.md says that what's created in a large world holds slots "for as long as it lives".

**What it did.** It holds 53.3 MB, for 30,001 objects. With one more `trim` between 3 and 4, it holds
2.8 MB.

It doesn't wear off in a running game. Have 100 players at 1. After 2, on each tick remove the root of
the oldest, create another, and take the steps that are due. After 100,000 ticks, each has been replaced
1,000 times. Call `collect_all` and `trim`, and the yard still holds 53.3 MB, for 30,100 objects.

### For the owner to decide
The ticket allows both of these, and README.md names both gaps, but they're larger than it suggests.

1. **After a few events, `trim` hardly shrinks the process.** Create the town. Then again and again
   create the event, call `collect_all`, remove its root, and call `collect_all` and `trim`. After each
   `trim` the process takes 21, 5, 43, 18, 25, **144, 147 and 147 MB**, from about 190 MB, and it was
   no lower after 14 events. The yard itself holds 2.8 MB after the sixth, as after the first. If each
   of the event's rooms also links to a random other, it's 143 MB from the fourth on. With every room
   watched, it stayed under 45 MB for 14 events. README.md gives only the first two events, and 35 MB
   at most. Is that enough for a server that holds one every weekend?
2. **What's created after the event has gone, but before `trim`, may hold its slots too.** In the
   ticket's case 1, create 1,000 players just before `trim`. The yard then holds 53.3 MB, and not 2.8.
   If the event's ring was linked in a random order, a single player makes it 30.6 MB. README.md only
   warns of what's created "while the world is large". Should a game have to trim before it creates?

### What else was tried, and held
- 1,500 random games against a separate model, with cars of 12 to 70,000 bytes, objects that fill a
  car, bursts of 3,000 objects, copies of the yard, and `trim` between any two steps. They compared
  contents, links, weak links, notices, old handles, `object_count`, and what `collect_all` leaves.
- 462 worlds of a steady size, paced by `steps_due`, whose cities were replaced 48 times over. They had
  seven shapes, and objects that were tiny, just over a half or a third of a car, or tiny and
  car-sized in turn. The number of cars levelled off.
- 2,000,000 objects that were rooted twice and watched, and then released. `trim` left 0.2 MB.
- The time and the extra memory of `trim` at 3,000,000 objects, watched or not, or with notices
  waiting. They're about as README.md says. Of the steps after it, none was slow in every run.
