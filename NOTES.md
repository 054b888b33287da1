# Notes

## Open questions about the spec
- **Must garbage go even while the game keeps linking to it?** The spec says that everything
  unreachable goes. Here an abandoned city stays for as long as the game, using a handle that it kept,
  links a new object to it on each tick, though no root leads to either. If each new object links to
  the one before, none of them goes, and memory grows without limit. It all goes once that stops, or
  with `collect_all`. The barrier can't tell that a link's source is dead, so the alternative is to
  trace the whole world as well, a little in each step.
- **May a step wait for new memory?** Moving a chain that's linked in a random order grows the heap by
  up to a half, and past 32 MB a few of those steps wait for a huge page. The longest took 0.35 ms for
  3,000,000 objects of 16 bytes, and 0.6 ms for 6,000,000. The alternative is for `create` to keep half
  as many cars again spare, in every world, in place of 16.
- **Should `collect_all` clear the steps that are due?** It only counts those that it takes. After
  loading 300,000 objects and collecting, 6,580 are still due, which is 0.1 s for a game that takes
  them in one tick.
- **Should another yard's handle be refused?** Here it can name an unrelated object: the first handles
  of any two yards are equal. The alternative is a larger handle, with a number for each yard that the
  game would have to supply.

## Rules that must always hold
1. Anything that I can reach from a root keeps its contents and its links, however often it moves.
2. Anything that I can't reach is reclaimed if steps continue, even a cycle that spans many cars, and
   even while I keep shuffling links and roots.
3. A step does a few cars' work at most, however large the world, the dead city or the crowd of
   references to one object, and even while the heap grows. Its time doesn't depend on how many bytes
   the world holds, on any system, whatever memory I've used and let go before.
4. A handle finds its own object or is refused. It never finds another, and no link leads to an
   object that was reclaimed.
5. A call that's refused changes nothing.
6. A world that stays the same size doesn't need more and more memory.

## Other rules
- The game adds and removes its roots. A handle alone keeps nothing alive.
- A popular object needs no special car, and no threshold makes it popular. It mustn't lengthen a step.
- Besides the oldest car, a step may move about a car's worth of wanted objects from elsewhere in the
  oldest train. A car that this empties stops counting in `car_count` at once.
- A dead cycle inside one car may last until its train is dropped.
- An object's number of links and of bytes is fixed when it's created.
- An unreachable object can be used, linked to or rooted until it's reclaimed, and all that it leads
  to is still there. Linking to it or rooting it, even briefly, can put off its reclamation,
  and doing so again and again can put it off for good.
- Each car's worth of new objects makes 12 steps due. At least one is always due, those that aren't
  taken stay due, and extra steps earn no credit.
- Empty cars and handle slots are kept for reuse, so a yard's memory doesn't shrink until it's dropped.
- `create` keeps a few cars spare, and a step that runs out of them allocates another. Now and then a
  step doubles one of the lists of cars, and that copy, of a small record for each car, is the only
  work in a step that grows with the world.
- No other call takes over a wait that a step is spared. README.md names each call that has a wait
  that grows with the world, and says how long it is.
- Where a short step conflicts with speed or memory, the short step wins.
- A yard has 2^32 - 1 handle slots, and each serves 2^31 - 1 objects in turn. When none is left,
  `create` is refused.
- A handle isn't tied to its yard. In another yard it may be refused, or name an unrelated object.
