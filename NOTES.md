# Notes

## Open questions about the spec
- **What makes an object reachable?** The spec names no roots. Here the game adds and removes them,
  and a handle alone keeps nothing alive.
- **What is "special care" for a heavily referenced object?** It's taken to mean that such an object
  mustn't lengthen a step. Links go through the handle table, so a move rewrites none of them, and a
  remembered set folds all the links to one object into the newest train that they came from. Every
  object is treated that way, so there's no threshold for popularity and no special kind of car.

## Rules that must always hold
1. Anything that I can reach from a root keeps its contents and its links, however often it moves.
2. Anything that I can't reach is reclaimed if steps continue, even a cycle that spans many cars, and
   even while I keep shuffling links and roots.
3. A step does a few cars' work at most, however large the world, the dead city or the crowd of
   references to one object.
4. A handle finds its own object or is refused. It never finds another, and no link leads to an
   object that was reclaimed.
5. A call that's refused changes nothing.
6. A world that stays the same size doesn't need more and more memory.
