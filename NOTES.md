# Notes

## Open questions
SPEC.md is a short brief. These are the readings that the program takes.

- **Does a chain that leans on the ship's tools make something replaceable?** Taken as no. If it
  did, a well-packed colony would win on the day that it lands. The adviser shows such a chain, but
  calls its goal only "within reach". Materials from the ship count like any others.
- **Can the colony replace what it doesn't have?** Taken as no, so it has to build its first forge
  before it can win.
- **Is it enough that each essential can be replaced by itself?** Taken as no. Victory needs one
  chain that remakes them all, so that the same last plank isn't counted five times.
- **Does a chain have to feed and house the workers too?** Taken as no. It counts every material and
  all the wear of its own jobs. Meals and roofs are left to the player.

## Rules that must always hold
1. No job runs without its materials, its local resource, and tools of sufficient quality. A job
   that has them all and a free worker does run, unless it's farming in winter.
2. Every use takes exactly its stated wear and materials. A job that's refused costs nothing.
3. A tool is never more than one grade better than the best tool that made it.
4. The adviser calls something replaceable only when it can show a chain of recipes that really
   runs, starting from the tools and resources that the colony has.
5. I win only when every essential can be replaced.
6. I'm never told that something is lost for good while some chain of recipes could still make it.
7. Every planet can be won, and the same seed always gives the same planet.
