# Notes

## Open questions
None.

## Rules that must always hold
1. No job runs without its materials, its local resource, and tools of sufficient quality. A job
   that has them all and a free worker does run, unless it's farming in winter.
2. Every use takes exactly its stated wear and materials. A job that's refused costs nothing.
3. A tool is never more than one grade better than the crudest tool that made it.
4. The adviser calls something replaceable only when it can show a chain of recipes that really
   runs, starting from the tools and resources that the colony has.
5. I win only when every essential can be replaced.
6. I'm never told that something is lost for good while some chain of recipes could still make it.
   That includes a chain with melting in it, though the adviser wouldn't show it.
7. Every planet can be won, and the same seed always gives the same planet.
8. I'm never defeated without having been warned: at the landing, by the job that did it, or by `end`.
9. What `end` warns of is just what happens if I type it again, and it never asks when nothing is at
   stake.
10. A schedule does just what it shows, whether I type it or follow it: nothing is refused, nobody
    dies, and I get what its heading names.
11. Asking for a schedule changes nothing in the colony, and neither sets nor clears a warning.
12. `follow` never carries out a schedule that was made for a colony other than the one I have now.
13. Melting takes exactly one iron tool, 1 fuel and 1 wear from a hearth, and gives exactly 1 iron.
14. No chain or schedule that I'm shown has melting in it, even the chain that wins.
15. While no essential is lost and the game goes on, no job takes away the adviser's chain for an
    essential without stopping to offer `undo`.
16. No schedule leaves me at autumn's start with no way to keep everyone alive until spring, or
    until I win.

## Other rules
- Workers choose their own tools: the ship's last, and otherwise the crudest that will do, and then
  the most worn. One tool has to take all of a job's wear, and finishes the job that breaks it.
- What only melting could make is "in doubt", and not "lost". So it brings no defeat, even if
  there are too few tools to melt. Melting is an item's "only hope" if it isn't lost, but would be
  if melting didn't exist.
- A job warns if it newly leaves melting as an essential's only hope, or else if it puts in doubt
  one that the adviser had a chain for. It names the first that's newly so of forge, iron saw, iron
  hammer, iron spade and iron axe. It says neither if it wins, or if an essential is lost afterward.
- The adviser names a melting job only to say why a breakage would lose something that only melting
  could make.
- A paragraph of `advise` that has no loss ends with a `Why:` for the first item in it whose only
  hope would be melting, if there is one. She traces that as if melting didn't exist.
- A `Why:` adds the job's wear just where I have a tool of that kind that's good enough but too
  worn. In `advise`, the tool that's supposed broken doesn't count.
- Each settler does one job a season, and what it makes can be used at once.
- Each settler eats 2 food a season, and takes a plank at the end of each winter. Half of those who
  go without die, rounded up. A winter that kills nobody adds a settler, if there are at least two.
- The ship's tools make nothing replaceable. The adviser shows a chain that leans on them, but calls
  its goal only "within reach". Materials from the ship count like any others.
- The colony has to have what it replaces, so it builds its first forge before it can win.
- A chain counts every material and all the wear of its own jobs. It needn't feed or house anyone.
- In winter, `plan` ends a chain that has farming in it by saying that it has to wait for spring.
- Victory takes one chain that remakes all five essentials, and comes as soon as the adviser finds
  it. Her search has a budget, so on rare occasions she misses one, and the game goes on.
- Defeat comes at a season's end, when everyone is dead or an essential is judged lost. One that's
  only in doubt never ends the game. `quit` is the way to concede.
- `undo` takes back this season's jobs, one at a time. It can't take back a landing or a season.
- A landing that looks hopeless has to be typed twice. So does an `end` that would kill someone, or
  whose roofs would leave an essential lost, or put in doubt one that the adviser has a chain for.
- `end` gives one warning, with the deaths before the roofs. It names the essential that the defeat
  would name, or else the first newly in doubt of forge, iron saw, iron hammer, iron spade and iron
  axe. It says nothing of the roofs if an essential is lost already, or if the `end` would win.
- A warning changes nothing in the colony, and stops its line. `end` asks afresh after a job or an
  `undo` is carried out, but not after looking, advice or a refused order.
- An order for several jobs does as many as it can, but `pack` and `unpack` do all or none. A line
  stops at its first command that fails. An order and its line also stop after a job that warns,
  as any does that leaves an essential lost, unless one was lost before the landing.
- "One breakage from being lost" supposes that the tool breaks now, with its remaining wear unused.
- A planet has one source each of bricks, fuel, bellows and ore, and a third of them have no copper.
- No job or `end` in a schedule has anything to warn of. A landing can still warn.
- An item's schedule stops after the `end` of the season that first makes one, or after winter's if
  that's autumn. It leaves no essential lost, and none in doubt that had a chain when I asked.
  Nor does it leave melting as an essential's only hope.
- She shows one that stops as autumn begins only if she has found further orders that see the winter
  out or win first, and that are as safe as a schedule's own. She doesn't show those, and may miss
  tight ones. Failing that, she shows another schedule, or none.
- A schedule that wins on its way stops at the winning order, and is headed `victory`. Where she has
  a choice, she prefers one that just makes the item.
- If `plan`'s chain meets those rules, with its jobs in order and each as early as possible, that's
  the schedule. The same colony always gets the same one, in whatever order it was packed.
- `schedule` gives `plan`'s reply for a lost item. When an essential is lost, or melting is its only
  hope, she finds no safe schedule for anything else, even victory. Both replies stop the line.
- A schedule is dropped when it's finished, or when a job, `undo`, `end`, `pack`, `unpack` or
  `suggest` of my own is carried out, even in part or to no effect. Nothing else drops it, but the
  next one that's shown takes its place.
- `follow` takes its count as a job does, and prints no prompt between rows. Running out of rows
  doesn't stop its line. In orbit it says to land first, with or without a schedule.
- A victory says how many rows I've followed in the whole game, if any, even when the winning order
  was my own. Rows that I typed myself don't count, and a defeat says nothing of them.
