# Notes

## Open questions
None.

## Rules that must always hold
1. No job runs without its materials, its local resource, and tools of sufficient quality. A job
   that has them all and a free worker does run, unless it's farming in winter.
2. Every use takes exactly its stated wear and materials. A job that's refused costs nothing.
3. A tool is never more than one grade better than the crudest tool that made it.
4. The adviser calls something replaceable only when it can show a chain of recipes that really
   runs, starting from the tools and resources that the colony has.
5. I win only when every essential can be replaced.
6. I'm never told that something is lost for good while some chain of recipes could still make it.
   That includes a chain with melting in it, though the adviser wouldn't show it.
7. Every planet can be won, and the same seed always gives the same planet.
8. I'm never defeated without having been warned: at the landing, by the job that did it, or by `end`.
9. What `end` warns of is just what happens if I type it again, and it never asks when nothing is at
   stake.
10. A schedule does just what it shows, whether I type it or follow it: nothing is refused, nobody
    dies, and I get what its heading names.
11. Asking for a schedule changes nothing in the colony, and neither sets nor clears a warning.
12. `follow` never carries out a schedule that was made for a colony other than the one I have now.
13. Melting takes exactly one iron tool, 1 fuel and 1 wear from a hearth, and gives exactly 1 iron.
14. No chain or schedule that I'm shown has melting in it, even the chain that wins.
15. While no essential is lost and the game goes on, no job takes away the adviser's chain for an
    essential without stopping to offer `undo`.
16. No schedule leaves me at autumn's start with no way to keep everyone alive until spring, or
    until I win.

## Other rules
README.md gives the rest, and explains the terms.

### Jobs and commands
- One tool has to take all of a job's wear, and finishes the job that breaks it.
- An order for several jobs does as many as it can, but `pack` and `unpack` do all or none. A line
  stops at its first command that fails or warns.
- `undo` can't take back a landing or a season.
- A planet has one source each of bricks, fuel, bellows and ore, and a third of them have no copper.

### Warnings
- When several essentials are at stake, a warning or a defeat names the first that's newly so of
  forge, iron saw, iron hammer, iron spade and iron axe.
- A job gives one warning at most: of a loss, or else of melting newly being the only hope, or else
  of a new doubt. The job stays done, and the rest of its order is dropped. It gives none if it
  wins, or if an essential was lost before the landing. Otherwise every job that leaves one lost
  warns of that.
- `end` gives one warning, with the deaths before the roofs. Of the roofs, it names the essential
  that the defeat would name, or else one that the adviser has a chain for and would put in doubt.
  It says nothing of them if an essential is lost already, or if the `end` would win. It changes
  nothing in the colony, and asks afresh after a job or an `undo` is carried out, but not after
  looking, advice or a refused order.
- `land` asks afresh after any `pack`, `unpack` or `suggest`, even one that doesn't fit the hold.

### Advice
- Materials from the ship count like any others in what's replaceable.
- A paragraph of `advise` that has no loss ends with a `Why:` for the first item in it whose only
  hope would be melting, if there is one. She traces that as if melting didn't exist. She names a
  melting job only to say why a breakage would lose something that only melting could make.
- A `Why:` in `advise` doesn't count the tool that's supposed broken as one that's too worn.

### Schedules
- Wherever a schedule stops, melting isn't an essential's only hope, and none is in doubt that had a
  chain when I asked. If that's as autumn begins, the further orders that she has found are as safe
  as a schedule's own. Failing that, she shows another schedule, or none.
- If `plan`'s chain is a safe schedule, with its jobs in order and each as early as possible, that's
  the one. Where she has a choice, she prefers one that just makes the item to one that wins. The
  same colony always gets the same one.
- `schedule` gives `plan`'s reply for a lost item. That stops the line, as finding none does.
- A schedule that's shown in orbit doesn't keep the landing from warning.
- A command of my own drops a schedule when it's carried out, even in part or to no effect. Nothing
  drops it but those that README.md lists, finishing it, or the next one that's shown.
- `follow` takes its count as a job does, and prints no prompt between rows. Running out of rows
  doesn't stop its line. In orbit it says to land first, with or without a schedule.
- A victory counts the rows that I've followed in the whole game, even when the winning order was my
  own. Rows that I typed myself don't count, and a defeat says nothing of them.
