# Reviews

## 2027-01-08, after melting was added
No bug found. There are two gaps for the owner to decide.

### For the owner
Both follow NOTES.md, and both come from a limit that README.md names: the adviser's test for "lost"
supposes that jobs use nothing up. So one iron tool to melt counts as all the iron that you could
need. Planet 5 shows it, since it has no copper, and its ore takes a `spade**` and a `hammer**`.

**1. A job can throw the game away with no warning, and no defeat follows.** With `--seed 5`:

    pack axe, pack spade, pack hammer, pack saw, land
    plough 4, end
    plough 4, end

The spade breaks, and no iron spade can ever be made. It and the forge take 3 iron and a `hammer**`,
and besides the hammer there are just two tools to melt. The game says only that the spade BREAKS,
and goes through `end`, past any `undo`. All five essentials are then "in doubt", and play goes on.
Before melting was added, the line stopped with `Now no new forge can ever be made! You can still
'undo'.` Should too few tools to melt count as lost, or should a job warn of a new doubt?

**2. In a game that only melting can win, the adviser's own schedule can lose it.** With `--seed 5`:

    pack axe, pack spade, pack 2 hammers, pack saw, pack 4 bricks, pack 2 fuel, land
    quarry 2, plough 2, end
    plough 4, end
    plough, fell 3, end
    fell, chop, saw planks 2, end

The ship's axe has 1 wear left, and the colony can't win without its iron. But `advise` names only
the saw. `schedule timber` shows `chop, end`, and `follow` breaks the axe with no warning. After
that, no iron spade can ever be made. Had I kept the axe, these lines would have won, in season 10:

    stone axe 2, cut reeds 3, end
    cut reeds, saw planks 4, end
    reed bellows 2, furnace, melt axe, melt hammer, end
    forge, melt saw, iron spade, schedule victory, follow 3

The essentials are "in doubt" both before and after, so no rule protects them. Should `advise` and
`schedule` look after the tools that such a colony has to melt?

### What I tried
- 5,800 random games through the built program, beside a model of my own: 380,000 orders, 3,000
  meltings, 32,000 plans, 22,000 schedules typed back in whole or in part, and 2,100 victories.
  Stores, wear, refusals, deaths, defeats and chains all agreed. Nothing panicked or hung, no row
  passed 80 columns, and no plan or schedule had melting in it.
- A third of those games beside the build from before melting. Every chain from `plan` and every
  schedule that it showed is unchanged.
- All 162 planets with the suggested cargo. There's a schedule for every item that can be made.
  Victory comes the same typed or followed, and she finds it again after each order on the way.
- A search for slow replies, and a game of 600 seasons with 1,800 tools. The slowest reply took
  1.1 s on a busy machine. One took 0.6 s on an idle one, above the 0.2 s of README.md's sample.
- Odd seeds, counts and spellings, and melting beside `undo`, a standing warning and a schedule.

## 2027-01-08, a second look, at what the adviser misses and what her schedules leave behind
No bug found. The two gaps above are still open, and there are three more for the owner to decide.

### For the owner
**3. A schedule can leave a death that nothing can prevent.** It's only safe "until its last order",
as README.md says, and it may stop as autumn begins. With `--seed 7`:

    suggest, land
    schedule fuel, follow 9
    schedule stone hammer, follow 9
    schedule forge, follow 9

The last row breaks the only axe, and leaves 7 settlers with 3 food and a spade with 3 wear left.
Autumn and winter take 28 food. A new spade takes four workers, so with or without one, they can
have 24 at most, and someone starves. Nothing warns of it until it's too late. `schedule victory`
in place of `schedule forge` wins with nobody dead. It's rare: I found 6 in 53,000 schedules.
Should one that stops as autumn begins also leave a way through the winter?

**4. "No safe schedule" can be said of a game that can still be won,** so a player may give it up.
README.md says that she may miss one, but neither her reply nor `help` does. With `--seed 379`:

    suggest, land
    schedule furnace, follow 9
    schedule victory
    plough, schedule victory

She finds none at first, and after `plough` she shows a win in 4 seasons. Of 57,000 schedules for
items, 370 left her with none for victory, and in 14 of those, one job of my own brought it back.
Should the reply say that there may still be a way?

**5. The reason for a loss can name a tool that's in the rack.** With `--seed 5`:

    pack axe, pack spade, pack hammer, pack saw, pack 8 food, land
    mine hematite 4, end, mine hematite 4, end, mine hematite 4, end, mine hematite
    look, plan forge

She says `Why: 'forge' needs hammer**`, while `look` shows a hammer with three stars. The loss is
real, since the hammer has 1 wear left and the job takes 2, but she doesn't say so. Should she name
the wear, as a refusal does?

### What I tried
- `advise`, `look` and every `plan`, at 63,000 points in 3,000 games through the built program. What
  each breakage would lose agreed with a model of my own, and all 17,000 reasons led to that tool.
- A random search of my own for chains that she misses, at 7,000 doubts and in 1,000 colonies that
  had all five essentials but no victory. It found none. It isn't exhaustive: once we both missed a
  forge that her own `schedule victory` went on to build.
- A search of my own at 3,000 replies of "no safe schedule" for an item. It ruled one out in about
  2,600, and gave up on the rest. In one, her `schedule victory` ended by making that very item.
- Every item's schedule on all 162 planets, and runs of random ones, each followed by
  `schedule victory`. Where there was none, I searched for a way to keep everyone alive for a year.
- 10,000 landings, most with random cargoes. Of the 1,400 that warned, none had a schedule for
  victory, or a chain for all five essentials that my search could find.
- A real terminal with Ctrl-D and Ctrl-C, CR LF, a byte-order mark, bad UTF-8, closed input, a full
  disk, the game piped into itself, lines of 10 MB, and 200,000 jobs undone on one line. Nothing
  panicked or hung.
