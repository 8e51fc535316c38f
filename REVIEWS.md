# Reviews

## 2027-01-08, after melting was added
No bug found. There are two gaps for the owner to decide.

### For the owner
Both follow NOTES.md, and both come from a limit that README.md names: the adviser's test for "lost"
supposes that jobs use nothing up. So one iron tool to melt counts as all the iron that you could
need. Planet 5 shows it, since it has no copper, and its ore takes a `spade**` and a `hammer**`.

**1. A job can throw the game away with no warning, and no defeat follows.** With `--seed 5`:

    pack axe, pack spade, pack hammer, pack saw, land
    plough 4, end
    plough 4, end

The spade breaks, and no iron spade can ever be made. It and the forge take 3 iron and a `hammer**`,
and besides the hammer there are just two tools to melt. The game says only that the spade BREAKS,
and goes through `end`, past any `undo`. All five essentials are then "in doubt", and play goes on.
Before melting was added, the line stopped with `Now no new forge can ever be made! You can still
'undo'.` Should too few tools to melt count as lost, or should a job warn of a new doubt?

**2. In a game that only melting can win, the adviser's own schedule can lose it.** With `--seed 5`:

    pack axe, pack spade, pack 2 hammers, pack saw, pack 4 bricks, pack 2 fuel, land
    quarry 2, plough 2, end
    plough 4, end
    plough, fell 3, end
    fell, chop, saw planks 2, end

The ship's axe has 1 wear left, and the colony can't win without its iron. But `advise` names only
the saw. `schedule timber` shows `chop, end`, and `follow` breaks the axe with no warning. After
that, no iron spade can ever be made. Had I kept the axe, these lines would have won, in season 10:

    stone axe 2, cut reeds 3, end
    cut reeds, saw planks 4, end
    reed bellows 2, furnace, melt axe, melt hammer, end
    forge, melt saw, iron spade, schedule victory, follow 3

The essentials are "in doubt" both before and after, so no rule protects them. Should `advise` and
`schedule` look after the tools that such a colony has to melt?

### What I tried
- 5,800 random games through the built program, beside a model of my own: 380,000 orders, 3,000
  meltings, 32,000 plans, 22,000 schedules typed back in whole or in part, and 2,100 victories.
  Stores, wear, refusals, deaths, defeats and chains all agreed. Nothing panicked or hung, no row
  passed 80 columns, and no plan or schedule had melting in it.
- A third of those games beside the build from before melting. Every chain from `plan` and every
  schedule that it showed is unchanged.
- All 162 planets with the suggested cargo. There's a schedule for every item that can be made.
  Victory comes the same typed or followed, and she finds it again after each order on the way.
- A search for slow replies, and a game of 600 seasons with 1,800 tools. The slowest reply took
  1.1 s on a busy machine. One took 0.6 s on an idle one, above the 0.2 s of README.md's sample.
- Odd seeds, counts and spellings, and melting beside `undo`, a standing warning and a schedule.
