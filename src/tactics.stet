// The choices that make one draft of a schedule differ from another. No one set suits every colony,
// so they're drawn from a seed.
import random { Rng }
import ./goods { Item, Kind, essential_items }
import ./recipes { Recipe }
import ./schedule { Goal }

pub data Tactics {
  projects: List<Item>,  // the things to make, the most urgent first
  care: List<Care>,      // for each Kind of tool
  foresight: Foresight,
  larder: Int,  // the seasons of food to grow before any project, which a few settlers may need
}

// How to treat one kind of tool, going by the wear that's left in all of those that would do.
pub data Care {
  spare_below: Int,  // Below this, make crude tools for the crude work.
  spend_above: Int,  // Above this, plough or fell, though it would do to till or chop.
}

// Which of winter's dues to lay in during autumn. A colony that wins in winter needs neither.
pub table Foresight | meals: Int | roofs: Int {
  neither           | 0          | 0
  food              | 1          | 0
  food_and_planks   | 1          | 1
}

pub fn Tactics.draw(seed: u64, goal: Goal, book: [Recipe]) -> Tactics {
  var rng = random.new(seed)
  Tactics {
    projects: draw_projects(edit rng, goal, book),
    care: Kind.all.map(_ => Care {
      spare_below: draw_wear(edit rng),
      spend_above: draw_wear(edit rng),
    }),
    foresight: match rng.below(8) {
      0 => :neither
      1 | 2 => :food_and_planks
      else => :food
    },
    larder: if rng.chance(0.25) { rng.between(1, 6) } else { 0 },
  }
}

fn draw_projects(edit rng: Rng, goal: Goal, book: [Recipe]) -> List<Item> {
  var renewal = copy essential_items
  rng.shuffle(edit renewal)
  var projects: List<Item> = match goal {
    // Sometimes the only safe way to make an item is to go on and win.
    :item(item) => if rng.chance(0.5) { [item] } else { [item] + renewal }
    :victory => renewal
    :spring => if rng.chance(0.75) { [] } else { renewal }
  }

  // A spare, usually a tool, may have to be made well before it's needed.
  tools = book.filter(recipe => recipe.product is :tool(_))
  while rng.chance(0.6) {
    spare = rng.choice(if rng.chance(0.8) { tools[..] } else { book }) else break
    projects.insert(if rng.chance(0.7) { 0 } else { rng.below(projects.size + 1) }, spare.item())
  }

  projects
}

// Low numbers are the likeliest, since sparing a tool takes extra jobs.
fn draw_wear(edit rng: Rng) -> Int {
  limit = 2 + rng.below(32)
  rng.below(limit)
}
