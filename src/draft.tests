import ./colony { Season }
import ./goods { Kind }
import ./samples { equipped, hilly, ship_tools, stock_of, winning_stores }

const forge = Item.tool(:forge)
const timber = Item.material(:timber)
const careless = Care { spare_below: 0, spend_above: 99 }

fn plain(item: Item, care: Care = careless) -> Tactics {
  Tactics { projects: [item], care: Kind.all.map(_ => care), foresight: :food, larder: 0 }
}

fn three_settlers(season: Season, stores: [(Size, Material)] = []) -> Colony {
  equipped(season, 3, stores, left: 20)
}

fn drafted(colony: Colony, tactics: Tactics, max_effort: Int = 1_000_000) -> Text? {
  book = colony.stock.planet.recipes()
  var draft = Draft(colony, :item(tactics.projects[0]), book, tactics)
  if not draft.play(max_effort) { return none }
  draft.orders.map(order => order.title()).join(", ")
}

test "a project gets the workers that the chores leave" {
  expect drafted(three_settlers(:spring), plain(:tool(:kiln)))
    == "quarry, quarry, till, end, kiln, till, end"
}

test "autumn grows winter's food, and winter saws for the roofs" {
  expect drafted(three_settlers(:autumn), plain(timber)) == "chop, till, till, end, saw planks, end"
}

test "with foresight, autumn saws for the roofs too" {
  tactics = Tactics { ..plain(timber), foresight: :food_and_planks }
  expect drafted(three_settlers(:autumn, [(12, :food)]), tactics) == "chop, saw planks, end, end"
}

test "a larder is filled before any project" {
  expect drafted(three_settlers(:spring), Tactics { ..plain(timber), larder: 2 })
    == "till, till, chop, end"
}

test "a good tool can be spent or spared" {
  expect drafted(three_settlers(:spring), plain(timber, Care { ..careless, spend_above: 19 }))
    == "fell, plough, end"
  var tactics = plain(:material(:clay))
  tactics.care[Int(Kind.spade)].spare_below = 21
  expect drafted(three_settlers(:spring), tactics)
    == "chop, wooden spade, till, end, dig clay, till, end"
}

test "a draft that wins needs no chores" {
  colony = three_settlers(:winter, winning_stores)
  tactics = Tactics { ..plain(forge), projects: [forge, :tool(:stone_axe), timber] }
  expect drafted(colony, tactics) == "forge, stone axe"
}

test "a draft gives up on a famine, on what it can't make, and when its effort is spent" {
  expect drafted(three_settlers(:winter), plain(timber)) is none
  expect drafted(three_settlers(:spring), plain(:material(:reeds))) is none
  expect drafted(three_settlers(:spring), plain(:tool(:kiln)), max_effort: 10) is none
}

test "a draft gives up once melting is an essential's only hope" {
  left = each(1, 2)
  colony = Colony(stock_of(hilly, ship_tools(20, spade: left), [(6, :food)]), 3)
  expect (drafted(colony, plain(:material(:stone))) is none) == (left == 1)
}
