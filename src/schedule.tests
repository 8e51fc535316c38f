import ./colony { Season }
import ./goods { Material }
import ./samples {
  colony_in, doubtful_winner, equipped, gentle, harsh, made, shipped, stock_of, winning_stores,
  worn,
}
import ./adviser

const timber = Goal.item(:material(:timber))
const chop = Order.job(:chop)

test "an item's schedule stops at its season's end, or at winter's if that's autumn" {
  (season, ends) = each((Season.spring, 1), (:summer, 1), (:autumn, 2), (:winter, 1))
  colony = equipped(season, 2, [(40, :food), (2, :planks)])
  orders: List<Order> = [chop, :end, :end, :end]
  expect Schedule.rehearse(colony, timber, orders)?.orders == orders[..1 + ends]
  expect Schedule.rehearse(colony, timber, orders[..ends]) is none
}

test "having the item already doesn't count" {
  colony = equipped(:spring, 2, [(40, :food), (2, :timber)])
  expect Schedule.rehearse(colony, timber, [:job(:quarry), :end]) is none
}

test "no job may be refused" {
  colony = equipped(:winter, 2, [(4, :food), (2, :planks)])
  expect Schedule.rehearse(colony, timber, [chop, chop, :end]) is not none
  expect Schedule.rehearse(colony, timber, [chop, chop, chop, :end]) is none
  expect Schedule.rehearse(colony, timber, [chop, :job(each(:till, :kiln)), :end]) is none
}

test "no job may melt a tool, even one that could be spared" {
  tools = [made(:iron_axe), made(:iron_axe), made(:iron_saw), made(:furnace)]
  colony = Colony(stock_of(gentle, tools, [(4, :food), (1, :fuel)]), 2)
  job = each(Recipe.fell, :melt_axe)
  expect colony.can_work(job)
  expect (Schedule.rehearse(colony, timber, [:job(job), chop, :end]) is none) == (job == :melt_axe)
}

test "nobody may starve or freeze" {
  (food, planks) = each((3, 2), (4, 1))
  colony = equipped(:winter, 2, [(food, :food), (planks, :planks)])
  expect Schedule.rehearse(colony, timber, [chop, :end]) is none
}

test "no job may lose an essential" {
  left = each(1, 6)
  colony = Colony(stock_of(gentle, [shipped(:iron_axe, left), made(:iron_saw)], [(4, :food)]), 2)
  expect (Schedule.rehearse(colony, timber, [chop, :end]) is none) == (left == 1)
}

// A new saw takes 16 planks here, and the old one can only make three more.
fn sawyers(season: Season, planks: Size) -> Colony {
  tools = [made(:iron_axe), made(:iron_spade), made(:iron_hammer), worn(:iron_saw, 1)]
  stores: List<(Size, Material)> = [(8, :food), (planks, :planks), (12, :bricks), (3, :stone)]
  colony_in(season, stock_of(harsh, tools, stores), 2)
}

test "a schedule may leave an essential in doubt only if it was in doubt already" {
  (planks, is_allowed) = each((0, true), (13, false), (16, true))
  colony = sawyers(:spring, planks)
  expect adviser.endangered(colony.stock).is_empty() == (planks > 0)

  orders: List<Order> = [chop, :job(if planks > 0 { :saw_bricks } else { :quarry }), :end]
  expect (Schedule.rehearse(colony, timber, orders) is not none) == is_allowed
}

test "the roofs may not put an essential in doubt" {
  planks = each(13, 15)
  schedule = Schedule.rehearse(sawyers(:winter, planks), timber, [chop, :end])
  expect (schedule is none) == (planks == 13)
}

test "a schedule that wins stops at the winning job, whatever it was for" {
  colony = equipped(:winter, 2, winning_stores)
  orders: List<Order> = [:job(:stone_axe), :job(:forge), :end, chop]
  schedule = Schedule.rehearse(colony, each(timber, :victory), orders) else panic("it wins")
  expect schedule.goal == :victory and schedule.orders == orders[..2]
}

test "the winning order can be an end" {
  schedule = Schedule.rehearse(doubtful_winner(), timber, [:end, chop, :end])
  expect schedule?.goal == :victory and schedule?.orders == [Order.end]
}
