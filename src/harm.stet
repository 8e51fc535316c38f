// What an order does to the essentials, which is what jobs and `end` warn of, and schedules avoid.
import ./adviser { has_chain, judge }
import ./colony { Colony }
import ./goods { Model, essentials, forge_first }
import ./reach { Reach }
import ./stock { Stock }

// What has newly become true of an essential, from the worst to the mildest.
pub type Harm =
  | lost(Model)           // No chain can ever make it.
  | needs_melting(Model)  // Melting is its only hope.
  | in_doubt(Model)       // The adviser had a chain for it, and now has none.

// No essential has lost its chain, or its last hope of being made without melting.
pub spec fn is_harmless(before: Stock, after: Stock) -> Bool {
  every model in essentials {
    (has_chain(Reach(after), :tool(model)) or not has_chain(Reach(before), :tool(model)))
      and (Reach(after).might_make_without_melting(:tool(model))
        or not Reach(before).might_make_without_melting(:tool(model)))
  }
}

// The harm that a job, or a whole schedule, has done to a colony that has lost no essential.
pub fn short_of_loss(before: Stock, after: Stock) -> Harm? {
  proved require every model in essentials { not Reach(after).is_lost(:tool(model)) }

  claim (result is none) == is_harmless(before, after)

  (earlier, later) = (Reach(before), Reach(after))
  for model in forge_first {
    if later.is_melting_only_hope(:tool(model))
        and earlier.might_make_without_melting(:tool(model)) {
      return :needs_melting(model)
    }
  }

  // A job seldom costs a chain, so one search of the later stock usually settles each of these.
  for model in forge_first {
    if not has_chain(later, :tool(model)) and has_chain(earlier, :tool(model)) {
      return :in_doubt(model)
    }
  }

  none
}

// The harm that a season's end does. It doesn't tell melting as the only hope from any other doubt.
// A colony that's stranded already has nothing more to lose, and a doubt doesn't matter to one
// whose story is over.
pub fn of_season_end(before: Colony, after: Colony) -> Harm? {
  // A loss is new, and is the very one that the defeat would name.
  claim if result is some(:lost(model)) {
    after.fate() == :stranded(model) and before.fate() is not some(:stranded(_))
  }

  // A doubt takes away a chain that the adviser had, in a game that goes on.
  claim if result is some(:in_doubt(model)) {
    essentials.has(model)
      and after.fate() is none
      and if judge(before.stock, :tool(model)) returns earlier
          and judge(after.stock, :tool(model)) returns later {
            earlier is :replaceable(_) | :within_reach(_) and later is :in_doubt
          }
  }

  // No new doubt is missed.
  claim if result is none and before.fate() is none and after.fate() is none {
    every model in essentials {
      if judge(before.stock, :tool(model)) returns earlier
          and judge(after.stock, :tool(model)) returns later {
        earlier is :in_doubt or later is not :in_doubt
      }
    }
  }

  claim result is not some(:needs_melting(_))

  if before.fate() is some(:stranded(_)) { return none }
  match after.fate() {
    some(:stranded(model)) => :lost(model)
    some(:renewed(_) | :perished) => none
    none => {
      // The earlier stock comes first, so that an old doubt takes only one slow, failing search.
      (earlier, later) = (Reach(before.stock), Reach(after.stock))
      :in_doubt(try forge_first.first_where(model => {
        has_chain(earlier, :tool(model)) and not has_chain(later, :tool(model))
      }))
    }
  }
}
