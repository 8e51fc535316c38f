// Before the Last Saw Breaks: a game of settling a planet with tools that are wearing out.
import ./recipes { Recipe }

fn main() {
  for recipe in Recipe.all { Console.print(recipe.title()) }
}
