// Reads the game's replies as a player would.
import ./commands
import ./recipes { Recipe }

// Puts a reply on one line, so that it doesn't matter where it was wrapped or padded.
pub fn unwrapped(text: Str) -> Text { text.words().list().join(" ") }

// Returns the jobs that would be ordered by typing in the indented rows.
pub fn printed_jobs(text: Str) -> List<Recipe> {
  var jobs = List<Recipe>()
  for row in text.lines().filter(line => line.starts_with("  ")) {
    for order in row.split(',').filter(part => not part.is_blank()) {
      :ashore(:work(recipe, times)) = commands.parse(order) else panic("that isn't a job")
      jobs.grow_by(times, recipe)
    }
  }

  jobs
}
