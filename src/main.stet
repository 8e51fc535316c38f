// Before the Last Saw Breaks: a game of settling a planet with tools that are wearing out.
import cli
import io
import system
import ./game { Game }
import ./page { Page }

// Settle a new world with tools that are wearing out. Type `help` in the game for its rules.
data Options {
  seed: u64?,  // the planet to settle, which is otherwise chosen at random
}

Options is cli.Cli { seed as "--seed N" }

fn play(seed: u64) {
  var opening = Page()
  var game = Game.start(edit opening, seed)
  io.write_stdout(opening.text)
  while not game.is_over() and io.read_stdin_line(system.no_limit) is some(line) {
    var page = Page()
    game.answer(edit page, line.utf8_lossy())
    io.write_stdout(page.text)
  }
}

fn main() -> u8 {
  options = cli.read<Options>("last-saw") catch e { return cli.report(e) }
  play(options.seed else u64(Random.below(10_000))) catch e { return io.report(1, "last-saw: {e}") }
  0
}
