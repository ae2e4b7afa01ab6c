// Theater on a Bus: reads commands from standard input, a line at a time, and prints the replies.
import cli
import io
import ./game
import ./screens
import ./season
import ./tour { Tour }

// Tour plays with a shrinking company. Type help in the game to see its commands.
data Options {
  seed: Int?,  // play summer number N again
}

Options is cli.Cli { seed as "--seed N" }

fn play(seed: Int) {
  var tour = Tour(season.draw(seed)), input = io.stdin()
  io.write_stdout(screens.welcome(tour, seed))
  while input.read_line() is some(line) {
    reply = game.respond(edit tour, line.utf8_lossy()) else continue
    io.write_stdout("\n{reply.text}")
    if reply.is_last { break }
  }
}

fn main() -> u8 {
  options = cli.read<Options>("theater") catch e { return cli.report(e) }

  // A short number is easy to pass on to a friend.
  play(options.seed else Random.below(1_000_000)) catch e { return io.report(1, "theater: {e}") }
  0
}
