// Helpers for the tests that play the game by typing its commands.
import ./game
import ./prose { letter }
import ./season
import ./tour { Tour }

// Types a line, and returns the reply, which has to fit an 80-column terminal.
pub fn say(edit tour: Tour, line: Str) -> Text {
  reply = game.respond(edit tour, line) else panic("no reply")
  for row in reply.text.lines() { expect row.size < 80 }
  reply.text
}

// Returns the tour that `--seed` starts, after these lines have been typed.
pub fn summer(seed: Int, moves: [Str] = []) -> Tour {
  var tour = Tour(season.draw(seed))
  for move in moves { _ = say(edit tour, move) }
  tour
}

// Performs the play, and returns the reply without the next night's screen.
pub fn evening_of(edit tour: Tour, play: Str) -> Text {
  say(edit tour, "perform {play}").cut_text("\n== Night").0
}

pub fn drive_to_cheapest_town(edit tour: Tour) {
  road = tour.roads().find_min_by(town => town.fuel) else panic("no road")
  _ = say(edit tour, "go {road + 1}")
}

// Returns what `cast` says of the play's stand-ins, which is nothing if it can't be cast.
pub fn stand_ins_in_cast(edit tour: Tour, script_at: Int) -> Text {
  chart = say(edit tour, "cast {letter(script_at)}")
  chart.cut_text("Every role is cast, with time to change.\n").1 else ""
}
