// Answers each line that the player types. It uses no ports, so tests can play whole tours.
import ./commands { Command }
import ./prose { money }
import ./screens
import ./tour { Tour }

pub data Reply { text: Text, is_last: Bool = false }

fn obey(edit tour: Tour, command: Command) -> Text {
  match command {
    :look => screens.look(tour)
    :company => screens.company(tour)
    :help => screens.help()
    :quit => "You hand in the keys of the bus, with {money(tour.cash)} in the box.\n"
    :go(road) => {
      tour.go(road)
      screens.look(tour)
    }
    :hire => {
      member = tour.hire()
      "{member.actor.name}, who {member.quirk}, climbs aboard.\n\n{screens.look(tour)}"
    }
    :fire(name) => {
      member = tour.dismiss(name)
      "{member.actor.name} makes a long and moving exit.\n\n{screens.look(tour)}"
    }
    :skip => {
      night = tour.skip()
      "The theater stays dark.\n{screens.after_hours(tour, night)}"
    }
  }
}

// Returns none for a blank line.
pub fn respond(edit tour: Tour, line: Str) -> Reply? {
  parsed = commands.parse(line) catch mistake {
    return Reply {
      text: match mistake {
        :unknown => "That isn't a command. Type help to see them.\n"
        :usage(verb) => "Type it like this: {verb.example}\n"
      },
    }
  }

  command = try parsed
  text = obey(edit tour, command) catch why { screens.refusal(tour, why) }
  Reply { text, is_last: command is :quit or tour.phase is :over(_) }
}
