// Answers each line that the player types. It uses no ports, so tests can play whole tours.
import ./commands { Command }
import ./play { Staging }
import ./playbill
import ./prose { money }
import ./screens
import ./tour { Script, Tour, keeps_the_gifts, keeps_the_staging, only_recasts, revises }

pub data Reply { text: Text, is_last: Bool = false }

// Returns the sentence on stand-ins that ends the reply to this command, once it has been obeyed.
// Most replies have none. `cast` and `perform` have the sentence in their own screens.
fn stand_in_warning(tour: Tour, command: Command) -> Text {
  match command {
    :give(script_at, _, _)
      | :cut(script_at, _)
      | :narrate(script_at, _)
      | :restore(script_at, _)
      | :hint(script_at) => playbill.stand_in_sentence(tour.stand_ins_for(tour.script(script_at)))
    else => ""
  }
}

fn revise(edit tour: Tour, script_at: Int, scenes: [Int], staging: Staging) -> Text {
  tour.set_staging(script_at, scenes, staging)
  playbill.summary(tour.script(script_at).play, tour.company.size)
}

// Only `cut`, `narrate` and `restore` change how a scene is staged, and only if they name it.
spec fn stages_as_told(command: Command, before: [Script], after: [Script]) -> Bool {
  match command {
    :cut(script_at, scenes) => revises(before, after, script_at, scenes, :cut)
    :narrate(script_at, scenes) => revises(before, after, script_at, scenes, :narrated)
    :restore(script_at, []) => 0 <= script_at < before.size
      and revises(
        before,
        after,
        script_at,
        range_list(0, before[script_at].play.scenes.size),
        :acted,
      )
    :restore(script_at, scenes) => revises(before, after, script_at, scenes, :acted)
    else => keeps_the_staging(before, after)
  }
}

// Only `give` changes which roles are given, and it changes nothing else in the trunk.
spec fn gives_as_told(command: Command, before: [Script], after: [Script]) -> Bool {
  match command {
    :give(script_at, _, _) | :take_back(script_at) => only_recasts(before, after, script_at)
    else => keeps_the_gifts(before, after)
  }
}

fn obey(edit tour: Tour, command: Command) -> Text {
  claim if fails { identical(tour, old tour) }
  claim if succeeds { stages_as_told(command, (old tour).trunk, tour.trunk) }
  claim if succeeds { gives_as_told(command, (old tour).trunk, tour.trunk) }

  // Giving roles is free.
  claim if command is :give(_, _, _) | :take_back(_) {
    tour.cash == (old tour).cash
      and tour.fame == (old tour).fame
      and tour.company == (old tour).company
      and tour.phase == (old tour).phase
  }

  // Looking around is free, and so is asking for help.
  claim if command is not (:go(_)
      | :hire
      | :fire(_)
      | :give(_, _, _)
      | :take_back(_)
      | :cut(_, _)
      | :narrate(_, _)
      | :restore(_, _)
      | :perform(_)
      | :skip) {
    identical(tour, old tour)
  }

  reply: Text = match command {
    :look => screens.look(tour)
    :company => screens.company(tour)
    :help => screens.help()
    :quit => "You hand in the keys of the bus, with {money(tour.cash)} in the box.\n"
    :go(road) => {
      tour.go(road)
      screens.look(tour)
    }
    :hire => {
      member = tour.hire()
      "{member.actor.name}, who {member.quirk}, climbs aboard.\n\n{screens.look(tour)}"
    }
    :fire(name) => {
      member = tour.dismiss(name)
      "{member.actor.name} makes a long and moving exit.\n\n{screens.look(tour)}"
    }
    :plays => screens.plays(tour)
    :read(script_at) => playbill.scene_list(tour.script(script_at).play, tour.company.size)
    :cast(script_at) => {
      chosen = tour.script(script_at)
      match tour.casting_of(chosen) {
        some(production) => playbill.cast_list(production, chosen.gifts)
        none => playbill.uncast_list(chosen.play, tour.company.size)
      }
    }
    :give(script_at, actor_typed, role_typed) => {
      gift = tour.give(script_at, actor_typed, role_typed)
      "{gift.actor} has been given {gift.role}.\n"
    }
    :take_back(script_at) => {
      tour.take_back_roles(script_at)
      "Every role is open again.\n"
    }
    :hint(script_at) => playbill.hint(tour.script(script_at).play, script_at, tour.company.size)
    :cut(script_at, scenes) => revise(edit tour, script_at, scenes, :cut)
    :narrate(script_at, scenes) => revise(edit tour, script_at, scenes, :narrated)
    :restore(script_at, []) => {
      every_scene = List.filled_by(tour.script(script_at).play.scenes.size, at => at)
      revise(edit tour, script_at, every_scene, :acted)
    }
    :restore(script_at, scenes) => revise(edit tour, script_at, scenes, :acted)
    :perform(script_at) => {
      night = tour.perform(script_at)
      screens.evening(tour, night)
    }
    :skip => {
      night = tour.skip()
      screens.evening(tour, night)
    }
  }

  reply + stand_in_warning(tour, command)
}

// Returns none for a blank line.
pub fn respond(edit tour: Tour, line: Str) -> Reply? {
  parsed = commands.parse(line) catch mistake {
    return Reply {
      text: match mistake {
        :unknown => "That isn't a command. Type help to see them.\n"
        :usage(verb) => "Type it like this: {verb.example}\n"
      },
    }
  }

  command = try parsed
  text = obey(edit tour, command) catch why { screens.refusal(tour, why) }
  Reply { text, is_last: command is :quit or tour.phase is :over(_) }
}
