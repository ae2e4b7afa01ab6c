// A play with its cast. This module holds the rules of casting: a Production can only be made here,
// and only from a casting that keeps all of them.
import ./play { Play, Style }

pub const max_skill = 5

pub type Skill = Int where 1 <= it <= max_skill

pub data Actor { name: Text, comic: Skill, serious: Skill }

pub fn Actor.skill(self, style: Style) -> Skill {
  match style {
    :comic => @comic
    :serious => @serious
  }
}

// `actor_of` has a position in `actors` for each of the play's roles, or none if nobody plays it.
pub type Production {
  pub readonly play: Play,
  pub readonly actors: List<Actor>,
  pub readonly actor_of: List<Size?>,
}
  claim @actor_of.size == @play.roles.size
  claim is_fully_cast(@play, @actors.size, @actor_of)
  claim nobody_meets_themselves(@play, @actor_of)
  claim every_change_fits(@play, @actor_of)

// This many actors could perform the play like this, without breaking any rule.
pub spec fn is_casting(play: Play, actor_count: Int, actor_of: [Size?]) -> Bool {
  actor_of.size == play.roles.size
    and is_fully_cast(play, actor_count, actor_of)
    and nobody_meets_themselves(play, actor_of)
    and every_change_fits(play, actor_of)
}

pub spec fn cannot_be_cast(play: Play, actor_count: Int) -> Bool {
  every actor_of: List<Size?> { not is_casting(play, actor_count, actor_of) }
}

// An actor who plays the first role can't go on to play the second.
pub spec fn clashes(play: Play, from: Int, to: Int) -> Bool {
  ever_meet(play, from, to) or not has_time_to_change(play, from, to)
}

pub spec fn is_on_stage(play: Play, role: Int, scene: Int) -> Bool {
  0 <= scene < play.scenes.size and match play.scenes[scene].staging {
    :acted => any other in play.scenes[scene].roles { other == role }
    :narrated => role == play.roles.size - 1
    :cut => false
  }
}

spec fn is_fully_cast(play: Play, actor_count: Int, actor_of: [Size?]) -> Bool {
  every role, actor in actor_of {
    every scene in 0..play.scenes.size {
      if is_on_stage(play, role, scene) { actor is some(at) and at < actor_count }
    }
  }
}

spec fn are_doubled(actor_of: [Size?], first: Int, second: Int) -> Bool {
  0 <= first < actor_of.size
    and 0 <= second < actor_of.size
    and first != second
    and actor_of[first] == actor_of[second]
}

spec fn nobody_meets_themselves(play: Play, actor_of: [Size?]) -> Bool {
  every first in 0..play.roles.size {
    every second in 0..play.roles.size {
      every scene in 0..play.scenes.size {
        if is_on_stage(play, first, scene) and is_on_stage(play, second, scene) {
          not are_doubled(actor_of, first, second)
        }
      }
    }
  }
}

spec fn every_change_fits(play: Play, actor_of: [Size?]) -> Bool {
  every from in 0..play.roles.size {
    every to in 0..play.roles.size {
      if are_doubled(actor_of, from, to) { has_time_to_change(play, from, to) }
    }
  }
}

spec fn has_time_to_change(play: Play, from: Int, to: Int) -> Bool {
  0 <= to < play.roles.size and every entrance in 0..play.scenes.size {
    every exit in 0..entrance {
      if is_on_stage(play, from, exit) and is_on_stage(play, to, entrance) {
        play.time_offstage(exit, entrance) >= play.roles[to].dressing
      }
    }
  }
}

// An actor with just these two roles goes off as the first, is in neither until they come on as the
// second, and hasn't the time to dress.
spec fn is_rushed(play: Play, from: Int, to: Int, exit: Int, entrance: Int) -> Bool {
  0 <= to < play.roles.size
    and exit < entrance
    and is_on_stage(play, from, exit)
    and is_on_stage(play, to, entrance)
    and play.time_offstage(exit, entrance) < play.roles[to].dressing
    and every between in exit + 1..entrance {
      not is_on_stage(play, from, between) and not is_on_stage(play, to, between)
    }
}

// That change is rushed here, and nowhere earlier in the play.
pub spec fn is_first_rushed(play: Play, from: Int, to: Int, exit: Int, entrance: Int) -> Bool {
  is_rushed(play, from, to, exit, entrance) and every on in 0..entrance {
    every off in 0..on { not is_rushed(play, from, to, off, on) }
  }
}

// Why an actor who plays one role can't go on to play another.
pub type Clash = same_scene(Size) | too_quick(exit: Size, entrance: Size)

// This only looks at changes from the first role into the second.
pub fn find_clash(play: Play, from: Size, to: Size) -> Clash? {
  require to < play.roles.size
  claim (result is not none) == clashes(play, from, to)
  claim if result is some(:too_quick(exit, entrance)) {
    is_first_rushed(play, from, to, exit, entrance)
  }

  for at in 0..play.scenes.size {
    if play.has_on_stage(from, at) and play.has_on_stage(to, at) { return :same_scene(at) }
  }

  for entrance in 0..play.scenes.size {
    // A change starts from the first role's last scene, so look back from the entrance.
    for exit in reverse 0..entrance {
      is_change = play.has_on_stage(from, exit) and play.has_on_stage(to, entrance)
      if is_change and play.minutes_between(exit, entrance) < play.roles[to].dressing {
        return :too_quick(exit, entrance)
      }
    }
  }

  none
}

spec fn ever_meet(play: Play, first: Int, second: Int) -> Bool {
  any scene in 0..play.scenes.size {
    is_on_stage(play, first, scene) and is_on_stage(play, second, scene)
  }
}

// Returns none if the casting breaks a rule.
pub fn Production.of(play: Play, actors: [Actor], actor_of: [Size?]) -> Production? {
  claim (result is not none) == is_casting(play, actors.size, actor_of)
  claim if result is some(made) {
    made.play == play and made.actors == actors and made.actor_of == actor_of
  }

  if actor_of.size != play.roles.size { return none }
  for role, actor in actor_of {
    invariant is_fully_cast(play, actors.size, actor_of[..role])

    has_actor = actor is some(at) and at < actors.size
    for scene in 0..play.scenes.size {
      if play.has_on_stage(role, scene) and not has_actor { return none }
    }
  }

  for from in 0..actor_of.size {
    invariant every first in 0..from {
      every second in 0..actor_of.size {
        if are_doubled(actor_of, first, second) { not clashes(play, first, second) }
      }
    }

    for to in 0..actor_of.size {
      is_doubled = from != to and actor_of[from] == actor_of[to]
      if is_doubled and find_clash(play, from, to) is not none { return none }
    }
  }

  Production { play, actors: copy actors, actor_of: copy actor_of }
}

// Whoever tells a scene is one of the company, and has the time to get into the shawl and out again
// into the costume of any role that they act.
pub proof fn the_narrator_is_ready(production: Production, told: Size) {
  require told < production.play.scenes.size, production.play.scenes[told].staging is :narrated

  spec teller = production.actor_of[production.play.roles.size - 1]
  claim teller is some(actor) and actor < production.actors.size
  claim every at, scene in production.play.scenes {
    every role in scene.roles {
      if scene.staging is :acted and production.actor_of[role] == teller {
        if at < told {
          production.play.time_offstage(at, told) >= 2
        } else {
          production.play.time_offstage(told, at) >= production.play.roles[role].dressing
        }
      }
    }
  }
}
