// Help for a player whose play can't be cast: what's in the way, and which cuts would clear it.
import ./casting
import ./play { Play, blackout_minutes }
import ./production { find_clash, is_first_rushed }

pub data RushedChange { from: Size, to: Size, exit: Size, entrance: Size }

pub type Obstacle =
  | crowded(scenes: List<Size>)  // These scenes have more people on stage than there are actors.
  | tangled(roles: List<Size>, rushed: List<RushedChange>)  // These roles can't all be covered.

// The play must be one that this many actors can't perform.
pub fn obstacle(play: Play, actor_count: Size) -> Obstacle {
  claim if result is :tangled(_, changes) {
    every change in changes {
      is_first_rushed(play, change.from, change.to, change.exit, change.entrance)
    }
  }

  crowded = play.kept_scenes().filter(at => play.scenes[at].headcount() > actor_count)
  if not crowded.is_empty() { return :crowded(crowded) }

  roles = casting.tangle(play, actor_count)
  var rushed = List<RushedChange>()
  for from in roles {
    for to in roles {
      if find_clash(play, from, to) is :too_quick(exit, entrance) {
        rushed.push(RushedChange { from, to, exit, entrance })
      }
    }
  }

  :tangled(roles, rushed.sorted_by(change => change.entrance))
}

// Returns the further cuts that lose the least running time and let the play be cast, or none if no
// cuts that are allowed can. It ignores the plot on purpose: weighing that is the player's game.
pub fn shortest_cuts(play: Play, actor_count: Size) -> List<Size>? {
  var choices: List<List<Size>> = [[]]
  for scene in play.kept_scenes() {
    with_it = choices.map(cuts => cuts + [scene])
    if play.scenes[scene].headcount() > actor_count {
      choices = with_it
    } else {
      choices.append(with_it)
    }
  }

  // Each scene that goes takes a blackout with it.
  lost = play.scenes.map(scene => scene.running_minutes() + blackout_minutes)
  choices.sort_by(cuts => (cuts.sum(at => lost[at]), cuts.size))
  for cuts in choices {
    var shorter = copy play
    for scene in cuts { shorter.set_staging(scene, :cut) }
    if shorter.flaw() is none and casting.can_cast(shorter, actor_count) { return cuts }
  }

  none
}
