// Small plays for the tests of several modules.
import random
import ./gifts { Gifts }
import ./play { Minutes, Play, Role, Scene }
import ./production { Actor }
import ./season { Member, Season, Town }

pub fn role(name: Str, dressing: Minutes) -> Role {
  Role { name, style: :serious, costume: "a coat", dressing }
}

pub fn scene(roles: [Size], minutes: Minutes, needs: [Size] = []) -> Scene {
  Scene {
    action: "Things happen.",
    fact: "things happened",
    roles: copy roles,
    needs: copy needs,
    minutes,
    appeal: 3,
  }
}

// The Ghost can double as the Knight only while the Maid's scene covers the change.
pub fn haunting() -> Play {
  Play(
    title: "The Haunting",
    genre: :tragedy,
    roles: [role("Ghost", 5), role("Maid", 1), role("Knight", 10)],
    scenes: [
      Scene { ..scene([0, 1], 10), fact: "the king was poisoned" },
      scene([1], 6),
      scene([1, 2], 12, needs: [0]),
    ],
  )
}

// Five roles in up to seven scenes, some of which are already cut.
pub fn small_play(edit rng: random.Rng) -> Play {
  var roles = List<Role>(), scenes = List<Scene>()
  for _ in 0..5 {
    roles.push(Role {
      ..role("Role", rng.between(1, 12)),
      style: if rng.chance(0.5) { :comic } else { :serious },
    })
  }

  for _ in 0..rng.between(1, 7) {
    on_stage = rng.sample<Size>([0, 1, 2, 3, 4], rng.between(1, 3))
    written = scene(on_stage, rng.between(1, 8))
    scenes.push(Scene { ..written, staging: if rng.chance(0.25) { :cut } else { :acted } })
  }

  Play("Small", :comedy, roles, scenes)
}

pub fn with_cuts(take play: Play, cuts: [Size]) -> Play {
  for at in cuts { play.set_staging(at, :cut) }
  play
}

pub fn with_narration(take play: Play, told: [Size]) -> Play {
  for at in told { play.set_staging(at, :narrated) }
  play
}

// Narrates about a third of the scenes, whether or not the game would allow it.
pub fn partly_narrated(take play: Play, edit rng: random.Rng) -> Play {
  for at in 0..play.scenes.size {
    if rng.chance(0.33) { play.set_staging(at, :narrated) }
  }

  play
}

// The scenes that the audience sees, for models that don't rely on the code's own account of them.
pub fn as_played(play: Play) -> List<Scene> {
  play.scenes.filter_map(written => match written.staging {
    :acted => some(written)
    :narrated => some(Scene { ..written, roles: [play.roles.size - 1], minutes: 3 })
    :cut => none
  })
}

// The rule on narrating, read off a line with a letter for each scene that the audience sees.
pub fn is_allowed(play: Play) -> Bool {
  letters = as_played(play).map(scene => scene.staging.name[..1]).join("")
  letters.contains("a") and not letters.contains("nn")
}

pub fn average_actors(count: Size) -> List<Actor> {
  List.filled_by(count, at => Actor { name: "Actor {at + 1}", comic: 3, serious: 3 })
}

// Each pair is a role and the name of the actor who is given it.
pub fn gifts_of(pairs: [(Size, Text)]) -> Gifts {
  var gifts = Gifts()
  for (at, name) in pairs { gifts.give(at, name) }
  gifts
}

pub fn town(fuel: Size) -> Town {
  Town { name: "Much Mumble", fuel, seats: 200, taste: :tragedy, critic: :fair }
}

// Every road leads to the same town, and every script is The Haunting.
pub fn plain_season(actor_count: Size, wage: Size, nights: Size = 10) -> Season {
  Season {
    company: average_actors(actor_count).map(actor => Member { actor, quirk: "pauses", wage }),
    roads: List.filled_by(nights, _ => [town(20), town(500)]),
    plays: List.filled(7, haunting()),
  }
}

// Cuts the scenes whose bits are set, and restores the others.
pub fn with_bits_cut(take play: Play, bits: Int) -> Play {
  for at in 0..play.scenes.size {
    play.set_staging(at, if ((bits >> at) & 1) == 1 { :cut } else { :acted })
  }

  play
}

// Cutting the first two scenes leaves four holes, two of them in the last scene.
pub fn whodunit() -> Play {
  Play(title: "Whodunit", genre: :mystery, roles: [role("Sleuth", 1)], scenes: [
    Scene { ..scene([0], 20), fact: "the Colonel is dead" },
    Scene { ..scene([0], 20), fact: "the butler limps" },
    scene([0], 20, needs: [0]),
    scene([0], 20, needs: [1]),
    scene([0], 20, needs: [0, 1]),
  ])
}

// Reads a screen as a player would, and returns each plot hole in the newspaper as one line.
pub fn printed_holes(screen: Str) -> List<Text> {
  column = screen.lines().filter_map(line => line.strip_prefix("  |")).join(" ")
  parts = column.words().list().join(" ").split_text("Plot hole: ").map(part => Text(part.trim()))
  copy parts[1..]
}

// Whether the newspaper has one complaint for each hole, in order, and no others. It works out the
// holes for itself, and each complaint has to name the scene that was played and the lost fact.
pub fn reports_the_holes(screen: Str, play: Play) -> Bool {
  printed = printed_holes(screen)
  var count = 0
  for at, played in play.scenes {
    for earlier, lost in play.scenes[..at] {
      if played.staging is :cut or lost.staging is not :cut or not played.needs.has(earlier) {
        continue
      }

      complaint = printed.get(count) else return false
      if not complaint.contains(" {lost.fact}.") { return false }
      if not complaint.replace(",", "").lower_ascii().contains("scene {at + 1} ") { return false }
      count += 1
    }
  }

  count == printed.size
}
