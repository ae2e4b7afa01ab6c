// Small plays for the tests of several modules.
import ./play { Minutes, Play, Role, Scene }
import ./production { Actor }
import ./season { Member, Season, Town }

pub fn role(name: Str, dressing: Minutes) -> Role {
  Role { name, style: :serious, costume: "a coat", dressing }
}

pub fn scene(roles: [Size], minutes: Minutes, needs: [Size] = []) -> Scene {
  Scene {
    action: "Things happen.",
    fact: "things happened",
    roles: copy roles,
    needs: copy needs,
    minutes,
    appeal: 3,
  }
}

// The Ghost can double as the Knight only while the Maid's scene covers the change.
pub fn haunting() -> Play {
  Play(
    title: "The Haunting",
    genre: :tragedy,
    roles: [role("Ghost", 5), role("Maid", 1), role("Knight", 10)],
    scenes: [
      Scene { ..scene([0, 1], 10), fact: "the king was poisoned" },
      scene([1], 6),
      scene([1, 2], 12, needs: [0]),
    ],
  )
}

pub fn with_cuts(take play: Play, cuts: [Size]) -> Play {
  for at in cuts { play.set_cut(at, true) }
  play
}

pub fn average_actors(count: Size) -> List<Actor> {
  List.filled_by(count, at => Actor { name: "Actor {at + 1}", comic: 3, serious: 3 })
}

pub fn town(fuel: Size) -> Town {
  Town { name: "Much Mumble", fuel, seats: 200, taste: :tragedy, critic: :fair }
}

// Every road leads to the same town, and every script is The Haunting.
pub fn plain_season(actor_count: Size, wage: Size, nights: Size = 10) -> Season {
  Season {
    company: average_actors(actor_count).map(actor => Member { actor, quirk: "pauses", wage }),
    roads: List.filled_by(nights, _ => [town(20), town(500)]),
    plays: List.filled(7, haunting()),
  }
}
