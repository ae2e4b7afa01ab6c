import random
import ./play { Genre, Role }
import ./playwright
import ./samples {
  as_played, average_actors, gifts_of, haunting, partly_narrated, role, scene, small_play,
  with_bits_cut, with_cuts, with_narration,
}

test "a role is doubled when it has to be, and a cut can undo that or help" {
  expect cast(haunting(), average_actors(2)) is some(made) and made.actor_of[0] == made.actor_of[2]
  expect cast(with_cuts(haunting(), [1]), average_actors(2)) is none
  expect fewest_actors(with_cuts(haunting(), [1])) == 3
  expect fewest_actors(with_cuts(haunting(), [0, 2])) == 1
  expect cast(haunting(), []) is none
}

test "roles go to the actors who suit them" {
  roles = [Role { ..role("Fool", 1), style: :comic }, role("King", 1)]
  tragedian = Actor { name: "Ada", comic: 1, serious: 5 }
  clown = Actor { name: "Bo", comic: 5, serious: 1 }
  made = cast(Play("Lear", :tragedy, roles, [scene([0, 1], 10)]), [tragedian, clown])
  expect made?.actor_of == [1, 0, none]
}

test "nobody doubles while an equally good actor is idle" {
  expect cast(haunting(), average_actors(3)) is some(made) and made.actor_of[0] != made.actor_of[2]
}

test "a role goes to the actor it was given to, however much skill that costs" {
  scenes = List.filled(40, scene([0], 60))
  play = Play("Marathon", :tragedy, [role("King", 1)], scenes)
  actors = [Actor { name: "Ada", comic: 1, serious: 5 }, Actor { name: "Bo", comic: 5, serious: 1 }]
  expect cast(play, actors, gifts_of([(0, "Bo")]))?.actor_of == [1, none]
}

test "a role goes to the actor it was given to, however much doubling that costs" {
  play = Play(
    "Twelve",
    :comedy,
    List.filled(12, role("Guest", 1)),
    List.filled_by(12, at => scene([at], 1)),
  )
  gifts = gifts_of(List.filled_by(12, at => (Size(at), Text("Actor 2"))))
  expect cast(play, average_actors(6), gifts)?.actor_of.count(actor => actor == 1) == 12
}

test "a gift gives way if it leaves the other roles with no casting" {
  // Two actors can only do it if the Ghost is also the Knight.
  gifts = gifts_of([(0, "Actor 1"), (1, "Actor 2"), (2, "Actor 2")])
  expect cast(haunting(), average_actors(2), gifts)?.actor_of == [0, 1, 0, none]
}

// A model that runs the show by the clock, and remembers what each actor last wore and until when.
fn survives_the_night(play: Play, actor_of: [Int]) -> Bool {
  var clock = 0, last_worn = Map<Int, (Size, Int)>()
  for scene in as_played(play) {
    for role in scene.roles {
      if last_worn.get(actor_of[role]) is some((worn, until)) and worn != role {
        if until + play.roles[role].dressing > clock { return false }
      }

      last_worn[actor_of[role]] = (role, clock + scene.minutes)
    }

    clock += scene.minutes + 2
  }

  true
}

fn model_merit(play: Play, actors: [Actor], actor_of: [Int]) -> Int {
  var merit = 0, seen = Set<Size>()
  for scene in as_played(play) {
    for role in scene.roles {
      actor = actors[actor_of[role]]
      merit += scene.minutes
        * if play.roles[role].style is :comic { actor.comic } else { actor.serious }
      if not seen.has(role) {
        merit -= 25 * seen.count(other => actor_of[other] == actor_of[role])
      }

      seen.add(role)
    }
  }

  merit
}

// The model keeps its own record of who was given each role, by name.
type Given = Map<Size, Text>

// The given roles that are on stage with their actors count first, and then the merit.
fn model_rank(play: Play, actors: [Actor], given: Given, actor_of: [Int]) -> (Int, Int) {
  kept = given.count((role, name) => {
    as_played(play).any(scene => scene.roles.has(role)) and actors[actor_of[role]].name == name
  })

  (kept, model_merit(play, actors, actor_of))
}

// Tries every way to give out the first `role_count` roles.
fn check_against_every_casting(
  play: Play,
  role_count: Size,
  edit rng: random.Rng,
  given: Given = Map(),
) {
  gifts = gifts_of(given.map((at, name) => (at, name)))
  var actors = List<Actor>()
  for count in 1..=4 {
    actors.push(Actor {
      name: "Actor {count}",
      comic: rng.between(1, 5),
      serious: rng.between(1, 5),
    })

    castings = List.filled_by(count.pow(role_count), n => {
      List.filled_by(role_count, at => n / count.pow(at) % count)
    })

    working = castings.filter(casting => survives_the_night(play, casting))
    found = cast(play, actors, gifts)
    expect (found is none) == working.is_empty()
    expect can_cast(play, count) != working.is_empty()
    expect (fewest_actors(play) > count) == working.is_empty()

    made = found else continue

    // The model ignores cut roles.
    chosen = made.actor_of[..role_count].map(actor => Int(actor else 0))
    expect working.has(chosen)
    best = working.map(casting => model_rank(play, actors, given, casting)).max()
    expect best == model_rank(play, actors, given, chosen)
  }
}

test "the search agrees with trying every casting on the night" {
  set_time_limit(120s)
  for seed in 0..400 {
    var rng = random.new(seed)
    play = small_play(edit rng)
    check_against_every_casting(play, 5, edit rng)
  }
}

test "the search agrees with trying every casting when the Narrator is a sixth role" {
  set_time_limit(120s)
  for seed in 0..150 {
    var rng = random.new(seed)
    play = partly_narrated(small_play(edit rng), edit rng)
    check_against_every_casting(play, 6, edit rng)
  }
}

test "the search agrees with trying every casting when gifts clash, are cut or lose their actor" {
  set_time_limit(120s)
  for seed in 0..150 {
    var rng = random.new(seed), given: Given = Map()
    play = partly_narrated(small_play(edit rng), edit rng)
    for _ in 0..rng.between(1, 8) { given[rng.below(6)] = "Actor {rng.between(1, 4)}" }
    check_against_every_casting(play, 6, edit rng, given)
  }
}

test "a generated play, however it's staged, can be cast with as many actors as it's said to need" (
  seed: Int,
  genre: Genre,
  cuts: u16,
  is_narrated: Bool,
) {
  var rng = random.new(seed)
  var play = with_bits_cut(playwright.write(edit rng, genre), cuts)
  if is_narrated { play = partly_narrated(play, edit rng) }
  needed = fewest_actors(play)
  made = cast(play, average_actors(needed)) else panic("it needs more than it said")
  expect survives_the_night(play, made.actor_of.map(actor => Int(actor else 0)))
  expect can_cast(play, needed)
  if needed > 0 {
    expect cast(play, average_actors(needed - 1)) is none and not can_cast(play, needed - 1)
  }
}

test "the better actor doubles only if that gains more than the cost of a pair of roles" {
  (minutes, is_doubled) = each((24, false), (26, true))
  scenes = [scene([0], 60), scene([1], minutes)]
  play = Play("Two", :tragedy, [role("King", 1), role("Page", 1)], scenes)
  actors = [4, 3].map(serious => Actor { name: "Actor", comic: 1, serious })
  expect cast(play, actors)?.actor_of == [0, if is_doubled { 0 } else { 1 }, none]
}

test "a play with as many roles as are allowed can be cast" {
  roles = List.filled(12, role("Guest", 3))
  play = Play("Twelve", :comedy, roles, List.filled_by(12, at => scene([at], 5)))
  expect fewest_actors(play) == 2 and cast(play, average_actors(2)) is not none
}

test "a play with as many roles as are allowed can be cast with the Narrator as well" {
  roles = List.filled(12, role("Guest", 3))
  whole = Play("Thirteen", :comedy, roles, List.filled_by(13, at => scene([at % 12], 5)))
  made = cast(with_narration(whole, [12]), average_actors(2)) else panic("two can take turns")
  expect made.actor_of.count(actor => actor is not none) == 13
}
