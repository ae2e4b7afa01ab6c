// Whole tours, played through the game's own commands by players of several kinds.
import random
import ./advice
import ./casting
import ./chance
import ./commands
import ./game
import ./play { Play }
import ./playing { drive_to_cheapest_town, say, stand_ins_in_cast, summer }
import ./production { Production }
import ./prose { letter }
import ./samples { is_allowed, reports_the_holes, with_bits_cut }
import ./screens
import ./tour { Tour }

// A rough guess at how a play would go down.
fn promise(play: Play) -> Int {
  kept = play.scenes.sum(scene => if scene.staging is :cut { 0 } else { Int(scene.appeal) })
  has_ending = play.scenes[play.scenes.size - 1].staging is not :cut
  60 * kept / play.scenes.sum(scene => Int(scene.appeal))
    - 16 * play.holes().size
    - (if has_ending { 0 } else { 15 })
    - max(60 - play.running_minutes(), 0)
}

fn careful_version(play: Play, actor_count: Size) -> Play {
  var versions = List.filled_by((1 << play.scenes.size) - 1, bits => with_bits_cut(play, bits))
  versions.sort_by_int(version => -promise(version))
  versions.first_where(version => casting.can_cast(version, actor_count))
    else panic("no solo scene")
}

fn stage(edit tour: Tour, script_at: Int, version: Play) {
  _ = say(edit tour, "restore {letter(script_at)}")
  for at, scene in version.scenes {
    if scene.staging is :cut { _ = say(edit tour, "cut {letter(script_at)} {at + 1}") }
  }

  for verb in ["read", "cast", "hint"] { _ = say(edit tour, "{verb} {letter(script_at)}") }
  expect reports_the_holes(say(edit tour, "perform {letter(script_at)}"), version)
}

fn careful_night(edit tour: Tour) {
  road =
    tour.roads().find_max_by(town => (town.fuel <= tour.cash, town.recruit is not none, town.seats))
  _ = say(edit tour, "go {(road else panic("no road")) + 1}")
  _ = say(edit tour, "hire")
  :in_town(town) = tour.phase else panic("the bus didn't arrive")
  versions = tour.trunk.map(script => careful_version(script.play, tour.company.size))
  worth = List.filled_by(
    versions.size,
    at => tour.audience(town, tour.trunk[at]) * (promise(versions[at]) + 20),
  )
  best = worth.find_max_by(value => value) else panic("no play")
  stage(edit tour, best, versions[best])
}

// Takes the nearest town and the biggest crowd, never hires, and cuts whatever the hint says.
fn careless_night(edit tour: Tour) {
  drive_to_cheapest_town(edit tour)
  :in_town(town) = tour.phase else panic("the bus didn't arrive")
  best = tour.trunk.find_max_by(script => tour.audience(town, script)) else panic("no play")
  var version = with_bits_cut(tour.trunk[best].play, 0)
  cuts = advice.shortest_cuts(version, tour.company.size) else panic("no solo scene")
  for at in cuts { version.set_staging(at, :cut) }
  stage(edit tour, best, version)
}

fn play_summer(seed: Int, night: fn(edit Tour)) -> Tour {
  var tour = summer(seed)
  while tour.phase is :on_the_road {
    nights_done = tour.diary.size
    night(edit tour)
    expect tour.diary.size == nights_done + 1
  }

  tour
}

test "careful cutting gets a smaller company to the festival, in style" {
  set_time_limit(120s)
  tour = play_summer(each(0..3), careful_night)
  expect tour.phase == :over(:finished) and tour.company.size < 6 and tour.score() >= 3500
  expect screens.look(tour).contains("10  The Harvest Festival")
}

test "following the stage manager ends in plot holes and a poor name" {
  tour = play_summer(each(0..10), careless_night)
  expect tour.diary.any(night => night.show is some(show) and not show.review.holes.is_empty())
  expect tour.score() < 1500
}

fn follow_the_hint(edit tour: Tour, script_at: Int) {
  for _ in 0..2 {
    hint = say(edit tour, "hint {letter(script_at)}")
    if hint.starts_with("It can be cast") { break }
    start = hint.find_bytes("restore ") else hint.find_bytes("cut ") else panic("no advice")
    expect not say(edit tour, hint[start..]).contains("nothing was changed")
  }
}

// Narrates and cuts at random, and then types whatever the hint says until the play can be cast.
fn reckless_night(edit tour: Tour, edit rng: random.Rng) {
  drive_to_cheapest_town(edit tour)
  script_at = rng.below(tour.trunk.size)
  for _ in 0..8 {
    verb = chance.pick(edit rng, ["narrate", "narrate", "cut", "restore"])
    _ = say(edit tour, "{verb} {letter(script_at)} {rng.between(1, 11)}")
  }

  follow_the_hint(edit tour, script_at)
  version = copy tour.trunk[script_at].play
  for verb in ["read", "cast"] { _ = say(edit tour, "{verb} {letter(script_at)}") }
  paper = say(edit tour, "perform {letter(script_at)}")
  expect is_allowed(version) and reports_the_holes(paper, version)
}

test "however I narrate, the hint is never refused, and leads to a show that keeps the rules" {
  var narrated = 0
  for seed in 0..20 {
    var rng = random.new(seed)
    tour = play_summer(seed, (edit touring) => reckless_night(edit touring, edit rng))
    narrated += tour.diary.sum(night => night.show?.review.narrated.size else 0)
  }

  expect narrated >= 50
}

// Gives a role at random, and notes it in the player's own record, by play and role.
fn give_at_random(
  edit tour: Tour,
  edit given: Map<(Int, Int), Text>,
  script_at: Int,
  edit rng: random.Rng,
) {
  before = copy tour.trunk
  if rng.chance(0.1) {
    _ = say(edit tour, "give {letter(script_at)}")
    given.retain((key, _) => key.0 != script_at)
  } else {
    name = chance.pick(edit rng, tour.actors()).name
    role = rng.below(before[script_at].play.roles.size)
    role_name = before[script_at].play.roles[role].name
    reply = say(edit tour, "give {letter(script_at)} {name} {role_name}")
    expect reply == "{name} has been given {role_name}.\n{stand_ins_in_cast(edit tour, script_at)}"
    given[(script_at, role)] = name
  }

  for at, other in before {
    expect tour.trunk[at].play == other.play and (at == script_at or tour.trunk[at] == other)
  }
}

// Reads the chart as a player would. It has to have just the show's roles and actors, with a star
// for each that was given. Returns how many given roles went to a stand-in.
fn check_chart(
  chart: Str,
  production: Production,
  given: Map<(Int, Int), Text>,
  script_at: Int,
) -> Int {
  var rows = List<Text>(), stand_ins = 0
  for at, role in production.play.roles {
    name = production.actors[production.actor_of[at] else continue].name
    wanted = given.get((script_at, at))
    star = if wanted == name { "*" } else { "" }
    rows.push("{prose.capitalized(role.name)} {role.style.name} {role.dressing}m {name}{star}")
    if wanted != name and production.actors.any(actor => wanted == actor.name) { stand_ins += 1 }
  }

  printed = chart.cut_text("\n(minutes)").0.lines()[1..].map(row => {
    row.words().filter(word => word != "#" and word != ".").join(" ")
  })

  expect printed == rows and chart.count("instead") == stand_ins
  stand_ins
}

test "however I give roles, the hint leads to a show, which is cast as the chart said" {
  set_time_limit(120s)
  var stars = 0, stand_ins = 0
  for seed in 0..20 {
    var rng = random.new(seed), tour = summer(seed), given = Map<(Int, Int), Text>()
    while tour.phase is :on_the_road {
      for _ in 0..6 {
        give_at_random(edit tour, edit given, rng.below(tour.trunk.size), edit rng)
      }

      drive_to_cheapest_town(edit tour)
      _ = say(edit tour, "hire")
      script_at = rng.below(tour.trunk.size)
      _ = say(edit tour, "restore {letter(script_at)}")
      _ = say(edit tour, "narrate {letter(script_at)} {rng.between(1, 20)}")
      follow_the_hint(edit tour, script_at)

      chart = say(edit tour, "cast {letter(script_at)}")
      nights_done = tour.diary.size
      paper = say(edit tour, "perform {letter(script_at)}")
      show = tour.diary[nights_done].show else panic("the theater was dark")
      stand_ins += check_chart(chart, show.production, given, script_at)
      stars += chart.count("*")
      expect paper.starts_with(chart.cut_text("time to change.\n").1 else panic("it wasn't cast"))
    }
  }

  expect stars >= 200 and stand_ins >= 30
}

type Small = u8 where it <= 13

table Letter | text: Str {
  a          | "a"
  b          | "b"
  c          | "c"
  h          | "h"
}

type Move =
  | go(Small)
  | with_play(commands.Verb, Letter, List<Small>)
  | plain(commands.Verb)
  | fire(Small)
  | noise(Text)

fn typed(tour: Tour, move: Move) -> Text {
  match move {
    :go(road) => "go {road % 5}"
    :with_play(verb, play, scenes) => "{verb.name} {play.text} {scenes.map(at => "{at}").join(" ")}"
    :plain(verb) => verb.example
    :fire(at) => "fire {tour.company.get(at)?.actor.name else "Nobody"}"
    :noise(text) => text
  }
}

test "whatever is typed, the books balance and the player is never stuck" (
  seed: u8,
  moves: List<Move>,
) {
  var tour = summer(seed)
  for move in moves {
    before = copy tour
    reply = game.respond(edit tour, typed(tour, move)) else continue
    expect reply.text.ends_with("\n") and reply.text.lines().all(row => row.size < 80)

    var expected = before.cash
    match (before.phase, tour.phase) {
      (:on_the_road, :in_town(town)) => expected -= town.fuel
      (:in_town(town), :in_town(_)) if tour.company.size > before.company.size => {
        expected -= town.recruit?.fee else panic("nobody was for hire")
      }
      else => {}
    }

    for night in tour.diary[before.diary.size..] {
      expected += (night.show?.takings.total() else 0) - night.wages
    }

    expect tour.cash == expected
    expect tour.trunk.all(script => is_allowed(script.play))

    // A player who is still on tour always has somebody to act, and somewhere to go.
    if tour.phase is not :over(_) { expect not tour.company.is_empty() }
    if tour.phase is :on_the_road { expect tour.roads().any(town => town.fuel <= tour.cash) }
  }
}
