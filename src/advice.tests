import random
import ./play { Genre, Scene }
import ./playwright
import ./samples {
  average_actors, haunting, is_allowed, partly_narrated, with_narration, role, scene, small_play,
  with_cuts,
}

test "the obstacle is a crowded scene, or else the changes that are too quick" {
  expect obstacle(haunting(), 1) == :crowded([0, 2])
  expect obstacle(with_cuts(haunting(), [1]), 2)
    == :tangled([0, 1, 2], [RushedChange { from: 0, to: 2, exit: 0, entrance: 2 }])
}

test "the advice is to cut as few minutes as will do, whatever that does to the plot" {
  expect shortest_cuts(haunting(), 2) == []
  expect shortest_cuts(with_cuts(haunting(), [1]), 2) == [0]
  expect shortest_cuts(haunting(), 1) == [0, 2]
  expect shortest_cuts(with_cuts(haunting(), [1]), 1) is none
}

test "the advice gets any new play on stage, with any company" (seed: u8, genre: Genre) {
  var rng = random.new(seed)
  play = playwright.write(edit rng, genre)
  for count in 1..=7 {
    cuts = shortest_cuts(play, count) else panic("a new play has a scene for one")
    expect casting.cast(with_cuts(play, cuts), average_actors(count)) is not none
    expect cuts.is_empty() == (casting.fewest_actors(play) <= count)
    if not cuts.is_empty() and obstacle(play, count) is :tangled(roles, _) {
      expect roles.size > count
    }
  }
}

test "the advice is to cut two short scenes sooner than one long one" {
  // Scenes 2 and 3 are the only ones for the Maid, and scene 1 is the only one for the King.
  scenes = [scene([0], 20), scene([1], 3), scene([1], 3)]
  play = Play("Lear", :tragedy, [role("King", 30), role("Maid", 30)], scenes)
  expect shortest_cuts(play, 1) == [1, 2]
}

test "the advice is to cut one long scene if two short ones, with their blackouts, lose more time" {
  // The Maid's two scenes run for 8 minutes with the blackout between them, and the King's for 7.
  scenes = [scene([0], 7), scene([1], 3), scene([1], 3)]
  play = Play("Lear", :tragedy, [role("King", 30), role("Maid", 30)], scenes)
  expect shortest_cuts(play, 1) == [0]
}

// What a shorter version has lost: the running time that the player is shown, and then the scenes.
fn loss(play: Play, shorter: Play) -> (Int, Int) {
  minutes = play.running_minutes() - shorter.running_minutes()
  (minutes, play.kept_scenes().size - shorter.kept_scenes().size)
}

fn check_against_every_cut(play: Play, count: Size) {
  kept = play.kept_scenes()
  versions = List.filled_by(1 << play.scenes.size, bits => {
    with_cuts(play, kept.filter(at => ((bits >> at) & 1) == 1))
  })

  working = versions.filter(version => is_allowed(version) and casting.can_cast(version, count))

  advised = shortest_cuts(play, count)
  expect (advised is none) == working.is_empty()
  cuts = advised else return
  expect cuts.all(at => play.scenes[at].staging is not :cut) and working.has(with_cuts(play, cuts))
  expect working.map(version => loss(play, version)).min() == loss(play, with_cuts(play, cuts))
}

test "no other cuts of a small play would lose fewer minutes, or as many in fewer scenes" {
  is_narrated = each(false, true)
  for seed in 0..300 {
    var rng = random.new(seed), play = small_play(edit rng)
    if is_narrated { play = partly_narrated(play, edit rng) }
    for count in 1..=3 { check_against_every_cut(play, count) }
  }
}

test "no other cuts of a generated play would lose fewer minutes, or as many in fewer scenes" {
  var rng = random.new(2)
  var play = playwright.write(edit rng, each(Genre.all))
  if each(false, true) { play = with_narration(play, [2, 4, play.scenes.size - 1]) }
  check_against_every_cut(play, each(2, 4))
}

test "a narrated scene may be cut, and loses three minutes however long it was written" {
  scenes = [scene([0, 1], 20), scene([0], 4), scene([1], 30), scene([1], 5)]
  play = Play("Lear", :tragedy, [role("King", 30), role("Maid", 1)], scenes)
  expect shortest_cuts(with_narration(play, [0]), 1) == [0]
}

test "the advice is never a cut that would be refused" {
  // Scene 2 has to go, and would leave the narrated scenes on either side of it together.
  scenes = [scene([0], 5), scene([0, 1], 5), scene([0], 5), scene([0], 5)]
  play = with_narration(Play("Lear", :tragedy, [role("King", 1), role("Maid", 1)], scenes), [0, 2])
  expect shortest_cuts(play, 1) == [0, 1]
  expect shortest_cuts(with_cuts(play, [3]), 1) is none
}

// The same scenes, with everyone else written out of them.
fn with_only(play: Play, roles: [Size]) -> Play {
  scenes = play.scenes.map(old_scene => {
    if old_scene.staging is :narrated and not roles.has(play.narrator()) {
      return Scene { ..old_scene, roles: [], minutes: 3, staging: :acted }
    }

    Scene { ..old_scene, roles: old_scene.roles.filter(at => roles.has(at)) }
  })

  Play(play.title, play.genre, play.roles[..play.narrator()], scenes)
}

// Returns the first time that an actor with just these two roles goes off as the first, next comes
// on as the second, and hasn't the time to dress.
fn first_rushed(play: Play, from: Size, to: Size) -> RushedChange? {
  theirs = play.kept_scenes().filter(at => play.has_on_stage(from, at) or play.has_on_stage(to, at))
  for at in 1..theirs.size {
    (exit, entrance) = (theirs[at - 1], theirs[at])
    is_change = play.has_on_stage(from, exit) and play.has_on_stage(to, entrance)
    if is_change and play.minutes_between(exit, entrance) < play.roles[to].dressing {
      return RushedChange { from, to, exit, entrance }
    }
  }

  none
}

test "the roles that are blamed really can't be covered, and each of them is to blame" {
  is_narrated = each(false, true)
  for seed in 0..300 {
    var rng = random.new(seed), play = small_play(edit rng)
    if is_narrated { play = partly_narrated(play, edit rng) }
    for count in 1..=4 {
      if casting.can_cast(play, count) { continue }
      match obstacle(play, count) {
        :crowded(scenes) => for at, written in play.scenes {
          expect scenes.has(at) == (written.staging is :acted and written.roles.size > count)
        }
        :tangled(roles, rushed) => {
          expect not casting.can_cast(with_only(play, roles), count)
          for spared in roles {
            expect casting.can_cast(with_only(play, roles.filter(at => at != spared)), count)
          }

          for change in rushed { expect first_rushed(play, change.from, change.to) == change }
        }
      }
    }
  }
}
