import random
import ./casting

fn many_plays() -> List<Play> {
  var rng = random.new(1), plays = List<Play>()
  for _ in 0..100 {
    for genre in Genre.all { plays.push(write(edit rng, genre)) }
  }

  plays
}

test "every word is filled in, every role appears, and a needed scene has a fact to tell" {
  for play in many_plays() {
    texts = play.scenes.map(scene => "{play.title} {scene.action} {scene.fact}")
    expect not texts.any(text => text.contains("$") or text.contains("~"))
    expect Set.of(play.roles.map(role => role.name)).size == play.roles.size
    for role in 0..play.narrator() { expect play.minutes_on_stage(role) > 0 }
    for scene in play.scenes {
      expect Set.of(scene.roles).size == scene.roles.size > 0
      expect scene.needs.all(need => not play.scenes[need].fact.is_empty())
    }
  }
}

test "even the last actor on the bus has a scene to play" {
  expect many_plays().all(play => play.scenes.any(scene => scene.roles.size == 1))
}

test "six actors have to double up, and can usually manage it" {
  plays = many_plays()
  expect plays.all(play => play.roles[..play.narrator()].size > 6)
  expect plays.count(play => casting.fewest_actors(play) <= 6) > plays.size * 3 / 4
}

// Otherwise a critic could complain of a cut that the player never made, or of one hole twice.
test "a new play has no cuts, and no scene needs another twice" {
  for play in many_plays() {
    for scene in play.scenes {
      expect scene.staging is :acted and Set.of(scene.needs).size == scene.needs.size
    }
  }
}

test "once the audience is told that somebody is dead, they never come on again" {
  var deaths = 0
  for play in many_plays() {
    for at, scene in play.scenes {
      name = scene.fact.strip_suffix(" is dead") else continue
      victim = play.roles.find_where(role => role.name == name) else panic("nobody has that name")
      expect not play.scenes[at + 1..].any(later => later.roles.has(victim))
      deaths += 1
    }
  }

  expect deaths >= 30
}
