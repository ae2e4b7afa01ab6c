import codec
import sha256

test "a summer has six actors, ten nights, and no name used twice" (seed: Int) {
  season = draw(seed)
  expect season.company.size == 6 and season.plays.size == 7
  expect season.roads.map(choice => choice.size) == [3, 3, 3, 3, 3, 3, 3, 3, 3, 1]

  towns = season.roads.flat_map(choice => choice)
  people = season.company + towns.filter_map(town => town.recruit?.member)
  expect Set.of(towns.map(town => town.name)).size == 28
  expect Set.of(people.map(member => member.actor.name)).size == 10
  expect Set.of(season.plays.map(play => play.title)).size == 7
}

test "a seed gives the same summer again, and another seed doesn't" {
  expect draw(7) == draw(7) and draw(7) != draw(8)
}

// Everything that was drawn for a play, without the names of the fields that hold it.
fn written_out(play: Play) -> Text {
  roles = play.roles.map(role => (role.name, role.style, role.costume, role.dressing))
  scenes = play.scenes.map(scene => {
    (scene.action, scene.fact, scene.roles, scene.needs, scene.minutes, scene.appeal)
  })

  "{play.title} {play.genre} {roles} {scenes}\n"
}

// Players pass seeds on to each other, so this fails if a draw is added, dropped or reordered. The
// plays are drawn last, so they also show a change in how many draws come before them.
test "the first 200 seeds still draw the same plays" {
  var hash = sha256.Sha256.new()
  for seed in 0..200 {
    for play in draw(seed).plays { hash.add(written_out(play)) }
  }

  expect codec.hex(hash.digest())
    == "6dc65442b1f442a05549a56462ab54f4c284959184e6f3aa9c529826e9898143"
}

test "four of nights 4 to 9 have an actor for hire, at four nights' wages" (seed: Int) {
  recruits = draw(seed).roads.map(choice => choice.filter_map(town => town.recruit))
  expect recruits[3..9].count(found => found.size == 1) == 4
  expect recruits.sum(found => found.size) == 4
  expect recruits.all(found => found.all(recruit => recruit.fee == 4 * recruit.member.wage))
}

test "a summer can be started, and leads to the Harvest Festival" (seed: Int) {
  season = draw(seed)
  expect season.roads[0].all(town => town.fuel <= 120)
  expect season.roads[9][0].name == "the Harvest Festival"
}

test "in summer 11, Aunt Agatha teaches the Mayor to honk before she's stabbed" {
  scenes = draw(11).plays[1].scenes
  lesson = scenes.find_where(scene => scene.action.contains("Aunt Agatha teach the Mayor"))
  death = scenes.find_where(scene => scene.fact == "Aunt Agatha is dead")
  expect lesson is some(earlier) and death is some(later) and earlier < later
}
