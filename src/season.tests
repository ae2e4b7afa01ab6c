test "a summer has six actors, ten nights, and no name used twice" (seed: Int) {
  season = draw(seed)
  expect season.company.size == 6 and season.plays.size == 7
  expect season.roads.map(choice => choice.size) == [3, 3, 3, 3, 3, 3, 3, 3, 3, 1]

  towns = season.roads.flat_map(choice => choice)
  people = season.company + towns.filter_map(town => town.recruit?.member)
  expect Set.of(towns.map(town => town.name)).size == 28
  expect Set.of(people.map(member => member.actor.name)).size == 10
  expect Set.of(season.plays.map(play => play.title)).size == 7
}

test "a seed gives the same summer again, and another seed doesn't" {
  expect draw(7) == draw(7) and draw(7) != draw(8)
}
