import random
import ./play { Genre }
import ./playwright
import ./samples { average_actors, haunting, with_cuts }

test "the obstacle is a crowded scene, or else the changes that are too quick" {
  expect obstacle(haunting(), 1) == :crowded([0, 2])
  expect obstacle(with_cuts(haunting(), [1]), 2)
    == :tangled([0, 1, 2], [RushedChange { from: 0, to: 2, exit: 0, entrance: 2 }])
}

test "the advice is to cut as few minutes as will do, whatever that does to the plot" {
  expect shortest_cuts(haunting(), 2) == []
  expect shortest_cuts(with_cuts(haunting(), [1]), 2) == [0]
  expect shortest_cuts(haunting(), 1) == [0, 2]
  expect shortest_cuts(with_cuts(haunting(), [1]), 1) is none
}

test "the advice gets any new play on stage, with any company" (seed: u8, genre: Genre) {
  var rng = random.new(seed)
  play = playwright.write(edit rng, genre)
  for count in 1..=7 {
    cuts = shortest_cuts(play, count) else panic("a new play has a scene for one")
    expect casting.cast(with_cuts(play, cuts), average_actors(count)) is not none
    expect cuts.is_empty() == (casting.fewest_actors(play) <= count)
    if not cuts.is_empty() and obstacle(play, count) is :tangled(roles, _) {
      expect roles.size > count
    }
  }
}
