import ./samples { plain_season }

fn arrived(take season: Season) -> Tour {
  var tour = Tour(season)
  tour.go(0)
  tour
}

test "a night costs fuel and wages, and earns the takings" {
  var tour = arrived(plain_season(2, 10))
  expect tour.cash == 100

  night = tour.perform(0)
  expect night.show?.audience == 140 and night.wages == 20
  expect night.show?.takings == Takings { tickets: 420, refunds: 237, hat: 61 }
  expect tour.cash == 100 + 244 - 20 and tour.fame == 4 and tour.phase is :on_the_road

  // Fame draws more people, and a repeat draws fewer.
  tour.go(0)
  expect tour.audience(tour.town(), tour.trunk[0]) == 118
  expect tour.audience(tour.town(), tour.trunk[1]) == 148
  expect tour.skip().news == [:new_script(3)] and tour.trunk.size == 4
}

test "the curtain stays down on a play that can't be cast" {
  var tour = arrived(plain_season(2, 10))
  tour.set_cuts(0, [1], true)
  expect tour.perform(0) fails :cannot_cast(0)
  tour.set_cuts(0, [1], false)
  expect tour.perform(0).show is not none
}

test "moves are refused out of turn, out of range and beyond the cash box" {
  var tour = Tour(plain_season(2, 10))
  expect tour.perform(0) fails :not_in_town
  expect tour.skip() fails :not_in_town
  expect tour.go(each(-1, 2)) fails :no_such_road
  expect tour.go(1) fails :cannot_afford(500)
  tour.go(0)
  expect tour.go(0) fails :already_in_town
  expect tour.perform(3) fails :no_such_play
  expect tour.set_cuts(0, [0, 3], true) fails :no_such_scene
  expect tour.set_cuts(0, [0, 1, 2], true) fails :nothing_left
  expect tour == arrived(plain_season(2, 10))
}

test "whoever can't be paid walks out" {
  var tour = arrived(plain_season(3, 40))
  night = tour.skip()
  expect night.news == [:unpaid("Actor 3")] and night.wages == 80
  expect tour.cash == 20 and tour.company.size == 2 and tour.phase is :on_the_road
}

test "a tour ends after its last night, without fuel, or without actors" {
  (season, ending) = each(
    (plain_season(2, 50, nights: 1), Ending.finished),
    (plain_season(2, 41), Ending.stranded),
    (plain_season(2, 101), Ending.disbanded),
  )

  var tour = arrived(season)
  _ = tour.skip()
  expect tour.phase == :over(ending)
  expect tour.go(0) fails :tour_is_over
  expect tour.perform(0) fails :tour_is_over
  expect tour.set_cuts(0, [0], true) fails :tour_is_over
}
