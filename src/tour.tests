import ./review { Critic }
import ./samples { plain_season, whodunit }

fn arrived(take season: Season) -> Tour {
  var tour = Tour(season)
  tour.go(0)
  tour
}

test "a night costs fuel and wages, and earns the takings" {
  var tour = arrived(plain_season(2, 10))
  expect tour.cash == 100

  night = tour.perform(0)
  expect night.show?.audience == 140 and night.wages == 20
  expect night.show?.takings == Takings { tickets: 420, refunds: 237, hat: 61 }
  expect tour.cash == 100 + 244 - 20 and tour.fame == 4 and tour.phase is :on_the_road

  // Fame draws more people, and a repeat draws fewer.
  tour.go(0)
  expect tour.audience(tour.town(), tour.trunk[0]) == 118
  expect tour.audience(tour.town(), tour.trunk[1]) == 148
  expect tour.skip().news == [:new_script(3)] and tour.trunk.size == 4
}

test "a hall is never fuller than its seats, nor emptier than a tenth of them" {
  (fame, showings, crowd) = each(
    (29, 0, 198),
    (30, 0, 200),
    (31, 0, 200),
    (500, 1, 200),
    (-59, 0, 22),
    (-61, 0, 20),
    (0, 9, 20),
  )

  var tour = arrived(plain_season(2, 10))
  tour.fame = fame
  tour.trunk[0].showings = showings
  expect tour.perform(0).show?.audience == crowd
}

test "a show is judged by the town's own critic, and fame follows the stars" {
  (critic, stars, fame) = each((Critic.kindly, 3, 0), (Critic.fair, 2, -4), (Critic.savage, 1, -8))
  var plain = plain_season(1, 10)
  plain.plays[0] = whodunit()
  plain.roads[0][0].critic = critic
  var tour = arrived(plain)
  tour.set_staging(0, [0], :cut)
  expect tour.perform(0).show?.review.stars == stars and tour.fame == fame
}

test "the curtain stays down on a play that can't be cast" {
  var tour = arrived(plain_season(2, 10))
  tour.set_staging(0, [1], :cut)
  expect tour.perform(0) fails :cannot_cast(0)
  tour.set_staging(0, [1], :acted)
  expect tour.perform(0).show is not none
}

test "moves are refused out of turn, out of range and beyond the cash box" {
  var tour = Tour(plain_season(2, 10))
  expect tour.perform(0) fails :not_in_town
  expect tour.skip() fails :not_in_town
  expect tour.go(each(-1, 2)) fails :no_such_road
  expect tour.go(1) fails :cannot_afford(500)
  tour.go(0)
  expect tour.go(0) fails :already_in_town
  expect tour.perform(3) fails :no_such_play
  expect tour.set_staging(0, [0, 3], :cut) fails :no_such_scene
  expect tour.set_staging(0, [0, 1, 2], :cut) fails :flawed(:nothing_left)
  expect tour == arrived(plain_season(2, 10))
}

test "whoever can't be paid walks out" {
  var tour = arrived(plain_season(3, 40))
  night = tour.skip()
  expect night.news == [:unpaid("Actor 3")] and night.wages == 80
  expect tour.cash == 20 and tour.company.size == 2 and tour.phase is :on_the_road
}

test "the longest-serving are paid first, and the last dollar can go to someone cheaper" {
  var plain = plain_season(4, 10)
  for at, wage in [60, 41, 40, 1] { plain.company[at].wage = wage }
  var tour = arrived(plain)
  night = tour.skip()
  expect night.news == [:unpaid("Actor 2"), :unpaid("Actor 4")] and night.wages == 100
  expect tour.cash == 0 and tour.actors().map(actor => actor.name) == ["Actor 1", "Actor 3"]
}

test "the last dollar can be spent on fuel" {
  var tour = arrived(plain_season(2, 40))
  _ = tour.skip()
  tour.go(0)
  expect tour.cash == 0
}

test "a tour ends after its last night, without fuel, or without actors" {
  (season, ending) = each(
    (plain_season(2, 50, nights: 1), Ending.finished),
    (plain_season(2, 41), Ending.stranded),
    (plain_season(2, 101), Ending.disbanded),
  )

  var tour = arrived(season)
  _ = tour.skip()
  expect tour.phase == :over(ending)
  expect tour.go(0) fails :tour_is_over
  expect tour.perform(0) fails :tour_is_over
  expect tour.set_staging(0, [0], :cut) fails :tour_is_over
}

test "whoever has played the most roles gives notice, and leaves after one more paid night" {
  var season = plain_season(4, 10)
  season.company[2].roles_played = 5
  var tour = arrived(season)
  expect tour.perform(0).news == [:gave_notice("Actor 3")]
  expect tour.company.sum(member => Int(member.roles_played)) == 5 + 3

  tour.go(0)
  night = tour.perform(1)
  expect night.wages == 40 and night.news[0] == :left("Actor 3")
  expect tour.actors().map(actor => actor.name) == ["Actor 1", "Actor 2", "Actor 4"]
}

test "the company shrinks, but the last two stay to the end" {
  var tour = Tour(plain_season(6, 1)), sizes = List<Int>()
  while tour.phase is :on_the_road {
    tour.go(0)
    sizes.push(tour.company.size)
    _ = tour.perform(tour.trunk.size - 1)
  }

  expect sizes == [6, 6, 5, 4, 4, 3, 2, 2, 2, 2] and tour.phase == :over(:finished)
}

test "notices and new scripts come after their nights, and the scripts are the season's next" {
  var plain = plain_season(9, 0)
  for edit choice in plain.roads { choice[0].fuel = 0 }
  plain.plays = season.draw(1).plays
  var tour = Tour(plain), notices = List<Int>(), scripts = List<Int>()
  for number in 1..=10 {
    tour.go(0)
    news = tour.skip().news
    if news.any(item => item is :gave_notice(_)) { notices.push(number) }
    if news.any(item => item is :new_script(_)) { scripts.push(number) }
  }

  expect notices == [1, 2, 4, 5, 7, 8] and scripts == [2, 4, 6, 8]
  expect tour.trunk.map(script => script.play) == plain.plays
}

test "a show counts toward its own play, and each role toward whoever played it" {
  var tour = arrived(plain_season(2, 10))
  _ = tour.perform(1)
  expect tour.trunk.map(script => Int(script.showings)) == [0, 1, 0]
  expect tour.company.map(member => Int(member.roles_played)) == [2, 1]
  expect tour.score() == 324 + 20 * 4
}

fn with_recruit(fee: Size) -> Tour {
  var plain = plain_season(1, 10)
  member = Member { actor: Actor { name: "Zed", comic: 1, serious: 5 }, quirk: "pauses", wage: 9 }
  plain.roads[0][0].recruit = season.Recruit { member, fee }
  arrived(plain)
}

test "a recruit is hired once, for a fee, and can go on that night" {
  var tour = with_recruit(101)
  expect tour.hire() fails :cannot_afford(101)

  tour = with_recruit(100)
  expect tour.perform(0) fails :cannot_cast(0)
  expect tour.hire().actor.name == "Zed" and tour.cash == 0
  expect tour.hire() fails :nobody_to_hire
  expect tour.perform(0).wages == 19
}

test "anyone but the last actor can be dismissed" {
  var tour = with_recruit(0)
  _ = tour.hire()
  expect tour.dismiss("Ada") fails :no_such_actor
  expect tour.dismiss("zED").actor.name == "Zed" and tour.wage_bill() == 10
  expect tour.dismiss("Actor 1") fails :last_actor
}

test "a change that would leave too much to the Narrator is refused whole, for the first reason" {
  var tour = Tour(plain_season(2, 10))
  tour.set_staging(0, [0, 2], :narrated)
  before = copy tour
  expect tour.set_staging(0, [1, 3], :narrated) fails :no_such_scene
  expect tour.set_staging(0, [0, 1, 2], :cut) fails :flawed(:nothing_left)
  expect tour.set_staging(0, [1], each(Staging.cut, :narrated)) fails :flawed(:nothing_acted)
  expect tour.set_staging(1, [0, 1], :narrated) fails :flawed(:narrated_in_a_row)
  expect tour == before
}

test "the Narrator counts as a role played" {
  var tour = arrived(plain_season(3, 10))
  tour.set_staging(0, [1], :narrated)
  _ = tour.perform(0)
  expect tour.company.sum(member => Int(member.roles_played)) == 4
}

// Performs a play at the next town, and returns who was the Maid.
fn maid_tonight(edit tour: Tour, script_at: Int) -> Text {
  if tour.phase is :on_the_road { tour.go(0) }
  show = tour.perform(script_at).show else panic("the theater was dark")
  show.production.actors[show.production.actor_of[1] else panic("nobody was the Maid")].name
}

test "a given role stays with its actor from night to night, in that play alone" {
  var tour = Tour(plain_season(2, 10))
  expect tour.give(0, "ACTOR 1", "maid") == Gift { actor: "Actor 1", role: "Maid" }
  expect tour.cash == 120
  expect maid_tonight(edit tour, 0) == "Actor 1"
  expect tour.company.map(member => Int(member.roles_played)) == [1, 2]
  expect maid_tonight(edit tour, 1) == "Actor 2"
  tour.take_back_roles(1)
  expect maid_tonight(edit tour, 0) == "Actor 1"
  tour.take_back_roles(0)
  expect maid_tonight(edit tour, 0) == "Actor 2"
}

test "a given role follows its actor when somebody ahead of them leaves the bus" {
  var tour = Tour(plain_season(4, 10))
  name = each("Actor 2", "Actor 3", "Actor 4")
  _ = tour.give(0, name, "Maid")
  _ = tour.dismiss("Actor 1")
  expect maid_tonight(edit tour, 0) == name
}

type Departure = fired | unpaid | worn_out

test "a role is open again once its actor has left, however they go" {
  var tour = arrived(plain_season(3, 10))
  _ = tour.give(0, "Actor 1", "Maid")
  match each(Departure.all) {
    :fired => _ = tour.dismiss("Actor 1")
    :unpaid => tour.company[0].wage = 500
    :worn_out => tour.company[0].is_leaving = true
  }

  _ = tour.skip()
  expect tour.company.size == 2 and maid_tonight(edit tour, 0) == "Actor 3"
}

test "giving is refused for the play, then the actor, and then the role" {
  var tour = arrived(plain_season(2, 10, nights: 1))
  before = copy tour
  expect tour.give(each(-1, 3), "Zed", "Hamlet") fails :no_such_play
  expect tour.take_back_roles(3) fails :no_such_play
  expect tour.give(0, "Zed", "Hamlet") fails :no_such_actor
  expect tour.give(0, "Actor 1", each("Hamlet", "Mai", "")) fails :no_such_role
  expect tour == before

  _ = tour.skip()
  expect tour.give(0, "Actor 1", "Maid") fails :tour_is_over
  expect tour.take_back_roles(0) fails :tour_is_over
}
