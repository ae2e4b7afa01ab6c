import ./casting
import ./production { Actor }
import ./samples { average_actors, haunting, role, scene, whodunit, with_cuts, with_narration }

fn review_of(cuts: [Size], critic: Critic = :fair) -> Review {
  production = casting.cast(with_cuts(haunting(), cuts), average_actors(3))
  review(production else panic("three actors can play three roles"), critic)
}

test "a whole play is judged on its acting" {
  expect review_of([]) == Review {
    holes: [],
    narrated: [],
    has_ending: true,
    minutes: 32,
    kept_percent: 100,
    acting_tenths: 30,
    stars: 4,
  }

  hams = List.filled(3, Actor { name: "Ham", comic: 5, serious: 1 })
  expect casting.cast(haunting(), hams) is some(production) and review(production, :fair).stars == 3
}

test "cutting a needed scene is worse than cutting a spare one, and more so for a savage critic" {
  expect review_of([1]).holes.is_empty() and review_of([1], :savage).stars == 3
  expect review_of([0]).holes == [Hole { scene: 2, missing: 0 }]
  expect review_of([0], :kindly).stars == 3 and review_of([0], :savage).stars == 2
}

test "a missing ending costs stars, but it isn't a plot hole" {
  verdict = review_of([2])
  expect not verdict.has_ending and verdict.holes.is_empty() and verdict.stars == 2
}

test "holes and short measure are refunded, and stars fill the hat" {
  good = Review { ..review_of([]), minutes: 60, stars: 5 }
  expect takings(100, good) == Takings { tickets: 300, refunds: 0, hat: 150 }
  expect takings(100, Review { ..good, stars: 2 }).total() == 300

  holed = Review { ..good, holes: [Hole { scene: 2, missing: 0 }] }
  expect takings(100, holed) == Takings { tickets: 300, refunds: 36, hat: 132 }
  expect takings(100, Review { ..good, minutes: 50 }).refunds == 60
  expect takings(100, Review { ..holed, minutes: 3 }).total() == 0
  expect takings(0, holed).total() == 0
}

test "each further hole has another 12% of the house refunded, until nobody is left" {
  (count, refunds) = each((2, 72), (3, 108), (8, 288), (9, 300), (20, 300))
  holes = List.filled_by(count, at => Hole { scene: at + 1, missing: 0 })
  expect takings(100, Review { ..review_of([]), holes, minutes: 60 }).refunds == refunds
}

test "each hole costs stars, and the script is marked on the appeal that remains" {
  production = casting.cast(with_cuts(whodunit(), [0]), average_actors(1)) else panic("one role")
  expect review(production, :kindly).holes.size == 2
    and review(production, :kindly).kept_percent == 80
  expect Critic.all.map(critic => Int(review(production, critic).stars)) == [3, 2, 1]
}

test "the acting is the average skill in each role's style, minute for minute" {
  actors = [1, 2, 5].map(serious => Actor { name: "Actor", comic: 4, serious })
  production = Production.of(haunting(), actors, [0, 1, 2, none]) else panic("nobody doubles")

  // The Ghost is on for 10 minutes, the Maid for 28 and the Knight for 12.
  expect review(production, :fair).acting_tenths == 10 * (10 * 1 + 28 * 2 + 12 * 5) / 50
}

test "a cut loses the scene's own appeal" {
  scenes = [play.Scene { ..scene([0], 30), appeal: 1 }, play.Scene { ..scene([0], 5), appeal: 4 }]
  whole = Play("Two", :comedy, [role("Fool", 1)], scenes)
  expect kept_percent(with_cuts(whole, [0])) == 80 and kept_percent(with_cuts(whole, [1])) == 20
}

test "a narrated scene loses its appeal and three points more, whatever the critic" {
  // The acting earns 24 points, so the second and the fourth of these are one short of a star.
  (appeals, kept, stars) =
    each(([5, 5, 5, 2], 88, 4), ([4, 4, 4, 2], 85, 3), ([1, 1, 1, 2], 60, 3), ([2, 1, 1, 3], 57, 2))

  scenes = List.filled_by(4, at => play.Scene { ..scene([0], 20), appeal: appeals[at] })
  told = with_narration(Play("Four", :comedy, [role("Fool", 1)], scenes), [3])
  production = casting.cast(told, average_actors(1)) else panic("the shawl is quick")
  verdict = review(production, each(Critic.all))
  expect verdict.kept_percent == kept and verdict.stars == stars
  expect verdict.narrated == [3] and verdict.has_ending
}

test "the Narrator counts toward the acting, as a serious role of three minutes a scene" {
  actors = [1, 2, 5].map(serious => Actor { name: "Actor", comic: 4, serious })
  production = Production.of(with_narration(haunting(), [0, 2]), actors, [none, 0, none, 2])
  expect production is some(made) and review(made, :fair).acting_tenths == 10 * (6 * 1 + 6 * 5) / 12
}
