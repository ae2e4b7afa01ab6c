import ./samples { haunting, is_allowed, scene, whodunit, with_cuts, with_narration }

test "a cut shortens the play, and the wait between the scenes around it" {
  whole = haunting()
  expect whole.running_minutes() == 32 and whole.minutes_between(0, 2) == 10
  expect whole.minutes_between(0, 1) == 2

  shorter = with_cuts(whole, [1])
  expect shorter.kept_scenes() == [0, 2]
  expect shorter.running_minutes() == 24 and shorter.minutes_between(0, 2) == 2
  expect with_cuts(whole, [0, 1, 2]).running_minutes() == 0
}

test "a role goes when its last scene does" {
  play = with_cuts(haunting(), [0])
  expect play.minutes_on_stage(0) == 0 and play.minutes_on_stage(1) == 18
}

test "a hole takes a cut scene and a remaining one that needs it" {
  expect haunting().holes().is_empty()
  expect with_cuts(haunting(), [0]).holes() == [Hole { scene: 2, missing: 0 }]
  expect with_cuts(haunting(), [1]).holes().is_empty()
  expect with_cuts(haunting(), [2]).holes().is_empty()
  expect with_cuts(haunting(), [0, 2]).holes().is_empty()
}

test "a hole doesn't spread down a chain of scenes" {
  chain = Play {
    ..haunting(),
    scenes: [scene([0], 5), scene([0], 5, needs: [0]), scene([0], 5, needs: [1])],
  }

  expect with_cuts(chain, [0]).holes() == [Hole { scene: 1, missing: 0 }]
}

test "a narrated scene lasts three minutes, between the usual blackouts" {
  play = with_narration(haunting(), [1])
  expect play.kept_scenes() == [0, 1, 2]
  expect play.running_minutes() == 29 and play.minutes_between(0, 2) == 7
}

test "the Narrator is the last role, and is alone on stage in just the narrated scenes" {
  expect haunting().roles[3]
    == Role { name: "the Narrator", style: :serious, costume: "a shawl", dressing: 2 }
  expect haunting().minutes_on_stage(3) == 0

  play = with_narration(haunting(), [0, 2])
  expect List.filled_by(4, role => play.minutes_on_stage(role)) == [0, 6, 0, 6]
}

test "a narrated scene tells its fact, and still needs its own setups" {
  expect with_narration(haunting(), [0]).holes().is_empty()
  expect with_narration(with_cuts(haunting(), [0]), [2]).holes() == [Hole { scene: 2, missing: 0 }]
}

test "a play has an ending unless its last scene is cut" {
  expect haunting().has_ending() and with_cuts(haunting(), [0, 1]).has_ending()
  expect with_narration(haunting(), [2]).has_ending()
  expect not with_cuts(haunting(), [2]).has_ending()
}

test "a play needs an acted scene, and one between any two that are narrated" {
  var play = whodunit()
  for at in 0..play.scenes.size { play.set_staging(at, each(Staging.all)) }
  expect (play.flaw() is none) == is_allowed(play)
}
