import ./samples { haunting, scene, with_cuts }

test "a cut shortens the play, and the wait between the scenes around it" {
  whole = haunting()
  expect whole.running_minutes() == 32 and whole.minutes_between(0, 2) == 10
  expect whole.minutes_between(0, 1) == 2

  shorter = with_cuts(whole, [1])
  expect shorter.kept_scenes() == [0, 2]
  expect shorter.running_minutes() == 24 and shorter.minutes_between(0, 2) == 2
  expect with_cuts(whole, [0, 1, 2]).running_minutes() == 0
}

test "a role goes when its last scene does" {
  play = with_cuts(haunting(), [0])
  expect play.minutes_on_stage(0) == 0 and play.minutes_on_stage(1) == 18
}

test "a hole takes a cut scene and a remaining one that needs it" {
  expect haunting().holes().is_empty()
  expect with_cuts(haunting(), [0]).holes() == [Hole { scene: 2, missing: 0 }]
  expect with_cuts(haunting(), [1]).holes().is_empty()
  expect with_cuts(haunting(), [2]).holes().is_empty()
  expect with_cuts(haunting(), [0, 2]).holes().is_empty()
}

test "a hole doesn't spread down a chain of scenes" {
  chain = Play {
    ..haunting(),
    scenes: [scene([0], 5), scene([0], 5, needs: [0]), scene([0], 5, needs: [1])],
  }

  expect with_cuts(chain, [0]).holes() == [Hole { scene: 1, missing: 0 }]
}
