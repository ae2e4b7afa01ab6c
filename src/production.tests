import ./samples { average_actors, haunting, role, scene, with_cuts, with_narration }

fn is_accepted(play: Play, actor_of: [Size?], narrator: Size? = none) -> Bool {
  Production.of(play, average_actors(3), actor_of + [narrator]) is not none
}

test "nobody plays two people in one scene" {
  expect is_accepted(haunting(), [0, 1, 2])
  expect not is_accepted(haunting(), [0, 0, 2])
  expect find_clash(haunting(), 2, 1) == :same_scene(2)
}

test "a change that just fits is allowed, until the scene that covers it is cut" {
  expect is_accepted(haunting(), [0, 1, 0])

  rushed = with_cuts(haunting(), [1])
  expect not is_accepted(rushed, [0, 1, 0])
  expect find_clash(rushed, 0, 2) == :too_quick(0, 2)
}

test "it's the costume going on that counts, and one minute short is too quick" {
  scenes = [scene([0], 5), scene([1], 5)]
  expect is_accepted(Play("Off", :comedy, [role("Knight", 15), role("Maid", 2)], scenes), [0, 0])
  expect not is_accepted(Play("On", :comedy, [role("Maid", 1), role("Cook", 3)], scenes), [0, 0])
}

test "every remaining role needs one of the company, and a cut one doesn't" {
  expect not is_accepted(haunting(), [none, 1, 2])
  expect not is_accepted(haunting(), [3, 1, 2])
  expect not is_accepted(haunting(), [0, 1])
  expect is_accepted(with_cuts(haunting(), [0]), [none, 1, 2])
}

test "the Narrator needs one of the company, and a role that's only narrated doesn't" {
  play = with_narration(haunting(), [0])
  expect is_accepted(play, [none, 1, 2], narrator: 0)
  expect not is_accepted(play, [none, 1, 2], narrator: each(none, some(3)))
}

test "a blackout is time enough to put on the shawl, but not to get from it into a slow costume" {
  expect is_accepted(with_narration(haunting(), [2]), [0, 1, none], narrator: 1)

  play = with_narration(haunting(), [1])
  expect not is_accepted(play, [0, 1, 2], narrator: 2)
  expect find_clash(play, 3, 2) == :too_quick(1, 2)
}

test "narrating the scene that covers a change can make it too quick" {
  expect find_clash(with_narration(haunting(), [1]), 0, 2) == :too_quick(0, 2)
}
