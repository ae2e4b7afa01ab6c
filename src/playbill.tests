import ./samples { average_actors, haunting, role, scene, whodunit, with_cuts, with_narration }

fn cast_list_for(play: Play, actor_count: Size, gifts: Gifts = Map()) -> Text {
  cast_list(play, casting.cast(play, average_actors(actor_count), gifts), gifts, actor_count)
}

test "the summary warns of every hole, and of a cut ending" {
  expect summary(with_cuts(whodunit(), [0, 1]), 4) == """
    Whodunit has 3 of its 5 scenes, and runs 64 minutes. It needs 1 actor, and you
    have 4.
      Plot hole: Without 1, nobody knows in 3 that the Colonel is dead.
      Plot hole: Without 2, nobody knows in 4 that the butler limps.
      Plot hole: Without 1, nobody knows in 5 that the Colonel is dead.
      Plot hole: Without 2, nobody knows in 5 that the butler limps.

    """

  expect summary(with_cuts(whodunit(), [4]), 4).ends_with("have 4.\n  It has no ending.\n")
}

test "a script says what each scene needs, and which remaining ones need it" {
  notes = script(with_cuts(whodunit(), [3]), 1).lines().filter(line => line.contains("["))
  expect notes.map(line => Text(line.trim())) == [
    "[1 on stage; sets up 3 and 5]",
    "[1 on stage; sets up 5]",
    "[1 on stage; needs 1]",
    "[1 on stage; needs 2]",
    "[1 on stage; needs 1 and 2]",
  ]
}

test "the cast list leaves out cut scenes, and the roles that went with them" {
  expect cast_list_for(with_cuts(haunting(), [0]), 1) == """
    Role       Style    Dress     2  3
    Maid       serious     1m     #  #
    Knight     serious    10m     .  #
    (minutes)                     6 12

    There are too many people on stage in scene 3 for 1 actor.

    """
}

test "a tangle needn't involve a quick change" {
  roles = [role("Tom", 1), role("Dick", 1), role("Harry", 1)]
  triangle = Play("Three", :comedy, roles, [scene([0, 1], 5), scene([1, 2], 5), scene([0, 2], 5)])
  expect obstacle(triangle, 2)
    == "2 actors can't cover Tom, Dick and Harry. Too many of them share scenes.\n"
}

test "a hint is a command for that play, unless it needs no cuts or none would help" {
  expect hint(haunting(), 1, 1).ends_with("suggests:\ncut b 1 3\n")
  expect hint(haunting(), 1, 2) == "It can be cast as it stands.\n"
  expect hint(with_cuts(haunting(), [1]), 1, 1)
    == "No more cutting will help. Start afresh with: restore b\n"
}

test "a narrated scene remains in the script, with its notes as if it were acted" {
  expect script(with_narration(haunting(), [0, 2]), 2) == """
    THE HAUNTING (tragedy)

        Min Appeal
     1  NARRATED   Things happen.
                   [2 on stage; sets up 3]
     2    6 ***    Things happen.
                   [1 on stage]
     3  NARRATED   Things happen.
                   [2 on stage; needs 1]

    The Haunting has 3 of its 3 scenes (2 narrated), and runs 16 minutes. It needs
    1 actor, and you have 2.

    """
}

test "in the cast list, a narrated scene has just the Narrator, and so is never crowded" {
  expect cast_list_for(with_narration(haunting(), [0]), 1) == """
    Role          Style    Dress     1  2  3
    Maid          serious     1m     .  #  #
    Knight        serious    10m     .  .  #
    The Narrator  serious     2m     #  .  .
    (minutes)                        3  6 12

    There are too many people on stage in scene 3 for 1 actor.

    """
}

test "the Narrator can be part of a tangle" {
  play = Play("Two", :comedy, [role("King", 3)], [scene([0], 5), scene([0], 5)])
  expect obstacle(with_narration(play, [0]), 1) == """
    1 actor can't cover King and the Narrator. Too many of them share scenes, or
    leave no time to change:
      Scenes  Change                Costume  Takes  Has
      1 to 2  the Narrator to King  a coat      3m   2m

    """
}

test "the cast list stars a given role, and not its actor's other ones" {
  expect cast_list_for(haunting(), 2, Map.of_pairs([(2, "Actor 2")])) == """
    Role       Style    Dress  Actor      1  2  3
    Ghost      serious     5m  Actor 2    #  .  .
    Maid       serious     1m  Actor 1    #  #  #
    Knight     serious    10m  Actor 2*   .  .  #
    (minutes)                            10  6 12

    Every role is cast, with time to change.

    """
}

test "a gift doesn't show if its actor has left, or if the play can't be cast" {
  expect cast_list_for(haunting(), 2, Map.of_pairs([(2, "Zed")])) == cast_list_for(haunting(), 2)
  expect cast_list_for(haunting(), 1, Map.of_pairs([(2, "Actor 1")]))
    == cast_list_for(haunting(), 1)
}

test "the cast list names each stand-in, and doesn't star them" {
  play = Play("Three", :comedy, ["Tom", "Dick", "Harry"].map(name => role(name, 1)), [
    scene([0, 1, 2], 5),
  ])
  gifts: Gifts = Map.of_pairs([(2, "Actor 1"), (1, "Actor 1"), (0, "Actor 1")])
  expect cast_list_for(play, 3, gifts) == """
    Role       Style    Dress  Actor      1
    Tom        serious     1m  Actor 3    #
    Dick       serious     1m  Actor 2    #
    Harry      serious     1m  Actor 1*   #
    (minutes)                             5

    Every role is cast, with time to change.
    The roles that you gave don't all fit together, so Actor 3 plays Tom instead of
    Actor 1 and Actor 2 plays Dick instead of Actor 1.

    """
}
