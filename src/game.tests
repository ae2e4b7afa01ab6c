// Casting, cutting, hints and refusals, as the player types them and reads the replies.
import ./playing { evening_of, say, summer }
import ./samples { plain_season, whodunit }

test "the cast list shows who doubles, and then why a cut has spoiled it" {
  var tour = Tour(plain_season(2, 10))
  expect say(edit tour, "cast a") == """
    Role       Style    Dress  Actor     1  2  3
    Ghost      serious     5m  Actor 1   #  .  .
    Maid       serious     1m  Actor 2   #  #  #
    Knight     serious    10m  Actor 1   .  .  #
    (minutes)                           10  6 12

    Every role is cast, with time to change.

    """

  expect say(edit tour, "cut a 2").contains("It needs 3")
  reasons = say(edit tour, "cast a")
  expect reasons.contains("2 actors can't cover Ghost, Maid and Knight.")
  expect reasons.contains("  1 to 3  Ghost to Knight  a coat     10m   2m")
  expect say(edit tour, "hint a").ends_with("\ncut a 1\n")
}

test "a hole is pointed out before the show, and goes when the scene is restored" {
  var tour = Tour(plain_season(2, 10))
  expect say(edit tour, "read a").contains("[2 on stage; sets up 3]")
  expect say(edit tour, "cut a 1")
    .contains("Without 1, nobody knows in 3 that the king was poisoned.")
  expect say(edit tour, "read a").contains(" 1  -- CUT --")
  expect not say(edit tour, each("restore a", "restore a 1")).contains("hole")
  expect tour == Tour(plain_season(2, 10))
}

test "the paper names the fact that a cut has lost, and complains of nothing else as a hole" {
  (cuts, has_hole) =
    each(("look", false), ("cut a 1", true), ("cut a 3", false), ("cut a 1 3", false))
  var tour = Tour(plain_season(3, 10))
  _ = say(edit tour, "go 1")
  _ = say(edit tour, cuts)
  paper = say(edit tour, "perform a")
  expect paper.count("Plot hole") == if has_hole { 1 } else { 0 }
  expect paper.contains("In scene 3, it seems that the king was poisoned.") == has_hole
}

test "a show prints its takings, and one that can't be cast prints why" {
  var tour = Tour(plain_season(2, 10))
  _ = say(edit tour, "go 1")
  _ = say(edit tour, "cut b 2")
  expect say(edit tour, "perform b").starts_with("The curtain stays down.\n2 actors can't cover")

  paper = say(edit tour, "perform a")
  expect paper.contains("[****.]") and paper.contains("Ghost and Knight.")
  expect paper.contains("Tickets $420, less refunds $237, plus $61 in the hat: you take $244.")
  expect paper.contains("$324 in the box")
}

test "a command is about the play that it names" {
  (verb, words) = each(
    ("read", "WHODUNIT"),
    ("cast", "Sleuth"),
    ("hint", "as it stands"),
    ("restore", "Whodunit has 5"),
    ("perform", "Whodunit played"),
  )

  // One actor can play Whodunit, but not the two copies of The Haunting.
  at = each(0..3)
  var plain = plain_season(1, 10)
  plain.plays[at] = whodunit()
  for named, name in ["a", "b", "c"] {
    var tour = Tour(plain)
    tour.go(0)
    expect say(edit tour, "{verb} {name}").contains(words) == (named == at)
  }
}

fn kept_scenes(tour: Tour) -> List<List<Size>> {
  tour.trunk.map(script => script.play.kept_scenes())
}

test "restore puts back just the scenes that it names, or all of that play's if it names none" {
  var tour = Tour(plain_season(2, 10))
  _ = say(edit tour, "cut a 1 3")
  _ = say(edit tour, "cut b 3")
  _ = say(edit tour, "cut b 2")
  _ = say(edit tour, "restore a 3")
  expect kept_scenes(tour) == [[1, 2], [0], [0, 1, 2]]
  _ = say(edit tour, "restore b")
  expect kept_scenes(tour) == [[1, 2], [0, 1, 2], [0, 1, 2]]
}

test "cuts outlast the night, so the next critic finds the same hole" {
  var tour = Tour(plain_season(2, 1))
  _ = say(edit tour, "cut a 1")
  _ = say(edit tour, "go 1")
  _ = say(edit tour, each("perform a", "perform b", "skip"))
  expect kept_scenes(tour) == [[1, 2], [0, 1, 2], [0, 1, 2]]
  _ = say(edit tour, "go 1")
  expect say(edit tour, "perform a").count("Plot hole") == 1
}

test "a line that's refused says why, and changes nothing" {
  (line, reply) = each(
    ("dance", "That isn't a command. Type help to see them."),
    ("cut 1 1", "Type it like this: cut a 3 7"),
    ("cut a 1 4", "The play has no such scene, so nothing was changed."),
    ("restore a 0", "The play has no such scene, so nothing was changed."),
    ("cut a 1 2 3", "At least one scene has to stay in, so nothing was changed."),
    ("narrate a", "Type it like this: narrate a 3"),
    ("narrate a 1 4", "The play has no such scene, so nothing was changed."),
    ("narrate d 1", "The plays in the trunk are A to C."),
    ("narrate a 1 2 3", "At least one scene has to be acted, so nothing was changed."),
    ("narrate a 2 3", "Two narrated scenes can't follow each other, so nothing was changed."),
    ("give a Ada", "Type it like this: give a Ada Jasper"),
    ("give d", "The plays in the trunk are A to C."),
    ("give a Zed Maid", "Nobody of that name is on the bus."),
    ("read d", "The plays in the trunk are A to C."),
    ("go 2", "That costs $500, and you have $120."),
    ("go 3", "No such town is on offer. Type look to see the choice."),
    ("hire", "You're between towns. Choose one first, as in: go 1"),
    ("fire Zed", "Nobody of that name is on the bus."),
  )

  var tour = Tour(plain_season(2, 10))
  expect respond(edit tour, line) == Reply { text: "{reply}\n" }
  expect tour == Tour(plain_season(2, 10))
}

test "of two castings that are tied, the same one is always shown and performed" {
  var tour = summer(12, ["go 1"])
  expect say(edit tour, "cut a 5") == """
    The Dragon's Locket has 10 of its 11 scenes, and runs 93 minutes. It needs 6
    actors, and you have 6.
      Plot hole: Without 5, nobody knows in 10 that an heir is missing.

    """

  expect say(edit tour, "cast a") == """
    Role         Style    Dress  Actor   1  2  3  4  6  7  8  9 10 11
    Jasper       comic       6m  Lola    .  .  .  #  #  #  .  .  .  #
    Mirabel      serious     2m  Edith   .  .  .  #  .  .  .  #  .  .
    Sir Malvo    comic      10m  Otto    #  .  .  .  .  .  #  #  .  #
    Aunt Agatha  comic       1m  Dev     #  .  #  #  .  .  .  .  .  .
    The Dragon   serious    15m  Milo    .  .  .  .  #  .  .  .  .  #
    The Knight   serious    15m  Ines    .  .  #  .  .  #  .  .  .  #
    The Squire   comic       2m  Edith   .  .  #  .  .  #  .  .  .  .
    The Beggar   serious     2m  Edith   .  .  .  .  .  .  #  .  #  .
    The Nurse    serious     4m  Dev     .  .  .  .  .  .  .  .  #  .
    Time         serious     8m  Milo    .  #  .  .  .  .  .  .  .  .
    (minutes)                           10  8  7  6  8  8  5  7  8  8

    Every role is cast, with time to change.

    """

  expect evening_of(edit tour, "a") == """
      | The Courier   [****.]   A SMALL COMPANY, A LARGE EVENING
      |
      | The Dragon's Locket played to 80 people. We missed a scene or two. The
      | acting was superb. Edith appeared as Mirabel, the Squire and the Beggar,
      | and should lie down.
      | Plot hole: In scene 10, it seems that an heir is missing. Since when?

    Tickets $240, less refunds $30, plus $70 in the hat: you take $280.
    You pay $128 in wages.
    Edith is worn out, and will leave after one more night.

    """

  expect say(edit tour, "company") == """
    Actor  Comic  Serious  Wage  Roles
    Otto   ****   ***       $19      1  has never read to the end of a play
    Dev    ***    ***       $20      2  knows everyone else's lines
    Milo   *      *****     $20      2  owns a sword, nobody knows why
    Edith  ****   ****      $23      3  LEAVES after night 2
    Lola   *****  **        $23      1  does all accents as Welsh
    Ines   ***    *****     $23      1  sleeps in the wig basket

    """
}

test "the hint gives up on a company of one while the only solo scene is cut" {
  var tour = summer(12, ["fire Otto", "fire Dev", "fire Milo", "fire Edith", "fire Lola"])
  expect say(edit tour, "cut a 2") == """
    The Dragon's Locket has 10 of its 11 scenes, and runs 88 minutes. It needs 7
    actors, and you have 1.

    """

  expect say(edit tour, "hint a") == "No more cutting will help. Start afresh with: restore a\n"
  expect say(edit tour, "restore a") == """
    The Dragon's Locket has 11 of its 11 scenes, and runs 98 minutes. It needs 7
    actors, and you have 1.

    """

  expect say(edit tour, "hint a") == """
    The stage manager, who has a stopwatch but has never followed the plot,
    suggests:
    cut a 1 3 4 5 6 7 8 9 10 11

    """
}
