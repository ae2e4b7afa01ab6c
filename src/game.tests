import ./playing { say, summer }
import ./samples { plain_season, whodunit }

test "the cast list shows who doubles, and then why a cut has spoiled it" {
  var tour = Tour(plain_season(2, 10))
  expect say(edit tour, "cast a") == """
    Role       Style    Dress  Actor     1  2  3
    Ghost      serious     5m  Actor 1   #  .  .
    Maid       serious     1m  Actor 2   #  #  #
    Knight     serious    10m  Actor 1   .  .  #
    (minutes)                           10  6 12

    Every role is cast, with time to change.

    """

  expect say(edit tour, "cut a 2").contains("It needs 3")
  reasons = say(edit tour, "cast a")
  expect reasons.contains("2 actors can't cover Ghost, Maid and Knight.")
  expect reasons.contains("  1 to 3  Ghost to Knight  a coat     10m   2m")
  expect say(edit tour, "hint a").ends_with("\ncut a 1\n")
}

test "a hole is pointed out before the show, and goes when the scene is restored" {
  var tour = Tour(plain_season(2, 10))
  expect say(edit tour, "read a").contains("[2 on stage; sets up 3]")
  expect say(edit tour, "cut a 1")
    .contains("Without 1, nobody knows in 3 that the king was poisoned.")
  expect say(edit tour, "read a").contains(" 1  -- CUT --")
  expect not say(edit tour, each("restore a", "restore a 1")).contains("hole")
  expect tour == Tour(plain_season(2, 10))
}

test "the paper names the fact that a cut has lost, and complains of nothing else as a hole" {
  (cuts, has_hole) =
    each(("look", false), ("cut a 1", true), ("cut a 3", false), ("cut a 1 3", false))
  var tour = Tour(plain_season(3, 10))
  _ = say(edit tour, "go 1")
  _ = say(edit tour, cuts)
  paper = say(edit tour, "perform a")
  expect paper.count("Plot hole") == if has_hole { 1 } else { 0 }
  expect paper.contains("In scene 3, it seems that the king was poisoned.") == has_hole
}

test "a show prints its takings, and one that can't be cast prints why" {
  var tour = Tour(plain_season(2, 10))
  _ = say(edit tour, "go 1")
  _ = say(edit tour, "cut b 2")
  expect say(edit tour, "perform b").starts_with("The curtain stays down.\n2 actors can't cover")

  paper = say(edit tour, "perform a")
  expect paper.contains("[****.]") and paper.contains("Ghost and Knight.")
  expect paper.contains("Tickets $420, less refunds $237, plus $61 in the hat: you take $244.")
  expect paper.contains("$324 in the box")
}

test "a command is about the play that it names" {
  (verb, words) = each(
    ("read", "WHODUNIT"),
    ("cast", "Sleuth"),
    ("hint", "as it stands"),
    ("restore", "Whodunit has 5"),
    ("perform", "Whodunit played"),
  )

  // One actor can play Whodunit, but not the two copies of The Haunting.
  at = each(0..3)
  var plain = plain_season(1, 10)
  plain.plays[at] = whodunit()
  for named, name in ["a", "b", "c"] {
    var tour = Tour(plain)
    tour.go(0)
    expect say(edit tour, "{verb} {name}").contains(words) == (named == at)
  }
}

fn kept_scenes(tour: Tour) -> List<List<Size>> {
  tour.trunk.map(script => script.play.kept_scenes())
}

test "restore puts back just the scenes that it names, or all of that play's if it names none" {
  var tour = Tour(plain_season(2, 10))
  _ = say(edit tour, "cut a 1 3")
  _ = say(edit tour, "cut b 3")
  _ = say(edit tour, "cut b 2")
  _ = say(edit tour, "restore a 3")
  expect kept_scenes(tour) == [[1, 2], [0], [0, 1, 2]]
  _ = say(edit tour, "restore b")
  expect kept_scenes(tour) == [[1, 2], [0, 1, 2], [0, 1, 2]]
}

test "cuts outlast the night, so the next critic finds the same hole" {
  var tour = Tour(plain_season(2, 1))
  _ = say(edit tour, "cut a 1")
  _ = say(edit tour, "go 1")
  _ = say(edit tour, each("perform a", "perform b", "skip"))
  expect kept_scenes(tour) == [[1, 2], [0, 1, 2], [0, 1, 2]]
  _ = say(edit tour, "go 1")
  expect say(edit tour, "perform a").count("Plot hole") == 1
}

test "narrating is free, and lasts until the scene is restored" {
  var tour = Tour(plain_season(3, 1))
  expect say(edit tour, "narrate b 1").contains("has 3 of its 3 scenes (1 narrated), and runs 25")
  expect tour.cash == 120
  for _ in 0..2 {
    _ = say(edit tour, "go 1")
    expect say(edit tour, "perform b").contains("Scene 1 was only narrated.")
  }

  _ = say(edit tour, each("restore b", "restore b 1"))
  expect tour.trunk.all(script => script.play == samples.haunting())
}

test "the help explains narrating" {
  var tour = Tour(plain_season(2, 10))
  help = say(edit tour, "help")
  expect help.contains("  narrate a 3        have the Narrator")
    and help.contains("takes 3 minutes")
}

test "the help explains giving roles, and fits the screen" {
  var tour = Tour(plain_season(2, 10))
  help = say(edit tour, "help")
  expect help.contains("  give a Ada Jasper  give an actor a role")
    and help.contains("give a alone")
  expect help.lines().all(row => row.size < 80)
}

test "a line that's refused says why, and changes nothing" {
  (line, reply) = each(
    ("dance", "That isn't a command. Type help to see them."),
    ("cut 1 1", "Type it like this: cut a 3 7"),
    ("cut a 1 4", "The play has no such scene, so nothing was changed."),
    ("restore a 0", "The play has no such scene, so nothing was changed."),
    ("cut a 1 2 3", "At least one scene has to stay in, so nothing was changed."),
    ("narrate a", "Type it like this: narrate a 3"),
    ("narrate a 1 4", "The play has no such scene, so nothing was changed."),
    ("narrate d 1", "The plays in the trunk are A to C."),
    ("narrate a 1 2 3", "At least one scene has to be acted, so nothing was changed."),
    ("narrate a 2 3", "Two narrated scenes can't follow each other, so nothing was changed."),
    ("give a Ada", "Type it like this: give a Ada Jasper"),
    ("give d", "The plays in the trunk are A to C."),
    ("give a Zed Maid", "Nobody of that name is on the bus."),
    ("read d", "The plays in the trunk are A to C."),
    ("go 2", "That costs $500, and you have $120."),
    ("go 3", "No such town is on offer. Type look to see the choice."),
    ("hire", "You're between towns. Choose one first, as in: go 1"),
    ("fire Zed", "Nobody of that name is on the bus."),
  )

  var tour = Tour(plain_season(2, 10))
  expect respond(edit tour, line) == Reply { text: "{reply}\n" }
  expect tour == Tour(plain_season(2, 10))
}

// Returns what `cast` prints under its chart.
fn verdict(edit tour: Tour, play: Str) -> Text {
  say(edit tour, "cast {play}").cut_text("\n\n").1 else panic("there's only a chart")
}

test "a rushed change starts from the role's last scene, in the cast list and in a refused show" {
  reasons = """
    6 actors can't cover Jasper, Mirabel, Sir Malvo, Aunt Agatha, the Dragon, the
    Knight and the Nurse. Too many of them share scenes, or leave no time to
    change:
      Scenes    Change                     Costume           Takes  Has
      4 to 5    Jasper to the Nurse        a starched cap       4m   2m
      4 to 5    Aunt Agatha to the Nurse   a starched cap       4m   2m
      5 to 6    Mirabel to the Dragon      wings and a tail    15m   2m
      4 to 6    Aunt Agatha to the Dragon  wings and a tail    15m   7m
      5 to 6    the Nurse to Jasper        doublet and hose     6m   2m
      5 to 6    the Nurse to the Dragon    wings and a tail    15m   2m
      5 to 7    Mirabel to the Knight      plate armor         15m  12m
      5 to 7    the Nurse to the Knight    plate armor         15m  12m
      9 to 10   Sir Malvo to the Nurse     a starched cap       4m   2m
      10 to 11  the Nurse to Sir Malvo     forty buttons       10m   2m

    """

  var tour = summer(12)
  expect verdict(edit tour, "a") == reasons
  _ = say(edit tour, "go 1")
  expect say(edit tour, "perform a")
    == "The curtain stays down.\n{reasons}Cut some scenes, or try: hint a\n"
}

test "a change that's thirteen minutes short isn't said to be one minute short" {
  var tour = summer(167)
  expect verdict(edit tour, "b") == """
    6 actors can't cover Tobias, Odile, Count Mordant, Aunt Agatha, the Dragon, the
    Knight and the Squire. Too many of them share scenes, or leave no time to
    change:
      Scenes   Change                       Costume           Takes  Has
      1 to 2   Count Mordant to the Knight  plate armor         15m   2m
      6 to 7   Odile to the Dragon          wings and a tail    15m   2m
      4 to 7   Aunt Agatha to the Dragon    wings and a tail    15m  14m
      6 to 8   Odile to the Knight          plate armor         15m  13m
      7 to 8   the Dragon to the Knight     plate armor         15m   2m
      8 to 9   the Knight to Odile          a powdered wig       4m   2m
      8 to 9   the Knight to Count Mordant  forty buttons       10m   2m
      8 to 9   the Squire to Odile          a powdered wig       4m   2m
      8 to 9   the Squire to Count Mordant  forty buttons       10m   2m
      8 to 10  the Knight to the Dragon     wings and a tail    15m  12m
      8 to 10  the Squire to the Dragon     wings and a tail    15m  12m

    """
}

test "a change that's rushed more than once is listed the first time" {
  var tour = summer(59)
  expect verdict(edit tour, "b") == """
    6 actors can't cover Rosalba, Madame Thorn, Dame Winifred, the Dragon, the
    Automaton, the Witch and the Mayor. Too many of them share scenes, or leave no
    time to change:
      Scenes    Change                       Costume            Takes  Has
      2 to 3    Rosalba to the Dragon        wings and a tail     15m   2m
      2 to 3    Dame Winifred to the Dragon  wings and a tail     15m   2m
      5 to 6    Madame Thorn to the Mayor    a chain of office     3m   2m
      5 to 6    Dame Winifred to the Witch   a nose and warts      9m   2m
      5 to 6    the Automaton to the Mayor   a chain of office     3m   2m
      6 to 7    the Mayor to Madame Thorn    forty buttons        10m   2m
      8 to 9    Rosalba to the Witch         a nose and warts      9m   2m
      9 to 10   the Witch to Dame Winifred   doublet and hose      6m   2m
      10 to 11  the Mayor to the Dragon      wings and a tail     15m   2m
      10 to 11  the Mayor to the Automaton   tin and rivets       12m   2m

    """
}

test "the Narrator's change starts from the last scene that they told" {
  var tour = summer(52, ["fire Dev", "cut a 9", "narrate a 6 8"])
  expect verdict(edit tour, "a") == """
    5 actors can't cover Sir Malvo, Aunt Agatha, the Dragon, the Knight, the
    Automaton and the Narrator. Too many of them share scenes, or leave no time to
    change:
      Scenes   Change                         Costume           Takes  Has
      6 to 7   the Narrator to Sir Malvo      a powdered wig       4m   2m
      6 to 7   the Narrator to Aunt Agatha    doublet and hose     6m   2m
      6 to 7   the Narrator to the Automaton  tin and rivets      12m   2m
      7 to 10  Aunt Agatha to the Dragon      wings and a tail    15m   7m
      8 to 10  the Narrator to the Dragon     wings and a tail    15m   2m
      8 to 10  the Narrator to the Knight     plate armor         15m   2m

    """
}
