// Narrating scenes, and what that does to the casting, the hint and the paper.
import ./playing { evening_of, say, summer }
import ./samples { haunting, plain_season }
import ./tour { Tour }

test "a narrated scene is marked in the script, and can save an actor" {
  var tour = summer(12)
  expect say(edit tour, "narrate a 5") == """
    The Dragon's Locket has 11 of its 11 scenes (1 narrated), and runs 98 minutes.
    It needs 6 actors, and you have 6.

    """

  expect say(edit tour, "read a") == """
    THE DRAGON'S LOCKET (adventure)

        Min Appeal
     1   10 *****  Sir Malvo tells Aunt Agatha that a dragon has stolen the Locket.
                   [2 on stage; sets up 4 and 9]
     2    8 ***    Time passes.
                   [1 on stage]
     3    7 *      The Knight vows before Aunt Agatha and the Squire never to speak
                   again.
                   [3 on stage; sets up 7]
     4    6 *****  Aunt Agatha sends Jasper and Mirabel up the mountain to slay it.
                   [3 on stage; needs 1; sets up 6]
     5  NARRATED   The Nurse tells Mirabel of a royal baby with a birthmark.
                   [2 on stage; sets up 10]
     6    8 *****  Jasper pulls a thorn from the foot of the Dragon.
                   [2 on stage; needs 4; sets up 11]
     7    8 ****   The Squire interprets for the Knight, and gets Jasper into a
                   duel.
                   [3 on stage; needs 3; sets up 11]
     8    5 **     Sir Malvo kicks the Beggar, whose sleeve tears.
                   [2 on stage; sets up 10]
     9    7 ***    Mirabel sees Sir Malvo polishing the stolen goods.
                   [2 on stage; needs 1; sets up 11]
    10    8 ****   The Nurse sees the mark, and kneels to the Beggar.
                   [2 on stage; needs 5 and 8]
    11    8 *****  Jasper flies home on the Dragon, who sits on Sir Malvo. The
                   Knight arrives for the duel.
                   [4 on stage; needs 6, 7 and 9]

    The Dragon's Locket has 11 of its 11 scenes (1 narrated), and runs 98 minutes.
    It needs 6 actors, and you have 6.

    """

  expect say(edit tour, "plays")
    .contains("A  The Dragon's Locket  adventure   98      6      0      0\n")
}

test "the Narrator is cast, reviewed and counted like any other role" {
  var tour = summer(7, ["fire Ines"])
  expect say(edit tour, "narrate a 2") == """
    The Case of the Ruby has 11 of its 11 scenes (1 narrated), and runs 90 minutes.
    It needs 5 actors, and you have 5.

    """

  _ = say(edit tour, "go 1")
  expect say(edit tour, "cast a") == """
    Role           Style    Dress  Actor   1  2  3  4  5  6  7  8  9 10 11
    Florian        serious     1m  Otto    #  .  .  .  .  .  .  .  .  #  #
    Rosalba        comic       2m  Priya   .  .  .  .  .  #  #  .  #  .  #
    Lady Vex       comic       2m  Lola    .  .  .  #  .  .  #  .  .  .  #
    Aunt Agatha    comic       4m  Lola    #  .  .  .  .  .  .  .  #  #  .
    The Forger     comic       3m  Priya   .  .  .  #  .  .  .  .  .  .  .
    The Witch      serious     9m  Basil   .  .  #  .  #  .  .  .  .  .  #
    The Mayor      comic       3m  Otto    .  .  #  .  #  .  .  .  #  .  .
    The Automaton  serious    12m  Jun     .  .  .  .  .  #  .  .  .  .  .
    Time           serious     8m  Basil   .  .  .  .  .  .  .  #  .  .  .
    The Narrator   serious     2m  Jun     .  #  .  .  .  .  .  .  .  .  .
    (minutes)                              9  3  6 10  4  3  9  3  5 12  6

    Every role is cast, with time to change.

    """

  expect evening_of(edit tour, "a") == """
      | The Courier   [*****]   WE SHALL TELL OUR GRANDCHILDREN
      |
      | The Case of the Ruby played to 45 people. We missed a scene or two. Scene 2
      | was only narrated. The acting was superb. Lola appeared as Lady Vex and
      | Aunt Agatha.

    Tickets $135, less refunds $0, plus $67 in the hat: you take $202.
    You pay $97 in wages.
    Lola is worn out, and will leave after one more night.

    """

  expect say(edit tour, "company") == """
    Actor  Comic  Serious  Wage  Roles
    Lola   *****  *         $18      2  LEAVES after night 2
    Priya  ***    **        $13      2  owns a sword, nobody knows why
    Otto   ****   *****     $27      2  stays in character at breakfast
    Jun    ***    ****      $23      2  is audible in the next county
    Basil  *      *****     $16      2  once understudied a horse

    """
}

test "a company of three can finish a story" {
  var tour = summer(12, ["fire Otto", "fire Dev", "fire Milo", "go 3"])
  expect say(edit tour, "cut c 8") == """
    Much Ado in Antwerp has 10 of its 11 scenes, and runs 96 minutes. It needs 5
    actors, and you have 3.

    """

  expect say(edit tour, "narrate c 5 9") == """
    Much Ado in Antwerp has 10 of its 11 scenes (2 narrated), and runs 90 minutes.
    It needs 4 actors, and you have 3.

    """

  expect say(edit tour, "perform c") == """
    The curtain stays down.
    There are too many people on stage in scene 11 for 3 actors.
    Cut some scenes, or try: hint c

    """

  expect say(edit tour, "NARRATE C 11") == """
    Much Ado in Antwerp has 10 of its 11 scenes (3 narrated), and runs 81 minutes.
    It needs 3 actors, and you have 3.

    """

  expect say(edit tour, "cast c") == """
    Role          Style    Dress  Actor   1  2  3  4  5  6  7  9 10 11
    Crispin       comic       6m  Ines    #  .  .  .  .  .  #  .  .  .
    Mirabel       serious     4m  Edith   #  #  .  .  .  .  .  .  #  .
    Sir Malvo     comic       1m  Edith   .  .  #  .  .  #  #  .  .  .
    Duke Osric    comic       1m  Lola    .  .  .  .  .  .  #  .  .  .
    The Twin      comic       6m  Lola    .  .  .  .  .  #  .  .  #  .
    The Beggar    serious     2m  Ines    .  .  #  .  .  .  .  .  .  .
    The Nurse     serious     4m  Lola    .  #  .  .  .  .  .  .  .  .
    The Porter    comic       1m  Edith   .  .  .  #  .  .  .  .  .  .
    The Narrator  serious     2m  Ines    .  .  .  .  #  .  .  #  .  #
    (minutes)                            10  3  8  4  3  6 12  3 11  3

    Every role is cast, with time to change.

    """

  expect evening_of(edit tour, "c") == """
      | The Courier   [***..]   MOSTLY A PLAY
      |
      | Much Ado in Antwerp played to 119 people. The script has been pruned with
      | an ax. Scenes 5, 9 and 11 were only narrated. The acting was superb. Edith
      | appeared as Mirabel, Sir Malvo and the Porter, and should lie down.

    Tickets $357, less refunds $0, plus $59 in the hat: you take $416.
    You pay $69 in wages.
    Edith is worn out, and will leave after one more night.

    """

  expect say(edit tour, "company") == """
    Actor  Comic  Serious  Wage  Roles
    Edith  ****   ****      $23      3  LEAVES after night 2
    Lola   *****  **        $23      3  does all accents as Welsh
    Ines   ***    *****     $23      3  sleeps in the wig basket

    """
}

test "a scene moves freely between acted, narrated and cut" {
  var tour = summer(12)
  expect say(edit tour, "cut a 5") == """
    The Dragon's Locket has 10 of its 11 scenes, and runs 93 minutes. It needs 6
    actors, and you have 6.
      Plot hole: Without 5, nobody knows in 10 that an heir is missing.

    """

  expect say(edit tour, "narrate a 5") == """
    The Dragon's Locket has 11 of its 11 scenes (1 narrated), and runs 98 minutes.
    It needs 6 actors, and you have 6.

    """

  expect say(edit tour, "narrate a 10") == """
    The Dragon's Locket has 11 of its 11 scenes (2 narrated), and runs 93 minutes.
    It needs 6 actors, and you have 6.

    """

  expect say(edit tour, "cut a 5") == """
    The Dragon's Locket has 10 of its 11 scenes (1 narrated), and runs 88 minutes.
    It needs 6 actors, and you have 6.
      Plot hole: Without 5, nobody knows in 10 that an heir is missing.

    """

  expect say(edit tour, "restore a 10") == """
    The Dragon's Locket has 10 of its 11 scenes, and runs 93 minutes. It needs 6
    actors, and you have 6.
      Plot hole: Without 5, nobody knows in 10 that an heir is missing.

    """

  expect say(edit tour, "narrate a 11") == """
    The Dragon's Locket has 10 of its 11 scenes (1 narrated), and runs 88 minutes.
    It needs 5 actors, and you have 6.
      Plot hole: Without 5, nobody knows in 10 that an heir is missing.

    """

  expect say(edit tour, "narrate a 11") == """
    The Dragon's Locket has 10 of its 11 scenes (1 narrated), and runs 88 minutes.
    It needs 5 actors, and you have 6.
      Plot hole: Without 5, nobody knows in 10 that an heir is missing.

    """

  expect say(edit tour, "cut a 11") == """
    The Dragon's Locket has 9 of its 11 scenes, and runs 83 minutes. It needs 5
    actors, and you have 6.
      Plot hole: Without 5, nobody knows in 10 that an heir is missing.
      It has no ending.

    """

  expect say(edit tour, "restore a 11") == """
    The Dragon's Locket has 10 of its 11 scenes, and runs 93 minutes. It needs 6
    actors, and you have 6.
      Plot hole: Without 5, nobody knows in 10 that an heir is missing.

    """

  expect say(edit tour, "narrate a 1, 3") == """
    The Dragon's Locket has 10 of its 11 scenes (2 narrated), and runs 82 minutes.
    It needs 6 actors, and you have 6.
      Plot hole: Without 5, nobody knows in 10 that an heir is missing.

    """

  expect say(edit tour, "restore a") == """
    The Dragon's Locket has 11 of its 11 scenes, and runs 98 minutes. It needs 7
    actors, and you have 6.

    """
}

test "narrate and cut are refused whole, for the first reason that applies" {
  var tour = summer(12)
  expect say(edit tour, "narrate a") == "Type it like this: narrate a 3\n"
  expect say(edit tour, "narrate a 3 12") == "The play has no such scene, so nothing was changed.\n"
  expect say(edit tour, "narrate a 3 4")
    == "Two narrated scenes can't follow each other, so nothing was changed.\n"
  expect say(edit tour, "narrate a 3 5") == """
    The Dragon's Locket has 11 of its 11 scenes (2 narrated), and runs 94 minutes.
    It needs 6 actors, and you have 6.

    """

  expect say(edit tour, "cut a 2 4")
    == "Two narrated scenes can't follow each other, so nothing was changed.\n"
  expect say(edit tour, "cut a 2") == """
    The Dragon's Locket has 10 of its 11 scenes (2 narrated), and runs 84 minutes.
    It needs 6 actors, and you have 6.

    """

  expect say(edit tour, "narrate a 1")
    == "Two narrated scenes can't follow each other, so nothing was changed.\n"
  expect say(edit tour, "plays")
    .contains("A  The Dragon's Locket  adventure   84      6      0      0\n")
  expect say(edit tour, "cut a 1 4 6 7 8 9 10 11")
    == "At least one scene has to be acted, so nothing was changed.\n"
  expect say(edit tour, "cut a 1 3 4 5 6 7 8 9 10 11")
    == "At least one scene has to stay in, so nothing was changed.\n"
  expect say(edit tour, "cut a 1 3 4 6 7 8 9 10") == """
    The Dragon's Locket has 2 of its 11 scenes (1 narrated), and runs 13 minutes.
    It needs 5 actors, and you have 6.
      Plot hole: Without 6, nobody knows in 11 that the dragon owes a favor.
      Plot hole: Without 7, nobody knows in 11 that a duel is owed.
      Plot hole: Without 9, nobody knows in 11 that Sir Malvo is the thief.

    """

  expect say(edit tour, "narrate a 11")
    == "At least one scene has to be acted, so nothing was changed.\n"
  expect say(edit tour, "plays")
    .contains("A  The Dragon's Locket  adventure   13      5      3      0\n")
}

test "the hint passes over a cut that would be refused" {
  var tour = summer(1, ["fire Otto"])
  expect say(edit tour, "narrate a 4 6") == """
    The Lost Compass has 11 of its 11 scenes (2 narrated), and runs 87 minutes. It
    needs 6 actors, and you have 5.

    """

  expect say(edit tour, "hint a") == """
    The stage manager, who has a stopwatch but has never followed the plot,
    suggests:
    cut a 2

    """

  expect say(edit tour, "cut a 5")
    == "Two narrated scenes can't follow each other, so nothing was changed.\n"
  expect say(edit tour, "cut a 2") == """
    The Lost Compass has 10 of its 11 scenes (2 narrated), and runs 79 minutes. It
    needs 5 actors, and you have 5.
      Plot hole: Without 2, nobody knows in 8 that an heir is missing.

    """
}

test "a narrated scene has a hole of its own in the paper" {
  var tour = summer(12, ["fire Otto", "fire Dev", "fire Milo", "go 1"])
  expect say(edit tour, "cut a 2 7") == """
    The Dragon's Locket has 9 of its 11 scenes, and runs 78 minutes. It needs 7
    actors, and you have 3.
      Plot hole: Without 7, nobody knows in 11 that a duel is owed.

    """

  expect say(edit tour, "narrate a 4 6 11") == """
    The Dragon's Locket has 9 of its 11 scenes (3 narrated), and runs 65 minutes.
    It needs 3 actors, and you have 3.
      Plot hole: Without 7, nobody knows in 11 that a duel is owed.

    """

  expect say(edit tour, "cast a") == """
    Role          Style    Dress  Actor   1  3  4  5  6  8  9 10 11
    Mirabel       serious     2m  Ines    .  .  .  #  .  .  #  .  .
    Sir Malvo     comic      10m  Lola    #  .  .  .  .  #  #  .  .
    Aunt Agatha   comic       1m  Edith   #  #  .  .  .  .  .  .  .
    The Knight    serious    15m  Ines    .  #  .  .  .  .  .  .  .
    The Squire    comic       2m  Lola    .  #  .  .  .  .  .  .  .
    The Beggar    serious     2m  Ines    .  .  .  .  .  #  .  #  .
    The Nurse     serious     4m  Edith   .  .  .  #  .  .  .  #  .
    The Narrator  serious     2m  Ines    .  .  #  .  #  .  .  .  #
    (minutes)                            10  7  3  3  3  5  7  8  3

    Every role is cast, with time to change.

    """

  expect evening_of(edit tour, "a") == """
      | The Courier   [**...]   SOME ASSEMBLY REQUIRED
      |
      | The Dragon's Locket played to 80 people. The script has been pruned with an
      | ax. Scenes 4, 6 and 11 were only narrated. The acting was superb. Ines
      | appeared as Mirabel, the Knight, the Beggar and the Narrator, and should
      | lie down.
      | Plot hole: In scene 11, it seems that a duel is owed. Since when?

    Tickets $240, less refunds $30, plus $0 in the hat: you take $210.
    You pay $69 in wages.
    Ines is worn out, and will leave after one more night.

    """
}

test "narrating can take away the time for a change" {
  var tour = summer(13)
  expect say(edit tour, "plays")
    .contains("A  Two Fools and a Crown  comedy      87      6      0      0\n")
  expect say(edit tour, "narrate a 5") == """
    Two Fools and a Crown has 10 of its 10 scenes (1 narrated), and runs 83
    minutes. It needs 7 actors, and you have 6.

    """

  expect say(edit tour, "hint a") == """
    The stage manager, who has a stopwatch but has never followed the plot,
    suggests:
    cut a 6

    """

  expect say(edit tour, "cut a 6") == """
    Two Fools and a Crown has 9 of its 10 scenes (1 narrated), and runs 78 minutes.
    It needs 5 actors, and you have 6.
      Plot hole: Without 6, nobody knows in 10 that a hymn is planned.

    """
}

test "narrating is free, and lasts until the scene is restored" {
  var tour = Tour(plain_season(3, 1))
  expect say(edit tour, "narrate b 1").contains("has 3 of its 3 scenes (1 narrated), and runs 25")
  expect tour.cash == 120
  for _ in 0..2 {
    _ = say(edit tour, "go 1")
    expect say(edit tour, "perform b").contains("Scene 1 was only narrated.")
  }

  _ = say(edit tour, each("restore b", "restore b 1"))
  expect tour.trunk.all(script => script.play == haunting())
}

test "the help explains narrating" {
  var tour = Tour(plain_season(2, 10))
  help = say(edit tour, "help")
  expect help.contains("  narrate a 3        have the Narrator")
    and help.contains("takes 3 minutes")
}
