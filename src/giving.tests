// Giving roles and taking them back. stand_ins.tests has the gifts that don't all fit together.
import ./playing { evening_of, say, summer }
import ./samples { plain_season }
import ./tour { Tour }

// Play B of summer 7 without Ines, as the game casts it by itself.
const open_casting = """
  Role         Style    Dress  Actor   1  2  3  4  5  6  7  8  9 10
  Crispin      comic       1m  Lola    #  .  .  #  #  .  .  .  #  #
  Mirabel      serious     4m  Jun     .  .  .  #  .  #  .  .  .  #
  Baron Skulk  serious     1m  Basil   .  .  .  .  .  .  #  .  .  #
  Old Barnaby  serious     2m  Otto    .  .  #  .  .  .  #  .  #  .
  The Ghost    serious    12m  Jun     #  .  .  .  .  .  .  .  .  .
  The Maid     comic       1m  Otto    .  #  .  .  .  #  .  .  .  #
  The Postman  comic       2m  Lola    .  #  .  .  .  .  .  .  .  .
  The Knight   serious    15m  Basil   .  .  #  .  #  .  .  .  .  .
  The Squire   comic       2m  Priya   .  .  #  .  #  .  .  .  .  .
  The Fool     comic       3m  Priya   .  .  .  .  .  .  .  #  .  .
  (minutes)                           11  4  7  9  7  4 11  3 10 10

  Every role is cast, with time to change.

  """

test "a given role is starred, and the others are cast around it" {
  var tour = summer(7, ["fire Ines"])
  expect say(edit tour, "cast b") == open_casting
  expect say(edit tour, "give b Basil Old Barnaby") == "Basil has been given Old Barnaby.\n"
  expect say(edit tour, "cast b") == """
    Role         Style    Dress  Actor    1  2  3  4  5  6  7  8  9 10
    Crispin      comic       1m  Lola     #  .  .  #  #  .  .  .  #  #
    Mirabel      serious     4m  Jun      .  .  .  #  .  #  .  .  .  #
    Baron Skulk  serious     1m  Otto     .  .  .  .  .  .  #  .  .  #
    Old Barnaby  serious     2m  Basil*   .  .  #  .  .  .  #  .  #  .
    The Ghost    serious    12m  Basil    #  .  .  .  .  .  .  .  .  .
    The Maid     comic       1m  Priya    .  #  .  .  .  #  .  .  .  #
    The Postman  comic       2m  Lola     .  #  .  .  .  .  .  .  .  .
    The Knight   serious    15m  Otto     .  .  #  .  #  .  .  .  .  .
    The Squire   comic       2m  Priya    .  .  #  .  #  .  .  .  .  .
    The Fool     comic       3m  Jun      .  .  .  .  .  .  .  #  .  .
    (minutes)                            11  4  7  9  7  4 11  3 10 10

    Every role is cast, with time to change.

    """
}

test "the show uses the given role, which changes who is worn out" {
  var tour = summer(14, ["fire Lola"])
  expect say(edit tour, "give a Basil Mirabel") == "Basil has been given Mirabel.\n"
  _ = say(edit tour, "go 2")
  expect evening_of(edit tour, "a") == """
      | The Courier   [****.]   A SMALL COMPANY, A LARGE EVENING
      |
      | Two Fools and a Ruby played to 55 people. Not a line was lost. The acting
      | was sound. Femi appeared as Crispin, Madame Thorn and the Moon, and should
      | lie down.

    Tickets $165, less refunds $0, plus $55 in the hat: you take $220.
    You pay $111 in wages.
    Femi is worn out, and will leave after one more night.

    """

  expect say(edit tour, "company") == """
    Actor  Comic  Serious  Wage  Roles
    Nadia  ***    *         $13      2  bows to any loud noise
    Ada    ***    *****     $22      2  pauses
    Basil  ****   *****     $29      1  once understudied a horse
    Femi   *****  ****      $27      3  LEAVES after night 2
    Dev    ***    ****      $20      2  knows everyone else's lines

    """
}

test "an actor may have several roles, typed in any case, and keeps them after the night" {
  var tour = summer(7, ["fire Ines"])
  _ = say(edit tour, "go 1")
  expect say(edit tour, "give b Otto Baron Skulk") == "Otto has been given Baron Skulk.\n"
  expect say(edit tour, "GIVE B otto THE KNIGHT") == "Otto has been given the Knight.\n"
  chart = say(edit tour, "cast b")
  expect chart == """
    Role         Style    Dress  Actor   1  2  3  4  5  6  7  8  9 10
    Crispin      comic       1m  Lola    #  .  .  #  #  .  .  .  #  #
    Mirabel      serious     4m  Jun     .  .  .  #  .  #  .  .  .  #
    Baron Skulk  serious     1m  Otto*   .  .  .  .  .  .  #  .  .  #
    Old Barnaby  serious     2m  Basil   .  .  #  .  .  .  #  .  #  .
    The Ghost    serious    12m  Basil   #  .  .  .  .  .  .  .  .  .
    The Maid     comic       1m  Priya   .  #  .  .  .  #  .  .  .  #
    The Postman  comic       2m  Lola    .  #  .  .  .  .  .  .  .  .
    The Knight   serious    15m  Otto*   .  .  #  .  #  .  .  .  .  .
    The Squire   comic       2m  Priya   .  .  #  .  #  .  .  .  .  .
    The Fool     comic       3m  Jun     .  .  .  .  .  .  .  #  .  .
    (minutes)                           11  4  7  9  7  4 11  3 10 10

    Every role is cast, with time to change.

    """

  expect evening_of(edit tour, "b") == """
      | The Courier   [*****]   WE SHALL TELL OUR GRANDCHILDREN
      |
      | The Bitter Chalice played to 45 people. Not a line was lost. The acting was
      | superb. Lola appeared as Crispin and the Postman.

    Tickets $135, less refunds $0, plus $67 in the hat: you take $202.
    You pay $97 in wages.
    Lola is worn out, and will leave after one more night.

    """

  expect say(edit tour, "cast b") == chart
}

test "giving a role again moves it, and taking the roles back opens it" {
  var tour = summer(14, ["fire Lola"])
  expect say(edit tour, "give a Basil Mirabel") == "Basil has been given Mirabel.\n"
  expect say(edit tour, "cast a") == """
    Role           Style    Dress  Actor    1  2  3  4  5  6  7  8  9 10 11
    Mirabel        comic       6m  Basil*   #  .  .  #  .  #  #  .  .  .  #
    Crispin        comic       4m  Femi     #  .  .  .  .  .  .  #  .  .  .
    Madame Thorn   comic       1m  Femi     .  #  .  #  .  .  .  .  .  .  #
    Dame Winifred  comic       2m  Ada      .  .  #  #  #  .  .  .  .  .  .
    The Twin       comic       6m  Dev      .  #  .  .  .  .  .  #  .  .  #
    The Soldier    serious     7m  Ada      .  .  .  .  .  .  #  .  #  .  #
    The Widow      serious     5m  Nadia    .  .  #  .  .  .  .  .  #  .  .
    The Knight     serious    15m  Dev      .  .  .  .  #  #  .  .  .  .  .
    The Squire     comic       2m  Nadia    .  .  .  .  #  #  .  .  .  .  .
    The Moon       serious     6m  Femi     .  .  .  .  .  .  .  .  .  #  .
    (minutes)                               8 10  8  7  6  7  6  7  4  3  7

    Every role is cast, with time to change.

    """

  expect say(edit tour, "give a Femi Mirabel") == "Femi has been given Mirabel.\n"
  expect say(edit tour, "cast a") == """
    Role           Style    Dress  Actor   1  2  3  4  5  6  7  8  9 10 11
    Mirabel        comic       6m  Femi*   #  .  .  #  .  #  #  .  .  .  #
    Crispin        comic       4m  Nadia   #  .  .  .  .  .  .  #  .  .  .
    Madame Thorn   comic       1m  Nadia   .  #  .  #  .  .  .  .  .  .  #
    Dame Winifred  comic       2m  Ada     .  .  #  #  #  .  .  .  .  .  .
    The Twin       comic       6m  Basil   .  #  .  .  .  .  .  #  .  .  #
    The Soldier    serious     7m  Ada     .  .  .  .  .  .  #  .  #  .  #
    The Widow      serious     5m  Dev     .  .  #  .  .  .  .  .  #  .  .
    The Knight     serious    15m  Basil   .  .  .  .  #  #  .  .  .  .  .
    The Squire     comic       2m  Dev     .  .  .  .  #  #  .  .  .  .  .
    The Moon       serious     6m  Nadia   .  .  .  .  .  .  .  .  .  #  .
    (minutes)                              8 10  8  7  6  7  6  7  4  3  7

    Every role is cast, with time to change.

    """

  expect say(edit tour, "give a") == "Every role is open again.\n"
  expect say(edit tour, "cast a") == """
    Role           Style    Dress  Actor   1  2  3  4  5  6  7  8  9 10 11
    Mirabel        comic       6m  Nadia   #  .  .  #  .  #  #  .  .  .  #
    Crispin        comic       4m  Femi    #  .  .  .  .  .  .  #  .  .  .
    Madame Thorn   comic       1m  Femi    .  #  .  #  .  .  .  .  .  .  #
    Dame Winifred  comic       2m  Ada     .  .  #  #  #  .  .  .  .  .  .
    The Twin       comic       6m  Basil   .  #  .  .  .  .  .  #  .  .  #
    The Soldier    serious     7m  Ada     .  .  .  .  .  .  #  .  #  .  #
    The Widow      serious     5m  Dev     .  .  #  .  .  .  .  .  #  .  .
    The Knight     serious    15m  Basil   .  .  .  .  #  #  .  .  .  .  .
    The Squire     comic       2m  Dev     .  .  .  .  #  #  .  .  .  .  .
    The Moon       serious     6m  Femi    .  .  .  .  .  .  .  .  .  #  .
    (minutes)                              8 10  8  7  6  7  6  7  4  3  7

    Every role is cast, with time to change.

    """

  expect say(edit tour, "give a") == "Every role is open again.\n"
}

test "the Narrator can be given before anything is narrated" {
  var tour = summer(7, ["fire Ines"])
  expect say(edit tour, "give b Lola the Narrator") == "Lola has been given the Narrator.\n"
  expect say(edit tour, "cast b") == open_casting
  expect say(edit tour, "narrate b 2") == """
    The Bitter Chalice has 10 of its 10 scenes (1 narrated), and runs 93 minutes.
    It needs 5 actors, and you have 5.

    """

  expect say(edit tour, "cast b") == """
    Role          Style    Dress  Actor   1  2  3  4  5  6  7  8  9 10
    Crispin       comic       1m  Lola    #  .  .  #  #  .  .  .  #  #
    Mirabel       serious     4m  Jun     .  .  .  #  .  #  .  .  .  #
    Baron Skulk   serious     1m  Basil   .  .  .  .  .  .  #  .  .  #
    Old Barnaby   serious     2m  Otto    .  .  #  .  .  .  #  .  #  .
    The Ghost     serious    12m  Jun     #  .  .  .  .  .  .  .  .  .
    The Maid      comic       1m  Otto    .  .  .  .  .  #  .  .  .  #
    The Knight    serious    15m  Basil   .  .  #  .  #  .  .  .  .  .
    The Squire    comic       2m  Priya   .  .  #  .  #  .  .  .  .  .
    The Fool      comic       3m  Priya   .  .  .  .  .  .  .  #  .  .
    The Narrator  serious     2m  Lola*   .  #  .  .  .  .  .  .  .  .
    (minutes)                            11  3  7  9  7  4 11  3 10 10

    Every role is cast, with time to change.

    """
}

test "a given role outlasts being cut and restored" {
  var tour = summer(7, ["fire Ines"])
  expect say(edit tour, "give b Otto the Fool") == "Otto has been given the Fool.\n"
  expect say(edit tour, "cut b 8") == """
    The Bitter Chalice has 9 of its 10 scenes, and runs 89 minutes. It needs 5
    actors, and you have 5.

    """

  expect say(edit tour, "cast b") == """
    Role         Style    Dress  Actor   1  2  3  4  5  6  7  9 10
    Crispin      comic       1m  Lola    #  .  .  #  #  .  .  #  #
    Mirabel      serious     4m  Jun     .  .  .  #  .  #  .  .  #
    Baron Skulk  serious     1m  Basil   .  .  .  .  .  .  #  .  #
    Old Barnaby  serious     2m  Otto    .  .  #  .  .  .  #  #  .
    The Ghost    serious    12m  Jun     #  .  .  .  .  .  .  .  .
    The Maid     comic       1m  Otto    .  #  .  .  .  #  .  .  #
    The Postman  comic       2m  Lola    .  #  .  .  .  .  .  .  .
    The Knight   serious    15m  Basil   .  .  #  .  #  .  .  .  .
    The Squire   comic       2m  Priya   .  .  #  .  #  .  .  .  .
    (minutes)                           11  4  7  9  7  4 11 10 10

    Every role is cast, with time to change.

    """

  expect say(edit tour, "restore b") == """
    The Bitter Chalice has 10 of its 10 scenes, and runs 94 minutes. It needs 5
    actors, and you have 5.

    """

  expect say(edit tour, "cast b") == """
    Role         Style    Dress  Actor   1  2  3  4  5  6  7  8  9 10
    Crispin      comic       1m  Lola    #  .  .  #  #  .  .  .  #  #
    Mirabel      serious     4m  Otto    .  .  .  #  .  #  .  .  .  #
    Baron Skulk  serious     1m  Jun     .  .  .  .  .  .  #  .  .  #
    Old Barnaby  serious     2m  Basil   .  .  #  .  .  .  #  .  #  .
    The Ghost    serious    12m  Basil   #  .  .  .  .  .  .  .  .  .
    The Maid     comic       1m  Priya   .  #  .  .  .  #  .  .  .  #
    The Postman  comic       2m  Lola    .  #  .  .  .  .  .  .  .  .
    The Knight   serious    15m  Jun     .  .  #  .  #  .  .  .  .  .
    The Squire   comic       2m  Priya   .  .  #  .  #  .  .  .  .  .
    The Fool     comic       3m  Otto*   .  .  .  .  .  .  .  #  .  .
    (minutes)                           11  4  7  9  7  4 11  3 10 10

    Every role is cast, with time to change.

    """
}

test "the roles of an actor who has left are cast as if they'd never been given" {
  var tour = summer(7, ["give b Ines Crispin", "give b Ines the Fool", "fire Ines", "go 1"])
  expect say(edit tour, "cast b") == open_casting
  var plain = summer(7, ["fire Ines", "go 1"])
  expect say(edit tour, "perform b") == say(edit plain, "perform b")
}

test "a gift doesn't show in the chart of a play that can't be cast" {
  var tour = summer(12)
  before = say(edit tour, "cast a")
  expect before.contains("6 actors can't cover")
  expect say(edit tour, "give a Otto the Dragon") == "Otto has been given the Dragon.\n"
  expect say(edit tour, "cast a") == before
}

test "giving and taking back leave the other plays alone" {
  var tour = summer(7, ["fire Ines"])
  expect say(edit tour, "give c Jun the Knight") == "Jun has been given the Knight.\n"
  expect say(edit tour, "cast b") == open_casting
  expect say(edit tour, "give b") == "Every role is open again.\n"
  expect say(edit tour, "cast c") == """
    Role           Style    Dress  Actor   1  2  3  4  5  6  7  8  9 10
    Tobias         comic       6m  Priya   #  .  .  #  .  #  .  .  .  #
    Rosalba        comic       4m  Lola    .  .  #  #  .  .  .  .  #  #
    Lady Vex       comic       2m  Jun     .  #  .  .  .  .  .  #  .  #
    Dame Winifred  comic       1m  Otto    .  #  .  .  #  .  .  #  #  .
    The Lawyer     comic       4m  Otto    #  .  .  .  .  .  .  .  .  .
    The Inventor   comic       1m  Priya   .  #  .  .  .  .  .  .  .  .
    The Automaton  serious    12m  Basil   .  #  #  .  .  .  .  .  .  #
    The Knight     serious    15m  Jun*    .  .  .  .  #  #  .  .  .  .
    The Squire     comic       2m  Lola    .  .  .  .  #  #  .  .  .  .
    The Sexton     serious     2m  Basil   .  .  .  .  .  .  #  .  .  .
    (minutes)                             11  5  6  6  7  6  6  6  6  6

    Every role is cast, with time to change.

    """
}

test "give is refused for a wrong play first, then a wrong name, and then a wrong role" {
  var tour = summer(7, ["fire Ines"])
  expect say(edit tour, "give") == "Type it like this: give a Ada Jasper\n"
  expect say(edit tour, "give b Otto") == "Type it like this: give a Ada Jasper\n"
  expect say(edit tour, "give z Nobody Hamlet") == "The plays in the trunk are A to C.\n"
  expect say(edit tour, "give z") == "The plays in the trunk are A to C.\n"
  expect say(edit tour, "give b Nobody Hamlet") == "Nobody of that name is on the bus.\n"
  expect say(edit tour, "give b Ines Crispin") == "Nobody of that name is on the bus.\n"
  expect say(edit tour, "give b Otto Hamlet")
    == "The play has no such role, so nothing was changed.\n"
  expect say(edit tour, "give b Otto Skulk")
    == "The play has no such role, so nothing was changed.\n"
  expect say(edit tour, "give b Otto Tobias")
    == "The play has no such role, so nothing was changed.\n"
  expect say(edit tour, "cast b") == open_casting
}

test "the help explains giving roles, and fits the screen" {
  var tour = Tour(plain_season(2, 10))
  help = say(edit tour, "help")
  expect help.contains("  give a Ada Jasper  give an actor a role")
    and help.contains("give a alone")
  expect help.lines().all(row => row.size < 80)
}
