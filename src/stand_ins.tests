// Which replies name the stand-ins, when the roles that the player gave don't all fit together.
import random
import ./chance
import ./playing { evening_of, say, stand_ins_in_cast, summer }
import ./prose { letter }
import ./tour { Tour }

test "an actor who is given two people who meet plays one, and the show goes on and says so" {
  var tour = summer(7, ["fire Ines", "go 1", "give b Otto the Knight"])
  notice = """
    The roles that you gave don't all fit together, so Priya plays the Squire
    instead of Otto.

    """

  expect say(edit tour, "give b Otto the Squire") == "Otto has been given the Squire.\n{notice}"
  chart = say(edit tour, "cast b")
  expect chart.count("*") == 1 and chart.contains("The Knight   serious    15m  Otto*")
  expect chart.ends_with("with time to change.\n{notice}")
  expect say(edit tour, "hint b") == "It can be cast as it stands.\n{notice}"
  expect say(edit tour, "perform b").starts_with("{notice}\n  | The Courier")
}

test "a role that a cut has made too quick a change goes back to its actor with the scene" {
  var tour = summer(7, ["give b Otto the Ghost", "give b Otto the Maid", "give b Otto the Fool"])
  before = say(edit tour, "cast b")
  expect before.count("Otto*") == 3 and not before.contains("instead")

  _ = say(edit tour, "cut b 7")
  rushed = say(edit tour, "cast b")
  expect rushed.count("Otto*") == 2 and rushed.count("instead") == 1
  _ = say(edit tour, "restore b")
  expect say(edit tour, "cast b") == before
}

test "a gift that won't be honored says so, as does the hint, but a refusal doesn't" {
  var tour = summer(12, ["go 1"])
  expect say(edit tour, "give b Otto Isolde") == "Otto has been given Isolde.\n"
  expect say(edit tour, "give b Otto Lady Vex") == """
    Otto has been given Lady Vex.
    The roles that you gave don't all fit together, so Lola plays Isolde instead of
    Otto.

    """

  expect say(edit tour, "hint b") == """
    It can be cast as it stands.
    The roles that you gave don't all fit together, so Lola plays Isolde instead of
    Otto.

    """

  expect say(edit tour, "hint c") == "It can be cast as it stands.\n"
  expect say(edit tour, "give b Otto Hamlet")
    == "The play has no such role, so nothing was changed.\n"
  expect say(edit tour, "give b Dev Lady Vex") == "Dev has been given Lady Vex.\n"
}

test "a cut that hands a given role to a stand-in says so, and one that doesn't says nothing" {
  var tour = summer(12)
  expect say(edit tour, "give a Otto the Dragon") == "Otto has been given the Dragon.\n"
  expect say(edit tour, "give a Otto the Squire") == "Otto has been given the Squire.\n"
  expect say(edit tour, "hint a") == """
    The stage manager, who has a stopwatch but has never followed the plot,
    suggests:
    cut a 5

    """

  expect say(edit tour, "cut a 5") == """
    The Dragon's Locket has 10 of its 11 scenes, and runs 93 minutes. It needs 6
    actors, and you have 6.
      Plot hole: Without 5, nobody knows in 10 that an heir is missing.
    The roles that you gave don't all fit together, so Milo plays the Dragon
    instead of Otto.

    """

  expect say(edit tour, "restore a") == """
    The Dragon's Locket has 11 of its 11 scenes, and runs 98 minutes. It needs 7
    actors, and you have 6.

    """

  expect say(edit tour, "cut a 1") == """
    The Dragon's Locket has 10 of its 11 scenes, and runs 86 minutes. It needs 6
    actors, and you have 6.
      Plot hole: Without 1, nobody knows in 4 that the dragon is blamed.
      Plot hole: Without 1, nobody knows in 9 that the dragon is blamed.

    """
}

test "restoring and narrating name the stand-ins, reading doesn't, and the show still does" {
  var tour = summer(12, ["fire Ines", "cut b 3"])
  expect say(edit tour, "give b Lola the Soldier") == "Lola has been given the Soldier.\n"
  expect say(edit tour, "give b Lola the Nurse") == "Lola has been given the Nurse.\n"
  expect say(edit tour, "restore b") == """
    The Sinister Hand has 12 of its 12 scenes, and runs 107 minutes. It needs 5
    actors, and you have 5.
    The roles that you gave don't all fit together, so Milo plays the Soldier
    instead of Lola.

    """

  expect say(edit tour, "read b").ends_with("It needs 5\nactors, and you have 5.\n")
  expect say(edit tour, "give b") == "Every role is open again.\n"
  expect say(edit tour, "give b Otto the Narrator") == "Otto has been given the Narrator.\n"
  expect say(edit tour, "give b Otto Isolde") == "Otto has been given Isolde.\n"
  expect say(edit tour, "narrate b 2") == """
    The Sinister Hand has 12 of its 12 scenes (1 narrated), and runs 104 minutes.
    It needs 5 actors, and you have 5.
    The roles that you gave don't all fit together, so Lola plays Isolde instead of
    Otto.

    """

  expect say(edit tour, "narrate b 3")
    == "Two narrated scenes can't follow each other, so nothing was changed.\n"
  _ = say(edit tour, "go 2")
  expect evening_of(edit tour, "b") == """
    The roles that you gave don't all fit together, so Lola plays Isolde instead of
    Otto.

      | The Courier   [****.]   A SMALL COMPANY, A LARGE EVENING
      |
      | The Sinister Hand played to 65 people. We missed a scene or two. Scene 2
      | was only narrated. The acting was superb. Milo appeared as Mirabel, Lady
      | Vex and the Soldier, and should lie down.

    Tickets $195, less refunds $0, plus $65 in the hat: you take $260.
    You pay $105 in wages.
    Milo is worn out, and will leave after one more night.

    """
}

test "every stand-in is named each time, until the actor who was given the roles has left" {
  var tour = summer(33, ["fire Kit"])
  expect say(edit tour, "give a Lola Odile") == "Lola has been given Odile.\n"
  expect say(edit tour, "give a Lola the Beggar") == """
    Lola has been given the Beggar.
    The roles that you gave don't all fit together, so Cleo plays the Beggar
    instead of Lola.

    """

  notice = """
    The roles that you gave don't all fit together, so Priya plays Florian instead
    of Lola and Cleo plays the Beggar instead of Lola.

    """

  expect say(edit tour, "give a Lola Florian") == "Lola has been given Florian.\n{notice}"
  expect say(edit tour, "cast a").ends_with("with time to change.\n{notice}")
  expect not say(edit tour, "fire Lola").contains("instead")
  expect say(edit tour, "hint a") == "It can be cast as it stands.\n"
}

// Returns a line about this play or the company, which may well be refused. Roles go to just two
// actors, so that they often clash.
fn draw_line(tour: Tour, script_at: Int, edit rng: random.Rng) -> Text {
  name = letter(script_at)
  actor = chance.pick(edit rng, tour.actors().first_items(2)).name
  role = chance.pick(edit rng, tour.trunk[script_at].play.roles).name
  scene = rng.between(1, 13)
  if rng.chance(0.05) {
    return if rng.chance(0.5) { "fire {actor}" } else { "give {name}" }
  }

  if rng.chance(0.3) {
    return "give {name} {actor} {if rng.chance(0.9) { role } else { "Yorick" }}"
  }

  chance.pick<Text>(edit rng, [
    "cut {name} {scene}",
    "narrate {name} {scene}",
    "restore {name} {scene}",
    "restore {name}",
    "hint {name}",
    "read {name}",
    chance.pick(edit rng, ["look", "plays", "company"]),
  ])
}

test "give, cut, narrate, restore and hint end with cast's stand-ins, unless they're refused" {
  set_time_limit(120s)
  telling: List<Text> = ["give", "cut", "narrate", "restore", "hint"]
  var told = Map<Text, Int>(), untold = 0
  for seed in 0..30 {
    // The same lines are typed in a second tour, which never keeps a gift and so has no stand-ins.
    var rng = random.new(seed), tour = summer(seed), plain = summer(seed)
    for _ in 0..80 {
      script_at = rng.below(2)
      line = draw_line(tour, script_at, edit rng)
      bare = say(edit plain, line)
      _ = say(edit plain, "give {letter(script_at)}")
      expect not bare.contains("don't all fit")

      reply = say(edit tour, line)
      notice = stand_ins_in_cast(edit tour, script_at)
      verb = line.cut(' ').0
      if telling.has(verb) and not bare.contains("nothing was changed") {
        expect reply == "{bare}{notice}"
        if not notice.is_empty() { told.increment(verb) }
      } else {
        expect reply == bare
        if not notice.is_empty() { untold += 1 }
      }
    }
  }

  expect telling.all(verb => (told.get(verb) else 0) >= 20) and untold >= 50
}
