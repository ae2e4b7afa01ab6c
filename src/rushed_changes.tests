// The table of rushed changes, as `cast` and a refused `perform` print it in real summers.
import ./playing { say, summer }
import ./tour { Tour }

// Returns what `cast` prints under its chart.
fn verdict(edit tour: Tour, play: Str) -> Text {
  say(edit tour, "cast {play}").cut_text("\n\n").1 else panic("there's only a chart")
}

test "a rushed change starts from the role's last scene, in the cast list and in a refused show" {
  reasons = """
    6 actors can't cover Jasper, Mirabel, Sir Malvo, Aunt Agatha, the Dragon, the
    Knight and the Nurse. Too many of them share scenes, or leave no time to
    change:
      Scenes    Change                     Costume           Takes  Has
      4 to 5    Jasper to the Nurse        a starched cap       4m   2m
      4 to 5    Aunt Agatha to the Nurse   a starched cap       4m   2m
      5 to 6    Mirabel to the Dragon      wings and a tail    15m   2m
      4 to 6    Aunt Agatha to the Dragon  wings and a tail    15m   7m
      5 to 6    the Nurse to Jasper        doublet and hose     6m   2m
      5 to 6    the Nurse to the Dragon    wings and a tail    15m   2m
      5 to 7    Mirabel to the Knight      plate armor         15m  12m
      5 to 7    the Nurse to the Knight    plate armor         15m  12m
      9 to 10   Sir Malvo to the Nurse     a starched cap       4m   2m
      10 to 11  the Nurse to Sir Malvo     forty buttons       10m   2m

    """

  var tour = summer(12)
  expect verdict(edit tour, "a") == reasons
  _ = say(edit tour, "go 1")
  expect say(edit tour, "perform a")
    == "The curtain stays down.\n{reasons}Cut some scenes, or try: hint a\n"
}

test "a change that's thirteen minutes short isn't said to be one minute short" {
  var tour = summer(167)
  expect verdict(edit tour, "b") == """
    6 actors can't cover Tobias, Odile, Count Mordant, Aunt Agatha, the Dragon, the
    Knight and the Squire. Too many of them share scenes, or leave no time to
    change:
      Scenes   Change                       Costume           Takes  Has
      1 to 2   Count Mordant to the Knight  plate armor         15m   2m
      6 to 7   Odile to the Dragon          wings and a tail    15m   2m
      4 to 7   Aunt Agatha to the Dragon    wings and a tail    15m  14m
      6 to 8   Odile to the Knight          plate armor         15m  13m
      7 to 8   the Dragon to the Knight     plate armor         15m   2m
      8 to 9   the Knight to Odile          a powdered wig       4m   2m
      8 to 9   the Knight to Count Mordant  forty buttons       10m   2m
      8 to 9   the Squire to Odile          a powdered wig       4m   2m
      8 to 9   the Squire to Count Mordant  forty buttons       10m   2m
      8 to 10  the Knight to the Dragon     wings and a tail    15m  12m
      8 to 10  the Squire to the Dragon     wings and a tail    15m  12m

    """
}

test "a change that's rushed more than once is listed the first time" {
  var tour = summer(59)
  expect verdict(edit tour, "b") == """
    6 actors can't cover Rosalba, Madame Thorn, Dame Winifred, the Dragon, the
    Automaton, the Witch and the Mayor. Too many of them share scenes, or leave no
    time to change:
      Scenes    Change                       Costume            Takes  Has
      2 to 3    Rosalba to the Dragon        wings and a tail     15m   2m
      2 to 3    Dame Winifred to the Dragon  wings and a tail     15m   2m
      5 to 6    Madame Thorn to the Mayor    a chain of office     3m   2m
      5 to 6    Dame Winifred to the Witch   a nose and warts      9m   2m
      5 to 6    the Automaton to the Mayor   a chain of office     3m   2m
      6 to 7    the Mayor to Madame Thorn    forty buttons        10m   2m
      8 to 9    Rosalba to the Witch         a nose and warts      9m   2m
      9 to 10   the Witch to Dame Winifred   doublet and hose      6m   2m
      10 to 11  the Mayor to the Dragon      wings and a tail     15m   2m
      10 to 11  the Mayor to the Automaton   tin and rivets       12m   2m

    """
}

test "the Narrator's change starts from the last scene that they told" {
  var tour = summer(52, ["fire Dev", "cut a 9", "narrate a 6 8"])
  expect verdict(edit tour, "a") == """
    5 actors can't cover Sir Malvo, Aunt Agatha, the Dragon, the Knight, the
    Automaton and the Narrator. Too many of them share scenes, or leave no time to
    change:
      Scenes   Change                         Costume           Takes  Has
      6 to 7   the Narrator to Sir Malvo      a powdered wig       4m   2m
      6 to 7   the Narrator to Aunt Agatha    doublet and hose     6m   2m
      6 to 7   the Narrator to the Automaton  tin and rivets      12m   2m
      7 to 10  Aunt Agatha to the Dragon      wings and a tail    15m   7m
      8 to 10  the Narrator to the Dragon     wings and a tail    15m   2m
      8 to 10  the Narrator to the Knight     plate armor         15m   2m

    """
}
