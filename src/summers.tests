// Real summers, reply by reply: the company's comings and goings, and each way that a tour ends.
import ./playing { say, summer }

test "a whole summer ends at the Harvest Festival, with each night in the scrapbook" {
  var tour = summer(100, [
    "give b jun the bear",
    "go 3",
    "restore c",
    "narrate c 4",
    "perform c",
    "go 2",
    "GIVE B JUN THE NARRATOR",
    "GIVE B JUN BARON SKULK",
    "narrate b 3",
    "GIVE B KIT THE PORTER",
    "give b ada the narrator",
    "restore b",
    "narrate b 8",
    "perform b",
    "go 2",
    "give d cleo mirabel",
    "restore d",
    "restore a 8 9",
    "give b Jun The Maid",
    "restore b",
    "narrate d 9",
    "narrate d 1",
    "perform d",
    "go 1",
    "cut a 10",
    "give c Basil The Nurse",
    "give c Basil Lady Vex",
    "cut c 12",
    "perform c",
    "go 2",
    "narrate a 5",
    "narrate a 7",
    "narrate a 1",
    "cut a 1 11",
    "perform a",
    "give a ada the narrator",
    "go 1",
    "skip",
    "go 2",
    "give f basil count mordant",
    "give f Greta Aunt Agatha",
    "give e greta jasper",
    "narrate e 6",
    "narrate e 2",
    "narrate e 2",
    "cut e 3 4 9 11",
    "perform e",
    "go 1",
    "hire",
    "restore f",
    "narrate f 10",
    "narrate f 7",
    "cut f 11",
    "perform f",
    "go 3",
    "restore d",
    "cut d 4 7 10 11",
    "perform d",
    "give f lola the postman",
    "go 1",
    "GIVE A BASIL ISOLDE",
    "give a Basil Odile",
    "give g basil the witch",
    "give g Lola Mirabel",
    "narrate g 8",
    "cut g 2 4 5 6 7 10 12",
  ])

  expect say(edit tour, "perform g") == """
      | The Bugle   [*....]   AN APOLOGY IS OWED
      |
      | Mirabel, or the Slipper played to 102 people. What we saw was less a play
      | than a sample. Scene 8 was only narrated. The acting was willing, if
      | miscast. Basil appeared as Sir Malvo, the Oracle and the Narrator, and
      | should lie down. It didn't so much end as stop. It was over in 42 minutes,
      | and we had paid for an hour.
      | Plot hole: In scene 8, it seems that the Mayor is cursed. Since when?

    Tickets $306, less refunds $147, plus $0 in the hat: you take $159.
    You pay $33 in wages.

    == The end of the tour ========================================================
     1  Market Marrow         The Bitter Compass       ****  $504
     2  Nether Bother         Much Ado in Seville      ****  $236
     3  Upper Snoring         The Case of the Slipper  ***   $462
     4  Upper Gander          The Bitter Compass       ***   $329
     5  Great Bother          The Lost Slipper         *     $300
     6  Much Mumble           (dark)
     7  Upper Wallow          Jasper of Tintagel       *     $189
     8  Little Bother         Married by Friday        **    $126
     9  Chipping Gander       The Case of the Slipper  **    $141
    10  The Harvest Festival  Mirabel, or the Slipper  *     $159

    With $1,227 and fame -24, you score 747.
    The festival lights go out, and the bus turns for home.
    You'll be remembered as a Public Nuisance.

    """
}

test "an actor who is hired joins the company, once, and can be given a role" {
  var tour = summer(32, [
    "GIVE A HUGO ODILE",
    "go 1",
    "restore c",
    "narrate c 9",
    "perform c",
    "go 1",
    "give b Edith The Maid",
    "GIVE C INES THE SEXTON",
    "give c hugo duke osric",
    "restore c",
    "narrate c 7",
    "perform c",
    "give a Hugo The Bishop",
    "go 3",
    "GIVE C HUGO DUKE OSRIC",
    "give c",
    "cut c 8",
    "narrate d 10",
    "narrate d 4",
    "narrate d 4",
    "cut d 9",
    "perform d",
  ])

  expect say(edit tour, "go 2") == """
    == Night 4 of 10: Long Wallow =================================================
    $476 in the box, fame 12, 4 actors on $74 a night.
    The hall seats 110, the town likes comedy, and its critic is fair.
    Nadia (comic 1, serious 5) would join for $76, and then $19 a night. (hire)

       Play                 Genre      Min  Needs  Holes  Shown  Crowd
    A  Married by Friday    comedy      88  (!) 5      0      0     90
    B  Midnight in Illyria  mystery     98  (!) 6      0      0     68
    C  Beyond Seville       adventure   73  (!) 5      0      2     35
    D  Odile's Revenge      tragedy     81  (!) 5      0      1     51

    What's on tonight? (read a, cast a, cut a 3, hint a, perform a)

    """

  expect say(edit tour, "hire") == """
    Nadia, who does all accents as Welsh, climbs aboard.

    == Night 4 of 10: Long Wallow =================================================
    $400 in the box, fame 12, 5 actors on $93 a night.
    The hall seats 110, the town likes comedy, and its critic is fair.

       Play                 Genre      Min  Needs  Holes  Shown  Crowd
    A  Married by Friday    comedy      88      5      0      0     90
    B  Midnight in Illyria  mystery     98  (!) 6      0      0     68
    C  Beyond Seville       adventure   73      5      0      2     35
    D  Odile's Revenge      tragedy     81      5      0      1     51

    What's on tonight? (read a, cast a, cut a 3, hint a, perform a)

    """

  expect say(edit tour, "hire") == "Nobody here is looking for work.\n"
  expect say(edit tour, "company") == """
    Actor  Comic  Serious  Wage  Roles
    Femi   ***    *         $11      6  can cry from either eye
    Jun    ***    ***       $17      6  has never read to the end of a play
    Ines   **     *****     $23      5  is audible in the next county
    Ada    ***    ****      $23      5  once understudied a horse
    Nadia  *      *****     $19      0  does all accents as Welsh

    """

  expect say(edit tour, "give a Nadia the Narrator") == "Nadia has been given the Narrator.\n"
}

test "moves out of turn are refused, and the tour ends when the last actor walks out" {
  var tour = summer(12)
  for move in ["perform a", "skip", "hire"] {
    expect say(edit tour, move) == "You're between towns. Choose one first, as in: go 1\n"
  }

  expect say(edit tour, "go 4") == "No such town is on offer. Type look to see the choice.\n"
  for name in ["Otto", "Dev", "Milo", "Edith", "Lola"] {
    expect say(edit tour, "fire {name}").starts_with("{name} makes a long and moving exit.\n\n== ")
  }

  expect say(edit tour, "fire Ines") == "You can't fire your last actor.\n"
  _ = say(edit tour, "go 3")
  expect say(edit tour, "go 1") == "The night isn't over yet. Either perform a play, or skip.\n"
  expect say(edit tour, "hire") == "Nobody here is looking for work.\n"
  expect say(edit tour, "skip") == """
    The theater stays dark.
    You pay $23 in wages.

    == Night 2 of 10: on the road =================================================
    $48 in the box, fame 0, 1 actor on $23 a night.

       Town             Fuel  Seats  Likes   Critic
    1  Long Marrow       $35    150  comedy  savage
    2  Great Dithering   $55    170  comedy  fair
    3  Much Bother       $40     80  comedy  kindly

       Play                 Genre      Min  Needs  Holes  Shown
    A  The Dragon's Locket  adventure   98  (!) 7      0      0
    B  The Sinister Hand    mystery    107  (!) 5      0      0
    C  Much Ado in Antwerp  comedy     103  (!) 6      0      0

    Where to? (go 1, read a, company, help)

    """

  _ = say(edit tour, "go 1")
  expect say(edit tour, "skip") == """
    The theater stays dark.
    You pay $0 in wages.
    Ines can't be paid, and walks out.

    == The end of the tour ========================================================
    1  Chipping Dithering  (dark)
    2  Long Marrow         (dark)

    With $13 and fame 0, you score 13.
    The last actor has gone. You sit among the wigs and think about accountancy.

    """
}

test "a dark first night can leave the bus stranded" {
  var tour = summer(12, ["go 1"])
  expect say(edit tour, "skip") == """
    The theater stays dark.
    You pay $39 in wages.
    Milo can't be paid, and walks out.
    Edith can't be paid, and walks out.
    Lola can't be paid, and walks out.
    Ines can't be paid, and walks out.

    == The end of the tour ========================================================
    1  Much Snoring  (dark)

    With $17 and fame 0, you score 17.
    There's no money for fuel. The bus is still there, and hens live in it.

    """
}
