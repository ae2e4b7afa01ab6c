// A player decides by what's printed, so these tests hold whole screens.
import ./production { Actor }
import ./samples { plain_season, whodunit }
import ./season { Member }

// Play A can't be cast, B has two holes, and the first town has an actor for hire.
fn troubled_tour() -> Tour {
  var plain = plain_season(2, 10, nights: 2)
  plain.plays[1] = whodunit()
  zed = Member { actor: Actor { name: "Zed", comic: 1, serious: 5 }, quirk: "mumbles", wage: 9 }
  plain.roads[0][0].recruit = Recruit { member: zed, fee: 36 }
  plain.roads[0][1] = Town {
    name: "Far Off",
    fuel: 500,
    seats: 90,
    taste: :comedy,
    critic: :savage,
  }

  var tour = Tour(plain)
  tour.set_staging(0, [1], :cut)
  tour.set_staging(1, [0], :cut)
  tour
}

test "the road shows each town's terms, and marks just the plays that can't be cast" {
  expect look(troubled_tour()) == """
    == Night 1 of 10: on the road =================================================
    $120 in the box, fame 0, 2 actors on $20 a night.

       Town         Fuel  Seats  Likes    Critic
    1  Much Mumble   $20    200  tragedy  fair
    2  Far Off      $500     90  comedy   savage
    In Much Mumble, Zed (comic 1, serious 5) would join for $36, and then $9 a
    night.

       Play          Genre    Min  Needs  Holes  Shown
    A  The Haunting  tragedy   24  (!) 3      0      0
    B  Whodunit      mystery   86      1      2      0
    C  The Haunting  tragedy   32      2      0      0

    Where to? (go 1, read a, company, help)

    """
}

test "a town forecasts each play's crowd" {
  var tour = troubled_tour()
  tour.go(0)
  expect look(tour) == """
    == Night 1 of 10: Much Mumble =================================================
    $100 in the box, fame 0, 2 actors on $20 a night.
    The hall seats 200, the town likes tragedy, and its critic is fair.
    Zed (comic 1, serious 5) would join for $36, and then $9 a night. (hire)

       Play          Genre    Min  Needs  Holes  Shown  Crowd
    A  The Haunting  tragedy   24  (!) 3      0      0    140
    B  Whodunit      mystery   86      1      2      0    100
    C  The Haunting  tragedy   32      2      0      0    140

    What's on tonight? (read a, cast a, cut a 3, hint a, perform a)

    """
}

test "the player is told who is leaving, and the scrapbook has each night and the score" {
  var tour = troubled_tour()
  tour.go(0)
  _ = tour.hire()
  first = tour.perform(1)
  expect evening(tour, first)
    .contains("You pay $29 in wages.\nZed is worn out, and will leave after one more night.\n")
  expect company(tour) == """
    Actor    Comic  Serious  Wage  Roles
    Actor 1  ***    ***       $10      0  pauses
    Actor 2  ***    ***       $10      0  pauses
    Zed      *      *****      $9      1  LEAVES after night 2

    """

  tour.go(0)
  last = tour.skip()
  expect evening(tour, last) == """
    The theater stays dark.
    You pay $29 in wages.
    Zed hands back the wigs, and catches the train home.

    == The end of the tour ========================================================
    1  Much Mumble  Whodunit  ***  $266
    2  Much Mumble  (dark)

    With $252 and fame 0, you score 252.
    The festival lights go out, and the bus turns for home.
    You'll be remembered as a Public Nuisance.

    """
}

test "on an actor's last night, the company list says that this is the night" {
  var tour = Tour(plain_season(3, 10))
  tour.go(0)
  _ = tour.perform(0)
  tour.go(0)
  expect look(tour).starts_with("== Night 2 of 10")
  expect company(tour).contains("LEAVES after night 2\n")
}

// Each name that the company list marks as leaving, with the night that it gives.
fn marked_to_leave(tour: Tour) -> List<(Text, Int?)> {
  company(tour).lines().filter(row => row.contains("LEAVES")).map(row => {
    (Text(row.cut_text("  ").0), row.cut_text("after night ").1?.to_int())
  })
}

test "all summer, on the road and in town, the list says who will go and after which night" {
  var tour = Tour(plain_season(each(2..=9), 1))
  for night in 1..=10 {
    on_the_road = marked_to_leave(tour)
    tour.go(0)
    in_town = marked_to_leave(tour)
    before = tour.actors()
    _ = tour.perform(tour.trunk.size - 1)
    gone = before.filter(actor => not tour.actors().has(actor))
    expect in_town == gone.map(actor => (actor.name, some(Int(night)))) and on_the_road == in_town
  }
}

test "a tour that ends early says why" {
  (wage, story) = each((41, "no money for fuel"), (101, "The last actor has gone"))
  var tour = Tour(plain_season(2, wage))
  tour.go(0)
  _ = tour.skip()
  expect look(tour).contains(story)
}

test "the help lists every command, and then the rules" {
  expect help() == """
      look               see where you are, and what you can do
      go 2               drive to a town
      company            see who is on the bus
      hire               take on the actor who is waiting in this town
      fire Ada           put an actor off the bus
      plays              list the plays in the trunk
      read a             see a play's scenes, and which rely on which
      cast a             see who would play whom, or why it can't be done
      give a Ada Jasper  give an actor a role (give a alone takes them all back)
      cut a 3 7          cut scenes, until you restore them
      narrate a 3        have the Narrator tell scenes, even ones that were cut
      restore a 3        have scenes acted again, or all of them if you name none
      hint a             ask the stage manager which scenes to cut
      perform a          raise the curtain
      skip               leave the theater dark tonight (wages are still due)
      help               see this again
      quit               abandon the tour

    An actor can play several roles, if they never meet and there's time to dress
    for each. The time is the scenes in between, and 2 minutes for every blackout.
    So a cut can remove a role, but it can also take away somebody's time to
    change.

    The game chooses the casting, around any roles that you give. Type a role in
    full, as the cast chart names it, and a * there marks its actor. It's free, and
    lasts until you give the role again, take the play's roles back or lose the
    actor. If they can't all be played as you gave them, as many as possible are.

    Critics like a whole script, an ending, and actors who suit their roles. If you
    cut a scene that a remaining one needs, they'll find the plot hole. Holes bring
    refunds too, as does a show of under an hour.

    A narrated scene takes 3 minutes, and only the Narrator is on stage: one more
    role for somebody to play. It still tells its part of the plot, even the
    ending, and still needs the scenes that set it up. But it loses its appeal, and
    every critic marks it down. At least one scene has to be acted, and two
    narrated scenes can't follow each other.

    Crowds come for fame and for a genre that they like, and less for a play that
    you've shown before. Four stars or five add to your fame, and fill the hat.
    Whoever has played the most roles is the next to leave. Your score is your
    cash, plus 20 for each point of fame.

    """
}
