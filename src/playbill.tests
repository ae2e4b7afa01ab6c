import random
import ./play { Genre }
import ./playwright
import ./samples {
  as_played, average_actors, gifts_of, haunting, partly_narrated, role, scene, small_play, whodunit,
  with_cuts, with_narration,
}

fn cast_list_for(play: Play, actor_count: Size, gifts: Gifts = Gifts()) -> Text {
  production = casting.cast(play, average_actors(actor_count), gifts) else panic("too few actors")
  cast_list(production, gifts)
}

test "the summary warns of every hole, and of a cut ending" {
  expect summary(with_cuts(whodunit(), [0, 1]), 4) == """
    Whodunit has 3 of its 5 scenes, and runs 64 minutes. It needs 1 actor, and you
    have 4.
      Plot hole: Without 1, nobody knows in 3 that the Colonel is dead.
      Plot hole: Without 2, nobody knows in 4 that the butler limps.
      Plot hole: Without 1, nobody knows in 5 that the Colonel is dead.
      Plot hole: Without 2, nobody knows in 5 that the butler limps.

    """

  expect summary(with_cuts(whodunit(), [4]), 4).ends_with("have 4.\n  It has no ending.\n")
}

test "a script says what each scene needs, and which remaining ones need it" {
  notes = scene_list(with_cuts(whodunit(), [3]), 1).lines().filter(line => line.contains("["))
  expect notes.map(line => Text(line.trim())) == [
    "[1 on stage; sets up 3 and 5]",
    "[1 on stage; sets up 5]",
    "[1 on stage; needs 1]",
    "[1 on stage; needs 2]",
    "[1 on stage; needs 1 and 2]",
  ]
}

test "the cast list leaves out cut scenes, and the roles that went with them" {
  expect uncast_list(with_cuts(haunting(), [0]), 1) == """
    Role       Style    Dress     2  3
    Maid       serious     1m     #  #
    Knight     serious    10m     .  #
    (minutes)                     6 12

    There are too many people on stage in scene 3 for 1 actor.

    """
}

test "a tangle needn't involve a quick change" {
  roles = [role("Tom", 1), role("Dick", 1), role("Harry", 1)]
  triangle = Play("Three", :comedy, roles, [scene([0, 1], 5), scene([1, 2], 5), scene([0, 2], 5)])
  expect obstacle(triangle, 2)
    == "2 actors can't cover Tom, Dick and Harry. Too many of them share scenes.\n"
}

test "a hint is a command for that play, unless it needs no cuts or none would help" {
  expect hint(haunting(), 1, 1).ends_with("suggests:\ncut b 1 3\n")
  expect hint(haunting(), 1, 2) == "It can be cast as it stands.\n"
  expect hint(with_cuts(haunting(), [1]), 1, 1)
    == "No more cutting will help. Start afresh with: restore b\n"
}

test "a narrated scene remains in the script, with its notes as if it were acted" {
  expect scene_list(with_narration(haunting(), [0, 2]), 2) == """
    THE HAUNTING (tragedy)

        Min Appeal
     1  NARRATED   Things happen.
                   [2 on stage; sets up 3]
     2    6 ***    Things happen.
                   [1 on stage]
     3  NARRATED   Things happen.
                   [2 on stage; needs 1]

    The Haunting has 3 of its 3 scenes (2 narrated), and runs 16 minutes. It needs
    1 actor, and you have 2.

    """
}

test "in the cast list, a narrated scene has just the Narrator, and so is never crowded" {
  expect uncast_list(with_narration(haunting(), [0]), 1) == """
    Role          Style    Dress     1  2  3
    Maid          serious     1m     .  #  #
    Knight        serious    10m     .  .  #
    The Narrator  serious     2m     #  .  .
    (minutes)                        3  6 12

    There are too many people on stage in scene 3 for 1 actor.

    """
}

test "the Narrator can be part of a tangle" {
  play = Play("Two", :comedy, [role("King", 3)], [scene([0], 5), scene([0], 5)])
  expect obstacle(with_narration(play, [0]), 1) == """
    1 actor can't cover King and the Narrator. Too many of them share scenes, or
    leave no time to change:
      Scenes  Change                Costume  Takes  Has
      1 to 2  the Narrator to King  a coat      3m   2m

    """
}

// Follows an actor with just these two roles through the show, by the clock. Returns the entrance
// and the table's row for the first time that they're late into the second, unless the two meet.
fn first_late_entrance(play: Play, from: Size, to: Size) -> (Size, Text)? {
  played = as_played(play)
  if played.any(seen => seen.roles.has(from) and seen.roles.has(to)) { return none }

  wanted = play.roles[to]
  var clock = 0, went_off: (Size, Int)? = none
  for at, entrance in play.kept_scenes() {
    if played[at].roles.has(to) and went_off.take() is some((exit, since)) {
      if clock - since < wanted.dressing {
        change = "{play.roles[from].name} to {wanted.name} {wanted.costume} {wanted.dressing}m"
        return (entrance, "{exit + 1} to {entrance + 1} {change} {clock - since}m")
      }
    }

    clock += played[at].minutes
    if played[at].roles.has(from) { went_off = (entrance, clock) }
    clock += 2
  }

  none
}

// Reads the table for a company that's one actor short. Returns how many rows it has.
fn check_rushed_table(play: Play) -> Int {
  count = Size.of(casting.fewest_actors(play) - 1) else return 0
  :tangled(blamed, _) = advice.obstacle(play, count) else return 0
  late = blamed.flat_map(from => blamed.filter_map(to => first_late_entrance(play, from, to)))
  printed =
    obstacle(play, count).lines().filter(row => row.starts_with("  ") and row.ends_with("m"))
  expect printed.map(row => row.words().list().join(" "))
    == late.sorted_by(change => change.0).map(change => change.1)
  printed.size
}

test "each rushed change is the first that an actor with just those two roles would be late for" {
  is_narrated = each(false, true)
  var rows = 0
  for seed in 0..300 {
    var rng = random.new(seed)
    small = small_play(edit rng)
    written = playwright.write(edit rng, Genre.all[seed % Genre.all.size])
    for play in [small, with_cuts(written, [rng.below(written.scenes.size)])] {
      rows += check_rushed_table(if is_narrated { partly_narrated(play, edit rng) } else { play })
    }
  }

  expect rows >= 500
}

test "the cast list stars a given role, and not its actor's other ones" {
  expect cast_list_for(haunting(), 2, gifts_of([(2, "Actor 2")])) == """
    Role       Style    Dress  Actor      1  2  3
    Ghost      serious     5m  Actor 2    #  .  .
    Maid       serious     1m  Actor 1    #  #  #
    Knight     serious    10m  Actor 2*   .  .  #
    (minutes)                            10  6 12

    Every role is cast, with time to change.

    """
}

test "a gift doesn't show in the cast list if its actor has left" {
  expect cast_list_for(haunting(), 2, gifts_of([(2, "Zed")])) == cast_list_for(haunting(), 2)
}

test "the cast list names each stand-in, and doesn't star them" {
  play = Play("Three", :comedy, ["Tom", "Dick", "Harry"].map(name => role(name, 1)), [
    scene([0, 1, 2], 5),
  ])
  gifts = gifts_of([(2, "Actor 1"), (1, "Actor 1"), (0, "Actor 1")])
  expect cast_list_for(play, 3, gifts) == """
    Role       Style    Dress  Actor      1
    Tom        serious     1m  Actor 3    #
    Dick       serious     1m  Actor 2    #
    Harry      serious     1m  Actor 1*   #
    (minutes)                             5

    Every role is cast, with time to change.
    The roles that you gave don't all fit together, so Actor 3 plays Tom instead of
    Actor 1 and Actor 2 plays Dick instead of Actor 1.

    """
}
