# Theater on a Bus

A game for the terminal. Six actors set off on a ten-night tour with plays that have ten
roles each, and the company keeps shrinking. You pick the towns, hire and fire, and choose what to
stage. The game finds a casting in which actors double up with time to change. When there isn't
one you cut scenes, and hope that the critic didn't need them to follow the plot. Or you have
them narrated.

    stet build
    tmp/main             # a new summer
    tmp/main --seed 12   # summer number 12, the same every time

Type one command on each line, and `help` for the full list and the rules. A first night in
summer 12 might go like this:

    go 1           drive to the first town on offer
    read a         see play A's scenes, and which rely on which
    cast a         see why six actors can't play it
    hint a         ask which cuts would do (the hint ignores the plot)
    cut a 5        cut scene 5
    perform a      raise the curtain, and read the review

`narrate a 5` would have scene 5 told instead, even if it was cut. A narrated scene takes 3 minutes,
and only the Narrator is on stage, which is one more role to cast. It still tells its part of the
plot, so a company of three can reach an ending, and it still needs the scenes that set it up. But
it loses its appeal, and costs 3 more points in the review. At least one scene has to be acted, and
two narrated scenes can't follow each other. `restore a 5` has the scene acted again.

Whoever has played the most roles is the next to leave, so you may want a say in the casting.
`give a Otto Sir Malvo` gives that role in play A to Otto. Type the role in full, as the `cast` chart
names it, in capitals or not. `cast` and `perform` then choose the best casting around the roles that
you gave, and the chart marks each with a star, as in `Otto*`. It's free, and lasts from night to
night and through `restore`, until you give the role to somebody else or the actor leaves. `give a`
alone takes back all that you gave in that play. Giving roles never keeps the curtain down: if they
can't all be played as you gave them, as many as possible are. `give`, `cut`, `narrate`, `restore`,
`hint`, `cast` and `perform` all tell you who stands in for the rest, so long as the play can be cast.
No other reply names the stand-ins, not even when somebody joins or leaves. So after the company
changes, `cast` is the way to check your given roles.

A tour is played in one sitting, and nothing is saved.

## How far you can trust it

**Checked before every show, by a check that is proved exact.** No actor plays two people in one
scene or changes faster than a costume allows, and every remaining role has an actor. That goes for
the Narrator too, and a narrated scene gives the others 3 minutes to change. It's proved that
every show passes this check, with that night's scenes and the actors who are on the bus. That the
game always chooses a casting that passes is only tested, and it would stop with an error if not.

**Proved.** These are about the game's state. Reading what you type, making the move that it names
and printing the answer are only tested, and no proof rules out stopping with an error.
- In a town, a play from the trunk is refused only if your actors have no way to cast it, whatever
  roles you've given. The number of actors that a play "needs" is never too high. That it's enough
  is only tested.
- Each rushed change that the game finds, when a play can't be cast, goes from a scene of the first
  role to one of the second, with neither role on stage in between. It has less time than the costume
  takes, and it's the first time that this change does. That goes for the Narrator too. Printing the
  table, with its minutes, and that no change is left out of it, are only tested.
- Nobody is cast in a role that's in no acted scene, even one that you gave them, apart from the
  Narrator when a scene is narrated.
- Every show has an acted scene, and never two narrated scenes in a row. That the summer's plays
  start out that way is checked when the tour begins. During the tour, cutting or narrating a play's
  scenes is refused only if it would break that rule.
- The bus arrives in the town that you chose, and the actor you hire is the one who was on offer.
- A review's list of plot holes has every case of a remaining scene that needs an earlier, cut one,
  and nothing else. Printing that list in the newspaper, and that no hole is in it twice, are only
  tested.
- Narrating scenes leaves just the holes that acting them would. So it makes none in another scene,
  and a narrated scene has one for each of its setups that's cut.
- Only `cut`, `narrate` and `restore` change what's acted, narrated or cut in a play in the trunk,
  and only in the scenes that they name (all of that play's, for a `restore` that names none). That
  new plays arrive with every scene acted is only tested.
- `give` is free, and never changes another play, or which scenes are acted, narrated or cut.
- During the tour, any of a play's roles can be given to anyone on the bus. The game keeps a list of
  what you gave, and only `give` changes it: for the one role that you name, or by emptying that
  play's list. That the casting follows this list is only tested. Giving one role can change who
  plays the others, even ones that you gave.
- `perform` stages the casting that the game has chosen for that play. That `cast` shows the same
  casting is only tested.
- A review's stars follow from the marks for the script and the acting, the ending, the numbers of
  holes and of narrated scenes, and the town's own critic, as NOTES.md says. Working out those marks,
  the running time and whether there's an ending is only tested.
- The crowd, the ticket sales, the refunds for each hole and the hat are as NOTES.md says. Each show
  adds one to its own play's count of showings. That the count lasts until the play's next show is
  only tested. A crowd never exceeds the seats, and refunds never exceed sales.
- The cash box changes by just the fuel, the fees, the takings and the wages, and is never
  overdrawn. Working out the wages is only tested. Each show moves fame by its stars.
- A command that's refused changes nothing, and nor does one that only looks at something.

**Only tested.**
- That actors play as many of the roles that you gave them as will fit, with the best casting around
  those, against trying every casting of small plays. Also that a role is open again when its actor
  leaves.
- The `cast` chart, with its `*` marks and stand-ins, which is compared with each show of 20 summers.
- That `give`, `cut`, `narrate`, `restore` and `hint` name just the stand-ins that `cast` would, unless
  they're refused, on drawn commands in 30 summers.
- That the hint is never refused, loses the least running time, and gives up only when no further
  cuts would do, against trying every set of cuts. Also the reasons that are given when a play can't
  be cast, whose table of rushed changes is read back against following each actor by the clock.
- The newspaper, which is read back for every way to cut four generated plays, and on each night of
  the scripted tours. Also the other screens, and the reading of commands.
- That generated plays and summers are well formed, and nobody comes on after dying; notices, new
  scripts, the score and how a tour ends; and that careful play scores well.
