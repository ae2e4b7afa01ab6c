# Theater on a Bus

Theater on a Bus is a game for the terminal. You take six actors on a ten-night tour, and try to
reach the Harvest Festival with all the cash and fame that you can. You pick the towns, hire and
fire, and choose what to stage.

Every play has more roles than you have actors, and the company keeps shrinking. So the game looks
for a casting in which actors double up, with time to change costume. When there isn't one, you cut
scenes or have them narrated, and hope that the critic can still follow the plot.

## Playing a first night

Build the game, and start summer number 12, which is the same every time. Without `--seed`, you get
a new summer.

    stet build
    tmp/main --seed 12

The game shows your company, three towns and three plays. Type these commands, one on each line:

    go 1
    read a
    cast a
    hint a
    cut a 5
    perform a

`go 1` drives to the first town. `read a` lists the scenes of play A, and says which rely on which.
`cast a` shows why your six actors can't play it. `hint a` asks the stage manager what to cut, and
the answer, which ignores the plot, is scene 5. When you type `cut a 5`, the game warns you of the
cost:

    The Dragon's Locket has 10 of its 11 scenes, and runs 93 minutes. It needs 6
    actors, and you have 6.
      Plot hole: Without 5, nobody knows in 10 that an heir is missing.

`perform a` raises the curtain, and the critic notices:

      | The Courier   [****.]   A SMALL COMPANY, A LARGE EVENING
      |
      | The Dragon's Locket played to 80 people. We missed a scene or two. The
      | acting was superb. Edith appeared as Mirabel, the Squire and the Beggar,
      | and should lie down.
      | Plot hole: In scene 10, it seems that an heir is missing. Since when?

    Tickets $240, less refunds $30, plus $70 in the hat: you take $280.
    You pay $128 in wages.
    Edith is worn out, and will leave after one more night.

Then you choose the next town. Type `help` at any time for all of the commands and the rules. A tour
is played in one sitting, and nothing is saved.

## Narrating a scene

`narrate a 5` has scene 5 told instead of acted, even if it was cut. A narrated scene takes 3
minutes, and only the Narrator is on stage, who is one more role to cast. The scene still tells its
part of the plot, even if it's the ending, and it still needs the scenes that set it up. But it
loses its appeal, and the critic marks it down. At least one scene has to be acted, and two narrated
scenes can't follow each other. `restore a 5` has the scene acted again.

## Giving a role

Whoever has played the most roles is the next to leave, so you may want a say in the casting.
`give a Otto Sir Malvo` gives that role in play A to Otto. Type the role in full, as the `cast`
chart names it, in capitals or not. `cast` and `perform` then choose the best casting around the
roles that you gave, and the chart marks each with a star, as in `Otto*`. So giving one role can
change who plays the others, even ones that you gave.

Giving a role is free. It lasts from night to night and through `restore`, until you give the role
to somebody else or the actor leaves. `give a` alone takes back all that you gave in that play.

Given roles never keep the curtain down. If they can't all be played as you gave them, as many as
possible are, and other actors stand in for the rest. `give`, `cut`, `narrate`, `restore`, `hint`,
`cast` and `perform` all name the stand-ins, so long as the play can be cast. No other reply does,
not even when somebody joins or leaves. So after the company changes, check your given roles with
`cast`.

## What is proved

The proofs are about the game's state, and not about what you type or what it prints. None of them
rules out stopping with an error.

Two rules are checked as the game runs, and it would stop with an error if either check failed.
- Before every show, the game checks that no actor plays two people in one scene or changes faster
  than a costume allows, and that every remaining role has an actor. That goes for the Narrator too,
  and a narrated scene gives the others 3 minutes to change. It's proved that this check is exact,
  and that every show has passed it, with that night's scenes and the actors who are on the bus.
- When the tour begins, the game checks that each of the summer's plays has an acted scene, and
  never two narrated scenes in a row. It's proved that every show keeps to that too.

These rules of casting are proved.
- In a town, a play from the trunk is refused only if your actors have no way to cast it, whatever
  roles you've given. The number of actors that a play "needs" is never too high.
- `perform` stages the casting that the game has chosen for that play.
- Nobody is cast in a role that's in no acted scene, even one that you gave them, apart from the
  Narrator when a scene is narrated.
- When a play can't be cast, each rushed change that the game finds goes from a scene of the first
  role to one of the second, with neither role on stage in between. It has less time than the
  costume takes, and it's the first time that this change does.

These rules of cutting, narrating and giving are proved.
- Only `cut`, `narrate` and `restore` change what's acted, narrated or cut in a play in the trunk.
  They change just the scenes that they name, or all of that play's for a `restore` that names none.
- During the tour, cutting or narrating a play's scenes is refused only if it would leave no acted
  scene, or two narrated scenes in a row.
- Narrating scenes leaves just the holes that acting them would. So it makes none in another scene,
  and a narrated scene has one for each of its setups that's cut.
- During the tour, any of a play's roles can be given to anyone on the bus. It's free, and never
  changes another play, or which scenes are acted, narrated or cut.
- The game keeps a list of the roles that you gave in each play, and only `give` changes it. It
  changes the one role that you name, or else empties that play's list.

These rules of reviews, money and the tour are proved.
- A review's list of plot holes has every case of a remaining scene that needs an earlier, cut one,
  and nothing else.
- A review's stars follow, as NOTES.md says, from the marks that the game has worked out for the
  script and the acting, whether it found an ending, the numbers of holes and of narrated scenes,
  and the town's own critic. Each show moves fame by its stars.
- The crowd, the ticket sales, the refunds and the hat are as NOTES.md says, for the running time
  that the game has worked out. A crowd never exceeds the seats, and refunds never exceed sales.
- Each show adds one to its own play's count of showings.
- The cash box changes by just the fuel, the fees, the takings and the wages that are paid, and is
  never overdrawn.
- The bus arrives in the town that you chose, and the actor you hire is the one who was on offer.
- A command that's refused changes nothing, and nor does one that only looks at something.

## What is only tested

Everything else is only tested, including the following.
- The game reads what you type, makes the move that it names and prints the right screen.
- The casting that the game chooses always passes the check, and the actors that a play "needs" are
  enough. It's the best of the castings that keep the most given roles. These are compared with
  trying every casting of small plays.
- A given role is open again when its actor leaves.
- `cast` shows the casting that `perform` would use, with its `*` marks and stand-ins. Its chart
  is compared with each show of 20 summers.
- `give`, `cut`, `narrate`, `restore` and `hint` name just the stand-ins that `cast` would, unless
  they're refused. This is tried on random commands in 30 summers.
- The hint is never refused, loses the least running time, and gives up only when no further cuts
  would do. It's compared with trying every set of cuts.
- The reasons that a play can't be cast are true. The printed table of rushed changes has the right
  minutes, and leaves none out. It's compared with following each actor by the clock.
- The game works out the two marks, the running time, the wages and whether there's an ending
  correctly, and a play's count of showings lasts until its next show.
- The newspaper prints each plot hole once. It's read back for every way to cut four generated
  plays, and on each night of the scripted tours.
- Generated plays and summers are well formed, new plays arrive with every scene acted, and nobody
  comes on after dying. The first 200 seeds keep their plays.
- Actors give notice, new scripts arrive, and a tour ends and is scored, as NOTES.md says. Careful
  play scores well.
