# Theater on a Bus

A game for the terminal. Six actors set off on a ten-night tour with plays that have ten
roles each, and the company keeps shrinking. You pick the towns, hire and fire, and choose what to
stage. The game finds a casting in which actors double up with time to change. When there isn't
one you cut scenes, and hope that the critic didn't need them to follow the plot.

    stet build
    tmp/main             # a new summer
    tmp/main --seed 12   # summer number 12, the same every time

Type one command on each line, and `help` for the full list and the rules. A first night in
summer 12 might go like this:

    go 1           drive to the first town on offer
    read a         see play A's scenes, and which rely on which
    cast a         see why six actors can't play it
    hint a         ask which cuts would do (the hint ignores the plot)
    cut a 5        cut scene 5
    perform a      raise the curtain, and read the review

A tour is played in one sitting, and nothing is saved.

## How far you can trust it

**Checked before every show, by a check that is proved exact.** No actor plays two people in one
scene or changes faster than a costume allows, and every remaining role has an actor. It's proved
that no play is performed without passing this check, as it's cut that night and with the actors
who are on the bus. The search that proposes a casting isn't proved, and the game would stop with
an error if it ever proposed a bad one.

**Proved.**
- A review's list of plot holes has every case of a remaining scene that needs an earlier, cut one,
  and nothing else. Printing that list in the newspaper is only tested.
- A review with a hole means refunds, if anyone came, and refunds never exceed ticket sales.
- The cash box is never overdrawn, and a move that the tour refuses changes nothing.

**Only tested.** That the search finds a casting whenever there is one, and the best one (against
trying every casting of small plays); the hints; that generated plays are well formed; the stars,
the takings and the bookkeeping; the commands and the screens; and that careful play scores well.
