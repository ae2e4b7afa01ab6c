# Reviews

## 2027-01-07, at 3134fa5: no bug found

### What was tried, on the built game
- 1,000 random summers (9,145 shows) that give, cut, narrate, restore, hire, fire and skip, against a
  separate model written from NOTES.md. It checked each casting (legal, most given roles, best
  merit), the chart's `*` and stand-ins, "needs", 6,882 hints, refusals, holes, stars, takings,
  wages, notices, the score and all three endings. Nothing differed, and no command took 0.1 s.
- The first three plays of 3,000 summers, for unfilled words, lines over 79 columns, and anyone
  coming on after being stabbed through the curtain.
- The 16 given examples, which match byte for byte.
- Odd input: tabs, CR LF, NUL, a no-break space, no last newline, `Otto*`, scenes `0` and `3-5`, a
  role of five million words, a scene named two million times, the extreme seeds, a company of one,
  and the game piped into itself.

### For the owner to decide
None of these is a bug, since NOTES.md describes each, but each could cost a player something.
1. **A clash between given roles may first be reported when it's too late.** With `--seed 12`, type
   `go 1`, `give b Otto Isolde`, `give b Otto Lady Vex`, `hint b` and `perform b`. Both gifts are
   confirmed, and the hint says "It can be cast as it stands." Then `perform` says that Lola plays
   Isolde, and the night is spent. Only `cast` would have warned. The player can't choose which gift
   gives way, and the stand-in may be the actor they meant to spare. (Open question 1.)
2. **Following the hint can undo a gift that another cut would keep.** With `--seed 12`, type
   `give a Otto the Dragon`, `give a Otto the Squire` and `hint a`. It suggests `cut a 5`, after which
   Milo plays the Dragon, and neither the hint nor the cut says so. `cut a 1` instead would let Otto
   play both.
3. **Given roles lapse without a word when their actor leaves.** With `--seed 12`, type
   `give b Otto Isolde`, `fire Otto` and `cast b`. Lola has Isolde. (Open question 2.)
4. **The hint may cut the ending when it needn't.** With `--seed 114`, `hint b` suggests `cut b 11`,
   the last scene, though `cut b 1` also makes the play castable. It does warn that it ignores the plot.
5. **`quit` ends the tour at once,** without asking, and nothing is saved.

## 2027-01-07, at e7c9666: one bug

### Bug: the table of rushed changes can give an actor time that they spend on stage
- **Input:** with `--seed 12`, type `cast a`, as in the README's first night. `go 1` and `perform a`
  print the same table.
- **What the game did:** it printed this row, though the chart above it has Mirabel on stage in
  scene 5 as well as scene 4.

      Scenes    Change                     Costume           Takes  Has
      4 to 6    Mirabel to the Dragon      wings and a tail    15m   7m

- **The right answer:** `5 to 6`, with `2m`. Nobody can start changing out of Mirabel until scene 5
  ends, and that leaves one blackout. The row for the Nurse, who is in scene 5 with her, says so.
- **It can be far out.** With `--seed 167`, `cast b` says that Odile to the Dragon is `4 to 7`, and has
  `14m` of the `15m` that it takes. Odile is in scene 6, so it's `6 to 7`, with `2m`. The player is
  pointed at the wrong scene, and told that a change is 1 minute short when it's 13 short.
- **How often:** in 500 summers, 264 of the 1,500 starting plays showed this table on the first night,
  and 81 of those tables had such a row. Over whole tours it was 885 of 5,799 tables.
- Only the explanation is wrong. Every pair of roles that was listed really can't be doubled.

### What else was tried, on the built game, with nothing found
- 500 random summers that cut, narrate, restore and hire. Each reason why a play can't be cast was
  checked against its own chart: 14,721 lists of crowded scenes, and 5,809 sets of roles that can't
  be covered, with no role blamed needlessly and no rushed pair left out.
- The ticket's promise that a game without `give` prints what it did before. Those 500 summers,
  which don't use `help`, match a build of 1e06593 byte for byte.
- The plays that come in the mail (D to G), for unfilled words and anyone coming on after being
  stabbed through the curtain. No line in those summers was over 80 columns.
- Playing at a terminal: each reply comes at once, and Ctrl-D, Ctrl-C and `quit` end the game.
- Replaying 20 unseeded games by the summer number that they print, wrong and repeated options, a
  full disk, a closed input, and the order of `give`'s refusals.

### For the owner to decide
The five points above still stand, and there's one more.
1. **One `skip` can end the tour, without asking.** With `--seed 12`, type `go 1` and `skip`. There's
   $56 for $128 of wages, so four actors walk out, and the $17 that's left buys no fuel. It follows
   NOTES.md, and `help` says that wages are still due, but nothing is saved.
