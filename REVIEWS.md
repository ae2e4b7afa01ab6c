# Reviews

## 2027-01-07, at 3134fa5: no bug found

### What was tried, on the built game
- 1,000 random summers (9,145 shows) that give, cut, narrate, restore, hire, fire and skip, against a
  separate model written from NOTES.md. It checked each casting (legal, most given roles, best
  merit), the chart's `*` and stand-ins, "needs", 6,882 hints, refusals, holes, stars, takings,
  wages, notices, the score and all three endings. Nothing differed, and no command took 0.1 s.
- The first three plays of 3,000 summers, for unfilled words, lines over 79 columns, and anyone
  coming on after being stabbed through the curtain.
- The 16 given examples, which match byte for byte.
- Odd input: tabs, CR LF, NUL, a no-break space, no last newline, `Otto*`, scenes `0` and `3-5`, a
  role of five million words, a scene named two million times, the extreme seeds, a company of one,
  and the game piped into itself.

### For the owner to decide
None of these is a bug, since NOTES.md describes each, but each could cost a player something.
1. **A clash between given roles may first be reported when it's too late.** With `--seed 12`, type
   `go 1`, `give b Otto Isolde`, `give b Otto Lady Vex`, `hint b` and `perform b`. Both gifts are
   confirmed, and the hint says "It can be cast as it stands." Then `perform` says that Lola plays
   Isolde, and the night is spent. Only `cast` would have warned. The player can't choose which gift
   gives way, and the stand-in may be the actor they meant to spare. (Open question 1.)
2. **Following the hint can undo a gift that another cut would keep.** With `--seed 12`, type
   `give a Otto the Dragon`, `give a Otto the Squire` and `hint a`. It suggests `cut a 5`, after which
   Milo plays the Dragon, and neither the hint nor the cut says so. `cut a 1` instead would let Otto
   play both.
3. **Given roles lapse without a word when their actor leaves.** With `--seed 12`, type
   `give b Otto Isolde`, `fire Otto` and `cast b`. Lola has Isolde. (Open question 2.)
4. **The hint may cut the ending when it needn't.** With `--seed 114`, `hint b` suggests `cut b 11`,
   the last scene, though `cut b 1` also makes the play castable. It does warn that it ignores the plot.
5. **`quit` ends the tour at once,** without asking, and nothing is saved.
