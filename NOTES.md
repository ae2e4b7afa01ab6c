# Notes

## Open questions about the spec
None.

## Rules that must always hold
1. No actor plays two people in the same scene.
2. No actor changes costume faster than that costume allows.
3. The curtain never rises until every remaining role is played by someone who is on the bus.
4. Reviewers complain of a plot hole only when I cut an earlier scene that a remaining one needs,
   and they never miss one.
5. I'm told that a play can't be cast only when there really is no way to cast it.
6. The cash box is never overdrawn, and a move that's refused costs me nothing.
7. Every show has an acted scene, and never two narrated scenes in a row, whatever I type and even
   if I follow the hint.
8. Narrating a scene never makes a plot hole in a later one, and never hides a hole of its own.
9. Whoever plays the Narrator is on the bus, and has the full time for every change of costume.
10. Giving a role never changes another play, or which scenes are acted, narrated or cut.
11. The casting that `cast` shows is the one that `perform` would use.
12. A rushed change never counts time that its actor spends on stage in either of its two roles.
13. When `give`, `cut`, `narrate`, `restore` or `hint` isn't refused, it names just the stand-ins
    that `cast` would name next.

## Other rules that a player would notice
- One actor plays a role all night. Anyone may play any role, and the first costume takes no time.
  A role that's in no acted scene needs no actor.
- Each costume takes its own number of minutes to put on. An actor has the scenes that are acted or
  narrated in between, and a two-minute blackout between each scene and the next. So cutting or
  narrating a scene can make a change too tight.
- The table of rushed changes, in `cast` and a refused `perform`, has the changes that an actor with
  just those two roles would make. Each starts from the first role's last scene before the second
  comes on, and "Has" is the time in between. One that's rushed more than once is listed the first
  time, and the rows are in order of entrance.
- The casting is the one with the most skill on stage, minute for minute, less a cost for each pair
  of roles that one actor has, even where more doubling would earn another star. But the roles that
  the player has given come first: it's the best of the castings that have the most of those with
  their actors.
- Any of a play's roles can be given to anyone on the bus, even if it needs no actor just now or
  clashes with another of theirs. It's free, and lasts through nights and `restore`, until the role
  is given again or the play's roles are taken back. It's also open again, without a word, when its
  actor leaves.
- `give` is refused for a wrong play, then for a name that isn't on the bus, and then for an unknown
  role. A role is typed in full, in capitals or not, and the reply names it as the paper does.
- In the `cast` chart, a `*` marks each role that's played by the actor it was given to. If one goes
  to somebody else, `cast` says so under the chart, and `perform` before the paper. It stays given,
  and goes back to its actor when it fits.
- `give`, `cut`, `narrate`, `restore` and `hint` end with that same sentence, on the next line, every
  time that `cast` would print it for their play. A refusal doesn't get it, nor does a play that
  can't be cast, nor any other reply, such as `read` or `fire`.
- Given roles never keep the curtain down, even if they clash. So the actors that a play "needs", the
  cuts that the hint suggests and the reasons that it can't be cast take no account of them.
- A scene is acted, narrated or cut, and stays so from night to night. `restore`, `narrate` and
  `cut` are free, and each applies to a scene whichever of the three it was.
- `narrate` and `cut` are refused whole. After a wrong play or scene, the reason given is the first
  of these: no scene would remain, only narrated ones would, or two narrated scenes would have no
  acted one between them.
- A narrated scene lasts 3 minutes, with the usual blackouts, and only the Narrator is on stage.
- The Narrator is a serious role, listed last, in a shawl that takes 2 minutes. It's cast like any
  other, and counts toward the actors needed, the acting mark and the roles played. With nothing
  narrated, it isn't listed and needs no actor, but it can still be given.
- A narrated scene still tells its fact, and has a hole for each of its own setups that's cut. A
  narrated ending is an ending.
- A hole doesn't spread. A scene that has lost its setup still tells its own fact, so only the
  scenes that rely on the cut one directly have a hole.
- The hint only suggests cuts, which may be of narrated scenes. Of the further cuts that wouldn't be
  refused, it gives those that lose the least running time, blackouts included, and of those the
  fewest scenes. It ignores the plot, so it may make a hole or cut the ending when it needn't.
- The summary counts narrated scenes as remaining, and says how many there are. `read` marks them
  NARRATED, with their notes as if they were acted. The `cast` chart shows them as they're played.
- Nobody in a play comes on again after dying. Somebody who is banished, arrested or at sea may.
- The trunk starts with three plays, and gains one after nights 2, 4, 6 and 8.
- Each night offers three towns, except the last, which is the Harvest Festival.
- After nights 1, 2, 4, 5, 7 and 8, whoever has played the most roles gives notice, and leaves after
  the next night. In a tie it's the longest-serving. Nobody gives notice in a company of two or
  fewer.
- Four towns, on nights 4 to 9, each have one actor for hire, at a fee of four nights' wages.
  Firing is free, but the last actor can't be fired.
- Wages are paid after each night, even a dark one, longest-serving first. Anyone who can't be paid
  in full walks out.
- The tour ends early if no actor is left, or if no road's fuel can be paid for.
- A hall fills to 50%, plus fame, plus 20 for the town's favorite genre, less 15 for each earlier
  showing of the play, and always to between 10% and 100%.
- A review gives up to 60 points for the appeal of the acted scenes and 40 for the acting. A hole
  costs 6, 11 or 18, depending on the critic, and a narrated scene 3, whatever the critic. A cut
  ending costs 15, and isn't a plot hole. Two stars take 42 points, three 56, four 73 and five 90.
- The paper names the narrated scenes, straight after its remark on the script.
- The appeal that remains is rounded down to a whole percent, and the average skill to a tenth. Then
  each of the two marks is rounded down to a whole point, even where that costs a star.
- Tickets are $3. Each hole has 12% of the house refunded, and each minute short of an hour 2%.
  The rest put 50 cents each in the hat for every star above two. The number of refunds is rounded
  up, and the crowd and the hat down.
- Fame moves by 4 for each star above or below three, and can be negative. The score is the cash
  plus 20 times the fame.
- A tour isn't saved, and `quit` doesn't ask first. The only way back is to type the same lines
  again with the same `--seed`.
