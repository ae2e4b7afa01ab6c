# Notes

## Rules that must always hold
1. No actor plays two people in the same scene.
2. No actor changes costume faster than that costume allows, even into or out of the Narrator's.
3. The curtain never rises until every remaining role, the Narrator included, is played by someone
   who is on the bus.
4. Reviewers complain of a plot hole only when I cut an earlier scene that a remaining one needs,
   and they never miss one. So narrating a scene never makes a hole in a later one, and never hides
   a hole of its own.
5. I'm told that a play can't be cast only when there really is no way to cast it.
6. The cash box is never overdrawn, and a move that's refused costs me nothing.
7. Every show has an acted scene, and never two narrated scenes in a row, whatever I type and even
   if I follow the hint.
8. Giving a role never changes another play, or which scenes are acted, narrated or cut.
9. The casting that `cast` shows is the one that `perform` would use.
10. A rushed change never counts time that its actor spends on stage in either of its two roles.
11. When `give`, `cut`, `narrate`, `restore` or `hint` isn't refused, it ends with just the sentence
    on stand-ins, if any, that `cast` would print next for that play. A refusal never has it.

## Other rules that a player would notice

### Casting
- One actor plays a role all night. Anyone may play any role, and the first costume takes no time.
  A role that's in no acted scene needs no actor.
- Each costume takes its own number of minutes to put on. An actor has the scenes that are acted or
  narrated in between, and a two-minute blackout between each scene and the next. So cutting or
  narrating a scene can make a change too tight.
- The table of rushed changes, in `cast` and a refused `perform`, has the changes that an actor with
  just those two roles would make. Each starts from the first role's last scene before the second
  comes on, and "Has" is the time in between. One that's rushed more than once is listed the first
  time, and the rows are in order of entrance.
- Of the castings that have the most given roles with their actors, the game takes the one with the
  most skill on stage, minute for minute, less a cost for each pair of roles that one actor has. It
  does so even where more doubling would earn another star.

### Giving roles
- A role can be given even if it needs no actor just now, or clashes with another of that actor's.
- `give` is refused for a wrong play, then for a name that isn't on the bus, and then for an unknown
  role. Its reply names the role as the paper does.
- A role that goes to a stand-in has no `*`. It stays given, and returns to its actor when it fits.
- The sentence on stand-ins starts a new line. `cast` has it under the chart, and `perform` before
  the paper.
- The actors that a play "needs", the cuts that the hint suggests and the reasons that it can't be
  cast take no account of given roles.

### Cutting and narrating
- A scene is acted, narrated or cut, and stays so from night to night. `restore`, `narrate` and
  `cut` are free, and each applies to a scene whichever of the three it was.
- `narrate` and `cut` are refused whole. After a wrong play or scene, the reason given is the first
  of these: no scene would remain, only narrated ones would, or two narrated scenes would have no
  acted one between them.
- The Narrator is a serious role, listed last, in a shawl that takes 2 minutes. It counts toward the
  acting mark and the roles played. With nothing narrated, it isn't listed and needs no actor.
- A hole doesn't spread. A scene that has lost its setup still tells its own fact, so only the
  scenes that rely on the cut one directly have a hole.
- The hint only suggests cuts, which may be of narrated scenes. Of the further cuts that wouldn't be
  refused, it gives those that lose the least running time, blackouts included, and of those the
  fewest scenes, even if they make a hole or cut the ending when others wouldn't.
- The summary counts narrated scenes as remaining, and says how many there are. `read` marks them
  NARRATED, with their notes as if they were acted. The `cast` chart shows them as they're played.

### The tour
- Nobody in a play comes on again after dying. Somebody who is banished, arrested or at sea may.
- The trunk starts with three plays, and gains one after nights 2, 4, 6 and 8.
- Each night offers three towns, except the last, which is the Harvest Festival.
- After nights 1, 2, 4, 5, 7 and 8, whoever has played the most roles gives notice, and leaves after
  the next night. In a tie it's the longest-serving. Nobody gives notice in a company of two or
  fewer.
- Four towns, on nights 4 to 9, each have one actor for hire, at a fee of four nights' wages.
  Firing is free, but the last actor can't be fired.
- Wages are paid after each night, even a dark one, longest-serving first. Anyone who can't be paid
  in full walks out.
- The tour ends early if no actor is left, or if no road's fuel can be paid for.
- `quit` doesn't ask first. The only way back is to type the same lines with the same `--seed`.

### Reviews and takings
- A hall fills to 50%, plus fame, plus 20 for the town's favorite genre, less 15 for each earlier
  showing of the play, and always to between 10% and 100%.
- A review gives up to 60 points for the appeal of the acted scenes and 40 for the acting. A hole
  costs 6, 11 or 18, depending on the critic, and a narrated scene 3, whatever the critic. A cut
  ending costs 15, and isn't a plot hole. Two stars take 42 points, three 56, four 73 and five 90.
- The paper names the narrated scenes, straight after its remark on the script.
- The appeal that remains is rounded down to a whole percent, and the average skill to a tenth. Then
  each of the two marks is rounded down to a whole point, even where that costs a star.
- Tickets are $3. Each hole has 12% of the house refunded, and each minute short of an hour 2%.
  The rest put 50 cents each in the hat for every star above two. The number of refunds is rounded
  up, and the crowd and the hat down.
- Fame moves by 4 for each star above or below three, and can be negative. The score is the cash
  plus 20 times the fame.
