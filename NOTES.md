# Notes

## Open questions about the spec
- **How fast may a costume be changed?** The spec doesn't say. Each costume takes its own number of
  minutes to put on. An actor has the scenes that are played in between, and a two-minute blackout
  between each scene and the next. So a cut can make a change too tight.
- **Does a hole spread?** We say no. A scene that has lost its setup still tells the audience its
  own fact, so only the scenes that rely on the cut one directly have a hole.
- **Should a review's marks be rounded down?** They are, twice each (see below), so a show worth
  74.4 points can miss the 73 that four stars take. That costs a star in about one show in 35.
  Exact marks would make the game a little easier.
- **Should the hint spare the plot?** We say no, since weighing the plot is the player's game. It may
  make a hole or cut the ending where other cuts would leave a sound play of an hour.
- **May the player overrule the casting?** We say no. In about one show in 90, more doubling would
  have earned another star, and the player can't ask for it.
- **Should a tour be saved?** It isn't, and `quit` doesn't ask first. The only way back is to type
  the same lines again with the same `--seed`.

## Rules that must always hold
1. No actor plays two people in the same scene.
2. No actor changes costume faster than that costume allows.
3. The curtain never rises until every remaining role is played by someone who is on the bus.
4. Reviewers complain of a plot hole only when I cut an earlier scene that a remaining one needs,
   and they never miss one.
5. I'm told that a play can't be cast only when there really is no way to cast it.
6. The cash box is never overdrawn, and a move that's refused costs me nothing.

## Other rules that a player would notice
- One actor plays a role all night. Anyone may play any role, and the first costume takes no time.
- The casting is the one with the most skill on stage, minute for minute, less a cost for each pair
  of roles that one actor has. The player can't overrule it.
- Cuts stay until they're restored, are free, and must leave at least one scene.
- The hint gives the further cuts that lose the least running time, blackouts included, and of those
  the fewest scenes.
- Nobody in a play comes on again after dying. Somebody who is banished, arrested or at sea may.
- The trunk starts with three plays, and gains one after nights 2, 4, 6 and 8.
- Each night offers three towns, except the last, which is the Harvest Festival.
- After nights 1, 2, 4, 5, 7 and 8, whoever has played the most roles gives notice, and leaves after
  the next night. In a tie it's the longest-serving. Nobody gives notice in a company of two or
  fewer.
- Four towns, on nights 4 to 9, each have one actor for hire, at a fee of four nights' wages.
  Firing is free, but the last actor can't be fired.
- Wages are paid after each night, even a dark one, longest-serving first. Anyone who can't be paid
  in full walks out.
- The tour ends early if no actor is left, or if no road's fuel can be paid for.
- A hall fills to 50%, plus fame, plus 20 for the town's favorite genre, less 15 for each earlier
  showing of the play, and always to between 10% and 100%.
- A review gives up to 60 points for the appeal of the scenes that remain and 40 for the acting. A
  hole costs 6, 11 or 18, depending on the critic. A cut ending costs 15, and isn't a plot hole.
  Two stars take 42 points, three 56, four 73 and five 90.
- The appeal that remains is rounded down to a whole percent, and the average skill to a tenth. Then
  each of the two marks is rounded down to a whole point.
- Tickets are $3. Each hole has 12% of the house refunded, and each minute short of an hour 2%.
  The rest put 50 cents each in the hat for every star above two. The number of refunds is rounded
  up, and the crowd and the hat down.
- Fame moves by 4 for each star above or below three, and can be negative. The score is the cash
  plus 20 times the fame.
