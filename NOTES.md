# Notes

## Open questions about the spec
- **How fast may a costume be changed?** The spec doesn't say. Each costume takes its own number of
  minutes to put on. An actor has the scenes that are played in between, and a two-minute blackout
  between each scene and the next. So a cut can make a change too tight.
- **Does a hole spread?** We say no. A scene that has lost its setup still tells the audience its
  own fact, so only the scenes that rely on the cut one directly have a hole.

## Rules that must always hold
1. No actor plays two people in the same scene.
2. No actor changes costume faster than that costume allows.
3. The curtain never rises until every remaining role is played by someone who is on the bus.
4. Reviewers complain of a plot hole only when I cut an earlier scene that a remaining one needs,
   and they never miss one.
5. I'm told that a play can't be cast only when there really is no way to cast it.
6. The cash box is never overdrawn, and a move that's refused costs me nothing.
