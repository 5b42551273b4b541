# Notes

## Open questions
SPEC.md is a short brief. These are the choices that its owner is likeliest to want changed.

- **What stops a dealer from repeating a safe claim for ever?** The brief doesn't say. Here a claim
  has to go ten years beyond what the whole table already knows.
- **Is any year possible?** Here the mansion's deeds date every pane after 1820 and before 1900.
  They are records that everyone holds, so they count in a verdict and can be part of its chain.
- **How does a game end?** The brief only has rounds. Here a game ends at a dealer's third loss, so
  nobody sits out and it's never played by fewer than three.

## Rules that must always hold
1. My challenge succeeds exactly when no whole years fit all the claims and everyone's records.
2. Every verdict shows me dates that work, or a chain of statements that really conflict.
3. The records that we're dealt never contradict each other.
4. Nobody learns anything about my records until the round is over.
5. A challenge costs just one dealer one point: the last claimant if the pile is impossible, and
   otherwise the challenger.
6. Three to six of us play, in turn, and a move that's refused changes nothing.
7. Nobody can hold up our game by stalling, leaving or saying nothing new.
