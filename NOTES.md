# Notes

## Open questions
SPEC.md is a short brief. These are the choices that its owner is likeliest to want changed.

- **What stops a dealer from repeating a safe claim for ever?** The brief doesn't say. Here a claim
  has to go ten years beyond what the whole table already knows.
- **Is any year possible?** Here the mansion's deeds date every pane after 1820 and before 1900.
  They are records that everyone holds, so they count in a verdict and can be part of its chain.
- **How does a game end?** The brief only has rounds. Here a game ends at a dealer's third loss, so
  nobody sits out and it's never played by fewer than three.
- **What if a dealer stalls?** Here they lose their seat when their time runs out, just as if they
  had left. That calls off a game of three, with no winner.
- **Should a walkout void the round?** Here it does, so a dealer can leave to spare a friend a loss,
  or to deny a table of three its winner. The pile could be judged first instead.
- **Should a room be able to keep someone out?** Here anyone may join a room that has no game.
- **Does a claim count if the round changed while it was being typed?** Here it does, if its maker
  opens the new round, though they chose it for their old hand. It could be refused instead.
- **May an idle guest stay for ever?** Here they keep their name, their place in a room with no game
  and their connection, even when the server is full. They could be dropped after a while instead.

## Rules that must always hold
1. My challenge succeeds exactly when no whole years fit all the claims and everyone's records.
2. Every verdict shows me dates that work, or a chain of statements that really conflict.
3. The records that we're dealt never contradict each other.
4. Nobody is shown my records until the round is over, and no refusal gives them away.
5. A challenge costs just one dealer one point: the last claimant if the pile is impossible, and
   otherwise the challenger.
6. Three to six of us play, in turn, and a move that's refused changes nothing.
7. Nobody can hold up our game by stalling, leaving or saying nothing new.
8. Nobody can cut me off just by joining, starting and leaving, while I read at 1 Mbit/s.

## Other rules
- A guest's or a room's name is 1 to 16 ASCII letters or digits. Case is ignored everywhere.
- A guest's name is theirs until they disconnect. They can't reconnect to a game.
- A guest who is silent for a minute before giving a name is disconnected. After that, there's no
  limit outside their turn.
- A refusal is one line that begins with `!`, and only its sender gets it.
- A blank line is refused as a name, and ignored after that.
- A line is at most 256 bytes. A longer one is refused, and at the name prompt it ends the connection.
- A guest goes on hearing the news while their own line is unfinished, however long it is.
- Once a guest's connection is backed up, they're disconnected if they fall another 64 KiB behind,
  or read nothing for a minute.
- Nobody can join or watch a room during a game. `rooms` lists at most 20, and counts the rest.
- A room accepts at most 20 joins in any 10 seconds, whoever makes them. The join that opens it
  counts, and a refused one doesn't. The count goes when the room empties.
- Each dealer gets three records at a table of three or four, and two at a larger one.
- A claim's year is from 1820 to 1900. `older` and `younger` take 1 to 80 years, and `within` 0 to 20.
- Once the deeds and the pile conflict by themselves, the only move is to challenge.
- A random dealer opens the first round, and each round's loser opens the next.
- When a dealer leaves and three or more remain, the round is dealt again with no loser, and the
  dealer in the next seat opens it.
- A dealer is warned when a quarter of their time is left. A refused move doesn't restart the clock.
- Clocks are checked each second, so a move that's less than a second late may still count.
