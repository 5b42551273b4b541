# Notes

## Open questions
- **Should a new connection be sent a warning that its old one was given?** The ticket gives it just
  the welcome and what `look` would show. But a warning that went to a dead link was never seen, and
  losing the seat then would break rule 18. So here it's repeated last, if it's still that turn.

## Rules that must always hold
1. My challenge succeeds exactly when no whole years fit all the claims and everyone's records.
2. Every verdict shows me dates that work, or a chain of statements that really conflict.
3. The records that we're dealt never contradict each other.
4. Nobody is shown my records until the round is over, and no refusal gives them away.
5. A challenge costs just one dealer one point: the last claimant if the pile is impossible, and
   otherwise the challenger.
6. Three to six of us play, in turn, and a move that's refused changes nothing.
7. Nobody can hold up our game by stalling, leaving or saying nothing new.
8. Nobody can cut me off just by joining, starting and leaving, while I read at 1 Mbit/s.
9. Nobody sits in our locked room without giving its key, and the server never sends anyone the key.
10. A join that's refused changes nothing, and only its sender hears of it.
11. A computer dealer never peeks. Its move depends only on chance and on what a person in its seat
    would have been told.
12. A computer dealer never holds up our game: it always moves, and its move is always accepted. It
    moves in time up to the measured load, which is 5,000 rooms playing, or 200 while 10,000 guests
    each send 16 KiB of newlines.
13. Nobody's going changes the records, the pile or any seat's losses, while a person is left to play.
14. Coming back changes neither the records, the pile nor any seat's losses.
15. Nobody's coming back takes a seat from a person, or from any computer dealer but their own stand-in.
16. Without my pass, nobody gets my seat or is shown its records before the verdict. The server never
    sends my pass to anyone else.
17. Only my newest connection acts for me, and replacing a connection changes no room, game or clock.
18. I never lose my seat to the clock without being warned first.

## Other rules
- A guest's name, a room's name or a key is 1 to 16 ASCII letters or digits. Case is ignored everywhere.
- At the name prompt, a second word that isn't 12 letters or digits is refused as a bad name.
- A guest's name is theirs until their newest connection ends.
- News that a replaced connection had yet to be sent is dropped, since the new one is shown the room.
- A guest who is silent for a minute before giving a name is disconnected. After that, there's no
  limit outside their turn: an idle guest keeps their name, their place in a room with no game and
  their connection, even when the server is full.
- A refusal is one line that begins with `!`, and only its sender gets it.
- A blank line is refused as a name, and ignored after that.
- A line is at most 256 bytes. A longer one is refused, and at the name prompt it ends the connection.
- A guest goes on hearing the news while their own line is unfinished, however long it is.
- Once a guest's connection is backed up, they're disconnected if they fall another 64 KiB behind,
  or read nothing for a minute.
- Nobody can join or watch a room during a game, except to take their own seat back.
- `rooms` lists at most 20, and counts the rest. It neither lists nor counts a locked room.
- `join ROOM KEY` opens a locked room, if there's none of that name, and only its opener is told so.
  The lock lasts, through any number of games, until the room goes.
- Joining a locked room takes its key every time, even for its opener. A missing key and a wrong one
  get the same refusal. A key for a room that's open to all is refused too.
- A room accepts at most 20 joins in any 10 seconds, whoever makes them. The join that opens it
  counts, and so do an invitation and coming back. A refused one doesn't, and nor does a computer
  dealer's takeover. Playing isn't limited.
- Where several refusals apply to a join, the first of these is given: a bad room name, a bad key,
  being in a room already, a key that's missing, wrong or not needed, a game in progress, a full
  room, a busy room. Neither a game nor a full room refuses someone whose seat is being kept.
- `bot1` to `bot5` are the computer dealers' names in every room, and a guest is refused them as
  taken. A new computer dealer gets the first that isn't in its room.
- Any member may `invite` a computer dealer, with no key. It's refused for a game in progress, a full
  room or a busy room, in that order.
- Between games, any member may `dismiss` the computer dealer that's listed last, whatever its number
  and however it came, even in a busy room.
- Computer dealers count as dealers, and stay between games. When a room's last person goes, so does
  the room, with its game, computer dealers, lock and count of joins.
- A computer dealer moves 1 to 3 seconds after its turn begins, up to rule 12's load. It always
  challenges when the deeds, the pile and its own records conflict. Otherwise it varies its claims, and
  sometimes bluffs or challenges on suspicion. It remembers nothing from earlier rounds.
- The deeds date every pane after 1820 and before 1900. They are records that everyone holds, so
  they count in a verdict and can be part of its chain.
- Each dealer gets three records at a table of three or four, and two at a larger one.
- A claim's year is from 1820 to 1900. `older` and `younger` take 1 to 80 years, and `within` 0 to 20.
- A claim has to go ten years beyond what the whole table already knows.
- Once the deeds and the pile conflict by themselves, the only move is to challenge.
- A random dealer opens the first round, and each round's loser opens the next.
- A game ends at a dealer's third loss, so nobody sits out.
- When a person goes during a game and another remains, a computer dealer takes over their seat,
  records, losses and claims, under its own name. If it was their turn, the computer dealer's turn
  begins then. Otherwise the turn and its clock run on.
- Until that game is over, their `join` takes the seat back, with its records, losses and claims as
  they are by then. The computer dealer goes, and its name is free. The room hears who takes over,
  and they're sent what `look` would show, always with their records. If it was the computer dealer's
  turn, theirs begins then. Otherwise the turn and its clock run on.
- A seat is kept for the name and pass that its owner had. Anyone else is refused like any stranger,
  even its owner if they've since been given a new pass.
- A seat can be taken back once in a game, and a refused join doesn't use that up.
- A line counts for the round in which it arrives, even a claim that was typed before a new deal.
- A person whose time runs out loses their seat, just as if they had left.
- A refused move doesn't restart the clock.
