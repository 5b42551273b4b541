# Notes

## Rules that must always hold
1. My challenge succeeds exactly when no whole years fit all the claims and everyone's records.
2. Every verdict shows me dates that work, or a chain of statements that really conflict.
3. The records that we're dealt never contradict each other.
4. Nobody is shown my records until the round is over, and no refusal gives them away.
5. A challenge costs just one dealer one point: the last claimant if the pile is impossible, and
   otherwise the challenger.
6. Three to six of us play, in turn.
7. Nobody can hold up our game by stalling, leaving or saying nothing new.
8. Nobody can cut me off just by joining, starting and leaving, while I read at 1 Mbit/s.
9. Nobody sits in our locked room without giving its key, and the server never sends anyone the key.
10. A move or a join that's refused changes nothing, and only its sender hears of it.
11. A computer dealer never peeks. Its move depends only on chance and on what a person in its seat
    would have been told.
12. A computer dealer never holds up our game: it always moves, and its move is always accepted. It
    moves in time up to a load that varies with the machine and the run. On four cores, 5,000 rooms
    playing have been within it in some runs and beyond it in others. So have 200 rooms, while 10,000
    guests each send 16 KiB of newlines. README.md has the figures.
13. Nobody's going or coming back changes the records, the pile or any seat's losses, while a person
    is left to play.
14. Without my pass, nobody gets my seat or its records, and the server never sends my pass to anyone
    else. Whoever comes back takes a seat only from their own stand-in.
15. Only my newest connection acts for me, and replacing a connection changes no room, game or clock.
16. I never lose my seat to the clock without being warned first.

## Other rules
These are the ones that neither SPEC.md nor README.md gives.

**Names and connections**
- A guest's name or a room's is spelled as a key is, and only ASCII letters count as letters. Case is
  ignored everywhere.
- At the name prompt, a blank line is refused as a bad name, and so is a name that's followed by
  anything but a pass. After that prompt, a blank line is ignored.
- A guest's name is theirs until their newest connection ends.
- News that a replaced connection had yet to be sent is dropped, since the new one is shown the room.
- A guest who is silent for a minute before giving a name is disconnected.
- A refusal is one line that begins with `!`, and only its sender gets it.
- A line is at most 256 bytes. A longer one is refused, and at the name prompt it ends the connection.
- A guest goes on hearing the news while their own line is unfinished, however long it is.
- Once a guest's connection is backed up, they're disconnected if they fall another 64 KiB behind,
  or read nothing for a minute.

**Rooms**
- Nobody can watch a room without sitting in it.
- `rooms` lists at most 20, and counts the rest. It doesn't count a locked room.
- Only a locked room's opener is told that it's locked. A missing key and a wrong one get the same
  refusal.
- The join that opens a room counts as one of its 20. A refused one doesn't, and nor does a computer
  dealer's takeover. The count goes when the room does.
- Where several refusals apply to a join, the first of these is given: a bad room name, a bad key,
  being in a room already, a key that's missing, wrong or not needed, a game in progress, a full
  room, a busy room.

**Computer dealers**
- Every room has the same five names for them, and a guest who gives one is told that it's taken. A
  new computer dealer gets the first that isn't in its room.
- An invitation is refused for a game in progress, a full room or a busy room, in that order.
- `dismiss` works even in a busy room, and even on a computer dealer that came by taking over a seat.
- When someone takes their seat back, the room hears who takes over, and the stand-in's name is free.
- A computer dealer varies its claims, and remembers nothing from earlier rounds.

**Play**
- The deeds can be part of a verdict's chain.
- Each dealer gets three records at a table of three or four, and two at a larger one.
- A claim's year is from 1820 to 1900. `older` and `younger` take 1 to 80 years, and `within` 0 to 20.
- Once the deeds and the pile conflict by themselves, the only move is to challenge.
- A random dealer opens a game's first round.
