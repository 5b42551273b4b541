# Reviews

## 2027-01-08, at f88d5b2
I found one bug, which takes thousands of rooms, and none in the game's rules.

### Bug: with thousands of rooms playing, the clocks run seconds late
**Input.** Run `tmp/main --listen 127.0.0.1:9000 --turn-time 8s`, where it may open 20,000 files. It
then lets in 14,936 guests. Over five seconds, N guests each join a room of their own, send `invite`
five times, and `start`. On their turn they send `claim a after 1830` if they open, and otherwise
`challenge`. Meanwhile three people play in another room, and the one on turn waits. Watch for a minute.

**Right answer.** README.md and NOTES.md give these rules with no limit on the number of rooms:
- A computer dealer moves 1 to 3 seconds into its turn, and "always moves in time" (rule 12).
- A person is warned when a quarter of their time is left.
- Clocks are checked each second, so only a move that's less than a second late may count.

**What it did,** on four cores:

| N | A computer dealer's slowest move | Moves that took over 3 s |
|-|-|-|
| 2,000 | 2.8 s | none |
| 3,000 | 3.01 s | 12 of 62,236 |
| 5,000 | 3.7 s | about half |
| 10,000 | 6.4 s | about two in five |
| 14,900 | 8.4 s | about nine in ten |

At 10,000 and 14,900, a claim sent 10 s into an 8 s turn was accepted, 8 times of 8. At 14,900, a silent
person kept their seat for up to 12.8 s, and two of four lost it with no warning at all.

The client wasn't the delay. A separate process with just one room saw moves take 3.4 s at 5,000 and
6.4 s at 10,000, while another guest's commands were always answered within 12 ms.

### For the owner to decide
README.md or NOTES.md names each of these gaps. I tried them, and each can hurt a player.
1. **A connection that dies silently keeps its player out for 16 minutes.** I had bob's socket drop
   all packets during a game. His name was refused as taken for 950 s, and an idle guest's for 195 s.
   So coming back, which the ticket wants for "a dropped connection", may come too late for this kind.
2. **Someone who reconnects may play a round with records that they've never seen.** bob's link went
   dead just before a deal, and he then reset it and came back. He was told "Your records were shown to
   an earlier connection", but they had never reached him, so he couldn't scroll back as README.md says.
3. **Anyone can take the seat of a person who hangs up.** A new connection that gave `ANN` and the
   room's key got ann's seat. Once it quit, her own `join` was refused, since the return was used up.
4. **A lone person's dropped connection ends their game.** With two computer dealers, hanging up and
   joining again 0.1 s later gave a new, empty room. The ticket asks for this.
5. **A short key is no lock.** One connection guessed the key `987654` in 2.4 s, by counting up.
6. **Strangers can keep friends out.** Joining, starting and leaving did it, and so did using up a
   room's joins. With `STET_MEMORY=64M`, 102 idle guests filled the server and kept their places.
7. **A claim begun before a verdict stands in the next round,** if its maker opens that round.

### Tried, with nothing found
- 13,239 rounds at tables of three to six people, over real sockets, against a referee of my own. It
  checked which claims are accepted, the hands, each verdict, its dates or its chain and summary, that
  every link is needed, the scores and the winners.
- 7,018 returns in those games, after leaving, quitting or a reset, in open and locked rooms, on and
  off turn, and again in a second game. Also running out of time twice, and returning without the key.
- Lines of 255 bytes to 1 MiB with either ending, split and half-closed input, 5,000 commands at once,
  names such as `GET` and `BOT1`, numbers just out of range, odd turn times, and a shutdown mid-game.
- Floods of `rooms` from 300 connections with 5,000 rooms open, and of blank or endless lines from 100.
  Computer dealers still moved in about 2 s.
- Five strangers playing as fast as they could for a minute. They didn't cut off a member who read at
  1 Mbit/s and moved at once on their own turns, though README.md warns that they may.

### What's called proved
In a scratch copy, all 252 claims were still proved with these three slips planted together:
- `Room.move_bot` throws away the news of its move, even a verdict, and announces the next dealer's hand.
- `Hall.hurry` makes the computer dealer's move in a copy of the room, so the game never goes on.
- `invite` dismisses a computer dealer.

The program does none of those. README.md now says that the proofs leave them out. When I only added the
leaked hand to a computer dealer's claim, one test of 135 failed, and it's about the clock. The two-deals
test never has a computer dealer move by itself.

## 2027-01-08, at 60f86a9
A second look at the same code. I found two minor bugs in the clocks, and none in the game's rules.
One takes a stalled machine, and the other a large flood. I saw both with `--turn-time 8s`.

### Bug: after the server stalls, people who moved in time lose their seats
**Input.** Within a second or so, 200 tables of three people start games. At 5 s, stop the server with
SIGSTOP, which stands for a paused virtual machine. At 6 s, each opener sends `claim a before 1860`. At
9 s, send SIGCONT.

**Right answer.** Every claim is accepted. Each reached the server's socket with 2 s to spare, and
`rules` says that a seat is lost by a dealer who "takes more than" the turn time.

**What it did.** In two runs, 48 and 64 openers got `You ran out of time, and lost your seat in room …`,
and then `! Join a room first.` for their claim. The others kept their seats. With 100 tables, 8 lost
theirs, and with no stall, none did. They could come back, but that's their one return of the game.

### Bug: a stranger's flood makes the clocks late with just 200 rooms playing
**Input.** 200 guests each play with five computer dealers, as in the last review. A stranger opens N
connections, gives each a name, joins no room, and sends 16 KiB of newlines on each, once.

**Right answer.** Every computer dealer moves in 1 to 3 seconds (rule 12), which README.md says of 200
rooms, and a person is warned before they lose their seat.

**What it did.**

| N | A computer dealer's slowest move | Moves that took over 3 s, of about 3,300 |
|-|-|-|
| 10,000, who send only a name | 2.6 s | none |
| 5,000 | 3.2 s | 1,619 |
| 10,000, in two runs | 4.9 s and 5.3 s | 640 and 543 |
| 14,000 | 6.5 s | 965 |

At 3,000, none was late. At 10,000, one of ten silent people lost their seat with no warning in each run,
and three did when the lines were `look`. The measuring client never lagged by more than 3 ms, and a
bystander's commands were answered within 0.4 s.

These are the symptoms of the last review's bug, from another input, so try a fix on both. That bug also
shows with fewer rooms than it says. With 2,000 rooms, no flood and `--turn-time 5s`, 40 of 400 silent
people lost their seats with no warning. With 1,500 rooms, none of 200 did.

### For the owner to decide
These follow from gaps that README.md names, but it doesn't give these harms.
1. **An opponent can read a stand-in's records, and then play against them.** ann hangs up, and the next
   round is dealt. bob connects again as `ann`, joins, is shown bot1's three records, and hangs up. bot1
   plays on with those records, and the others hear only that ann came and went. A lock doesn't help,
   since bob has the key.
2. **A seat is kept, but a connection isn't.** On a full server, a newcomer took the place of a player who
   had dropped mid-game. She then got `! The server is full.`, so she couldn't come back.

### Tried, with nothing found
- Computer dealers, against a referee of my own, over real sockets: 31,090 rounds and 124,782 of their
  moves, at tables of three to six. It checked every line that one person got, so a leak would have shown.
  Their claims were allowed, they missed no conflict that they could see, and the verdicts, evidence,
  scores and winners were right. They bluffed and challenged on suspicion at every size of table.
- 9,616 takeovers and 5,552 returns in those games, with the returns timed to race the stand-in's move.
- A full server, at `STET_MEMORY` of 16M and 64M, whose tables had piles of 73 claims and whose players
  flooded `look` without reading. They were dropped after a minute, and their names came free.
- Guests who left a line unfinished for 100 s on a full server, while newcomers knocked. All stayed.
- 50,000 connections that sent a name, a join, a start and moves, and closed or reset at once. No name or
  room was left behind. Memory didn't grow then, or while games were started and left without a break.
- 1,435 joins and invitations over 45 s, against a model of 20 in any 10 seconds.
- Floods from up to 100 connections while 200 rooms played: bad and taken names, blank and endless lines,
  `rooms`, and new games.
- Telnet's negotiation and urgent bytes, a byte order mark, NUL, bad UTF-8, and numbers such as `+1850`.
- A kill mid-game and a restart on the same port, and a limit of 256 open files.
