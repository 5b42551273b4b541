# Reviews

## 2027-01-08, at f88d5b2
I found one bug, which takes thousands of rooms, and none in the game's rules.

### Bug: with thousands of rooms playing, the clocks run seconds late
**Input.** Run `tmp/main --listen 127.0.0.1:9000 --turn-time 8s`, where it may open 20,000 files. It
then lets in 14,936 guests. Over five seconds, N guests each join a room of their own, send `invite`
five times, and `start`. On their turn they send `claim a after 1830` if they open, and otherwise
`challenge`. Meanwhile three people play in another room, and the one on turn waits. Watch for a minute.

**Right answer.** README.md and NOTES.md give these rules with no limit on the number of rooms:
- A computer dealer moves 1 to 3 seconds into its turn, and "always moves in time" (rule 12).
- A person is warned when a quarter of their time is left.
- Clocks are checked each second, so only a move that's less than a second late may count.

**What it did,** on four cores:

| N | A computer dealer's slowest move | Moves that took over 3 s |
|-|-|-|
| 2,000 | 2.8 s | none |
| 3,000 | 3.01 s | 12 of 62,236 |
| 5,000 | 3.7 s | about half |
| 10,000 | 6.4 s | about two in five |
| 14,900 | 8.4 s | about nine in ten |

At 10,000 and 14,900, a claim sent 10 s into an 8 s turn was accepted, 8 times of 8. At 14,900, a silent
person kept their seat for up to 12.8 s, and two of four lost it with no warning at all.

The client wasn't the delay. A separate process with just one room saw moves take 3.4 s at 5,000 and
6.4 s at 10,000, while another guest's commands were always answered within 12 ms.

### For the owner to decide
README.md or NOTES.md names each of these gaps. I tried them, and each can hurt a player.
1. **A connection that dies silently keeps its player out for 16 minutes.** I had bob's socket drop
   all packets during a game. His name was refused as taken for 950 s, and an idle guest's for 195 s.
   So coming back, which the ticket wants for "a dropped connection", may come too late for this kind.
2. **Someone who reconnects may play a round with records that they've never seen.** bob's link went
   dead just before a deal, and he then reset it and came back. He was told "Your records were shown to
   an earlier connection", but they had never reached him, so he couldn't scroll back as README.md says.
3. **Anyone can take the seat of a person who hangs up.** A new connection that gave `ANN` and the
   room's key got ann's seat. Once it quit, her own `join` was refused, since the return was used up.
4. **A lone person's dropped connection ends their game.** With two computer dealers, hanging up and
   joining again 0.1 s later gave a new, empty room. The ticket asks for this.
5. **A short key is no lock.** One connection guessed the key `987654` in 2.4 s, by counting up.
6. **Strangers can keep friends out.** Joining, starting and leaving did it, and so did using up a
   room's joins. With `STET_MEMORY=64M`, 102 idle guests filled the server and kept their places.
7. **A claim begun before a verdict stands in the next round,** if its maker opens that round.

### Tried, with nothing found
- 13,239 rounds at tables of three to six people, over real sockets, against a referee of my own. It
  checked which claims are accepted, the hands, each verdict, its dates or its chain and summary, that
  every link is needed, the scores and the winners.
- 7,018 returns in those games, after leaving, quitting or a reset, in open and locked rooms, on and
  off turn, and again in a second game. Also running out of time twice, and returning without the key.
- Lines of 255 bytes to 1 MiB with either ending, split and half-closed input, 5,000 commands at once,
  names such as `GET` and `BOT1`, numbers just out of range, odd turn times, and a shutdown mid-game.
- Floods of `rooms` from 300 connections with 5,000 rooms open, and of blank or endless lines from 100.
  Computer dealers still moved in about 2 s.
- Five strangers playing as fast as they could for a minute. They didn't cut off a member who read at
  1 Mbit/s and moved at once on their own turns, though README.md warns that they may.

### What's called proved
In a scratch copy, all 252 claims were still proved with these three slips planted together:
- `Room.move_bot` throws away the news of its move, even a verdict, and announces the next dealer's hand.
- `Hall.hurry` makes the computer dealer's move in a copy of the room, so the game never goes on.
- `invite` dismisses a computer dealer.

The program does none of those. README.md now says that the proofs leave them out. When I only added the
leaked hand to a computer dealer's claim, one test of 135 failed, and it's about the clock. The two-deals
test never has a computer dealer move by itself.
