# Dating the Violet Windows

A TCP server for a bluffing game. Three to six antique dealers pile up claims about when a mansion's
five violet panes were fitted, until one of them says that the claims can't all be true.

## Running it

    stet build
    tmp/main --listen 127.0.0.1:9000

Add `--turn-time 90s` to change the three minutes that a turn may take. Nothing is saved, and there
are no accounts or encryption. Each player connects with any line-by-line client:

    nc 127.0.0.1 9000

It lets in about 1,600 guests for each GB of memory (the machine's, or `STET_MEMORY`), if it may
open that many sockets. Anyone else is told that the server is full.

## Playing
Give a name, and type `join parlor`, or any other room. Once three are there, anyone can type
`start`. `help` lists the commands, `rules` explains the game, and `look` shows where it stands.

Your welcome has a pass, which is 12 random letters or digits, in a line like
`If you're cut off, give this as your name: ann k3v9x0qm27ta`. Keep it to yourself. A name by itself
gets a new pass each time. If you give a free name with a pass, you keep that pass. Case is ignored.

To keep strangers out, open the room with a key, as in `join parlor x7plum42kq9wz3ab`. Everyone then
has to give that key each time that they join, and `rooms` leaves the room out. The lock lasts until
the room empties. A key is 1 to 16 letters or digits, and case is ignored. Guesses aren't limited, so
a key should be long. If a room of that name is already open to all, you're told so and not seated.

A room accepts at most 20 joins in any 10 seconds, so that nobody can flood its members by coming
and going. If it's too busy, try again in a few seconds.

The panes are the attic, ballroom, chapel, dairy and entry, and a first letter will do. The deeds
date them all after 1820 and before 1900, and each round you're dealt some private records too. On
your turn, type one of these:

| Move | Meaning |
|-|-|
| `claim attic older chapel 20` | The attic is at least 20 years older. There's also `younger`. |
| `claim attic within chapel 10` | They're at most 10 years apart. |
| `claim attic before 1860` | It was fitted in 1859 or earlier. There's also `after`. |
| `challenge` | No whole years fit the deeds, everyone's records and the whole pile. |

A claim may be a bluff, but it has to go ten years beyond what the deeds and the pile already imply.
If a challenge is right, the last claimant loses the round, and otherwise the challenger does. The
records are laid out, and everyone is shown either dates that work or a chain like this:

    The pile is impossible. These conflict:
      the dairy was fitted after 1840 (ann's claim)
      the dairy is at least 55 years older than the attic (bob's record)
      the attic was fitted before 1895 (cat's record)
    Without the last of these, the attic dates from 1896 at the earliest.
    ann loses the round.

When someone has lost three rounds, those with the fewest losses win.

## The clock
A dealer who takes too long over a turn loses their seat. The server checks the clocks four times a
second. When it finds that your time is up, it waits one more second before it takes your seat, and
any move that it reads by then counts. So a move that you sent in time survives a pause of the
server, however long, and one that's about a second late may count too.

You're warned once, when a quarter of your time is left. If the server is paused or busy, the warning
comes late, but always at least a second before you lose your seat. If you replace your connection
later in that turn, the new one is warned too.

The clocks are punctual, so that computer dealers keep to 3 seconds, with up to 5,000 rooms playing,
or with 200 while 10,000 guests each send 16 KiB of newlines. Beyond that they may run late. These
were measured on four cores, with one person and five computer dealers in each room:

| Rooms | Other guests | A computer dealer's slowest move |
|-|-|-|
| 5,000 | none | 2.3 s |
| 200 | 10,000, who each send 16 KiB of newlines | 2.3 s |
| 10,000 | none | 3.7 s |
| 200 | 14,000, who each send 16 KiB of `look` | 3.9 s |
| 14,900 | none | 4.0 s |

slow/load.stet checks the first two on your own machine.

## Computer dealers
Between games, any member can type `invite` to seat a computer dealer, or `dismiss` to remove the one
that's listed last. They're named `bot1` to `bot5`, which no guest can be. They count toward the three
to six, and stay between games. An invitation needs no key, and counts as one of the room's joins.

If you leave, hang up or run out of time during a game, a computer dealer takes over your seat,
records, losses and claims, and the round goes on. When a room's last person goes, the room goes too,
with its game and its computer dealers.

A computer dealer moves 1 to 3 seconds into its turn, by the same rules as you, and sees only what you
would in its seat. It always challenges a pile that's impossible with the deeds and its own records.
Otherwise it guesses at the others' records, and mostly makes a claim that fits its guesses. Sometimes
it bluffs, and sometimes it challenges on suspicion.

## Coming back
If you're cut off, connect again and give your name and pass. If the server hasn't noticed that you
went, the new connection replaces the old. You get the welcome and what `look` would show, with no
`join` or key. Your room, seat and clock are untouched, nobody else hears of it, and you can do it as
often as you need. The old connection is sent `! You connected again elsewhere.` and closed. A name
that's in use is refused to anyone without its pass.

If you went during a game that's still on, `join` the room again, with its key if it's locked. If
you've hung up since, first give your name and pass, or you're refused like any stranger. You take
your seat back from the computer dealer that took over from you, with its records, losses and claims
as they are by then, and you're shown those records and where the game stands. If it was that
dealer's turn, yours begins. Otherwise the turn and its clock run on.

You can do that once in a game, even at a table of six. It counts as one of the room's joins, so a
busy room refuses it, but a refusal doesn't use up your chance. Once the game is over, your `join` is
an ordinary one, and the computer dealer stays.

## Limits
- Nobody can call off a game. A stranger who joins two people, starts and leaves has put them in a
  game that keeps their friends out, until they finish it or both leave.
- Someone who takes your name while it's free can't have your seat, but keeps you out of it for as
  long as they stay.
- A full server can keep a dropped player out, since a seat is kept but a connection isn't.
- A pause of the server doesn't stop your clock. If your time runs out during one, you have only that
  last second once it's over. A move that was sent in time can still be lost if the server can't read
  it in that second, because it's paused again or overloaded.
- A line counts for the round in which it arrives. If a round ends while you type a claim, and you
  open the new one, the claim stands.
- Idle guests can fill a server, since anyone who has given a name may stay for ever.
- People's playing isn't limited. Strangers can play so fast that the news cuts off a member on a
  slow line, and only a key keeps them out.
- One guest may use up an open room's joins, and so keep others out.

## What's proved
The proofs begin once a command has been read, and end at each guest's outbox, where messages wait to
be sent. They cover the facts that go into a message, and not its wording.

They leave out what follows a computer dealer's move. That the game carries on from it, and that the
room is sent its claim or verdict and nothing more, is only tested.

**Verdicts**
- A challenge succeeds exactly when no whole years fit the deeds, the records and the claims. The
  judge always finishes, and never panics.
- A verdict's dates satisfy every statement. Its chain can't be satisfied by any years, and always
  has a claim in it. When a person challenges, every person in the room is sent the verdict.
- The dealt records never contradict each other or the deeds.

**Moves and scores**
- A claim is accepted exactly when it's made in turn, and the deeds and the pile allow dates that
  miss it by ten years. It then goes on the pile, and the turn passes to the next seat. A challenge
  is accepted exactly when it's made in turn and there's a claim. A refused move changes no game.
- A round's loser is the last claimant if the pile is impossible, and otherwise the challenger. They
  take one loss, nobody else's score changes, and they open the next round.
- A challenge ends the game exactly when it brings a third loss. The winners are all those with the
  fewest losses. There's always one, and it's never the dealer who lost three.

**Seats**
- A game has three to six dealers. They're just the room's members, each once, and they play in the
  order that they're listed. A guest is in one room at most, and in none once they've departed.
- A person who leaves loses their seat, and no guest's command or departure unseats another person.
  Every room has a person in it.
- When a person goes, their room's game goes on exactly if another is left. A computer dealer's name
  then replaces theirs, and nothing else about the seats, losses, records, pile or turn changes. The
  clock restarts if it was their turn, and otherwise runs on.

**Joining**
- A guest comes to sit in a room only by their own `join`, with its key if it's locked and with none
  if it isn't. A room's lock doesn't come, go or change while anyone is in it.
- A room lets a guest in exactly when the key is right, it isn't busy, and either it has a free seat
  and no game, or a seat is being kept for their name and pass. Working out whether it's busy is only
  tested.
- A room accepts an invitation exactly when it would let in a newcomer with the right key, and seats a
  computer dealer last. It accepts a dismissal exactly when it has a computer dealer and no game, and
  removes just the one that's listed last. That typing `invite` or `dismiss` asks the room to do so is
  only tested.
- A guest is always refused a computer dealer's name.
- A refused join, invitation or dismissal changes no room and no outbox. That its sender is then told
  why is only tested.
- Once a key has been read, it can't be put in a message. The compiler checks that outside
  src/room_key.stet, it can only be compared with another.

**Passes**
- A name is accepted exactly when it isn't a computer dealer's, and is either free or given with its
  holder's pass. A guest has the pass that they gave, if any, and it doesn't change while they're here.
- Replacing a connection changes no room, game or clock, and nobody else's outbox.
- Once it has been welcomed, a connection changes nothing unless it's its guest's newest. That the old
  one is told so and closed, and that the new one is shown the room, are only tested.
- A pass is put in no message but its own guest's welcome, which shows a room only as that guest may
  see it. How passes are drawn is only tested.

**Coming back**
- Nobody gets into a game in progress without the pass that their name had when it went from that game.
- When a person goes from a game that carries on, their seat is kept for them, unless they've already
  taken it back. No seat is taken back twice in a game, and a new game begins with none kept or used.
- Coming back replaces the computer dealer in the seat where that person began the game. Nothing else
  about the seats, losses, records, pile or turn changes. The clock restarts if it was that dealer's
  turn, and otherwise runs on. That they're then shown the table is only tested.

**Nobody can hold up a game**
- A round has at most 365 claims, and a game at most 6,588 moves. Those limits are loose, and only
  show that play ends. The dealer on turn always has a move that's accepted.
- Each turn starts with the whole time. During a game, only an accepted move, a takeover or a return
  restarts the clock. A refused move or a warning doesn't.
- When a room's clock is checked, a person on turn is warned exactly if no more than a quarter of their
  time is left and they haven't been yet. A later check notes that their time is up. They're unseated
  exactly when one comes a second or more after that, and no other person is. So nobody loses their
  seat to the clock until a second after their warning, however late the checks are.
- That every room is checked four times a second, that a warning goes promptly from the outbox to the
  socket, and that a move sent during a pause is read in time are only tested.

**Computer dealers**
- When a room's clock is checked 1.5 seconds or more into a computer dealer's turn, it chooses a move
  that the rules accept. It's never unseated for being late. That its choosing always finishes, with
  no panic, is only tested.
- Its move is chosen from chance, its own records, the pile and who is playing, and nothing else.
- It challenges whenever the deeds, the pile and its own records are impossible together.
- There's always a name free for a new one.

**Private records** (src/secrecy.stet)
- Until a challenge is accepted, all that a room tells a guest is the same whatever records the
  others hold. That covers a round's opening, `look`, the room's line in `rooms`, each refusal, the
  warning, and the news of a person's claim, an invitation, a departure, a takeover or a return. It
  doesn't cover the news of a computer dealer's move, or any kind of message that's added later.
- A guest who comes back may learn their own seat's records, and no others. One who has their name
  but another pass learns none.
- `look` shows a room only as the guest who asked may see it, and shows that to nobody else. Each of
  a room's messages goes to the outbox of just the guest that it's for.
- The hand that's picked out to show a dealer has all of their records, and nobody else's.

That doesn't cover how long a reply takes, or just when a guest who has stopped reading is cut off,
which depends on the length of all that they were sent. And since all the records are true of the
same dates, your own hand does hint at the others'. So does any dealer's choice of move, including a
computer dealer's.

## What's only tested
- Reading commands, and putting statements, scores and verdicts into words, including the sentence
  that sums up a chain. A separate referee reads the English that players get in generated rounds,
  and checks each verdict and its evidence by another algorithm. A plain tally does the same for the
  scores, openers and winners of whole games.
- That nothing else the server sends, such as the whole list of rooms, gives a record away. Two games
  with different deals get the same generated commands, and all that each guest is sent is compared.
  That leaves out the moves that computer dealers choose, whose news is only checked in sample games.
- That a connection acts under its own guest's name, is sent that guest's outbox even partway through
  a line, and has them depart when it ends.
- The limit of 20 joins in 10 seconds, the order of refusals, which name a computer dealer gets, what
  each member hears of a return, and that a lock goes with its room. A plain model answers the same
  generated joins, returns, invitations and dismissals.
- How well computer dealers play, and that they vary their claims, bluff and challenge on suspicion.
  Against two of them for 2,000 rounds, a player who always challenges loses about 76%, and one who
  makes any claim that might be true loses about 44%.
- That every computer dealer moves in 1 to 3 seconds while 200 rooms play, over real sockets.
- That `rooms` neither lists nor counts locked rooms, and that a room's count of joins goes with it.
- That joining, starting and leaving don't cut off a guest who reads at 1 Mbit/s, both for generated
  patterns and over real sockets.
- That a chain has no needless link, the size of a hand, and that anyone may open a game.
- That 200 tables keep their seats through a pause, and that silent people are warned in time while
  2,000 rooms play, over real sockets.
- Names, the limits on a line, when the warning comes, slow readers, simultaneous moves and shutdown.
- Fifty full tables playing at once, over real sockets.
- That a full server has enough memory when all of its guests stop reading. To fill their outboxes
  too, the script also runs the server's connection code in its own process.

## What's checked at run time
That a guest or a room exists when it's looked up, that someone who joins a room isn't in it yet and
that someone who leaves it is, that neither is a computer dealer, that a room which isn't busy can
count a join, and that a warning, a last second or a takeover is for a game in progress. Only the
judge and the naming of computer dealers are proved never to panic. A panic in a command ends that
guest's connection, and the command changes nothing. One in a computer dealer's move is logged, and
it chooses again at the next check.
