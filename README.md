# Dating the Violet Windows

This program is a TCP server for a bluffing game. Three to six antique dealers pile up claims about
when a mansion's five violet panes were fitted, until one of them says that the claims can't all be
true. The server then decides who is right, and shows why. You can play with friends, with computer
dealers or with both.

## A first game
Build the server and start it:

    stet build
    tmp/main --listen 127.0.0.1:9000

In another terminal, connect with `nc 127.0.0.1 9000`, or with any other line-by-line client. Type
the five lines that are marked with `>` here, without the mark, to start a game against two computer
dealers.

    Dating the Violet Windows
    What is your name?
    > ann
    Welcome, ann.
    If you're cut off, give this as your name: ann 6a9deyql560p
    Commands:
      rules                          explain the game
      rooms                          list the rooms that have a free seat
      join ROOM                      sit down in a room, or open a new one
      join ROOM KEY                  sit down in a locked room, or open a new one
      invite                         seat a computer dealer in your room
      dismiss                        remove the computer dealer that's listed last
      start                          begin a game in your room
      claim attic older chapel 20    it's at least 20 years older (or say younger)
      claim attic within chapel 10   they're at most 10 years apart
      claim attic before 1860        it was fitted before that year (or say after)
      challenge                      say that the pile is impossible
      look                           show your room, your records and the pile
      leave                          leave your room (a computer dealer plays on)
      quit                           hang up
    The panes are attic, ballroom, chapel, dairy, entry. A first letter will do.
    > join parlor
    ann sits down. Room parlor: ann. A game needs 2 more.
    > invite
    bot1 sits down. Room parlor: ann, bot1. A game needs 1 more.
    > invite
    bot2 sits down. Room parlor: ann, bot1, bot2. Type start to play.
    > start

    == A new round ==
    Losses (out of 3): ann 0, bot1 0, bot2 0.
    The deeds: every pane was fitted after 1820 and before 1900.
    Your records:
      the dairy was fitted before 1860
      the ballroom is at least 15 years older than the attic
      the entry was fitted before 1850
    Your turn: make the first claim.

Three things there vary by chance: the pass after your name, your three records, and the last line.
If a computer dealer is drawn to open, that line is `It's bot1's turn.` or `It's bot2's turn.`, and
its move follows in about two seconds. When it's your turn, try `claim attic before 1860`, or
`challenge` if somebody has made a claim. Type `quit` when you've had enough, and stop the server
with Ctrl-C.

## Running the server
Add `--turn-time 90s` to change the three minutes that a turn may take. It has to be at least `5s`.
The server exits with 2 if an option is bad or missing, and with 1 if it can't listen. It saves
nothing, and has no accounts or encryption.

It lets in about 1,600 guests for each GB of memory (the machine's, or `STET_MEMORY`), if it may
open that many sockets. Anyone else is told that the server is full.

## Playing
Give a name, and type `join parlor`, or any other room. Friends join the same room, and once three
dealers are there, anyone can type `start`. No newcomer can join during a game. `help` lists the
commands, `rules` explains the game, and `look` shows where it stands.

Your welcome has a pass, which is 12 random letters or digits, in a line like
`If you're cut off, give this as your name: ann k3v9x0qm27ta`. Keep it to yourself. A name by itself
gets a new pass each time. If you give a free name with a pass, you keep that pass. Case is ignored.

To keep strangers out, open the room with a key, as in `join parlor x7plum42kq9wz3ab`. Everyone then
has to give that key each time that they join, and `rooms` leaves the room out. The lock lasts until
the room empties. A key is 1 to 16 letters or digits, and case is ignored. Guesses aren't limited, so
a key should be long. If a room of that name is already open to all, you're told so and not seated.

A room accepts at most 20 joins in any 10 seconds, so that nobody can flood its members by coming
and going. If it's too busy, try again in a few seconds.

The panes are the attic, ballroom, chapel, dairy and entry, and a first letter will do. The deeds
date them all after 1820 and before 1900, and each round you're dealt some private records too. On
your turn, type one of these:

| Move | Meaning |
|-|-|
| `claim attic older chapel 20` | The attic is at least 20 years older. There's also `younger`. |
| `claim attic within chapel 10` | They're at most 10 years apart. |
| `claim attic before 1860` | It was fitted in 1859 or earlier. There's also `after`. |
| `challenge` | No whole years fit the deeds, everyone's records and the whole pile. |

A claim may be a bluff, but it has to go ten years beyond what the deeds and the pile already imply.
If a challenge is right, the last claimant loses the round, and otherwise the challenger does. The
records are laid out, and everyone is shown either dates that work or a chain like this:

    The pile is impossible. These conflict:
      the dairy was fitted after 1840 (ann's claim)
      the dairy is at least 55 years older than the attic (bob's record)
      the attic was fitted before 1895 (cat's record)
    Without the last of these, the attic dates from 1896 at the earliest.
    ann loses the round.

The loser opens the next round. When someone has lost three, those with the fewest losses win.

## The clock
A dealer who takes too long over a turn loses their seat. The server checks the clocks four times a
second. When it finds that your time is up, it waits one more second before it takes your seat, and
any move that it reads by then counts. So a move that you sent in time survives a pause of the
server, however long, and one that's about a second late may count too. A move that's refused doesn't
restart your clock.

You're warned once, when a quarter of your time is left. If the server is paused or busy, the warning
comes late, but always at least a second before you lose your seat. If you replace your connection
later in that turn, the new one is warned too.

The clocks are punctual, so that computer dealers keep to 3 seconds, only up to a certain load. That
load varies with the machine and the run. The table gives a computer dealer's slowest move in three
sets of measurements. Each was on four cores, with one person and five computer dealers in each room.

| Rooms | Other guests | The first runs | The owner's runs | The latest runs |
|-|-|-|-|-|
| 5,000 | none | 2.3 s | 2.8 and 2.9 s | 3.9 to 5.1 s, in three runs |
| 200 | 10,000, who each send 16 KiB of newlines | 2.3 s | 3.2 to 3.5 s, in six runs | 4.2 to 4.6 s, in four runs |
| 10,000 | none | 3.7 s | | |
| 200 | 14,000, who each send 16 KiB of `look` | 3.9 s | | |
| 14,900 | none | 4.0 s | | |

slow/load.stet measures the first two rows on your own machine, and fails if a move takes over 3
seconds. It failed on the second row for the owner, and on both in the latest runs.

## Computer dealers
Between games, any member can type `invite` to seat a computer dealer, or `dismiss` to remove the one
that's listed last. They're named `bot1` to `bot5`, which no guest can be. They count toward the three
to six, and stay between games. An invitation needs no key, and counts as one of the room's joins.

If you leave, hang up or run out of time during a game, a computer dealer takes over your seat,
records, losses and claims, and the round goes on. If it was your turn, that dealer's begins, and
otherwise the turn and its clock run on. When a room's last person goes, the room goes too, with its
game and its computer dealers.

A computer dealer moves 1 to 3 seconds into its turn, by the same rules as you, and sees only what you
would in its seat. It always challenges a pile that's impossible with the deeds and its own records.
Otherwise it guesses at the others' records, and mostly makes a claim that fits its guesses. Sometimes
it bluffs, and sometimes it challenges on suspicion.

## Coming back
If you're cut off, connect again and give your name and pass. If the server hasn't noticed that you
went, the new connection replaces the old. You get the welcome and what `look` would show, with no
`join` or key. Your room, seat and clock are untouched, nobody else hears of it, and you can do it as
often as you need. The old connection is sent `! You connected again elsewhere.` and closed. A name
that's in use is refused to anyone without its pass.

If you went during a game that's still on, `join` the room again, with its key if it's locked. If
you've hung up since, first give your name and pass, or you're refused like any stranger. You take
your seat back from the computer dealer that took over from you, with its records, losses and claims
as they are by then, and you're shown those records and where the game stands. If it was that
dealer's turn, yours begins. Otherwise the turn and its clock run on.

You can do that once in a game, even at a table of six. It counts as one of the room's joins, so a
busy room refuses it, but a refusal doesn't use up your chance. Once the game is over, your `join` is
an ordinary one, and the computer dealer stays.

## Limits
- Nobody can call off a game. A stranger who joins two people, starts and leaves has put them in a
  game that keeps their friends out, until they finish it or both leave.
- Someone who takes your name while it's free can't have your seat, but keeps you out of it for as
  long as they stay.
- A full server can keep a dropped player out, since a seat is kept but a connection isn't.
- A pause of the server doesn't stop your clock. If your time runs out during one, you have only that
  last second once it's over. A move that was sent in time can still be lost if the server can't read
  it in that second, because it's paused again or overloaded.
- A line counts for the round in which it arrives. If a round ends while you type a claim, and you
  open the new one, the claim stands.
- Idle guests can fill a server, since anyone who has given a name may stay for ever.
- People's playing isn't limited. Strangers can play so fast that the news cuts off a member on a
  slow line, and only a key keeps them out.
- One guest may use up an open room's joins, and so keep others out.

## What's proved
`stet prove --thorough` proves the brief's three rules for every deal and every pile:

1. **A challenge succeeds exactly when no whole years fit** the deeds, the records and the claims.
2. **Every verdict comes with evidence.** Its dates satisfy every statement, or else no years can
   satisfy its chain, which always has a claim in it.
3. **The dealt records never contradict** each other or the deeds.

It also proves these, and `stet prove --list-claims` has their exact terms:

- **Moves.** A move is accepted exactly when the rules allow it, and a refused one changes no game.
  Turns, losses and winners follow the rules, and when a person challenges, every person in the room
  is sent the verdict.
- **Seats.** A game has three to six dealers, and a guest has one seat at most. No guest's command or
  departure unseats another person.
- **Joining.** Only your own `join` seats you, and it takes the key of a locked room. A refused
  join, invitation or dismissal changes no room and no outbox. The compiler checks that a key, once
  it has been read, can't be put in a message.
- **Going and coming back.** A takeover or a return changes no records, claims or losses. A seat is
  taken back only once in a game, and only with its owner's name and pass.
- **Passes.** A pass is put in no message but its guest's welcome. Only a guest's newest connection
  acts for them, and replacing one changes no room, game or clock.
- **The clock.** Each turn gets the whole time. Nobody loses their seat to the clock until a second
  after their warning, however late the checks are.
- **Games end.** The dealer on turn always has a move. A round has at most 365 claims, and a game at
  most 6,588 moves, though those limits are loose.
- **Computer dealers.** One chooses from chance and what its seat is shown, and the rules accept its
  move. It always challenges a pile that's impossible with the deeds and its own records.
- **Private records.** Until a challenge is accepted, a room tells you the same whatever records the
  others hold. If you come back, you learn only your own seat's.

The proofs begin once a command has been read, and end at each guest's outbox, where messages wait to
be sent. They cover the facts that go into a message, and not its wording. They leave out what follows
a computer dealer's move, including its news.

The proof about private records doesn't cover any kind of message that's added later, how long a reply
takes, or just when a guest who has stopped reading is cut off, which depends on the length of all
that they were sent. Since all the records are true of the same dates, your own hand does hint at the
others'. So does any dealer's choice of move, including a computer dealer's.

## What's only tested
`stet test --thorough --scripts` tests the rest.

- **Words.** Tests cover the reading of commands, and the wording of statements, scores and verdicts.
  A separate referee checks the English of generated rounds by another algorithm, and a plain tally
  checks whole games. The size of a hand, who may open, and a chain's having no needless link are
  only tested too.
- **Other leaks.** Two games with different deals get the same commands, and all that each guest is
  sent is compared, including the list of rooms. The news of moves that computer dealers choose is
  only checked in sample games.
- **Connections.** Tests check that a connection acts under its guest's name, is sent their news and
  refusals, and has them depart when it ends. They also cover names, the drawing of passes, what a
  replaced connection and its successor are sent, long lines, slow readers, simultaneous moves,
  shutdown and the exit codes.
- **Joining.** A plain model answers the same generated joins, returns, invitations and dismissals as
  the server. That checks the commands themselves, the limit of 20 joins, the order of refusals, which
  name a computer dealer gets, what each member hears, and that a lock goes with its room. Other tests
  check that `rooms` leaves out locked rooms, that a room's count of joins goes with it, and that
  comings and goings don't cut off a guest who reads at 1 Mbit/s.
- **The clock.** Tests check that every room is checked four times a second, that a warning reaches
  the socket promptly, and that a move sent during a pause is read in time.
- **Computer dealers.** Tests check that their choosing finishes with no panic, that the game
  carries on from their moves, and that they vary their claims, bluff and challenge on suspicion.
  Against two of them for 2,000 rounds, a player who always challenges loses about 76%, and one who
  makes any claim that might be true loses about 44%.
- **Load.** Over real sockets, 50 full tables play at once, computer dealers keep to 1 to 3 seconds in
  200 rooms, 200 tables keep their seats through a pause, and silent people are warned in time while
  2,000 rooms play. A full server has enough memory when all of its guests stop reading, though to
  fill their outboxes that script has to run the connection code in its own process.

## What's checked at run time
The server checks that a guest or a room exists when it's looked up, that someone who joins a room
isn't in it yet and that someone who leaves it is, that neither is a computer dealer, that a room
which isn't busy can count a join, and that a takeover is for a game in progress. It panics if not.
Only the judge and the naming of computer dealers are proved never to panic, and the judge is proved
to finish. A panic in a command ends that guest's connection, and the command changes nothing. One
in a computer dealer's move is logged, and it chooses again at the next check.
