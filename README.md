# Dating the Violet Windows

A TCP server for a bluffing game. Three to six antique dealers pile up claims about when a mansion's
five violet panes were fitted, until one of them says that the claims can't all be true.

## Running it

    stet build
    tmp/main --listen 127.0.0.1:9000

Add `--turn-time 90s` to change the three minutes that a turn may take. Nothing is saved, and there
are no accounts or encryption. Each player connects with any line-by-line client:

    nc 127.0.0.1 9000

## Playing
Give a name, and type `join parlor`, or any other room. Once three are there, anyone can type
`start`. `help` lists the commands, `rules` explains the game, and `look` shows where it stands.

The panes are the attic, ballroom, chapel, dairy and entry, and a first letter will do. The deeds
date them all after 1820 and before 1900, and each round you're dealt some private records too. On
your turn, type one of these:

| Move | Meaning |
|-|-|
| `claim attic older chapel 20` | The attic is at least 20 years older. There's also `younger`. |
| `claim attic within chapel 10` | They're at most 10 years apart. |
| `claim attic before 1860` | It was fitted in 1859 or earlier. There's also `after`. |
| `challenge` | No whole years fit the deeds, everyone's records and the whole pile. |

A claim may be a bluff, but it has to go ten years beyond what the deeds and the pile already imply.
If a challenge is right, the last claimant loses the round, and otherwise the challenger does. The
records are laid out, and everyone is shown either dates that work or a chain like this:

    The pile is impossible. These conflict:
      the dairy was fitted after 1840 (ann's claim)
      the dairy is at least 55 years older than the attic (bob's record)
      the attic was fitted before 1895 (cat's record)
    Without the last of these, the attic dates from 1896 at the earliest.
    ann loses the round.

When someone has lost three rounds, those with the fewest losses win.

## What's proved
- A challenge succeeds exactly when no whole years fit the deeds, the records and the claims. The
  judge always finishes, and never panics.
- A verdict's dates satisfy every statement. Its chain can't be satisfied by any years, and always
  has a claim in it.
- The dealt records never contradict each other or the deeds.
- A round's loser is the last claimant if the pile is impossible, and otherwise the challenger. A
  challenge adds one loss, and changes no score but the loser's.
- A game has three to six dealers. Only the one on turn can move, a claim passes the turn to the
  next, and a refused claim or challenge changes nothing.
- A claim made in turn is accepted exactly when the deeds and the pile allow dates that miss it by
  ten years. So a refusal gives away nothing about the records.
- The hand that's picked out to show a dealer has all of their records, and nobody else's.

## What's only tested
- Reading commands, and putting statements and verdicts into words, including the sentence that
  sums up a chain. A separate referee reads the English that players get in generated rounds, and
  checks each verdict and its evidence by another algorithm.
- That each message goes to the right players, so that no record is shown before the challenge.
- That a chain has no needless link.
- Names, rooms, leaving, the turn clock, slow readers, simultaneous moves and shutdown.
- Fifty full tables playing at once, over real sockets.

That a guest's room and a dealer's seat exist is checked at run time, when they're looked up.
