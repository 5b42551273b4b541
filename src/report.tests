import ./deal { Record }
import ./judge { judge }
import ./referee { check_verdict }
import ./statement { Statement }

// The verdict on one claim of ann's, where bob has a record that the attic is after 1850.
fn verdict_on(statement: Statement, loser: Name) -> Text {
  record = Record { holder: "bob", statement: :after(:attic, 1850) }
  verdict(Showdown {
    challenger: "bob",
    loser,
    records: [record],
    pile: [Claim { maker: "ann", statement }],
    verdict: judge(deeds + [record.statement, statement]),
  })
}

test "a failed challenge shows dates that work" {
  expect verdict_on(:older(:attic, :chapel, 20), "bob") == """
    bob challenges! The records are laid out:
      the attic was fitted after 1850 (bob's record)
    The pile is possible. These dates fit every claim and record:
      attic 1851, ballroom 1821, chapel 1871, dairy 1821, entry 1821
    bob loses the round.
    """
}

test "a successful challenge shows the chain, and where each link came from" {
  expect verdict_on(:older(:attic, :chapel, 50), "ann") == """
    bob challenges! The records are laid out:
      the attic was fitted after 1850 (bob's record)
    The pile is impossible. These conflict:
      the attic was fitted after 1850 (bob's record)
      the attic is at least 50 years older than the chapel (ann's claim)
      the chapel was fitted before 1900 (the deeds)
    Without the last of these, the chapel dates from 1901 at the earliest.
    ann loses the round.
    """
}

test "the referee agrees with a chain that makes a pane older than itself" {
  record = Record { holder: "bob", statement: :within(:attic, :dairy, 5) }
  made = Claim { maker: "ann", statement: :older(:dairy, :attic, 12) }
  text = verdict(Showdown {
    challenger: "bob",
    loser: "ann",
    records: [record],
    pile: [made],
    verdict: judge(deeds + [record.statement, made.statement]),
  })

  expect text.contains("7 years older than itself.")
  check_verdict(text, ["{record.statement.sentence()} (bob's record)", cite_claim(made)])
}

expect explain(:older_than_itself(:dairy, 5))
  == "That would make the dairy 5 years older than itself."

test "a position has the losses, the reader's records, the pile and the turn" {
  view = View {
    hand: [:before(:dairy, 1860)],
    pile: [Claim { maker: "ann", statement: :within(:dairy, :entry, 5) }],
    on_turn: "bob",
  }

  expect turn("ann", view) == "It's bob's turn."
  seats = [Seat { dealer: "ann", owner: "ann", losses: 2 }, Seat { dealer: "bob", owner: "bob" }]
  expect position("bob", seats, view) == """
    Losses (out of 3): ann 2, bob 0.
    The deeds: every pane was fitted after 1820 and before 1900.
    Your records:
      the dairy was fitted before 1860
    The pile:
      the dairy and the entry are at most 5 years apart (ann's claim)
    Your turn: claim or challenge.
    """
}

expect ending([], ["ann"]).ends_with("The game is over: ann wins.")
expect ending([], ["ann", "cat"]).ends_with("The game is over: ann and cat share the win.")
