import ./statement { Pane }

// Between them, bob's and cat's records put the chapel in 1871 at the earliest.
fn sample() -> Round {
  Round {
    dealers: ["ann", "bob", "cat"],
    pile: [],
    records: [
      Record { holder: "ann", statement: :before(:dairy, 1860) },
      Record { holder: "bob", statement: :after(:attic, 1850) },
      Record { holder: "cat", statement: :older(:attic, :chapel, 20) },
    ],
  }
}

test "the turn goes round the table" {
  var round = sample()
  round.add_claim("ann", :after(:entry, 1830))
  round.add_claim("bob", :after(:entry, 1840))
  round.add_claim("cat", :after(:entry, 1850))
  expect round.on_turn() == "ann"
  expect round.pile.map(made => made.maker) == ["ann", "bob", "cat"]
}

test "a move is refused out of turn, and so is a challenge to an empty pile" {
  var round = sample()
  expect round.add_claim("bob", :after(:entry, 1850)) fails :not_your_turn
  expect round.challenge("ann") fails :nothing_to_challenge
  round.add_claim("ann", :after(:entry, 1850))
  expect round.challenge(each("ann", "cat", "zed")) fails :not_your_turn
}

test "a claim has to go beyond the deeds and the pile, but may repeat or defy a record" {
  var round = sample()
  expect round.add_claim("ann", :after(:entry, 1829)) fails :too_timid
  round.add_claim("ann", :before(:dairy, 1860))
  expect round.add_claim("bob", :before(:dairy, 1860)) fails :too_timid
  round.add_claim("bob", :before(:attic, 1840))
}

test "a pile that everyone can see is impossible has to be challenged" {
  var round = sample()
  round.add_claim("ann", :before(:entry, 1820))
  expect round.add_claim("bob", :after(:attic, 1880)) fails :must_challenge
  expect round.challenge("bob").loser == "ann"
}

test "a challenge counts the records of dealers who had no part in it" {
  (year, loser) = each((1871, "ann"), (1872, "bob"))
  var round = sample()
  round.add_claim("ann", :before(:chapel, year))
  expect round.challenge("bob").loser == loser
}

test "a dealer who adds to an impossible pile takes the blame for it" {
  var round = sample()
  round.add_claim("ann", :before(:chapel, 1860))
  round.add_claim("bob", :after(:entry, 1850))
  expect round.challenge("cat").loser == "bob"
}

test "a view has only that dealer's records" {
  expect sample().view("bob").hand == [:after(:attic, 1850)]
  expect sample().view("zed").hand.is_empty()
}

test "dealers who make the smallest claims that they can soon run out of them" {
  var round = sample()
  for year in 1820..=1890 {
    for pane in Pane.all {
      round.add_claim(round.on_turn(), :after(pane, year)) catch :too_timid {}
    }
  }

  expect round.pile.size == 35
  round.add_claim(round.on_turn(), :after(:attic, 1900))
  expect round.add_claim(round.on_turn(), :after(:entry, 1900)) fails :must_challenge
}
