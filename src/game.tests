import ./pass { draw_pass }

const names: List<Name> = ["ann", "bob", "cat", "dan", "eve", "fay"]

// The dealer on turn defies the deeds, and is challenged. Returns that dealer.
fn Game.throw_round(edit self) -> Name {
  loser = @round.on_turn()
  @add_claim(loser, :before(:attic, 1820))
  expect @challenge(@round.on_turn()).loser == loser
  loser
}

test "the loser of a round takes one loss, and opens the next" {
  var game = Game.new(names[..each(3..=6)])
  game.add_claim(game.round.on_turn(), :after(:entry, 1830))
  loser = game.throw_round()
  expect game.seats.filter(seat => seat.losses > 0)
    == [Seat { dealer: loser, owner: loser, losses: 1 }]
  expect game.round.on_turn() == loser and game.round.pile.is_empty()
}

test "a third loss ends the game, and those with the fewest win" {
  var game = Game.new(names[..4])
  first = game.throw_round()
  game.add_claim(first, :after(:entry, 1830))
  second = game.throw_round()
  _ = game.throw_round()
  expect not game.is_over()

  _ = game.throw_round()
  expect game.is_over()
  expect game.winners() == names[..4].filter(name => name != first and name != second)
}

test "any dealer may open a game" {
  openers = List.filled_by(200, _ => Game.new(names).round.on_turn())
  expect names.all(name => openers.has(name))
}

test "whoever takes over a seat gets its place, losses, records and claims" {
  var game = Game.new(names[..each(3, 6)])
  leaver = game.throw_round()
  game.add_claim(leaver, :after(:entry, 1830))
  before = game.round.view(leaver)
  at = seat_of(game.seats, leaver)

  pass = draw_pass()
  game.hand_over(leaver, "bot1", pass)
  after = game.round.view("bot1")
  expect game.seats[at]
    == Seat { dealer: "bot1", owner: leaver, losses: 1, comeback: :kept_for(pass) }
  expect after.hand == before.hand and after.on_turn == before.on_turn
  expect after.pile == [Claim { maker: "bot1", statement: :after(:entry, 1830) }]
  expect game.round.view(leaver).hand.is_empty()
}
