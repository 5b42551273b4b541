const names: List<Name> = ["ann", "bob", "cat", "dan", "eve", "fay"]

// The dealer on turn defies the deeds, and is challenged. Returns that dealer.
fn Game.throw_round(edit self) -> Name {
  loser = @round.on_turn()
  @add_claim(loser, :before(:attic, 1820))
  expect @challenge(@round.on_turn()).loser == loser
  loser
}

test "the loser of a round takes one loss, and opens the next" {
  var game = Game.new(names[..each(3..=6)])
  game.add_claim(game.round.on_turn(), :after(:entry, 1830))
  loser = game.throw_round()
  expect game.seats.filter(seat => seat.losses > 0) == [Seat { dealer: loser, losses: 1 }]
  expect game.round.on_turn() == loser and game.round.pile.is_empty()
}

test "a third loss ends the game, and those with the fewest win" {
  var game = Game.new(names[..4])
  first = game.throw_round()
  game.add_claim(first, :after(:entry, 1830))
  second = game.throw_round()
  _ = game.throw_round()
  expect not game.is_over()

  _ = game.throw_round()
  expect game.is_over()
  expect game.winners() == names[..4].filter(name => name != first and name != second)
}

test "any dealer may open a game" {
  openers = List.filled_by(200, _ => Game.new(names).round.on_turn())
  expect names.all(name => openers.has(name))
}

test "when a dealer leaves, the round is dealt again and the next dealer opens it" {
  (leaver, order) = each(("bob", "cat dan ann"), ("dan", "ann bob cat"))
  var game = Game.new(names[..4])
  game.add_claim(game.round.on_turn(), :after(:entry, 1830))
  rest = Game.without(game.seats, leaver) else panic("three are left")
  expect rest.round.dealers.join(" ") == order and rest.round.pile.is_empty()
}

test "two dealers can't go on" {
  expect Game.without(Game.new(names[..3]).seats, "bob") is none
}
