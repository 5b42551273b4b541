// A game: rounds are played until one dealer has lost three of them.
import ./deal { max_dealers, min_dealers }
import ./name { Name, are_distinct }
import ./round { BadMove, Round, Showdown }
import ./statement { Statement }

pub const max_losses = 3

pub data Seat { dealer: Name, losses: Size = 0 }

pub type Game {
  pub readonly seats: List<Seat>,  // In order round the table.
  pub readonly round: Round,
}
  claim min_dealers <= @seats.size <= max_dealers
  claim are_distinct(dealers_in(@seats))
  claim is_same_ring(@round.dealers, dealers_in(@seats))

pub spec fn dealers_in(seats: [Seat]) -> [Name] { seats.map(seat => seat.dealer) }

// They have the same people in the same order round the table, whoever is listed first.
pub spec fn is_same_ring(order: [Name], dealers: [Name]) -> Bool {
  any at in 0..dealers.size { order == ring_from(dealers, at) }
}

spec fn ring_from(dealers: [Name], first: Int) -> [Name] {
  require 0 <= first < dealers.size

  dealers[first..] + dealers[..first]
}

pub fn Game.new(dealers: [Name]) -> Game {
  require min_dealers <= dealers.size <= max_dealers
  proved require are_distinct(dealers)
  claim dealers_in(result.seats) == dealers

  seats = dealers.map(dealer => Seat { dealer })
  Game { seats, round: deal_round(seats, Random.below(seats.size)) }
}

fn deal_round(seats: [Seat], opener: Int) -> Round {
  require 0 <= opener < seats.size
  proved require are_distinct(dealers_in(seats))
  claim result.dealers == ring_from(dealers_in(seats), opener) and result.pile.is_empty()

  Round.new((seats[opener..] + seats[..opener]).map(seat => seat.dealer))
}

fn seat_of(seats: [Seat], dealer: Name) -> Size {
  seats.find_where(seat => seat.dealer == dealer) else panic("the dealer has no seat")
}

pub fn Game.is_over(self) -> Bool { @seats.any(seat => seat.losses >= max_losses) }

// The dealers who have lost the fewest rounds.
pub fn Game.winners(self) -> List<Name> {
  @seats.filter(seat => @seats.all(other => seat.losses <= other.losses)).map(seat => seat.dealer)
}

pub fn Game.add_claim(edit self, maker: Name, statement: Statement) fails BadMove {
  proved require not @is_over()
  claim @seats == old @seats
  claim if fails { identical(self, old self) }

  proof turn_keeps_ring(dealers_in(@seats), @round.dealers)
  @round.add_claim(maker, statement)
}

proof fn turn_keeps_ring(dealers: [Name], order: [Name]) {
  require is_same_ring(order, dealers)
  claim is_same_ring(order[1..] + [order[0]], dealers)

  prove every at in 0..dealers.size {
    ring_from(dealers, at)[1..] + [dealers[at]] == ring_from(dealers, (at + 1) % dealers.size)
  }
}

// Settles the round. Unless that ends the game, its loser opens the next.
pub fn Game.challenge(edit self, challenger: Name) -> Showdown fails BadMove {
  proved require not @is_over()
  claim if fails { identical(self, old self) }
  claim @seats.size == old @seats.size
  claim if succeeds { total_losses(@seats) == total_losses(old @seats) + 1 }
  claim if succeeds {
    every at, seat in old @seats {
      if seat.dealer != result.loser { @seats[at] == seat }
    }
  }

  showdown = @round.challenge(challenger)
  at = seat_of(@seats, showdown.loser)
  @seats[at].losses += 1
  if not @is_over() { @round = deal_round(@seats, at) }
  showdown
}

spec fn total_losses(seats: [Seat]) -> Int { seats.sum(seat => seat.losses) }

// Returns the game that goes on when a dealer leaves, or none if too few would be left. Their
// records and claims go with them, so the round is dealt again, and the next in the ring opens it.
pub fn Game.without(self, dealer: Name) -> Game? {
  claim (result is none) == (@seats.size == min_dealers)
  claim if result is some(rest) {
    every seat in @seats { seat.dealer == dealer or rest.seats.has(seat) }
  }

  // The leaver's seat goes, and the others keep their order and their losses.
  claim if result is some(rest) { rest.seats == @seats.filter(seat => seat.dealer != dealer) }
  claim if result is some(rest) { not rest.round.dealers.has(dealer) }

  at = seat_of(@seats, dealer)
  if @seats.size == min_dealers { return none }
  seats = @seats[..at] + @seats[at + 1..]
  Game { seats, round: deal_round(seats, at % seats.size) }
}
