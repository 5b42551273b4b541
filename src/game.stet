// A game: rounds are played until one dealer has lost three of them.
import ./deal { max_dealers, min_dealers }
import ./name { Name, are_distinct, is_bot, renamed }
import ./pass { Pass }
import ./round { BadMove, Claim, Round, Showdown, max_claims }
import ./statement { Statement }

pub const max_losses = 3

pub data Seat {
  dealer: Name,
  owner: Name,  // Who began the game here. If they've gone, `dealer` is their stand-in.
  losses: Size = 0,
  comeback: Comeback = :unused,
}

// An owner may come back once in a game. While they're away, the seat is kept for the pass that
// they had, since anyone may take a name that's free.
pub type Comeback = unused | kept_for(Pass) | used

pub type Game {
  pub readonly seats: List<Seat>,  // In order round the table.
  pub readonly round: Round,
}
  claim is_seating(@seats)
  claim is_same_ring(@round.dealers, dealers_in(@seats))
  // A person only ever sits where they began the game, and never in place of anyone else.
  claim are_distinct(@seats.map(seat => seat.owner))
  claim every seat in @seats {
    seat.dealer == seat.owner or (is_bot(seat.dealer) and not is_bot(seat.owner))
  }
  // A seat is kept from when its owner first goes until they come back.
  claim every seat in @seats {
    seat.comeback is :used or (seat.comeback is :unused) == (seat.dealer == seat.owner)
  }

pub spec fn is_seating(seats: [Seat]) -> Bool {
  3 <= seats.size <= 6
    and are_distinct(dealers_in(seats))
    and (every seat in seats { seat.losses <= max_losses })
}

pub spec fn dealers_in(seats: [Seat]) -> [Name] { seats.map(seat => seat.dealer) }

// They have the same people in the same order round the table, whoever is listed first.
pub spec fn is_same_ring(order: [Name], dealers: [Name]) -> Bool {
  any at in 0..dealers.size { order == ring_from(dealers, at) }
}

// `next` has the seat after `dealer`'s. The first seat comes after the last.
pub spec fn sits_after(seats: [Seat], next: Name, dealer: Name) -> Bool {
  any at in 0..seats.size {
    seats[at].dealer == dealer and seats[(at + 1) % seats.size].dealer == next
  }
}

spec fn ring_from(dealers: [Name], first: Int) -> [Name] {
  require 0 <= first < dealers.size

  dealers[first..] + dealers[..first]
}

pub fn Game.new(dealers: [Name]) -> Game {
  require min_dealers <= dealers.size <= max_dealers
  proved require are_distinct(dealers)
  claim dealers_in(result.seats) == dealers
  claim result.is_new()

  seats = dealers.map(dealer => Seat { dealer, owner: dealer })
  Game { seats, round: deal_round(seats, Random.below(seats.size)) }
}

pub spec fn Game.is_new(self) -> Bool {
  @round.pile.is_empty() and every seat in @seats {
    seat.losses == 0 and seat.owner == seat.dealer and seat.comeback is :unused
  }
}

// A round is about to begin, with this dealer's claim.
pub spec fn Game.is_opened_by(self, dealer: Name) -> Bool {
  @round.pile.is_empty() and @round.on_turn() == dealer
}

fn deal_round(seats: [Seat], opener: Int) -> Round {
  require 0 <= opener < seats.size
  proved require are_distinct(dealers_in(seats))
  claim result.dealers == ring_from(dealers_in(seats), opener) and result.pile.is_empty()

  Round.new((seats[opener..] + seats[..opener]).map(seat => seat.dealer))
}

fn seat_of(seats: [Seat], dealer: Name) -> Size {
  proved require dealers_in(seats).has(dealer)

  seats.find_where(seat => seat.dealer == dealer) else panic("the dealer has no seat")
}

pub fn Game.is_over(self) -> Bool {
  claim result == any seat in @seats { seat.losses == 3 }

  @seats.any(seat => seat.losses >= max_losses)
}

// These are all the dealers who have lost the fewest rounds, and nobody else.
pub spec fn have_fewest_losses(dealers: [Name], seats: [Seat]) -> Bool {
  (every dealer in dealers { dealers_in(seats).has(dealer) }) and every seat in seats {
    dealers.has(seat.dealer) == (every other in seats { seat.losses <= other.losses })
  }
}

pub fn Game.winners(self) -> List<Name> {
  claim have_fewest_losses(result, @seats)
  claim not result.is_empty() and are_distinct(result)

  @seats.filter(seat => @seats.all(other => seat.losses <= other.losses)).map(seat => seat.dealer)
}

// No more claims and challenges than this can come before the game ends. Each round uses up a loss.
pub spec fn Game.moves_left(self) -> Int {
  claim if not @is_over() { 0 < result <= 6588 }

  losses_left(@seats) * (max_claims + 1) - @round.pile.size
}

spec fn losses_left(seats: [Seat]) -> Int { seats.sum(seat => max_losses - seat.losses) }

pub fn Game.add_claim(edit self, maker: Name, statement: Statement) fails BadMove {
  proved require not @is_over()
  claim succeeds == (old @round).allows_claim(maker, statement)
  claim if fails why { why == @round.objection_to_claim(maker) }
  claim if succeeds { @round.follows(old @round, Claim { maker, statement }) }
  claim if succeeds { sits_after(@seats, @round.on_turn(), maker) }
  claim if succeeds { @moves_left() < (old self).moves_left() }
  claim @seats == old @seats
  claim if fails { identical(self, old self) }

  proof turn_keeps_ring(dealers_in(@seats), @round.dealers)
  @round.add_claim(maker, statement)
}

proof fn turn_keeps_ring(dealers: [Name], order: [Name]) {
  require is_same_ring(order, dealers)
  claim is_same_ring(order[1..] + [order[0]], dealers)

  prove every at in 0..dealers.size {
    ring_from(dealers, at)[1..] + [dealers[at]] == ring_from(dealers, (at + 1) % dealers.size)
  }
}

// Settles the round. Unless that ends the game, its loser opens the next.
pub fn Game.challenge(edit self, challenger: Name) -> Showdown fails BadMove {
  proved require not @is_over()
  claim if fails { identical(self, old self) }
  claim succeeds == (old @round).allows_challenge(challenger)
  claim if fails why { why == @round.objection_to_challenge(challenger) }
  claim if succeeds { (old @round).is_settled_by(result) }
  claim if succeeds { adds_one_loss(@seats, old @seats, result.loser) }
  claim if succeeds and not @is_over() { @is_opened_by(result.loser) }
  claim if succeeds { @moves_left() < (old self).moves_left() }

  // The dealer whose third loss ends the game doesn't win it.
  claim if succeeds and @is_over() { not @winners().has(result.loser) }

  claim dealers_in(@seats) == dealers_in(old @seats)
  claim @takeovers_left() == (old self).takeovers_left()

  showdown = @round.challenge(challenger)
  at = seat_of(@seats, showdown.loser)
  @seats[at].losses += 1
  if not @is_over() { @round = deal_round(@seats, at) }
  showdown
}

// `seats` is `before`, with one more loss for `loser`.
pub spec fn adds_one_loss(seats: [Seat], before: [Seat], loser: Name) -> Bool {
  seats.size == before.size and every at, seat in before {
    seats[at].dealer == seat.dealer
      and seats[at].owner == seat.owner
      and seats[at].comeback == seat.comeback
      and seats[at].losses == seat.losses + if seat.dealer == loser { 1 } else { 0 }
  }
}

// `incoming` has the seat, losses, records and claims that `outgoing` had. One of them is a person,
// who has this pass, and the other is their stand-in. If it's the person's first going, the seat is
// now kept for them, and otherwise it isn't. Nothing else has changed.
pub spec fn Game.is_handed_over(
  self,
  before: Game,
  outgoing: Name,
  incoming: Name,
  pass: Pass,
) -> Bool {
  @round.is_handed_over(before.round, outgoing, incoming)
    and @seats.size == before.seats.size
    and every at, seat in before.seats {
      @seats[at].losses == seat.losses
        and @seats[at].dealer == renamed(seat.dealer, outgoing, incoming)
        and @seats[at].owner == seat.owner
        and @seats[at].comeback == match seat.comeback {
          _ if seat.dealer != outgoing => seat.comeback
          :unused => :kept_for(pass)
          :kept_for(_) | :used => :used
        }
    }
}

// `stand_in` sits where `person` began the game, and is keeping the seat for this pass.
pub spec fn Game.keeps_seat(self, person: Name, pass: Pass, stand_in: Name) -> Bool {
  any seat in @seats {
    seat.owner == person and seat.dealer == stand_in and seat.comeback == :kept_for(pass)
  }
}

// Either a person is going, or they're coming back to a seat that's kept for their pass.
pub spec fn Game.may_hand_over(self, outgoing: Name, incoming: Name, pass: Pass) -> Bool {
  dealers_in(@seats).has(outgoing)
    and not dealers_in(@seats).has(incoming)
    and ((is_bot(incoming) and not is_bot(outgoing)) or @keeps_seat(incoming, pass, outgoing))
}

// A person can go from their seat, and taking it back allows one more coming and going.
pub spec fn Game.takeovers_left(self) -> Int {
  claim result >= 0

  @seats.sum(
    seat => (if is_bot(seat.dealer) { 0 } else { 1 }) + (if seat.comeback is :used { 0 } else { 2 })
  )
}

// Passes a seat from a person to their stand-in, or back again. `pass` is the person's.
pub fn Game.hand_over(edit self, outgoing: Name, incoming: Name, pass: Pass) {
  proved require @may_hand_over(outgoing, incoming, pass)
  claim @is_handed_over(old self, outgoing, incoming, pass)
  claim @moves_left() == (old self).moves_left()
  claim @takeovers_left() < (old self).takeovers_left()

  @seats = @seats.map(seat => Seat {
    ..seat,
    dealer: renamed(seat.dealer, outgoing, incoming),
    comeback: if seat.dealer == outgoing { seat.comeback.next(pass) } else { seat.comeback },
  })

  @round.hand_over(outgoing, incoming)
}

fn Comeback.next(self, pass: Pass) -> Comeback {
  if self is :unused { :kept_for(pass) } else { :used }
}

// The dealer who is keeping a seat for this name and pass, if there is one.
pub fn Game.stand_in_for(self, person: Name, pass: Pass) -> Name? {
  claim every stand_in: Name { (result == stand_in) == @keeps_seat(person, pass, stand_in) }
  claim if result is some(stand_in) { is_bot(stand_in) }

  seat = try @seats.first_where(seat => seat.owner == person)
  if seat.comeback == :kept_for(pass) { seat.dealer } else { none }
}
