// One round: the dealers add claims in turn until one of them challenges the pile.
//
// The records are private to this module. A View has one dealer's own, and only a Showdown has all
// of them.
import ./deal { Record, deal, deeds, max_dealers, min_dealers }
import ./judge { Verdict, can_miss, is_bold, is_borne_out, judge }
import ./name { Name, are_distinct, renamed }
import ./progress { rung, rung_count }
import ./statement { Dates, Statement, all_hold, holds, is_possible, shortfall }

// No code tests this limit. It follows from the rule against timid claims.
pub const max_claims = 365

pub data Claim { maker: Name, statement: Statement }

pub type Round {
  pub readonly dealers: List<Name>,  // In order of play, beginning with the one whose turn it is.
  pub readonly pile: List<Claim>,
  records: List<Record>,
}
  claim min_dealers <= @dealers.size <= max_dealers
  claim are_distinct(@dealers)
  claim is_possible(deeds + @records.map(record => record.statement))
  claim every record in @records { @dealers.has(record.holder) }
  // The last claimant sits just before the dealer on turn, so nobody challenges their own claim.
  claim if @pile.last() is some(made) { made.maker == @dealers[@dealers.size - 1] }
  // A round can't go on for ever.
  claim @pile.all_distinct(made => rung(made.statement))
  claim @pile.size <= max_claims

pub type BadMove = not_your_turn | too_timid | must_challenge | nothing_to_challenge

// All that one dealer may know.
pub data View { hand: List<Statement>, pile: List<Claim>, on_turn: Name }

// The positions in the verdict's chain count through the deeds, the records and then the pile.
pub data Showdown {
  challenger: Name,
  loser: Name,
  records: List<Record>,
  pile: List<Claim>,
  verdict: Verdict,
}

// Deals a round, which the first of `dealers` opens.
pub fn Round.new(dealers: [Name]) -> Round {
  require min_dealers <= dealers.size <= max_dealers
  proved require are_distinct(dealers)
  claim result.dealers == dealers and result.pile.is_empty()

  Round { dealers: copy dealers, pile: [], records: deal(dealers) }
}

pub fn Round.on_turn(self) -> Name { @dealers[0] }

// The two rounds differ only in the records that `dealer` doesn't hold.
pub spec fn Round.looks_like(self, other: Round, dealer: Name) -> Bool {
  @dealers == other.dealers
    and @pile == other.pile
    and @records.filter(record => record.holder == dealer)
      == other.records.filter(record => record.holder == dealer)
}

pub fn Round.view(self, dealer: Name) -> View {
  claim every statement in result.hand { @records.has(Record { holder: dealer, statement }) }
  claim every record in @records {
    if record.holder == dealer { result.hand.has(record.statement) }
  }

  hand = @records.filter(record => record.holder == dealer).map(record => record.statement)
  View { hand, pile: @pile, on_turn: @on_turn() }
}

// Whether a claim is accepted depends only on what the whole table knows. If it depended on the
// records, a refusal would give them away.
pub spec fn Round.allows_claim(self, maker: Name, statement: Statement) -> Bool {
  maker == @on_turn() and can_miss(known(@pile), statement)
}

pub spec fn Round.allows_challenge(self, challenger: Name) -> Bool {
  challenger == @on_turn() and not @pile.is_empty()
}

// The reason that's given for a claim that isn't allowed.
pub spec fn Round.objection_to_claim(self, maker: Name) -> BadMove {
  if maker != @on_turn() { return :not_your_turn }
  if is_possible(known(@pile)) { :too_timid } else { :must_challenge }
}

pub spec fn Round.objection_to_challenge(self, challenger: Name) -> BadMove {
  if challenger != @on_turn() { :not_your_turn } else { :nothing_to_challenge }
}

// The dealer on turn always has a move, so nobody is forced to run out of time.
pub proof fn has_a_move(round: Round) {
  claim round.allows_challenge(round.on_turn())
    or round.allows_claim(round.on_turn(), :after(:attic, 1860))

  // The deeds allow these dates, which miss that claim by more than ten years.
  prove all_hold(deeds, [1850; 5]) and shortfall(:after(:attic, 1860), [1850; 5]) > 10
}

// This is `before`, with one more claim on the pile and the turn passed on.
pub spec fn Round.follows(self, before: Round, made: Claim) -> Bool {
  @pile == before.pile + [made]
    and @dealers == before.dealers[1..] + [made.maker]
    and @records == before.records
}

pub fn Round.add_claim(edit self, maker: Name, statement: Statement) fails BadMove {
  claim succeeds == (old self).allows_claim(maker, statement)
  claim if fails why { why == (old self).objection_to_claim(maker) }
  claim if fails { identical(self, old self) }
  claim if succeeds { @follows(old self, Claim { maker, statement }) }

  if maker != @on_turn() { fail BadMove.not_your_turn }
  if judge(known(@pile)) is :impossible(_) { fail BadMove.must_challenge }
  if not is_bold(known(@pile), statement) { fail BadMove.too_timid }

  // Each claim takes a rung of its own, and there are only so many.
  proof progress.bold_claim_takes_new_rung(known(@pile), statement)
  @pile.push(Claim { maker, statement })
  proof pigeonhole_in_range(@pile, made => rung(made.statement), 0, rung_count)
  @dealers = @dealers[1..] + [maker]
}

// This is `before`, with `incoming` named wherever `outgoing` was, and no other change.
pub spec fn Round.is_handed_over(self, before: Round, outgoing: Name, incoming: Name) -> Bool {
  @dealers == before.dealers.map(dealer => renamed(dealer, outgoing, incoming))
    and are_handed_over(@records, before.records, outgoing, incoming)
    and @pile.size == before.pile.size
    and every at, made in before.pile {
      @pile[at].statement == made.statement
        and @pile[at].maker == renamed(made.maker, outgoing, incoming)
    }
}

spec fn are_handed_over(
  records: [Record],
  before: [Record],
  outgoing: Name,
  incoming: Name,
) -> Bool {
  records.size == before.size and every at, record in before {
    records[at].statement == record.statement
      and records[at].holder == renamed(record.holder, outgoing, incoming)
  }
}

pub fn Round.hand_over(edit self, outgoing: Name, incoming: Name) {
  proved require not @dealers.has(incoming)
  claim @is_handed_over(old self, outgoing, incoming)

  @dealers = @dealers.map(dealer => renamed(dealer, outgoing, incoming))
  @pile = @pile.map(made => Claim { ..made, maker: renamed(made.maker, outgoing, incoming) })
  @records =
    @records.map(record => Record { ..record, holder: renamed(record.holder, outgoing, incoming) })
}

pub proof fn takeover_tells_nothing(
  before: (Round, Round),
  after: (Round, Round),
  outgoing: Name,
  incoming: Name,
  guest: Name,
) {
  require before.0.looks_like(before.1, guest), incoming != guest
  require after.0.is_handed_over(before.0, outgoing, incoming)
  require after.1.is_handed_over(before.1, outgoing, incoming)
  claim after.0.looks_like(after.1, guest)

  // In each round, the guest is left with the hand that they had, or with none.
  takeover_keeps_hand(before.0.records, after.0.records, outgoing, incoming, guest)
  takeover_keeps_hand(before.1.records, after.1.records, outgoing, incoming, guest)
}

proof fn takeover_keeps_hand(
  before: [Record],
  after: [Record],
  outgoing: Name,
  incoming: Name,
  guest: Name,
) {
  require are_handed_over(after, before, outgoing, incoming), incoming != guest
  claim after.filter(record => record.holder == guest)
    == if guest == outgoing { [] } else { before.filter(record => record.holder == guest) }

  if before.size > 0 {
    takeover_keeps_hand(
      before[..before.size - 1],
      after[..after.size - 1],
      outgoing,
      incoming,
      guest,
    )
  }
}

// Whoever takes over a seat learns that seat's hand, and no other.
pub proof fn comeback_tells_nothing(
  before: (Round, Round),
  after: (Round, Round),
  outgoing: Name,
  incoming: Name,
) {
  require before.0.looks_like(before.1, outgoing), not before.0.dealers.has(incoming)
  require after.0.is_handed_over(before.0, outgoing, incoming)
  require after.1.is_handed_over(before.1, outgoing, incoming)
  claim after.0.looks_like(after.1, incoming)

  // In each round, the incoming dealer's hand is the one that the outgoing dealer had.
  incoming_gets_hand(before.0.records, after.0.records, outgoing, incoming)
  incoming_gets_hand(before.1.records, after.1.records, outgoing, incoming)
}

proof fn incoming_gets_hand(before: [Record], after: [Record], outgoing: Name, incoming: Name) {
  require are_handed_over(after, before, outgoing, incoming)
  require every record in before { record.holder != incoming }
  claim after.filter(record => record.holder == incoming)
    == before
      .filter(record => record.holder == outgoing)
      .map(record => Record { ..record, holder: incoming })

  if before.size > 0 {
    incoming_gets_hand(before[..before.size - 1], after[..after.size - 1], outgoing, incoming)
  }
}

// What the whole table has been told.
pub fn known(pile: [Claim]) -> List<Statement> {
  claim every dates: Dates {
    all_hold(result, dates)
      == (all_hold(deeds, dates) and (every made in pile { holds(made.statement, dates) }))
  }

  deeds + pile.map(made => made.statement)
}

// Everything that a challenge puts to the test.
pub spec fn Round.at_stake(self) -> [Statement] {
  deeds + @records.map(record => record.statement) + @pile.map(made => made.statement)
}

// Who would lose, if the dealer on turn challenged now.
pub spec fn Round.loser(self) -> Name {
  if not is_possible(@at_stake()) and @pile.last() is some(made) { made.maker } else { @on_turn() }
}

// The showdown has the right verdict on this round, good evidence for it, and the right loser.
pub spec fn Round.is_settled_by(self, showdown: Showdown) -> Bool {
  showdown.challenger == @on_turn()
    and showdown.records == @records
    and showdown.pile == @pile
    and (showdown.verdict is :possible(_)) == is_possible(@at_stake())
    and is_borne_out(showdown.verdict, @at_stake())
    and showdown.loser == @loser()
}

pub fn Round.challenge(self, challenger: Name) -> Showdown fails BadMove {
  claim succeeds == @allows_challenge(challenger)
  claim if fails why { why == @objection_to_challenge(challenger) }
  claim if succeeds { @is_settled_by(result) }

  // A right challenge never costs the challenger, and the loss always falls on someone here.
  claim if succeeds {
    (result.loser == challenger) == is_possible(@at_stake()) and @dealers.has(result.loser)
  }

  // Nobody loses to a contradiction among the records alone: every chain has a claim in it.
  claim if succeeds and result.verdict is :impossible(conflict) {
    any at in conflict.chain { at >= deeds.size + @records.size }
  }

  if challenger != @on_turn() { fail BadMove.not_your_turn }
  last_claim = @pile.last() else fail BadMove.nothing_to_challenge
  dealt = @records.map(record => record.statement)
  verdict = judge(deeds + dealt + @pile.map(made => made.statement))
  loser = match verdict {
    :possible(_) => challenger
    :impossible(_) => last_claim.maker
  }

  Showdown { challenger, loser, records: @records, pile: @pile, verdict }
}
