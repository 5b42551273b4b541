import clock { FakeRandom }
import ./game { Game }
import ./referee { can_all_be_true }
import ./round { Claim }

const table_of_three: List<Name> = ["ann", "bot1", "bot2"]

fn view_of(hand: List<Statement>, pile: [Statement]) -> View {
  View { hand, pile: pile.map(statement => Claim { maker: "ann", statement }), on_turn: "bot1" }
}

test "it challenges a conflict that takes the deeds, the pile and its records together" {
  view = view_of([:after(:attic, 1850)], [:older(:attic, :chapel, 49), :after(:entry, 1830)])
  for _ in 0..100 { expect choose(view, table_of_three) is :challenge }
}

test "it challenges when no claim is left that could be true" {
  var pile = List<Statement>()
  for pane in Pane.all {
    pile.extend([Statement.after(pane, 1849), :before(pane, 1851)])
  }

  for _ in 0..100 {
    expect choose(view_of([], pile), table_of_three) is :challenge
  }
}

test "one position doesn't always get the same move" {
  view = view_of([:after(:attic, 1850)], [:after(:chapel, 1880)])
  moves = List.filled_by(300, _ => choose(view, table_of_three))
  expect moves.has(:challenge) and Set.of(moves.map(move => "{move}")).size >= 20
}

test "at a table of any size, its moves are accepted, and it misses no conflict that it can see" {
  names: List<Name> = ["a", "b", "c", "d", "e", "f"]
  dealers = names[..each(3..=6)]
  for _ in 0..10 {
    var game = Game.new(dealers)
    while not game.is_over() {
      view = game.round.view(game.round.on_turn())
      seen = view.pile.map(made => made.statement) + view.hand + deeds
      match choose(view, dealers) {
        :make_claim(statement) => {
          expect can_all_be_true(seen.map(each => each.sentence())) and all_claims.has(statement)
          game.add_claim(view.on_turn, statement)
        }
        :challenge => _ = game.challenge(view.on_turn)
      }
    }
  }
}

// Every claim that a person can type.
const all_claims: List<Statement> = list_claims()

fn list_claims() -> List<Statement> {
  var all = List<Statement>()
  for pane in Pane.all {
    for year in 1820..=1900 {
      all.extend([Statement.before(pane, year), :after(pane, year)])
    }

    for other in Pane.all.filter(other => other != pane) {
      for lead in 1..=80 { all.push(:older(pane, other, lead)) }
      for spread in 0..=20 { all.push(:within(pane, other, spread)) }
    }
  }

  all
}

fn always_challenge(view: View) -> Move {
  if view.pile.is_empty() { :make_claim(:after(:attic, 1830)) } else { :challenge }
}

// The first that will do in a shuffled list is an even pick among those that will.
fn claim_at_random(view: View) -> Move {
  table_knows = known(view.pile)
  player_knows = table_knows + view.hand
  var left = copy all_claims
  while not left.is_empty() {
    statement = left.swap_remove(Random.below(left.size))
    if agree(player_knows, [statement]) and is_bold(table_knows, statement) {
      return :make_claim(statement)
    }
  }

  :challenge
}

// How ann fared, and what the computer dealers did.
type Tally { losses: Int = 0, claims: List<Statement> = [], bluffs: Int = 0, suspicions: Int = 0 }

fn Tally.note(edit self, view: View, move: Move) {
  match move {
    :make_claim(statement) => {
      @claims.push(statement)
      if not agree(deeds + view.hand, [statement]) { @bluffs += 1 }
    }
    :challenge => if agree(known(view.pile), view.hand) { @suspicions += 1 }
  }
}

// A move that's refused fails the test.
fn play_2000_rounds(player: fn(View) -> Move) -> Tally {
  var game = Game.new(table_of_three), tally = Tally {}, rounds = 0
  while rounds < 2000 {
    if game.is_over() { game = Game.new(table_of_three) }
    view = game.round.view(game.round.on_turn())
    move = if view.on_turn == "ann" { player(view) } else { choose(view, table_of_three) }
    if view.on_turn != "ann" { tally.note(view, move) }
    match move {
      :make_claim(statement) => game.add_claim(view.on_turn, statement)
      :challenge => {
        if game.challenge(view.on_turn).loser == "ann" { tally.losses += 1 }
        rounds += 1
      }
    }
  }

  tally
}

fn Tally.expect_variety(self) {
  expect @claims.any(made => made is :older(_, _, _)) and @claims.any(made => made is :before(_, _))
  expect @claims.any(made => made is :within(_, _, _)) and @claims.any(made => made is :after(_, _))
  expect @bluffs > 0 and @suspicions > 0
}

// These two draw millions of random numbers. In a run of all the tests, the runner would keep a
// record of each draw from its own provider, and pass its memory limit. So they bring their own.
test "a player who always challenges loses at least two thirds of 2,000 rounds" {
  set_time_limit(120s)
  tally = with Random = FakeRandom.new() { play_2000_rounds(view => always_challenge(view)) }
  tally.expect_variety()
  expect 3 * tally.losses >= 2 * 2000
}

test "a player who makes any claim that might be true loses over a third of 2,000 rounds" {
  set_time_limit(120s)
  tally = with Random = FakeRandom.new() { play_2000_rounds(view => claim_at_random(view)) }
  tally.expect_variety()
  expect 3 * tally.losses > 2000
}
