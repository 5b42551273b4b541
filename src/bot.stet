// How a computer dealer chooses its move. It's given only what a person in its seat is shown.
//
// It guesses at the others' records by dealing imaginary ones. It doubts a pile that few of its
// guesses allow, and otherwise looks for a claim that most of them do.
import ./deal { deal, deeds, max_dealers, min_dealers }
import ./judge { can_miss, is_bold, judge, min_advance }
import ./name { Name }
import ./round { View, known }
import ./statement {
  Pane, Statement, all_hold, first_year, is_possible, last_year, max_spread, pane_count, shortfall,
}

pub type Move = make_claim(Statement) | challenge

const imagined_deals = 24
const claims_weighed = 12
const bluff_odds = 8  // One turn in this many, it tries for a claim that its records rule out.

// Its claims use multiples of this, as records do.
const step = 5

// The dealer on turn is the one who chooses, and `view` is theirs.
pub fn choose(view: View, dealers: [Name]) -> Move uses Random {
  require min_dealers <= dealers.size <= max_dealers

  // The move is one that a person could type, and that the round accepts.
  claim match result {
    :make_claim(statement) => can_miss(known(view.pile), statement) and not repeats_pane(statement)
    :challenge => not view.pile.is_empty()
  }

  // It never lets a pile pass that its own records show to be impossible.
  claim if result is :make_claim(_) and not view.pile.is_empty() {
    is_possible(deeds + view.pile.map(made => made.statement) + view.hand)
  }

  table_knows = known(view.pile)
  can_challenge = not view.pile.is_empty()
  if can_challenge and not agree(table_knows, view.hand) { return :challenge }

  it_knows = table_knows + view.hand
  guesses = guess_records(view, dealers)
  worlds = guesses.filter(guess => agree(it_knows, guess)).map(guess => it_knows + guess)
  if can_challenge and is_suspicious(worlds.size, guesses.size) { return :challenge }

  // A claim that the whole table can see is impossible would be sure to lose.
  candidates = List
    .filled_by(claims_weighed, _ => draw_claim())
    .filter(statement => is_bold(table_knows, statement) and agree(table_knows, [statement]))
  if pick_claim(candidates, it_knows, worlds) is some(statement) { return :make_claim(statement) }

  // None of the claims that it drew will do.
  if can_challenge { return :challenge }

  // The deeds allow these dates, so this claim can open any round.
  prove all_hold(table_knows, [1850; 5]) and shortfall(:after(:attic, 1860), [1850; 5]) > 10
  :make_claim(:after(:attic, 1860))
}

spec fn repeats_pane(statement: Statement) -> Bool {
  statement is :older(a, b, _) | :within(a, b, _) and a == b
}

fn agree(these: [Statement], those: [Statement]) -> Bool { judge(these + those) is :possible(_) }

// Each guess is all of the others' records, and agrees with its own. The first is that they add
// nothing, so there's always one.
fn guess_records(view: View, dealers: [Name]) -> List<List<Statement>> {
  held = deeds + view.hand
  var guesses: List<List<Statement>> = [[]]
  for _ in 0..imagined_deals {
    guess =
      deal(dealers).filter(record => record.holder != view.on_turn).map(record => record.statement)
    if agree(held, guess) { guesses.push(guess) }
  }

  guesses
}

// The share of its guesses that have to allow the pile varies, so that it's hard to read.
fn is_suspicious(allowing: Int, guessed: Int) -> Bool {
  100 * allowing < (20 + Random.below(30)) * guessed
}

fn pick_claim(
  candidates: [Statement],
  it_knows: [Statement],
  worlds: [List<Statement>],
) -> Statement? {
  claim if result is some(statement) { candidates.has(statement) }

  if Random.below(bluff_odds) == 0 {
    bluff = candidates.first_where(statement => not agree(it_knows, [statement]))
    if bluff is not none { return bluff }
  }

  candidates.max_by(statement => worlds.count(world => agree(world, [statement])))
}

// Any kind of claim about any panes, though more often a modest one.
fn draw_claim() -> Statement {
  claim not repeats_pane(result)

  at = Random.below(pane_count)
  pane = Pane.all[at]
  other = Pane.all[(at + 1 + Random.below(pane_count - 1)) % pane_count]
  years = step * min(Random.below(13), Random.below(13))
  match Random.below(4) {
    0 => :older(pane, other, step + years)
    1 => :within(pane, other, max_spread - step * Random.below(3))
    2 => :before(pane, last_year - min_advance - years)
    else => :after(pane, first_year + min_advance + years)
  }
}
