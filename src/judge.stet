// Decides whether statements can all be true, and gives the evidence either way.
import ./solver { Bound, Point, Years, is_met }
import ./statement { Dates, Pane, Statement, all_hold, holds, is_possible, pane_count, shortfall }

// The solver has a point for each pane, and this one for year 0 of the calendar.
const calendar: Point = pane_count

pub type Verdict = possible(Dates) | impossible(Conflict)

// `chain` has the positions of the statements that conflict, in the order of the argument.
pub data Conflict { chain: List<Size>, upshot: Upshot }

pub type Upshot =
  | too_late(pane: Pane, earliest: Int)  // The rest of the chain rules out its last statement.
  | older_than_itself(pane: Pane, years: Int)

pub spec fn chain_holds(statements: [Statement], chain: [Size], dates: Dates) -> Bool {
  every at in chain { at < statements.size and holds(statements[at], dates) }
}

// The verdict's dates satisfy every statement, or no dates satisfy the statements in its chain.
pub spec fn is_borne_out(verdict: Verdict, statements: [Statement]) -> Bool {
  match verdict {
    :possible(dates) => all_hold(statements, dates)
    :impossible(conflict) => (every at in conflict.chain { at < statements.size })
      and (every dates: Dates { not chain_holds(statements, conflict.chain, dates) })
  }
}

pub fn judge(statements: [Statement]) -> Verdict {
  claim terminates
  claim never panics
  claim (result is :impossible(_)) == not is_possible(statements)
  claim is_borne_out(result, statements)

  match solver.solve(all_bounds(statements)) {
    :met(years) => :possible(dates_of(years))
    :cycle(cycle) => {
      conflict = explain(cycle)
      prove every dates: Dates { not chain_holds(statements, conflict.chain, dates) } by {
        solver.cycle_is_unmet(cycle, years_of(dates))
      }

      :impossible(conflict)
    }
  }
}

// A claim has to go this many years beyond what's known. That's why a round can't go on for ever,
// as progress.stet proves.
pub const min_advance = 10

// The ten years are written out here, so that the proofs check `min_advance` too.
pub spec fn can_miss(known: [Statement], statement: Statement) -> Bool {
  any dates: Dates { all_hold(known, dates) and shortfall(statement, dates) >= 10 }
}

// Whether `known` still allows dates that miss `statement` by `min_advance` years or more.
pub fn is_bold(known: [Statement], statement: Statement) -> Bool {
  claim result == can_miss(known, statement)
  claim if known.has(statement) { not result }

  for bound in bounds_of(statement, known.size) {
    match solver.solve(all_bounds(known) + [missed(bound)]) {
      :met(years) => {
        dates = dates_of(years)

        // These are the dates that `can_miss` asks for.
        prove all_hold(known, dates) and shortfall(statement, dates) >= min_advance
        return true
      }
      :cycle(cycle) => {
        prove every dates: Dates {
          not (all_hold(known, dates) and is_met(missed(bound), years_of(dates)))
        } by {
          solver.cycle_is_unmet(cycle, years_of(dates))
        }
      }
    }
  }

  false
}

// Returns the bound that says that `bound` is missed by at least `min_advance` years.
fn missed(bound: Bound) -> Bound {
  Bound { ..bound, from: bound.to, to: bound.from, gap: min_advance - bound.gap }
}

fn bounds_of(statement: Statement, source: Size) -> List<Bound> {
  match statement {
    :older(elder, younger, lead) => [
      Bound { from: Int(elder), to: Int(younger), gap: lead, source },
    ]
    :within(a, b, spread) => [
      Bound { from: Int(a), to: Int(b), gap: -spread, source },
      Bound { from: Int(b), to: Int(a), gap: -spread, source },
    ]
    :before(pane, year) => [Bound { from: Int(pane), to: calendar, gap: 1 - year, source }]
    :after(pane, year) => [Bound { from: calendar, to: Int(pane), gap: year + 1, source }]
  }
}

fn all_bounds(statements: [Statement]) -> List<Bound> {
  claim every bound in result {
    bound.source < statements.size and bounds_of(statements[bound.source], bound.source).has(bound)
  }

  claim every at in 0..statements.size {
    every bound in bounds_of(statements[at], at) { result.has(bound) }
  }

  var bounds = List<Bound>()
  for at, statement in statements { bounds.extend(bounds_of(statement, at)) }
  bounds
}

fn dates_of(years: Years) -> Dates {
  claim every at in 0..pane_count { result[at] == years[at] - years[calendar] }

  var dates: Dates = [0; pane_count]
  for at in 0..pane_count { dates[at] = years[at] - years[calendar] }
  dates
}

spec fn years_of(dates: Dates) -> [Int] { dates[..] + [0] }

// A cycle through the calendar reads best from there: a pane is after some year, the next is later
// still, and so on until one is too late.
fn explain(cycle: [Bound]) -> Conflict {
  require cycle.size > 0
  claim every bound in cycle { result.chain.has(bound.source) }
  claim every at in result.chain {
    any bound in cycle { bound.source == at }
  }

  start = cycle.find_where(bound => bound.from == calendar) else 0
  links = cycle[start..] + cycle[..start]
  last = links[links.size - 1]
  gain = links.sum(link => link.gap)
  upshot: Upshot = if last.to == calendar {
    :too_late(Pane.all[last.from], gain - last.gap)
  } else {
    :older_than_itself(Pane.all[last.to], gain)
  }

  Conflict { chain: links.map(link => link.source), upshot }
}
