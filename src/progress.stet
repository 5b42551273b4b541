// Why a round can't go on for ever. Only proofs use this module.
//
// Statements of one kind about the same panes form a ladder, with a rung for each decade of their
// number. Two on one rung are less than ten years apart, so once one is on the pile, the other is
// too timid. A pile therefore has no more claims than there are rungs.
import ./judge { can_miss }
import ./statement { Dates, Pane, Statement, first_year, pane_count, shortfall }

// Where each kind's rungs begin. Those of `older` begin at 0.
const first_within = 8 * pane_count * pane_count
const first_before = first_within + 3 * pane_count * pane_count
const first_after = first_before + 9 * pane_count

pub const rung_count = first_after + 9 * pane_count

pub spec fn rung(statement: Statement) -> Int {
  claim 0 <= result < rung_count

  match statement {
    :older(elder, younger, lead) => 8 * pair_number(elder, younger) + (lead - 1) / 10
    :within(a, b, spread) => first_within + 3 * pair_number(a, b) + spread / 10
    :before(pane, year) => first_before + 9 * Int(pane) + (year - first_year) / 10
    :after(pane, year) => first_after + 9 * Int(pane) + (year - first_year) / 10
  }
}

spec fn pair_number(a: Pane, b: Pane) -> Int { pane_count * Int(a) + Int(b) }

pub proof fn bold_claim_takes_new_rung(known: [Statement], statement: Statement) {
  require can_miss(known, statement)
  claim every earlier in known { rung(earlier) != rung(statement) }

  // Dates that satisfy one statement on a rung miss any other on it by less than ten years.
  prove every earlier in known {
    every dates: Dates {
      if rung(earlier) == rung(statement) {
        shortfall(statement, dates) < shortfall(earlier, dates) + 10
      }
    }
  }
}
