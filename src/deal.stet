// Deals the records for a round. It picks secret dates first and only writes down what's true of
// them, so the records can't contradict each other.
import ./name { Name }
import ./statement {
  Dates, Pane, Statement, all_hold, first_year, holds, is_possible, last_year, max_spread,
  pane_count,
}

pub const min_dealers = 3
pub const max_dealers = 6

// The records that everyone holds.
pub const deeds: List<Statement> =
  Pane.all.flat_map(pane => [Statement.after(pane, first_year), Statement.before(pane, last_year)])

claim every dates: Dates {
  all_hold(deeds, dates) == (every year in dates { 1820 < year < 1900 })
}

pub data Record { holder: Name, statement: Statement }

// Records use multiples of this, to keep the players' sums easy.
const step = 5

// A record is one of this many tightest true ones, so even its holder can't be sure of a date.
const max_looseness = 3

// Secret dates stay a step inside the deeds, so that a record always says more than they do.
const earliest = first_year + step + 1
const latest = last_year - step - 1

// What a record is about. No two records of a round share a topic.
type Topic = not_too_early(Pane) | not_too_late(Pane) | pair(Pane, Pane)

const topics: List<Topic> = list_topics()

fn list_topics() -> List<Topic> {
  var all = List<Topic>()
  for at, pane in Pane.all {
    all.push(:not_too_early(pane))
    all.push(:not_too_late(pane))
    for other in Pane.all[..at] { all.push(:pair(other, pane)) }
  }

  all
}

// Larger tables get smaller hands, or hardly any claim would be possible.
fn hand_size(dealer_count: Int) -> Int {
  if dealer_count <= 4 { 3 } else { 2 }
}

pub fn deal(dealers: [Name]) -> List<Record> {
  require min_dealers <= dealers.size <= max_dealers
  claim is_possible(deeds + result.map(record => record.statement))
  claim every record in result { dealers.has(record.holder) }

  dates = pick_dates()
  var deck = copy topics, records = List<Record>()
  for holder in dealers {
    invariant every record in records { holds(record.statement, dates) }

    for _ in 0..hand_size(dealers.size) {
      topic = deck.swap_remove(Random.below(deck.size))
      records.push(Record { holder, statement: write_record(topic, dates) })
    }
  }

  // The secret dates are the ones that show the deal to be possible.
  prove all_hold(deeds + records.map(record => record.statement), dates)
  records
}

fn pick_dates() -> Dates {
  claim every year in result { earliest <= year <= latest }

  var dates: Dates = [earliest; pane_count]
  for at in 0..pane_count { dates[at] = earliest + Random.below(latest - earliest + 1) }
  dates
}

fn write_record(topic: Topic, dates: Dates) -> Statement {
  require every year in dates { earliest <= year <= latest }
  claim holds(result, dates)

  match topic {
    :not_too_early(pane) => {
      tightest = round_down(dates[Int(pane)] - 1)
      :after(pane, tightest - slack(tightest - first_year - step))
    }
    :not_too_late(pane) => {
      tightest = (dates[Int(pane)] + 1).round_up(step)
      :before(pane, tightest + slack(last_year - step - tightest))
    }
    :pair(a, b) => {
      (elder, younger) = if dates[Int(a)] <= dates[Int(b)] { (a, b) } else { (b, a) }
      gap = dates[Int(younger)] - dates[Int(elder)]
      if gap > max_spread or (gap >= step and Random.below(2) == 0) {
        tightest = round_down(gap)
        :older(elder, younger, tightest - slack(tightest - step))
      } else {
        // These keep the topic's order, which doesn't give away which pane is the elder.
        tightest = gap.round_up(step)
        :within(a, b, tightest + slack(max_spread - tightest))
      }
    }
  }
}

fn round_down(years: Int) -> Int { years / step * step }

// A random number of steps, in years, that fits in `room`.
fn slack(room: Int) -> Int {
  require room >= 0
  claim 0 <= result <= room

  step * Random.below(min(room / step + 1, max_looseness))
}
