// What can be said about the panes. Claims, private records and the deeds are all Statements.

// Each begins with a different letter, which is its short name.
pub type Pane = attic | ballroom | chapel | dairy | entry

pub const pane_count = 5

// The year in which each pane was fitted, in the order of `Pane.all`. Any whole years will do.
pub type Dates = [Int; pane_count]

// The mansion was begun in the first of these years, and shut up in the last.
pub const first_year = 1820
pub const last_year = 1900

pub const max_lead = last_year - first_year

// Any two panes are nearly sure to be within a wide spread, so claiming that would risk nothing.
pub const max_spread = 20

pub type Year = Int where first_year <= it <= last_year
pub type Lead = Int where 1 <= it <= max_lead
pub type Spread = Int where 0 <= it <= max_spread

pub type Statement =
  | older(Pane, Pane, Lead)
  | within(Pane, Pane, Spread)
  | before(Pane, Year)
  | after(Pane, Year)

// What each statement means. Every proof about verdicts and records comes down to this.
pub spec fn holds(statement: Statement, dates: Dates) -> Bool {
  match statement {
    :older(elder, younger, lead) => dates[Int(elder)] + lead <= dates[Int(younger)]
    :within(a, b, spread) => -spread <= dates[Int(a)] - dates[Int(b)] <= spread
    :before(pane, year) => dates[Int(pane)] < year
    :after(pane, year) => dates[Int(pane)] > year
  }
}

// By how many years the dates miss the statement. It's 0 or less if they satisfy it.
pub spec fn shortfall(statement: Statement, dates: Dates) -> Int {
  claim (result <= 0) == holds(statement, dates)

  match statement {
    :older(elder, younger, lead) => lead - (dates[Int(younger)] - dates[Int(elder)])
    :within(a, b, spread) =>
      max(dates[Int(a)] - dates[Int(b)], dates[Int(b)] - dates[Int(a)]) - spread
    :before(pane, year) => dates[Int(pane)] - (year - 1)
    :after(pane, year) => year + 1 - dates[Int(pane)]
  }
}

pub spec fn all_hold(statements: [Statement], dates: Dates) -> Bool {
  every statement in statements { holds(statement, dates) }
}

// Whether some assignment of whole years satisfies all the statements.
pub spec fn is_possible(statements: [Statement]) -> Bool {
  any dates: Dates { all_hold(statements, dates) }
}

pub fn Statement.sentence(self) -> Text {
  match self {
    :older(elder, younger, lead) =>
      "the {elder.name} is at least {years(lead)} older than the {younger.name}"
    :within(a, b, 0) => "the {a.name} and the {b.name} were fitted in the same year"
    :within(a, b, spread) => "the {a.name} and the {b.name} are at most {years(spread)} apart"
    :before(pane, year) => "the {pane.name} was fitted before {year}"
    :after(pane, year) => "the {pane.name} was fitted after {year}"
  }
}

fn years(count: Int) -> Text { count.with_noun("year", "years") }

pub type BadStatement = wrong_form | no_such_pane | same_pane | bad_year | bad_lead | bad_spread

// Reads lower-case words such as `attic older chapel 20`, or `a older c 20`.
pub fn parse_statement(words: [Str]) -> Statement fails BadStatement {
  match words {
    [a, "older", b, number] => {
      (elder, younger) = parse_pair(a, b)
      :older(elder, younger, parse_lead(number))
    }
    [a, "younger", b, number] => {
      (younger, elder) = parse_pair(a, b)
      :older(elder, younger, parse_lead(number))
    }
    [a, "within", b, number] => {
      (first, second) = parse_pair(a, b)
      :within(first, second, parse_spread(number))
    }
    [pane, "before", number] => :before(parse_pane(pane), parse_year(number))
    [pane, "after", number] => :after(parse_pane(pane), parse_year(number))
    else => fail BadStatement.wrong_form
  }
}

fn parse_pane(word: Str) -> Pane {
  Pane.all.first_where(pane => word == pane.name or word == pane.name.first_bytes(1))
    else fail BadStatement.no_such_pane
}

fn parse_pair(a: Str, b: Str) -> (Pane, Pane) {
  pair = (parse_pane(a), parse_pane(b))
  if pair.0 == pair.1 { fail BadStatement.same_pane }
  pair
}

fn parse_year(word: Str) -> Year {
  number = word.to_int() else fail BadStatement.bad_year
  Year.of(number) else fail BadStatement.bad_year
}

fn parse_lead(word: Str) -> Lead {
  number = word.to_int() else fail BadStatement.bad_lead
  Lead.of(number) else fail BadStatement.bad_lead
}

fn parse_spread(word: Str) -> Spread {
  number = word.to_int() else fail BadStatement.bad_spread
  Spread.of(number) else fail BadStatement.bad_spread
}
