fn parse(line: Str) -> Statement { parse_statement(line.words().list()) }

fn said(line: Str) -> Text { parse(line).sentence() }

expect Pane.all.size == pane_count

test "each form is read, and said back in plain words" {
  expect said("attic older chapel 20") == "the attic is at least 20 years older than the chapel"
  expect said("attic younger chapel 1") == "the chapel is at least 1 year older than the attic"
  expect said("dairy within entry 20") == "the dairy and the entry are at most 20 years apart"
  expect said("dairy within entry 0") == "the dairy and the entry were fitted in the same year"
  expect said("ballroom before 1900") == "the ballroom was fitted before 1900"
  expect said("ballroom after 1820") == "the ballroom was fitted after 1820"
}

test "a pane can be named by its first letter" {
  pane = each(Pane.all)
  expect parse("{pane.name.first_bytes(1)} after 1850") == :after(pane, 1850)
}

test "a bad statement is refused with its reason" {
  expect parse(each("", "attic", "attic older chapel", "a after 1850 please")) fails :wrong_form
  expect parse(each("cellar after 1850", "a older att 5")) fails :no_such_pane
  expect parse(each("a older attic 5", "b within b 5")) fails :same_pane
  expect parse(each("a after 1819", "a before 1901", "a after 1850.5")) fails :bad_year
  expect parse(
    each("a older b 0", "a younger b 81", "a older b 99999999999999999999")
  ) fails :bad_lead
  expect parse(each("a within b -1", "a within b 21", "a within b ten")) fails :bad_spread
}
