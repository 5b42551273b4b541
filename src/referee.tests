// A slow, plain judge for tests. It reads the English that players are sent, and shares no code
// with the server.

// The first stands for year 0.
const points = ["calendar", "attic", "ballroom", "chapel", "dairy", "entry"]
const unlimited = 1_000_000

// The year of `a` minus the year of `b` is at most `most`.
data Limit { a: Int, b: Int, most: Int }

fn point(word: Str) -> Int { points.find(word) else panic("no such pane: {word}") }

fn number(word: Str) -> Int { word.to_int() else panic("not a number: {word}") }

fn limit(a: Str, b: Str, most: Int) -> Limit { Limit { a: point(a), b: point(b), most } }

fn limits_in(sentence: Str) -> List<Limit> {
  match sentence.words().list() {
    ["the", a, "was", "fitted", "before", year, ..] => [limit(a, "calendar", number(year) - 1)]
    ["the", a, "was", "fitted", "after", year, ..] => [limit("calendar", a, -number(year) - 1)]
    ["the", a, "is", "at", "least", n, _, "older", "than", "the", b, ..] => [
      limit(a, b, -number(n)),
    ]
    ["the", a, "and", "the", b, "are", "at", "most", n, _, "apart", ..] => [
      limit(a, b, number(n)),
      limit(b, a, number(n)),
    ]
    ["the", a, "and", "the", b, "were", "fitted", "in", "the", "same", "year", ..] => [
      limit(a, b, 0),
      limit(b, a, 0),
    ]
    else => panic("not a statement: {sentence}")
  }
}

// The largest possible difference between each two points, by the Floyd-Warshall algorithm.
fn differences(sentences: [Text]) -> [[Int; 6]; 6] {
  var most = [[unlimited; 6]; 6]
  for given in sentences.flat_map(sentence => limits_in(sentence)) {
    most[given.a][given.b] = min(most[given.a][given.b], given.most)
  }

  for via in 0..6 {
    for a in 0..6 {
      for b in 0..6 { most[a][b] = min(most[a][b], most[a][via] + most[via][b]) }
    }
  }

  most
}

pub fn can_all_be_true(sentences: [Text]) -> Bool {
  most = differences(sentences)
  points.all(name => most[point(name)][point(name)] >= 0)
}

// The indented lines that follow `heading`.
pub fn listed_under(text: Str, heading: Str) -> List<Text> {
  rest = text.cut_text("{heading}\n").1 else panic("{heading} is missing from {text}")
  var items = List<Text>()
  for line in rest.lines() { items.push(line.strip_prefix("  ") else break) }
  items
}

// Checks that `verdict` is the right one for `sentences`, and that its evidence is good.
pub fn check_verdict(verdict: Str, sentences: [Text]) {
  if can_all_be_true(sentences) {
    check_dates(verdict, sentences)
  } else {
    check_chain(verdict, sentences)
  }
}

fn check_dates(verdict: Str, sentences: [Text]) {
  shown = listed_under(verdict, "The pile is possible. These dates fit every claim and record:")
  var years = [0; 6]
  for date in shown[0].split(',') {
    [pane, year] = date.words().list() else panic("not a date: {date}")
    years[point(pane)] = number(year)
  }

  for sentence in sentences {
    expect limits_in(sentence).all(given => years[given.a] - years[given.b] <= given.most)
  }
}

fn check_chain(verdict: Str, sentences: [Text]) {
  chain = listed_under(verdict, "The pile is impossible. These conflict:")
  expect chain.all(link => sentences.has(link)) and not can_all_be_true(chain)

  upshot = verdict.cut_text("Without the last of these, ").1 else return check_loop(verdict, chain)
  ["the", pane, "dates", "from", year, ..] = upshot.words().list() else panic("no year: {upshot}")
  expect number(year) == -differences(chain[..chain.size - 1])[0][point(pane)]
}

// Follows a chain with no dates in it from the pane that the verdict names, and back to that pane.
fn check_loop(verdict: Str, chain: [Text]) {
  upshot = verdict.cut_text("That would make ").1 else panic("no upshot: {verdict}")
  ["the", pane, years, ..] = upshot.words().list() else panic("no years: {upshot}")
  var at = point(pane), gain = 0
  for link in chain {
    limits = limits_in(link)
    step = limits.first_where(given => given.a == at) else panic("the chain breaks at {link}")
    at = step.b
    gain -= step.most
  }

  expect at == point(pane) and gain == number(years)
}
