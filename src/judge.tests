fn conflict_in(statements: [Statement]) -> Conflict {
  :impossible(conflict) = judge(statements) else panic("they're possible")
  conflict
}

expect judge([]) is :possible(_)

test "years are whole, and before and after leave out the year that they name" {
  expect judge([:after(:attic, 1850), :before(:attic, 1851)]) is :impossible(_)
  expect judge([:after(:attic, 1850), :before(:attic, 1852)]) is :possible([1851, ..])
}

test "at least and at most include the number that they name" {
  expect judge([:older(:attic, :dairy, 20), :within(:dairy, :attic, 20)]) is :possible(_)
  expect judge([:older(:attic, :dairy, 20), :within(:dairy, :attic, 19)]) is :impossible(_)
}

test "a chain of dates runs from the earliest pane, and leaves out bystanders" {
  conflict = conflict_in([
    :before(:chapel, 1870),
    :after(:entry, 1880),
    :older(:attic, :chapel, 20),
    :after(:attic, 1850),
  ])
  expect conflict == Conflict { chain: [3, 2, 0], upshot: :too_late(:chapel, 1871) }
}

test "a chain with no dates makes a pane older than itself" {
  conflict = conflict_in([
    :older(:attic, :ballroom, 10),
    :older(:ballroom, :chapel, 15),
    :within(:attic, :chapel, 20),
  ])
  expect conflict == Conflict { chain: [0, 1, 2], upshot: :older_than_itself(:attic, 5) }
}

test "a chain conflicts by itself, and needs every one of its links" (statements: List<Statement>) {
  :impossible(conflict) = judge(statements) else return
  links = conflict.chain.map(at => statements[at])
  expect judge(links) is :impossible(_)
  for at in 0..links.size { expect judge(links[..at] + links[at + 1..]) is :possible(_) }
}

test "a bold statement goes ten years beyond what's known" {
  known: List<Statement> = [:after(:attic, 1850), :before(:attic, 1880), :older(:attic, :dairy, 5)]
  expect is_bold(known, :after(:attic, 1860)) and not is_bold(known, :after(:attic, 1859))
  expect is_bold(known, :before(:attic, 1870)) and not is_bold(known, :before(:attic, 1871))
  expect is_bold(known, :older(:attic, :dairy, 15))
    and not is_bold(known, :older(:attic, :dairy, 14))

  // What follows from several statements is known too.
  expect is_bold(known, :after(:dairy, 1865)) and not is_bold(known, :after(:dairy, 1864))
}

test "a spread is bold if it advances on either side" {
  known: List<Statement> = [:older(:attic, :dairy, 5), :within(:attic, :dairy, 20)]
  (a, b) = each((Pane.attic, Pane.dairy), (Pane.dairy, Pane.attic))
  expect is_bold(known, :within(a, b, 10)) and not is_bold(known, :within(a, b, 11))
}

test "nothing is bold once what's known is impossible" (statement: Statement) {
  expect not is_bold([:after(:attic, 1860), :before(:attic, 1850)], statement)
}
