fn conflict_in(statements: [Statement]) -> Conflict {
  :impossible(conflict) = judge(statements) else panic("they're possible")
  conflict
}

expect judge([]) is :possible(_)

test "years are whole, and before and after leave out the year that they name" {
  expect judge([:after(:attic, 1850), :before(:attic, 1851)]) is :impossible(_)
  expect judge([:after(:attic, 1850), :before(:attic, 1852)]) is :possible([1851, ..])
}

test "at least and at most include the number that they name" {
  expect judge([:older(:attic, :dairy, 20), :within(:dairy, :attic, 20)]) is :possible(_)
  expect judge([:older(:attic, :dairy, 20), :within(:dairy, :attic, 19)]) is :impossible(_)
}

test "a chain of dates runs from the earliest pane, and leaves out bystanders" {
  conflict = conflict_in([
    :before(:chapel, 1870),
    :after(:entry, 1880),
    :older(:attic, :chapel, 20),
    :after(:attic, 1850),
  ])
  expect conflict == Conflict { chain: [3, 2, 0], upshot: :too_late(:chapel, 1871) }
}

test "a chain with no dates makes a pane older than itself" {
  conflict = conflict_in([
    :older(:attic, :ballroom, 10),
    :older(:ballroom, :chapel, 15),
    :within(:attic, :chapel, 20),
  ])
  expect conflict == Conflict { chain: [0, 1, 2], upshot: :older_than_itself(:attic, 5) }
}

test "a chain conflicts by itself, and needs every one of its links" (statements: List<Statement>) {
  :impossible(conflict) = judge(statements) else return
  links = conflict.chain.map(at => statements[at])
  expect judge(links) is :impossible(_)
  for at in 0..links.size { expect judge(links[..at] + links[at + 1..]) is :possible(_) }
}
