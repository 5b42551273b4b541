import ./judge { judge }

const names: List<Name> = ["ann", "bob", "cat", "dan", "eve", "fay"]

expect deeds.size == 10 and deeds.has(:after(:entry, 1820)) and deeds.has(:before(:attic, 1900))

test "every dealer gets a hand of the same size" {
  (count, size) = each((3, 3), (4, 3), (5, 2), (6, 2))
  records = deal(names[..count])
  expect records.size == count * size
  for name in names[..count] {
    expect records.count(record => record.holder == name) == size
  }
}

test "a deal is possible, and no record repeats another or the deeds" {
  count = each(min_dealers..=max_dealers)
  for _ in 0..500 {
    statements = deeds + deal(names[..count]).map(record => record.statement)
    expect judge(statements) is :possible(_)
    expect statements.all(statement => statements.count(other => other == statement) == 1)
  }
}

test "deals differ" { expect deal(names) != deal(names) }
