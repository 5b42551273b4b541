test "a long list of rooms is cut short" {
  var hall = Hall { turn_time: 3m }, tx = Tx.for_test()
  for i in 0..25 {
    name: Name = "guest{i}"
    expect hall.enter(edit tx, name)
    hall.obey(edit tx, name, :join(name))
  }

  expect hall.list_rooms().lines().size == 21 and hall.list_rooms().ends_with("\nAnd 5 more.")
}

test "a guest who stops reading is cut off, and their outbox stops growing" {
  var hall = Hall { turn_time: 3m }, tx = Tx.for_test()
  expect hall.enter(edit tx, "ann")
  for _ in 0..200 { hall.tell(edit tx, "ann", "x".repeat(1000)) }
  outbox = hall.take_outbox("ann")
  expect outbox.is_last and outbox.text.ends_with("x\n! You fell too far behind.\n")
  expect outbox.text.size < max_outbox_size + 100
}
