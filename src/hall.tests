test "an outbox that isn't emptied stops growing, and ends the connection" {
  var state = Hall {}, tx = Tx.for_test()
  expect state.arrive(edit tx, "ann")
  for _ in 0..100 { state.tell(edit tx, "ann", "x".repeat(1000)) }
  outbox = state.take_outbox("ann")
  expect outbox.is_last
  expect outbox.text.lines().size == 67
  expect outbox.text.ends_with("x\nYou fell too far behind. Goodbye.\n")
}
