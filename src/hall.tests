test "an outbox that isn't emptied stops growing, and ends the connection" {
  var state = Hall {}, tx = Tx.for_test()
  expect state.arrive(edit tx, "ann")
  _ = state.take_outbox("ann")
  for _ in 0..100 { state.tell(edit tx, "ann", "x".repeat(1000)) }
  outbox = state.take_outbox("ann")
  expect outbox.is_last
  expect outbox.text.lines().size == 66
  expect outbox.text.ends_with("x\nYou fell too far behind. Goodbye.\n")
}

test "a long list of sites is cut short" {
  var state = Hall {}, tx = Tx.for_test()
  for number in 10..33 {
    name = Name("p{number}")
    expect state.arrive(edit tx, name)
    state.obey(edit tx, name, :join(Name("s{number}")), Clock.monotonic())
  }

  expect state.site_list().starts_with("s10: p10\ns11: p11\n")
  expect state.site_list().ends_with("\ns29: p29\nand 3 more")
}
