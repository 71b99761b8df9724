test "an outbox that isn't emptied stops growing, and ends the connection" {
  var bench = Bench(["ann"])
  for _ in 0..100 { bench.pile_up("ann", 1001) }
  outbox = bench.hall.take_outbox("ann")
  expect outbox.is_last
  expect outbox.text.lines().size == 66
  expect outbox.text.ends_with("x\nYou fell too far behind. Goodbye.\n")
}
