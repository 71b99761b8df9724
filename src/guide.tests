test "the rules and the help fit an 80-column terminal" {
  expect each(rules, help).lines().all(line => line.size < 80)
}
