// The random tests in hall.tests also check the list after every step.

test "a long list of sites is cut short" {
  var bench = Bench([])
  for number in 10..33 {
    name = Name("p{number}")
    bench.arrive(name)
    bench.obey(name, :join(Name("s{number}")))
  }

  expect bench.hall.site_list().starts_with("s10: p10\ns11: p11\n")
  expect bench.hall.site_list().ends_with("\ns29: p29\nand 3 more")
}
