import ./helpers { game_after, poles_of, tower }
import ./referee { Referee }

// Counts how often each pole is chosen, in this many tries.
fn tally(kind: Kind, scaffold: Scaffold, tries: Int) -> Map<Pole, Int> {
  turn = Turn { mover: kind.first_free([]), scaffold }
  var counts = Map<Pole, Int>()
  for seed in 0..tries { counts.increment(turn.choose(seed).pole) }
  counts
}

fn expect_choices(kind: Kind, position: Str, expected: Str) {
  counts = tally(kind, game_after(["ann", "bob"], position).scaffold, 300)
  poles = poles_of(expected)
  expect Set.of(counts.keys()) == Set.of(poles)
  expect counts.all((_, count) => (count - 300 / poles.size).abs() < 30)
}

test "an apprentice takes the most points, where a master leaves fewer to take" {
  position = "c0 c1, e0 d1, d0 c1, d1 c2, d0 e1, d1 e2, c0 d1, d2 e2, c2 d2"
  expect_choices(:apprentice, position, "c1 c2")
  expect_choices(:master, position, "e0 e1, d1 e1")
}

test "equally good poles are chosen equally often" {
  position = "a0 a1, b0 a1, a1 b2, b2 c2, c2 d2, d2 e1, b2 c1, c1 c2, c1 d2, c0 c1, e0 e1"
  expect_choices(each(Kind.all), position, "b0 c1, d0 c1, d0 e1")
}

test "a master subtracts nothing from a pole that ends the game" {
  // Fixing a6 would leave b6, for as many points.
  position = tower.replace("b5 a6", "b5 b6")
  expect_choices(:master, position, "b5 a6, a5 b6")
}

test "in a random position, each kind chooses among just the poles that the referee rates best" (
  seed: u32,
) {
  var rng = random.new(seed), model = Referee(["ann", "bob"]), scaffold = Scaffold()
  for _ in 0..rng.below(60) {
    pole = rng.choice(model.choices()) else panic("the game is stuck")
    if scaffold.with_pole(pole).is_topped_out() { break }
    scaffold = scaffold.with_pole(pole)
    _ = model.lash(pole)
  }

  var order = copy grid.all_poles
  rng.shuffle(edit order)
  for kind in Kind.all {
    best = model.best_poles(kind.name)
    expect best_pole(kind, scaffold, order) == order.first_where(pole => best.has(pole))
    for pole in best { expect best_pole(kind, scaffold, [pole] + order) == pole }
  }
}
