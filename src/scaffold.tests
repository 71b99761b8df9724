import random
import ./helpers { pole_of, poles_of }

fn built_from(poles: [Pole]) -> Scaffold {
  var scaffold = Scaffold()
  for pole in poles { scaffold = scaffold.with_pole(pole) }
  scaffold
}

test "the reach is one level above the highest fixed joint" {
  expect Scaffold().reach() == 1
  expect built_from(poles_of("a0 a1, b0 b1, a1 b1")).reach() == 1
  expect built_from(poles_of("e0 e1, d0 e1")).reach() == 2
  expect built_from(grid.all_poles).reach() == 6
}

test "a pole has to be new, in reach, attached, and have an end that isn't fixed" {
  scaffold = built_from(poles_of("a0 a1, b0 a1, a1 a2, c0 b1, b0 b1"))
  expect scaffold.misfit(pole_of("a1 a0")) == :already_there
  expect scaffold.misfit(pole_of("a2 a3")) == :out_of_reach
  expect scaffold.misfit(pole_of("d1 e1")) == :in_midair
  expect scaffold.misfit(pole_of(each("a1 b1", "d0 e0"))) == :both_ends_fixed
  expect scaffold.misfit(pole_of(each("a2 b2", "e0 e1", "b1 a2", "b1 c1"))) is none
}

test "the same poles in another order fix the same joints" (seed: u32) {
  var rng = random.new(seed)
  var poles = rng.sample(grid.all_poles, Size(rng.between(30, 80)))
  first = built_from(poles)
  rng.shuffle(edit poles)
  expect built_from(poles).stiffness == first.stiffness
}
