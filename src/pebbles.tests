import random
import ./helpers { names_of, poles_of }
import ./mechanics

fn fixed_by(poles: Str) -> Text {
  stiffness = stiffness_of(poles_of(poles))
  names_of(grid.all_joints[column_count..].filter(joint => stiffness.is_fixed[joint]))
}

fn expect_same_as_mechanics(poles: [Pole]) {
  stiffness = stiffness_of(poles)
  motion = mechanics.motion_of(poles)
  expect stiffness.freedom == motion.freedom
  expect stiffness.is_fixed[..] == motion.is_fixed[..]
}

test "a triangle is fixed, and a square wobbles until it's braced" {
  expect fixed_by("a0 a1") == ""
  expect fixed_by("a0 a1, b0 a1") == "a1"
  expect fixed_by("a0 a1, b0 b1, a1 b1") == ""
  expect fixed_by("a0 a1, b0 b1, a1 b1, a0 b1") == "a1 b1"
}

test "a brace stiffens the far end of a row of squares" {
  row = "a0 a1, b0 b1, c0 c1, d0 d1, e0 e1, a1 b1, b1 c1, c1 d1, d1 e1"
  expect fixed_by(row) == ""
  expect fixed_by("{row}, a0 b1") == "a1 b1 c1 d1 e1"
}

test "three legs fix a rigid body, though no joint has two poles to the ground" {
  body = "a1 b1, b1 c1, a1 b2, b1 b2, c1 b2"
  expect fixed_by("{body}, a0 a1, b0 b1") == ""
  expect fixed_by("{body}, a0 a1, b0 b1, c0 c1") == "a1 b1 c1 b2"
}

test "a rigid body that hangs from one joint sways, however many poles it has" {
  body = "a0 a1, b0 a1, a1 b1, a1 a2, a2 b2, b1 b2, a1 b2"
  expect fixed_by("{body}, b1 a2") == "a1"
  expect stiffness_of(poles_of("{body}, b1 a2")) == stiffness_of(poles_of(body))
}

test "freedom runs from two for each joint above the ground to none" {
  expect stiffness_of([]).freedom == 60
  expect stiffness_of(grid.all_poles).freedom == 0
}

test "every frame in the lowest two squares of a column agrees with the mechanics" {
  corner = poles_of("a0 a1, b0 b1, a0 b1, b0 a1, a1 b1, a1 a2, b1 b2, a1 b2, b1 a2, a2 b2")
  for choice in 0..(1 << corner.size) {
    var poles = List<Pole>()
    for at, pole in corner {
      if ((choice >> at) & 1) == 1 { poles.push(pole) }
    }

    expect_same_as_mechanics(poles)
  }
}

test "frames of every density, in any order, agree with the mechanics" (seed: u32) {
  var rng = random.new(seed), poles = copy grid.all_poles
  rng.shuffle(edit poles)
  for size in rng.below(10)..poles.size by 10 { expect_same_as_mechanics(poles[..size]) }
}
