import random
import ./helpers { game_after, names_of, people, pole_of }
import ./mechanics

test "one brace captures every joint that it fixes, each for its height" {
  var game = game_after(["ann", "bob"], "a0 a1, b0 a1, a1 a2, a2 b2, b2 b1, a2 b1, b0 b1")
  expect (game.score(0), game.score(1)) == (0, 1)
  expect names_of(game.lash(1, pole_of("a1 b1")).captured) == "b1 a2 b2"
  expect (game.score(0), game.score(1)) == (0, 6)
}

test "a pole that removes no freedom captures nothing, and takes a turn" {
  var game = game_after(["ann", "bob"], "a0 a1, b0 a1, a1 a2, a2 b2, b2 b1, a2 b1, a1 b1")
  expect game.lash(1, pole_of("a1 b2")) == Move { removed_freedom: false, captured: [] }
  expect game.turn == 0
  expect names_of(game.lash(0, pole_of("c0 b1")).captured) == "b1 a2 b2"
  expect (game.score(0), game.score(1)) == (5, 1)
}

test "a move out of turn, or with a pole that doesn't fit, is refused" {
  var game = game_after(["ann", "bob"], "a0 a1")
  expect game.lash(each(0, 2), pole_of("b0 a1")) fails :not_your_turn
  expect game.lash(1, pole_of("a0 a1")) fails :misfit(:already_there)
  expect game.turn == 1
}

test "turns skip those who left, and the last builder wins whatever the score" {
  var game = game_after(["ann", "bob", "cy", "di"], "a0 a1, b0 a1")
  game.leave(1)
  expect game.turn == 2
  game.leave(2)
  expect game.turn == 3
  _ = game.lash(3, pole_of("e0 e1"))
  _ = game.lash(0, pole_of("e1 e2"))
  expect game.turn == 3 and not game.is_over()
  expect game.leaders() == [0, 3]

  game.leave(3)
  expect game.is_over() and game.leaders() == [0] and game.score(1) == 1
  expect game.lash(0, pole_of("c0 c1")) fails :game_over
}

test "a random game reaches the top, and is scored as the mechanics say" (seed: u32) {
  var rng = random.new(seed)
  builder_count = rng.between(2, 4)
  var game = Game(people(List.filled_by(builder_count, at => "builder{at}")))
  var poles = List<Pole>(), scores = List.filled(builder_count, 0)
  var before = mechanics.motion_of(poles)
  while not before.is_fixed[30..].has(true) {
    legal = grid.all_poles.filter(pole => game.scaffold.misfit(pole) is none)
    pole = rng.choice(legal) else panic("the game is stuck")
    seat = Seat(poles.size % builder_count)
    move = game.lash(seat, pole)

    poles.push(pole)
    after = mechanics.motion_of(poles)
    fixed = grid.all_joints.filter(joint => after.is_fixed[joint] and not before.is_fixed[joint])
    scores[seat] += fixed.sum(joint => joint / 5)
    expect move == Move { removed_freedom: after.freedom < before.freedom, captured: fixed }
    expect game.seats().map(each => game.score(each)) == scores
    before = after
  }

  expect game.is_over()
  expect game.leaders() == game.seats().filter(seat => scores[seat] == scores.max())
}
