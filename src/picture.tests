import random
import ./helpers { game_after }

test "a new game shows the ground and the first level" {
  expect draw(Game(["ann", "bob"])) == """
     1   +     +     +     +     +     [A] ann 0
                                       [B] bob 0
                                       Freedom left: 60
     0  =O=====O=====O=====O=====O=
         a     b     c     d     e
    """
}

test "what sways is drawn differently from what's fixed" {
  var game = game_after(
    ["ann", "bob", "cy"],
    "a0 a1, b0 a1, a1 b1, c0 b1, b1 b2, b2 c2, c2 c1, b2 c1, e0 d1, d0 e1, d1 e1, c1 d2",
  )
  game.leave(2)
  expect draw(game) == """
     2   +    ( )---( )   ( )    +     [A] ann 1
               | \\   |   /             [B] bob 1
               |   \\ | /               [C] cy 0 (left)
     1  [B]###[A]   ( )   ( )---( )    Freedom left: 48
         # #     #           \\ /
         #   #     #         / \\
     0  =O=====O=====O=====O=====O=
         a     b     c     d     e
    """
}

test "every position of a game fits the screen, and shows each swaying joint" (seed: u32) {
  var rng = random.new(seed), game = Game(List.filled(4, "x".repeat(16)))
  while not game.is_over() {
    legal = grid.all_poles.filter(pole => game.scaffold.misfit(pole) is none)
    _ = game.lash(game.turn, rng.choice(legal) else panic("the game is stuck"))
    drawn = draw(game)
    expect drawn.lines().size <= 20 and drawn.lines().all(line => line.size < 80)
    expect drawn.count("( )") == grid.all_joints.count(joint => {
      game.scaffold.has_joint(joint) and not game.scaffold.is_fixed(joint)
    })
  }
}
