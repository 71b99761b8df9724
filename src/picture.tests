import random
import ./helpers { game_after, people }
import ./referee { Referee }

test "a new game shows the ground and the first level" {
  expect draw(Game(people(["ann", "bob"]))) == """
     1   +     +     +     +     +     [A] ann 0
                                       [B] bob 0
                                       Freedom left: 60
     0  =O=====O=====O=====O=====O=
         a     b     c     d     e
    """
}

test "what sways is drawn differently from what's fixed" {
  var game = game_after(
    ["ann", "bob", "cy"],
    "a0 a1, b0 a1, a1 b1, c0 b1, b1 b2, b2 c2, c2 c1, b2 c1, e0 d1, d0 e1, d1 e1, c1 d2",
  )
  game.leave(2)
  expect draw(game) == """
     2   +    ( )---( )   ( )    +     [A] ann 1
               | \\   |   /             [B] bob 1
               |   \\ | /               [C] cy 0 (left)
     1  [B]###[A]   ( )   ( )---( )    Freedom left: 48
         # #     #           \\ /
         #   #     #         / \\
     0  =O=====O=====O=====O=====O=
         a     b     c     d     e
    """
}

test "every position of a game fits the screen, and shows each swaying joint" (seed: u32) {
  var rng = random.new(seed), game = Game(people(List.filled(4, "x".repeat(16))))
  while not game.is_over() {
    legal = grid.all_poles.filter(pole => game.scaffold.misfit(pole) is none)
    _ = game.lash(game.turn, rng.choice(legal) else panic("the game is stuck"))
    drawn = draw(game)
    expect drawn.lines().size <= 20 and drawn.lines().all(line => line.size < 80)
    expect drawn.count("( )") == grid.all_joints.count(joint => {
      game.scaffold.has_joint(joint) and not game.scaffold.is_fixed(joint)
    })
  }
}

// Reads the picture around a joint, `across` places to its right and `up` lines above it.
fn drawn_near(lines: [Str], joint: Int, across: Int, up: Int, width: Int) -> Text {
  at = 5 + 6 * (joint % 5) + across
  line = lines[lines.size - 2 - 3 * (joint / 5) - up].pad_end(at + width)  // Lines are trimmed.
  Text(line[at..at + width])
}

fn expected_joint(model: Referee, joint: Int) -> Text {
  if joint < 5 { return "=O=" }
  if model.owners.get(joint) is some(owner) { return "[{model.letter(owner)}]" }
  if model.has_joint(joint) { "( )" } else { " + " }
}

fn expected_pole(model: Referee, pole: Pole, swaying: Str) -> Str {
  if not model.poles.has(pole) {
    return if pole.high < 5 { "=" } else { " " }
  }

  if model.motion.is_fixed[pole.low] and model.motion.is_fixed[pole.high] { "#" } else { swaying }
}

test "each joint and pole is drawn in its place, and sways just if the mechanics say so" (
  seed: u32,
) {
  names: List<Text> = ["ann", "bob", "cy", "di"]
  var rng = random.new(seed), game = Game(people(names)), model = Referee(names)
  while not model.is_over() {
    played =
      rng.choice(grid.all_poles.filter(pole => model.fits(pole))) else panic("the game is stuck")
    _ = game.lash(game.turn, played)
    _ = model.lash(played)

    drawn = draw(game)
    lines = drawn.lines()
    joints_shown = 5 * min(model.height() + 2, 7)
    expect lines.size == 3 * (joints_shown / 5) - 1
    for joint in 0..joints_shown {
      expect drawn_near(lines, joint, -1, 0, 3) == expected_joint(model, joint)
    }

    for pole in grid.all_poles.filter(pole => pole.high < joints_shown) {
      (across, up, swaying) = match pole.high - pole.low {
        1 => (3, 0, "-")
        4 => (-2, 1, "\\")
        5 => (0, 1, "|")
        else => (2, 1, "/")
      }

      expect drawn_near(lines, pole.low, across, up, 1) == expected_pole(model, pole, swaying)
    }
  }
}
