import ./game { Game }
import ./grid { Joint, Pole }

pub fn pole_of(ends: Str) -> Pole {
  [a, b] = ends.words().filter_map(word => grid.parse_joint(word)) else panic("bad joints")
  grid.pole_between(a, b) else panic("bad pole")
}

// Reads poles that are written as "a0 a1, a1 b1".
pub fn poles_of(text: Str) -> List<Pole> { text.split(',').map(ends => pole_of(ends)) }

pub fn names_of(joints: [Joint]) -> Text { joints.map(joint => grid.joint_name(joint)).join(" ") }

// Returns a game in which the builders have taken turns to lash these poles.
pub fn game_after(names: [Text], poles: Str) -> Game {
  var game = Game(names)
  for pole in poles_of(poles) {
    _ = game.lash(game.turn, pole) catch _ { panic("a pole was refused") }
  }

  game
}
