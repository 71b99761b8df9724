import ./builder { Builder }
import ./game { Game }
import ./grid { Joint, Pole }
import ./naming { Name }

// A narrow tower, in which every second pole captures a joint.
pub const tower = "a0 a1, b0 a1, b0 b1, a1 b1, a1 a2, b1 a2, b1 b2, a2 b2, a2 a3, b2 a3, b2 b3, "
  + "a3 b3, a3 a4, b3 a4, b3 b4, a4 b4, a4 a5, b4 a5, b4 b5, a5 b5, a5 a6, b5 a6"

pub fn pole_of(ends: Str) -> Pole {
  [a, b] = ends.words().filter_map(word => grid.parse_joint(word)) else panic("bad joints")
  grid.pole_between(a, b) else panic("bad pole")
}

// Reads poles that are written as "a0 a1, a1 b1".
pub fn poles_of(text: Str) -> List<Pole> { text.split(',').map(ends => pole_of(ends)) }

pub fn names_of(joints: [Joint]) -> Text { joints.map(joint => grid.joint_name(joint)).join(" ") }

pub fn people(names: [Text]) -> List<Builder> { names.map(name => Builder.person(Name(name))) }

// Returns a game in which the builders have taken turns to lash these poles.
pub fn game_after(names: [Text], poles: Str) -> Game {
  var game = Game(people(names))
  for pole in poles_of(poles) {
    _ = game.lash(game.turn, pole) catch _ { panic("a pole was refused") }
  }

  game
}
