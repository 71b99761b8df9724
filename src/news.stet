// The words that tell builders about their game.
import ./builder { Builder }
import ./game { Game, Move, Refusal, Seat }
import ./grid { Pole }
import ./picture

pub fn of_move(builder: Builder, pole: Pole, move: Move) -> Text {
  lashed = "{builder} lashed {pole.name()}"
  if not move.removed_freedom { return "{lashed}, which removed no freedom." }
  if move.captured.is_empty() { return "{lashed}." }
  joints = move.captured.map(joint => grid.joint_name(joint)).join(" ")
  "{lashed} and captured {joints} for {move.points().with_noun("point", "points")}!"
}

// A move, and then the position that it led to.
pub fn of_turn(builder: Builder, pole: Pole, move: Move, game: Game) -> Text {
  "{of_move(builder, pole, move)}\n{of_position(game)}"
}

// The picture, and then who is to play or who has won.
pub fn of_position(game: Game) -> Text {
  status = if game.is_over() {
    "Game over. {result_of(game)} Type start to play again."
  } else {
    "It's {name_at(game, game.turn)}'s turn."
  }

  "{picture.draw(game)}\n{status}"
}

fn result_of(game: Game) -> Text {
  leaders = game.leaders()
  names = leaders.map(seat => name_at(game, seat)).join(" and ")
  if not game.scaffold.is_topped_out() { return "{names} wins, as the last builder here." }
  points = game.score(leaders[0]).with_noun("point", "points")
  "{names} {if leaders.size == 1 { "wins" } else { "tie" }} with {points}."
}

pub fn of_refusal(game: Game, refusal: Refusal) -> Text {
  match refusal {
    :game_over => "The game is over. Type start to play again."
    :not_your_turn => "Wait, it's {name_at(game, game.turn)}'s turn."
    :misfit(:already_there) => "There's a pole there already."
    :misfit(:out_of_reach) =>
      "That's too high. Poles can reach level {game.scaffold.reach()} for now."
    :misfit(:in_midair) => "One end has to be on the scaffold or the ground."
    :misfit(:both_ends_fixed) => "Both of those joints are fixed already."
  }
}

fn name_at(game: Game, seat: Seat) -> Text { game.entrants[seat].builder.text() }
