// One game: whose turn it is, who has captured what, and who has won.
part proofs/game

import ./builder { Builder }
import ./grid { Joint, Pole, joint_count, level_of, top_level }
import ./scaffold { Misfit, Scaffold }

pub const min_builders = 2
pub const max_builders = 4

// A builder's place in the order of play.
pub type Seat = Int where 0 <= it < max_builders

// A builder who began the game. One who leaves keeps their seat and their joints.
pub data Entrant { builder: Builder, has_left: Bool = false }

const bare_ground: Scaffold = Scaffold()

pub type Game {
  pub readonly entrants: List<Entrant>,
  pub readonly turn: Seat = 0,
  pub readonly scaffold: Scaffold = bare_ground,
  pub readonly owners: [Seat?; joint_count] = [none; joint_count],
}
  claim min_builders <= @entrants.size <= max_builders and @turn < @entrants.size

  // The game never waits for someone who has left.
  claim if @entrants[@turn].has_left {
    every entrant in @entrants { entrant.has_left }
  }

  // The joints that have an owner are just those that are fixed above the ground.
  claim every joint: Joint {
    (@owners[joint] is not none) == (@scaffold.is_fixed(joint) and level_of(joint) > 0)
  }

  claim every joint: Joint {
    if @owners[joint] is some(owner) { owner < @entrants.size }
  }

  // A captured joint never changes hands.
  claim every method {
    every joint: Joint {
      if (old @owners)[joint] is not none { @owners[joint] == (old @owners)[joint] }
    }
  }

pub fn Game.new(builders: [Builder]) -> Game {
  require min_builders <= builders.size <= max_builders
  claim result.entrants == builders.map(builder => Entrant { builder }) and result.turn == 0
  claim result.scaffold.poles.is_empty() and every joint: Joint { result.owners[joint] is none }

  Game { entrants: builders.map(builder => Entrant { builder }) }
}

// A game goes on while the top level sways and two builders are present.
pub fn Game.is_over(self) -> Bool {
  claim result == (@scaffold.has_fixed_level(top_level) or not has_rivals(@entrants))

  @scaffold.is_topped_out() or @entrants.count(entrant => not entrant.has_left) < min_builders
}

pub spec fn has_rivals(entrants: [Entrant]) -> Bool {
  any later in 0..entrants.size {
    any earlier in 0..later {
      not entrants[earlier].has_left and not entrants[later].has_left
    }
  }
}

pub spec fn Game.joints_of(self, seat: Seat) -> [Joint] {
  grid.all_joints.filter(joint => @owners[joint] == seat)
}

pub spec fn height_of(joints: [Joint]) -> Int { joints.sum(joint => joint / grid.column_count) }

// The points that a pole would capture.
pub spec fn points_for(scaffold: Scaffold, pole: Pole) -> Int {
  grown = scaffold.with_pole(pole)
  height_of(grid.all_joints.filter(joint => grown.is_fixed(joint) and not scaffold.is_fixed(joint)))
}

pub fn Game.score(self, seat: Seat) -> Int {
  claim result == height_of(@joints_of(seat))

  grid.all_joints.sum(joint => if @owners[joint] == seat { level_of(joint) } else { 0 })
}

pub type Refusal = game_over | not_your_turn | misfit(Misfit)

// What a pole did.
pub data Move { removed_freedom: Bool, captured: List<Joint> }

pub fn Move.points(self) -> Int {
  claim result == height_of(@captured)

  @captured.sum(joint => level_of(joint))
}

// Whether this tells all that the builder in `seat` gained, and nothing else.
pub spec fn Move.tells(self, before: Game, after: Game, seat: Seat) -> Bool {
  @removed_freedom == (after.scaffold.freedom() < before.scaffold.freedom())
    and @captured == grid.all_joints.filter(joint => after.owners[joint] != before.owners[joint])
    and (every joint in @captured { after.owners[joint] == seat })
    and (@removed_freedom or @captured.is_empty())
    and every each: Seat {
      after.score(each) == before.score(each) + if each == seat { height_of(@captured) } else { 0 }
    }
}

// Whether the builder in `seat` has lashed this pole, got what it fixed, and passed the turn on.
pub spec fn Game.is_after_move(self, before: Game, seat: Seat, pole: Pole) -> Bool {
  @entrants == before.entrants
    and @turn != seat
    and is_next(@entrants, seat, @turn)
    and (every each: Pole {
      @scaffold.poles.has(each) == (each == pole or before.scaffold.poles.has(each))
    })
    and every joint: Joint {
      @owners[joint]
        == if @scaffold.is_fixed(joint) and not before.scaffold.is_fixed(joint) {
          seat
        } else {
          before.owners[joint]
        }
    }
}

pub fn Game.lash(edit self, seat: Seat, pole: Pole) -> Move fails Refusal {
  claim succeeds == (not (old self).is_over() and seat == old @turn and (old @scaffold).fits(pole))
  claim if fails { identical(self, old self) }
  claim if succeeds { @scaffold == (old @scaffold).with_pole(pole) }
  claim if succeeds {
    @is_after_move(old self, seat, pole) and result.tells(old self, self, seat)
  }

  claim if succeeds {
    height_of(result.captured) == points_for(old @scaffold, pole)
  }

  // A pole that removes no freedom captures nothing.
  claim if @scaffold.freedom() >= (old @scaffold).freedom() { @owners == old @owners }

  if @is_over() { fail :game_over }
  if seat != @turn { fail :not_your_turn }
  if @scaffold.misfit(pole) is some(misfit) { fail :misfit(misfit) }

  grown = @scaffold.with_pole(pole)
  var move = Move { removed_freedom: grown.freedom() < @scaffold.freedom(), captured: [] }
  for at, joint in grid.all_joints {
    invariant move.captured
      == grid.all_joints[..at].filter(each => grown.is_fixed(each) and not @scaffold.is_fixed(each))

    if grown.is_fixed(joint) and not @scaffold.is_fixed(joint) {
      @owners[joint] = seat
      move.captured.push(joint)
    }
  }

  @scaffold = grown
  @turn = next_seat(@entrants, @turn)
  prove every joint: Joint {
    (@owners[joint] != (old @owners)[joint])
      == (@scaffold.is_fixed(joint) and not (old @scaffold).is_fixed(joint))
  }

  proof filter_same(
    grid.all_joints,
    joint => @scaffold.is_fixed(joint) and not (old @scaffold).is_fixed(joint),
    joint => @owners[joint] != (old @owners)[joint],
  )
  prove every each: Seat {
    height_of(@joints_of(each))
      == height_of((old self).joints_of(each))
        + if each == seat { height_of(move.captured) } else { 0 }
  } by {
    heights_add_up(grid.all_joints, old @owners, @owners, seat, each)
  }

  move
}

// Whether the builder in `seat` has left, and nothing else has changed but a turn that was theirs.
pub spec fn Game.is_after_leaving(self, before: Game, seat: Seat) -> Bool {
  seat < before.entrants.size
    and @owners == before.owners
    and identical(@scaffold, before.scaffold)
    and @entrants == before.entrants.with_item_at(seat, Entrant {
      builder: before.entrants[seat].builder,
      has_left: true,
    })
    and if seat == before.turn { is_next(@entrants, seat, @turn) } else { @turn == before.turn }
}

// The builder keeps their joints, but has no more turns and can't win.
pub fn Game.leave(edit self, seat: Seat) {
  require seat < @entrants.size
  claim @is_after_leaving(old self, seat)

  @entrants[seat].has_left = true
  if seat == @turn { @turn = next_seat(@entrants, @turn) }
}

// How many seats are passed over in going round from one to another.
spec fn seats_between(count: Int, from: Int, to: Int) -> Int {
  if to > from { to - from - 1 } else { to + count - from - 1 }
}

// Whether `next` is the first builder after `seat` who is present, if any is.
pub spec fn is_next(entrants: [Entrant], seat: Seat, next: Seat) -> Bool {
  next < entrants.size and every other, entrant in entrants {
    entrant.has_left
      or (not entrants[next].has_left
        and seats_between(entrants.size, seat, next) <= seats_between(entrants.size, seat, other))
  }
}

// Returns the next builder who hasn't left, or `seat` if there's no other.
fn next_seat(entrants: [Entrant], seat: Seat) -> Seat {
  require seat < entrants.size <= max_builders
  claim is_next(entrants, seat, result)

  for later in seat + 1..entrants.size {
    if not entrants[later].has_left { return later }
  }

  for earlier in 0..seat {
    if not entrants[earlier].has_left { return earlier }
  }

  seat
}

pub fn Game.seats(self) -> List<Seat> { List.filled_by(@entrants.size, at => Seat(at)) }

pub spec fn Game.is_present(self, seat: Seat) -> Bool {
  seat < @entrants.size and not @entrants[seat].has_left
}

// Returns the builders with the best score, among those who haven't left.
pub fn Game.leaders(self) -> List<Seat> {
  claim every seat: Seat {
    result.has(seat)
      == (@is_present(seat)
        and every other: Seat { not @is_present(other) or @score(other) <= @score(seat) })
  }

  present = @seats().filter(seat => not @entrants[seat].has_left)
  present.filter(seat => present.all(other => @score(other) <= @score(seat)))
}
