// One game: whose turn it is, who has captured what, and who has won.
import ./grid { Joint, Pole, joint_count, level_of }
import ./scaffold { Misfit, Scaffold }

pub const min_builders = 2
pub const max_builders = 4

// A builder's place in the order of play.
pub type Seat = Int where 0 <= it < max_builders

pub data Builder { name: Text, has_left: Bool = false }

pub type Game {
  pub readonly builders: List<Builder>,
  pub readonly turn: Seat = 0,
  pub readonly scaffold: Scaffold = Scaffold(),
  pub readonly owners: [Seat?; joint_count] = [none; joint_count],
}
  claim min_builders <= @builders.size <= max_builders and @turn < @builders.size

  // The game never waits for someone who has left.
  claim if @builders[@turn].has_left {
    every builder in @builders { builder.has_left }
  }

  // Nobody owns a joint that sways.
  claim every joint: Joint {
    if @owners[joint] is not none { @scaffold.is_fixed(joint) }
  }

  // A captured joint never changes hands.
  claim every method {
    every joint: Joint {
      if (old @owners)[joint] is not none { @owners[joint] == (old @owners)[joint] }
    }
  }

pub fn Game.new(names: [Text]) -> Game {
  require min_builders <= names.size <= max_builders

  Game { builders: names.map(name => Builder { name }) }
}

pub fn Game.is_over(self) -> Bool {
  @scaffold.is_topped_out() or @builders.count(builder => not builder.has_left) < min_builders
}

pub fn Game.score(self, seat: Seat) -> Int {
  grid.all_joints.sum(joint => if @owners[joint] == seat { level_of(joint) } else { 0 })
}

pub type Refusal = game_over | not_your_turn | misfit(Misfit)

// What a pole did.
pub data Move { removed_freedom: Bool, captured: List<Joint> }

pub fn Game.lash(edit self, seat: Seat, pole: Pole) -> Move fails Refusal {
  claim succeeds
    == (not (old self).is_over() and seat == old @turn and (old @scaffold).misfit(pole) is none)
  claim if fails { identical(self, old self) }
  claim if succeeds { @scaffold == (old @scaffold).with_pole(pole) }

  // The builder gets just the joints that this pole fixed.
  claim every joint: Joint {
    @owners[joint]
      == if @scaffold.is_fixed(joint) and not (old @scaffold).is_fixed(joint) {
        seat
      } else {
        (old @owners)[joint]
      }
  }

  // A pole that removes no freedom captures nothing.
  claim if @scaffold.freedom() >= (old @scaffold).freedom() { @owners == old @owners }

  // Nobody gets two turns in a row.
  claim if succeeds { @turn != seat }

  if @is_over() { fail :game_over }
  if seat != @turn { fail :not_your_turn }
  if @scaffold.misfit(pole) is some(misfit) { fail :misfit(misfit) }

  grown = @scaffold.with_pole(pole)
  var move = Move { removed_freedom: grown.freedom() < @scaffold.freedom(), captured: [] }
  for joint in 0..joint_count {
    if grown.is_fixed(joint) and not @scaffold.is_fixed(joint) {
      @owners[joint] = seat
      move.captured.push(joint)
    }
  }

  @scaffold = grown
  @turn = next_seat(@builders, @turn)
  move
}

// The builder keeps their joints, but has no more turns and can't win.
pub fn Game.leave(edit self, seat: Seat) {
  require seat < @builders.size
  claim @owners == old @owners
  claim @builders[seat].has_left
  claim if seat != old @turn { @turn == old @turn }

  @builders[seat].has_left = true
  if seat == @turn { @turn = next_seat(@builders, @turn) }
}

// Returns the next builder who hasn't left, or `seat` if there's no other.
fn next_seat(builders: [Builder], seat: Seat) -> Seat {
  require seat < builders.size <= max_builders

  for later in seat + 1..builders.size {
    if not builders[later].has_left { return later }
  }

  for earlier in 0..seat {
    if not builders[earlier].has_left { return earlier }
  }

  seat
}

pub fn Game.seats(self) -> List<Seat> { List.filled_by(@builders.size, at => Seat(at)) }

// Returns the builders with the best score, among those who haven't left.
pub fn Game.leaders(self) -> List<Seat> {
  present = @seats().filter(seat => not @builders[seat].has_left)
  present.filter(seat => present.all(other => @score(other) <= @score(seat)))
}
