// A plain model of one game, written from README.md and NOTES.md. It asks the mechanics what can
// move, and shares no rule with the real game.
import ./grid { Pole }
import ./mechanics { Motion }

pub data Referee {
  names: List<Text>,
  waiting: List<Text>,  // those who are present, starting with the one whose turn it is
  poles: List<Pole> = [],
  motion: Motion = mechanics.motion_of([]),
  owners: Map<Int, Text> = Map(),
}

pub fn Referee.new(names: [Text]) -> Referee { Referee { names: copy names, waiting: copy names } }

pub fn name_of(joint: Int) -> Text { "{"abcde"[joint % 5..joint % 5 + 1]}{joint / 5}" }

pub fn ends_of(pole: Pole) -> Text { "{name_of(pole.low)} {name_of(pole.high)}" }

// The highest level that has a fixed joint.
pub fn Referee.height(self) -> Int {
  (@motion.is_fixed.find_last_where(is_fixed => is_fixed) else panic("no ground")) / 5
}

pub fn Referee.people(self) -> List<Text> { @waiting.filter(name => not name.contains("-")) }

pub fn Referee.is_over(self) -> Bool { @height() == 6 or @waiting.size < 2 }

pub fn Referee.has_joint(self, joint: Int) -> Bool {
  joint < 5 or @poles.any(pole => pole.low == joint or pole.high == joint)
}

pub fn Referee.fits(self, pole: Pole) -> Bool {
  not @poles.has(pole)
    and pole.high / 5 <= @height() + 1
    and (@has_joint(pole.low) or @has_joint(pole.high))
    and not (@motion.is_fixed[pole.low] and @motion.is_fixed[pole.high])
}

// Returns the line that announces the move.
pub fn Referee.lash(edit self, pole: Pole) -> Text {
  name = @waiting.remove(0)
  @waiting.push(name)
  @poles.push(pole)
  before = replace(edit @motion, mechanics.motion_of(@poles))
  var captured = List<Text>(), points = 0
  for joint in 5..35 {
    if @motion.is_fixed[joint] and not @owners.has(joint) {
      @owners[joint] = name
      captured.push(name_of(joint))
      points += joint / 5
    }
  }

  lashed = "{name} lashed {ends_of(pole)}"
  if points > 0 {
    return "{lashed} and captured {captured.join(" ")} for {points_text(points)}!"
  }

  if @motion.freedom < before.freedom { "{lashed}." } else { "{lashed}, which removed no freedom." }
}

// Returns the game after this pole, and the points that it captured.
fn Referee.trying(self, pole: Pole) -> (Referee, Int) {
  var after = copy self
  _ = after.lash(pole)
  (after, after.score(@waiting[0]) - @score(@waiting[0]))
}

pub fn Referee.choices(self) -> List<Pole> { grid.all_poles.filter(pole => @fits(pole)) }

fn Referee.worth(self, kind: Str, pole: Pole) -> Int {
  (after, points) = @trying(pole)
  if kind == "apprentice" or after.is_over() { return points }
  points - (after.choices().map(reply => after.trying(reply).1).max() else panic("no reply"))
}

// The poles that an "apprentice" or a "master" may choose from.
pub fn Referee.best_poles(self, kind: Str) -> List<Pole> {
  rated = @choices().map(pole => (pole, @worth(kind, pole)))
  best = rated.map(((_, worth)) => worth).max()
  rated.filter(((_, worth)) => worth == best).map(((pole, _)) => pole)
}

pub fn Referee.leave(edit self, name: Str) { @waiting.retain(other => other != name) }

fn points_text(points: Int) -> Text {
  if points == 1 { "1 point" } else { "{points} points" }
}

fn Referee.score(self, name: Str) -> Int {
  @owners.entry_list().sum(entry => if entry.value == name { entry.key / 5 } else { 0 })
}

pub fn Referee.letter(self, name: Text) -> Str {
  seat = @names.find(name) else panic("no such builder")
  "ABCD"[seat..seat + 1]
}

// The ends of the lines beside the picture.
pub fn Referee.side_notes(self) -> List<Text> {
  scores = @names.map(
    name => "[{@letter(name)}] {name} {@score(name)}{if @waiting.has(name) { "" } else { " (left)" }}"
  )
  scores + ["Freedom left: {@motion.freedom}"]
}

// The line below the picture.
pub fn Referee.status(self) -> Text {
  if not @is_over() { return "It's {@waiting[0]}'s turn." }
  best = @waiting.map(name => @score(name)).max() else panic("nobody is left")
  winners = @names.filter(name => @waiting.has(name) and @score(name) == best)
  result = if @waiting.size == 1 {
    "wins, as the last builder here"
  } else {
    "{if winners.size == 1 { "wins" } else { "tie" }} with {points_text(best)}"
  }

  "Game over. {winners.join(" and ")} {result}. Type start to play again."
}
