// Draws a game in plain ASCII, narrow and short enough for an 80 by 24 terminal.
import ./game { Game, Seat }
import ./grid { Joint, Level, Pole, column_count, column_of, level_of }

// The distance from one joint to the next. A pole is drawn with two marks between levels, so the
// two diagonals of a square don't hide each other.
const column_width = 6
const level_height = 3

const margin = 5  // from the left edge to the middle of the first joint
const scaffold_width = margin + (column_count - 1) * column_width + 2

pub const key = """
  ( )  a joint that sways      - | / \\  poles that sway
  [A]  a joint that A fixed    #        a pole that's fixed
   +   a joint with no poles   =        the ground
  """

pub fn seat_letter(seat: Seat) -> Text { "{Char(u8('A' + seat))}" }

// Shows the levels that are in reach, with the scores beside them.
pub fn draw(game: Game) -> Text {
  lines = draw_scaffold(game)
  notes = side_notes(game)
  List
    .filled_by(max(lines.size, notes.size), at => {
      left = lines.get(at) else ""
      Text("{left.pad_end(scaffold_width)}    {notes.get(at) else ""}".trim_end())
    })
    .join("\n")
}

fn side_notes(game: Game) -> List<Text> {
  var notes = game.seats().map(seat => {
    entrant = game.entrants[seat]
    "[{seat_letter(seat)}] {entrant.builder} {game.score(seat)}{if entrant.has_left { " (left)" } else { "" }}"
  })

  notes.push("Freedom left: {game.scaffold.freedom()}")
  notes
}

fn draw_scaffold(game: Game) -> List<Text> {
  reach = game.scaffold.reach()
  var canvas = Canvas(reach)
  canvas.write(margin - 1, 0, "=".repeat(scaffold_width - margin + 1))
  for pole in game.scaffold.poles { canvas.draw_pole(pole, game.scaffold.holds_still(pole)) }
  for joint in grid.all_joints.filter(joint => level_of(joint) <= reach) {
    canvas.write(x_of(joint) - 1, y_of(joint), joint_symbol(game, joint))
  }

  for level in 0..=reach { canvas.write(1, level * level_height, "{level}") }

  var letters = ""
  for column in 0..column_count {
    letters = letters.pad_end(margin + column * column_width) + grid.column_name(column)
  }

  canvas.rows.reversed().map(row => row.utf8_lossy()) + [letters]
}

fn joint_symbol(game: Game, joint: Joint) -> Text {
  if level_of(joint) == 0 { return "=O=" }
  if game.owners[joint] is some(seat) { return "[{seat_letter(seat)}]" }
  if game.scaffold.has_joint(joint) { "( )" } else { " + " }
}

fn x_of(joint: Joint) -> Int { margin + column_of(joint) * column_width }

fn y_of(joint: Joint) -> Int { level_of(joint) * level_height }

// Row 0 is the ground.
type Canvas { rows: List<List<u8>> }

fn Canvas.new(top: Level) -> Canvas {
  Canvas { rows: List.filled(top * level_height + 1, List.filled(scaffold_width, u8(' '))) }
}

fn Canvas.write(edit self, x: Int, y: Int, text: Str) {
  for at, byte in text.bytes { @rows[y][x + at] = byte }
}

fn Canvas.draw_pole(edit self, pole: Pole, is_fixed: Bool) {
  x = x_of(pole.low)
  y = y_of(pole.low)
  if level_of(pole.low) == level_of(pole.high) {
    return @write(x, y, (if is_fixed { "#" } else { "-" }).repeat(column_width))
  }

  lean = column_of(pole.high) - column_of(pole.low)
  mark = if is_fixed { "#" } else if lean < 0 { "\\" } else if lean > 0 { "/" } else { "|" }
  for step in 1..level_height {
    @write(x + lean * step * column_width / level_height, y + step, mark)
  }
}
