// The places where joints and poles can be. Level 0 is the ground.

pub const column_count = 5
pub const top_level = 6
pub const joint_count = column_count * (top_level + 1)

pub type Column = Int where 0 <= it < column_count
pub type Level = Int where 0 <= it <= top_level

// Joints are numbered from left to right, and from the ground up.
pub type Joint = Int where 0 <= it < joint_count

pub const all_joints: List<Joint> = List.filled_by(joint_count, number => Joint(number))

pub fn joint_at(column: Column, level: Level) -> Joint { level * column_count + column }

pub fn column_of(joint: Joint) -> Column { joint % column_count }

pub fn level_of(joint: Joint) -> Level { joint / column_count }

pub fn column_name(column: Column) -> Text { "{Char(u8('a' + column))}" }

pub fn joint_name(joint: Joint) -> Text { "{column_name(column_of(joint))}{level_of(joint)}" }

// Reads a name such as "b2".
pub fn parse_joint(word: Str) -> Joint? {
  [letter, digit] = word.bytes else return none
  joint_at(try Column.of(Int(letter) - 'a'), try Level.of(Int(digit) - '0'))
}

expect parse_joint("a0") == 0
expect parse_joint("e6") == 34
expect parse_joint(each("", "a", "f1", "a7", "1a", "a10", "é")) is none

test "a joint's name reads back" (joint: Joint) { expect parse_joint(joint_name(joint)) == joint }

// A pole has no direction, so its ends are kept in order.
pub data Pole { low: Joint, high: Joint } where low < high and are_neighbors(low, high)

// A pole spans one step: across, up or diagonally.
fn are_neighbors(a: Joint, b: Joint) -> Bool {
  (column_of(a) - column_of(b)).abs() <= 1 and (level_of(a) - level_of(b)).abs() <= 1
}

pub fn pole_between(a: Joint, b: Joint) -> Pole? {
  if a == b or not are_neighbors(a, b) { return none }
  Pole { low: min(a, b), high: max(a, b) }
}

pub fn Pole.name(self) -> Text { "{joint_name(@low)} {joint_name(@high)}" }

// The build checks that none is left out.
pub type AllPoles = List<Pole> where has_every_pole(it)

pub const all_poles: AllPoles =
  all_joints.flat_map(low => all_joints[low..].filter_map(high => pole_between(low, high)))

fn has_every_pole(poles: [Pole]) -> Bool {
  claim if result {
    every pole: Pole { poles.has(pole) }
  }

  for low in 0..joint_count {
    invariant every pole: Pole { pole.low >= low or poles.has(pole) }

    for high in 0..joint_count {
      invariant every pole: Pole { pole.low != low or pole.high >= high or poles.has(pole) }

      if pole_between(low, high) is some(pole) and not poles.has(pole) { return false }
    }
  }

  true
}

// There are 7 rows of 4 across, 6 rows of 5 up, and 24 squares with two diagonals each.
expect all_poles.size == 28 + 30 + 48
expect pole_between(6, 0) == Pole { low: 0, high: 6 }

// A pole can't join a joint to itself, skip a joint, or wrap around the side.
expect pole_between(4, each(4, 2, 14, 5, 10)) is none
