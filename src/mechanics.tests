// A model of what can move, which knows nothing of pebbles. It puts the joints at random points,
// and solves the equations that say no pole changes its length. It works modulo a large prime, so
// it's exact unless the points happen to line up, which is less than one chance in a million.
import random
import ./grid { Pole }

const prime = 2_147_483_647
const ground_count = 5
const joint_count = 35

// The unknowns are each joint's speed across and its speed up.
const unknown_count = 2 * joint_count

pub data Motion { freedom: Int, is_fixed: List<Bool> }

pub fn motion_of(poles: [Pole]) -> Motion {
  var rng = random.new(1), equations = Equations {}
  coordinates = List.filled_by(unknown_count, _ => rng.below(prime))
  for unknown in 0..2 * ground_count { equations.add(speed_is_zero(unknown)) }
  for pole in poles {
    var row = List.filled(unknown_count, 0)
    for axis in 0..2 {
      span = coordinates[2 * pole.high + axis] - coordinates[2 * pole.low + axis]
      row[2 * pole.high + axis] = span.floor_mod(prime)
      row[2 * pole.low + axis] = (-span).floor_mod(prime)
    }

    equations.add(row)
  }

  is_fixed = List.filled_by(joint_count, joint => {
    [0, 1].all(axis => equations.implies(speed_is_zero(2 * joint + axis)))
  })

  Motion { freedom: unknown_count - equations.rows.size, is_fixed }
}

fn speed_is_zero(unknown: Int) -> List<Int> {
  List.filled_by(unknown_count, at => if at == unknown { 1 } else { 0 })
}

// Independent equations. Each has an unknown, its pivot, that's missing from all the later ones.
type Equations { rows: List<(Int, List<Int>)> = [] }

fn Equations.remainder(self, take row: List<Int>) -> List<Int> {
  for (pivot, known) in @rows {
    factor = row[pivot]
    if factor == 0 { continue }
    for at in 0..unknown_count {
      row[at] = (row[at] * known[pivot] - known[at] * factor).floor_mod(prime)
    }
  }

  row
}

fn Equations.implies(self, row: List<Int>) -> Bool { @remainder(row).all(n => n == 0) }

fn Equations.add(edit self, row: List<Int>) {
  rest = @remainder(row)
  if rest.find_where(n => n != 0) is some(pivot) { @rows.push((pivot, rest)) }
}
