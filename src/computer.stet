// How each kind of computer builder chooses its pole.
part proofs/computer

import random
import ./builder { Computer, Kind }
import ./game { points_for }
import ./grid { Pole, level_of, top_level }
import ./scaffold { Scaffold }

// The most that any of these poles that fits would capture.
spec fn most_points(scaffold: Scaffold, poles: [Pole]) -> Int {
  last = poles.last() else return 0
  earlier = most_points(scaffold, poles[..poles.size - 1])
  if scaffold.fits(last) { max(earlier, points_for(scaffold, last)) } else { earlier }
}

spec fn worth_of(kind: Kind, scaffold: Scaffold, pole: Pole) -> Int {
  grown = scaffold.with_pole(pole)
  looks_ahead = kind == :master and not grown.has_fixed_level(top_level)
  points_for(scaffold, pole) - if looks_ahead { most_points(grown, grid.all_poles) } else { 0 }
}

// Whether a person could lash this pole, and none that they could is better by this kind's measure.
pub spec fn is_best(kind: Kind, scaffold: Scaffold, pole: Pole) -> Bool {
  scaffold.fits(pole) and every other: Pole {
    if scaffold.fits(other) {
      worth_of(kind, scaffold, other) <= worth_of(kind, scaffold, pole)
    }
  }
}

// A move that a computer builder has to make.
pub data Turn { mover: Computer, scaffold: Scaffold }

// Only `choose` makes one of these.
pub type Choice { pub readonly turn: Turn, pub readonly pole: Pole }
  claim is_best(@turn.mover.kind, @turn.scaffold, @pole)

pub fn Turn.choose(self, seed: Int) -> Choice {
  claim identical(result.turn, self)

  var rng = random.new(seed), order = copy grid.all_poles
  rng.shuffle(edit order)
  prove every pole: Pole { order.has(pole) }
  Choice { turn: self, pole: best_pole(@mover.kind, @scaffold, order) }
}

// Returns the first pole in `order` that's as good as any, by this kind's measure. So if the order
// is shuffled, each of the best is equally likely.
fn best_pole(kind: Kind, scaffold: Scaffold, order: [Pole]) -> Pole {
  claim scaffold.fits(result) and every other in order {
    if scaffold.fits(other) {
      worth_of(kind, scaffold, other) <= worth_of(kind, scaffold, result)
    }
  }

  var best: Pole? = none, best_worth = Int.min_value()
  for at, pole in order {
    invariant if best is some(chosen) {
      scaffold.fits(chosen) and best_worth == worth_of(kind, scaffold, chosen)
    }

    invariant every other in order[..at] {
      if scaffold.fits(other) { worth_of(kind, scaffold, other) <= best_worth }
    }

    if scaffold.misfit(pole) is not none { continue }
    worth = worth_above(best_worth, kind, scaffold, pole)
    if worth > best_worth { (best, best_worth) = (pole, worth) }
  }

  best else panic("there's always a move to play")
}

// Returns a pole's worth if that's above `floor`, and otherwise a number that isn't. A master stops
// at the first reply that rules a pole out, which saves most of its work.
fn worth_above(floor: Int, kind: Kind, scaffold: Scaffold, pole: Pole) -> Int {
  claim max(result, floor) == max(worth_of(kind, scaffold, pole), floor)

  grown = scaffold.with_pole(pole)
  points = points_between(scaffold, grown)
  if kind == :apprentice or grown.is_topped_out() { return points }

  var worth = points
  for at, reply in grid.all_poles {
    invariant worth == points - most_points(grown, grid.all_poles[..at])

    proof fewer_poles_capture_no_more(grown, grid.all_poles, at)
    if worth <= floor { break }
    if grown.misfit(reply) is none {
      worth = min(worth, points - points_between(grown, grown.with_pole(reply)))
    }
  }

  worth
}

fn points_between(before: Scaffold, after: Scaffold) -> Int {
  claim result == game.height_of(
    grid.all_joints.filter(joint => after.is_fixed(joint) and not before.is_fixed(joint))
  )

  grid.all_joints.sum(joint => {
    if after.is_fixed(joint) and not before.is_fixed(joint) { level_of(joint) } else { 0 }
  })
}
