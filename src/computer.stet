// The two kinds of computer builder: what they're called, and how each chooses its pole.
import random
import ./grid { Pole, level_of }
import ./scaffold { Scaffold }

pub type Kind = apprentice | master

// A person's name has no hyphen, so the name alone says whether a builder is a computer.
pub fn kind_of(name: Str) -> Kind? {
  if name.starts_with("apprentice-") { return :apprentice }
  if name.starts_with("master-") { :master } else { none }
}

expect kind_of("master-2") == :master and kind_of("apprentice-1") == :apprentice
expect kind_of(each("master", "master1", "ann")) is none

pub fn Kind.free_name(self, taken: [Text]) -> Text {
  var number = 1
  while taken.has("{@name}-{number}") { number += 1 }
  "{@name}-{number}"
}

expect Kind.master.free_name(["master-3", "apprentice-2", "master-1"]) == "master-2"

// A move that a computer builder has to make.
pub data Turn { name: Text, kind: Kind, scaffold: Scaffold }

// Only `choose` makes one of these.
pub type Choice { pub readonly turn: Turn, pub readonly pole: Pole }

pub fn Turn.choose(self, seed: Int) -> Choice {
  var rng = random.new(seed), order = copy grid.all_poles
  rng.shuffle(edit order)
  Choice { turn: self, pole: best_pole(@kind, @scaffold, order) }
}

// Returns the first pole in `order` that's as good as any, by this kind's measure. So if the order
// is shuffled, each of the best is equally likely.
fn best_pole(kind: Kind, scaffold: Scaffold, order: [Pole]) -> Pole {
  var best: Pole? = none, best_worth = Int.min_value()
  for pole in order {
    if scaffold.misfit(pole) is not none { continue }
    worth = worth_above(best_worth, kind, scaffold, pole)
    if worth > best_worth { (best, best_worth) = (pole, worth) }
  }

  best else panic("there's always a move to play")
}

// Returns a pole's worth if that's above `floor`, and otherwise a number that isn't. A master stops
// at the first reply that rules a pole out, which saves most of its work.
fn worth_above(floor: Int, kind: Kind, scaffold: Scaffold, pole: Pole) -> Int {
  grown = scaffold.with_pole(pole)
  points = points_between(scaffold, grown)
  if kind == :apprentice or grown.is_topped_out() { return points }

  var worth = points
  for reply in grid.all_poles {
    if worth <= floor { break }
    if grown.misfit(reply) is none {
      worth = min(worth, points - points_between(grown, grown.with_pole(reply)))
    }
  }

  worth
}

fn points_between(before: Scaffold, after: Scaffold) -> Int {
  grid.all_joints.sum(joint => {
    if after.is_fixed(joint) and not before.is_fixed(joint) { level_of(joint) } else { 0 }
  })
}
