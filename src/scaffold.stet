// The poles that have been lashed, what they hold still, and where another may go.
part proofs/scaffold

import ./grid { Joint, Level, Pole, level_of, top_level }
import ./pebbles { Stiffness }

// The pebble game starts afresh after each pole, and takes the poles in the grid's order, so the
// order of play can't leave a trace. That takes well under a millisecond.
pub type Scaffold { pub readonly poles: Set<Pole>, pub readonly stiffness: Stiffness }
  claim @stiffness == pebbles.stiffness_of(in_grid_order(@poles))
  claim pebbles.is_counted(@stiffness, counted_in(grid.all_poles, @poles))

fn in_grid_order(poles: Set<Pole>) -> List<Pole> { grid.all_poles.filter(pole => poles.has(pole)) }

pub fn Scaffold.new(take poles: Set<Pole> = Set()) -> Scaffold {
  stiffness = pebbles.stiffness_of(in_grid_order(poles))
  Scaffold { poles, stiffness }
}

pub proof fn order_is_ignored(a: Scaffold, b: Scaffold) {
  require a.poles == b.poles  // Sets are equal whatever order they were filled in.
  claim a.stiffness == b.stiffness

  proof filter_same(grid.all_poles, pole => a.poles.has(pole), pole => b.poles.has(pole))
}

pub fn Scaffold.freedom(self) -> Int { @stiffness.freedom }

pub fn Scaffold.is_fixed(self, joint: Joint) -> Bool { @stiffness.is_fixed[joint] }

pub fn Scaffold.holds_still(self, pole: Pole) -> Bool {
  @is_fixed(pole.low) and @is_fixed(pole.high)
}

// Whether a joint is part of the scaffold yet.
pub fn Scaffold.has_joint(self, joint: Joint) -> Bool {
  level_of(joint) == 0 or @poles.any(pole => pole.low == joint or pole.high == joint)
}

// Whether a joint at this level or above is fixed.
pub spec fn Scaffold.has_fixed_level(self, level: Int) -> Bool {
  any joint: Joint { @is_fixed(joint) and joint / grid.column_count >= level }
}

fn Scaffold.highest_fixed_level(self) -> Level {
  claim @has_fixed_level(result) and not @has_fixed_level(result + 1)

  level_of(grid.all_joints.last_where(joint => @is_fixed(joint)) else panic("the ground is fixed"))
}

// The highest level that a pole can go to.
pub fn Scaffold.reach(self) -> Level { min(@highest_fixed_level() + 1, top_level) }

pub fn Scaffold.is_topped_out(self) -> Bool {
  claim result == @has_fixed_level(top_level)

  @highest_fixed_level() == top_level
}

pub type Misfit = already_there | out_of_reach | in_midair | both_ends_fixed

// A pole has to be new, reach at most one level above a fixed joint, have an end that sways, and
// touch the ground or another pole.
pub spec fn Scaffold.fits(self, pole: Pole) -> Bool {
  opaque
  ends = [pole.low, pole.high]
  not @poles.has(pole)
    and (every end in ends { @has_fixed_level(level_of(end) - 1) })
    and (any end in ends { not @is_fixed(end) })
    and any end in ends {
      level_of(end) == 0 or any other in @poles { end == other.low or end == other.high }
    }
}

pub proof fn same_poles_fit(a: Scaffold, b: Scaffold, pole: Pole) {
  require a == b, a.fits(pole)
  claim b.fits(pole)

  prove every each: Pole { a.poles.has(each) == b.poles.has(each) }
}

// Says why a pole can't be added, or returns none if it can.
pub fn Scaffold.misfit(self, pole: Pole) -> Misfit? {
  claim (result is none) == @fits(pole)

  if @poles.has(pole) { return :already_there }
  if level_of(pole.high) > @reach() { return :out_of_reach }
  if not @has_joint(pole.low) and not @has_joint(pole.high) { return :in_midair }
  if @holds_still(pole) { return :both_ends_fixed }
  none
}

pub fn Scaffold.with_pole(self, pole: Pole) -> Scaffold {
  claim every each: Pole { result.poles.has(each) == (each == pole or @poles.has(each)) }
  claim @freedom() - 1 <= result.freedom() <= @freedom()

  // No pole loosens a joint, and one that removes no freedom fixes none.
  claim every joint: Joint {
    if @is_fixed(joint) { result.is_fixed(joint) }
  }

  claim if result.freedom() >= @freedom() { result.stiffness.is_fixed == @stiffness.is_fixed }

  var poles = copy @poles
  poles.add(pole)
  grown = Scaffold(poles)
  proof a_pole_only_stiffens(self, grown, pole)
  grown
}
