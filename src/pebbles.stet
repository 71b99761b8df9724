// The pebble game of Jacobs and Hendrickson, which counts the freedom left in a flat frame without
// looking at its angles.
//
// Each joint has two pebbles, one for each way that it can move. A pole that removes a freedom is
// covered by a pebble from one of its ends. A rigid body keeps three pebbles, since it can still
// slide two ways and turn. So two joints can move relative to each other just when all four of
// their pebbles can be freed at once.
part proofs/pebbles

import ./counting { Bar, Group, counted_after, counted_of, holds_together, ways_to_move }
import ./grid { Joint, Pole, column_count, joint_count }

const pebbles_per_joint = 2
const pebbles_of_a_rigid_body = 3

// `freedom` is the number of independent ways that the joints can move while the ground stays put.
pub data Stiffness { freedom: Int, is_fixed: [Bool; joint_count] }

// The ground is one rigid body, made of triangles that share the side from joint 0 to joint 1.
pub const ground: List<Bar> = [Bar { a: 0, b: 1 }]
  + grid.all_joints[2..column_count].flat_map(joint => [
    Bar { a: 0, b: joint },
    Bar { a: 1, b: joint },
  ])

// Returns the bars that take a freedom away, if these poles are added to the ground in this order.
pub spec fn counted_with(poles: [Pole]) -> [Bar] {
  last = poles.last() else return counted_of(ground)
  counted_after(counted_with(poles[..poles.size - 1]), Bar { a: last.low, b: last.high })
}

// A joint that keeps its distance from two points of the ground is fixed.
pub spec fn is_grounded(counted: [Bar], joint: Joint) -> Bool {
  joint < column_count
    or (holds_together(counted, Bar { a: 0, b: joint })
      and holds_together(counted, Bar { a: 1, b: joint }))
}

// Whether these are just the answers that Laman's count gives.
pub spec fn is_counted(stiffness: Stiffness, counted: [Bar]) -> Bool {
  stiffness.freedom == 2 * joint_count - 3 - counted.size
    and every joint: Joint { stiffness.is_fixed[joint] == is_grounded(counted, joint) }
}

pub fn stiffness_of(poles: [Pole]) -> Stiffness {
  claim is_counted(result, counted_with(poles))

  var pebbles = Pebbles {}
  for at, bar in ground {
    invariant pebbles.counted == counted_of(ground[..at])

    pebbles.add_pole(bar.a, bar.b)
  }

  for at, pole in poles {
    invariant pebbles.counted == counted_with(poles[..at])

    pebbles.add_pole(pole.low, pole.high)
  }

  var is_fixed = [true; joint_count]
  for joint in column_count..joint_count {
    invariant pebbles.counted == counted_with(poles)

    is_fixed[joint] = not pebbles.can_free_all(0, joint) and not pebbles.can_free_all(1, joint)
  }

  free_count = pebbles.covered.sum(far_ends => pebbles_per_joint - far_ends.size)
  Stiffness { freedom: free_count - pebbles_of_a_rigid_body, is_fixed }
}

// `covered[joint]` has the far end of each pole that one of that joint's pebbles covers.
type Pebbles {
  covered: List<List<Joint>> = List.filled(joint_count, List<Joint>()),
  counted: ProofOnly<List<Bar>> = proof_only([]),
}
  claim @covered.size == joint_count
  claim every far_ends in @covered { far_ends.size <= pebbles_per_joint }
  claim @covered.sum(far_ends => pebbles_per_joint - far_ends.size)
    == 2 * joint_count - @counted.size

  // However the pebbles have been moved about, a group has one to spare for each way it can move.
  claim every group: Group { spare_in(@covered, group) == ways_to_move(@counted, group) }

fn Pebbles.free_at(self, joint: Joint) -> Int { pebbles_per_joint - @covered[joint].size }

// A pole whose ends already keep their distance removes no freedom, so it takes no pebble.
fn Pebbles.add_pole(edit self, a: Joint, b: Joint) {
  proved require a != b
  claim @counted == counted_after(old @counted, Bar { a, b })

  if @can_free_all(a, b) {
    spec before = @covered
    @covered[a].push(b)
    @counted = proof_only(@counted + [Bar { a, b }])
    prove every group: Group { spare_in(@covered, group) == ways_to_move(@counted, group) } by {
      one_joint_changes(before, @covered, a, group)
    }
  }
}

// Frees as many as it can of the four pebbles of `a` and `b`, and returns whether that's all.
fn Pebbles.can_free_all(edit self, a: Joint, b: Joint) -> Bool {
  proved require a != b
  claim @counted == old @counted
  claim result == not holds_together(@counted, Bar { a, b })
  claim if result { @covered[a].is_empty() }

  for at, joint in [a, b] {
    invariant if at > 1 { @covered[b].is_empty() }

    while @free_at(joint) < pebbles_per_joint {
      invariant if at > 0 { @covered[a].is_empty() }

      var is_seen = [false; joint_count]
      is_seen[a] = true
      is_seen[b] = true
      if not @free_one(joint, edit is_seen) {
        // The joints that the search saw are a rigid body.
        spec body = Group { has: is_seen }
        prove body.spans(Bar { a, b }) and ways_to_move(@counted, body) <= 3 by {
          two_joints(@covered, body, a, b)
        }

        return false
      }
    }
  }

  prove every group: Group {
    if group.spans(Bar { a, b }) { ways_to_move(@counted, group) >= 4 }
  } by {
    two_joints(@covered, group, a, b)
  }

  true
}

// Frees one of a joint's pebbles, by having the far end of a pole cover it instead. That end may
// first have to do the same. Joints that have been seen are left alone.
fn Pebbles.free_one(edit self, joint: Joint, edit is_seen: [Bool; joint_count]) -> Bool {
  proved require is_seen[joint]
  claim @counted == old @counted
  claim every other: Joint {
    if (old is_seen)[other] {
      is_seen[other] and (other == joint or @covered[other] == (old @covered)[other])
    }
  }

  claim if result {
    @covered[joint].size == (old @covered)[joint].size - 1
  } else {
    @covered == old @covered
      and is_dead_end(@covered[joint], is_seen)
      and found_nothing(@covered, old is_seen, is_seen)
  }

  for at in 0..@covered[joint].size {
    invariant every other: Joint {
      if (old is_seen)[other] { is_seen[other] }
    }

    // A search that fails has moved no pebble, and has seen all that it could reach.
    invariant @covered == old @covered and found_nothing(@covered, old is_seen, is_seen)

    far_end = @covered[joint][at]
    if is_seen[far_end] { continue }
    is_seen[far_end] = true

    // allow(may-not-terminate): each call marks another joint as seen, so they run out.
    if @free_at(far_end) > 0 or @free_one(far_end, edit is_seen) {
      spec before = @covered
      _ = @covered[joint].swap_remove(at)
      spec between = @covered
      @covered[far_end].push(joint)
      prove every group: Group { spare_in(@covered, group) == spare_in(before, group) } by {
        one_joint_changes(before, between, joint, group)
        one_joint_changes(between, @covered, far_end, group)
      }

      return true
    }
  }

  false
}
