// The pebble game of Jacobs and Hendrickson, which counts the freedom left in a flat frame without
// looking at its angles.
//
// Each joint has two pebbles, one for each way that it can move. A pole that removes a freedom is
// covered by a pebble from one of its ends. A rigid body keeps three pebbles, since it can still
// slide two ways and turn. So two joints can move relative to each other just when all four of
// their pebbles can be freed at once.
import ./grid { Joint, Pole, column_count, joint_count }

const pebbles_per_joint = 2
const pebbles_of_a_rigid_body = 3

// `freedom` is the number of independent ways that the joints can move while the ground stays put.
pub data Stiffness { freedom: Int, is_fixed: [Bool; joint_count] }

pub fn stiffness_of(poles: [Pole]) -> Stiffness {
  var pebbles = Pebbles {}

  // The ground is one rigid body, made of triangles that share the side from joint 0 to joint 1.
  pebbles.add_pole(0, 1)
  for joint in 2..column_count {
    pebbles.add_pole(0, joint)
    pebbles.add_pole(1, joint)
  }

  for pole in poles { pebbles.add_pole(pole.low, pole.high) }

  // A joint that keeps its distance from two points of the ground is fixed.
  var is_fixed = [true; joint_count]
  for joint in column_count..joint_count {
    is_fixed[joint] = not pebbles.can_free_all(0, joint) and not pebbles.can_free_all(1, joint)
  }

  free_count = grid.all_joints.sum(joint => pebbles.free_at(joint))
  Stiffness { freedom: free_count - pebbles_of_a_rigid_body, is_fixed }
}

// `covered[joint]` has the far end of each pole that one of that joint's pebbles covers.
type Pebbles { covered: List<List<Joint>> = List.filled(joint_count, List<Joint>()) }

fn Pebbles.free_at(self, joint: Joint) -> Int { pebbles_per_joint - @covered[joint].size }

// A pole whose ends already keep their distance removes no freedom, so it takes no pebble.
fn Pebbles.add_pole(edit self, a: Joint, b: Joint) {
  if @can_free_all(a, b) { @covered[a].push(b) }
}

// Frees as many as it can of the four pebbles of `a` and `b`, and returns whether that's all.
fn Pebbles.can_free_all(edit self, a: Joint, b: Joint) -> Bool {
  for joint in [a, b] {
    while @free_at(joint) < pebbles_per_joint {
      var is_seen = [false; joint_count]
      is_seen[a] = true
      is_seen[b] = true
      if not @free_one(joint, edit is_seen) { return false }
    }
  }

  true
}

// Frees one of a joint's pebbles, by having the far end of a pole cover it instead. That end may
// first have to do the same. Joints that have been seen are left alone.
fn Pebbles.free_one(edit self, joint: Joint, edit is_seen: [Bool; joint_count]) -> Bool {
  for at in 0..@covered[joint].size {
    far_end = @covered[joint][at]
    if is_seen[far_end] { continue }
    is_seen[far_end] = true

    // allow(may-not-terminate): each call marks another joint as seen, so they run out.
    if @free_at(far_end) > 0 or @free_one(far_end, edit is_seen) {
      _ = @covered[joint].swap_remove(at)
      @covered[far_end].push(joint)
      return true
    }
  }

  false
}
