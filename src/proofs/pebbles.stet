// Why the pebbles keep Laman's count.
part of pebbles

// The pebbles of a joint in the group that aren't covering a bar inside it.
spec fn spare_at(covered: [List<Joint>], group: Group, joint: Int) -> Int {
  if joint < 0 or joint >= min(covered.size, joint_count) or not group.has[joint] { return 0 }
  pebbles_per_joint - covered[joint].count(far_end => group.has[far_end])
}

spec fn spare_in(covered: [List<Joint>], group: Group) -> Int {
  range_list(0, joint_count).sum(joint => spare_at(covered, group, joint))
}

// Whether every bar that a joint's pebbles cover leads to a joint that has been seen.
spec fn is_dead_end(far_ends: [Joint], is_seen: [Bool; joint_count]) -> Bool {
  every far_end in far_ends { is_seen[far_end] }
}

// Whether the joints that a search has added to `was_seen` are all dead ends with no free pebble.
spec fn found_nothing(
  covered: [List<Joint>],
  was_seen: [Bool; joint_count],
  is_seen: [Bool; joint_count],
) -> Bool {
  covered.size == joint_count and every joint: Joint {
    if is_seen[joint] and not was_seen[joint] {
      covered[joint].size == pebbles_per_joint and is_dead_end(covered[joint], is_seen)
    }
  }
}

proof fn one_joint_changes(
  before: [List<Joint>],
  after: [List<Joint>],
  joint: Joint,
  group: Group,
) {
  require before.size == joint_count, after.size == joint_count
  require every other: Joint { other == joint or after[other] == before[other] }
  claim spare_in(after, group) - spare_at(after, group, joint)
    == spare_in(before, group) - spare_at(before, group, joint)

  sum_differs_at(
    range_list(0, joint_count),
    joint,
    each => spare_at(after, group, each),
    each => spare_at(before, group, each),
  )
}

// A group has at least the spare pebbles of two of its joints, and just those if the rest have
// none.
proof fn two_joints(covered: [List<Joint>], group: Group, a: Joint, b: Joint) {
  require a != b, every far_ends in covered { far_ends.size <= pebbles_per_joint }

  spec of_both = spare_at(covered, group, a) + spare_at(covered, group, b)
  claim spare_in(covered, group) >= of_both
  claim if every other: Joint {
    other == a or other == b or spare_at(covered, group, other) == 0
  } {
    spare_in(covered, group) == of_both
  }

  joints = range_list(0, joint_count)
  sum_differs_at(
    joints,
    a,
    each => spare_at(covered, group, each),
    each => if each == a { 0 } else { spare_at(covered, group, each) },
  )
  sum_differs_at(
    joints,
    b,
    each => if each == a { 0 } else { spare_at(covered, group, each) },
    each => if each == a or each == b { 0 } else { spare_at(covered, group, each) },
  )
}
