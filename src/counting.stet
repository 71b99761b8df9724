// Laman's count, which says what the pebble game has to work out. Only proofs use this module.
//
// Each joint in a group can move two ways, and a bar inside the group takes one of those away,
// unless the bars before it already held its ends together. A group that has only three ways left
// is a rigid body.
part proofs/counting

import ./grid { Joint, joint_count }

// A pole, or a piece of the ground.
pub data Bar { a: Joint, b: Joint }

// Says of each joint whether it's in the group.
pub data Group { has: [Bool; joint_count] }

pub spec fn Group.spans(self, bar: Bar) -> Bool { @has[bar.a] and @has[bar.b] }

pub spec fn Group.size(self) -> Int { range_list(0, joint_count).count(joint => @has[joint]) }

// `counted` has only bars that took a freedom away, here and below.
pub spec fn ways_to_move(counted: [Bar], group: Group) -> Int {
  2 * group.size() - counted.count(bar => group.spans(bar))
}

// Whether some rigid body has both ends of `bar`, which needn't have been added.
pub spec fn holds_together(counted: [Bar], bar: Bar) -> Bool {
  any group: Group { group.spans(bar) and ways_to_move(counted, group) <= 3 }
}

pub spec fn counted_after(counted: [Bar], bar: Bar) -> [Bar] {
  if holds_together(counted, bar) { counted } else { counted + [bar] }
}

// Returns the bars that take a freedom away, if they're added in this order.
pub spec fn counted_of(bars: [Bar]) -> [Bar] {
  last = bars.last() else return []
  counted_after(counted_of(bars[..bars.size - 1]), last)
}
