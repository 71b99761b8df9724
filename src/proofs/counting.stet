// Why one more bar never loosens anything, wherever it comes in the order.
//
// Two counts go through the same bars, and one of them also meets an extra bar on the way. That one
// either skips it, or is a bar ahead, or has since skipped a bar that the other counted. In the
// last case the two have traded one bar for another inside a rigid body, which changes nothing.
part of counting

spec fn only(a: Joint, b: Joint) -> Group {
  claim every joint: Joint { result.has[joint] == (joint == a or joint == b) }

  var has = [false; joint_count]
  has[a] = true
  has[b] = true
  Group { has }
}

spec fn union(one: Group, other: Group) -> Group {
  claim every joint: Joint { result.has[joint] == (one.has[joint] or other.has[joint]) }

  var has = one.has
  for joint in 0..joint_count { has[joint] = one.has[joint] or other.has[joint] }
  Group { has }
}

spec fn overlap(one: Group, other: Group) -> Group {
  claim every joint: Joint { result.has[joint] == (one.has[joint] and other.has[joint]) }

  var has = one.has
  for joint in 0..joint_count { has[joint] = one.has[joint] and other.has[joint] }
  Group { has }
}

proof fn ways_of_two_groups(counted: [Bar], one: Group, other: Group) {
  claim ways_to_move(counted, union(one, other)) + ways_to_move(counted, overlap(one, other))
    <= ways_to_move(counted, one) + ways_to_move(counted, other)

  either = union(one, other)
  both = overlap(one, other)
  prove counted.count(bar => either.spans(bar)) + counted.count(bar => both.spans(bar))
    >= counted.count(bar => one.spans(bar)) + counted.count(bar => other.spans(bar))
}

proof fn a_bar_holds_its_ends(counted: [Bar], bar: Bar) {
  require counted.has(bar)
  claim holds_together(counted, bar)

  ends = only(bar.a, bar.b)
  prove ends.size() <= 2
}

proof fn one_bar_more(counted: [Bar], bar: Bar) {
  claim every group: Group {
    ways_to_move(counted + [bar], group) == ways_to_move(counted, group) - Int(group.spans(bar))
  }
}

// No group has had more taken from it than it takes to make it rigid.
pub spec fn has_no_useless_bar(counted: [Bar]) -> Bool {
  every group: Group {
    every bar in counted {
      if group.spans(bar) { ways_to_move(counted, group) >= 3 }
    }
  }
}

spec fn is_ahead(plain: [Bar], grown: [Bar], extra: Bar) -> Bool {
  grown.size == plain.size + 1 and grown.has(extra) and every group: Group {
    ways_to_move(grown, group) == ways_to_move(plain, group) - Int(group.spans(extra))
  }
}

spec fn has_traded(plain: [Bar], grown: [Bar], extra: Bar, skipped: Bar) -> Bool {
  grown.size == plain.size
    and plain.has(skipped)
    and holds_together(grown, skipped)
    and grown.has(extra)
    and holds_together(plain, extra)
    and every group: Group {
      ways_to_move(grown, group) + Int(group.spans(extra))
        == ways_to_move(plain, group) + Int(group.spans(skipped))
    }
}

// How the two counts can differ.
pub spec fn is_beside(plain: [Bar], grown: [Bar], extra: Bar) -> Bool {
  opaque
  has_no_useless_bar(plain)
    and has_no_useless_bar(grown)
    and (grown == plain
      or is_ahead(plain, grown, extra)
      or any skipped: Bar { has_traded(plain, grown, extra, skipped) })
}

// A rigid body that loses a bar in the trade is part of a larger one, which gains the other bar.
proof fn a_trade_loosens_nothing(plain: [Bar], grown: [Bar], extra: Bar, skipped: Bar, bar: Bar) {
  require has_no_useless_bar(plain), has_traded(plain, grown, extra, skipped)
  require holds_together(plain, bar)
  claim holds_together(grown, bar)

  prove every body: Group {
    every traded_in: Group {
      if body.spans(bar)
          and ways_to_move(plain, body) <= 3
          and body.spans(skipped)
          and traded_in.spans(skipped)
          and ways_to_move(grown, traded_in) <= 3 {
        holds_together(grown, bar)
      }
    }
  } by {
    ways_of_two_groups(plain, body, traded_in)

    // The two bodies share a bar, so they can't turn about each other.
    prove ways_to_move(plain, overlap(body, traded_in)) >= 3
    prove union(body, traded_in).spans(bar) and ways_to_move(grown, union(body, traded_in)) <= 3
  }
}

pub proof fn beside_is_as_stiff(plain: [Bar], grown: [Bar], extra: Bar, bar: Bar) {
  require is_beside(plain, grown, extra)
  claim plain.size <= grown.size <= plain.size + 1
  claim if holds_together(plain, bar) { holds_together(grown, bar) }
  claim if holds_together(grown, bar) and grown.size == plain.size { holds_together(plain, bar) }

  prove every skipped: Bar {
    if has_traded(plain, grown, extra, skipped) {
      holds_together(plain, bar) == holds_together(grown, bar)
    }
  } by {
    // A trade works the same both ways.
    if holds_together(plain, bar) { a_trade_loosens_nothing(plain, grown, extra, skipped, bar) }
    if holds_together(grown, bar) { a_trade_loosens_nothing(grown, plain, skipped, extra, bar) }
  }
}

pub proof fn one_meets_the_extra_bar(plain: [Bar], grown: [Bar], extra: Bar) {
  require is_beside(plain, grown, extra)
  claim is_beside(plain, counted_after(grown, extra), extra)

  if grown.has(extra) { a_bar_holds_its_ends(grown, extra) }
}

pub proof fn both_meet_a_bar(plain: [Bar], grown: [Bar], extra: Bar, bar: Bar) {
  require is_beside(plain, grown, extra)
  claim is_beside(counted_after(plain, bar), counted_after(grown, bar), extra)

  beside_is_as_stiff(plain, grown, extra, bar)
  one_bar_more(plain, bar)

  // This is where a trade happens: the extra bar has made this one useless.
  prove if is_ahead(plain, grown, extra)
      and holds_together(grown, bar)
      and not holds_together(plain, bar) {
    has_traded(plain + [bar], grown, extra, bar)
  }

  prove every skipped: Bar {
    if has_traded(plain, grown, extra, skipped) {
      has_traded(plain + [bar], grown + [bar], extra, skipped)
    }
  }
}
