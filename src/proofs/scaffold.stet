// Why a new pole loosens nothing, though the pebble game meets it partway through the others.
part of scaffold

import ../counting { Bar }

proof fn first_bars_are_not_useless(bars: [Bar]) {
  claim counting.has_no_useless_bar(counting.counted_of(bars))

  if bars.last() is some(last) { first_bars_are_not_useless(bars[..bars.size - 1]) }
}

spec fn counted_in(order: [Pole], poles: Set<Pole>) -> [Bar] {
  pebbles.counted_with(order.filter(pole => poles.has(pole)))
}

proof fn counts_stay_beside(order: [Pole], plain: Set<Pole>, grown: Set<Pole>, pole: Pole) {
  require every each: Pole { grown.has(each) == (each == pole or plain.has(each)) }

  spec extra = Bar { a: pole.low, b: pole.high }
  claim counting.is_beside(counted_in(order, plain), counted_in(order, grown), extra)

  if order.last() is some(last) {
    earlier = order[..order.size - 1]
    counts_stay_beside(earlier, plain, grown, pole)
    before = counted_in(earlier, plain)
    counting.both_meet_a_bar(before, counted_in(earlier, grown), extra, Bar {
      a: last.low,
      b: last.high,
    })

    counting.one_meets_the_extra_bar(before, counted_in(earlier, grown), extra)
  } else {
    first_bars_are_not_useless(pebbles.ground)
  }
}

proof fn a_pole_only_stiffens(plain: Scaffold, grown: Scaffold, pole: Pole) {
  require every each: Pole {
    grown.poles.has(each) == (each == pole or plain.poles.has(each))
  }

  claim plain.freedom() - 1 <= grown.freedom() <= plain.freedom()
  claim every joint: Joint {
    if plain.is_fixed(joint) { grown.is_fixed(joint) }
  }

  claim if grown.freedom() == plain.freedom() {
    grown.stiffness.is_fixed == plain.stiffness.is_fixed
  }

  before = counted_in(grid.all_poles, plain.poles)
  after = counted_in(grid.all_poles, grown.poles)
  counts_stay_beside(grid.all_poles, plain.poles, grown.poles, pole)
  prove every bar: Bar {
    before.size <= after.size <= before.size + 1
      and (counting.holds_together(after, bar) or not counting.holds_together(before, bar))
      and (after.size > before.size
        or counting.holds_together(after, bar) == counting.holds_together(before, bar))
  } by {
    counting.beside_is_as_stiff(before, after, Bar { a: pole.low, b: pole.high }, bar)
  }
}
