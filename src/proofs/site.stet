// Why nothing that the others do changes who is due to open.
part of site

proof fn first_stays_first(builders: [Builder], gone: Builder, opener: Builder?) {
  claim if builders.first_where(each => each != opener) is some(due) and due != gone {
    builders.filter(each => each != gone).first_where(each => each != opener) == due
  }
}

// Taking a builder out of both the line and the game leaves the two in the same order.
proof fn leaving_keeps_the_order(
  builders: [Builder],
  before: [Entrant],
  after: [Entrant],
  gone: Builder,
) {
  require after.size == before.size
  require every seat, was in before {
    after[seat].builder == was.builder
      and after[seat].has_left == (was.has_left or was.builder == gone)
  }

  claim if builders == builders_present(before) {
    builders.filter(each => each != gone) == builders_present(after)
  }

  decreases before.size

  if before.size > 0 and builders == builders_present(before) {
    last = before.size - 1
    rest = if before[last].has_left { builders } else { builders[..builders.size - 1] }
    prove rest == builders_present(before[..last])
    leaving_keeps_the_order(rest, before[..last], after[..last], gone)
  }
}

// The first seat that's still taken belongs to the builder at the front.
proof fn first_present(entrants: [Entrant], seat: Seat) {
  require seat < entrants.size
  claim if not entrants[seat].has_left
      and (every earlier in 0..seat { entrants[earlier].has_left }) {
    builders_present(entrants).first() == entrants[seat].builder
  }
}
