// Why nothing that the others do changes who is due to open.
part of site

proof fn first_stays_first(names: [Text], gone: Text, opener: Text?) {
  claim if names.first_where(name => name != opener) is some(due) and due != gone {
    names.filter(name => name != gone).first_where(name => name != opener) == due
  }
}

// Taking a builder out of both the line and the game leaves the two in the same order.
proof fn leaving_keeps_the_order(names: [Text], before: [Entrant], after: [Entrant], gone: Text) {
  require after.size == before.size
  require every seat, was in before {
    after[seat].name == was.name and after[seat].has_left == (was.has_left or was.name == gone)
  }

  claim if names == names_present(before) {
    names.filter(name => name != gone) == names_present(after)
  }

  decreases before.size

  if before.size > 0 and names == names_present(before) {
    last = before.size - 1
    rest = if before[last].has_left { names } else { names[..names.size - 1] }
    prove rest == names_present(before[..last])
    leaving_keeps_the_order(rest, before[..last], after[..last], gone)
    prove rest.filter(name => name != gone) == names_present(after[..last])
  }
}

// The first seat that's still taken belongs to the builder at the front.
proof fn first_present(entrants: [Entrant], seat: Seat) {
  require seat < entrants.size
  claim if not entrants[seat].has_left
      and (every earlier in 0..seat { entrants[earlier].has_left }) {
    names_present(entrants).first() == entrants[seat].name
  }
}
