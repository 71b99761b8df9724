// What follows from the hall's claims, and then the lemmas that its commands' proofs use.
part of hall

pub proof fn begins_in_order() { claim Hall {}.is_in_order() and Hall {}.is_up_to_date() }

// A game only ever waits for a person who is connected, and at that site to make the move.
pub proof fn never_waits_for_a_ghost(hall: Hall, site_name: Name, name: Name) {
  require hall.is_in_order(),
    hall.sites.get(site_name) is some(site) and site.is_turn_of(:person(name))
  claim hall.site_name_of(name) == site_name
}

// Every site has a person who is connected, so no game or computer builder outlasts the last one.
pub proof fn never_outlasts_its_people(hall: Hall, site_name: Name) {
  require hall.is_in_order(), hall.sites.has(site_name)
  claim any name: Name {
    hall.players.has(name) and hall.site_name_of(name) == site_name
  }

  // The first person in the line is one.
  if hall.sites.get(site_name) is some(site)
      and site.builders.first_where(builder => builder is :person(_)) is some(:person(first)) {
    prove site.builders.has(:person(first)) and hall.site_name_of(first) == site_name
  }
}

// Whatever a builder says, the others see one line of plain text that begins with that name.
pub proof fn remark_is_one_plain_line(speaker: Name, remark: Remark) {
  claim line_of(speaker, remark).bytes == speaker.bytes + " says: ".bytes + remark.bytes
  claim every byte in line_of(speaker, remark).bytes { 32 <= byte <= 126 }
}

// A site has a person left just if it had one besides the builder who went.
proof fn one_is_left(builders: [Builder], gone: Builder, people: [Name]) {
  require every name: Name {
    people.has(name) == builders.filter(other => other != gone).has(:person(name))
  }

  claim people.is_empty() != builders.any(other => other != gone and other is :person(_))

  if people.first() is some(person) {
    prove people.has(person) and builders.has(:person(person)) and gone != :person(person)
  }

  if builders.first_where(other => other != gone and other is :person(_)) is some(stayer)
      and stayer is :person(person) {
    prove people.has(person)
  }
}

// A change to one site keeps the hall in order if no person comes or goes.
proof fn stays_in_order(before: Hall, after: Hall, site_name: Name) {
  require after.keeps_players(before, but: none), after.keeps_sites(before, but: site_name)
  require before.sites.get(site_name) is some(was)
    and after.sites.get(site_name) is some(site)
    and every name: Name {
      site.builders.has(:person(name)) == was.builders.has(:person(name))
    }

  claim if before.is_in_order() { after.is_in_order() }

  if before.is_in_order()
      and before.sites.get(site_name) is some(was)
      and was.builders.first_where(builder => builder is :person(_)) is some(first)
      and first is :person(person) {
    prove after.sites.get(site_name) is some(site) and site.builders.has(:person(person))
  }
}
