// A builder is a person or a computer. Its name is only for players to read and type, and nothing
// is worked out from it.
import ./naming { Name }

pub type Kind = apprentice | master

// The number tells apart those of one kind at a site.
pub data Computer { kind: Kind, number: Int }

pub type Builder = person(Name) | computer(Computer)

pub Builder is Shown {
  fn text(self) -> Text {
    match self {
      :person(name) => name
      :computer(hired) => "{hired.kind.name}-{hired.number}"
    }
  }
}

expect "{Builder.computer(Computer { kind: :master, number: 2 })}" == "master-2"

// No builder can pass for another. A person's name has no hyphen, and a computer's has.
pub proof fn names_differ(one: Builder, other: Builder) {
  claim (one.text() == other.text()) == (one == other)
}

// Returns a person's name, and none for a computer.
pub fn Builder.as_person(self) -> Name? {
  if self is :person(name) { name } else { none }
}

// Returns the computer builder of this kind with the lowest number that isn't taken.
pub fn Kind.first_free(self, taken: [Builder]) -> Computer {
  claim not taken.has(:computer(result)) and result.kind == self

  var hired = Computer { kind: self, number: 1 }
  while taken.has(:computer(hired)) { hired.number += 1 }
  hired
}

test "a computer builder gets the lowest number that none of its kind has" {
  taken = [(Kind.master, 3), (Kind.apprentice, 2), (Kind.master, 1)].map(
    ((kind, number)) => Builder.computer(Computer { kind, number })
  )
  expect Kind.master.first_free(taken) == Computer { kind: :master, number: 2 }
}
