// A site is where a few builders gather to play.
import ./command { Name, Refused, refused }
import ./game { max_builders }

// `builders` are the players who are here now, in the order that they came.
pub type Site { pub readonly builders: List<Name> = [] }
  claim @builders.size <= max_builders

pub fn Site.new() -> Site { Site {} }

pub fn Site.has_room(self) -> Bool { @builders.size < max_builders }

// Returns the news for everyone at the site.
pub fn Site.join(edit self, name: Name) -> Text fails Refused {
  if not @has_room() { fail refused("That site is full.") }
  @builders.push(name)
  "{name} joined. Builders here: {@builders.join(", ")}."
}

// Returns the news for those who stay.
pub fn Site.leave(edit self, name: Name) -> Text {
  @builders.retain(builder => builder != name)
  "{name} left."
}
