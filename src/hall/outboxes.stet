// Each reply and each piece of news waits in an outbox, until the player's session sends it.
part of hall

const output_added = tasks.Notify.new()

// What a player has yet to be sent. If `is_last` is set, the connection ends after that.
pub data Outbox { text: Text = "", is_last: Bool = false }

fn Hall.tell_site(edit self, edit tx: Tx, site_name: Name, message: Str) {
  claim @has_told_just(old self, @sites.at(site_name).people(), message)
  claim identical(@sites, old @sites) and @keeps_players(old self, but: none)

  people = @sites.at(site_name).people()
  for at, name in people {
    invariant @has_told_just(old self, people[..at], message)
    invariant identical(@sites, old @sites) and @keeps_players(old self, but: none)

    @tell(edit tx, name, message)
  }
}

// Adds a message of one or more lines to a player's outbox.
pub fn Hall.tell(edit self, edit tx: Tx, name: Name, message: Str) {
  claim @has_told(old self, name, message)
  claim every other: Name {
    other == name or @players.get(other) == (old @players).get(other)
  }

  claim identical(@sites, old @sites) and @keeps_players(old self, but: none)

  edit outbox = @players.at_to_edit(name).outbox
  if outbox.is_last { return }
  outbox.is_last = outbox.text.size + message.size > max_outbox_size
  outbox.text.add(
    if outbox.is_last { "You fell too far behind. Goodbye.\n" } else { "{message}\n" }
  )
  tx.wake_all(output_added_for(name))
}

pub fn output_added_for(name: Name) -> tasks.Notify { output_added.derive_from_text(name) }

pub fn Hall.has_output(self, name: Name) -> Bool { not @players.at(name).outbox.text.is_empty() }

pub fn Hall.take_outbox(edit self, name: Name) -> Outbox {
  claim @keeps_sites(old self, but: none) and @keeps_players(old self, but: none)

  replace(edit @players.at_to_edit(name).outbox, Outbox {})
}
