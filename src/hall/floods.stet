// The refusals that hold back a flood, for the reasons in flood_limits.stet. Each site counts its
// own newcomers.
part of hall

// A site that has no room gives its own reason.
fn Hall.check_backlog(self, site: Site) fails Refused {
  if site.has_room() and @has_straggler(site, adding: 0) { fail catching_up() }
}

// Whether a person at this site would be too far behind, with that many more bytes of news.
fn Hall.has_straggler(self, site: Site, adding: Size) -> Bool {
  site.people().any(name => @players.at(name).outbox.text.size + adding > max_backlog)
}

fn catching_up() -> Refused {
  refused("A builder at that site is catching up on its news. Try again in a moment.")
}

fn Hall.count_remark(edit self, name: Name, now: MonotonicTime) fails Refused {
  claim succeeds == ((old self).remarks_left(name, now) > 0)
  claim if fails { @keeps_all(old self) } else { @has_counted_remark(old self, name, now) }
  claim identical(@sites, old @sites) and @keeps_players(old self, but: none)
  claim every other: Name {
    @players.get(other)?.outbox == (old @players).get(other)?.outbox
  }

  if @players.at(name).remarks.remaining(talk_limit, now) == 0 {
    fail refused("You're talking too fast. Try again in a moment.")
  }

  _ = @players.at_to_edit(name).remarks.try_take(talk_limit, now)

  // The prover has to be shown that editing one player's row leaves the others' counts alone.
  prove @keeps_remarks(old self, but: name)
}
