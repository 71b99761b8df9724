// The terms that the hall's claims are written in. None of this runs. Those that all commands share
// come first, and then each command's own, in the order that `obey` has them.
part of hall

spec fn Hall.site_name_of(self, name: Name) -> Name? { (try @players.get(name)).site }

spec fn Hall.site_with(self, name: Name) -> Site? { @sites.get(try @site_name_of(name)) }

// Whether each player is listed by just the site that they're at, and every site has a person.
spec fn Hall.is_in_order(self) -> Bool {
  every site_name: Name {
    (if @sites.get(site_name) is some(site) { site.builders.any(builder => builder is :person(_)) })
      and every name: Name {
        (@site_name_of(name) == site_name)
          == (@sites.get(site_name) is some(site) and site.builders.has(:person(name)))
      }
  }
}

// Whether `open_sites` has just the sites that have room, each with its builders as they now stand.
spec fn Hall.is_up_to_date(self) -> Bool {
  every entry: Entry {
    @open_sites.entries().has(entry)
      == (@sites.get(entry.key) is some(site) and listing_of(entry.key, site) == entry.line)
  }
}

// Whether nothing at all has changed, not even an outbox.
spec fn Hall.keeps_all(self, before: Hall) -> Bool {
  @keeps_sites(before, but: none)
    and every name: Name { @players.get(name) == before.players.get(name) }
}

// Whether all the sites are as they were, but for one at most.
spec fn Hall.keeps_sites(self, before: Hall, but: Name?) -> Bool {
  every site_name: Name {
    site_name == but or identical(@sites.get(site_name), before.sites.get(site_name))
  }
}

// Whether all the players are where they were, but for one at most.
spec fn Hall.keeps_players(self, before: Hall, but: Name?) -> Bool {
  every name: Name {
    name == but
      or (@players.has(name) == before.players.has(name)
        and @site_name_of(name) == before.site_name_of(name))
  }
}

// Whether the players who are still connected have the same remarks counted, but for one at most.
spec fn Hall.keeps_remarks(self, before: Hall, but: Name?) -> Bool {
  every name: Name {
    if name != but
        and before.players.get(name) is some(was)
        and @players.get(name) is some(player) {
      identical(player.remarks, was.remarks)
    }
  }
}

// Whether that site has changed as `rule` says, no other has changed, and no player has moved.
spec fn Hall.changes_just(
  self,
  before: Hall,
  site_name: Name?,
  rule: fn(Site, Site) -> Bool,
) -> Bool {
  @keeps_players(before, but: none)
    and @keeps_sites(before, but: site_name)
    and site_name is some(key)
    and before.sites.get(key) is some(was)
    and @sites.get(key) is some(site)
    and rule(was, site)
}

// Whether `message` has been added to this player's outbox, unless their connection is ending.
spec fn Hall.has_told(self, before: Hall, name: Name, message: Str) -> Bool {
  before.players.get(name) is some(was)
    and @players.get(name) is some(player)
    and player.outbox.is_last
      == (was.outbox.is_last or was.outbox.text.size + message.size > 64 << 10)
    and (player.outbox.is_last
      or player.outbox.text.bytes == was.outbox.text.bytes + message.bytes + "\n".bytes)
    and if was.outbox.is_last { player.outbox.text == was.outbox.text }
}

// Whether each of these players has been told once, and nobody else has been told anything.
spec fn Hall.has_told_just(self, before: Hall, names: [Name], message: Str) -> Bool {
  every name: Name {
    if names.has(name) {
      @has_told(before, name, message)
    } else {
      @players.get(name)?.outbox == before.players.get(name)?.outbox
    }
  }
}

spec fn Hall.allows_newcomer(self, site: Site, now: MonotonicTime) -> Bool {
  site.allows_joining(now) and every name: Name {
    if site.builders.has(:person(name)) and @players.get(name) is some(player) {
      player.outbox.text.size <= 32 << 10
    }
  }
}

spec fn Hall.allows_joining(self, name: Name, site_name: Name, now: MonotonicTime) -> Bool {
  @site_name_of(name) is none
    and if @sites.get(site_name) is some(site) { @allows_newcomer(site, now) }
}

// Whether this player is now the last in line at that site, and nobody else has moved.
spec fn Hall.is_after_joining(
  self,
  before: Hall,
  name: Name,
  site_name: Name,
  now: MonotonicTime,
) -> Bool {
  @site_name_of(name) == site_name
    and @keeps_players(before, but: name)
    and @keeps_sites(before, but: site_name)
    and @sites.get(site_name) is some(site)
    and if before.sites.get(site_name) is some(was) {
      site.is_after_joining(was, :person(name), now)
    } else {
      site.builders == [Builder.person(name)] and site.newcomers_left(now) == 9
    }
}

// Whether this builder has gone from that site, which closed if no other person was there, and
// nobody else has moved.
spec fn Hall.is_after_leaving(
  self,
  before: Hall,
  builder: Builder,
  site_name: Name,
  now: MonotonicTime,
) -> Bool {
  (if builder is :person(name) { @site_name_of(name) is none })
    and @keeps_players(before, but: builder.as_person())
    and @keeps_sites(before, but: site_name)
    and before.sites.get(site_name) is some(was)
    and @sites.has(site_name) == was.builders.any(other => other != builder and other is :person(_))
    and if @sites.get(site_name) is some(site) { site.is_after_leaving(was, builder, now) }
}

spec fn Hall.allows_hiring(self, name: Name, now: MonotonicTime) -> Bool {
  @site_with(name) is some(site) and @allows_newcomer(site, now)
}

spec fn Hall.is_after_hiring(
  self,
  before: Hall,
  name: Name,
  kind: Kind,
  now: MonotonicTime,
) -> Bool {
  @changes_just(
    before,
    before.site_name_of(name),
    (was, site) => site.is_after_hiring(was, kind, now),
  )
}

spec fn Hall.allows_firing(self, name: Name, who: Text) -> Bool {
  @site_with(name) is some(site) and site.allows_firing(who)
}

spec fn Hall.is_after_firing(
  self,
  before: Hall,
  name: Name,
  who: Text,
  now: MonotonicTime,
) -> Bool {
  @changes_just(
    before,
    before.site_name_of(name),
    (was, site) => site.is_after_firing(was, who, now),
  )
}

spec fn Hall.allows_start(self, name: Name) -> Bool {
  @site_with(name) is some(site) and site.allows_start()
}

spec fn Hall.is_after_start(self, before: Hall, name: Name, now: MonotonicTime) -> Bool {
  @changes_just(before, before.site_name_of(name), (was, site) => site.is_after_start(was, now))
}

spec fn Hall.allows_move(self, name: Name, pole: Pole) -> Bool {
  @site_with(name) is some(site) and site.allows_move(:person(name), pole)
}

// Whether the pole was played in that builder's seat, at that site. What it changed has been
// announced to the people there, and to nobody else.
spec fn Hall.is_after_pole(
  self,
  before: Hall,
  site_name: Name?,
  builder: Builder,
  pole: Pole,
  now: MonotonicTime,
) -> Bool {
  @changes_just(before, site_name, (was, site) => {
    site.is_after_move(was, builder, pole, now) and any message: Text {
      site.is_news_of_move(was, builder, pole, message)
        and @has_told_just(before, site.people(), message)
    }
  })
}

spec fn Hall.is_after_move(self, before: Hall, name: Name, pole: Pole, now: MonotonicTime) -> Bool {
  @is_after_pole(before, before.site_name_of(name), :person(name), pole, now)
}

// Whether the computer builder whose turn it has been for a second has lashed one of its best
// poles, by the rules for a person's move, and with the same announcement.
spec fn Hall.is_after_computer_move(
  self,
  before: Hall,
  site_name: Name,
  choice: Choice,
  now: MonotonicTime,
) -> Bool {
  turn = choice.turn
  before.sites.get(site_name) is some(was)
    and was.is_at(turn)
    and was.has_awaited_computer(1s, now)
    and computer.is_best(turn.mover.kind, turn.scaffold, choice.pole)
    and was.allows_move(:computer(turn.mover), choice.pole)
    and @is_after_pole(before, site_name, :computer(turn.mover), choice.pole, now)
}

spec fn Hall.allows_dismissal(self, asker: Name, now: MonotonicTime) -> Bool {
  @site_with(asker) is some(site) and site.allows_dismissal(asker, now)
}

// Whether the builder who had the turn at the asker's site has left it.
spec fn Hall.is_after_dismissal(self, before: Hall, asker: Name, now: MonotonicTime) -> Bool {
  before.site_name_of(asker) is some(site_name)
    and before.sites.get(site_name) is some(was)
    and any staller: Builder {
      was.is_turn_of(staller) and @is_after_leaving(before, staller, site_name, now)
    }
}

spec fn line_of(speaker: Name, remark: Remark) -> Text { "{speaker} says: {remark}" }

// How many more remarks this player may make now, of five in any ten seconds.
spec fn Hall.remarks_left(self, name: Name, now: MonotonicTime) -> Int {
  player = @players.get(name) else return 0
  player.remarks.remaining(WindowLimit { n: 5, per: 10s }, now)
}

// Whether the speaker has one remark fewer left, and nobody else's count has changed.
spec fn Hall.has_counted_remark(self, before: Hall, speaker: Name, now: MonotonicTime) -> Bool {
  @remarks_left(speaker, now) == before.remarks_left(speaker, now) - 1
    and @keeps_remarks(before, but: speaker)
}

// Whether the speaker has a remark left, and is at a site where everyone has room for the line and
// its newline.
spec fn Hall.allows_remark(self, speaker: Name, remark: Remark, now: MonotonicTime) -> Bool {
  @remarks_left(speaker, now) > 0 and @site_with(speaker) is some(site) and every name: Name {
    if site.builders.has(:person(name)) and @players.get(name) is some(player) {
      player.outbox.text.size + line_of(speaker, remark).size + 1 <= 32 << 10
    }
  }
}

// Whether just the people at the speaker's site have been told, the remark has been counted, and
// nothing else has changed.
spec fn Hall.is_after_remark(
  self,
  before: Hall,
  speaker: Name,
  remark: Remark,
  now: MonotonicTime,
) -> Bool {
  @keeps_players(before, but: none)
    and @has_counted_remark(before, speaker, now)
    and @keeps_sites(before, but: none)
    and before.site_with(speaker) is some(site)
    and @has_told_just(before, site.people(), line_of(speaker, remark))
}
