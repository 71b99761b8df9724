// The state that all connections share, and the commands that change it. A change runs on a draft,
// so if it fails or panics, the state stays as it was.
part hall/floods, hall/listing, hall/outboxes, hall/terms, proofs/hall

import rate_limit { Window, WindowLimit }
import shared_state { SharedState, Table, Tx, Visitor }
import tasks
import ./builder { Builder, Kind }
import ./command { Command, Refused, Remark, refused }
import ./computer { Choice, Turn }
import ./directory { Directory, Entry }
import ./flood_limits { max_backlog, max_outbox_size, talk_limit }
import ./grid { Pole }
import ./guide
import ./naming { Name }
import ./site { Site }

pub shared port SharedHall = SharedState<Hall>

// `remarks` counts those of theirs that were accepted, at any site.
type Player { site: Name? = none, outbox: Outbox = Outbox {}, remarks: Window = Window() }
  claim @remarks.is_well_formed(talk_limit)

// A site lasts only while a person is at it, so there are never more sites than players.
// `open_sites` has the listing of each site that has room. Everyone waits while a command is
// carried out, so none may look at all of the sites.
pub type Hall {
  players: Table<Name, Player> = Table(),
  sites: Table<Name, Site> = Table(),
  open_sites: Directory = Directory(),
}
  // Each player is listed by just the site that they're at, and every site has a person.
  // `remove_from_site` and `act_at_site` are steps of a command, which has to keep this as a whole.
  // `visit_tables` isn't a command. Only shared_state calls it, to count and merge a draft's edits.
  claim every method except [remove_from_site, act_at_site, visit_tables] {
    if (old self).is_in_order() { @is_in_order() }
  }

  // The list of sites is never out of date.
  claim every method except [act_at_site, visit_tables] {
    if (old self).is_up_to_date() { @is_up_to_date() }
  }

  // Nothing but a remark changes anyone's count of remarks.
  claim every method except [obey, say, count_remark, visit_tables] {
    @keeps_remarks(old self, but: none)
  }

fn Hall.visit_tables(edit self, edit visitor: Visitor) {
  @players.visit(edit visitor)
  @sites.visit(edit visitor)
}

pub fn new() -> SharedState<Hall> { shared_state.new(Hall {}, Hall.visit_tables) }

// Returns false if the name is taken.
pub fn Hall.arrive(edit self, edit tx: Tx, name: Name) -> Bool {
  claim result == not (old @players).has(name)
  claim @players.has(name) and @site_name_of(name) == (old self).site_name_of(name)
  claim if result {
    every now: MonotonicTime { @remarks_left(name, now) == 5 }
  }

  claim @keeps_sites(old self, but: none) and @keeps_players(old self, but: name)

  if @players.has(name) { return false }
  @players.put(name, Player {})
  @tell(edit tx, name, "Hello, {name}. You can type:\n\n{guide.help}\n")
  true
}

pub fn Hall.depart(edit self, edit tx: Tx, name: Name, now: MonotonicTime) {
  claim not @players.has(name)
  claim if (old self).site_name_of(name) is some(site_name) {
    @is_after_leaving(old self, :person(name), site_name, now)
  } else {
    @keeps_sites(old self, but: none) and @keeps_players(old self, but: name)
  }

  if @players.get(name)?.site is some(site_name) {
    @remove_from_site(edit tx, :person(name), site_name, now)
  }

  @players.remove(name)
}

pub fn Hall.obey(edit self, edit tx: Tx, name: Name, order: Command, now: MonotonicTime)
    fails Refused {
  spec here = (old self).site_name_of(name)

  // A refusal changes nothing, even before the draft is dropped.
  claim if fails { @keeps_all(old self) }

  // No command touches a site but the sender's own.
  claim @keeps_sites(old self, but: if order is :join(site_name) { site_name } else { here })

  // Only a player's own accepted remarks count against their talk.
  claim @keeps_remarks(old self, but: if succeeds and order is :say(_) { name } else { none })

  // What each command does, and when it's accepted. Looking around can't put off a dismissal.
  claim match order {
    :join(site_name) => succeeds == (old self).allows_joining(name, site_name, now)
      and (fails or @is_after_joining(old self, name, site_name, now))
    :leave => succeeds == (here is not none)
      and (fails
        or (here is some(site_name) and @is_after_leaving(old self, :person(name), site_name, now)))
    :hire(kind) => succeeds == (old self).allows_hiring(name, now)
      and (fails or @is_after_hiring(old self, name, kind, now))
    :fire(who) => succeeds == (old self).allows_firing(name, who)
      and (fails or @is_after_firing(old self, name, who, now))
    :start =>
      succeeds == (old self).allows_start(name) and (fails or @is_after_start(old self, name, now))
    :lash(pole) => succeeds == (old self).allows_move(name, pole)
      and (fails or @is_after_move(old self, name, pole, now))
    :dismiss => succeeds == (old self).allows_dismissal(name, now)
      and (fails or @is_after_dismissal(old self, name, now))
    :say(remark) => succeeds == (old self).allows_remark(name, remark, now)
      and (fails or @is_after_remark(old self, name, remark, now))
    :sites | :board | :rules | :help | :quit | :blank =>
      @keeps_sites(old self, but: none) and @keeps_players(old self, but: none)
  }

  match order {
    :sites => @tell(edit tx, name, @site_list())
    :join(site_name) => @join(edit tx, name, site_name, now)
    :leave => {
      site_name = @site_of(name)
      @remove_from_site(edit tx, :person(name), site_name, now)
      @tell(edit tx, name, "You left {site_name}.")
    }
    :hire(kind) => @hire(edit tx, name, kind, now)
    :fire(who) => @fire(edit tx, name, who, now)
    :start => @start(edit tx, name, now)
    :lash(pole) => @lash(edit tx, name, pole, now)
    :board => @tell(edit tx, name, @sites.at(@site_of(name)).position())
    :dismiss => @dismiss(edit tx, name, now)
    :say(remark) => @say(edit tx, name, remark, now)
    :rules => @tell(edit tx, name, guide.rules)
    :help => @tell(edit tx, name, guide.help)
    :quit => {
      @tell(edit tx, name, "Goodbye.")
      @players.at_to_edit(name).outbox.is_last = true
    }
    :blank => {}
  }
}

fn Hall.site_of(self, name: Name) -> Name fails Refused {
  @players.at(name).site else fail refused("You aren't at a site. Join one, as in: join pagoda")
}

fn Hall.join(edit self, edit tx: Tx, name: Name, site_name: Name, now: MonotonicTime)
    fails Refused {
  claim succeeds == (old self).allows_joining(name, site_name, now)
  claim if fails { @keeps_all(old self) } else { @is_after_joining(old self, name, site_name, now) }

  if @players.at(name).site is some(current) { fail refused("You're already at {current}.") }
  if @sites.get(site_name) is some(site) { @check_backlog(site) }
  if not @sites.has(site_name) { @sites.put(site_name, Site(now)) }
  @act_at_site(edit tx, site_name, site => site.join(name, now))
  @players.at_to_edit(name).site = site_name
}

fn Hall.hire(edit self, edit tx: Tx, name: Name, kind: Kind, now: MonotonicTime) fails Refused {
  claim succeeds == (old self).allows_hiring(name, now)
  claim if fails { @keeps_all(old self) } else { @is_after_hiring(old self, name, kind, now) }

  site_name = @site_of(name)
  @check_backlog(@sites.at(site_name))
  @act_at_site(edit tx, site_name, site => site.hire(name, kind, now))
  proof stays_in_order(old self, self, site_name)
}

fn Hall.fire(edit self, edit tx: Tx, name: Name, who: Text, now: MonotonicTime) fails Refused {
  claim succeeds == (old self).allows_firing(name, who)
  claim if fails { @keeps_all(old self) } else { @is_after_firing(old self, name, who, now) }

  site_name = @site_of(name)
  @act_at_site(edit tx, site_name, site => site.fire(name, who, now))
  proof stays_in_order(old self, self, site_name)
}

fn Hall.start(edit self, edit tx: Tx, name: Name, now: MonotonicTime) fails Refused {
  claim succeeds == (old self).allows_start(name)
  claim if fails { @keeps_all(old self) } else { @is_after_start(old self, name, now) }

  site_name = @site_of(name)
  @act_at_site(edit tx, site_name, site => site.start(now))

  // A start reorders the line, but nobody comes or goes.
  prove @keeps_players(old self, but: none)
  proof stays_in_order(old self, self, site_name)
}

fn Hall.lash(edit self, edit tx: Tx, name: Name, pole: Pole, now: MonotonicTime) fails Refused {
  claim succeeds == (old self).allows_move(name, pole)
  claim if fails { @keeps_all(old self) } else { @is_after_move(old self, name, pole, now) }

  @play_pole(edit tx, @site_of(name), :person(name), pole, now)
}

// Returns each computer builder's move that's due, with the name of its site.
pub fn Hall.computer_turns(self, now: MonotonicTime) -> List<(Name, Turn)> {
  @sites
    .keys_where((_, site) => site.computer_turn(now) is not none)
    .filter_map(site_name => (site_name, try @sites.at(site_name).computer_turn(now)))
}

// The site may have closed, and even opened again, while the builder was choosing. So this does
// nothing unless the choice is for the move that's due there now.
pub fn Hall.lash_for_computer(
  edit self,
  edit tx: Tx,
  site_name: Name,
  choice: Choice,
  now: MonotonicTime,
) {
  claim if (old @sites).get(site_name) is some(site) and site.computer_turn(now) == choice.turn {
    @is_after_computer_move(old self, site_name, choice, now)
  } else {
    @keeps_all(old self)
  }

  if @sites.get(site_name)?.computer_turn(now) != choice.turn { return }
  @play_pole(edit tx, site_name, :computer(choice.turn.mover), choice.pole, now) catch _ {
    panic("a computer builder's pole always fits")
  }
}

// A person's move and a computer's are played and announced alike.
fn Hall.play_pole(
  edit self,
  edit tx: Tx,
  site_name: Name,
  builder: Builder,
  pole: Pole,
  now: MonotonicTime,
) fails Refused {
  claim succeeds == ((old @sites).get(site_name) is some(site) and site.allows_move(builder, pole))
  claim if fails {
    @keeps_all(old self)
  } else {
    @is_after_pole(old self, site_name, builder, pole, now)
  }

  @act_at_site(edit tx, site_name, site => site.lash(builder, pole, now))
  proof stays_in_order(old self, self, site_name)
}

fn Hall.dismiss(edit self, edit tx: Tx, asker: Name, now: MonotonicTime) fails Refused {
  claim succeeds == (old self).allows_dismissal(asker, now)
  claim if fails { @keeps_all(old self) } else { @is_after_dismissal(old self, asker, now) }

  site_name = @site_of(asker)
  staller = @sites.at(site_name).staller(asker, now)
  @tell_site(edit tx, site_name, "{asker} dismissed {staller} for taking too long.")
  @remove_from_site(edit tx, staller, site_name, now)
}

fn Hall.say(edit self, edit tx: Tx, name: Name, remark: Remark, now: MonotonicTime) fails Refused {
  claim succeeds == (old self).allows_remark(name, remark, now)
  claim if fails { @keeps_all(old self) } else { @is_after_remark(old self, name, remark, now) }

  // Talk never ends anyone's connection, or puts them so far behind that a newcomer is kept out.
  claim every other: Name {
    if (old @players).get(other) is some(was) and @players.get(other) is some(player) {
      player.outbox.is_last == was.outbox.is_last
        and (player.outbox.text.size > 32 << 10) == (was.outbox.text.size > 32 << 10)
    }
  }

  site_name = @site_of(name)
  message = "{name} says: {remark}"
  if @has_straggler(@sites.at(site_name), adding: message.size + "\n".size) { fail catching_up() }
  @count_remark(name, now)
  @tell_site(edit tx, site_name, message)
}

fn Hall.remove_from_site(
  edit self,
  edit tx: Tx,
  builder: Builder,
  site_name: Name,
  now: MonotonicTime,
) {
  claim @is_after_leaving(old self, builder, site_name, now)
  claim if builder is :person(name) { @players.has(name) }
  claim if (old self).is_in_order() and (old @sites).at(site_name).builders.has(builder) {
    @is_in_order()
  }

  if builder is :person(name) { @players.at_to_edit(name).site = none }
  @act_at_site(edit tx, site_name, site => site.leave(builder, now))

  // The code looks for a person who is left, and the claim for one who was there and didn't go.
  proof one_is_left((old @sites).at(site_name).builders, builder, @sites.at(site_name).people())
  if @sites.at(site_name).people().is_empty() {
    @sites.remove(site_name)
    @open_sites.set(site_name, none)
  }
}

// Changes a site and its listing, and tells the people there the news that `act` returns.
fn Hall.act_at_site<E>(edit self, edit tx: Tx, site_name: Name, act: fn(edit Site) -> Text fails E)
    fails E {
  message = act(edit @sites.at_to_edit(site_name))
  @open_sites.set(site_name, listing_of(site_name, @sites.at(site_name)))
  @tell_site(edit tx, site_name, message)
}
