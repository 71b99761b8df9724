import ./grid { Pole }
import ./helpers { pole_of, poles_of, tower }

fn names_at(site: Site) -> List<Text> { site.builders.map(builder => builder.text()) }

test "an outbox that isn't emptied stops growing, and ends the connection" {
  var state = Hall {}, tx = Tx.for_test()
  expect state.arrive(edit tx, "ann")
  _ = state.take_outbox("ann")
  for _ in 0..100 { state.tell(edit tx, "ann", "x".repeat(1000)) }
  outbox = state.take_outbox("ann")
  expect outbox.is_last
  expect outbox.text.lines().size == 66
  expect outbox.text.ends_with("x\nYou fell too far behind. Goodbye.\n")
}

test "nobody joins a site or is hired while a builder there is more than 32 KB behind" {
  var state = Hall {}, tx = Tx.for_test()
  now = Clock.monotonic()
  for name in [Name("ann"), Name("bob"), Name("cy")] { expect state.arrive(edit tx, name) }
  state.obey(edit tx, "ann", :join("pagoda"), now)
  _ = state.take_outbox("ann")
  state.tell(edit tx, "ann", "x".repeat(32_767))  // Its newline makes that just 32 KB.
  state.obey(edit tx, "bob", :join("pagoda"), now)
  for (name, order) in [
    (Name("cy"), Command.join("pagoda")),
    (Name("bob"), Command.hire(:master)),
  ] {
    expect state.obey(edit tx, name, order, now) fails Refused {
      why: "A builder at that site is catching up on its news. Try again in a moment.",
    }
  }

  _ = state.take_outbox("ann")
  state.obey(edit tx, "cy", :join("pagoda"), now)
  expect names_at(state.sites.at("pagoda")) == ["ann", "bob", "cy"]
}

test "a remark is refused if it would leave someone more than 32 KB behind" {
  var state = Hall {}, tx = Tx.for_test()
  now = Clock.monotonic()
  for name in [Name("ann"), Name("bob"), Name("cy")] { expect state.arrive(edit tx, name) }
  for name in [Name("ann"), Name("bob")] { state.obey(edit tx, name, :join("pagoda"), now) }
  for name in [Name("ann"), Name("bob")] { _ = state.take_outbox(name) }
  state.tell(edit tx, "ann", "x".repeat(32_767 - "bob says: hi\n".size))
  expect state.obey(edit tx, "bob", :say("hi!"), now) fails Refused {
    why: "A builder at that site is catching up on its news. Try again in a moment.",
  }

  // One that just fits doesn't keep a newcomer out.
  state.obey(edit tx, "bob", :say("hi"), now)
  expect state.take_outbox("bob").text == "bob says: hi\n"
  state.obey(edit tx, "cy", :join("pagoda"), now)

  expect state.take_outbox("ann").text.count("says") == 1
  state.obey(edit tx, "bob", :say("hi!"), now)
  expect state.take_outbox("ann").text == "bob says: hi!\n"
}

const too_fast = "You're talking too fast. Try again in a moment."

test "a remark is refused if five of that person's were accepted in the last ten seconds" {
  var state = Hall {}, tx = Tx.for_test()
  zero = Clock.monotonic()
  for name in [Name("ann"), Name("bob")] {
    expect state.arrive(edit tx, name)
    state.obey(edit tx, name, :join("pagoda"), zero)
  }

  _ = state.take_outbox("bob")
  hi = Command.say("hi")
  for time in [0s, 1s, 2s, 3s, 4s] { state.obey(edit tx, "ann", hi, zero + time) }
  expect state.obey(edit tx, "ann", hi, zero + 5s) fails Refused { why: too_fast }
  state.obey(edit tx, "bob", hi, zero + 5s)
  expect state.obey(edit tx, "ann", hi, zero + 9.9s) fails Refused { why: too_fast }
  state.obey(edit tx, "ann", hi, zero + 10s)
  expect state.obey(edit tx, "ann", hi, zero + 10.5s) fails Refused { why: too_fast }
  state.obey(edit tx, "ann", hi, zero + 11s)
  expect state.take_outbox("bob").text
    == "ann says: hi\n".repeat(5) + "bob says: hi\n" + "ann says: hi\n".repeat(2)
}

test "a remark counts for just ten seconds, and someone's backlog is the first reason given" {
  var state = Hall {}, tx = Tx.for_test()
  now = Clock.monotonic()
  expect state.arrive(edit tx, "ann")
  state.obey(edit tx, "ann", :join("pagoda"), now)
  for _ in 0..5 { state.obey(edit tx, "ann", :say("hi"), now) }
  state.tell(edit tx, "ann", "x".repeat(32 << 10))
  expect state.obey(edit tx, "ann", :say("hi"), now) fails Refused {
    why: "A builder at that site is catching up on its news. Try again in a moment.",
  }

  _ = state.take_outbox("ann")
  expect state.obey(edit tx, "ann", :say("hi"), now + 10s - 1us) fails Refused { why: too_fast }
  for _ in 0..5 {
    expect state.obey(edit tx, "ann", :say("hi"), now + 10s) succeeds
  }
}

const too_many = "That site has had too many newcomers. Try again in a minute."

test "a join or a hiring is refused if the site has accepted ten in the last minute" {
  var state = Hall {}, tx = Tx.for_test()
  zero = Clock.monotonic()
  for name in [Name("bob"), Name("eve"), Name("cy")] { expect state.arrive(edit tx, name) }
  join = Command.join("pagoda")
  state.obey(edit tx, "bob", join, zero)
  for _ in 0..9 {
    for order in [join, Command.leave] { state.obey(edit tx, "eve", order, zero + 5s) }
  }

  for time in [5s, 59.9s, 1m - 1us] {
    expect state.obey(edit tx, "cy", join, zero + time) fails Refused { why: too_many }
  }

  state.obey(edit tx, "cy", join, zero + 1m)
  expect state.obey(edit tx, "bob", :hire(:master), zero + 61s) fails Refused { why: too_many }
  state.obey(edit tx, "bob", :hire(:master), zero + 65s)
  expect names_at(state.sites.at("pagoda")) == ["bob", "cy", "master-1"]
}

test "too many newcomers is the last reason given, and stops nobody who is there from playing" {
  var state = Hall {}, tx = Tx.for_test()
  now = Clock.monotonic()
  for name in [Name("ann"), Name("bob")] { expect state.arrive(edit tx, name) }
  join = Command.join("pagoda")
  hire = Command.hire(:master)
  state.obey(edit tx, "ann", join, now)
  for _ in 0..6 {
    for order in [hire, Command.fire("master-1")] { state.obey(edit tx, "ann", order, now) }
  }

  for _ in 0..3 { state.obey(edit tx, "ann", hire, now) }
  expect state.obey(edit tx, "ann", join, now) fails Refused { why: "You're already at pagoda." }
  expect state.obey(edit tx, "bob", join, now) fails Refused { why: "That site is full." }
  state.obey(edit tx, "ann", :fire("master-1"), now)
  state.tell(edit tx, "ann", "x".repeat(32 << 10))
  expect state.obey(edit tx, "bob", join, now) fails Refused {
    why: "A builder at that site is catching up on its news. Try again in a moment.",
  }

  _ = state.take_outbox("ann")
  expect state.obey(edit tx, "bob", join, now) fails Refused { why: too_many }
  for _ in 0..5 { state.obey(edit tx, "ann", :say("hi"), now) }
  for order in [Command.start, Command.lash(pole_of("a0 a1")), Command.leave] {
    expect state.obey(edit tx, "ann", order, now) succeeds
  }
}

test "a long list of sites is cut short" {
  var state = Hall {}, tx = Tx.for_test()
  for number in 10..33 {
    name = Name("p{number}")
    expect state.arrive(edit tx, name)
    state.obey(edit tx, name, :join(Name("s{number}")), Clock.monotonic())
  }

  expect state.site_list().starts_with("s10: p10\ns11: p11\n")
  expect state.site_list().ends_with("\ns29: p29\nand 3 more")
}

const no_sites = "No site is waiting for builders. Open one, as in: join pagoda"

type Who = ann | bob | cy | di | ed
type Where = pagoda | tower

type Step =
  | join(Where)
  | leave
  | hire(Kind)
  | fire(Kind)
  | start
  | lash(u8)
  | board
  | dismiss
  | say(u8)
  | reconnect
  | dawdle
  | let_computers_move

// The poles between levels 0 and 1, most of which can be played.
const low_poles: List<Pole> = grid.all_poles.filter(pole => pole.low < 5 and pole.high >= 5)

// As shared_state does, this keeps a change only if it succeeds.
fn Hall.try_to(edit self, name: Name, order: Command, now: MonotonicTime) {
  var draft = copy self, tx = Tx.for_test()
  draft.obey(edit tx, name, order, now) catch _ { return }
  self = draft
}

fn Hall.take_step(edit self, name: Name, step: Step, edit now: MonotonicTime) {
  var tx = Tx.for_test()
  match step {
    :join(place) => @try_to(name, :join(Name(place.name)), now)
    :leave => @try_to(name, :leave, now)
    :hire(kind) => @try_to(name, :hire(kind), now)
    :fire(kind) => @try_to(name, :fire("{kind.name}-1"), now)
    :start => @try_to(name, :start, now)
    :lash(choice) => @try_to(name, :lash(low_poles[choice % low_poles.size]), now)
    :board => @try_to(name, :board, now)
    :dismiss => @try_to(name, :dismiss, now)
    :say(size) => @try_to(name, :say(Remark("x".repeat(size % 200 + 1))), now)
    :reconnect => {
      @depart(edit tx, name, now)
      expect @arrive(edit tx, name)
    }
    :dawdle => now += 5m
    :let_computers_move => {
      now += 2s
      for (site_name, turn) in @computer_turns(now) {
        @lash_for_computer(edit tx, site_name, turn.choose(1), now)
      }
    }
  }
}

test "whatever players do, each is at just the site that lists them, and no game waits for a ghost" (
  steps: List<(Who, Step)>,
) {
  var state = Hall {}, tx = Tx.for_test(), now = Clock.monotonic()
  names = Who.all.map(who => Name(who.name))
  for name in names { expect state.arrive(edit tx, name) }
  for name in names[..3] { state.try_to(name, :join("pagoda"), now) }
  state.try_to("ann", :start, now)

  for (who, step) in steps {
    state.take_step(Name(who.name), step, edit now)
    for each in names {
      listed_at = state.sites.keys_where((_, site) => site.builders.has(:person(each)))
      expect listed_at.size <= 1 and listed_at.first() == state.players.at(each).site
    }

    open = state.sites.keys_where((_, site) => site.has_room()).sorted()
    lines = open.map(site_name => "{site_name}: {names_at(state.sites.at(site_name)).join(", ")}")
    expect state.site_list() == if open.is_empty() { no_sites } else { lines.join("\n") }

    for site_name in state.sites.keys() {
      site = state.sites.at(site_name)
      expect names.any(name => site.builders.has(:person(name)))
      position = site.position() catch _ { continue }
      expect position.contains("Game over.")
        or site.builders.any(builder => position.ends_with("It's {builder}'s turn."))
    }
  }
}

type Routine = List<(Who, Step)> where it.size <= 20

// ann's connection carries nothing, while the others repeat a routine for as long as it makes news.
// They pause between rounds, so that it isn't a limit on their pace that stops them.
test "nothing that the others do can overflow a builder's outbox" (
  routine: Routine,
  has_started: Bool,
  hired: Kind?,
) {
  var state = Hall {}, tx = Tx.for_test(), now = Clock.monotonic()
  names = Who.all.map(who => Name(who.name))
  for name in names { expect state.arrive(edit tx, name) }
  for name in names[..3] { state.try_to(name, :join("pagoda"), now) }
  if hired is some(kind) { state.try_to("bob", :hire(kind), now) }
  if has_started { state.try_to("ann", :start, now) }

  loop {
    waiting = state.players.at("ann").outbox.text.size
    for (who, step) in routine.filter(((who, _)) => who != :ann) {
      name = Name(who.name)
      state.take_step(name, step, edit now)
      for other in names[1..] { _ = state.take_outbox(other) }
    }

    outbox = state.players.at("ann").outbox
    expect not outbox.is_last
    if outbox.text.size == waiting { break }
    now += 1m
  }
}

// ann's connection, from which she reads 1,000 bytes a second. The network holds `unread` bytes for
// her. If it has deep buffers it takes all her news at once, and otherwise only when it's empty.
type SlowLink { has_deep_buffers: Bool, now: MonotonicTime, unread: Int = 0 }

// Lets ann read until `now`, and checks that she's connected and no more than a minute behind.
// Everyone else keeps up.
fn SlowLink.carry(edit self, edit state: Hall, now: MonotonicTime) {
  @unread = max(@unread - (now - @now).ms(), 0)
  @now = now
  for name in state.players.keys().filter(name => name != "ann") { _ = state.take_outbox(name) }

  outbox = state.players.at("ann").outbox
  expect not outbox.is_last and @unread + outbox.text.size <= 60 * 1000
  if @has_deep_buffers or @unread == 0 { @unread += state.take_outbox("ann").text.size }
}

fn Hall.waiting_for_ann(self) -> Int { @players.at("ann").outbox.text.size }

// For three minutes, the others repeat a routine as fast as it makes news.
test "the others can't leave a slow reader a minute behind, or keep her from being heard" (
  routine: Routine,
  has_started: Bool,
  has_deep_buffers: Bool,
) {
  var state = Hall {}, tx = Tx.for_test(), now = Clock.monotonic()
  var link = SlowLink { has_deep_buffers, now }
  names = Who.all.map(who => Name(who.name))
  for name in names { expect state.arrive(edit tx, name) }
  for name in names[..3] { state.try_to(name, :join("pagoda"), now) }
  if has_started { state.try_to("ann", :start, now) }

  steps = routine.filter(((who, _)) => who != :ann)
  end = now + 3m
  while now < end {
    var has_news = false
    for (who, step) in steps {
      waiting = state.waiting_for_ann()
      state.take_step(Name(who.name), step, edit now)
      if state.waiting_for_ann() > waiting { has_news = true }
      link.carry(edit state, now)
    }

    if has_news { continue }
    if state.players.at("ann").site is not none {
      expect state.obey(edit tx, "ann", :say("hello"), now) succeeds
    }

    now += 5s
    link.carry(edit state, now)
  }
}

// Random routines are far from the worst. Here two of the others stay and talk. The last place goes
// to one fresh connection after another, each of which brings five more remarks.
test "nor can they with the longest names and remarks, on ever more connections" {
  var state = Hall {}, tx = Tx.for_test(), now = Clock.monotonic()
  var link = SlowLink { has_deep_buffers: each(false, true), now }
  names = ["b", "c", "d"].map(letter => Name(letter.repeat(16)))
  for name in [Name("ann")] + names { expect state.arrive(edit tx, name) }
  state.obey(edit tx, "ann", :join("pagoda"), now)

  // If nobody stays, each newcomer can also start a game and give it up.
  stayers = names[1..each(1, 3)]
  talk = [Step.join(:pagoda)] + List.filled(5, Step.say(199))
  for _ in 0..60 {
    for name in stayers {
      for step in talk { state.take_step(name, step, edit now) }
    }

    for _ in 0..20 {
      for step in talk { state.take_step(names[0], step, edit now) }
      if stayers.is_empty() { state.take_step(names[0], :start, edit now) }
      state.take_step(names[0], :reconnect, edit now)
      link.carry(edit state, now)
    }

    now += 10s
  }
}

type Visit =
  | join
  | leave
  | reconnect
  | rejoin
  | hire(Kind)
  | fire(Kind)
  | start
  | dismiss
  | lash
  | blunder
  | finish
  | pause

type Visits = List<(Who, Visit)> where it.size <= 40

const tower_poles: List<Pole> = poles_of(tower)

// A plain model of one site, whose games all build the tower. `turns` has the builders of the game
// that's under way, from the one whose turn it is. `arrivals` has the time of each join and hiring.
type Line {
  names: List<Text> = [],
  opener: Text? = none,
  turns: List<Text> = [],
  poles: Int = 0,
  arrivals: List<MonotonicTime> = [],
}

fn Line.is_playing(self) -> Bool { @turns.size >= 2 and @poles < tower_poles.size }

fn Line.join(edit self, name: Text, now: MonotonicTime) {
  if @is_playing() or @names.size == 4 or @names.has(name) { return }
  if @arrivals.count(time => now - time < 1m) == 10 { return }
  @names.push(name)
  @arrivals.push(now)
}

fn Line.leave(edit self, name: Text) {
  @names.retain(other => other != name)
  @turns.retain(other => other != name)
  if @names.all(other => other.contains("-")) { self = Line {} }
}

fn Line.hire(edit self, hirer: Name, kind: Kind, now: MonotonicTime) {
  free = [1, 2, 3, 4].map(number => "{kind.name}-{number}").filter(name => not @names.has(name))
  if @names.has(hirer) { @join(free[0], now) }
}

fn Line.fire(edit self, firer: Name, name: Text) {
  if @names.has(firer) and not @is_playing() { @names.retain(other => other != name) }
}

fn Line.start(edit self, starter: Name) {
  if @is_playing() or @names.size < 2 or not @names.has(starter) { return }
  if @names[0] == @opener { @names.push(@names.remove(0)) }
  @turns = @names
  @poles = 0
}

// The builder who has the turn lashes the next pole, both in the hall and in the model. A computer
// builder isn't asked to choose.
fn Line.lash(edit self, edit state: Hall, now: MonotonicTime) {
  var tx = Tx.for_test()
  if Name.of(@turns[0]) is some(person) {
    state.obey(edit tx, person, :lash(tower_poles[@poles]), now)
  } else {
    mover = state.sites.at("pagoda").builders.first_where(builder => builder.text() == @turns[0])
      else panic("the hall has no {@turns[0]}")
    state.act_at_site(edit tx, "pagoda", site => site.lash(mover, tower_poles[@poles], now))
  }

  if @poles == 0 { @opener = @turns[0] }
  @poles += 1
  @turns.push(@turns.remove(0))
}

test "however builders come and go, each game is played in the order of the line" (visits: Visits) {
  var state = Hall {}, tx = Tx.for_test(), now = Clock.monotonic(), line = Line {}
  for who in Who.all { expect state.arrive(edit tx, Name(who.name)) }
  first_game: List<(Who, Visit)> = [(:ann, :join), (:bob, :join), (:cy, :join), (:ann, :start)]

  for (who, visit) in first_game + visits {
    for each in Who.all { _ = state.take_outbox(Name(each.name)) }  // Everyone keeps up.
    name = Name(who.name)
    match visit {
      :join => {
        state.try_to(name, :join("pagoda"), now)
        line.join(name, now)
      }
      :leave => {
        state.try_to(name, :leave, now)
        line.leave(name)
      }
      :reconnect => {
        state.depart(edit tx, name, now)
        expect state.arrive(edit tx, name)
        line.leave(name)
      }
      :rejoin => {
        state.try_to(name, :leave, now)
        state.try_to(name, :join("pagoda"), now)
        line.leave(name)
        line.join(name, now)
      }
      :hire(kind) => {
        state.try_to(name, :hire(kind), now)
        line.hire(name, kind, now)
      }
      :fire(kind) => {
        state.try_to(name, :fire("{kind.name}-1"), now)
        line.fire(name, "{kind.name}-1")
      }
      :start => {
        state.try_to(name, :start, now)
        line.start(name)
      }
      :dismiss => {
        now += 5m
        state.try_to(name, :dismiss, now)
        if line.is_playing() and line.turns[1..].has(name) { line.leave(line.turns[0]) }
      }
      :lash => if line.is_playing() { line.lash(edit state, now) }
      :blunder => state.try_to(name, :lash(pole_of("a0 b0")), now)  // It's always refused.
      :finish => while line.is_playing() { line.lash(edit state, now) }
      :pause => now += 20s
    }

    awaited = line.turns.first_items(1).filter(each => line.is_playing() and each.contains("-"))
    expect state.computer_turns(now + 2s).map(((_, turn)) => Builder.computer(turn.mover).text())
      == awaited
    expect state.sites.has("pagoda") == not line.names.is_empty()
    has_room = not line.is_playing() and 1 <= line.names.size <= 3
    expect state.site_list() == if has_room { "pagoda: {line.names.join(", ")}" } else { no_sites }
    site = state.sites.get("pagoda") else continue
    expect names_at(site) == line.names
    if line.is_playing() {
      expect site.position().ends_with("It's {line.turns[0]}'s turn.")
    }
  }
}

test "a choice is dropped unless it's for the move that's due" {
  var state = Hall {}, tx = Tx.for_test(), now = Clock.monotonic()
  expect state.arrive(edit tx, "ann")
  set_up: List<Command> = [:join("pagoda"), :hire(:master), :start]
  for order in set_up + [Command.lash(pole_of("a0 a1"))] { state.obey(edit tx, "ann", order, now) }
  now += 2s
  [(_, turn)] = state.computer_turns(now) else panic("one move is due")
  choice = turn.choose(1)

  // While the master was choosing, the move was made, or the site closed and perhaps opened again.
  meanwhile = each("played", "closed", "same position", "other position")
  if meanwhile == "played" {
    state.lash_for_computer(edit tx, "pagoda", choice, now)
    expect state.take_outbox("ann").text.contains("master-1 lashed b0 a1")
  } else {
    state.obey(edit tx, "ann", :leave, now)
  }

  if meanwhile.ends_with("position") {
    pole = pole_of(if meanwhile == "same position" { "a0 a1" } else { "e0 e1" })
    for order in set_up + [Command.lash(pole)] { state.obey(edit tx, "ann", order, now) }
  }

  if meanwhile != "same position" { now += 2s }
  _ = state.take_outbox("ann")
  state.lash_for_computer(edit tx, "pagoda", choice, now)
  expect not state.has_output("ann")
}
