// Tests that call the hall directly, with no network. The bench and the random steps come first,
// and the tests in hall/ use them too.
import ./grid { Pole }
import ./helpers { pole_of, poles_of, tower }

// A hall with a clock of its own, which moves only when a test moves it.
type Bench { hall: Hall = Hall {}, now: MonotonicTime }

// Returns a hall in which these players have arrived and read their greeting.
fn Bench.new(names: [Name]) -> Bench {
  var bench = Bench { now: Clock.monotonic() }
  for name in names {
    bench.arrive(name)
    _ = bench.drain(name)
  }

  bench
}

fn Bench.arrive(edit self, name: Name) {
  var tx = Tx.for_test()
  expect @hall.arrive(edit tx, name)
}

// Returns the refusal as its sender would read it, or none if the command was accepted.
fn Bench.try_to(edit self, name: Name, order: Command) -> Text? {
  var tx = Tx.for_test()
  @hall.obey(edit tx, name, order, @now) catch refusal { return "{refusal.why}\n" }
  none
}

fn Bench.obey(edit self, name: Name, order: Command) { expect @try_to(name, order) is none }

// Has these players join pagoda, in this order.
fn Bench.gather(edit self, names: [Name]) {
  for name in names { @obey(name, :join("pagoda")) }
}

// Empties a player's outbox, and returns its text.
fn Bench.drain(edit self, name: Name) -> Text { @hall.take_outbox(name).text }

fn Bench.outbox_of(self, name: Name) -> Outbox { @hall.players.at(name).outbox }

// Adds a line to a player's outbox, which has this many bytes with its newline.
fn Bench.pile_up(edit self, name: Name, size: Int) {
  var tx = Tx.for_test()
  @hall.tell(edit tx, name, "x".repeat(size - 1))
}

// The names of a site's builders, in order.
fn Bench.names_at(self, site_name: Name) -> List<Text> {
  @hall.sites.at(site_name).builders.map(builder => builder.text())
}

const no_sites = "No site is waiting for builders. Open one, as in: join pagoda"

type Who = ann | bob | cy | di | ed
type Where = pagoda | tower

const everyone: List<Name> = Who.all.map(who => Name(who.name))

// Returns a hall in which ann, bob and cy are at pagoda, and di and ed are at no site.
fn three_at_pagoda() -> Bench {
  var bench = Bench(everyone)
  bench.gather(everyone[..3])
  bench
}

type Step =
  | join(Where)
  | leave
  | rejoin
  | hire(Kind)
  | fire(Kind)
  | start
  | lash(u8)
  | blunder
  | board
  | dismiss
  | say(u8)
  | reconnect
  | dawdle
  | let_computers_move

// The poles between levels 0 and 1, most of which can be played.
const low_poles: List<Pole> = grid.all_poles.filter(pole => pole.low < 5 and pole.high >= 5)

// A step may be refused.
fn Bench.take_step(edit self, name: Name, step: Step) {
  var tx = Tx.for_test()
  match step {
    :join(place) => _ = @try_to(name, :join(Name(place.name)))
    :leave => _ = @try_to(name, :leave)
    :rejoin => {
      @take_step(name, :leave)
      @take_step(name, :join(:pagoda))
    }
    :hire(kind) => _ = @try_to(name, :hire(kind))
    :fire(kind) => _ = @try_to(name, :fire("{kind.name}-1"))
    :start => _ = @try_to(name, :start)
    :lash(choice) => _ = @try_to(name, :lash(low_poles[choice % low_poles.size]))
    :blunder => expect @try_to(name, :lash(pole_of("a0 b0"))) is not none
    :board => _ = @try_to(name, :board)
    :dismiss => _ = @try_to(name, :dismiss)
    :say(size) => _ = @try_to(name, :say(Remark("x".repeat(size % 200 + 1))))
    :reconnect => {
      @hall.depart(edit tx, name, @now)
      @arrive(name)
    }
    :dawdle => @now += 5m
    :let_computers_move => {
      @now += 2s
      for (site_name, turn) in @hall.computer_turns(@now) {
        @hall.lash_for_computer(edit tx, site_name, turn.choose(1), @now)
      }
    }
  }
}

test "whatever players do, each is at just the site that lists them, and no game waits for a ghost" (
  steps: List<(Who, Step)>,
) {
  var bench = three_at_pagoda()
  bench.obey("ann", :start)

  for (who, step) in steps {
    bench.take_step(Name(who.name), step)
    state = bench.hall
    for each in everyone {
      listed_at = state.sites.keys_where((_, site) => site.builders.has(:person(each)))
      expect listed_at.size <= 1 and listed_at.first() == state.players.at(each).site
    }

    open = state.sites.keys_where((_, site) => site.has_room()).sorted()
    lines = open.map(site_name => "{site_name}: {bench.names_at(site_name).join(", ")}")
    expect state.site_list() == if open.is_empty() { no_sites } else { lines.join("\n") }

    for site_name in state.sites.keys() {
      site = state.sites.at(site_name)
      expect everyone.any(name => site.builders.has(:person(name)))
      position = site.position() catch _ { continue }
      expect position.contains("Game over.")
        or site.builders.any(builder => position.ends_with("It's {builder}'s turn."))
    }
  }
}

type History = List<(Who, Step)> where it.size <= 60

const tower_poles: List<Pole> = poles_of(tower)

// A plain model of one site, whose games all build the tower. `turns` has the builders of the game
// that's under way, from the one whose turn it is. `arrivals` has the time of each join and hiring.
type Line {
  names: List<Text> = [],
  opener: Text? = none,
  turns: List<Text> = [],
  poles: Int = 0,
  arrivals: List<MonotonicTime> = [],
}

fn Line.is_playing(self) -> Bool { @turns.size >= 2 and @poles < tower_poles.size }

fn Line.join(edit self, name: Text, now: MonotonicTime) {
  if @is_playing() or @names.size == 4 or @names.has(name) { return }
  if @arrivals.count(time => now - time < 1m) == 10 { return }
  @names.push(name)
  @arrivals.push(now)
}

fn Line.leave(edit self, name: Text) {
  @names.retain(other => other != name)
  @turns.retain(other => other != name)
  if @names.all(other => other.contains("-")) { self = Line {} }
}

fn Line.hire(edit self, hirer: Name, kind: Kind, now: MonotonicTime) {
  free = [1, 2, 3, 4].map(number => "{kind.name}-{number}").filter(name => not @names.has(name))
  if @names.has(hirer) { @join(free[0], now) }
}

fn Line.fire(edit self, firer: Name, name: Text) {
  if @names.has(firer) and not @is_playing() { @names.retain(other => other != name) }
}

fn Line.start(edit self, starter: Name) {
  if @is_playing() or @names.size < 2 or not @names.has(starter) { return }
  if @names[0] == @opener { @names.push(@names.remove(0)) }
  @turns = @names
  @poles = 0
}

// The builder who has the turn lashes the next pole, both in the hall and in the model. A computer
// builder isn't asked to choose.
fn Line.lash(edit self, edit bench: Bench) {
  var tx = Tx.for_test()
  pole = tower_poles[@poles]
  mover = bench.hall.sites.at("pagoda").builders.first_where(builder => builder.text() == @turns[0])
    else panic("the hall has no {@turns[0]}")
  match mover {
    :person(name) => bench.obey(name, :lash(pole))
    :computer(_) => bench.hall.play_pole(edit tx, "pagoda", mover, pole, bench.now)
  }

  if @poles == 0 { @opener = @turns[0] }
  @poles += 1
  @turns.push(@turns.remove(0))
}

// Takes a step in both the hall and the model. The model knows just one site and one game, so every
// join is at pagoda, and every move is the tower's next pole, by the builder who has the turn.
fn Line.take_step(edit self, edit bench: Bench, name: Name, step: Step) {
  match step {
    :join(_) => bench.take_step(name, :join(:pagoda))
    :lash(_) => if @is_playing() { @lash(edit bench) }
    :let_computers_move => while @is_playing() { @lash(edit bench) }  // Here all move, to the end.
    :dawdle => bench.now += 20s  // This is short enough for newcomers to add up.
    :dismiss => {
      bench.take_step(name, :dawdle)
      bench.take_step(name, :dismiss)
    }
    else => bench.take_step(name, step)
  }

  match step {
    :join(_) => @join(name, bench.now)
    :leave | :reconnect => @leave(name)
    :rejoin => {
      @leave(name)
      @join(name, bench.now)
    }
    :hire(kind) => @hire(name, kind, bench.now)
    :fire(kind) => @fire(name, "{kind.name}-1")
    :start => @start(name)
    :dismiss => if @is_playing() and @turns[1..].has(name) { @leave(@turns[0]) }
    :lash(_) | :blunder | :board | :say(_) | :dawdle | :let_computers_move => {}
  }
}

test "however builders come and go, each game is played in the order of the line" (
  history: History,
) {
  var bench = Bench(everyone), line = Line {}
  first_game: List<(Who, Step)> = [
    (:ann, :join(:pagoda)),
    (:bob, :join(:pagoda)),
    (:cy, :join(:pagoda)),
    (:ann, :start),
  ]

  for (who, step) in first_game + history {
    for each in everyone { _ = bench.drain(each) }  // Everyone keeps up.
    line.take_step(edit bench, Name(who.name), step)

    awaited = line.turns.first_items(1).filter(each => line.is_playing() and each.contains("-"))
    expect bench.hall.computer_turns(bench.now + 2s)
        .map(((_, turn)) => Builder.computer(turn.mover).text())
      == awaited
    expect bench.hall.sites.has("pagoda") == not line.names.is_empty()
    has_room = not line.is_playing() and 1 <= line.names.size <= 3
    expect bench.hall.site_list()
      == if has_room { "pagoda: {line.names.join(", ")}" } else { no_sites }
    site = bench.hall.sites.get("pagoda") else continue
    expect bench.names_at("pagoda") == line.names
    if line.is_playing() {
      expect site.position().ends_with("It's {line.turns[0]}'s turn.")
    }
  }
}

test "a computer builder's choice is dropped unless it's for the move that's due" {
  var bench = Bench(["ann"]), tx = Tx.for_test()
  set_up: List<Command> = [:join("pagoda"), :hire(:master), :start]
  for order in set_up + [Command.lash(pole_of("a0 a1"))] { bench.obey("ann", order) }
  bench.now += 2s
  [(_, turn)] = bench.hall.computer_turns(bench.now) else panic("one move is due")
  choice = turn.choose(1)

  // While the master was choosing, the move was made, or the site closed and perhaps opened again.
  meanwhile = each("played", "closed", "same position", "other position")
  if meanwhile == "played" {
    bench.hall.lash_for_computer(edit tx, "pagoda", choice, bench.now)
    expect bench.drain("ann").contains("master-1 lashed b0 a1")
  } else {
    bench.obey("ann", :leave)
  }

  if meanwhile.ends_with("position") {
    pole = pole_of(if meanwhile == "same position" { "a0 a1" } else { "e0 e1" })
    for order in set_up + [Command.lash(pole)] { bench.obey("ann", order) }
  }

  if meanwhile != "same position" { bench.now += 2s }
  _ = bench.drain("ann")
  bench.hall.lash_for_computer(edit tx, "pagoda", choice, bench.now)
  expect not bench.hall.has_output("ann")
}
