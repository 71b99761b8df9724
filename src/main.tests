// What the tests in scenes/ share. They run the real main on a simulated network and clock, so a
// wait takes no time and a race can be repeated.
import tasks
import server/scenarios { close, wait, write_bytes }
import ./helpers { tower }
import ./referee { Referee }

pub const welcome = "Welcome to Lash It Rigid. What's your name?\n"

pub fn with_server(scenario: fn()) {
  scenarios.run(main, settings: ["--listen", "127.0.0.1:8090"], scenario)
}

// Sends a line on the named connection, and returns all that it has been sent since it last looked.
pub fn send(connection: Str, line: Str) -> Text {
  write_bytes(connection, "{line}\n", 1s).bytes().utf8_lossy()
}

pub fn receive(connection: Str) -> Text { write_bytes(connection, "", 1s).bytes().utf8_lossy() }

// Has these players read all that they've been sent.
pub fn catch_up(names: [Str]) {
  for name in names { _ = receive(name) }
}

// Sends each line on its connection, all at once, and returns what each is then sent.
pub fn race(racers: [(Str, Text)]) -> List<Text> {
  simulate(only: [], () => tasks.map(racers, ((connection, line)) => send(connection, line)))
}

pub fn wait_until(time: MonotonicTime) { wait(time - Clock.monotonic()) }

// Gives each player a connection of the same name.
pub fn sign_in(names: [Str]) {
  for name in names {
    expect send(name, name).starts_with("{welcome}Hello, {name}.")
  }
}

// Has these players sign in, join a site in this order, and read the news of that.
pub fn gather(names: [Str], at: Str = "pagoda") {
  sign_in(names)
  for name in names {
    expect send(name, "join {at}").starts_with("{name} joined. ")
  }

  catch_up(names[..names.size - 1])
}

pub fn hire(hirer: Str, kinds: [Str]) {
  for kind in kinds {
    expect send(hirer, "hire {kind}").starts_with("{hirer} hired {kind}-")
  }
}

pub fn rejoin(name: Str) -> Text {
  expect send(name, "leave").ends_with("You left pagoda.\n")
  send(name, "join pagoda")
}

// Starts a game, and checks that all its people hear that it's to be played in this order. Unless
// there's a `starter`, it's the first of them who types `start`.
pub fn start_game(order: [Str], starter: Str? = none) {
  people = order.filter(name => not name.contains("-"))
  sender = starter else people[0]
  catch_up(people)
  started = send(sender, "start")
  for seat, name in order {
    expect started.contains("[{"ABCD"[seat..seat + 1]}] {name} 0\n")
  }

  expect started.count("[") == order.size
  expect started.ends_with("\nIt's {order[0]}'s turn.\n")
  for name in people.filter(name => name != sender) { expect receive(name) == started }
}

pub fn play_to_the_top(order: [Str]) {
  for turn, pole in tower.split(',').list() { _ = send(order[turn % order.size], pole) }
  expect send(order[0], "board").contains("Game over.")
}

pub type Exit = leave | disconnect | dismissal

// Has a builder go from their site, and returns what the witness is then sent. In a dismissal, it's
// the witness who asks.
pub fn see_out(name: Str, exit: Exit, witness: Str) -> Text {
  match exit {
    :leave => _ = send(name, "leave")
    :disconnect => close(name)
    :dismissal => return send(witness, "dismiss")
  }

  receive(witness)
}

// Checks that everyone who is present has been sent this news, and then the referee's position.
pub fn expect_news(model: Referee, headline: Str, reader: Str, news: Str) {
  expect news.starts_with("{headline}\n") and news.ends_with("\n{model.status()}\n")
  for note in model.side_notes() { expect news.contains("  {note}\n") }
  for name in model.people().filter(name => name != reader) { expect receive(name) == news }
}

// Has a builder go, from both the game and the model. Only the one who has the turn can be
// dismissed.
pub fn play_an_exit(edit model: Referee, name: Text, exit: Exit) {
  is_dismissed = exit == :dismissal and name == model.waiting[0]
  model.leave(name)
  reader = model.people()[0]
  if is_dismissed {
    wait(5m)
    headline = "{reader} dismissed {name} for taking too long.\n{name} left."
    return expect_news(model, headline, reader, see_out(name, exit, reader))
  }

  news = see_out(name, if exit == :dismissal { :leave } else { exit }, reader)
  expect_news(model, "{name} left.", reader, news)
}

// A read ends 100 ms after its last byte.
pub fn last_heard() -> MonotonicTime { Clock.monotonic() - 100ms }

// Keeps sending `typed`, and reads until a computer builder's move has been announced. That has to
// come one to two seconds after `began`.
pub fn await_move(reader: Str, mover: Str, began: MonotonicTime, typed: Str = "") -> Text {
  var heard = ""
  while not heard.contains("{mover} lashed") {
    heard.add(write_bytes(reader, typed, 20ms).bytes().utf8_lossy())
    expect Clock.monotonic() - began <= 2s
  }

  expect last_heard() - began >= 1s
  heard
}
