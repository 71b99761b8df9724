// What the tests in scenes/ share. They run the real main on a simulated network and clock, so a
// wait takes no time and a race can be repeated.
import tasks
import server/scenarios { checkpoint, close, send_sigterm, wait, write_bytes }
import ./helpers { pole_of, tower }
import ./referee { Referee, ends_of }
import ./refusals { not_plain, nowhere, say_what, too_fast, too_many_newcomers, under_way }

pub const welcome = "Welcome to Lash It Rigid. What's your name?\n"

pub fn with_server(scenario: fn()) {
  scenarios.run(main, settings: ["--listen", "127.0.0.1:8090"], scenario)
}

// Sends a line on the named connection, and returns all that it has been sent since it last looked.
pub fn send(connection: Str, line: Str) -> Text {
  write_bytes(connection, "{line}\n", 1s).bytes().utf8_lossy()
}

pub fn receive(connection: Str) -> Text { write_bytes(connection, "", 1s).bytes().utf8_lossy() }

// Has these players read all that they've been sent.
pub fn catch_up(names: [Str]) {
  for name in names { _ = receive(name) }
}

// Sends each line on its connection, all at once and in every order. Returns what each is sent.
pub fn race(racers: [(Str, Text)]) -> List<Text> {
  simulate(only: [], () => tasks.map(racers, ((connection, line)) => send(connection, line)))
}

pub fn wait_until(time: MonotonicTime) { wait(time - Clock.monotonic()) }

// Gives each player a connection of the same name.
pub fn sign_in(names: [Str]) {
  for name in names {
    expect send(name, name).starts_with("{welcome}Hello, {name}.")
  }
}

// Has these players sign in, join a site in this order, and read the news of that.
pub fn gather(names: [Str], at: Str = "pagoda") {
  sign_in(names)
  for name in names {
    expect send(name, "join {at}").starts_with("{name} joined. ")
  }

  catch_up(names[..names.size - 1])
}

pub fn hire(hirer: Str, kinds: [Str]) {
  for kind in kinds {
    expect send(hirer, "hire {kind}").starts_with("{hirer} hired {kind}-")
  }
}

pub fn rejoin(name: Str) -> Text {
  expect send(name, "leave").ends_with("You left pagoda.\n")
  send(name, "join pagoda")
}

// Starts a game, and checks that all its people hear that it's to be played in this order. Unless
// there's a `starter`, it's the first of them who types `start`.
pub fn start_game(order: [Str], starter: Str? = none) {
  people = order.filter(name => not name.contains("-"))
  sender = starter else people[0]
  catch_up(people)
  started = send(sender, "start")
  for seat, name in order {
    expect started.contains("[{"ABCD"[seat..seat + 1]}] {name} 0\n")
  }

  expect started.count("[") == order.size
  expect started.ends_with("\nIt's {order[0]}'s turn.\n")
  for name in people.filter(name => name != sender) { expect receive(name) == started }
}

pub fn play_to_the_top(order: [Str]) {
  for turn, pole in tower.split(',').list() { _ = send(order[turn % order.size], pole) }
  expect send(order[0], "board").contains("Game over.")
}

pub type Exit = leave | disconnect | dismissal

// Has a builder go from their site, and returns what the witness is then sent. In a dismissal, it's
// the witness who asks.
pub fn see_out(name: Str, exit: Exit, witness: Str) -> Text {
  match exit {
    :leave => _ = send(name, "leave")
    :disconnect => close(name)
    :dismissal => return send(witness, "dismiss")
  }

  receive(witness)
}

// Checks that everyone who is present has been sent this news, and then the referee's position.
pub fn expect_news(model: Referee, headline: Str, reader: Str, news: Str) {
  expect news.starts_with("{headline}\n") and news.ends_with("\n{model.status()}\n")
  for note in model.side_notes() { expect news.contains("  {note}\n") }
  for name in model.people().filter(name => name != reader) { expect receive(name) == news }
}

// Has a builder go, from both the game and the model. Only the one who has the turn can be
// dismissed.
pub fn play_an_exit(edit model: Referee, name: Text, exit: Exit) {
  is_dismissed = exit == :dismissal and name == model.waiting[0]
  model.leave(name)
  reader = model.people()[0]
  if is_dismissed {
    wait(5m)
    headline = "{reader} dismissed {name} for taking too long.\n{name} left."
    return expect_news(model, headline, reader, see_out(name, exit, reader))
  }

  news = see_out(name, if exit == :dismissal { :leave } else { exit }, reader)
  expect_news(model, "{name} left.", reader, news)
}

// A read ends 100 ms after its last byte.
pub fn last_heard() -> MonotonicTime { Clock.monotonic() - 100ms }

// Keeps sending `typed`, and reads until a computer builder's move has been announced. That has to
// come one to two seconds after `began`.
pub fn await_move(reader: Str, mover: Str, began: MonotonicTime, typed: Str = "") -> Text {
  var heard = ""
  while not heard.contains("{mover} lashed") {
    heard.add(write_bytes(reader, typed, 20ms).bytes().utf8_lossy())
    expect Clock.monotonic() - began <= 2s
  }

  expect last_heard() - began >= 1s
  heard
}

test "a builder who keeps coming and going can't get another disconnected" with scenarios {
  with_server(() => {
    gather(["ann", "bob"])
    start_game(["ann", "bob"])

    // With no limit, this would make news faster than bob's connection carries it.
    _ = send("ann", "leave\njoin pagoda\n".repeat(3000) + "leave")
    expect not receive("bob").ends_with("Goodbye.\n")
    wait(1m)
    expect send("ann", "join pagoda").contains("Builders here: bob, ann.")
    start_game(["bob", "ann"])
  })
}

test "a builder who keeps hiring and firing can't get another disconnected" with scenarios {
  with_server(() => {
    gather(["ann", "bob"])

    // With no limit, this would make news faster than bob's connection carries it.
    _ = send("ann", "hire master\nfire master-1\n".repeat(3000) + "leave")
    expect not receive("bob").ends_with("Goodbye.\n")
    wait(1m)
    expect send("bob", "hire master").contains("Builders here: bob, master-1.")
  })
}

test "a builder who keeps talking can't get another disconnected" with scenarios {
  with_server(() => {
    gather(["ann", "bob"])
    start_game(["ann", "bob"])

    // With no limit, this would make news faster than bob's connection carries it.
    var replies = ""
    for _ in 0..10 {
      replies.add(send("ann", "say {"x".repeat(200)}\n".repeat(100)))
    }

    _ = send("ann", "a0 a1")
    heard = receive("bob")
    expect heard.ends_with("\nIt's bob's turn.\n")
    expect heard.count("ann says: ") == replies.count("ann says: ")
    expect replies.count("ann says: ") + replies.count("Try again in a moment.\n") == 1000
    expect send("bob", "say enough\nb0 a1").starts_with("bob says: enough\nbob lashed b0 a1 ")
  })
}

const long_words: Text = "x".repeat(200)

// What a builder who reads 1,000 bytes a second gets through in five seconds.
const five_seconds_of_news = 5000

test "a flood of talk doesn't keep a slow reader from his turn" with scenarios {
  with_server(() => {
    gather(["ann", "bob"])
    start_game(["ann", "bob"])

    // A scene's client reads nothing while it writes, so ann stops for her replies now and then.
    var replies = ""
    for _ in 0..5 { replies.add(send("ann", "say {long_words}\n".repeat(500))) }
    replies.add(send("ann", "a0 a1"))
    heard = receive("bob")
    expect heard.size <= five_seconds_of_news and heard.ends_with("\nIt's bob's turn.\n")

    remarks = "ann says: {long_words}\n".repeat(5)
    expect heard.starts_with("{remarks}ann lashed a0 a1.\n")
    expect replies == remarks + too_fast.repeat(2495) + heard[remarks.size..]
    captured = send("bob", "b0 a1")
    expect captured.starts_with("bob lashed b0 a1 and captured a1 ") and receive("ann") == captured
  })
}

test "a stranger who keeps talking to a slow reader can't keep the site quiet" with scenarios {
  with_server(() => {
    gather(["ann", "dee", "eve"])

    // dee reads nothing at all, which is worse than reading slowly.
    for _ in 0..20 {
      for _ in 0..10 { _ = send("eve", "say {long_words}\n".repeat(50)) }
      catch_up(["ann"])
      expect send("ann", "say hello") == "ann says: hello\n"
      wait(1800ms)
    }
  })
}

test "talk is counted for as long as the connection lasts, and other refusals come first"
    with scenarios {
  with_server(() => {
    gather(["ann"])
    expect send("ann", "say x{long_words}") == "Keep it to 200 characters.\n"
    for _ in 0..5 { expect send("ann", "say hi") == "ann says: hi\n" }
    expect send("ann", "say") == say_what
    expect send("ann", "leave\nsay hi") == "You left pagoda.\n{nowhere}"
    _ = send("ann", "join tower")
    expect send("ann", "say hi") == too_fast

    if each(false, true) {
      wait(10s)
      expect send("ann", "say hi") == "ann says: hi\n"
    } else {
      _ = send("ann", "quit")
      expect send("again", "ann\njoin tower\nsay hi").ends_with("ann says: hi\n")
    }
  })
}

// Has eve send these lines 4,000 times, and returns all that she's sent.
fn eve_floods(lines: Str) -> Text {
  var replies = ""
  for _ in 0..8 { replies.add(send("eve", lines.repeat(500))) }
  replies
}

test "a flood of joining and leaving stops at ten newcomers, whoever tries next" with scenarios {
  with_server(() => {
    gather(["bob"])
    sign_in(["eve"])
    replies = eve_floods("join pagoda\nleave\n")
    joined = "eve joined. Builders here: bob, eve. Type start to play.\n"
    expect receive("bob") == "{joined}eve left.\n".repeat(9)
    expect replies
      == "{joined}You left pagoda.\n".repeat(9) + "{too_many_newcomers}{nowhere}".repeat(3991)

    sign_in(["cy"])
    expect send("bob", "hire master") == too_many_newcomers
    expect send("cy", "join pagoda") == too_many_newcomers
    expect send("cy", "sites") == "pagoda: bob\n"
    expect send("eve", "join tower").starts_with("eve joined.")
    expect receive("bob") == ""

    wait(1m)
    expect send("cy", "join pagoda").starts_with("cy joined.")
  })
}

test "a flood of hiring and firing doesn't keep a slow reader from his turn" with scenarios {
  with_server(() => {
    gather(["bob", "eve"])
    sign_in(["cy"])
    _ = eve_floods("hire master\nfire master-1\n")
    started = send("eve", "start")
    heard = receive("bob")
    expect heard.size <= five_seconds_of_news and heard.ends_with("\nIt's bob's turn.\n")
    hired = "eve hired master-1. Builders here: bob, eve, master-1. Type start to play.\n"
    expect heard == "{hired}eve fired master-1.\n".repeat(8) + started

    // The game is the first reason given, and a site that closes forgets its count.
    expect send("cy", "join pagoda") == under_way
    for name in ["bob", "eve"] { _ = send(name, "leave") }
    expect send("cy", "join pagoda").starts_with("cy joined.")
  })
}

test "of those who race to be a site's tenth newcomer, one gets in" with scenarios {
  with_server(() => {
    gather(["ann"])
    sign_in(["bob", "cy"])
    _ = send("ann", "hire master\nfire master-1\n".repeat(8))
    replies = race([("ann", "hire master"), ("bob", "join pagoda"), ("cy", "join pagoda")])
    expect replies.count(reply => reply.contains(too_many_newcomers)) == 2
  })
}
