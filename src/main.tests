// These tests run the real main on a simulated network and clock, so a wait takes no time and a
// race can be repeated.
import tasks
import server/scenarios { checkpoint, close, send_sigterm, wait, write_bytes }

const welcome = "Welcome to Lash It Rigid. What's your name?\n"

fn with_server(scenario: fn()) {
  scenarios.run(main, settings: ["--listen", "127.0.0.1:8090"], scenario)
}

// Sends a line on the named connection, and returns all that it has been sent since it last looked.
fn send(connection: Str, line: Str) -> Text {
  write_bytes(connection, "{line}\n", 1s).bytes().utf8_lossy()
}

fn receive(connection: Str) -> Text { write_bytes(connection, "", 1s).bytes().utf8_lossy() }

// Gives each player a connection of the same name.
fn sign_in(names: [Str]) {
  for name in names {
    expect send(name, name).starts_with("{welcome}Hello, {name}.")
  }
}

test "a player is asked until they give a good name that's free" with scenarios {
  with_server(() => {
    sign_in(["ann"])
    expect receive("new") == welcome
    expect send("new", "b b") == "A name is 1 to 16 letters or digits. What's your name?\n"
    expect send("new", "ANN") == "That name is taken. What's your name?\n"
    expect send("new", "Bob\r").starts_with("Hello, bob.")
  })
}

test "of those who ask for a name at once, one gets it" with scenarios {
  with_server(() => {
    replies = simulate(only: [], () => tasks.map_index(3, i => send("client-{i}", "ann")))
    expect replies.count(reply => reply.contains("Hello, ann.")) == 1
    expect replies.count(reply => reply.contains("That name is taken.")) == 2
  })
}

test "a name is free again however its connection ends" with scenarios {
  with_server(() => {
    sign_in(["ann", "bob", "cy", "di"])
    expect send("ann", "quit") == "Goodbye.\n"
    close("bob")
    expect send("cy", "x".repeat(257)) == "That line is too long. Goodbye.\n"
    wait(1h)
    expect receive("di") == "You've been silent for an hour. Goodbye.\n"
    for name in ["ann", "bob", "cy", "di"] { expect send("new-{name}", name).contains("Hello") }
  })
}

test "a shutdown says goodbye, and doesn't wait for an idle player" with scenarios {
  with_server(() => {
    sign_in(["ann"])
    since = checkpoint()
    send_sigterm()
    expect since.exit_codes() == [0]
    expect checkpoint().at - since.at < 1000
    expect receive("ann") == "The server is shutting down. Goodbye.\n"
  })
}

test "players gather at a site, which closes when the last one goes" with scenarios {
  with_server(() => {
    sign_in(["ann", "bob", "cy"])
    expect send("ann", "leave") == "You aren't at a site. Join one, as in: join pagoda\n"
    expect send("ann", "join pagoda").starts_with("ann joined. Builders here: ann.")
    expect send("ann", "join tower") == "You're already at pagoda.\n"
    joined = send("bob", "join pagoda")
    expect joined.starts_with("bob joined. Builders here: ann, bob.")
    expect receive("ann") == joined
    expect send("cy", "sites") == "pagoda: ann, bob\n"

    close("ann")
    expect receive("bob") == "ann left.\n"
    expect send("bob", "leave") == "You left pagoda.\n"
    expect send("cy", "sites") == "No site has room. Open one, as in: join pagoda\n"
  })
}

test "of five who join a site at once, four get in" with scenarios {
  with_server(() => {
    names: List<Str> = ["ann", "bob", "cy", "di", "ed"]
    sign_in(names)
    replies = simulate(only: [], () => tasks.map(names, name => send(name, "join pagoda")))
    expect replies.count(reply => reply == "That site is full.\n") == 1
  })
}

test "a typo gets advice, and the connection stays open" with scenarios {
  with_server(() => {
    sign_in(["ann"])
    expect send("ann", "dance") == "That isn't a command. Type help for the list.\n"
    expect send("ann", "") == ""
    expect send("ann", "help").contains("join SITE")
  })
}
