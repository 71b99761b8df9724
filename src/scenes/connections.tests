// Giving a name, reading lines, and the ways that a connection ends.
import server/scenarios { checkpoint, close, send_sigterm, wait, write_bytes }
import ../main {
  gather, race, receive, send, sign_in, start_game, wait_until, welcome, with_server,
}
import ../refusals { nowhere }

test "a player is asked until they give a good name that's free" with scenarios {
  with_server(() => {
    sign_in(["ann"])
    expect receive("new") == welcome
    expect send("new", "b b") == "A name is 1 to 16 letters or digits. What's your name?\n"
    expect send("new", "ANN") == "That name is taken. What's your name?\n"
    expect send("new", "Bob\r").starts_with("Hello, bob.")
  })
}

test "of those who ask for a name at once, one gets it" with scenarios {
  with_server(() => {
    replies = race([("first", "ann"), ("second", "ann"), ("third", "ann")])
    expect replies.count(reply => reply.contains("Hello, ann.")) == 1
    expect replies.count(reply => reply.contains("That name is taken.")) == 2
  })
}

test "a name is free again however its connection ends" with scenarios {
  with_server(() => {
    sign_in(["ann", "bob", "cy", "di"])
    expect send("ann", "quit") == "Goodbye.\n"
    close("bob")
    expect send("cy", "x".repeat(4097)) == "That line is too long. Goodbye.\n"
    wait(1h)
    expect receive("di") == "You've been silent for an hour. Goodbye.\n"
    for name in ["ann", "bob", "cy", "di"] { expect send("new-{name}", name).contains("Hello") }
  })
}

test "a typo gets advice, and the connection stays open" with scenarios {
  with_server(() => {
    sign_in(["ann"])
    expect send("ann", "dance") == "That isn't a command. Type help for the list.\n"
    expect send("ann", "") == ""
    expect send("ann", "help").contains("join SITE")
    expect send("ann", "rules").contains("each scores its level")
  })
}

test "a faulty `join` or move is told its own fault before it's told to join a site"
    with scenarios {
  with_server(() => {
    sign_in(["ann"])
    expect send("ann", "join") == "Say which site, as in: join pagoda\n"
    expect send("ann", "join a!") == "A name is 1 to 16 letters or digits.\n"
    expect send("ann", "join a b") == "That isn't a command. Type help for the list.\n"
    expect send("ann", "lash a0") == "Name the pole's two ends, as in: lash a0 b1\n"
    expect send("ann", "a0 a2") == "A pole joins two joints that are next to each other.\n"
    expect send("ann", "a0 a1") == nowhere
  })
}

test "a line may have 4,096 bytes, before or after a name is given" with scenarios {
  with_server(() => {
    ending = each("", "\r")
    expect send("ann", "ann".pad_start(4096) + ending).contains("Hello, ann.")
    expect send("ann", "help".pad_start(4096) + ending).contains("join SITE")
    expect send("ann", "help".pad_start(4097) + ending) == "That line is too long. Goodbye.\n"
    expect send("bob", "bob".pad_start(4097) + ending)
      == "{welcome}That line is too long. Goodbye.\n"
  })
}

test "nothing that's sent after `quit` is obeyed" with scenarios {
  with_server(() => {
    gather(["ann", "bob"])
    start_game(["ann", "bob"])
    reply = write_bytes("ann", "quit\na0 a1\nsay bye\n", 1s)
    expect reply.bytes() == "Goodbye.\n".bytes and reply.is_closed()
    heard = receive("bob")
    expect heard.starts_with("ann left.\n") and heard.contains("Freedom left: 60\n")
    expect heard.ends_with("bob wins, as the last builder here. Type start to play again.\n")
    expect not heard.contains("lashed") and not heard.contains("says")
  })
}

test "hearing news doesn't break an hour's silence, but a blank line does" with scenarios {
  with_server(() => {
    gather(["ann", "bob"])
    began = Clock.monotonic()
    wait_until(began + 30m)
    expect send("ann", "say hi") == "ann says: hi\n" and receive("bob") == "ann says: hi\n"
    wait_until(began + 59m)
    expect receive("bob") == "" and receive("ann") == ""
    wait_until(began + 61m)
    expect receive("bob") == "You've been silent for an hour. Goodbye.\n"
    expect receive("ann") == "bob left.\n"
    wait_until(began + 80m)
    expect send("ann", "") == ""
    wait_until(began + 120m)
    expect send("ann", "sites") == "pagoda: ann\n"
  })
}

test "a shutdown says goodbye, and doesn't wait for an idle player" with scenarios {
  with_server(() => {
    sign_in(["ann"])
    since = checkpoint()
    send_sigterm()
    expect since.exit_codes() == [0]
    expect checkpoint().at - since.at < 1000
    expect receive("ann") == "The server is shutting down. Goodbye.\n"
  })
}
