// Hiring and firing computer builders.
import server/scenarios { close, wait }
import ../main { catch_up, gather, hire, race, receive, send, sign_in, start_game, with_server }
import ../refusals { nowhere, under_way }

test "a computer builder takes a place at the back, and a number at its own site" with scenarios {
  with_server(() => {
    gather(["ann"])
    expect send("ann", "hire master")
      == "ann hired master-1. Builders here: ann, master-1. Type start to play.\n"
    _ = send("ann", "HIRE Apprentice")
    sign_in(["bob"])
    expect send("bob", "sites") == "pagoda: ann, master-1, apprentice-1\n"
    expect send("ann", "hire master").contains("here: ann, master-1, apprentice-1, master-2. ")
    expect send("ann", "hire master") == "That site is full.\n"
    expect send("bob", "join pagoda") == "That site is full.\n"
    expect send("bob", "join tower\nhire master").contains("bob hired master-1.")
    expect send("new", "master-1").ends_with("16 letters or digits. What's your name?\n")
  })
}

test "hiring is refused without a kind, away from a site and during a game" with scenarios {
  with_server(() => {
    gather(["ann"])
    hire("ann", ["master"])
    sign_in(["bob"])
    for line in ["hire", "hire wizard", "hire master now"] {
      for name in ["ann", "bob"] {
        expect send(name, line) == "Say which, as in: hire apprentice, or: hire master\n"
      }
    }

    expect send("bob", "hire master") == nowhere
    start_game(["ann", "master-1"])
    expect send("ann", "hire master") == under_way
    help = send("ann", "help")
    expect help.contains("hire apprentice (") and help.contains("hire master (")
  })
}

test "of those who hire and join at once, only as many get a place as there's room for"
    with scenarios {
  with_server(() => {
    gather(["ann"])
    hire("ann", ["master"])
    gather(["bob"])
    sign_in(["cy"])
    replies = race([("ann", "hire master"), ("bob", "hire master"), ("cy", "join pagoda")])
    expect replies.count(reply => reply.contains("That site is full.")) == 2
  })
}

test "a site closes with its last person, and its computer builders go too" with scenarios {
  with_server(() => {
    gather(["ann"])
    hire("ann", ["master", "apprentice"])
    sign_in(["bob"])
    if each(false, true) { _ = send("ann", "start") }
    if each(false, true) { close("ann") } else { _ = send("ann", "leave") }
    expect send("bob", "sites").starts_with("No site is waiting for builders.")
    expect send("bob", "join pagoda").starts_with("bob joined. Builders here: bob. ")
    expect send("bob", "board") == "There's no game yet. Type start to play.\n"
  })
}

test "a fired builder frees its place and its number" with scenarios {
  with_server(() => {
    gather(["ann"])
    hire("ann", ["master", "apprentice", "master"])
    sign_in(["bob"])
    expect send("ann", "FIRE Master-1") == "ann fired master-1.\n"
    expect send("bob", "sites") == "pagoda: ann, apprentice-1, master-2\n"
    expect send("ann", "hire master")
      == "ann hired master-1. Builders here: ann, apprentice-1, master-2, master-1. "
        + "Type start to play.\n"

    // It needn't be fired by whoever hired it.
    _ = send("ann", "fire master-2")
    _ = send("bob", "join pagoda")
    catch_up(["ann"])
    expect send("bob", "fire apprentice-1") == "bob fired apprentice-1.\n"
    expect receive("ann") == "bob fired apprentice-1.\n"
  })
}

test "only a computer builder at my site can be fired, and not during a game" with scenarios {
  with_server(() => {
    gather(["ann"])
    sign_in(["bob", "cy"])
    _ = send("cy", "join tower\nhire master")
    for line in ["fire", "fire master-1 now"] {
      for name in ["ann", "bob"] { expect send(name, line) == "Say who, as in: fire master-1\n" }
    }

    for word in ["ann", "master-1", "master", "zoë!", "x".repeat(200)] {
      expect send("ann", "fire {word}") == "No computer builder here has that name.\n"
    }

    _ = send("ann", "hire master\nstart")
    for word in ["master-1", "ann", "?"] {
      expect send("ann", "fire {word}") == under_way
      expect send("bob", "fire {word}") == nowhere
    }

    expect send("ann", "help").contains("fire NAME")
  })
}

test "a person named master is no computer builder" with scenarios {
  with_server(() => {
    gather(["master"])
    expect send("master", "hire master")
      == "master hired master-1. Builders here: master, master-1. Type start to play.\n"
    near_misses = ["fire master", "fire master-", "fire master-01", "fire master-1x"]
    for line in near_misses {
      expect send("master", line) == "No computer builder here has that name.\n"
    }

    expect send("master", "start").ends_with("\nIt's master's turn.\n")
    wait(3s)
    expect receive("master") == ""
    for line in near_misses { expect send("master", line) == under_way }
  })
}
