// What `say` accepts, who hears it, and what it leaves alone. The limit on its pace is in floods.
import server/scenarios { wait, write_bytes }
import ../main {
  await_move, catch_up, gather, race, receive, send, sign_in, start_game, with_server,
}
import ../refusals { not_plain, nowhere, say_what }

// Runs a scene in which ann and then bob are at pagoda, cy is alone at tower, and dee is at no
// site.
fn with_listeners(scene: fn()) {
  with_server(() => {
    gather(["ann", "bob"])
    gather(["cy"], at: "tower")
    sign_in(["dee"])
    scene()
  })
}

// Checks that the hearers get just this one line, and that the others get nothing.
fn expect_heard(speaker: Str, typed: Str, hearers: [Str], line: Str) {
  reply = send(speaker, typed)
  for name in ["ann", "bob", "cy", "dee"] {
    heard = if name == speaker { reply } else { receive(name) }
    expect heard == if hearers.has(name) { line } else { "" }
  }
}

test "a remark is heard once by the people at its site, and by nobody else" with scenarios {
  with_listeners(() => {
    expect_heard("ann", "say Good luck, Bob!", ["ann", "bob"], "ann says: Good luck, Bob!\n")
    expect_heard("cy", "say anyone?", ["cy"], "cy says: anyone?\n")
    expect send("dee", "help").contains("say REMARK")
  })
}

test "a remark keeps its case, and loses its extra spaces and tabs" with scenarios {
  with_listeners(() => {
    typed = "  SAY   One\tMORE  game? " + each("", "\r")
    expect_heard("bob", typed, ["ann", "bob"], "bob says: One MORE game?\n")
  })
}

test "a remark is never a move or a command, during a game or after it" with scenarios {
  with_listeners(() => {
    started = send("ann", "start")
    catch_up(["bob"])
    expect_heard("bob", "say a0 a1", ["ann", "bob"], "bob says: a0 a1\n")
    for words in ["leave", "a0 a1", "quit", "say hi", "GET / HTTP/1.1"] {
      expect_heard("ann", "say {words}", ["ann", "bob"], "ann says: {words}\n")
    }

    board = send("ann", "board")
    expect started.ends_with(board) and board.ends_with("\nIt's ann's turn.\n")
    expect ["[A] ann 0\n", "[B] bob 0\n", "Freedom left: 60"].all(part => board.contains(part))
    lashed = send("ann", "a0 a1")
    expect lashed.starts_with("ann lashed a0 a1.\n") and receive("bob") == lashed

    _ = send("bob", "leave")
    expect receive("ann").contains("Game over.")
    expect_heard("ann", "say start", ["ann"], "ann says: start\n")
  })
}

test "a remark that's empty or isn't plain text is refused, to its speaker alone" with scenarios {
  with_listeners(() => {
    for typed in ["say", "say   ", "say\t"] { expect_heard("ann", typed, ["ann"], say_what) }
    for typed in ["say olé", "say \u{1b}[2J", "say hi\rbob left.", "say hi\r\r"] {
      expect_heard("ann", typed, ["ann"], not_plain)
    }

    expect write_bytes("ann", concat(["say a", [u8(0xff)], "b\n"]), 1s).bytes() == not_plain.bytes
    expect_heard("ann", "sayhello", ["ann"], "That isn't a command. Type help for the list.\n")
  })
}

test "a remark may have 200 characters, and only a far longer one ends the connection"
    with scenarios {
  with_listeners(() => {
    x = "x".repeat(5000)
    expect_heard("ann", "say {x[..200]}", ["ann", "bob"], "ann says: {x[..200]}\n")
    spaced = "say {x[..100]}{" ".repeat(50)}{x[..99]}"
    expect_heard("ann", spaced, ["ann", "bob"], "ann says: {x[..100]} {x[..99]}\n")
    for size in [201, 4000] {
      expect_heard("ann", "say {x[..size]}", ["ann"], "Keep it to 200 characters.\n")
    }

    expect send("dee", "sites") == "pagoda: ann, bob\ntower: cy\n"
    expect_heard("ann", "say {x[..300]}é", ["ann"], not_plain)
    expect send("ann", "say {x}") == "That line is too long. Goodbye.\n"
    expect receive("bob") == "ann left.\n"
  })
}

test "a remark needs a site, and is heard only by those who are there at the time" with scenarios {
  with_listeners(() => {
    expect_heard("dee", "say hello", ["dee"], nowhere)
    expect_heard("dee", "say", ["dee"], say_what)
    expect_heard("dee", "say olé", ["dee"], not_plain)
    expect_heard("dee", "say {"x".repeat(201)}", ["dee"], "Keep it to 200 characters.\n")

    expect_heard("ann", "say first", ["ann", "bob"], "ann says: first\n")
    joined = send("dee", "join pagoda")
    expect joined == "dee joined. Builders here: ann, bob, dee. Type start to play.\n"
    expect send("bob", "leave") == "{joined}You left pagoda.\n"
    for name in ["ann", "dee"] { expect receive(name).ends_with("bob left.\n") }
    expect_heard("ann", "say second", ["ann", "dee"], "ann says: second\n")
  })
}

test "a computer builder doesn't listen, and talk neither hurries it nor puts it off"
    with scenarios {
  with_listeners(() => {
    _ = send("ann", "hire master\nstart\na0 a1")
    began = Clock.monotonic()
    expect send("bob", "leave").ends_with("You left pagoda.\n")
    expect send("ann", "say your move").ends_with("It's master-1's turn.\nann says: your move\n")
    heard = await_move("ann", "master-1", began, each("", "say well?\n"))
    expect heard.contains("master-1 lashed b0 a1 and captured a1 for 1 point!\n")
    for name in ["bob", "cy", "dee"] { expect receive(name) == "" }
  })
}

test "talk doesn't put off a dismissal" with scenarios {
  with_server(() => {
    gather(["ann", "bob"])
    start_game(["ann", "bob"])
    wait(5m)
    expect send("ann", "say one moment") == receive("bob")
    expect send("bob", "say no\ndismiss").starts_with("bob says: no\nbob dismissed ann ")
  })
}

test "remarks that are made at once are heard whole, and in the same order by all" with scenarios {
  with_server(() => {
    names: List<Str> = ["ann", "bob", "cy"]
    gather(names)
    start_game(names)
    replies = race(names.map(name => (name, "say I'm\nsay {name}")))
    heard = List.filled_by(3, at => replies[at] + receive(names[at]))
    expect heard.all(text => text == heard[0]) and heard[0].lines().size == 6
    for name in names {
      expect heard[0].lines().filter(line => line.starts_with(name))
        == ["{name} says: I'm", "{name} says: {name}"]
    }
  })
}
