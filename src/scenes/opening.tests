// Who opens each game: the line, the last opener, and the builder who is due.
import server/scenarios { close, wait }
import ../main {
  catch_up, gather, play_to_the_top, race, receive, rejoin, send, start_game, with_server,
}

// Lashes a game's first pole, clear of the tower.
fn lash_first(name: Str) {
  expect send(name, "e0 e1").contains("{name} lashed e0 e1.\n")
}

test "an opener who gives up and joins again doesn't open the rematch" with scenarios {
  with_server(() => {
    gather(["ann", "bob"])
    start_game(["ann", "bob"])
    lash_first("ann")
    _ = rejoin("ann")
    start_game(["bob", "ann"], starter: "ann")
    lash_first("bob")
    _ = rejoin("bob")
    start_game(["ann", "bob"], starter: "bob")
  })
}

test "a builder who gives up and joins again can open the rematch" with scenarios {
  with_server(() => {
    gather(["ann", "bob"])
    start_game(["ann", "bob"])
    lash_first("ann")
    _ = rejoin("bob")
    start_game(["bob", "ann"])
  })
}

test "the last opener is known by name after disconnecting" with scenarios {
  with_server(() => {
    gather(["ann", "bob"])
    start_game(["ann", "bob"])
    lash_first("ann")
    catch_up(["bob"])
    close("ann")
    expect receive("bob").starts_with("ann left.")
    expect send("ann", "ANN\njoin pagoda").contains("Builders here: bob, ann.")
    start_game(["bob", "ann"], starter: "ann")
  })
}

test "when the opener goes home, the next builder opens, and so on in turn" with scenarios {
  with_server(() => {
    gather(["ann", "bob", "cy"])
    start_game(["ann", "bob", "cy"])
    lash_first("ann")
    _ = send("ann", "leave")
    play_to_the_top(["bob", "cy"])
    start_game(["bob", "cy"], starter: "cy")
    play_to_the_top(["bob", "cy"])
    start_game(["cy", "bob"])
  })
}

test "neither a refused start nor a newcomer takes a builder's go at opening" with scenarios {
  with_server(() => {
    gather(["ann", "bob"])
    start_game(["ann", "bob"])
    lash_first("ann")
    _ = send("ann", "leave")
    catch_up(["bob"])
    expect send("bob", "start") == "A game needs 2 to 4 builders.\n"
    gather(["dee"])
    start_game(["bob", "dee"], starter: "dee")
  })
}

test "an opener who was dismissed joins again at the back" with scenarios {
  with_server(() => {
    gather(["ann", "bob", "cy"])
    start_game(["ann", "bob", "cy"])
    lash_first("ann")
    _ = send("bob", "a0 a1")
    _ = send("cy", "b0 b1")
    catch_up(["bob"])
    wait(5m)
    expect send("bob", "dismiss").starts_with("bob dismissed ann")
    _ = send("cy", "leave")
    expect receive("bob").contains("bob wins")
    _ = send("ann", "join pagoda")
    _ = send("cy", "join pagoda")
    start_game(["bob", "ann", "cy"], starter: "ann")
  })
}

test "the last opener goes to the back even after everyone has joined again" with scenarios {
  with_server(() => {
    gather(["ann", "bob"])
    start_game(["ann", "bob"])
    lash_first("ann")
    _ = rejoin("ann")
    expect rejoin("bob").contains("Builders here: ann, bob.")
    start_game(["bob", "ann"])
  })
}

test "a site that has closed forgets who opened" with scenarios {
  with_server(() => {
    names: List<Str> = ["ann", "bob"]
    gather(names)
    start_game(names)
    lash_first("ann")
    for name in names { _ = send(name, "leave") }
    for name in names { _ = send(name, "join pagoda") }
    start_game(names)
  })
}

test "builders who start a rematch at once pass the first move on just once" with scenarios {
  with_server(() => {
    names: List<Str> = ["ann", "bob", "cy"]
    gather(names)
    start_game(names)
    play_to_the_top(names)
    replies = race(names.map(name => (name, "start")))
    expect replies.count(reply => reply.contains("The game has already started.")) == 2
    expect send("ann", "board").ends_with("It's bob's turn.\n")
  })
}

test "starting a game and giving it up doesn't take another builder's go" with scenarios {
  with_server(() => {
    gather(["ann", "bob"])
    start_game(["ann", "bob"])
    play_to_the_top(["ann", "bob"])
    news = send("ann", "start\nleave\njoin pagoda\nstart")
    expect news.count("A new game!") == 2 and news.ends_with("\nIt's bob's turn.\n")
    board = send("ann", "board")
    expect board.contains("[A] bob 0\n") and board.contains("[B] ann 0\n")
  })
}

test "starting games and disconnecting, again and again, doesn't take another builder's go"
    with scenarios {
  with_server(() => {
    gather(["ann", "bob"])
    start_game(["ann", "bob"])
    play_to_the_top(["ann", "bob"])
    for _ in 0..3 {
      expect send("ann", "start").contains("A new game!")
      close("ann")
      expect receive("bob").contains("ann left.")
      expect send("ann", "ann\njoin pagoda").contains("Builders here: bob, ann.")
    }

    start_game(["bob", "ann"], starter: "ann")
  })
}

test "a site whose only game had no pole has no last opener" with scenarios {
  with_server(() => {
    gather(["ann", "bob"])
    start_game(["ann", "bob"], starter: "bob")
    _ = rejoin("bob")
    start_game(["ann", "bob"], starter: "bob")
  })
}

test "one pole opens a game, even if it's then given up" with scenarios {
  with_server(() => {
    gather(["ann", "bob"])
    start_game(["ann", "bob"])
    play_to_the_top(["ann", "bob"])
    start_game(["bob", "ann"], starter: "ann")
    expect send("bob", "a0 a1").contains("bob lashed a0 a1.")
    _ = rejoin("ann")
    start_game(["ann", "bob"])
  })
}

test "a refused move doesn't open a game" with scenarios {
  with_server(() => {
    gather(["ann", "bob"])
    start_game(["ann", "bob"])
    play_to_the_top(["ann", "bob"])
    start_game(["bob", "ann"], starter: "ann")
    expect send("bob", "a1 a2").ends_with("That's too high. Poles can reach level 1 for now.\n")
    _ = rejoin("ann")
    start_game(["bob", "ann"], starter: "ann")
  })
}

test "a builder stays due when both of the others give up before the first pole" with scenarios {
  with_server(() => {
    gather(["ann", "bob", "cy"])
    start_game(["ann", "bob", "cy"])
    play_to_the_top(["ann", "bob", "cy"])
    start_game(["bob", "cy", "ann"], starter: "ann")
    for name in ["ann", "cy"] { _ = send(name, "leave") }
    for name in ["ann", "cy"] { _ = send(name, "join pagoda") }
    start_game(["bob", "ann", "cy"], starter: "cy")
  })
}

test "a builder who is handed the first move opens that game" with scenarios {
  with_server(() => {
    gather(["ann", "bob", "cy"])
    start_game(["ann", "bob", "cy"])
    play_to_the_top(["ann", "bob", "cy"])
    start_game(["bob", "cy", "ann"], starter: "ann")
    _ = send("bob", "leave")
    play_to_the_top(["cy", "ann"])
    _ = send("bob", "join pagoda")
    start_game(["ann", "bob", "cy"], starter: "bob")
  })
}

test "a last opener who is handed the first move opens again, but not a third time" with scenarios {
  with_server(() => {
    gather(["ann", "bob"])
    start_game(["ann", "bob"])
    play_to_the_top(["ann", "bob"])
    _ = rejoin("ann")
    gather(["cy"])
    start_game(["bob", "ann", "cy"], starter: "cy")
    _ = send("bob", "leave")
    expect receive("ann").ends_with("\nIt's ann's turn.\n")
    play_to_the_top(["ann", "cy"])
    _ = send("bob", "join pagoda")
    start_game(["cy", "bob", "ann"], starter: "bob")
  })
}

test "a first pole that races with the other builder's leaving counts just if it's accepted"
    with scenarios {
  with_server(() => {
    gather(["ann", "bob"])
    start_game(["ann", "bob"])
    play_to_the_top(["ann", "bob"])
    start_game(["bob", "ann"], starter: "ann")
    replies = race([("ann", "leave"), ("bob", "a0 a1")])
    _ = send("ann", "join pagoda")
    is_opened = replies[1].contains("bob lashed a0 a1.")
    start_game(if is_opened { ["ann", "bob"] } else { ["bob", "ann"] }, starter: "ann")
  })
}
