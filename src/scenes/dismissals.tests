// Sending away a builder who has spent five minutes on a turn.
import server/scenarios { wait }
import ../main {
  Exit, catch_up, gather, race, receive, see_out, send, sign_in, start_game, wait_until,
  with_server,
}

test "a builder who stalls for five minutes can be dismissed, and no sooner" with scenarios {
  with_server(() => {
    gather(["ann", "bob", "cy", "di"])
    start_game(["ann", "bob", "cy", "di"])
    wait(20m)
    expect send("ann", "dismiss") == "It's your own turn.\n"
    _ = send("ann", "a0 a1")
    wait(4m)
    expect send("cy", "dismiss").contains("Give bob another ")

    // Neither the staller's other commands nor someone else's leaving restarts the clock.
    _ = send("bob", "board\na0 a1")
    _ = send("di", "leave")
    wait(1m)
    catch_up(["cy"])
    news = send("cy", "dismiss")
    expect news.starts_with("cy dismissed bob for taking too long.\nbob left.\n")
    expect news.ends_with("It's cy's turn.\n")
    expect receive("bob").ends_with("cy dismissed bob for taking too long.\n")
    expect send("bob", "b0 a1").starts_with("You aren't at a site.")
  })
}

test "the time that a staller has left is rounded up to whole seconds" with scenarios {
  with_server(() => {
    gather(["ann", "bob"])
    began = Clock.monotonic()
    _ = send("ann", "start")
    catch_up(["bob"])
    wait_until(began + 298.5s)
    expect send("bob", "dismiss") == "Give ann another 2 seconds.\n"
    wait_until(began + 299.5s)
    expect send("bob", "dismiss") == "Give ann another 1 second.\n"
    wait_until(began + 300.5s)
    expect send("bob", "dismiss").starts_with("bob dismissed ann for taking too long.\nann left.\n")
    catch_up(["ann"])
    expect send("ann", "join pagoda")
      == "ann joined. Builders here: bob, ann. Type start to play.\n"
  })
}

test "there's nobody to dismiss before a game or after it, and a newcomer sees how it ended"
    with scenarios {
  with_server(() => {
    gather(["ann", "bob"])
    sign_in(["cy"])
    expect send("ann", "dismiss") == "There's no game yet. Type start to play.\n"
    _ = send("ann", "start")
    _ = send("bob", "leave")
    _ = send("cy", "join pagoda")
    catch_up(["ann"])
    for name in ["ann", "cy"] {
      expect send(name, "dismiss") == "The game is over. Type start to play again.\n"
    }

    board = send("cy", "board")
    expect board == send("ann", "board")
    expect board.contains("[B] bob 0 (left)\n") and not board.contains("cy")
    expect board.ends_with(
      "\nGame over. ann wins, as the last builder here. Type start to play again.\n"
    )
  })
}

test "a builder who is handed the turn gets five minutes of their own" with scenarios {
  with_server(() => {
    gather(["ann", "bob", "cy", "di"])
    start_game(["ann", "bob", "cy", "di"])
    wait(10m)
    _ = see_out("ann", each(Exit.all), witness: "di")
    catch_up(["cy"])
    wait(4m + 50s)
    expect send("cy", "dismiss").starts_with("Give bob another ")
    wait(10s)
    expect send("cy", "dismiss").starts_with("cy dismissed bob")
  })
}

test "two builders who dismiss at once send away only the staller" with scenarios {
  with_server(() => {
    gather(["ann", "bob", "cy", "di"])
    start_game(["ann", "bob", "cy", "di"])
    wait(5m)
    _ = race([("cy", "dismiss"), ("di", "dismiss")])
    news = receive("bob")
    expect news.count("dismissed") == 1 and news.ends_with("It's bob's turn.\n")
  })
}
