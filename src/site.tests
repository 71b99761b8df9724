import ./helpers { pole_of, poles_of, tower }

fn now() -> MonotonicTime { Clock.monotonic() }

// Starts a game, and returns the site with the news of the last of these poles.
fn play(names: [Name], poles: Str) -> (Site, Text) {
  var site = Site(now()), latest = ""
  {
    for name in names { _ = site.join(name, now()) }
    _ = site.start(now())
    for at, pole in poles_of(poles) {
      latest = site.lash(:person(names[at % names.size]), pole, now())
    }
  } catch refusal {
    panic("refused: {refusal.why}")
  }

  (site, latest)
}

test "fixing the top level ends the game, and the next builder starts the next" {
  (played, latest) = play(["ann", "bob"], tower)
  expect latest.starts_with("bob lashed b5 a6 and captured a6 for 6 points!\n")
  expect latest.ends_with("\nGame over. bob wins with 36 points. Type start to play again.")

  var site = played
  _ = site.join("cy", now())
  expect site.lash(:person(each("ann", "cy")), pole_of("e0 e1"), now()) fails Refused {
    why: "The game is over. Type start to play again.",
  }

  started = site.start(now())
  expect started.contains("[C] ann 0") and started.ends_with("It's bob's turn.")
}

test "builders with the best score share the win" {
  // The tower alone gives ann 14 points and bob 12, so bob takes e1 and d1 before it ends.
  ending = "e0 e1, d0 d1, d0 e1, a5 a6, c0 c1, d1 e1, e1 e2"
  (_, latest) = play(["ann", "bob", "cy"], tower.replace("a5 a6", ending))
  expect latest.contains("Game over. ann and bob tie with 14 points.")
}

test "a pole that removes no freedom is announced as one" {
  (_, latest) = play(["ann", "bob"], "a0 a1, b0 a1, a1 a2, a2 b2, b2 b1, a2 b1, a1 b1, a1 b2")
  expect latest.starts_with("bob lashed a1 b2, which removed no freedom.\n")
}

test "the winner can leave after the game, and the result stands" {
  var site = play(["ann", "bob"], tower).0
  expect site.leave(:person("bob"), now()) == "bob left."
  expect site.position().contains("bob wins with 36 points.")
}

test "the next builder still opens if the opener leaves after the game and another joins" {
  var site = play(["ann", "bob", "cy"], tower).0
  _ = site.leave(:person("ann"), now())
  _ = site.join("ed", now())
  expect site.start(now()).ends_with("It's bob's turn.")
  expect site.roster() == "bob, cy, ed"
}
