// When a computer builder moves, and which pole it lashes.
import random
import server/scenarios { close, wait }
import ../helpers { pole_of }
import ../main {
  Exit, await_move, catch_up, expect_news, gather, hire, last_heard, play_an_exit, receive, rejoin,
  see_out, send, sign_in, start_game, with_server,
}
import ../referee { Referee, ends_of }

// Has ann lash a0 a1, and returns when she sent it.
fn ann_opens() -> MonotonicTime {
  began = Clock.monotonic()
  expect send("ann", "a0 a1").starts_with("ann lashed a0 a1.")
  began
}

test "a computer builder moves one to two seconds into its turn, whatever is typed" with scenarios {
  with_server(() => {
    kind = each("master", "apprentice")
    gather(["ann"])
    hire("ann", [kind])
    start_game(["ann", "{kind}-1"])
    wait(each(0s, 30ms, 70ms, 10s))
    began = ann_opens()
    expect send("ann", "b0 a1") == "Wait, it's {kind}-1's turn.\n"
    expect send("ann", "dismiss") == "Give {kind}-1 another 300 seconds.\n"
    heard = await_move("ann", "{kind}-1", began, each("", "board\n", "start\nb0 a1\ndismiss\n"))
    move = heard.cut_text("{kind}-1 lashed b0 a1 and captured a1 for 1 point!\n").1 else ""
    expect move.contains("[B] {kind}-1 1\n") and move.contains("\nIt's ann's turn.\n")
  })
}

test "a computer builder that's handed the turn moves one to two seconds later" with scenarios {
  with_server(() => {
    gather(["ann", "bob"])
    _ = send("ann", "hire apprentice")
    start_game(["ann", "bob", "apprentice-1"])
    _ = ann_opens()
    wait(5m)
    began = Clock.monotonic()
    _ = see_out("bob", each(Exit.all), witness: "ann")
    heard = await_move("ann", "apprentice-1", began)
    expect heard.contains("apprentice-1 lashed b0 a1 and captured a1 for 1 point!\n")
    expect heard.ends_with("\nIt's ann's turn.\n")
  })
}

test "a computer builder's wait goes on when others leave, even its hirer" with scenarios {
  with_server(() => {
    gather(["ann"])
    hire("ann", ["master"])
    gather(["bob", "cy"])
    start_game(["ann", "master-1", "bob", "cy"])
    began = ann_opens()
    wait(500ms)
    close("cy")
    wait(400ms)
    close("ann")
    expect await_move("bob", "master-1", began).ends_with("\nIt's bob's turn.\n")
  })
}

test "a game that was given up leaves no move behind for the next" with scenarios {
  with_server(() => {
    gather(["ann"])
    hire("ann", ["master", "master"])
    start_game(["ann", "master-1", "master-2"])
    _ = ann_opens()
    expect rejoin("ann").starts_with("ann joined. Builders here: ann. ")
    _ = send("ann", "hire master")
    start_game(["ann", "master-1"])
    wait(10m)
    expect receive("ann") == ""
    expect send("ann", "board").contains("Freedom left: 60")
  })
}

test "a game that was given up doesn't hurry the next game's computer builder" with scenarios {
  with_server(() => {
    gather(["ann"])
    hire("ann", ["master"])
    _ = send("ann", "start\na0 a1")
    wait(800ms)
    began = Clock.monotonic()
    _ = send("ann", "leave\njoin pagoda\nhire master\nstart\na0 a1")
    expect await_move("ann", "master-1", began).count("lashed") == 1
  })
}

test "computer builders move in turn, and then wait for a person however long" with scenarios {
  with_server(() => {
    gather(["ann"])
    hire("ann", ["master", "master"])
    start_game(["ann", "master-1", "master-2"])
    expect await_move("ann", "master-1", ann_opens()).starts_with("master-1 lashed b0 a1 ")
    expect await_move("ann", "master-2", last_heard()).ends_with("It's ann's turn.\n")
    wait(10m)
    expect receive("ann") == ""
    expect send("ann", "board").ends_with("\nIt's ann's turn.\n")

    close("ann")
    sign_in(["bob"])
    expect send("bob", "sites").starts_with("No site is waiting for builders.")
    expect send("bob", "join pagoda").starts_with("bob joined. Builders here: bob. ")
  })
}

// Plays the turn that began at `began`. A person lashes any pole that fits, and a computer builder
// has to choose one of the referee's best.
fn play_a_move(edit model: Referee, edit rng: random.Rng, edit began: MonotonicTime) {
  mover = model.waiting[0]
  (kind, number) = mover.cut('-')
  if number is none {
    pole = rng.choice(model.choices()) else panic("the game is stuck")
    headline = model.lash(pole)
    began = Clock.monotonic()
    return expect_news(model, headline, mover, send(mover, ends_of(pole)))
  }

  reader = model.people()[0]
  news = await_move(reader, mover, began)
  began = last_heard()
  pole = pole_of(news.trim_prefix("{mover} lashed ")[..5])
  expect model.best_poles(kind).has(pole)
  headline = model.lash(pole)
  expect_news(model, headline, reader, news)
}

fn play_out(order: [Str], edit rng: random.Rng) {
  start_game(order)
  var model = Referee(order.map(name => Text(name))), began = last_heard()
  while not model.is_over() { play_a_move(edit model, edit rng, edit began) }
}

test "a computer builder opens in its turn, and is the last opener by name once it's fired"
    with scenarios {
  with_server(() => {
    var rng = random.new(1)
    gather(["ann"])
    hire("ann", ["master"])
    play_out(["ann", "master-1"], edit rng)
    _ = send("ann", "fire master-1\nhire master")
    play_out(["master-1", "ann"], edit rng)
    _ = send("ann", "fire master-1\nhire master")
    play_out(["ann", "master-1"], edit rng)

    // It stays for the next game without being hired again.
    start_game(["master-1", "ann"])
  })
}

test "in a random game with computer builders, each moves on time and as the referee allows" (
  seed: u32,
) with scenarios {
  set_time_limit(120s)
  with_server(() => {
    var rng = random.new(seed), names: List<Text> = ["ann"]
    gather(["ann"])
    for person in ["bob", "cy", "di"][..rng.between(1, 3)] {
      if rng.below(3) == 0 {
        gather([person])
        names.push(person)
      } else {
        kind = if rng.below(2) == 0 { "master" } else { "apprentice" }
        _ = send("ann", "hire {kind}")
        names.push("{kind}-{names.count(name => name.starts_with(kind)) + 1}")
      }
    }

    var model = Referee(names)
    catch_up(model.people().map(name => name[..]))
    started = send("ann", "start")
    var began = last_heard()
    for name in model.people()[1..] { expect receive(name) == started }
    while not model.is_over() {
      leaver = rng.choice(model.people()) else panic("nobody is left")
      if model.people().size == 1 or rng.below(30) > 0 {
        play_a_move(edit model, edit rng, edit began)
        continue
      }

      if leaver == model.waiting[0] { began = Clock.monotonic() }
      play_an_exit(edit model, leaver, :disconnect)
    }
  })
}

test "a computer builder's games differ, as it may open with any of the 13 poles" with scenarios {
  with_server(() => {
    kind = each("master", "apprentice")
    sign_in(["ann"])
    var openings = Set<Text>()
    for _ in 0..300 {
      // When ann leaves, the computer builder is at the front.
      _ = send("ann", "join pagoda\nhire {kind}")
      _ = send("bob", "bob\njoin pagoda")
      _ = send("ann", "leave")
      _ = send("bob", "start")
      openings.add(await_move("bob", "{kind}-1", last_heard()).lines()[0])
      close("bob")
      if openings.size == 13 { break }
    }

    expect openings.size == 13
  })
}
