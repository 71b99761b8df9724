// Playing a game: what a move tells whom, refused moves, and builders who go.
import random
import server/scenarios { close }
import ../grid
import ../main {
  Exit, catch_up, expect_news, gather, play_an_exit, race, receive, send, sign_in, start_game,
  with_server,
}
import ../referee { Referee, ends_of }
import ../refusals { under_way }

test "both builders see each move, and nobody else does" with scenarios {
  with_server(() => {
    gather(["cy", "di"], at: "tower")
    start_game(["cy", "di"])
    gather(["ann", "bob"])
    start_game(["ann", "bob"])
    expect send("ann", "a0 b1") == receive("bob")
    captured = send("bob", "lash b1 c0")
    expect captured == """
      bob lashed c0 b1 and captured b1 for 1 point!
       2   +     +     +     +     +     [A] ann 0
                                         [B] bob 1
                                         Freedom left: 58
       1   +    [B]    +     +     +
               #   #
             #       #
       0  =O=====O=====O=====O=====O=
           a     b     c     d     e
      It's ann's turn.

      """
    expect receive("ann") == captured
    expect receive("cy") == ""
    expect send("cy", "board").contains("Freedom left: 60")
  })
}

test "a refused command is explained to its sender alone, and changes nothing" with scenarios {
  with_server(() => {
    gather(["ann", "bob"])
    start_game(["ann", "bob"])
    _ = send("ann", "a0 a1")
    catch_up(["bob"])
    before = send("ann", "board")
    expect send("ann", "b0 a1") == "Wait, it's bob's turn.\n"
    expect send("bob", "a1 a0") == "There's a pole there already.\n"
    expect send("bob", "a1 a2") == "That's too high. Poles can reach level 1 for now.\n"
    expect send("bob", "d1 e1") == "One end has to be on the scaffold or the ground.\n"
    expect send("bob", "a0 b0") == "Both of those joints are fixed already.\n"
    expect send("bob", "start") == "The game has already started.\n"

    sign_in(["cy"])
    expect send("cy", "join pagoda") == under_way
    expect send("cy", "sites").starts_with("No site is waiting for builders.")
    _ = send("cy", "join tower")
    expect send("cy", "start") == "A game needs 2 to 4 builders.\n"
    expect send("cy", "a0 a1\nboard") == "There's no game yet. Type start to play.\n".repeat(2)
    expect send("ann", "board") == before
  })
}

test "of the builders who race for one joint, only the one whose turn it is gets it"
    with scenarios {
  with_server(() => {
    names: List<Str> = ["ann", "bob", "cy"]
    gather(names)
    start_game(names)
    _ = send("ann", "a0 b1")
    _ = race(names.map(name => (name, "b0 b1")))
    catch_up(["ann"])
    board = send("ann", "board")
    expect ["[A] ann 0", "[B] bob 1", "[C] cy 0", "cy's turn"].all(part => board.contains(part))
  })
}

test "a game goes on without a builder who disconnects, until one is left" with scenarios {
  with_server(() => {
    gather(["ann", "bob", "cy"])
    start_game(["ann", "bob", "cy"])
    close("ann")
    news = receive("bob")
    expect news.starts_with("ann left.") and news.ends_with("It's bob's turn.\n")

    // Taking the name doesn't take the seat.
    expect send("other", "ann\njoin pagoda").ends_with(under_way)

    _ = send("bob", "leave")
    expect receive("cy").ends_with("cy wins, as the last builder here. Type start to play again.\n")
    expect send("other", "join pagoda").starts_with("ann joined.")
  })
}

test "all that's announced in a random game is what a plain referee says" (seed: u32)
    with scenarios {
  with_server(() => {
    var rng = random.new(seed)
    names: List<Text> = ["ann", "bob", "cy", "di"]
    var model = Referee(names[..rng.between(2, 4)])
    order = model.names.map(name => name[..])
    gather(order)
    start_game(order)
    while not model.is_over() {
      anyone = rng.choice(model.waiting) else panic("nobody is left")
      if rng.below(60) == 0 {
        play_an_exit(edit model, anyone, rng.choice(Exit.all) else panic("no exits"))
        continue
      }

      // Anyone may try any pole, and a refusal is one line for its sender.
      tried = rng.choice(grid.all_poles) else panic("no poles")
      if anyone != model.waiting[0] or not model.fits(tried) {
        expect send(anyone, ends_of(tried)).lines().size == 1
      }

      mover = model.waiting[0]
      pole =
        rng.choice(grid.all_poles.filter(pole => model.fits(pole))) else panic("the game is stuck")
      headline = model.lash(pole)
      expect_news(model, headline, mover, send(mover, ends_of(pole)))
    }
  })
}
