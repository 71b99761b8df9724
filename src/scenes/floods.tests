// The limits on talk and on newcomers, as players meet them. They stop these floods long before
// anyone has a backlog, so hall/floods.tests tries that limit.
import server/scenarios { wait }
import ../main { catch_up, gather, race, receive, send, sign_in, start_game, with_server }
import ../refusals { nowhere, say_what, too_fast, too_many_newcomers, under_way }

const long_words: Text = "x".repeat(200)

// What a builder who reads 1,000 bytes a second gets through in five seconds.
const five_seconds_of_news = 5000

// Sends these lines that many times, and returns the replies. A scene's client reads nothing while
// it writes, so it stops for them after every 500.
fn flood(sender: Str, lines: Str, times: Int) -> Text {
  var replies = ""
  for sent in 0..times by 500 {
    replies.add(send(sender, lines.repeat(min(times - sent, 500))))
  }

  replies
}

test "a flood of talk stops at five remarks, so a slow reader soon sees his turn" with scenarios {
  with_server(() => {
    gather(["ann", "bob"])
    start_game(["ann", "bob"])
    var replies = flood("ann", "say {long_words}\n", 2500)
    replies.add(send("ann", "a0 a1"))
    heard = receive("bob")
    expect heard.size <= five_seconds_of_news and heard.ends_with("\nIt's bob's turn.\n")

    remarks = "ann says: {long_words}\n".repeat(5)
    expect heard.starts_with("{remarks}ann lashed a0 a1.\n")
    expect replies == remarks + too_fast.repeat(2495) + heard[remarks.size..]
    answer = send("bob", "say enough\nb0 a1")
    expect answer.starts_with("bob says: enough\nbob lashed b0 a1 and captured a1 ")
    expect receive("ann") == answer
  })
}

test "a stranger who keeps talking to a slow reader can't keep the site quiet" with scenarios {
  with_server(() => {
    gather(["ann", "dee", "eve"])

    // dee reads nothing at all, which is worse than reading slowly.
    for _ in 0..20 {
      for _ in 0..10 { _ = send("eve", "say {long_words}\n".repeat(50)) }
      catch_up(["ann"])
      expect send("ann", "say hello") == "ann says: hello\n"
      wait(1800ms)
    }
  })
}

test "talk is counted for as long as the connection lasts, and other refusals come first"
    with scenarios {
  with_server(() => {
    gather(["ann"])
    expect send("ann", "say x{long_words}") == "Keep it to 200 characters.\n"
    for _ in 0..5 { expect send("ann", "say hi") == "ann says: hi\n" }
    expect send("ann", "say") == say_what
    expect send("ann", "leave\nsay hi") == "You left pagoda.\n{nowhere}"
    _ = send("ann", "join tower")
    expect send("ann", "say hi") == too_fast

    if each(false, true) {
      wait(10s)
      expect send("ann", "say hi") == "ann says: hi\n"
    } else {
      _ = send("ann", "quit")
      expect send("again", "ann\njoin tower\nsay hi").ends_with("ann says: hi\n")
    }
  })
}

test "a flood of joining and leaving stops at ten newcomers, whoever tries next" with scenarios {
  with_server(() => {
    gather(["bob"])
    sign_in(["eve"])
    replies = flood("eve", "join pagoda\nleave\n", 4000)
    joined = "eve joined. Builders here: bob, eve. Type start to play.\n"
    expect receive("bob") == "{joined}eve left.\n".repeat(9)
    expect replies
      == "{joined}You left pagoda.\n".repeat(9) + "{too_many_newcomers}{nowhere}".repeat(3991)

    sign_in(["cy"])
    expect send("bob", "hire master") == too_many_newcomers
    expect send("cy", "join pagoda") == too_many_newcomers
    expect send("cy", "sites") == "pagoda: bob\n"
    expect send("eve", "join tower").starts_with("eve joined.")
    expect receive("bob") == ""

    wait(1m)
    expect send("cy", "join pagoda").starts_with("cy joined.")
  })
}

test "a flood of hiring and firing stops at ten newcomers, so a slow reader soon sees his turn"
    with scenarios {
  with_server(() => {
    gather(["bob", "eve"])
    sign_in(["cy"])
    _ = flood("eve", "hire master\nfire master-1\n", 4000)
    started = send("eve", "start")
    heard = receive("bob")
    expect heard.size <= five_seconds_of_news and heard.ends_with("\nIt's bob's turn.\n")
    hired = "eve hired master-1. Builders here: bob, eve, master-1. Type start to play.\n"
    expect heard == "{hired}eve fired master-1.\n".repeat(8) + started

    // The game is the first reason given, and a site that closes forgets its count.
    expect send("cy", "join pagoda") == under_way
    for name in ["bob", "eve"] { _ = send(name, "leave") }
    expect send("cy", "join pagoda").starts_with("cy joined.")
  })
}

test "a minute after a flood of newcomers, the flooder can join, and the site can hire and play"
    with scenarios {
  with_server(() => {
    gather(["ann", "bob"])
    if each(false, true) {
      start_game(["ann", "bob"])
      _ = flood("ann", "leave\njoin pagoda\n", 3000)
    } else {
      _ = flood("ann", "hire master\nfire master-1\n", 3000)
    }

    _ = send("ann", "leave")
    expect receive("bob").ends_with("\nann left.\n")
    wait(1m)
    expect send("bob", "hire master").contains("Builders here: bob, master-1.")
    expect send("ann", "join pagoda").contains("Builders here: bob, master-1, ann.")
    start_game(["bob", "master-1", "ann"])
  })
}

test "of those who race to be a site's tenth newcomer, one gets in" with scenarios {
  with_server(() => {
    gather(["ann"])
    sign_in(["bob", "cy"])
    _ = send("ann", "hire master\nfire master-1\n".repeat(8))
    replies = race([("ann", "hire master"), ("bob", "join pagoda"), ("cy", "join pagoda")])
    expect replies.count(reply => reply.contains(too_many_newcomers)) == 2
  })
}
