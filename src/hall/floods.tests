// The exact edge of each limit in flood_limits.stet, and then the promise that they keep together.
import ../helpers { pole_of }
import ../refusals { backlogged, too_fast, too_many_newcomers }

test "nobody joins a site or is hired while a builder there is more than 32 KB behind" {
  var bench = Bench(["ann", "bob", "cy"])
  bench.gather(["ann"])
  _ = bench.drain("ann")
  bench.pile_up("ann", 32 << 10)
  bench.gather(["bob"])
  expect bench.try_to("cy", :join("pagoda")) == backlogged
  expect bench.try_to("bob", :hire(:master)) == backlogged

  _ = bench.drain("ann")
  bench.gather(["cy"])
  expect bench.names_at("pagoda") == ["ann", "bob", "cy"]
}

test "a remark is refused if it would leave someone more than 32 KB behind" {
  var bench = Bench(["ann", "bob", "cy"])
  bench.gather(["ann", "bob"])
  _ = bench.drain("ann")
  _ = bench.drain("bob")
  bench.pile_up("ann", (32 << 10) - "bob says: hi\n".size)
  expect bench.try_to("bob", :say("hi!")) == backlogged

  // One that just fits doesn't keep a newcomer out.
  bench.obey("bob", :say("hi"))
  expect bench.drain("bob") == "bob says: hi\n"
  bench.gather(["cy"])

  expect bench.drain("ann").count("says") == 1
  bench.obey("bob", :say("hi!"))
  expect bench.drain("ann") == "bob says: hi!\n"
}

test "a remark is refused if five of that person's were accepted in the last ten seconds" {
  var bench = Bench(["ann", "bob"])
  bench.gather(["ann", "bob"])
  _ = bench.drain("bob")
  zero = bench.now
  for time in [0s, 1s, 2s, 3s, 4s] {
    bench.now = zero + time
    bench.obey("ann", :say("hi"))
  }

  tries: List<(Duration, Name, Text?)> = [
    (5s, "ann", too_fast),
    (5s, "bob", none),
    (9.9s, "ann", too_fast),
    (10s, "ann", none),
    (10.5s, "ann", too_fast),
    (11s, "ann", none),
  ]
  for (time, speaker, refusal) in tries {
    bench.now = zero + time
    expect bench.try_to(speaker, :say("hi")) == refusal
  }

  expect bench.drain("bob")
    == "ann says: hi\n".repeat(5) + "bob says: hi\n" + "ann says: hi\n".repeat(2)
}

test "a remark counts for just ten seconds, and someone's backlog is the first reason given" {
  var bench = Bench(["ann"])
  bench.gather(["ann"])
  for _ in 0..5 { bench.obey("ann", :say("hi")) }
  bench.pile_up("ann", 32 << 10)
  expect bench.try_to("ann", :say("hi")) == backlogged

  _ = bench.drain("ann")
  bench.now += 10s - 1us
  expect bench.try_to("ann", :say("hi")) == too_fast
  bench.now += 1us
  for _ in 0..5 { bench.obey("ann", :say("hi")) }
}

test "a join or a hiring is refused if the site has accepted ten in the last minute" {
  var bench = Bench(["bob", "eve", "cy"])
  zero = bench.now
  bench.gather(["bob"])
  bench.now = zero + 5s
  for _ in 0..9 {
    bench.gather(["eve"])
    bench.obey("eve", :leave)
  }

  for time in [5s, 59.9s, 1m - 1us] {
    bench.now = zero + time
    expect bench.try_to("cy", :join("pagoda")) == too_many_newcomers
  }

  bench.now = zero + 1m
  bench.gather(["cy"])
  bench.now = zero + 61s
  expect bench.try_to("bob", :hire(:master)) == too_many_newcomers
  bench.now = zero + 65s
  bench.obey("bob", :hire(:master))
  expect bench.names_at("pagoda") == ["bob", "cy", "master-1"]
}

test "too many newcomers is the last reason given, and stops nobody who is there from playing" {
  var bench = Bench(["ann", "bob"])
  bench.gather(["ann"])
  for _ in 0..6 {
    bench.obey("ann", :hire(:master))
    bench.obey("ann", :fire("master-1"))
  }

  for _ in 0..3 { bench.obey("ann", :hire(:master)) }
  join = Command.join("pagoda")
  expect bench.try_to("ann", join) == "You're already at pagoda.\n"
  expect bench.try_to("bob", join) == "That site is full.\n"
  bench.obey("ann", :fire("master-1"))
  bench.pile_up("ann", 32 << 10)
  expect bench.try_to("bob", join) == backlogged

  _ = bench.drain("ann")
  expect bench.try_to("bob", join) == too_many_newcomers
  for _ in 0..5 { bench.obey("ann", :say("hi")) }
  for order in [Command.start, Command.lash(pole_of("a0 a1")), Command.leave] {
    bench.obey("ann", order)
  }
}

type Routine = List<(Who, Step)> where it.size <= 24

// ann's connection carries nothing, while the others repeat a routine for as long as it makes news.
// They pause between rounds, so it's her backlog that stops them, and not a limit on their pace.
test "nothing that the others do can overflow a builder's outbox" (
  routine: Routine,
  has_started: Bool,
  hired: Kind?,
) {
  var bench = three_at_pagoda()
  if hired is some(kind) { bench.obey("bob", :hire(kind)) }
  if has_started { bench.obey("ann", :start) }

  loop {
    waiting = bench.outbox_of("ann").text.size
    for (who, step) in routine.filter(((who, _)) => who != :ann) {
      bench.take_step(Name(who.name), step)
      for other in everyone[1..] { _ = bench.drain(other) }
    }

    outbox = bench.outbox_of("ann")
    expect not outbox.is_last
    if outbox.text.size == waiting { break }
    bench.now += 1m
  }
}

// ann's connection, from which she reads 1,000 bytes a second. The network holds `unread` bytes for
// her. If it has deep buffers it takes all her news at once, and otherwise only when it's empty.
type SlowLink { has_deep_buffers: Bool, now: MonotonicTime, unread: Int = 0 }

// Lets ann read until the bench's time, and checks that she's connected and no more than a minute
// behind. Everyone else keeps up.
fn SlowLink.carry(edit self, edit bench: Bench) {
  @unread = max(@unread - (bench.now - @now).ms(), 0)
  @now = bench.now
  for name in bench.hall.players.keys().filter(name => name != "ann") { _ = bench.drain(name) }

  outbox = bench.outbox_of("ann")
  expect not outbox.is_last and @unread + outbox.text.size <= 60 * 1000
  if @has_deep_buffers or @unread == 0 { @unread += bench.drain("ann").size }
}

// For three minutes, the others repeat a routine as fast as it makes news.
test "the others can't leave a slow reader a minute behind, or keep her from being heard" (
  routine: Routine,
  has_started: Bool,
  has_deep_buffers: Bool,
) {
  var bench = three_at_pagoda()
  var link = SlowLink { has_deep_buffers, now: bench.now }
  if has_started { bench.obey("ann", :start) }

  steps = routine.filter(((who, _)) => who != :ann)
  end = bench.now + 3m
  while bench.now < end {
    var has_news = false
    for (who, step) in steps {
      waiting = bench.outbox_of("ann").text.size
      bench.take_step(Name(who.name), step)
      if bench.outbox_of("ann").text.size > waiting { has_news = true }
      link.carry(edit bench)
    }

    if has_news { continue }
    if bench.hall.players.at("ann").site is not none { bench.obey("ann", :say("hello")) }
    bench.now += 5s
    link.carry(edit bench)
  }
}

// Random routines are far from the worst. Here two of the others stay and talk. The last place goes
// to one fresh connection after another, each of which brings five more remarks.
test "the longest names and remarks, on ever more connections, can't leave a slow reader behind" {
  names = ["b", "c", "d"].map(letter => Name(letter.repeat(16)))
  var bench = Bench([Name("ann")] + names)
  var link = SlowLink { has_deep_buffers: each(false, true), now: bench.now }
  bench.gather(["ann"])

  // If nobody stays, each newcomer can also start a game and give it up.
  stayers = names[1..each(1, 3)]
  talk = [Step.join(:pagoda)] + List.filled(5, Step.say(199))
  for _ in 0..60 {
    for name in stayers {
      for step in talk { bench.take_step(name, step) }
    }

    for _ in 0..20 {
      for step in talk { bench.take_step(names[0], step) }
      if stayers.is_empty() { bench.take_step(names[0], :start) }
      bench.take_step(names[0], :reconnect)
      link.carry(edit bench)
    }

    bench.now += 10s
  }
}
