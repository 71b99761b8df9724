// Gathering at a site, and the list of sites.
import server/scenarios { close }
import ../main { race, receive, send, sign_in, with_server }
import ../refusals { nowhere }

test "players gather at a site, which closes when the last one goes" with scenarios {
  with_server(() => {
    sign_in(["ann", "bob", "cy"])
    expect send("ann", "leave") == nowhere
    expect send("ann", "join pagoda")
      == "ann joined. Builders here: ann. Wait for another, or type: hire apprentice\n"
    expect send("ann", "join tower") == "You're already at pagoda.\n"
    joined = send("bob", "join pagoda")
    expect joined.starts_with("bob joined. Builders here: ann, bob.")
    expect receive("ann") == joined
    expect send("cy", "sites") == "pagoda: ann, bob\n"

    close("ann")
    expect receive("bob") == "ann left.\n"
    expect send("bob", "leave") == "You left pagoda.\n"
    expect send("cy", "sites") == "No site is waiting for builders. Open one, as in: join pagoda\n"
  })
}

test "of five who join a site at once, four get in" with scenarios {
  with_server(() => {
    names: List<Str> = ["ann", "bob", "cy", "di", "ed"]
    sign_in(names)
    replies = race(names.map(name => (name, "join pagoda")))
    expect replies.count(reply => reply == "That site is full.\n") == 1
  })
}

test "sites are listed in lower case, and in order character by character" with scenarios {
  with_server(() => {
    sign_in(["ann", "bob", "cy", "dee"])
    _ = send("ann", "join s2")
    _ = send("bob", "join S10")
    _ = send("cy", "join 9z")
    _ = send("dee", "join s1")
    expect send("ann", "sites") == "9z: cy\ns1: dee\ns10: bob\ns2: ann\n"
  })
}

// The lines that list those of the sites s01 to s22, each with just its opener.
fn listed(first: Int, last: Int) -> Text {
  var lines = ""
  for number in first..=last { lines.add("s{number.zero_pad(2)}: p{number.zero_pad(2)}\n") }
  lines
}

test "the list of sites follows every change at once" with scenarios {
  with_server(() => {
    for number in reverse 1..23 {
      name = "p{number.zero_pad(2)}"
      _ = send(name, "{name}\njoin s{number.zero_pad(2)}")
    }

    sign_in(["dee"])
    expect send("dee", "sites") == "{listed(1, 20)}and 2 more\n"
    _ = send("p01", "hire master")
    expect send("dee", "sites") == "s01: p01, master-1\n{listed(2, 20)}and 2 more\n"
    _ = send("p01", "start")
    expect send("dee", "sites") == "{listed(2, 21)}and 1 more\n"
    close("p02")
    expect receive("dee") == ""
    expect send("dee", "sites") == listed(3, 22)
    _ = send("p03", "hire apprentice\n".repeat(3))
    expect send("dee", "sites") == listed(4, 22)
    _ = send("p03", "fire apprentice-3")
    expect send("dee", "sites") == "s03: p03, apprentice-1, apprentice-2\n{listed(4, 22)}"
  })
}
