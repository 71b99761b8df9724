// The example in README.md runs as it's shown there.
import server/scenarios { wait }
import ../main { receive, send, with_server }

const readme: Str = embed "../../README.md"

// Returns the indented block that begins with the server's welcome, without its indent.
fn example() -> List<Str> {
  lines = readme.lines()
  first = lines.find_where(line => line.starts_with("    Welcome")) else panic("no example")
  size = lines[first..].find_where(line => not line.is_empty() and not line.starts_with("    "))
    else panic("the example doesn't end")
  lines[first..first + size - 1].map(line => line.trim_prefix("    "))
}

test "the README's example runs as shown, from connecting to a first capture" with scenarios {
  with_server(() => {
    var screen = receive("ann")
    for line in example() {
      if line.strip_prefix("> ") is some(typed) { screen.add("{line}\n{send("ann", typed)}") }
    }

    wait(2s)
    screen.add(receive("ann"))
    expect screen.lines() == example() and screen.contains(" captured ")
  })
}
