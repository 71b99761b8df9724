// Tries the built server on real sockets: many whole games at once, a player who never reads, and
// the longest line. It's run with the program's path in PROGRAM and a free port in PORT.
import exec
import net
import settings
import tasks

const site_count = 100

// A narrow tower, in which every second pole captures a joint.
const tower = "a0 a1,b0 a1,b0 b1,a1 b1,a1 a2,b1 a2,b1 b2,a2 b2,a2 a3,b2 a3,b2 b3,a3 b3,"
  + "a3 a4,b3 a4,b3 b4,a4 b4,a4 a5,b4 a5,b4 b5,a5 b5,a5 a6,b5 a6"

unique type Client { connection: net.Conn, unread: Text = "" }

fn Client.new(port: net.Port, name: Str) -> Client {
  var client = Client { connection: net.connect("127.0.0.1", port) }
  client.send(name)
  client.wait_for("Hello, {name}.")
  client
}

fn Client.send(self, line: Str) { @connection.add("{line}\n".bytes) }

// Reads up to the end of `expected`.
fn Client.wait_for(edit self, expected: Str) {
  loop {
    if @unread.cut_text(expected).1 is some(rest) {
      @unread = Text(rest)
      return
    }

    @unread.add((@connection.next() else panic("closed before `{expected}`")).utf8_lossy())
  }
}

fn play_a_game(port: net.Port, site: Int) {
  names = List.filled_by(4, seat => "s{site}b{seat}")
  var clients = List<Client>()
  for name in names {
    var client = Client(port, name)
    client.send("join s{site}")
    client.wait_for("{name} joined.")
    clients.push(client)
  }

  clients[0].send("start")
  for turn, pole in tower.split(',').list() {
    clients[turn % 4].wait_for("It's {names[turn % 4]}'s turn.")
    clients[turn % 4].send(pole)
  }

  for edit client in clients {
    client.wait_for("Game over. {names[1]} wins with 21 points.")
  }
}

fn main() {
  program = Env.get("PROGRAM") else panic("PROGRAM isn't set")
  port = settings.port("PORT") else panic("PORT isn't set")
  command = exec.any_program(program, ["--listen", "127.0.0.1:{port}"])
  :started(server) = exec.start(command, exec.Start { output: :pipe, error: :inherit })
    else panic("the server didn't start")
  if Exec.stream(server, :output)?.next() is none { panic("the server didn't start") }

  // This player asks for megabytes and reads none, which mustn't hold up the games.
  deaf = Client(port, "deaf")
  deaf.send("rules\n".repeat(10_000))
  _ = tasks.map_index(site_count, site => play_a_game(port, site))

  var wordy = Client(port, "wordy")
  wordy.send("help".pad_start(256))
  wordy.send("help".pad_start(257))
  wordy.wait_for("That line is too long.")

  if exec.stop(server, :term, 10s) is not :exited(0) { panic("the server didn't stop cleanly") }
}
