// What the scripts share: the built server, and a client of it. They're run with the program's path
// in PROGRAM and a free port in PORT.
import exec
import net
import settings
import tasks

pub fn with_server<E>(script: fn(net.Port) fails E) {
  program = Env.get("PROGRAM") else panic("PROGRAM isn't set")
  port = settings.port("PORT") else panic("PORT isn't set")
  command = exec.any_program(program, ["--listen", "127.0.0.1:{port}"])
  :started(server) = exec.start(command, exec.Start { output: :pipe, error: :inherit })
    else panic("the server didn't start")
  if Exec.stream(server, :output)?.next() is none { panic("the server didn't start") }

  script(port)
  if exec.stop(server, :term, 10s) is not :exited(0) { panic("the server didn't stop cleanly") }
}

// A client that has a `speed` reads only that many bytes a second.
pub unique type Client { connection: net.Conn, unread: Text = "", pub speed: Int? = none }

pub fn Client.new(port: net.Port, name: Str) -> Client {
  var client = Client { connection: net.connect("127.0.0.1", port) }
  client.send(name)
  client.wait_for("Hello, {name}.")
  client
}

pub fn Client.send(self, line: Str) { @connection.add("{line}\n".bytes) }

pub fn Client.wait_for(edit self, expected: Str) { _ = @read_until(expected) }

// Reads up to the end of `expected`, and returns what came before it.
pub fn Client.read_until(edit self, expected: Str) -> Text {
  loop {
    if @unread.cut_text(expected) is (before, some(rest)) {
      text = Text(before)
      @unread = Text(rest)
      return text
    }

    @unread.add((@read_some() else panic("closed before `{expected}`")).utf8_lossy())
  }
}

fn Client.read_some(self) -> List<u8>? {
  speed = @speed else return @connection.next()
  var bytes = List<u8>()
  :ok(size) = Net.read(@connection, edit bytes, speed / 10) else return none
  _ = tasks.sleep(1s * size / speed)
  bytes
}

pub fn gather(port: net.Port, site: Int, names: [Text]) -> List<Client> {
  var clients = List<Client>()
  for name in names {
    var client = Client(port, name)
    client.send("join s{site}")
    client.wait_for("{name} joined.")
    clients.push(client)
  }

  clients
}
