// Handles one connection. Replies and news both go through the player's outbox, so they stay in
// order, and a slow reader doesn't delay anyone else.
import net
import shared_state
import tasks
import server/listener
import ./command
import ./hall { SharedHall }
import ./naming { Name }

const max_line_size = 4096

pub const options: listener.Options = listener.Options {
  idle_timeout: 1h,  // A player may be waiting for friends, or for three others to think.
  shutdown_timeout: 4s,
  files_per_connection: 0,
  memory_per_connection: 160 << 10,  // a full outbox, and another that's being sent
  limits: tasks.Limits { cpu: :per_slice(10s), memory: 4 << 20 },
}

// However the connection ends, its Presence is dropped, and that frees the name and the seat.
unique type Presence { name: Name } cleanup depart(name)

fn depart(name: Name) {
  shared_state.change(SharedHall, (state, tx) => state.depart(edit tx, name, Clock.monotonic()))
}

pub fn handle_connection(edit connection: listener.Connection) {
  connection.send("Welcome to Lash It Rigid. What's your name?\n")
  presence = sign_in(edit connection)
  name = presence.name
  loop {
    outbox = shared_state.change(SharedHall, (state, _) => state.take_outbox(name))
    connection.send(outbox.text)
    if outbox.is_last { return }

    connection.mark_idle()
    line = connection.read_line_or(
      max_line_size,
      hall.output_added_for(name),
      () => shared_state.read(SharedHall, state => state.has_output(name)),
    ) else continue

    obey(name, line.utf8_lossy())
  }
}

fn obey(name: Name, line: Str) {
  {
    order = command.parse(line)
    shared_state.change(
      SharedHall,
      (state, tx) => state.obey(edit tx, name, order, Clock.monotonic()),
    )
  } catch refusal {
    shared_state.change(SharedHall, (state, tx) => state.tell(edit tx, name, refusal.why))
  }
}

fn sign_in(edit connection: listener.Connection) -> Presence {
  loop {
    connection.mark_idle()
    name = naming.parse_name(connection.read_line(max_line_size).utf8_lossy()) else {
      connection.send("{naming.name_rule} What's your name?\n")
      continue
    }

    if shared_state.change(SharedHall, (state, tx) => state.arrive(edit tx, name)) {
      return Presence { name }
    }

    connection.send("That name is taken. What's your name?\n")
  }
}

// The listener calls this whenever a connection ends, unless handle_connection returned normally.
pub fn send_goodbye(socket: net.Conn, reason: listener.EndReason) {
  why = match reason {
    :full => "The server is full."
    :draining => "The server is shutting down."
    :idle => "You've been silent for an hour."
    :too_long => "That line is too long."
    :stopped(_) | :closed | :aborted => return
  }

  _ = Net.write(socket, "{why} Goodbye.\n")
}
