// The state that all connections share: who is here, and what each has yet to be sent. A change
// runs on a draft, so if it fails or panics, the state stays as it was.
import shared_state { SharedState, Table, Tx, Visitor }
import tasks
import ./command { Name }

// A player who falls further behind than this is disconnected.
const max_outbox_size = 64 << 10
const output_added = tasks.Notify.new()

pub shared port SharedHall = SharedState<Hall>

// What a player has yet to be sent. If `is_last` is set, the connection ends after that.
pub data Outbox { text: Text = "", is_last: Bool = false }

type Player { outbox: Outbox = Outbox {} }

pub type Hall { players: Table<Name, Player> = Table() }

fn Hall.visit_tables(edit self, edit visitor: Visitor) { @players.visit(edit visitor) }

pub fn new() -> SharedState<Hall> { shared_state.new(Hall {}, Hall.visit_tables) }

// Returns false if the name is taken.
pub fn Hall.arrive(edit self, edit tx: Tx, name: Name) -> Bool {
  if @players.has(name) { return false }
  @players.put(name, Player {})
  @tell(edit tx, name, "Hello, {name}.")
  true
}

pub fn Hall.depart(edit self, name: Name) { @players.remove(name) }

// Adds a message of one or more lines to a player's outbox.
pub fn Hall.tell(edit self, edit tx: Tx, name: Name, message: Str) {
  edit outbox = @players.at_to_edit(name).outbox
  if outbox.is_last { return }
  outbox.is_last = outbox.text.size + message.size > max_outbox_size
  outbox.text.add(
    if outbox.is_last { "You fell too far behind. Goodbye.\n" } else { "{message}\n" }
  )
  tx.wake_all(output_added_for(name))
}

pub fn output_added_for(name: Name) -> tasks.Notify { output_added.derive_from_text(name) }

pub fn Hall.has_output(self, name: Name) -> Bool { not @players.at(name).outbox.text.is_empty() }

pub fn Hall.take_outbox(edit self, name: Name) -> Outbox {
  replace(edit @players.at_to_edit(name).outbox, Outbox {})
}
