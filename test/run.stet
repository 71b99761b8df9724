// Tries the built server on real sockets: many whole games at once, with and without masters, a
// player who never reads, and the longest lines.
import net
import random
import tasks
import ../src/grid
import ./harness { Client, gather, with_server }

const site_count = 100
const master_count = 50

// A narrow tower, in which every second pole captures a joint.
const tower = "a0 a1,b0 a1,b0 b1,a1 b1,a1 a2,b1 a2,b1 b2,a2 b2,a2 a3,b2 a3,b2 b3,a3 b3,"
  + "a3 a4,b3 a4,b3 b4,a4 b4,a4 a5,b4 a5,b4 b5,a5 b5,a5 a6,b5 a6"

fn play_a_game(port: net.Port, site: Int) {
  names = List.filled_by(4, seat => "s{site}b{seat}")
  var clients = gather(port, site, names)
  clients[0].send("start")
  for turn, pole in tower.split(',').list() {
    clients[turn % 4].wait_for("It's {names[turn % 4]}'s turn.")
    clients[turn % 4].send(pole)
  }

  for edit client in clients {
    client.wait_for("Game over. {names[1]} wins with 21 points.")
  }
}

// Reads to the end of the next picture, and returns whether the game goes on.
fn read_position(edit client: Client) -> Bool {
  client.wait_for("a     b     c     d     e")
  client.wait_for("\n")
  not client.read_until("\n").starts_with("Game over.")
}

// Lashes the first of these poles that's accepted, and returns when it was sent.
fn lash_any(edit client: Client, poles: [Text]) -> MonotonicTime {
  for pole in poles {
    sent = Clock.monotonic()
    client.send(pole)
    reply = client.read_until("\n")
    if Clock.monotonic() - sent > 1s { panic("a command took {Clock.monotonic() - sent}") }
    if reply.contains(" lashed ") { return sent }
  }

  panic("no pole was accepted")
}

// Three people play a master. They build high before they build wide, which leaves it the most
// poles to think about.
fn play_a_master(port: net.Port, site: Int) {
  var rng = random.new(site), others = grid.all_poles.map(pole => pole.name())
  rng.shuffle(edit others)
  poles = tower.split(',').map(pole => Text(pole)).filter(pole => not pole.contains("6")) + others
  var clients = gather(port, site, List.filled_by(3, seat => "s{site}b{seat}"))
  clients[0].send("hire master\nstart")
  var turn = 0, began = Clock.monotonic()
  loop {
    for edit client in clients {
      if not read_position(edit client) { return }
    }

    if turn % 4 < 3 {
      began = lash_any(edit clients[turn % 4], poles)
    } else {
      clients[0].wait_for("master-1 lashed")
      took = Clock.monotonic() - began
      if took < 1s or took > 2s { panic("a master moved after {took}") }
    }

    turn += 1
  }
}

// A line may have 4,096 bytes, even if it's a remark that's mostly spaces.
fn send_the_longest_lines(port: net.Port, site: Int) {
  var clients = gather(port, site, ["wordy", "hearer"])
  remark = "x".repeat(200)
  clients[0].send("say".pad_end(4096))
  clients[0].wait_for("Say what")
  clients[0].send("say".pad_end(4096 - remark.size) + remark)
  clients[1].wait_for("wordy says: {remark}\n")
  clients[0].send("help".pad_start(4096))
  clients[0].send("help".pad_start(4097))
  clients[0].wait_for("That line is too long.")
}

fn try_everything(port: net.Port) {
  // This player asks for megabytes and reads none, which mustn't hold up the games.
  deaf = Client(port, "deaf")
  deaf.send("rules\n".repeat(10_000))
  _ = tasks.map_index(site_count, site => play_a_game(port, site))
  _ = tasks.map_index(master_count, site => play_a_master(port, site_count + site))
  send_the_longest_lines(port, site_count + master_count)
}

fn main() { with_server(try_everything) }
