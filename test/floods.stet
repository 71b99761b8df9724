// Floods the built server on real sockets, and checks that others can still play.
import net
import tasks
import ./harness { Client, gather, with_server }

const crowd_size = 3000
const long_words: Text = "x".repeat(200)

// bob reads 1,000 bytes a second. eve sends the whole flood at once, and then starts a game.
fn reach_a_slow_reader(port: net.Port, site: Int, flood: Str) {
  var clients = gather(port, site, ["bob{site}", "eve{site}"])
  clients[0].speed = 1000
  began = Clock.monotonic()
  clients[1].send("{flood}start")
  clients[0].wait_for("It's bob{site}'s turn.")
  took = Clock.monotonic() - began
  if took > 5s { panic("a slow reader saw his turn after {took}") }
}

// Refused remarks leave nothing behind. The talker sends 5 MB of them, which is more than a
// connection's memory may hold. The hearer gets just the few that were accepted, and both play on.
fn refuse_without_a_trace(port: net.Port, site: Int) {
  var clients = gather(port, site, ["talker", "hearer"]), accepted = 0
  line = "talker says: {long_words}\n"
  clients[0].send("start")
  for edit client in clients { client.wait_for("It's talker's turn.\n") }
  for _ in 0..50 {
    clients[0].send("say {long_words}\n".repeat(500) + "say")
    replies = clients[0].read_until("Say what")
    accepted += replies.count(line)
    if replies.count(line) + replies.count("too fast") != 500 { panic("a remark had no answer") }
  }

  clients[0].send("a0 a1")
  if clients[1].read_until("talker lashed a0 a1.\n") != line.repeat(accepted) {
    panic("the hearer didn't get just the remarks that were accepted")
  }

  clients[1].send("say enough\nb0 a1")
  clients[0].wait_for("hearer says: enough\nhearer lashed b0 a1")
}

// Each of these connections has opened a site of its own.
fn gather_a_crowd(port: net.Port, numbers: [Int]) -> List<Client> {
  tasks.map(numbers, max_tasks: 100, number => {
    var client = Client(port, "p{number}")
    client.send("join c{number}")
    client.wait_for("p{number} joined.")
    client
  })
}

// The crowd each ask for the list of sites ten times a second, while ann plays a master.
fn play_beside_a_crowd(port: net.Port, crowd: [Client]) {
  var ann = Client(port, "ann")
  ann.send("join pagoda\nhire master\nstart")
  ann.wait_for("It's ann's turn.")
  end = Clock.monotonic() + 5s
  _ = tasks.all(
    () => {
      _ = tasks.sleep(3s)
      sent = Clock.monotonic()
      ann.send("a0 a1")
      ann.wait_for("master-1 lashed b0 a1 and captured a1 for 1 point!")
      took = Clock.monotonic() - sent
      if took < 1s or took > 2s { panic("beside a crowd, a master moved after {took}") }
    },
    () => tasks.map(crowd, client => {
      while Clock.monotonic() < end and tasks.sleep(100ms) is :woke { client.send("sites") }
    }),
  )
}

// Each kind of line, between games and during one. The site is opened just before it and closed
// just after, so remembering the last answer won't do. Its name may come first or last in the list.
fn routines() -> List<Text> {
  lines = "sites,join b,hire master,fire master-1,start,a0 a1,board,dismiss,say hi,rules,help,?,"
  var all = List<Text>()
  for setup in ["join a", "join z\nhire master", "join a\nhire master\nstart"] {
    for line in lines.split(',') { all.push("{setup}\n{line}\nleave\n") }
  }

  all
}

// The best of several tries, since the machine may be busy.
fn time_routine(edit client: Client, routine: Str) -> Duration {
  var best = forever
  for _ in 0..7 {
    began = Clock.monotonic()
    client.send(routine.repeat(100) + "join")
    client.wait_for("Say which site")
    best = min(best, Clock.monotonic() - began)
  }

  best
}

// Returns the crowd. No command may get much slower as it grows from 30 sites to 3,000, since all
// the other players wait while one is carried out.
fn time_commands_as_a_crowd_grows(port: net.Port) -> List<Client> {
  numbers = List.filled_by(crowd_size, number => number)
  var timer = Client(port, "timer"), crowd = gather_a_crowd(port, numbers[..30])
  timed = routines().map(routine => (routine, time_routine(edit timer, routine)))
  crowd.append(gather_a_crowd(port, numbers[30..]))
  for (routine, before) in timed {
    after = time_routine(edit timer, routine)
    if after > before * 4 + 2ms { panic("a crowd slowed {routine} from {before} to {after}") }
  }

  crowd
}

fn main() {
  with_server(port => {
    reach_a_slow_reader(port, 1, "say {long_words}\n".repeat(2500))
    reach_a_slow_reader(port, 2, "hire master\nfire master-1\n".repeat(4000))
    refuse_without_a_trace(port, 3)
    crowd = time_commands_as_a_crowd_grows(port)
    play_beside_a_crowd(port, crowd)
  })
}
