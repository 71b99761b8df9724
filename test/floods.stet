// Floods the built server on real sockets, and checks that others can still play.
import net
import tasks
import ./harness { Client, with_server }

const crowd_size = 3000

// Each of these connections has opened a site of its own.
fn gather_a_crowd(port: net.Port, numbers: [Int]) -> List<Client> {
  tasks.map(numbers, max_tasks: 100, number => {
    var client = Client(port, "p{number}")
    client.send("join s{number}")
    client.wait_for("p{number} joined.")
    client
  })
}

// The crowd each ask for the list of sites ten times a second, while ann plays a master.
fn play_beside_a_crowd(port: net.Port, crowd: [Client]) {
  var ann = Client(port, "ann")
  ann.send("join pagoda\nhire master\nstart")
  ann.wait_for("It's ann's turn.")
  end = Clock.monotonic() + 5s
  _ = tasks.all(
    () => {
      _ = tasks.sleep(3s)
      sent = Clock.monotonic()
      ann.send("a0 a1")
      ann.wait_for("master-1 lashed b0 a1 and captured a1 for 1 point!")
      took = Clock.monotonic() - sent
      if took < 1s or took > 2s { panic("beside a crowd, a master moved after {took}") }
    },
    () => tasks.map(crowd, client => {
      while Clock.monotonic() < end and tasks.sleep(100ms) is :woke { client.send("sites") }
    }),
  )
}

fn main() {
  with_server(port => {
    crowd = gather_a_crowd(port, List.filled_by(crowd_size, number => number))
    play_beside_a_crowd(port, crowd)
  })
}
