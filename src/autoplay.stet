// Makes the computer builders' moves. It keeps no timers, and asks the hall afresh whose move is
// due, so no coming or going can lose a turn or leave a stale one behind.
import cores
import shared_state
import tasks
import ./computer { Turn }
import ./hall { SharedHall }
import ./naming { Name }

const check_interval = 100ms

pub fn run() {
  while tasks.sleep(check_interval) is :woke {
    now = Clock.monotonic()
    turns = shared_state.read(SharedHall, state => state.computer_turns(now))
    _ = tasks.map(turns, ((site_name, turn)) => {
      tasks.isolated(() => play(site_name, turn)) catch stop {
        Log.line("a computer builder at {site_name} couldn't move, and will try again: {stop}")
      }
    })
  }
}

// The thinking is done on another thread, so that people's commands don't wait for it.
fn play(site_name: Name, turn: Turn) {
  seed = Random.below(Int.max_value())
  choice = cores.compute(() => turn.choose(seed)) else return
  shared_state.change(
    SharedHall,
    (state, tx) => state.lash_for_computer(edit tx, site_name, choice, Clock.monotonic()),
  )
}
