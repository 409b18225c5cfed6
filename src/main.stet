// treehouse --listen HOST:PORT [--calm SECONDS]
//
// A server for a cooperative building game. PROTOCOL.md says how to talk to it.

// A panic during a tick would end the server, and the treehouse with it.
must only panic explicitly

import cli
import net
import shared_state
import tasks
import server/listener
import ./game { Game }
import ./lobby { Shared }
import ./moves { ticks_per_second }
import ./talk
import ./weather { CalmSeconds, Weather }

const tick_length = 1s / ticks_per_second

// Serves one shared treehouse.
data Options is cli.Cli {
  listen: net.Address,     // where clients connect
  calm: CalmSeconds = 30,  // the average number of seconds between gusts
}

// The exit code is 2 for a bad option, and 1 for any other failure.
fn main() {
  Options { listen: address, calm } = cli.read<Options>("treehouse")
  weather = Weather(calm, Random.bytes(8).load_le64(0))
  with Shared = lobby.new() {
    has_listened = listener.serve(
      address.host,
      address.port,
      talk.options,
      port => Console.line("listening on {address.line_with_port(port)}"),
      connection => talk.handle_connection(edit connection),
      talk.send_goodbye,
      background: () => run_ticks(Game(weather)),
    )
    if not has_listened { tasks.quit(1) }
  }
}

// Runs until the server stops. After a delay the game carries on, and doesn't hurry to catch up.
fn run_ticks(take game: Game) {
  var due = Clock.monotonic()
  loop {
    now = Clock.monotonic()
    due = max(due + tick_length, now)
    if tasks.sleep(due - now) is not :woke { return }

    updates = game.advance(shared_state.change(Shared, (state, _) => state.take_arrivals()))
    shared_state.change(Shared, (state, tx) => {
      for update in updates { state.deliver(edit tx, update) }
    })
  }
}
