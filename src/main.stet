// treehouse --listen HOST:PORT
//
// A server for a cooperative building game. PROTOCOL.md says how to talk to it.

import cli
import net
import shared_state
import tasks
import server/listener
import ./game { Game, tick_length }
import ./lobby { Shared }
import ./talk

// Serves one shared treehouse.
data Options is cli.Cli {
  listen: net.Address,  // where clients connect
}

// The exit code is 2 for a bad option, and 1 for any other failure.
fn main() {
  Options { listen: address } = cli.read<Options>("treehouse")
  with Shared = lobby.new() {
    has_listened = listener.serve(
      address.host,
      address.port,
      talk.options,
      port => Console.line("listening on {address.line_with_port(port)}"),
      connection => talk.handle_connection(edit connection),
      talk.send_goodbye,
      background: () => run_ticks(Game()),
    )
    if not has_listened { tasks.quit(1) }
  }
}

// Runs until the server stops. After a delay the game carries on, and doesn't hurry to catch up.
fn run_ticks(take game: Game) {
  var due = Clock.monotonic()
  loop {
    now = Clock.monotonic()
    due = max(due + tick_length, now)
    if tasks.sleep(due - now) is not :woke { return }

    updates = game.advance(shared_state.change(Shared, (state, _) => state.take_arrivals()))
    shared_state.change(Shared, (state, tx) => {
      for update in updates { state.deliver(edit tx, update) }
    })
  }
}
