// treehouse --listen HOST:PORT [--calm SECONDS] [--data DIR]
//
// A server for a cooperative building game. PROTOCOL.md says how to talk to it.

// A panic during a tick would end the server, and the treehouse with it.
must only panic explicitly

import cli
import net
import shared_state
import tasks
import server/listener
import ./game { Game }
import ./lobby { Shared }
import ./moves { ticks_per_second }
import ./storage { Storage }
import ./talk
import ./weather { CalmSeconds, Weather }

const tick_length = 1s / ticks_per_second

// Serves one shared treehouse.
data Options is cli.Cli {
  listen: net.Address,     // where clients connect
  calm: CalmSeconds = 30,  // the average number of seconds between gusts
  data: cli.File?,         // the folder to keep the game in
}

// The exit code is 2 for a bad option, and 1 for any other failure.
fn main() {
  Options { listen: address, calm, data: folder } = cli.read<Options>("treehouse")
  weather = Weather(calm, Random.bytes(8).load_le64(0))
  storage: Storage? = if folder is some(given) { Storage.open(given.path()) } else { none }
  game = if storage is some(opened) { opened.load(weather) } else { Game(weather) }

  // If the folder can't be written, say so before anyone plays.
  if storage is some(opened) { opened.save(game.to_saved()) }

  with Shared = lobby.new(game.to_saved().players) {
    has_listened = listener.serve(
      address.host,
      address.port,
      talk.options,
      port => Console.line("listening on {address.line_with_port(port)}"),
      connection => talk.handle_connection(edit connection),
      talk.send_goodbye,
      background: () => run_ticks(game, storage),
    )
    if not has_listened { tasks.quit(1) }
  }
}

// Runs until the server stops. After a delay the game carries on, and doesn't hurry to catch up.
fn run_ticks(take game: Game, storage: Storage?) {
  var due = Clock.monotonic(), on_disk = game.to_saved()
  loop {
    now = Clock.monotonic()
    due = max(due + tick_length, now)
    if tasks.sleep(due - now) is not :woke { return }

    updates = game.advance(shared_state.change(Shared, (state, _) => state.take_arrivals()))
    if storage is some(opened) {
      latest = game.to_saved()
      if latest != on_disk {
        opened.save(latest) catch e {
          if tasks.is_canceled() { return }
          Log.line("can't save the game: {e}")
          tasks.quit(1)
        }

        on_disk = latest
      }
    }

    shared_state.change(Shared, (state, tx) => state.publish(edit tx, updates))
  }
}
