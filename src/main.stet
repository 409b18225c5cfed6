// treehouse --listen HOST:PORT [--calm SECONDS] [--data DIR] [--pack N]
//
// A server for a cooperative building game. PROTOCOL.md says how to talk to it.

// A panic during a tick would end the server, and the treehouse with it.
must only panic explicitly

import cli
import io
import net
import shared_state
import tasks
import server/listener
import ./game { Game, Update }
import ./lobby { Shared }
import ./moves { ticks_per_second }
import ./saved { Saved }
import ./storage { Storage }
import ./talk
import ./weather { CalmSeconds, Weather }
import ./world { PackSize }

const tick_length = 1s / ticks_per_second

// If a save takes longer than this, the game waits for it, so that updates can't pile up.
const max_ticks_ahead = ticks_per_second

// Serves one shared treehouse.
data Options is cli.Cli {
  listen: net.Address,     // where clients connect
  calm: CalmSeconds = 30,  // the average number of seconds between gusts
  data: cli.File?,         // the folder to keep the game in
  pack: PackSize?,         // how many blocks a pack has room for
}

// The exit code is 2 for a bad option, and 1 for any other failure.
fn main() {
  Options { listen: address, calm, data: folder, pack: pack_size } = cli.read<Options>("treehouse")
  weather = Weather(calm, Random.bytes(8).load_le64(0))
  storage: Storage? = if folder is some(given) { Storage.open(given.path()) } else { none }
  game = if storage is some(opened) {
    opened.load(weather, pack_size)
  } else {
    Game(weather, pack_size)
  }

  // If the folder can't be written, say so before anyone plays.
  if storage is some(opened) { opened.save(game.to_saved()) }

  with Shared = lobby.new(game.to_saved().players) {
    has_listened = listener.serve(
      address.host,
      address.port,
      talk.options,
      port => Console.line("listening on {address.line_with_port(port)}"),
      connection => talk.handle_connection(edit connection, pack_size),
      talk.send_goodbye,
      background: () => run_ticks(game, storage),
    )
    if not has_listened { tasks.quit(1) }
  }
}

// `unpublished` has the updates of each tick that has been played since the last save began.
type Ticker { game: Game, due: MonotonicTime, unpublished: List<List<Update>> = [] }

// Runs until the server stops. Ticks go on during a save, so a slow disk only delays their updates,
// and the next save covers them all.
fn run_ticks(take game: Game, storage: Storage?) {
  var on_disk = game.to_saved()
  var ticker = Ticker { game, due: Clock.monotonic() + tick_length }
  while not tasks.is_canceled() {
    if ticker.unpublished.is_empty() and not ticker.play_next() { return }
    ticks = replace(edit ticker.unpublished, [])
    opened = storage else {
      publish(ticks)
      continue
    }

    latest = ticker.game.to_saved()
    if latest == on_disk {
      publish(ticks)
    } else {
      tasks.cancel_when(() => ticker.play_ahead(), () => save_and_publish(opened, latest, ticks))
      on_disk = latest
    }
  }
}

// Waits for the next tick and plays it, or returns false if it's canceled first. After a delay the
// game carries on, and doesn't hurry to catch up.
fn Ticker.play_next(edit self) -> Bool {
  now = Clock.monotonic()
  start = max(@due, now)
  if tasks.sleep(start - now) is not :woke { return false }

  @due = start + tick_length
  arrivals = shared_state.change(Shared, (state, tx) => state.take_arrivals(edit tx))
  @unpublished.push(@game.advance(arrivals))
  true
}

// Runs until it's canceled.
fn Ticker.play_ahead(edit self) {
  while @unpublished.size < max_ticks_ahead and @play_next() {}
  _ = tasks.sleep(forever)
}

fn save_and_publish(storage: Storage, game: Saved, ticks: [List<Update>]) {
  claim before publish(_) { io.Folder.save returned _ }

  storage.save(game) catch e {
    if tasks.is_canceled() { return }  // The server is stopping, and nobody hears of these ticks.
    Log.line("can't save the game: {e}")
    tasks.quit(1)
  }

  publish(ticks)
}

fn publish(ticks: [List<Update>]) {
  shared_state.change(Shared, (state, tx) => {
    for updates in ticks { state.publish(edit tx, updates) }
  })
}
