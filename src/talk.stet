// Handles one client's connection: it passes moves to the lobby, and sends what the game has to
// say.
import net
import shared_state
import tasks
import server/listener
import ./decode
import ./encode
import ./lobby { Shared }
import ./moves { Player }

pub const options: listener.Options = listener.Options {
  shutdown_timeout: 4s,
  write_timeout: 10s,  // A client that has stopped reading shouldn't keep a seat for long.
  files_per_connection: 0,
  limits: tasks.Limits { cpu: :per_slice(10s), memory: 8 * lobby.max_outbox_size },
}

// However the connection ends, its Guest is dropped, and that gives up the seat.
unique type Guest { player: Player, last_number: u32 = 0 } cleanup leave(player)

fn leave(player: Player) {
  shared_state.change(Shared, (state, _) => state.leave(player))
}

data SentAway { reason: encode.Goodbye }

pub fn handle_connection(edit connection: listener.Connection) {
  connection.mark_idle()
  version = decode.hello(read_frame(edit connection))
    else return connection.send(encode.goodbye(:bad_frame))
  if version != decode.protocol_version { return connection.send(encode.goodbye(:wrong_version)) }

  player = shared_state.change(Shared, (state, _) => state.join())
    else return connection.send(encode.goodbye(:full))
  guest = Guest { player }
  connection.send(encode.welcome(player))
  play(edit connection, guest) catch SentAway(away) { connection.send(encode.goodbye(away.reason)) }
}

// This takes the guest, so that their seat is given up even if the goodbye has to wait.
fn play(edit connection: listener.Connection, take guest: Guest) {
  player = guest.player
  loop {
    outbox = shared_state.change(Shared, (state, _) => state.take_outbox(player))
    send_unless_silent(edit connection, player, outbox.frames)
    if outbox.is_last { return }

    connection.mark_idle()
    if listener.is_draining() { fail listener.EndReason.draining }
    doorbell = lobby.doorbell(player)
    if not may_move(player) {
      // The tick that renews the allowance also brings a verdict.
      _ = connection.wait_for(doorbell, forever, () => has_output(player))
    } else if is_silent(player) {
      // A move may have arrived while the server was held up.
      if Net.peek(connection.socket) is :has_input { connection.fill_buffer() }
      submit_moves(edit connection, edit guest)
      if is_silent(player) { fail SentAway { reason: :silent } }
    } else {
      timeout = time_left(player)
      event = connection.wait_for_more_input_or(doorbell, timeout, () => has_output(player))
      if event is :input { submit_moves(edit connection, edit guest) }
    }
  }
}

// A send waits for a client that isn't reading, and nothing is read meanwhile. If the player's time
// runs out with no sign of a move, the send is cut short, which ends the connection.
fn send_unless_silent(edit connection: listener.Connection, player: Player, frames: [u8]) {
  socket = connection.socket
  has_whole_frame =
    connection.buffered().be16(0) is some(size) and connection.buffered_size() >= 2 + Int(size)
  tasks.cancel_when(
    () => {
      connection.send(frames)
      connection.flush()
    },
    () => while tasks.sleep(250ms) is :woke {
      if is_silent(player) and not has_whole_frame and Net.peek(socket) is :quiet { break }
    },
  )
}

fn time_left(player: Player) -> Duration {
  shared_state.read(Shared, state => state.time_left(player))
}

fn is_silent(player: Player) -> Bool { time_left(player) <= 0s }

fn may_move(player: Player) -> Bool { shared_state.read(Shared, state => state.may_move(player)) }

fn has_output(player: Player) -> Bool {
  shared_state.read(Shared, state => state.has_output(player))
}

// Submits the moves that have fully arrived, up to the allowance, and leaves the rest buffered.
fn submit_moves(edit connection: listener.Connection, edit guest: Guest) {
  while may_move(guest.player) and connection.buffered().be16(0) is some(size) {
    if size > decode.max_frame_size { fail SentAway { reason: :bad_frame } }
    frame = connection.buffered().slice(2, 2 + size) else return
    move = decode.move(frame, guest.player) else fail SentAway { reason: :bad_frame }
    if move.number <= guest.last_number { fail SentAway { reason: :bad_frame } }
    guest.last_number = move.number
    connection.skip(2 + size)
    shared_state.change(Shared, (state, _) => state.submit(move))
  }
}

fn read_frame(edit connection: listener.Connection) -> List<u8> {
  size = connection.read_exact(2).load_be16(0)
  if size > decode.max_frame_size { fail listener.EndReason.too_long }
  connection.read_exact(size)
}

// The listener calls this whenever a connection ends, unless handle_connection returned normally.
pub fn send_goodbye(socket: net.Conn, reason: listener.EndReason) {
  goodbye: encode.Goodbye = match reason {
    :full => :full
    :draining => :shutting_down
    :too_long => :bad_frame
    :idle | :stopped(_) | :closed | :aborted => return
  }

  _ = Net.write(socket, encode.goodbye(goodbye))
}
