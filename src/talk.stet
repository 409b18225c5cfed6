// Handles one client's connection: it passes moves to the lobby, and sends what the game has to
// say.
import net
import shared_state
import tasks
import server/listener
import ./decode
import ./encode
import ./game { Greeting }
import ./lobby { Shared, Visit }
import ./world { PackSize }

pub const options: listener.Options = listener.Options {
  shutdown_timeout: 4s,
  write_timeout: 10s,  // A client that has stopped reading shouldn't keep a seat for long.
  files_per_connection: 0,
  limits: tasks.Limits { cpu: :per_slice(10s), memory: 8 * lobby.max_outbox_size },
}

// However the connection ends, its Guest is dropped, and that ends the visit.
unique type Guest { visit: Visit, last_number: u32 } cleanup end_visit(visit)

fn end_visit(visit: Visit) {
  shared_state.change(Shared, (state, _) => state.end_visit(visit))
}

data SentAway { reason: encode.Goodbye }

pub fn handle_connection(edit connection: listener.Connection, pack_size: PackSize?) {
  connection.mark_idle()
  greeting: Greeting? = match decode.hello(read_frame(edit connection)) {
    some(:version_1) => none
    some(:version_2(given)) => given
    some(:other_version) => return connection.send(encode.goodbye(:wrong_version))
    none => return connection.send(encode.goodbye(:bad_frame))
  }

  if greeting is not none { fail_if_given_up(edit connection) }
  visit = shared_state.change(Shared, (state, tx) => state.join(edit tx, greeting))
    else return connection.send(encode.goodbye(:full))
  guest = Guest { visit, last_number: visit.through }

  // A version 2 player's seat has to be saved first, so their welcome comes with their first
  // update.
  if greeting is none { connection.send(encode.welcome(visit.player, pack_size)) }
  play(edit connection, guest) catch SentAway(away) {
    // This goodbye says that the key is forgotten, which a crash mustn't undo.
    if away.reason is :silent and greeting is not none and not wait_for_next_save() { return }
    connection.send(encode.goodbye(away.reason))
  }
}

// A version 2 client that gets no answer closes its try and makes another, so a server that was
// held up finds many such hellos. This fails if the connection has ended with nothing left to read.
fn fail_if_given_up(edit connection: listener.Connection) {
  if connection.buffered_size() == 0 and Net.peek(connection.socket) is not :quiet {
    connection.fill_buffer()
  }
}

// Waits until all that has happened in the lobby is saved. Returns false if the server stops first.
fn wait_for_next_save() -> Bool {
  begun = shared_state.read(Shared, state => state.ticks_begun)
  lobby.tick_published.wait_until(
    forever,
    () => shared_state.read(Shared, state => state.ticks_published > begun),
  )
}

// This takes the guest, so that their visit ends even if the goodbye has to wait.
fn play(edit connection: listener.Connection, take guest: Guest) {
  visit = guest.visit
  loop {
    outbox = shared_state.change(Shared, (state, _) => state.take_outbox(visit))
    send_unless_silent(edit connection, visit, outbox.frames)
    if outbox.is_last { return }

    connection.mark_idle()
    if listener.is_draining() { fail listener.EndReason.draining }
    doorbell = lobby.doorbell(visit.player)
    if not may_move(visit) {
      _ = connection.wait_for(doorbell, forever, () => has_output(visit) or may_move(visit))
    } else if is_silent(visit) {
      // A move may have arrived while the server was held up.
      if Net.peek(connection.socket) is :has_input { connection.fill_buffer() }
      submit_moves(edit connection, edit guest)
      if is_silent(visit) { fail SentAway { reason: :silent } }
    } else {
      timeout = time_left(visit)
      event = connection.wait_for_more_input_or(doorbell, timeout, () => has_output(visit))
      if event is :input { submit_moves(edit connection, edit guest) }
    }
  }
}

// A send waits for a client that isn't reading, and nothing is read meanwhile. If the player's time
// runs out with no sign of a move, the send is cut short, which ends the connection.
fn send_unless_silent(edit connection: listener.Connection, visit: Visit, frames: [u8]) {
  socket = connection.socket
  has_whole_frame =
    connection.buffered().be16(0) is some(size) and connection.buffered_size() >= 2 + Int(size)
  tasks.cancel_when(
    () => {
      connection.send(frames)
      connection.flush()
    },
    () => while tasks.sleep(250ms) is :woke {
      if is_silent(visit) and not has_whole_frame and Net.peek(socket) is :quiet { break }
    },
  )
}

fn time_left(visit: Visit) -> Duration {
  shared_state.read(Shared, state => state.time_left(visit))
}

fn is_silent(visit: Visit) -> Bool { time_left(visit) <= 0s }

fn may_move(visit: Visit) -> Bool { shared_state.read(Shared, state => state.may_move(visit)) }

fn has_output(visit: Visit) -> Bool { shared_state.read(Shared, state => state.has_output(visit)) }

// Submits the moves that have fully arrived, up to the allowance, and leaves the rest buffered.
fn submit_moves(edit connection: listener.Connection, edit guest: Guest) {
  while may_move(guest.visit) and connection.buffered().be16(0) is some(size) {
    if size > decode.max_frame_size { fail SentAway { reason: :bad_frame } }
    frame = connection.buffered().slice(2, 2 + size) else return
    move = decode.move(frame, guest.visit.player) else fail SentAway { reason: :bad_frame }
    if move.number <= guest.last_number { fail SentAway { reason: :bad_frame } }
    guest.last_number = move.number
    connection.skip(2 + size)
    shared_state.change(Shared, (state, _) => state.submit(guest.visit, move))
  }
}

fn read_frame(edit connection: listener.Connection) -> List<u8> {
  size = connection.read_exact(2).load_be16(0)
  if size > decode.max_frame_size { fail listener.EndReason.too_long }
  connection.read_exact(size)
}

// The listener calls this whenever a connection ends, unless handle_connection returned normally.
pub fn send_goodbye(socket: net.Conn, reason: listener.EndReason) {
  goodbye: encode.Goodbye = match reason {
    :full => :full
    :draining => :shutting_down
    :too_long => :bad_frame
    :idle | :stopped(_) | :closed | :aborted => return
  }

  _ = Net.write(socket, encode.goodbye(goodbye))
}
