import server/scenarios { main_host, wait, write_bytes }
import ./client { goodbye_frame, hello_v1, move_frame }
import ./game { Update }

with scenarios

// A real game would take thousands of moves to get a client this far behind.
fn serve_one_update(size: Size, write_timeout: Duration) -> u8 {
  with Shared = lobby.new() {
    _ = listener.serve(
      "127.0.0.1",
      8090,
      listener.Options { ..options, write_timeout },
      _ => {},
      connection => handle_connection(edit connection, none),
      send_goodbye,
      background: () => if tasks.sleep(1s) is :woke {
        flood = Update { player: 0, frames: List.filled(size, u8(0)) }
        shared_state.change(Shared, (state, tx) => {
          // As in a real game, only a player who has a seat is sent anything.
          arrivals = state.take_arrivals(edit tx)
          if arrivals.joined.has(0) and not arrivals.left.has(0) { state.deliver(edit tx, flood) }
        })
      },
    )
  }

  0
}

fn serve_with_a_flood() -> u8 {
  serve_one_update(lobby.max_outbox_size + 1, options.write_timeout)
}

test "a client that falls too far behind is told so, and its connection ends" {
  scenarios.run(serve_with_a_flood, () => {
    _ = write_bytes("ann", hello_v1, 100ms)
    wait(2s)
    reply = write_bytes("ann", [], 100ms)
    expect reply.bytes() == goodbye_frame(:too_slow) and reply.is_closed()
  })
}

// The long timeout stands in for a client that reads just enough to keep the server sending.
fn serve_a_slow_reader() -> u8 { serve_one_update(lobby.max_outbox_size, 5m) }

// Sends `early` with the hello and `late` after 20 seconds, and reads nothing. Returns how many
// whole seconds the connection lasted, or none if it's still open after 50.
fn seconds_connected(early: [u8], late: [u8]) -> Int? {
  socket = net.connect("127.0.0.1", 8090)
  socket.add(concat([hello_v1, early]))
  _ = tasks.sleep(500ms)
  for seconds in 1..=50 {
    _ = tasks.sleep(1s)
    if Net.peek(socket) is :broken { return seconds }
    if seconds == 20 { socket.add(late) }
  }

  none
}

test "a slow reader is sent away as silent only if no move of theirs is waiting to be read" {
  moves = List.filled_by(65, at => move_frame(u32(at + 1), 0, :gather(:plank, 0)))

  // The last of 65 moves is past the allowance, so it's still waiting when the flood comes.
  (early, late) = each((0, 0), (0, 1), (65, 0))
  (first, second) = (moves[..early].join([]), moves[..late].join([]))
  scenarios.run(serve_a_slow_reader, () => {
    lasted = main_host().run_function(() => seconds_connected(first, second))
    expect lasted == if early + late == 0 { 30 } else { none }
  })
}

fn serve_one_connection() -> u8 {
  with Shared = lobby.new() {
    _ = listener.serve(
      "127.0.0.1",
      8090,
      listener.Options { ..options, max_connections: 1 },
      _ => {},
      connection => handle_connection(edit connection, none),
      send_goodbye,
    )
  }

  0
}

test "a client is told that the server is full when there's no room for its connection" {
  scenarios.run(serve_one_connection, () => {
    _ = write_bytes("ann", hello_v1, 100ms)
    expect write_bytes("bob", hello_v1, 1s).bytes() == goodbye_frame(:full)
  })
}
