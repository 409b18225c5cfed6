import server/scenarios { wait, write_bytes }
import ./client { hello }
import ./game { Update }

with scenarios

// A real game would take thousands of moves to get a client this far behind.
fn serve_with_a_flood() -> u8 {
  with Shared = lobby.new() {
    _ = listener.serve(
      "127.0.0.1",
      8090,
      options,
      _ => {},
      connection => handle_connection(edit connection),
      send_goodbye,
      background: () => if tasks.sleep(1s) is :woke {
        flood = Update { player: 0, frames: List.filled(lobby.max_outbox_size + 1, u8(0)) }
        shared_state.change(Shared, (state, tx) => {
          // As in a real game, only a player who has a seat is sent anything.
          arrivals = state.take_arrivals()
          if arrivals.joined.has(0) and not arrivals.left.has(0) { state.deliver(edit tx, flood) }
        })
      },
    )
  }

  0
}

test "a client that falls too far behind is told so, and its connection ends" {
  scenarios.run(serve_with_a_flood, () => {
    _ = write_bytes("ann", hello, 100ms)
    wait(2s)
    reply = write_bytes("ann", [], 100ms)
    expect reply.bytes() == [0, 2, 0x87, 5] and reply.is_closed()
  })
}

fn serve_one_connection() -> u8 {
  with Shared = lobby.new() {
    _ = listener.serve(
      "127.0.0.1",
      8090,
      listener.Options { ..options, max_connections: 1 },
      _ => {},
      connection => handle_connection(edit connection),
      send_goodbye,
    )
  }

  0
}

test "a client is told that the server is full when there's no room for its connection" {
  scenarios.run(serve_one_connection, () => {
    _ = write_bytes("ann", hello, 100ms)
    expect write_bytes("bob", hello, 1s).bytes() == [0, 2, 0x87, 3]
  })
}
