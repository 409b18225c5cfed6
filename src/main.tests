// These tests run the real main on a simulated network and clock. They spell out the bytes from
// PROTOCOL.md, and don't use the server's own encoder.
import server/scenarios { write_bytes }

with scenarios

const hello = "\0\x06\x01TREE\x01"

fn with_server(scenario: fn()) {
  scenarios.run(main, settings: ["--listen", "127.0.0.1:8090"], scenario)
}

fn goodbye(reason: u8) -> List<u8> { [0, 2, 0x87, reason] }

test "a hello is answered with the materials and the tree" {
  with_server(() => {
    welcome = write_bytes("ann", hello, 1s).bytes()
    expect welcome[..4] == [0, 85, 0x81, 4]
    expect welcome[4..11] == [1, 1, 0x07, 0xd0, 10, 9, 7]
    expect welcome[32..39] == [9, 31, 0, 31, 33, 44, 33]
  })
}

test "a client that doesn't begin with this version's hello is sent away" {
  with_server(() => {
    (bytes, reason) =
      each(("\0\x06\x01TREE\x02", u8(2)), ("\0\x01?", 1), ("\0\0", 1), ("\x01\0", 1))
    reply = write_bytes("ann", bytes, 1s)
    expect reply.bytes() == goodbye(reason)
    expect reply.is_closed()
  })
}
