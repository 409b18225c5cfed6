// Hellos, frames and seats, and clients that are slow to read.
import server/scenarios { checkpoint, close, wait, write_bytes, write_bytes_until }
import /src/client { Goodbye, goodbye_frame, hello_v1 }
import /src/main { with_server }
import /src/moves { Action }
import /src/plain { limb_corners, past_tip }
import ./friend { Friend, join_v1, rebuilding, time_until }

with scenarios

test "a hello is answered with the materials and the tree" {
  with_server(() => {
    welcome = write_bytes("ann", hello_v1, 1s).bytes()
    expect welcome[..5] == [0, 86, 0x81, 0, 4]
    expect welcome[5..12] == [1, 1, 0x07, 0xd0, 10, 9, 7]
    expect welcome[12..19] == [2, 1, 0x02, 0x58, 16, 11, 6]
    expect welcome[19..26] == [3, 0, 0x03, 0xe8, 12, 10, 8]
    expect welcome[26..33] == [4, 0, 0x01, 0x90, 7, 7, 5]
    expect welcome[33] == 9
    for at, corners in limb_corners { expect welcome[34 + 6 * at..40 + 6 * at] == corners }
  })
}

test "a client that doesn't begin with a known version's hello is sent away" {
  with_server(() => {
    (bytes, reason) = each(
      ("\0\x06\x01TREE\x03", Goodbye.wrong_version),
      ("\0\x01?", :bad_frame),
      ("\0\0", :bad_frame),
      ("\x01\0", :bad_frame),
    )
    reply = write_bytes("ann", bytes, 1s)
    expect reply.bytes() == goodbye_frame(reason)
    expect reply.is_closed()
  })
}

test "a version 1 hello may have more bytes after its version" {
  with_server(() => {
    var bob = Friend { name: "bob" }
    bob.send("\0\x0a\x01TREE\x01more")
    expect bob.view.seat == 0 and bob.refusal_of(:gather(:plank, 1)) is none
    expect bob.pack() == [1, 0, 0, 0]
  })
}

test "a connection that sends nothing takes no seat, and is closed after 60 seconds" {
  with_server(() => {
    since = checkpoint()
    expect write_bytes("mute", [], 100ms).bytes().is_empty()
    expect join_v1("bob").view.seat == 0

    early = write_bytes("mute", [], time_until(since, 59.5s))
    expect early.bytes().is_empty() and not early.is_closed()
    late = write_bytes("mute", [], time_until(since, 60.5s))
    expect late.bytes().is_empty() and late.is_closed()
  })
}

test "a seventeenth player has to wait for a seat, and gets it with an empty pack" {
  with_server(() => {
    var friends = List.filled_by(16, at => join_v1("friend-{at}"))
    friends[5].play([:gather(:rope, 600)])
    expect join_v1("late").view.goodbye == :full

    close("friend-5")
    wait(100ms)
    view = join_v1("later").view
    expect view.seat == 5 and view.packs.get(5) == [0, 0, 0, 0]
  })
}

test "a move that arrives in pieces is made once it's whole, and updates go on meanwhile" {
  with_server(() => {
    var ann = join_v1("ann")
    frame = ann.predict([:gather(:glass, 1)])
    cut = each(1, 9)
    ann.send(frame[..cut])
    _ = join_v1("bob")
    ann.catch_up()
    expect ann.view.packs.size == 2 and ann.view.through == 0
    ann.send(frame[cut..])
    expect ann.view.through == 1
  })
}

test "moves beyond a tick's allowance wait their turn, and none is lost" {
  with_server(() => {
    var ann = join_v1("ann")
    ann.play(List.filled(200, Action.gather(:plank, 1)))
    expect ann.view.through == 200
    expect ann.view.packs.get(0) == [200, 0, 0, 0]
  })
}

test "a bad frame ends the connection, and the player's pack goes back on the pile" {
  with_server(() => {
    var ann = join_v1("ann"), bob = join_v1("bob")
    ann.play([:gather(:plank, 9), :place(past_tip(1), :plank)])
    repeated_number = client.move_frame(2, 0, :drop(:plank, 1))
    ann.send(each(repeated_number, copy hello_v1.bytes, [0, 0], [0, 65]))
    expect ann.view.goodbye == :bad_frame

    bob.catch_up()
    expect bob.view.packs.keys() == [1] and bob.view.pile[0] == 1999
  })
}

test "numbers may skip ahead, but can't go back or begin at 0" {
  with_server(() => {
    var ann = join_v1("ann"), bob = join_v1("bob")
    ann.send(client.move_frame(7, 0, :gather(:rope, 1)))
    expect ann.view.through == 7 and ann.view.goodbye is none
    ann.send(client.move_frame(6, 0, :gather(:rope, 1)))
    expect ann.view.through == 7 and ann.view.goodbye == :bad_frame

    bob.send(client.move_frame(0, 0, :gather(:rope, 1)))
    expect bob.view.goodbye == :bad_frame
  })
}

test "a client that stops reading holds nobody up, and loses its seat" {
  with_server(() => {
    var stalled = join_v1("stalled"), bob = join_v1("bob")
    stalled.play([:gather(:glass, 400)])

    // For nearly twenty seconds, Bob changes about four regions in every tick. The test ends
    // before the stalled client could be sent away as silent.
    actions = rebuilding(300)
    bob.view.receive(write_bytes_until("bob", bob.predict(actions), 25s, _ => false).bytes())
    expect bob.view.through == actions.size and bob.view.take_backs.is_empty()
    expect bob.view.packs.keys() == [1] and bob.view.pile[3] == 400
  })
}

test "a client that keeps the server waiting for a few seconds then gets all that it missed" {
  with_server(() => {
    var paused = join_v1("paused"), bob = join_v1("bob")

    // The connection's buffers fill partway through these, so the rope's update has to wait.
    actions = rebuilding(220) + [:place(past_tip(1), :rope)]
    bob.view.receive(write_bytes_until("bob", bob.predict(actions), 15s, _ => false).bytes())
    bob.play([:gather(:glass, 1)])

    paused.view.receive(write_bytes_until("paused", [], 1s, _ => false).bytes())
    expect paused.view.goodbye is none and paused.view.blocks.size == 6
    expect paused.view.blocks == bob.view.blocks and paused.view.packs == bob.view.packs
  })
}
