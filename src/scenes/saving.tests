// What a restart keeps, and what happens when the disk is slow or fails.
import tasks
import server/scenarios {
  DiskFault, checkpoint, main_host, power_loss, read_file, read_file_bytes, run_command,
  send_sigterm, set_disk_fault, start, wait, write_bytes, write_file,
}
import /src/client { hello_v2 }
import /src/main { Setup, Stop, game_folder, restart, with_server }
import /src/moves { Action }
import /src/plain { past_tip }
import /src/space { Cell }
import ./friend { Friend, join_v1, join_v2, no_key, time_until }

with scenarios

const saved_file = "{game_folder}/treehouse"

// Starts another server, and expects it to say this and exit with 1.
fn expect_no_start(folder: Str, reason: Str) {
  result = run_command("--listen 127.0.0.1:8091 --data {folder}")
  expect result.exit_code == 1 and result.stderr.contains(reason) and result.stdout.is_empty()
}

// Every third is refused, and the others build a pier, a plank at a time.
fn pier_moves(length: Int, up: Int) -> List<Action> {
  List.filled_by(length, at => at).flat_map(at => {
    [Action.gather(:plank, 1), :drop(:glass, 1), :place(Cell { x: 30 - at, y: up, z: 32 }, :plank)]
  })
}

test "a restart has all that the players were told, and a version 1 player has left" {
  with_server(Setup { data: game_folder }, () => {
    var ann = join_v2("ann"), bob = join_v1("bob")
    bob.play_until_verdict([:gather(:rope, 10)])
    ann.play_until_verdict([
      :gather(:plank, 50),
      :place(past_tip(1), :plank),
      :place(past_tip(2), :plank),
    ])

    restart(each(Stop.all))
    view = join_v1("cat").view
    expect view.seat == 1 and view.tick > max(ann.view.tick, bob.view.tick) and view.wind == 0
    expect view.blocks == Map.of_pairs([(past_tip(1), :plank), (past_tip(2), :plank)])
    expect view.packs == Map.of_pairs([(0, [48, 0, 0, 0]), (1, [0, 0, 0, 0])])
    expect view.pile == [1950, 600, 1000, 400]

    ann.come_back(3)
    expect ann.view.seat == 0 and ann.view.status == :back and ann.view.through == 3
    expect ann.view.take_backs.is_empty()
  })
}

test "after a restart, a block is still its builder's, and still unseen by their friends" {
  with_server(Setup { data: game_folder }, () => {
    var ann = join_v2("ann"), bob = join_v1("bob")
    ann.play([:gather(:plank, 1), :place(past_tip(1), :plank)])
    bob.play([:gather(:glass, 1), :place(past_tip(1, 1), :glass)])
    restart(:kill)

    ann.come_back(2)
    first_tick = ann.view.tick
    ann.send(client.move_frame(3, 0, :remove(past_tip(1), :plank, 1)))
    expect ann.view.take_backs == [(3, :would_collapse, 0)]

    // Cat gets Bob's seat, but not his glass.
    var cat = join_v1("cat")
    cat.send(client.move_frame(1, 0, :remove(past_tip(1, 1), :glass, 0)))
    expect cat.view.seat == 1 and cat.view.take_backs == [(1, :gone, 0)]

    ann.send(client.move_frame(4, first_tick, :remove(past_tip(1), :plank, 1)))
    expect ann.view.through == 4 and ann.view.take_backs.size == 1
    expect ann.view.blocks.is_empty() and ann.view.fell == [(past_tip(1, 1), :glass)]
  })
}

test "tick numbers go up across restarts, even after a long quiet spell" {
  with_server(Setup { data: game_folder }, () => {
    var last: u64 = 0
    for round, seconds in [0, 60, 0] {
      var ann = join_v1("ann-{round}")
      expect ann.view.tick > last
      for _ in 0..seconds / 20 {
        ann.play([:gather(:plank, 0)])
        ann.watch(20s)
      }

      last = ann.view.tick
      restart(:power_cut)
    }
  })
}

test "without --data nothing is written, and a restart begins with a bare tree and no keys" {
  with_server(() => {
    var ann = join_v2("ann")
    ann.play([:gather(:plank, 9), :place(past_tip(1), :plank)])
    restart(:orderly)
    ann.come_back(2)
    expect ann.view.status == :new and ann.view.blocks.is_empty() and ann.pack() == [0, 0, 0, 0]
    expect main_host().edit_disk(disk => disk.files.is_empty())
  })
}

test "a slow disk delays the verdicts, but not the ticks or the moves that each one takes" {
  with_server(Setup { data: game_folder }, () => {
    var ann = join_v2("ann")
    set_disk_fault(:slow(each(30ms, 200ms)))
    (since, first_tick) = (checkpoint(), ann.view.tick)

    // At 64 a tick, these take four seconds.
    ann.play_until_verdict(List.filled(80 * 64, Action.gather(:plank, 0)))
    expect time_until(since, 5s) >= 0s and 80 <= ann.view.tick - first_tick <= 84
  })
}

test "nobody is told of a move, or of a version 2 seat, until it has been saved" {
  with_server(Setup { data: game_folder }, () => {
    var ann = join_v2("ann"), bob = join_v1("bob")
    set_disk_fault(:slow(4s))
    ann.send_only(ann.predict([:gather(:plank, 1), :place(past_tip(1), :plank)]))
    var cat = Friend { name: "cat" }
    cat.send_only(hello_v2(no_key, 0))
    wait(3s)
    for friend in [ann, bob, cat] { expect write_bytes(friend.name, [], 1ms).bytes().is_empty() }

    set_disk_fault(:ok)
    cat.watch(10s)
    ann.catch_up()
    expect ann.view.through == 2 and cat.view.status == :new and cat.view.blocks.size == 1
  })
}

test "a stop in the middle of a save is still an orderly one" {
  with_server(Setup { data: game_folder }, () => {
    var ann = join_v2("ann")
    set_disk_fault(:slow(300ms))
    ann.send_only(ann.predict([:gather(:plank, 1)]))
    since = checkpoint()
    send_sigterm()
    expect since.exit_codes() == [0]

    set_disk_fault(:ok)
    start([])
    ann.come_back(0)
    expect ann.view.status == :back and ann.pack() == [u16(ann.view.through), 0, 0, 0]
  })
}

test "a second server on the same folder exits, and the first plays on" {
  with_server(Setup { data: game_folder }, () => {
    var ann = join_v2("ann")
    expect_no_start(game_folder, "in use by another server")
    ann.play([:gather(:plank, 1)])
    expect ann.view.through == 1 and ann.pack() == [1, 0, 0, 0]
  })
}

test "a server whose folder is an ordinary file exits, and leaves the file as it was" {
  with_server(Setup { data: game_folder }, () => {
    write_file("letter", "Dear Ann")
    expect_no_start(each("letter", "letter/below"), "letter")
    expect read_file("letter") == "Dear Ann"
  })
}

test "a server whose save is damaged exits, and leaves the save as it was" {
  with_server(Setup { data: game_folder }, () => {
    var ann = join_v2("ann")
    ann.play([:gather(:plank, 1), :place(past_tip(1), :plank)])
    send_sigterm()

    whole = read_file_bytes(saved_file) else panic("the game was saved")
    var flipped = copy whole
    flipped[whole.size / 2] ^= 1
    damaged = each(flipped, copy whole[..whole.size - 1], [], List.filled(whole.size, u8(0)))
    write_file(saved_file, damaged)
    expect_no_start(game_folder, "is damaged")
    expect read_file_bytes(saved_file) == damaged
  })
}

test "a move that can't be saved gets no verdict, and the server exits and keeps the rest" {
  with_server(Setup { data: game_folder }, () => {
    var ann = join_v2("ann")
    ann.play([:gather(:plank, 5)])
    since = checkpoint()
    set_disk_fault(each(DiskFault.full, :error))
    ann.play([:place(past_tip(1), :plank)])
    expect ann.view.through == 1 and ann.view.blocks.is_empty()
    expect since.exit_codes() == [1] and since.was_logged("can't save the game")
    expect_no_start(game_folder, game_folder)

    set_disk_fault(:ok)
    start([])
    ann.come_back(1)
    expect ann.view.status == :back and ann.view.through == 1 and ann.pack() == [5, 0, 0, 0]
  })
}

test "whatever fails, each player gets back all that they were told, and each move is made once" {
  with_server(Setup { data: game_folder }, () => {
    var friends = [join_v2("ann"), join_v2("bob")]
    plans = [pier_moves(2, 2), pier_moves(2, 4)]
    simulate(() => {
      tasks.each(edit friends, (at, friend) => {
        for part in plans[at].chunks(3) {
          if friend.view.through == friend.last_number { friend.play(part) }
        }
      })

      power_loss()
    })

    start([])
    (seen_tick, seen_blocks) = (
      friends.map(friend => friend.view.tick),
      friends.flat_map(friend => friend.view.blocks.keys()),
    )

    for at, edit friend in friends {
      before = copy friend.view
      friend.come_back(before.through)
      expect friend.view.status == :back and friend.view.through >= before.through
      expect seen_tick.all(tick => friend.view.tick > tick)
      expect seen_blocks.all(cell => friend.view.blocks.has(cell))

      friend.play(plans[at][friend.view.through..])
      expect friend.view.through == 6 and friend.pack() == [0, 0, 0, 0]
      expect before.take_backs + friend.view.take_backs
        == [(2, :not_carried, 0), (5, :not_carried, 0)]
    }

    expect friends[1].view.blocks.size == 4
  })
}
