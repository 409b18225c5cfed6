// Version 2 players who come back, with or without a restart, and tries that they give up on.
import tasks
import server/scenarios { checkpoint, close, main_host, wait, write_bytes, write_bytes_until }
import /src/client { goodbye_frame, hello_v1, hello_v2 }
import /src/main { Setup, Stop, game_folder, restart, with_server }
import /src/moves { Action, Refusal }
import /src/plain { past_tip }
import ./friend { Friend, join_v1, join_v2, no_key, time_until }

with scenarios

type Pause = Int where 1 <= it <= 900
type Whose = playing | away | nobodys
type Second = Int where 1 <= it <= 27

// `interrupt` runs once Ann's four moves are judged, and she hasn't read the verdict.
fn expect_missed_verdict(interrupt: fn()) {
  var ann = join_v2("ann")
  key = copy ann.view.key
  plank = Action.place(past_tip(1), :plank)
  ann.send_only(ann.predict([:gather(:plank, 5), plank, plank, :place(past_tip(14), :plank)]))
  expect ann.view.through == 0
  wait(200ms)
  interrupt()

  refused: List<(u32, Refusal, u32)> = [(3, :occupied, 0), (4, :unsupported, 0)]
  for (heard, known) in [(u32(0), 0), (3, 1), (4, 2), (99, 2), (0, 0)] {
    ann.come_back(heard)
    expect ann.view.status == :back and ann.view.key == key and ann.view.seat == 0
    expect ann.view.through == 4 and ann.view.take_backs == refused[known..]
    expect ann.pack() == [4, 0, 0, 0] and ann.view.blocks == Map.of_pairs([(past_tip(1), :plank)])
  }

  ann.send(client.move_frame(4, 0, :gather(:plank, 1)))
  expect ann.view.goodbye == :bad_frame
  expect join_v1("bob").view.packs.get(0) == [4, 0, 0, 0]

  ann.come_back(4)
  ann.play([:gather(:plank, 1)])
  expect ann.view.status == :back and ann.view.through == 5 and ann.pack() == [5, 0, 0, 0]
}

// Ann sends 1,000 gathers, which take 16 ticks. `interrupt` runs after `pause`, and she then comes
// back on a second connection.
fn expect_burst_made_once(pause: Duration, interrupt: fn()) {
  var ann = join_v2("ann")
  gathers = List.filled(1000, Action.gather(:plank, 1))
  ann.send_only(ann.predict(gathers))
  ann.watch(pause)
  interrupt()

  heard = ann.view.through
  ann.come_back(heard)
  through = ann.view.through
  expect ann.view.status == :back and through >= heard and ann.pack() == [u16(through), 0, 0, 0]
  ann.play(gathers[through..])
  ann.watch(1s)
  expect ann.view.through == 1000
    and ann.pack() == [1000, 0, 0, 0]
    and ann.view.take_backs.is_empty()
}

fn expect_last_1024_refusals(interrupt: fn()) {
  var ann = join_v2("ann")
  ann.play(List.filled(1025, Action.drop(:plank, 1)))
  ann.watch(1s)
  told = copy ann.view.take_backs
  expect told == List.filled_by(1025, at => (u32(at + 1), Refusal.not_carried, u32(0)))
  interrupt()

  ann.come_back(1)
  expect ann.view.status == :back and ann.view.through == 1025 and ann.view.take_backs == told[1..]
  ann.come_back(0)
  expect ann.view.status == :back_with_gaps
    and ann.view.through == 1025
    and ann.view.take_backs.is_empty()
}

// Says hello with this key on a new connection, which it then closes without reading.
fn try_and_give_up(name: Str, key: [u8]) {
  _ = write_bytes_until(name, hello_v2(key, 0), 1ms, _ => false)
  close(name)
}

test "a version 2 newcomer gets a key of their own, whatever they asked for" {
  with_server(() => {
    asked = List.filled(16, each(u8(0), 9))
    (ann, bob) = (join_v2("ann", asked, 5), join_v2("bob", asked))
    for view in [ann.view, bob.view] {
      expect view.status == :new and view.through == 0 and view.take_backs.is_empty()
      expect view.key.size == 16 and view.key != asked
    }

    expect ann.view.key != bob.view.key and ann.view.seat == 0 and bob.view.seat == 1
    expect join_v1("cat").view.status is none
  })
}

test "a player who comes back still owns their blocks" {
  with_server(() => {
    var ann = join_v2("ann")
    ann.play([:gather(:plank, 1), :place(past_tip(1), :plank)])
    ann.come_back(2)
    ann.send(client.move_frame(3, 0, :remove(past_tip(1), :plank, 0)))
    expect ann.view.through == 3 and ann.view.take_backs.is_empty() and ann.pack() == [1, 0, 0, 0]
  })
}

test "a player who is cut off before a verdict is told of it when they come back" {
  with_server(() => expect_missed_verdict(() => close("ann")))
}

test "a missed verdict outlasts a restart" {
  with_server(
    Setup { data: game_folder },
    () => expect_missed_verdict(() => restart(each(Stop.all))),
  )
}

test "a player who has missed more than 1,024 refusals is back with gaps" {
  with_server(() => expect_last_1024_refusals(() => {}))
}

test "the last 1,024 refusals outlast a restart, and so does the gap before them" {
  with_server(
    Setup { data: game_folder },
    () => expect_last_1024_refusals(() => restart(:power_cut)),
  )
}

test "a burst that's cut off or replaced at any moment is made exactly once" (
  ms: Pause,
  is_cut: Bool,
) {
  with_server(() => expect_burst_made_once(1ms * ms, () => if is_cut { close("ann") }))
}

test "a burst is made exactly once, whenever the server stops" (ms: Pause, stop: Stop) {
  with_server(
    Setup { data: game_folder },
    () => expect_burst_made_once(1ms * ms, () => restart(stop)),
  )
}

test "a known key gets into a full server and replaces its connection, and no other key does" {
  with_server(() => {
    var ann = join_v2("ann")
    ann.play([:gather(:rope, 7)])
    others = List.filled_by(15, at => write_bytes("friend-{at}", hello_v1, 400ms).bytes())

    again = join_v2("ann-again", ann.view.key, 1)
    expect again.view.status == :back and again.view.seat == 0
    expect again.view.packs.size == 16 and again.view.packs.get(0) == [0, 7, 0, 0]
    reply = write_bytes("ann", [], 100ms)
    expect reply.bytes().ends_with(goodbye_frame(:replaced)) and reply.is_closed()

    // Her seat is just as taken while she's away.
    if each(false, true) { close("ann-again") }
    var near_key = copy ann.view.key
    near_key[15] ^= 1
    expect write_bytes("eve", hello_v2(near_key, 0), 1s).bytes() == goodbye_frame(:full)
    expect write_bytes("keyless", "\0\x06\x01TREE\x02", 1s).bytes() == goodbye_frame(:bad_frame)
    expect write_bytes("future", "\0\x06\x01TREE\x03", 1s).bytes() == goodbye_frame(:wrong_version)
    for at, first in others {
      expect not (first + write_bytes("friend-{at}", [], 1ms).bytes()).contains(ann.view.key)
    }
  })
}

test "of connections that race with one key and the same move, one stays, and it's made once" {
  with_server(() => {
    key = copy join_v2("ann").view.key
    bytes = hello_v2(key, 0) + client.move_frame(1, 0, :gather(:plank, 1))
    var rivals = List.filled_by(3, at => Friend { name: "rival-{at}" })
    simulate(only: [], () => tasks.each(edit rivals, (_, rival) => rival.send(bytes)))

    for edit rival in rivals {
      if rival.view.goodbye is none { rival.catch_up() }
    }

    expect rivals.count(rival => rival.view.goodbye == :replaced) == 2
    expect join_v1("bob").view.packs == Map.of_pairs([(0, [1, 0, 0, 0]), (1, [0, 0, 0, 0])])
  })
}

test "tries that were given up on while the server was held up replace nobody, and take no seat" {
  with_server(() => {
    var ann = join_v2("ann")
    main_host().pause(2s)
    try_and_give_up("ann-again", ann.view.key)
    for at in 0..20 { try_and_give_up("stranger-{at}", no_key) }
    wait(2s)

    ann.play([:gather(:plank, 1)])
    expect ann.view.goodbye is none and ann.view.through == 1 and ann.pack() == [1, 0, 0, 0]
    expect join_v1("bob").view.packs.keys() == [0, 1]
  })
}

test "sixteen players who each gave up on a try all get back in" {
  with_server(() => {
    var friends = List.filled_by(16, at => join_v2("friend-{at}"))
    for edit friend in friends { friend.play([:gather(:plank, 10)]) }
    main_host().pause(2s)
    var returned = List<Friend>()
    for friend in friends {
      close(friend.name)
      try_and_give_up("{friend.name}-second", friend.view.key)
      var third = Friend { name: "{friend.name}-third" }
      third.send_only(hello_v2(friend.view.key, 1))
      returned.push(third)
    }

    wait(2s)
    for edit friend in returned {
      friend.catch_up()
      expect friend.view.status == :back
        and friend.pack() == [10, 0, 0, 0]
        and friend.view.goodbye is none
    }
  })
}

test "whenever they come and whatever their keys, tries that were given up on change nothing" (
  tries: [Whose; 4],
  second: Second,
) {
  with_server(() => {
    var ann = join_v2("ann")
    since = checkpoint()
    bob = join_v2("bob")
    close("bob")
    wait(1s * second)

    main_host().pause(1s)
    for at, whose in tries {
      try_and_give_up("try-{at}", match whose {
        :playing => ann.view.key
        :away => bob.view.key
        :nobodys => no_key
      })
    }

    ann.watch(1.5s)
    ann.play([:gather(:plank, 1)])
    expect ann.view.goodbye is none and ann.view.through == 1 and ann.view.packs.keys() == [0, 1]
    ann.watch(time_until(since, 30.5s))
    expect ann.view.packs.keys() == [0]
  })
}

test "a hello with a move after it counts, even if its connection has ended" {
  with_server(() => {
    var ann = join_v2("ann")
    main_host().pause(1s)
    var again = Friend { name: "ann-again" }
    again.send_only(hello_v2(ann.view.key, 0) + client.move_frame(1, 0, :gather(:plank, 1)))
    close("ann-again")
    ann.watch(2s)
    expect ann.view.goodbye == :replaced
    expect join_v1("bob").view.packs.get(0) == [1, 0, 0, 0]
  })
}
