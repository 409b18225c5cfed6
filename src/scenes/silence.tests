// The 30 seconds after a player's last move, whether they're connected or away.
import random
import tasks
import server/scenarios {
  checkpoint, close, main_host, send_sigterm, set_disk_fault, start, wait, write_bytes,
  write_bytes_until,
}
import /src/client { goodbye_frame }
import /src/main { Setup, game_folder, restart, with_server }
import /src/moves { Action }
import /src/plain { past_tip }
import ./friend { join_v1, join_v2, rebuilding, time_until }

with scenarios

// Sends a few moves, less than 30 seconds apart, and then no more. Some are refused, and part of
// the next may come early. Expects a goodbye 30 seconds after the last whole one, and not before.
fn play_and_freeze(name: Str, seed: u64) {
  var rng = random.new(seed), since = checkpoint(), friend = join_v1(name)
  for moves_left in reverse 0..1 + rng.below(4) {
    action: Action = match rng.below(4) {
      0 => :gather(:glass, u16(rng.below(401)))
      1 => :drop(:glass, 1)
      2 => :place(past_tip(1 + rng.below(2)), :glass)
      else => :remove(past_tip(1), :glass, 0)
    }

    frame = friend.predict([action])
    cut = if rng.chance(0.5) { 0 } else { rng.below(frame.size) }
    pause = if moves_left == 0 or rng.chance(0.5) { 29.5s } else { 1s * (2 + rng.below(27)) }
    friend.watch(pause / 2)
    friend.send(frame[..cut])
    friend.watch(time_until(since, pause))
    expect friend.view.goodbye is none
    if moves_left == 0 { break }

    since = checkpoint()
    friend.send(frame[cut..])
    expect friend.view.through == friend.last_number
  }

  friend.watch(time_until(since, 30.5s))
  expect friend.view.goodbye == :silent
}

// Ann leaves with all of the glass. Returns her key, once that has been forgotten.
fn expect_away_for_30_seconds() -> List<u8> {
  var ann = join_v2("ann")
  since = checkpoint()
  ann.play([:gather(:glass, 400)])
  close("ann")

  wait(time_until(since, 29s))
  var bob = join_v1("bob")
  bob.play([:gather(:glass, 1)])
  expect bob.view.packs.get(0) == [0, 0, 0, 400]
    and bob.view.take_backs == [(1, :pile_too_small, 0)]

  wait(time_until(since, 30.5s))
  bob.play([:gather(:glass, 400)])
  expect bob.view.packs == Map.of_pairs([(1, [0, 0, 0, 400])])
  copy ann.view.key
}

fn expect_forgotten(key: [u8]) {
  view = join_v2("stranger", key, 1).view
  expect view.status == :new and view.key != key and view.through == 0
  expect view.seat is some(seat) and view.packs.get(seat) == [0, 0, 0, 0]
}

test "a player who sends no whole move for 30 seconds is sent away, and their pack comes free" {
  with_server(() => {
    (reads_updates, sends_part) = (each(false, true), each(false, true))
    var ann = join_v1("ann")
    since = checkpoint()
    ann.play([:gather(:glass, 400), :place(past_tip(1), :glass)])
    if reads_updates { ann.watch(time_until(since, 20s)) } else { wait(time_until(since, 20s)) }
    if sends_part { ann.send(ann.predict([:gather(:plank, 0)])[..3]) }
    if reads_updates { ann.watch(time_until(since, 29s)) } else { wait(time_until(since, 29s)) }

    var bob = join_v1("bob")
    expect bob.view.packs.get(0) == [0, 0, 0, 399]
    wait(time_until(since, 30.5s))
    bob.play([:gather(:glass, 399)])
    expect bob.view.through == 1 and bob.view.take_backs.is_empty() and bob.view.packs.keys() == [1]
    expect bob.view.blocks == Map.of_pairs([(past_tip(1), :glass)])

    reply = write_bytes("ann", [], 100ms)
    expect reply.bytes().ends_with(goodbye_frame(:silent)) and reply.is_closed()
    expect time_until(since, 31s) >= 0s
    expect join_v1("cat").view.seat == 0
  })
}

test "a watcher who gathers nothing keeps their seat, and one who only says hello doesn't" {
  with_server(() => {
    var ann = join_v1("ann"), bob = join_v1("bob")
    for round in 1..=30 {
      ann.play([:gather(:plank, 0)])
      expect ann.view.through == round and ann.view.take_backs.is_empty()
      expect ann.view.packs.has(1) == (round <= 3)
      ann.watch(10s)
    }

    expect ann.view.goodbye is none and ann.view.packs.keys() == [0]
    bob.catch_up()
    expect bob.view.goodbye == :silent
  })
}

test "each player is sent away 30 seconds after their own last whole move, and not before" (
  seed: u32,
) {
  with_server(() => {
    _ = tasks.map_index(3, at => play_and_freeze("friend-{at}", u64(seed) * 3 + u64(at)))

    // The next tick frees the last seat. Reading an update checks that the supplies add up.
    wait(100ms)
    view = join_v1("late").view
    expect view.seat == 0 and view.packs == Map.of_pairs([(0, [0, 0, 0, 0])])
  })
}

test "nobody is silent while their moves are waiting for a tick" {
  with_server(() => {
    var ann = join_v1("ann")

    // At four removals a tick, these take 35 seconds.
    ann.play(List.filled(2800, Action.remove(past_tip(1), :plank, 0)))
    ann.watch(40s)
    expect ann.view.through == 2800 and ann.view.goodbye is none
    ann.watch(30s)
    expect ann.view.goodbye == :silent
  })
}

test "a silent player loses their seat on time, even while the server is waiting to send to them" {
  with_server(() => {
    var ann = join_v1("ann")
    since = checkpoint()
    ann.play([:gather(:glass, 400)])
    ann.send(ann.predict([:gather(:plank, 0)])[..each(0, 3)])

    // These fill Ann's buffers at about 25 seconds, too late for her to be dropped for not reading.
    wait(14s)
    var bob = join_v1("bob")
    bob.play(rebuilding(200))
    bob.watch(time_until(since, 29.5s))
    expect bob.view.packs.has(0)
    bob.watch(time_until(since, 30.5s))
    expect bob.view.packs.keys() == [1] and bob.view.pile[3] == 400
  })
}

test "a move counts even if the server is held up before it reads the move, or before its tick" {
  with_server(() => {
    var ann = join_v1("ann")
    is_read_first = each(false, true)
    frame = ann.predict([:gather(:glass, 1)])
    if is_read_first {
      ann.view.receive(write_bytes_until("ann", frame, 1ms, _ => true).bytes())
    }

    main_host().pause(40s)
    if not is_read_first { ann.send(frame) }
    expect ann.view.through == 0
    ann.watch(45s)
    expect ann.view.through == 1 and ann.view.goodbye is none
  })
}

test "a player who is away keeps their pack for 30 seconds, and then their key is forgotten" {
  with_server(() => expect_forgotten(expect_away_for_30_seconds()))
}

test "the 30 seconds begin again on coming back, and a silent player isn't left away" {
  with_server(() => {
    var ann = join_v2("ann")
    close("ann")
    wait(25s)
    since = checkpoint()
    ann.come_back(0)
    ann.watch(time_until(since, 29.5s))
    expect ann.view.status == :back and ann.view.goodbye is none
    ann.watch(time_until(since, 30.5s))
    expect ann.view.goodbye == :silent
    expect_forgotten(ann.view.key)
  })
}

test "a player who is away has 30 seconds from a restart, however long the server was down" {
  with_server(Setup { data: game_folder }, () => {
    var ann = join_v2("ann")
    ann.play([:gather(:glass, 400)])
    close("ann")
    wait(20s)
    send_sigterm()
    wait(1h)
    start([])

    is_in_time = each(true, false)
    wait(if is_in_time { 29s } else { 30.5s })
    ann.come_back(1)
    expect ann.view.status == if is_in_time { :back } else { :new }
    expect ann.view.packs.get(0) == [0, 0, 0, if is_in_time { 400 } else { 0 }]
  })
}

test "a forgotten key stays forgotten after a restart" {
  with_server(Setup { data: game_folder }, () => {
    key = expect_away_for_30_seconds()
    restart(:power_cut)
    expect_forgotten(key)
  })
}

test "a key that runs out with nobody watching stays forgotten too" {
  with_server(Setup { data: game_folder }, () => {
    key = copy join_v2("ann").view.key
    close("ann")
    wait(30.5s)
    restart(:power_cut)
    expect_forgotten(key)
  })
}

test "a player isn't told that they were silent until a power cut can't bring them back" {
  with_server(Setup { data: game_folder }, () => {
    var ann = join_v2("ann")
    ann.watch(29s)
    set_disk_fault(:slow(200ms))
    while ann.view.goodbye is none { ann.send_only([]) }
    expect ann.view.goodbye == :silent
    restart(:power_cut)
    set_disk_fault(:ok)
    expect_forgotten(ann.view.key)
  })
}
