// Runs the real main on a simulated network and clock. These tests are of its options, and of how
// it starts and stops. The other scenes are in scenes/, by subject.
import random
import tasks
import server/scenarios {
  DiskFault, checkpoint, close, kill, main_host, power_loss, read_file, read_file_bytes,
  run_command, send_sigterm, set_disk_fault, start, wait, write_bytes, write_bytes_until,
  write_file,
}
import ./client { View, goodbye_frame, hello_v1, hello_v2 }
import ./materials { Material }
import ./moves { Action, Refusal }
import ./plain { at_xy, past_tip }
import ./space { Cell }
import ./scenes/friend { Friend, bob_takes, join_v1, join_v2, no_key, rebuilding, time_until }

with scenarios

// The options that a test gives the server. Each that's none is left out.
pub data Setup { calm: Int? = none, data: Text? = none, pack: Int? = none }

// No gust comes in the first 500 seconds.
pub const long_calm = 1000

pub const game_folder = "games/ours"

pub fn Setup.options(self) -> List<Text> {
  var options: List<Text> = ["--listen", "127.0.0.1:8090"]
  if @calm is some(seconds) { options.extend(["--calm", "{seconds}"]) }
  if @data is some(folder) { options.extend(["--data", folder]) }
  if @pack is some(size) { options.extend(["--pack", "{size}"]) }
  options
}

pub fn with_server(setup: Setup = Setup {}, scenario: fn()) {
  scenarios.run(main, settings: setup.options(), scenario)
}

pub type Stop = kill | power_cut | orderly

pub fn restart(stop: Stop) {
  match stop {
    :kill => kill()
    :power_cut => power_loss()
    :orderly => send_sigterm()
  }

  start([])
}

test "there are twenty ticks a second, and --calm says how soon a gust comes" {
  with_server(Setup { calm: 1000 }, () => {
    var ann = join_v1("ann")
    expect 10_000 <= ann.view.tick + ann.view.ticks_to_change <= 30_000
    wait(10s)
    ann.catch_up()
    expect ann.view.tick == 200
  })
}

test "a calm that isn't from 1 to 86,400 seconds is a bad option" {
  with_server(() => {
    result = run_command("--listen 127.0.0.1:8091 --calm {each("0", "86401", "many")}")
    expect result.exit_code == 2 and result.stderr.contains("--calm") and result.stdout.is_empty()
  })
}

test "a pack size that isn't from 1 to 4,000 is a bad option" {
  with_server(() => {
    size = each("0", "4001", "many", "-1", "1.5", "65636", "''", "")
    result = run_command("--listen 127.0.0.1:8091 --pack {size}")
    expect result.exit_code == 2 and result.stderr.contains("--pack") and result.stdout.is_empty()
  })
}

test "a second server on the same port exits, and the first plays on" {
  with_server(() => {
    var ann = join_v2("ann")
    expect run_command("--listen 127.0.0.1:8090").exit_code == 1
    expect ann.refusal_of(:gather(:plank, 1)) is none
  })
}

test "a shutdown says goodbye, and doesn't wait" {
  with_server(() => {
    var ann = join_v1("ann")
    since = checkpoint()
    send_sigterm()
    expect since.exit_codes() == [0]
    expect checkpoint().at - since.at < 500
    ann.catch_up()
    expect ann.view.goodbye == :shutting_down
  })
}

test "of friends who race for one cell, exactly one wins, and all see that block" {
  with_server(() => {
    var friends = [join_v1("ann"), join_v1("bob"), join_v1("cat")]
    simulate(only: [], () => tasks.each(edit friends, (at, friend) => {
      material = Material.all[at]
      friend.play([:gather(material, 1), :place(past_tip(1), material)])
    }))

    expect friends.count(friend => friend.view.take_backs == [(2, :occupied, 0)]) == 2
    winner =
      friends.find_where(friend => friend.view.take_backs.is_empty()) else panic("nobody won")
    for edit friend in friends {
      friend.catch_up()
      expect friend.view.blocks == Map.of_pairs([(past_tip(1), Material.all[winner])])
    }
  })
}

test "a lost race takes back just what depended on it, however many ticks that arrives over" {
  with_server(() => {
    var ann = join_v1("ann"), bob = join_v1("bob")
    ann.play([:gather(:plank, 9), :place(past_tip(1), :plank)])

    // Ann makes all of these before she hears of Bob's glass.
    lost = ann.predict([:place(past_tip(2), :plank), :place(past_tip(3), :plank)])
    delayed = ann.predict([:place(past_tip(1, 1), :plank), :place(past_tip(4), :plank)])
    bob.play([:gather(:glass, 1), :place(past_tip(2), :glass)])
    ann.send(lost)
    ann.send(delayed)

    expect ann.view.through == 6
    expect ann.view.take_backs == [(3, :occupied, 0), (4, :unsupported, 3), (6, :unsupported, 3)]
    expect ann.view.blocks.size == 3 and ann.view.packs.get(0) == [7, 0, 0, 0]
  })
}

test "a player who sends no whole move for 30 seconds is sent away, and their pack comes free" {
  with_server(() => {
    (reads_updates, sends_part) = (each(false, true), each(false, true))
    var ann = join_v1("ann")
    since = checkpoint()
    ann.play([:gather(:glass, 400), :place(past_tip(1), :glass)])
    if reads_updates { ann.watch(time_until(since, 20s)) } else { wait(time_until(since, 20s)) }
    if sends_part { ann.send(ann.predict([:gather(:plank, 0)])[..3]) }
    if reads_updates { ann.watch(time_until(since, 29s)) } else { wait(time_until(since, 29s)) }

    var bob = join_v1("bob")
    expect bob.view.packs.get(0) == [0, 0, 0, 399]
    wait(time_until(since, 30.5s))
    bob.play([:gather(:glass, 399)])
    expect bob.view.through == 1 and bob.view.take_backs.is_empty() and bob.view.packs.keys() == [1]
    expect bob.view.blocks == Map.of_pairs([(past_tip(1), :glass)])

    reply = write_bytes("ann", [], 100ms)
    expect reply.bytes().ends_with(goodbye_frame(:silent)) and reply.is_closed()
    expect time_until(since, 31s) >= 0s
    expect join_v1("cat").view.seat == 0
  })
}

test "a watcher who gathers nothing keeps their seat, and one who only says hello doesn't" {
  with_server(() => {
    var ann = join_v1("ann"), bob = join_v1("bob")
    for round in 1..=30 {
      ann.play([:gather(:plank, 0)])
      expect ann.view.through == round and ann.view.take_backs.is_empty()
      expect ann.view.packs.has(1) == (round <= 3)
      ann.watch(10s)
    }

    expect ann.view.goodbye is none and ann.view.packs.keys() == [0]
    bob.catch_up()
    expect bob.view.goodbye == :silent
  })
}

// Sends a few moves, less than 30 seconds apart, and then no more. Some are refused, and part of
// the next may come early. Expects a goodbye 30 seconds after the last whole one, and not before.
fn play_and_freeze(name: Str, seed: u64) {
  var rng = random.new(seed), since = checkpoint(), friend = join_v1(name)
  for moves_left in reverse 0..1 + rng.below(4) {
    action: Action = match rng.below(4) {
      0 => :gather(:glass, u16(rng.below(401)))
      1 => :drop(:glass, 1)
      2 => :place(past_tip(1 + rng.below(2)), :glass)
      else => :remove(past_tip(1), :glass, 0)
    }

    frame = friend.predict([action])
    cut = if rng.chance(0.5) { 0 } else { rng.below(frame.size) }
    pause = if moves_left == 0 or rng.chance(0.5) { 29.5s } else { 1s * (2 + rng.below(27)) }
    friend.watch(pause / 2)
    friend.send(frame[..cut])
    friend.watch(time_until(since, pause))
    expect friend.view.goodbye is none
    if moves_left == 0 { break }

    since = checkpoint()
    friend.send(frame[cut..])
    expect friend.view.through == friend.last_number
  }

  friend.watch(time_until(since, 30.5s))
  expect friend.view.goodbye == :silent
}

test "each player is sent away 30 seconds after their own last whole move, and not before" (
  seed: u32,
) {
  with_server(() => {
    _ = tasks.map_index(3, at => play_and_freeze("friend-{at}", u64(seed) * 3 + u64(at)))

    // The next tick frees the last seat. Reading an update checks that the supplies add up.
    wait(100ms)
    view = join_v1("late").view
    expect view.seat == 0 and view.packs == Map.of_pairs([(0, [0, 0, 0, 0])])
  })
}

test "nobody is silent while their moves are waiting for a tick" {
  with_server(() => {
    var ann = join_v1("ann")

    // At four removals a tick, these take 35 seconds.
    ann.play(List.filled(2800, Action.remove(past_tip(1), :plank, 0)))
    ann.watch(40s)
    expect ann.view.through == 2800 and ann.view.goodbye is none
    ann.watch(30s)
    expect ann.view.goodbye == :silent
  })
}

test "a silent player loses their seat on time, even while the server is waiting to send to them" {
  with_server(() => {
    var ann = join_v1("ann")
    since = checkpoint()
    ann.play([:gather(:glass, 400)])
    ann.send(ann.predict([:gather(:plank, 0)])[..each(0, 3)])

    // These fill Ann's buffers at about 25 seconds, too late for her to be dropped for not reading.
    wait(14s)
    var bob = join_v1("bob")
    bob.play(rebuilding(200))
    bob.watch(time_until(since, 29.5s))
    expect bob.view.packs.has(0)
    bob.watch(time_until(since, 30.5s))
    expect bob.view.packs.keys() == [1] and bob.view.pile[3] == 400
  })
}

test "a move counts even if the server is held up before it reads the move, or before its tick" {
  with_server(() => {
    var ann = join_v1("ann")
    is_read_first = each(false, true)
    frame = ann.predict([:gather(:glass, 1)])
    if is_read_first {
      ann.view.receive(write_bytes_until("ann", frame, 1ms, _ => true).bytes())
    }

    main_host().pause(40s)
    if not is_read_first { ann.send(frame) }
    expect ann.view.through == 0
    ann.watch(45s)
    expect ann.view.through == 1 and ann.view.goodbye is none
  })
}

test "a version 2 newcomer gets a key of their own, whatever they asked for" {
  with_server(() => {
    asked = List.filled(16, each(u8(0), 9))
    (ann, bob) = (join_v2("ann", asked, 5), join_v2("bob", asked))
    for view in [ann.view, bob.view] {
      expect view.status == :new and view.through == 0 and view.take_backs.is_empty()
      expect view.key.size == 16 and view.key != asked
    }

    expect ann.view.key != bob.view.key and ann.view.seat == 0 and bob.view.seat == 1
    expect join_v1("cat").view.status is none
  })
}

// `interrupt` runs once Ann's four moves are judged, and she hasn't read the verdict.
fn expect_missed_verdict(interrupt: fn()) {
  var ann = join_v2("ann")
  key = copy ann.view.key
  plank = Action.place(past_tip(1), :plank)
  ann.send_only(ann.predict([:gather(:plank, 5), plank, plank, :place(past_tip(14), :plank)]))
  expect ann.view.through == 0
  wait(200ms)
  interrupt()

  refused: List<(u32, Refusal, u32)> = [(3, :occupied, 0), (4, :unsupported, 0)]
  for (heard, known) in [(u32(0), 0), (3, 1), (4, 2), (99, 2), (0, 0)] {
    ann.come_back(heard)
    expect ann.view.status == :back and ann.view.key == key and ann.view.seat == 0
    expect ann.view.through == 4 and ann.view.take_backs == refused[known..]
    expect ann.pack() == [4, 0, 0, 0] and ann.view.blocks == Map.of_pairs([(past_tip(1), :plank)])
  }

  ann.send(client.move_frame(4, 0, :gather(:plank, 1)))
  expect ann.view.goodbye == :bad_frame
  expect join_v1("bob").view.packs.get(0) == [4, 0, 0, 0]

  ann.come_back(4)
  ann.play([:gather(:plank, 1)])
  expect ann.view.status == :back and ann.view.through == 5 and ann.pack() == [5, 0, 0, 0]
}

test "a player who is cut off before a verdict is told of it when they come back" {
  with_server(() => expect_missed_verdict(() => close("ann")))
}

// Ann sends 1,000 gathers, which take 16 ticks. `interrupt` runs after `pause`, and she then comes
// back on a second connection.
fn expect_burst_made_once(pause: Duration, interrupt: fn()) {
  var ann = join_v2("ann")
  gathers = List.filled(1000, Action.gather(:plank, 1))
  ann.send_only(ann.predict(gathers))
  ann.watch(pause)
  interrupt()

  heard = ann.view.through
  ann.come_back(heard)
  through = ann.view.through
  expect ann.view.status == :back and through >= heard and ann.pack() == [u16(through), 0, 0, 0]
  ann.play(gathers[through..])
  ann.watch(1s)
  expect ann.view.through == 1000
    and ann.pack() == [1000, 0, 0, 0]
    and ann.view.take_backs.is_empty()
}

type Pause = Int where 1 <= it <= 900

test "a burst that's cut off or replaced at any moment is made exactly once" (
  ms: Pause,
  is_cut: Bool,
) {
  with_server(() => expect_burst_made_once(1ms * ms, () => if is_cut { close("ann") }))
}

test "a known key gets into a full server and replaces its connection, and no other key does" {
  with_server(() => {
    var ann = join_v2("ann")
    ann.play([:gather(:rope, 7)])
    others = List.filled_by(15, at => write_bytes("friend-{at}", hello_v1, 400ms).bytes())

    again = join_v2("ann-again", ann.view.key, 1)
    expect again.view.status == :back and again.view.seat == 0
    expect again.view.packs.size == 16 and again.view.packs.get(0) == [0, 7, 0, 0]
    reply = write_bytes("ann", [], 100ms)
    expect reply.bytes().ends_with(goodbye_frame(:replaced)) and reply.is_closed()

    // Her seat is just as taken while she's away.
    if each(false, true) { close("ann-again") }
    var near_key = copy ann.view.key
    near_key[15] ^= 1
    expect write_bytes("eve", hello_v2(near_key, 0), 1s).bytes() == goodbye_frame(:full)
    expect write_bytes("keyless", "\0\x06\x01TREE\x02", 1s).bytes() == goodbye_frame(:bad_frame)
    expect write_bytes("future", "\0\x06\x01TREE\x03", 1s).bytes() == goodbye_frame(:wrong_version)
    for at, first in others {
      expect not (first + write_bytes("friend-{at}", [], 1ms).bytes()).contains(ann.view.key)
    }
  })
}

test "of connections that race with one key and the same move, one stays, and it's made once" {
  with_server(() => {
    key = copy join_v2("ann").view.key
    bytes = hello_v2(key, 0) + client.move_frame(1, 0, :gather(:plank, 1))
    var rivals = List.filled_by(3, at => Friend { name: "rival-{at}" })
    simulate(only: [], () => tasks.each(edit rivals, (_, rival) => rival.send(bytes)))

    for edit rival in rivals {
      if rival.view.goodbye is none { rival.catch_up() }
    }

    expect rivals.count(rival => rival.view.goodbye == :replaced) == 2
    expect join_v1("bob").view.packs == Map.of_pairs([(0, [1, 0, 0, 0]), (1, [0, 0, 0, 0])])
  })
}

// Ann leaves with all of the glass. Returns her key, once that has been forgotten.
fn expect_away_for_30_seconds() -> List<u8> {
  var ann = join_v2("ann")
  since = checkpoint()
  ann.play([:gather(:glass, 400)])
  close("ann")

  wait(time_until(since, 29s))
  var bob = join_v1("bob")
  bob.play([:gather(:glass, 1)])
  expect bob.view.packs.get(0) == [0, 0, 0, 400]
    and bob.view.take_backs == [(1, :pile_too_small, 0)]

  wait(time_until(since, 30.5s))
  bob.play([:gather(:glass, 400)])
  expect bob.view.packs == Map.of_pairs([(1, [0, 0, 0, 400])])
  copy ann.view.key
}

fn expect_forgotten(key: [u8]) {
  view = join_v2("stranger", key, 1).view
  expect view.status == :new and view.key != key and view.through == 0
  expect view.seat is some(seat) and view.packs.get(seat) == [0, 0, 0, 0]
}

test "a player who is away keeps their pack for 30 seconds, and then their key is forgotten" {
  with_server(() => expect_forgotten(expect_away_for_30_seconds()))
}

test "the 30 seconds begin again on coming back, and a silent player isn't left away" {
  with_server(() => {
    var ann = join_v2("ann")
    close("ann")
    wait(25s)
    since = checkpoint()
    ann.come_back(0)
    ann.watch(time_until(since, 29.5s))
    expect ann.view.status == :back and ann.view.goodbye is none
    ann.watch(time_until(since, 30.5s))
    expect ann.view.goodbye == :silent
    expect_forgotten(ann.view.key)
  })
}

fn expect_last_1024_refusals(interrupt: fn()) {
  var ann = join_v2("ann")
  ann.play(List.filled(1025, Action.drop(:plank, 1)))
  ann.watch(1s)
  told = copy ann.view.take_backs
  expect told == List.filled_by(1025, at => (u32(at + 1), Refusal.not_carried, u32(0)))
  interrupt()

  ann.come_back(1)
  expect ann.view.status == :back and ann.view.through == 1025 and ann.view.take_backs == told[1..]
  ann.come_back(0)
  expect ann.view.status == :back_with_gaps
    and ann.view.through == 1025
    and ann.view.take_backs.is_empty()
}

test "a player who has missed more than 1,024 refusals is back with gaps" {
  with_server(() => expect_last_1024_refusals(() => {}))
}

test "a player who comes back still owns their blocks" {
  with_server(() => {
    var ann = join_v2("ann")
    ann.play([:gather(:plank, 1), :place(past_tip(1), :plank)])
    ann.come_back(2)
    ann.send(client.move_frame(3, 0, :remove(past_tip(1), :plank, 0)))
    expect ann.view.through == 3 and ann.view.take_backs.is_empty() and ann.pack() == [1, 0, 0, 0]
  })
}

test "a restart has all that the players were told, and a version 1 player has left" {
  with_server(Setup { data: game_folder }, () => {
    var ann = join_v2("ann"), bob = join_v1("bob")
    bob.play_until_verdict([:gather(:rope, 10)])
    ann.play_until_verdict([
      :gather(:plank, 50),
      :place(past_tip(1), :plank),
      :place(past_tip(2), :plank),
    ])

    restart(each(Stop.all))
    view = join_v1("cat").view
    expect view.seat == 1 and view.tick > max(ann.view.tick, bob.view.tick) and view.wind == 0
    expect view.blocks == Map.of_pairs([(past_tip(1), :plank), (past_tip(2), :plank)])
    expect view.packs == Map.of_pairs([(0, [48, 0, 0, 0]), (1, [0, 0, 0, 0])])
    expect view.pile == [1950, 600, 1000, 400]

    ann.come_back(3)
    expect ann.view.seat == 0 and ann.view.status == :back and ann.view.through == 3
    expect ann.view.take_backs.is_empty()
  })
}

test "a missed verdict outlasts a restart" {
  with_server(
    Setup { data: game_folder },
    () => expect_missed_verdict(() => restart(each(Stop.all))),
  )
}

test "the last 1,024 refusals outlast a restart, and so does the gap before them" {
  with_server(
    Setup { data: game_folder },
    () => expect_last_1024_refusals(() => restart(:power_cut)),
  )
}

test "a burst is made exactly once, whenever the server stops" (ms: Pause, stop: Stop) {
  with_server(
    Setup { data: game_folder },
    () => expect_burst_made_once(1ms * ms, () => restart(stop)),
  )
}

test "a forgotten key stays forgotten after a restart" {
  with_server(Setup { data: game_folder }, () => {
    key = expect_away_for_30_seconds()
    restart(:power_cut)
    expect_forgotten(key)
  })
}

test "a key that runs out with nobody watching stays forgotten too" {
  with_server(Setup { data: game_folder }, () => {
    key = copy join_v2("ann").view.key
    close("ann")
    wait(30.5s)
    restart(:power_cut)
    expect_forgotten(key)
  })
}

test "a player isn't told that they were silent until a power cut can't bring them back" {
  with_server(Setup { data: game_folder }, () => {
    var ann = join_v2("ann")
    ann.watch(29s)
    set_disk_fault(:slow(200ms))
    while ann.view.goodbye is none { ann.send_only([]) }
    expect ann.view.goodbye == :silent
    restart(:power_cut)
    set_disk_fault(:ok)
    expect_forgotten(ann.view.key)
  })
}

test "a player who is away has 30 seconds from a restart, however long the server was down" {
  with_server(Setup { data: game_folder }, () => {
    var ann = join_v2("ann")
    ann.play([:gather(:glass, 400)])
    close("ann")
    wait(20s)
    send_sigterm()
    wait(1h)
    start([])

    is_in_time = each(true, false)
    wait(if is_in_time { 29s } else { 30.5s })
    ann.come_back(1)
    expect ann.view.status == if is_in_time { :back } else { :new }
    expect ann.view.packs.get(0) == [0, 0, 0, if is_in_time { 400 } else { 0 }]
  })
}

test "after a restart, a block is still its builder's, and still unseen by their friends" {
  with_server(Setup { data: game_folder }, () => {
    var ann = join_v2("ann"), bob = join_v1("bob")
    ann.play([:gather(:plank, 1), :place(past_tip(1), :plank)])
    bob.play([:gather(:glass, 1), :place(past_tip(1, 1), :glass)])
    restart(:kill)

    ann.come_back(2)
    first_tick = ann.view.tick
    ann.send(client.move_frame(3, 0, :remove(past_tip(1), :plank, 1)))
    expect ann.view.take_backs == [(3, :would_collapse, 0)]

    // Cat gets Bob's seat, but not his glass.
    var cat = join_v1("cat")
    cat.send(client.move_frame(1, 0, :remove(past_tip(1, 1), :glass, 0)))
    expect cat.view.seat == 1 and cat.view.take_backs == [(1, :gone, 0)]

    ann.send(client.move_frame(4, first_tick, :remove(past_tip(1), :plank, 1)))
    expect ann.view.through == 4 and ann.view.take_backs.size == 1
    expect ann.view.blocks.is_empty() and ann.view.fell == [(past_tip(1, 1), :glass)]
  })
}

test "tick numbers go up across restarts, even after a long quiet spell" {
  with_server(Setup { data: game_folder }, () => {
    var last: u64 = 0
    for round, seconds in [0, 60, 0] {
      var ann = join_v1("ann-{round}")
      expect ann.view.tick > last
      for _ in 0..seconds / 20 {
        ann.play([:gather(:plank, 0)])
        ann.watch(20s)
      }

      last = ann.view.tick
      restart(:power_cut)
    }
  })
}

test "without --data nothing is written, and a restart begins with a bare tree and no keys" {
  with_server(() => {
    var ann = join_v2("ann")
    ann.play([:gather(:plank, 9), :place(past_tip(1), :plank)])
    restart(:orderly)
    ann.come_back(2)
    expect ann.view.status == :new and ann.view.blocks.is_empty() and ann.pack() == [0, 0, 0, 0]
    expect main_host().edit_disk(disk => disk.files.is_empty())
  })
}

test "a slow disk delays the verdicts, but not the ticks or the moves that each one takes" {
  with_server(Setup { data: game_folder }, () => {
    var ann = join_v2("ann")
    set_disk_fault(:slow(each(30ms, 200ms)))
    (since, first_tick) = (checkpoint(), ann.view.tick)

    // At 64 a tick, these take four seconds.
    ann.play_until_verdict(List.filled(80 * 64, Action.gather(:plank, 0)))
    expect time_until(since, 5s) >= 0s and 80 <= ann.view.tick - first_tick <= 84
  })
}

test "nobody is told of a move, or of a version 2 seat, until it has been saved" {
  with_server(Setup { data: game_folder }, () => {
    var ann = join_v2("ann"), bob = join_v1("bob")
    set_disk_fault(:slow(4s))
    ann.send_only(ann.predict([:gather(:plank, 1), :place(past_tip(1), :plank)]))
    var cat = Friend { name: "cat" }
    cat.send_only(hello_v2(no_key, 0))
    wait(3s)
    for friend in [ann, bob, cat] { expect write_bytes(friend.name, [], 1ms).bytes().is_empty() }

    set_disk_fault(:ok)
    cat.watch(10s)
    ann.catch_up()
    expect ann.view.through == 2 and cat.view.status == :new and cat.view.blocks.size == 1
  })
}

test "a stop in the middle of a save is still an orderly one" {
  with_server(Setup { data: game_folder }, () => {
    var ann = join_v2("ann")
    set_disk_fault(:slow(300ms))
    ann.send_only(ann.predict([:gather(:plank, 1)]))
    since = checkpoint()
    send_sigterm()
    expect since.exit_codes() == [0]

    set_disk_fault(:ok)
    start([])
    ann.come_back(0)
    expect ann.view.status == :back and ann.pack() == [u16(ann.view.through), 0, 0, 0]
  })
}

const saved_file = "{game_folder}/treehouse"

// Starts another server, and expects it to say this and exit with 1.
fn expect_no_start(folder: Str, reason: Str) {
  result = run_command("--listen 127.0.0.1:8091 --data {folder}")
  expect result.exit_code == 1 and result.stderr.contains(reason) and result.stdout.is_empty()
}

test "a second server on the same folder exits, and the first plays on" {
  with_server(Setup { data: game_folder }, () => {
    var ann = join_v2("ann")
    expect_no_start(game_folder, "in use by another server")
    ann.play([:gather(:plank, 1)])
    expect ann.view.through == 1 and ann.pack() == [1, 0, 0, 0]
  })
}

test "a server whose folder is an ordinary file exits, and leaves the file as it was" {
  with_server(Setup { data: game_folder }, () => {
    write_file("letter", "Dear Ann")
    expect_no_start(each("letter", "letter/below"), "letter")
    expect read_file("letter") == "Dear Ann"
  })
}

test "a server whose save is damaged exits, and leaves the save as it was" {
  with_server(Setup { data: game_folder }, () => {
    var ann = join_v2("ann")
    ann.play([:gather(:plank, 1), :place(past_tip(1), :plank)])
    send_sigterm()

    whole = read_file_bytes(saved_file) else panic("the game was saved")
    var flipped = copy whole
    flipped[whole.size / 2] ^= 1
    damaged = each(flipped, copy whole[..whole.size - 1], [], List.filled(whole.size, u8(0)))
    write_file(saved_file, damaged)
    expect_no_start(game_folder, "is damaged")
    expect read_file_bytes(saved_file) == damaged
  })
}

test "a move that can't be saved gets no verdict, and the server exits and keeps the rest" {
  with_server(Setup { data: game_folder }, () => {
    var ann = join_v2("ann")
    ann.play([:gather(:plank, 5)])
    since = checkpoint()
    set_disk_fault(each(DiskFault.full, :error))
    ann.play([:place(past_tip(1), :plank)])
    expect ann.view.through == 1 and ann.view.blocks.is_empty()
    expect since.exit_codes() == [1] and since.was_logged("can't save the game")
    expect_no_start(game_folder, game_folder)

    set_disk_fault(:ok)
    start([])
    ann.come_back(1)
    expect ann.view.status == :back and ann.view.through == 1 and ann.pack() == [5, 0, 0, 0]
  })
}

// Every third is refused, and the others build a pier, a plank at a time.
fn pier_moves(length: Int, up: Int) -> List<Action> {
  List.filled_by(length, at => at).flat_map(at => {
    [Action.gather(:plank, 1), :drop(:glass, 1), :place(Cell { x: 30 - at, y: up, z: 32 }, :plank)]
  })
}

test "whatever fails, each player gets back all that they were told, and each move is made once" {
  with_server(Setup { data: game_folder }, () => {
    var friends = [join_v2("ann"), join_v2("bob")]
    plans = [pier_moves(2, 2), pier_moves(2, 4)]
    simulate(() => {
      tasks.each(edit friends, (at, friend) => {
        for part in plans[at].chunks(3) {
          if friend.view.through == friend.last_number { friend.play(part) }
        }
      })

      power_loss()
    })

    start([])
    (seen_tick, seen_blocks) = (
      friends.map(friend => friend.view.tick),
      friends.flat_map(friend => friend.view.blocks.keys()),
    )

    for at, edit friend in friends {
      before = copy friend.view
      friend.come_back(before.through)
      expect friend.view.status == :back and friend.view.through >= before.through
      expect seen_tick.all(tick => friend.view.tick > tick)
      expect seen_blocks.all(cell => friend.view.blocks.has(cell))

      friend.play(plans[at][friend.view.through..])
      expect friend.view.through == 6 and friend.pack() == [0, 0, 0, 0]
      expect before.take_backs + friend.view.take_backs
        == [(2, :not_carried, 0), (5, :not_carried, 0)]
    }

    expect friends[1].view.blocks.size == 4
  })
}

test "every welcome is followed at once by the pack size, if there is one" {
  choices: List<(Int?, List<u8>)> = [
    (100, [0, 3, 0x89, 0, 0x64]),
    (4000, [0, 3, 0x89, 0x0f, 0xa0]),
    (none, []),
  ]
  (size, frame) = each(choices)
  with_server(Setup { calm: long_calm, pack: size }, () => {
    var ann = View {}
    bobs = write_bytes("bob", hello_v1, 400ms).bytes()
    anns = write_bytes("ann", hello_v2(no_key, 0), 400ms).bytes()
    ann.receive(anns)
    close("ann")
    anns_again = write_bytes("ann-again", hello_v2(ann.key, 0), 400ms).bytes()

    expect_after_welcome(bobs, frame, [0x84, 0x86])
    expect_after_welcome(anns, frame, [0x88, 0x84, 0x86])
    expect_after_welcome(anns_again, frame, [0x88, 0x84, 0x86])
  })
}

// Expects a welcome, then just these bytes, and then frames of these kinds.
fn expect_after_welcome(reply: [u8], bytes: [u8], kinds: [u8]) {
  expect reply[..3] == [0, 86, 0x81] and reply[88..].starts_with(bytes)
  expect client.frame_kinds(reply[88 + bytes.size..]) == kinds
}

test "a gather that doesn't fit is refused as pack full, even after its player comes back" {
  with_server(Setup { calm: long_calm, pack: 100 }, () => {
    var ann = join_v2("ann"), bob = join_v1("bob")
    expect ann.refusal_of(:gather(:plank, 101)) == :pack_full
    expect ann.refusal_of(:gather(:glass, 400)) == :pack_full
    expect ann.refusal_of(:gather(:glass, 401)) == :pile_too_small
    expect ann.refusal_of(:gather(:plank, 60)) is none
    expect ann.refusal_of(:gather(:rope, 40)) is none
    expect ann.refusal_of(:gather(:glass, 1)) == :pack_full

    close("ann")
    ann.come_back(6)
    expect ann.refusal_of(:gather(:glass, 1)) == :pack_full
    expect ann.refusal_of(:gather(:glass, 0)) is none
    expect bob.refusal_of(:gather(:plank, 100)) is none
    expect bob.refusal_of(:gather(:thatch, 1)) == :pack_full
    expect bob.view.pile == [1840, 560, 1000, 400]
  })
}

test "a gather is made once a later placement in its tick makes room" {
  with_server(Setup { calm: long_calm, pack: 100 }, () => {
    var ann = join_v2("ann")
    ann.play([:gather(:plank, 100)])
    ann.play([:gather(:glass, 1), :place(past_tip(1), :plank), :place(past_tip(2), :glass)])
    expect ann.view.through == 4 and ann.view.take_backs.is_empty()
    expect ann.view.packs.get(0) == [99, 0, 0, 0]
  })
}

test "a removal goes into a full pack, which has no room until it's below its size" {
  with_server(Setup { calm: long_calm, pack: 100 }, () => {
    var ann = join_v2("ann")
    expect ann.refusal_of(:gather(:plank, 100)) is none
    expect ann.refusal_of(:place(past_tip(1), :plank)) is none
    expect ann.refusal_of(:gather(:plank, 1)) is none
    expect ann.refusal_of(:remove(past_tip(1), :plank, 0)) is none
    expect ann.pack() == [101, 0, 0, 0]
    expect ann.refusal_of(:gather(:plank, 0)) is none
    expect ann.refusal_of(:drop(:plank, 1)) is none
    expect ann.refusal_of(:gather(:rope, 1)) == :pack_full
    expect ann.refusal_of(:drop(:plank, 1)) is none
    expect ann.refusal_of(:gather(:rope, 2)) == :pack_full
    expect ann.refusal_of(:gather(:rope, 1)) is none
  })
}

test "each start sets the size afresh, and keeps the saved packs and refusals whole" {
  unlimited = Setup { calm: long_calm, data: game_folder }
  with_server(unlimited, () => {
    var ann = join_v2("ann")
    ann.play([:gather(:glass, 400)])

    start(Setup { ..unlimited, pack: 100 }.options())
    ann.come_back(1)
    expect ann.view.status == :back and ann.view.packs.get(0) == [0, 0, 0, 400]
    expect ann.view.pack_size == 100
    expect ann.refusal_of(:gather(:plank, 1)) == :pack_full

    start(unlimited.options())
    ann.come_back(1)
    expect ann.view.status == :back and ann.view.take_backs == [(2, :pack_full, 0)]
    expect ann.view.pack_size is none
    expect ann.refusal_of(:gather(:plank, 2000)) is none
  })
}

test "the smallest pack holds one block" {
  with_server(Setup { calm: long_calm, pack: 1 }, () => {
    var ann = join_v2("ann")
    expect ann.refusal_of(:gather(:plank, 2)) == :pack_full
    expect ann.refusal_of(:gather(:plank, 1)) is none
  })
}

test "the largest pack holds the whole supply, and so does one with no size" {
  with_server(Setup { calm: long_calm, pack: each(some(4000), none) }, () => {
    var ann = join_v2("ann")
    for material in Material.all {
      expect ann.refusal_of(:gather(material, material.supply)) is none
    }

    expect ann.view.packs.get(0) == [2000, 600, 1000, 400]
  })
}

test "newcomers who only gather never carry more than the size, however they come back" (
  seed: u32,
) {
  with_server(Setup { calm: long_calm, data: game_folder, pack: 100 }, () => {
    var friends = [join_v2("ann"), join_v2("bob")]
    for round, stop in Stop.all {
      tasks.each(edit friends, (at, friend) => {
        var rng = random.new(u64(seed) * 6 + u64(2 * round + at))
        friend.come_back(friend.view.through)
        gathers =
          List.filled_by(6, _ => Action.gather(Material.all[rng.below(4)], u16(rng.below(30))))
        friend.send_only(friend.predict(gathers))
        friend.watch(1ms * (1 + rng.below(100)))
        if rng.chance(0.5) { close(friend.name) }
        friend.come_back(friend.view.through)
        friend.play(gathers)
        expect friend.view.status == :back and friend.view.through == friend.last_number
        expect friend.view.packs.all((_, pack) => pack.sum() <= 100)
      })

      restart(stop)
    }
  })
}

// Her pack is full of planks, and Bob has just taken the cell at the tip.
fn ann_with_full_pack() -> Friend {
  var ann = join_v2("ann")
  ann.play([:gather(:plank, 100)])
  bob_takes(at_xy(47, 12))
  ann
}

type Pace = one_tick | own_ticks | cut_off

test "a lost cell doesn't cancel the gather that needed its room, or what's built with that" {
  with_server(Setup { calm: long_calm, pack: 100 }, () => {
    var ann = ann_with_full_pack()
    actions: List<Action> = [
      :place(at_xy(47, 12), :plank),
      :gather(:rope, 1),
      :place(at_xy(41, 13), :rope),
    ]
    frames = actions.map(action => ann.predict([action]))
    match each(Pace.all) {
      :one_tick => ann.send(frames.join([]))
      :own_ticks => for frame in frames { ann.send(frame) }
      :cut_off => {
        ann.send(frames[0])
        close("ann")
        ann.come_back(1)
        ann.send(frames[1] + frames[2])
      }
    }

    expect ann.view.through == 4 and ann.view.take_backs == [(2, :occupied, 0)]
    expect ann.view.blocks.get(at_xy(41, 13)) == :rope and ann.pack() == [100, 0, 0, 0]
  })
}

test "a refused placement makes room for one block, and only until its player has seen that" {
  with_server(Setup { calm: long_calm, pack: 100 }, () => {
    var ann = ann_with_full_pack()
    lost = Action.place(at_xy(47, 12), :plank)
    if each(false, true) {
      ann.play([lost, :gather(:rope, 2)])
    } else {
      ann.play_until_verdict([lost])
      ann.play([:gather(:rope, 1)])
    }

    expect ann.view.take_backs == [(2, :occupied, 0), (3, :pack_full, 0)]
  })
}

test "placements that wait for a way around don't crowd out the gathers after them" {
  with_server(Setup { calm: long_calm, pack: 100 }, () => {
    var ann = join_v2("ann")
    ann.play([
      :gather(:plank, 100),
      :place(at_xy(46, 13), :plank),
      :place(at_xy(47, 13), :plank),
      :gather(:plank, 2),
    ])

    bob_takes(at_xy(47, 12))
    ann.play([
      :place(at_xy(47, 12), :plank),
      :place(at_xy(48, 12), :plank),
      :place(at_xy(49, 12), :plank),
      :gather(:rope, 2),
      :drop(:rope, 2),
      :gather(:glass, 2),
      :place(at_xy(40, 13), :glass),
      :place(at_xy(48, 13), :plank),
    ])

    expect ann.view.through == 12 and ann.view.take_backs == [(5, :occupied, 0)]
    expect ann.pack() == [97, 0, 0, 1]
  })
}

test "refused placements never make a pack more than twice its size, or help the next player" {
  with_server(Setup { calm: long_calm, pack: 300 }, () => {
    var bob = join_v1("bob")
    expect bob.play_blind([:gather(:plank, 300)]).is_empty()
    expect bob.play_blind(List.filled(400, Action.place(at_xy(32, 5), :plank)))
      == List.filled(400, Refusal.occupied)
    expect bob.play_blind([:gather(:rope, 301)]) == [:pack_full]
    expect bob.play_blind([:gather(:rope, 300)]).is_empty()
    expect bob.play_blind([:gather(:rope, 1)]) == [:pack_full]

    close("bob")
    wait(100ms)
    var cat = join_v1("cat")
    expect cat.view.seat == bob.view.seat and cat.play_blind([:gather(:plank, 301)]) == [:pack_full]
  })
}

test "a placement that was refused before a restart makes no room after it" {
  with_server(Setup { calm: long_calm, data: game_folder, pack: 100 }, () => {
    var ann = ann_with_full_pack()
    expect ann.play_blind([:place(at_xy(47, 12), :plank)]) == [:occupied]
    start([])
    ann.come_back(2)
    expect ann.view.status == :back and ann.play_blind([:gather(:rope, 1)]) == [:pack_full]
  })
}

// Says hello with this key on a new connection, which it then closes without reading.
fn try_and_give_up(name: Str, key: [u8]) {
  _ = write_bytes_until(name, hello_v2(key, 0), 1ms, _ => false)
  close(name)
}

test "tries that were given up on while the server was held up replace nobody, and take no seat" {
  with_server(() => {
    var ann = join_v2("ann")
    main_host().pause(2s)
    try_and_give_up("ann-again", ann.view.key)
    for at in 0..20 { try_and_give_up("stranger-{at}", no_key) }
    wait(2s)

    ann.play([:gather(:plank, 1)])
    expect ann.view.goodbye is none and ann.view.through == 1 and ann.pack() == [1, 0, 0, 0]
    expect join_v1("bob").view.packs.keys() == [0, 1]
  })
}

test "sixteen players who each gave up on a try all get back in" {
  with_server(() => {
    var friends = List.filled_by(16, at => join_v2("friend-{at}"))
    for edit friend in friends { friend.play([:gather(:plank, 10)]) }
    main_host().pause(2s)
    var returned = List<Friend>()
    for friend in friends {
      close(friend.name)
      try_and_give_up("{friend.name}-second", friend.view.key)
      var third = Friend { name: "{friend.name}-third" }
      third.send_only(hello_v2(friend.view.key, 1))
      returned.push(third)
    }

    wait(2s)
    for edit friend in returned {
      friend.catch_up()
      expect friend.view.status == :back
        and friend.pack() == [10, 0, 0, 0]
        and friend.view.goodbye is none
    }
  })
}

type Whose = playing | away | nobodys

type Second = Int where 1 <= it <= 27

test "whenever they come and whatever their keys, tries that were given up on change nothing" (
  tries: [Whose; 4],
  second: Second,
) {
  with_server(() => {
    var ann = join_v2("ann")
    since = checkpoint()
    bob = join_v2("bob")
    close("bob")
    wait(1s * second)

    main_host().pause(1s)
    for at, whose in tries {
      try_and_give_up("try-{at}", match whose {
        :playing => ann.view.key
        :away => bob.view.key
        :nobodys => no_key
      })
    }

    ann.watch(1.5s)
    ann.play([:gather(:plank, 1)])
    expect ann.view.goodbye is none and ann.view.through == 1 and ann.view.packs.keys() == [0, 1]
    ann.watch(time_until(since, 30.5s))
    expect ann.view.packs.keys() == [0]
  })
}

test "a hello with a move after it counts, even if its connection has ended" {
  with_server(() => {
    var ann = join_v2("ann")
    main_host().pause(1s)
    var again = Friend { name: "ann-again" }
    again.send_only(hello_v2(ann.view.key, 0) + client.move_frame(1, 0, :gather(:plank, 1)))
    close("ann-again")
    ann.watch(2s)
    expect ann.view.goodbye == :replaced
    expect join_v1("bob").view.packs.get(0) == [1, 0, 0, 0]
  })
}

test "after a lost race, a block that was knocked down doesn't take its replacement's cell" {
  with_server(Setup { calm: long_calm }, () => {
    var ann = join_v2("ann")
    ann.play([:gather(:plank, 20), :gather(:thatch, 20), :gather(:glass, 20)])
    bob_takes(at_xy(40, 13))
    ann.play([
      :place(at_xy(40, 13), :plank),
      :place(at_xy(40, 14), :plank),
      :place(at_xy(41, 14), :thatch),
      :remove(at_xy(40, 14), :plank, 1),
      :place(at_xy(40, 14), :plank),
      :place(at_xy(41, 14), :glass),
      :place(at_xy(41, 13), :plank),
      :place(at_xy(39, 13), :plank),
      :place(at_xy(39, 14), :plank),
    ])

    expect ann.view.through == 12
      and ann.view.take_backs == [(4, :occupied, 0), (6, :unsupported, 0)]
    expect ann.pack() == [16, 0, 20, 19]
    expect ann.view.blocks == Map.of_pairs([
      (at_xy(39, 13), :plank),
      (at_xy(39, 14), :plank),
      (at_xy(40, 13), :glass),
      (at_xy(40, 14), :plank),
      (at_xy(41, 13), :plank),
      (at_xy(41, 14), :glass),
    ])
  })
}

test "after a lost race, a later move doesn't spend the rope that a waiting placement had" {
  with_server(Setup { calm: long_calm }, () => {
    var ann = join_v2("ann")
    ann.play([
      :gather(:plank, 10),
      :gather(:rope, 2),
      :gather(:thatch, 1),
      :place(at_xy(40, 13), :rope),
      :place(at_xy(40, 14), :thatch),
    ])

    bob_takes(at_xy(41, 13))
    ann.play([
      :place(at_xy(41, 13), :plank),
      :place(at_xy(41, 14), :rope),
      :remove(at_xy(40, 13), :rope, 0),
      :place(at_xy(45, 13), :rope),
      :place(at_xy(42, 13), :plank),
      :place(at_xy(42, 14), :plank),
    ])

    expect ann.view.through == 11 and ann.view.take_backs == [(6, :occupied, 0)]
    expect ann.view.fell.is_empty() and not ann.view.blocks.has(at_xy(40, 13))
    expect ann.view.blocks.size == 6 and ann.pack() == [8, 0, 0, 0]
  })
}

test "both kinds of jam are undone in one tick" {
  with_server(Setup { calm: long_calm }, () => {
    var ann = join_v2("ann"), bob = join_v1("bob")
    ann.play([
      :gather(:plank, 20),
      :gather(:rope, 2),
      :gather(:thatch, 2),
      :gather(:glass, 1),
      :place(at_xy(35, 13), :rope),
      :place(at_xy(35, 14), :thatch),
    ])

    bob.play([:gather(:glass, 2), :place(at_xy(36, 13), :glass), :place(at_xy(44, 13), :glass)])
    knocking_down: List<Action> = [
      :place(at_xy(44, 13), :plank),
      :place(at_xy(44, 14), :plank),
      :place(at_xy(45, 14), :thatch),
      :remove(at_xy(44, 14), :plank, 1),
      :place(at_xy(44, 14), :plank),
      :place(at_xy(45, 14), :glass),
      :place(at_xy(45, 13), :plank),
      :place(at_xy(43, 13), :plank),
      :place(at_xy(43, 14), :plank),
    ]
    reusing_rope: List<Action> = [
      :place(at_xy(36, 13), :plank),
      :place(at_xy(36, 14), :rope),
      :remove(at_xy(35, 13), :rope, 0),
      :place(at_xy(40, 13), :rope),
      :place(at_xy(37, 13), :plank),
      :place(at_xy(37, 14), :plank),
    ]
    ann.play(knocking_down + reusing_rope)

    expect ann.view.through == 21
      and ann.view.take_backs == [(7, :occupied, 0), (9, :unsupported, 0), (16, :occupied, 0)]
    expect ann.pack() == [14, 0, 1, 0]
  })
}

test "a hearing that makes no replacement isn't kept" {
  with_server(Setup { calm: long_calm }, () => {
    var ann = join_v2("ann")
    ann.play([:gather(:plank, 2), :gather(:thatch, 1)])
    ann.play([
      :place(past_tip(1), :plank),
      :place(past_tip(2, 1), :thatch),
      :remove(past_tip(3, 1), :plank, 1),
      :place(past_tip(2, 1), :glass),
      :place(past_tip(1, 2), :thatch),
      :place(past_tip(1, 1), :plank),
    ])

    expect ann.view.through == 8
      and ann.view.take_backs == [(5, :gone, 0), (6, :occupied, 0), (7, :not_carried, 0)]
    expect ann.view.blocks.get(past_tip(2, 1)) == :thatch
  })
}

test "a move that's tried again gets the refusal of its last try" {
  with_server(Setup { calm: long_calm, pack: 300 }, () => {
    var ann = join_v2("ann")
    expect ann.refusal_of(:gather(:rope, 301)) == :pack_full
    ann.play([:gather(:rope, 301), :gather(:rope, 300)])
    expect ann.view.through == 3
      and ann.view.take_backs == [(1, :pack_full, 0), (2, :pile_too_small, 0)]
  })
}

test "a drop that's refused isn't tried again" {
  with_server(Setup { calm: long_calm }, () => {
    var ann = join_v2("ann")
    ann.play([:drop(:plank, 1), :place(at_xy(40, 13), :plank), :gather(:plank, 2)])
    expect ann.view.through == 3 and ann.view.take_backs == [(1, :not_carried, 0)]
    expect ann.pack() == [1, 0, 0, 0]
  })
}
