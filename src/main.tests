// Runs the real main on a simulated network and clock. These tests are of its options, and of how
// it starts and stops. The other scenes are in scenes/, by subject.
import random
import tasks
import server/scenarios {
  DiskFault, checkpoint, close, kill, main_host, power_loss, read_file, read_file_bytes,
  run_command, send_sigterm, set_disk_fault, start, wait, write_bytes, write_file,
}
import ./client { View, hello_v1, hello_v2 }
import ./materials { Material }
import ./moves { Action, Refusal }
import ./plain { at_xy, past_tip }
import ./space { Cell }
import ./scenes/friend { Friend, bob_takes, join_v1, join_v2, no_key, time_until }

with scenarios

// The options that a test gives the server. Each that's none is left out.
pub data Setup { calm: Int? = none, data: Text? = none, pack: Int? = none }

// No gust comes in the first 500 seconds.
pub const long_calm = 1000

pub const game_folder = "games/ours"

pub fn Setup.options(self) -> List<Text> {
  var options: List<Text> = ["--listen", "127.0.0.1:8090"]
  if @calm is some(seconds) { options.extend(["--calm", "{seconds}"]) }
  if @data is some(folder) { options.extend(["--data", folder]) }
  if @pack is some(size) { options.extend(["--pack", "{size}"]) }
  options
}

pub fn with_server(setup: Setup = Setup {}, scenario: fn()) {
  scenarios.run(main, settings: setup.options(), scenario)
}

pub type Stop = kill | power_cut | orderly

pub fn restart(stop: Stop) {
  match stop {
    :kill => kill()
    :power_cut => power_loss()
    :orderly => send_sigterm()
  }

  start([])
}

test "there are twenty ticks a second, and --calm says how soon a gust comes" {
  with_server(Setup { calm: 1000 }, () => {
    var ann = join_v1("ann")
    expect 10_000 <= ann.view.tick + ann.view.ticks_to_change <= 30_000
    wait(10s)
    ann.catch_up()
    expect ann.view.tick == 200
  })
}

test "a calm that isn't from 1 to 86,400 seconds is a bad option" {
  with_server(() => {
    result = run_command("--listen 127.0.0.1:8091 --calm {each("0", "86401", "many")}")
    expect result.exit_code == 2 and result.stderr.contains("--calm") and result.stdout.is_empty()
  })
}

test "a pack size that isn't from 1 to 4,000 is a bad option" {
  with_server(() => {
    size = each("0", "4001", "many", "-1", "1.5", "65636", "''", "")
    result = run_command("--listen 127.0.0.1:8091 --pack {size}")
    expect result.exit_code == 2 and result.stderr.contains("--pack") and result.stdout.is_empty()
  })
}

test "a second server on the same port exits, and the first plays on" {
  with_server(() => {
    var ann = join_v2("ann")
    expect run_command("--listen 127.0.0.1:8090").exit_code == 1
    expect ann.refusal_of(:gather(:plank, 1)) is none
  })
}

test "a shutdown says goodbye, and doesn't wait" {
  with_server(() => {
    var ann = join_v1("ann")
    since = checkpoint()
    send_sigterm()
    expect since.exit_codes() == [0]
    expect checkpoint().at - since.at < 500
    ann.catch_up()
    expect ann.view.goodbye == :shutting_down
  })
}

test "of friends who race for one cell, exactly one wins, and all see that block" {
  with_server(() => {
    var friends = [join_v1("ann"), join_v1("bob"), join_v1("cat")]
    simulate(only: [], () => tasks.each(edit friends, (at, friend) => {
      material = Material.all[at]
      friend.play([:gather(material, 1), :place(past_tip(1), material)])
    }))

    expect friends.count(friend => friend.view.take_backs == [(2, :occupied, 0)]) == 2
    winner =
      friends.find_where(friend => friend.view.take_backs.is_empty()) else panic("nobody won")
    for edit friend in friends {
      friend.catch_up()
      expect friend.view.blocks == Map.of_pairs([(past_tip(1), Material.all[winner])])
    }
  })
}

test "a lost race takes back just what depended on it, however many ticks that arrives over" {
  with_server(() => {
    var ann = join_v1("ann"), bob = join_v1("bob")
    ann.play([:gather(:plank, 9), :place(past_tip(1), :plank)])

    // Ann makes all of these before she hears of Bob's glass.
    lost = ann.predict([:place(past_tip(2), :plank), :place(past_tip(3), :plank)])
    delayed = ann.predict([:place(past_tip(1, 1), :plank), :place(past_tip(4), :plank)])
    bob.play([:gather(:glass, 1), :place(past_tip(2), :glass)])
    ann.send(lost)
    ann.send(delayed)

    expect ann.view.through == 6
    expect ann.view.take_backs == [(3, :occupied, 0), (4, :unsupported, 3), (6, :unsupported, 3)]
    expect ann.view.blocks.size == 3 and ann.view.packs.get(0) == [7, 0, 0, 0]
  })
}

test "a restart has all that the players were told, and a version 1 player has left" {
  with_server(Setup { data: game_folder }, () => {
    var ann = join_v2("ann"), bob = join_v1("bob")
    bob.play_until_verdict([:gather(:rope, 10)])
    ann.play_until_verdict([
      :gather(:plank, 50),
      :place(past_tip(1), :plank),
      :place(past_tip(2), :plank),
    ])

    restart(each(Stop.all))
    view = join_v1("cat").view
    expect view.seat == 1 and view.tick > max(ann.view.tick, bob.view.tick) and view.wind == 0
    expect view.blocks == Map.of_pairs([(past_tip(1), :plank), (past_tip(2), :plank)])
    expect view.packs == Map.of_pairs([(0, [48, 0, 0, 0]), (1, [0, 0, 0, 0])])
    expect view.pile == [1950, 600, 1000, 400]

    ann.come_back(3)
    expect ann.view.seat == 0 and ann.view.status == :back and ann.view.through == 3
    expect ann.view.take_backs.is_empty()
  })
}

test "after a restart, a block is still its builder's, and still unseen by their friends" {
  with_server(Setup { data: game_folder }, () => {
    var ann = join_v2("ann"), bob = join_v1("bob")
    ann.play([:gather(:plank, 1), :place(past_tip(1), :plank)])
    bob.play([:gather(:glass, 1), :place(past_tip(1, 1), :glass)])
    restart(:kill)

    ann.come_back(2)
    first_tick = ann.view.tick
    ann.send(client.move_frame(3, 0, :remove(past_tip(1), :plank, 1)))
    expect ann.view.take_backs == [(3, :would_collapse, 0)]

    // Cat gets Bob's seat, but not his glass.
    var cat = join_v1("cat")
    cat.send(client.move_frame(1, 0, :remove(past_tip(1, 1), :glass, 0)))
    expect cat.view.seat == 1 and cat.view.take_backs == [(1, :gone, 0)]

    ann.send(client.move_frame(4, first_tick, :remove(past_tip(1), :plank, 1)))
    expect ann.view.through == 4 and ann.view.take_backs.size == 1
    expect ann.view.blocks.is_empty() and ann.view.fell == [(past_tip(1, 1), :glass)]
  })
}

test "tick numbers go up across restarts, even after a long quiet spell" {
  with_server(Setup { data: game_folder }, () => {
    var last: u64 = 0
    for round, seconds in [0, 60, 0] {
      var ann = join_v1("ann-{round}")
      expect ann.view.tick > last
      for _ in 0..seconds / 20 {
        ann.play([:gather(:plank, 0)])
        ann.watch(20s)
      }

      last = ann.view.tick
      restart(:power_cut)
    }
  })
}

test "without --data nothing is written, and a restart begins with a bare tree and no keys" {
  with_server(() => {
    var ann = join_v2("ann")
    ann.play([:gather(:plank, 9), :place(past_tip(1), :plank)])
    restart(:orderly)
    ann.come_back(2)
    expect ann.view.status == :new and ann.view.blocks.is_empty() and ann.pack() == [0, 0, 0, 0]
    expect main_host().edit_disk(disk => disk.files.is_empty())
  })
}

test "a slow disk delays the verdicts, but not the ticks or the moves that each one takes" {
  with_server(Setup { data: game_folder }, () => {
    var ann = join_v2("ann")
    set_disk_fault(:slow(each(30ms, 200ms)))
    (since, first_tick) = (checkpoint(), ann.view.tick)

    // At 64 a tick, these take four seconds.
    ann.play_until_verdict(List.filled(80 * 64, Action.gather(:plank, 0)))
    expect time_until(since, 5s) >= 0s and 80 <= ann.view.tick - first_tick <= 84
  })
}

test "nobody is told of a move, or of a version 2 seat, until it has been saved" {
  with_server(Setup { data: game_folder }, () => {
    var ann = join_v2("ann"), bob = join_v1("bob")
    set_disk_fault(:slow(4s))
    ann.send_only(ann.predict([:gather(:plank, 1), :place(past_tip(1), :plank)]))
    var cat = Friend { name: "cat" }
    cat.send_only(hello_v2(no_key, 0))
    wait(3s)
    for friend in [ann, bob, cat] { expect write_bytes(friend.name, [], 1ms).bytes().is_empty() }

    set_disk_fault(:ok)
    cat.watch(10s)
    ann.catch_up()
    expect ann.view.through == 2 and cat.view.status == :new and cat.view.blocks.size == 1
  })
}

test "a stop in the middle of a save is still an orderly one" {
  with_server(Setup { data: game_folder }, () => {
    var ann = join_v2("ann")
    set_disk_fault(:slow(300ms))
    ann.send_only(ann.predict([:gather(:plank, 1)]))
    since = checkpoint()
    send_sigterm()
    expect since.exit_codes() == [0]

    set_disk_fault(:ok)
    start([])
    ann.come_back(0)
    expect ann.view.status == :back and ann.pack() == [u16(ann.view.through), 0, 0, 0]
  })
}

const saved_file = "{game_folder}/treehouse"

// Starts another server, and expects it to say this and exit with 1.
fn expect_no_start(folder: Str, reason: Str) {
  result = run_command("--listen 127.0.0.1:8091 --data {folder}")
  expect result.exit_code == 1 and result.stderr.contains(reason) and result.stdout.is_empty()
}

test "a second server on the same folder exits, and the first plays on" {
  with_server(Setup { data: game_folder }, () => {
    var ann = join_v2("ann")
    expect_no_start(game_folder, "in use by another server")
    ann.play([:gather(:plank, 1)])
    expect ann.view.through == 1 and ann.pack() == [1, 0, 0, 0]
  })
}

test "a server whose folder is an ordinary file exits, and leaves the file as it was" {
  with_server(Setup { data: game_folder }, () => {
    write_file("letter", "Dear Ann")
    expect_no_start(each("letter", "letter/below"), "letter")
    expect read_file("letter") == "Dear Ann"
  })
}

test "a server whose save is damaged exits, and leaves the save as it was" {
  with_server(Setup { data: game_folder }, () => {
    var ann = join_v2("ann")
    ann.play([:gather(:plank, 1), :place(past_tip(1), :plank)])
    send_sigterm()

    whole = read_file_bytes(saved_file) else panic("the game was saved")
    var flipped = copy whole
    flipped[whole.size / 2] ^= 1
    damaged = each(flipped, copy whole[..whole.size - 1], [], List.filled(whole.size, u8(0)))
    write_file(saved_file, damaged)
    expect_no_start(game_folder, "is damaged")
    expect read_file_bytes(saved_file) == damaged
  })
}

test "a move that can't be saved gets no verdict, and the server exits and keeps the rest" {
  with_server(Setup { data: game_folder }, () => {
    var ann = join_v2("ann")
    ann.play([:gather(:plank, 5)])
    since = checkpoint()
    set_disk_fault(each(DiskFault.full, :error))
    ann.play([:place(past_tip(1), :plank)])
    expect ann.view.through == 1 and ann.view.blocks.is_empty()
    expect since.exit_codes() == [1] and since.was_logged("can't save the game")
    expect_no_start(game_folder, game_folder)

    set_disk_fault(:ok)
    start([])
    ann.come_back(1)
    expect ann.view.status == :back and ann.view.through == 1 and ann.pack() == [5, 0, 0, 0]
  })
}

// Every third is refused, and the others build a pier, a plank at a time.
fn pier_moves(length: Int, up: Int) -> List<Action> {
  List.filled_by(length, at => at).flat_map(at => {
    [Action.gather(:plank, 1), :drop(:glass, 1), :place(Cell { x: 30 - at, y: up, z: 32 }, :plank)]
  })
}

test "whatever fails, each player gets back all that they were told, and each move is made once" {
  with_server(Setup { data: game_folder }, () => {
    var friends = [join_v2("ann"), join_v2("bob")]
    plans = [pier_moves(2, 2), pier_moves(2, 4)]
    simulate(() => {
      tasks.each(edit friends, (at, friend) => {
        for part in plans[at].chunks(3) {
          if friend.view.through == friend.last_number { friend.play(part) }
        }
      })

      power_loss()
    })

    start([])
    (seen_tick, seen_blocks) = (
      friends.map(friend => friend.view.tick),
      friends.flat_map(friend => friend.view.blocks.keys()),
    )

    for at, edit friend in friends {
      before = copy friend.view
      friend.come_back(before.through)
      expect friend.view.status == :back and friend.view.through >= before.through
      expect seen_tick.all(tick => friend.view.tick > tick)
      expect seen_blocks.all(cell => friend.view.blocks.has(cell))

      friend.play(plans[at][friend.view.through..])
      expect friend.view.through == 6 and friend.pack() == [0, 0, 0, 0]
      expect before.take_backs + friend.view.take_backs
        == [(2, :not_carried, 0), (5, :not_carried, 0)]
    }

    expect friends[1].view.blocks.size == 4
  })
}

test "every welcome is followed at once by the pack size, if there is one" {
  choices: List<(Int?, List<u8>)> = [
    (100, [0, 3, 0x89, 0, 0x64]),
    (4000, [0, 3, 0x89, 0x0f, 0xa0]),
    (none, []),
  ]
  (size, frame) = each(choices)
  with_server(Setup { calm: long_calm, pack: size }, () => {
    var ann = View {}
    bobs = write_bytes("bob", hello_v1, 400ms).bytes()
    anns = write_bytes("ann", hello_v2(no_key, 0), 400ms).bytes()
    ann.receive(anns)
    close("ann")
    anns_again = write_bytes("ann-again", hello_v2(ann.key, 0), 400ms).bytes()

    expect_after_welcome(bobs, frame, [0x84, 0x86])
    expect_after_welcome(anns, frame, [0x88, 0x84, 0x86])
    expect_after_welcome(anns_again, frame, [0x88, 0x84, 0x86])
  })
}

// Expects a welcome, then just these bytes, and then frames of these kinds.
fn expect_after_welcome(reply: [u8], bytes: [u8], kinds: [u8]) {
  expect reply[..3] == [0, 86, 0x81] and reply[88..].starts_with(bytes)
  expect client.frame_kinds(reply[88 + bytes.size..]) == kinds
}

test "a gather that doesn't fit is refused as pack full, even after its player comes back" {
  with_server(Setup { calm: long_calm, pack: 100 }, () => {
    var ann = join_v2("ann"), bob = join_v1("bob")
    expect ann.refusal_of(:gather(:plank, 101)) == :pack_full
    expect ann.refusal_of(:gather(:glass, 400)) == :pack_full
    expect ann.refusal_of(:gather(:glass, 401)) == :pile_too_small
    expect ann.refusal_of(:gather(:plank, 60)) is none
    expect ann.refusal_of(:gather(:rope, 40)) is none
    expect ann.refusal_of(:gather(:glass, 1)) == :pack_full

    close("ann")
    ann.come_back(6)
    expect ann.refusal_of(:gather(:glass, 1)) == :pack_full
    expect ann.refusal_of(:gather(:glass, 0)) is none
    expect bob.refusal_of(:gather(:plank, 100)) is none
    expect bob.refusal_of(:gather(:thatch, 1)) == :pack_full
    expect bob.view.pile == [1840, 560, 1000, 400]
  })
}

test "a gather is made once a later placement in its tick makes room" {
  with_server(Setup { calm: long_calm, pack: 100 }, () => {
    var ann = join_v2("ann")
    ann.play([:gather(:plank, 100)])
    ann.play([:gather(:glass, 1), :place(past_tip(1), :plank), :place(past_tip(2), :glass)])
    expect ann.view.through == 4 and ann.view.take_backs.is_empty()
    expect ann.view.packs.get(0) == [99, 0, 0, 0]
  })
}

test "a removal goes into a full pack, which has no room until it's below its size" {
  with_server(Setup { calm: long_calm, pack: 100 }, () => {
    var ann = join_v2("ann")
    expect ann.refusal_of(:gather(:plank, 100)) is none
    expect ann.refusal_of(:place(past_tip(1), :plank)) is none
    expect ann.refusal_of(:gather(:plank, 1)) is none
    expect ann.refusal_of(:remove(past_tip(1), :plank, 0)) is none
    expect ann.pack() == [101, 0, 0, 0]
    expect ann.refusal_of(:gather(:plank, 0)) is none
    expect ann.refusal_of(:drop(:plank, 1)) is none
    expect ann.refusal_of(:gather(:rope, 1)) == :pack_full
    expect ann.refusal_of(:drop(:plank, 1)) is none
    expect ann.refusal_of(:gather(:rope, 2)) == :pack_full
    expect ann.refusal_of(:gather(:rope, 1)) is none
  })
}

test "each start sets the size afresh, and keeps the saved packs and refusals whole" {
  unlimited = Setup { calm: long_calm, data: game_folder }
  with_server(unlimited, () => {
    var ann = join_v2("ann")
    ann.play([:gather(:glass, 400)])

    start(Setup { ..unlimited, pack: 100 }.options())
    ann.come_back(1)
    expect ann.view.status == :back and ann.view.packs.get(0) == [0, 0, 0, 400]
    expect ann.view.pack_size == 100
    expect ann.refusal_of(:gather(:plank, 1)) == :pack_full

    start(unlimited.options())
    ann.come_back(1)
    expect ann.view.status == :back and ann.view.take_backs == [(2, :pack_full, 0)]
    expect ann.view.pack_size is none
    expect ann.refusal_of(:gather(:plank, 2000)) is none
  })
}

test "the smallest pack holds one block" {
  with_server(Setup { calm: long_calm, pack: 1 }, () => {
    var ann = join_v2("ann")
    expect ann.refusal_of(:gather(:plank, 2)) == :pack_full
    expect ann.refusal_of(:gather(:plank, 1)) is none
  })
}

test "the largest pack holds the whole supply, and so does one with no size" {
  with_server(Setup { calm: long_calm, pack: each(some(4000), none) }, () => {
    var ann = join_v2("ann")
    for material in Material.all {
      expect ann.refusal_of(:gather(material, material.supply)) is none
    }

    expect ann.view.packs.get(0) == [2000, 600, 1000, 400]
  })
}

test "newcomers who only gather never carry more than the size, however they come back" (
  seed: u32,
) {
  with_server(Setup { calm: long_calm, data: game_folder, pack: 100 }, () => {
    var friends = [join_v2("ann"), join_v2("bob")]
    for round, stop in Stop.all {
      tasks.each(edit friends, (at, friend) => {
        var rng = random.new(u64(seed) * 6 + u64(2 * round + at))
        friend.come_back(friend.view.through)
        gathers =
          List.filled_by(6, _ => Action.gather(Material.all[rng.below(4)], u16(rng.below(30))))
        friend.send_only(friend.predict(gathers))
        friend.watch(1ms * (1 + rng.below(100)))
        if rng.chance(0.5) { close(friend.name) }
        friend.come_back(friend.view.through)
        friend.play(gathers)
        expect friend.view.status == :back and friend.view.through == friend.last_number
        expect friend.view.packs.all((_, pack) => pack.sum() <= 100)
      })

      restart(stop)
    }
  })
}

// Her pack is full of planks, and Bob has just taken the cell at the tip.
fn ann_with_full_pack() -> Friend {
  var ann = join_v2("ann")
  ann.play([:gather(:plank, 100)])
  bob_takes(at_xy(47, 12))
  ann
}

type Pace = one_tick | own_ticks | cut_off

test "a lost cell doesn't cancel the gather that needed its room, or what's built with that" {
  with_server(Setup { calm: long_calm, pack: 100 }, () => {
    var ann = ann_with_full_pack()
    actions: List<Action> = [
      :place(at_xy(47, 12), :plank),
      :gather(:rope, 1),
      :place(at_xy(41, 13), :rope),
    ]
    frames = actions.map(action => ann.predict([action]))
    match each(Pace.all) {
      :one_tick => ann.send(frames.join([]))
      :own_ticks => for frame in frames { ann.send(frame) }
      :cut_off => {
        ann.send(frames[0])
        close("ann")
        ann.come_back(1)
        ann.send(frames[1] + frames[2])
      }
    }

    expect ann.view.through == 4 and ann.view.take_backs == [(2, :occupied, 0)]
    expect ann.view.blocks.get(at_xy(41, 13)) == :rope and ann.pack() == [100, 0, 0, 0]
  })
}

test "a refused placement makes room for one block, and only until its player has seen that" {
  with_server(Setup { calm: long_calm, pack: 100 }, () => {
    var ann = ann_with_full_pack()
    lost = Action.place(at_xy(47, 12), :plank)
    if each(false, true) {
      ann.play([lost, :gather(:rope, 2)])
    } else {
      ann.play_until_verdict([lost])
      ann.play([:gather(:rope, 1)])
    }

    expect ann.view.take_backs == [(2, :occupied, 0), (3, :pack_full, 0)]
  })
}

test "placements that wait for a way around don't crowd out the gathers after them" {
  with_server(Setup { calm: long_calm, pack: 100 }, () => {
    var ann = join_v2("ann")
    ann.play([
      :gather(:plank, 100),
      :place(at_xy(46, 13), :plank),
      :place(at_xy(47, 13), :plank),
      :gather(:plank, 2),
    ])

    bob_takes(at_xy(47, 12))
    ann.play([
      :place(at_xy(47, 12), :plank),
      :place(at_xy(48, 12), :plank),
      :place(at_xy(49, 12), :plank),
      :gather(:rope, 2),
      :drop(:rope, 2),
      :gather(:glass, 2),
      :place(at_xy(40, 13), :glass),
      :place(at_xy(48, 13), :plank),
    ])

    expect ann.view.through == 12 and ann.view.take_backs == [(5, :occupied, 0)]
    expect ann.pack() == [97, 0, 0, 1]
  })
}

test "refused placements never make a pack more than twice its size, or help the next player" {
  with_server(Setup { calm: long_calm, pack: 300 }, () => {
    var bob = join_v1("bob")
    expect bob.play_blind([:gather(:plank, 300)]).is_empty()
    expect bob.play_blind(List.filled(400, Action.place(at_xy(32, 5), :plank)))
      == List.filled(400, Refusal.occupied)
    expect bob.play_blind([:gather(:rope, 301)]) == [:pack_full]
    expect bob.play_blind([:gather(:rope, 300)]).is_empty()
    expect bob.play_blind([:gather(:rope, 1)]) == [:pack_full]

    close("bob")
    wait(100ms)
    var cat = join_v1("cat")
    expect cat.view.seat == bob.view.seat and cat.play_blind([:gather(:plank, 301)]) == [:pack_full]
  })
}

test "a placement that was refused before a restart makes no room after it" {
  with_server(Setup { calm: long_calm, data: game_folder, pack: 100 }, () => {
    var ann = ann_with_full_pack()
    expect ann.play_blind([:place(at_xy(47, 12), :plank)]) == [:occupied]
    start([])
    ann.come_back(2)
    expect ann.view.status == :back and ann.play_blind([:gather(:rope, 1)]) == [:pack_full]
  })
}

test "after a lost race, a block that was knocked down doesn't take its replacement's cell" {
  with_server(Setup { calm: long_calm }, () => {
    var ann = join_v2("ann")
    ann.play([:gather(:plank, 20), :gather(:thatch, 20), :gather(:glass, 20)])
    bob_takes(at_xy(40, 13))
    ann.play([
      :place(at_xy(40, 13), :plank),
      :place(at_xy(40, 14), :plank),
      :place(at_xy(41, 14), :thatch),
      :remove(at_xy(40, 14), :plank, 1),
      :place(at_xy(40, 14), :plank),
      :place(at_xy(41, 14), :glass),
      :place(at_xy(41, 13), :plank),
      :place(at_xy(39, 13), :plank),
      :place(at_xy(39, 14), :plank),
    ])

    expect ann.view.through == 12
      and ann.view.take_backs == [(4, :occupied, 0), (6, :unsupported, 0)]
    expect ann.pack() == [16, 0, 20, 19]
    expect ann.view.blocks == Map.of_pairs([
      (at_xy(39, 13), :plank),
      (at_xy(39, 14), :plank),
      (at_xy(40, 13), :glass),
      (at_xy(40, 14), :plank),
      (at_xy(41, 13), :plank),
      (at_xy(41, 14), :glass),
    ])
  })
}

test "after a lost race, a later move doesn't spend the rope that a waiting placement had" {
  with_server(Setup { calm: long_calm }, () => {
    var ann = join_v2("ann")
    ann.play([
      :gather(:plank, 10),
      :gather(:rope, 2),
      :gather(:thatch, 1),
      :place(at_xy(40, 13), :rope),
      :place(at_xy(40, 14), :thatch),
    ])

    bob_takes(at_xy(41, 13))
    ann.play([
      :place(at_xy(41, 13), :plank),
      :place(at_xy(41, 14), :rope),
      :remove(at_xy(40, 13), :rope, 0),
      :place(at_xy(45, 13), :rope),
      :place(at_xy(42, 13), :plank),
      :place(at_xy(42, 14), :plank),
    ])

    expect ann.view.through == 11 and ann.view.take_backs == [(6, :occupied, 0)]
    expect ann.view.fell.is_empty() and not ann.view.blocks.has(at_xy(40, 13))
    expect ann.view.blocks.size == 6 and ann.pack() == [8, 0, 0, 0]
  })
}

test "both kinds of jam are undone in one tick" {
  with_server(Setup { calm: long_calm }, () => {
    var ann = join_v2("ann"), bob = join_v1("bob")
    ann.play([
      :gather(:plank, 20),
      :gather(:rope, 2),
      :gather(:thatch, 2),
      :gather(:glass, 1),
      :place(at_xy(35, 13), :rope),
      :place(at_xy(35, 14), :thatch),
    ])

    bob.play([:gather(:glass, 2), :place(at_xy(36, 13), :glass), :place(at_xy(44, 13), :glass)])
    knocking_down: List<Action> = [
      :place(at_xy(44, 13), :plank),
      :place(at_xy(44, 14), :plank),
      :place(at_xy(45, 14), :thatch),
      :remove(at_xy(44, 14), :plank, 1),
      :place(at_xy(44, 14), :plank),
      :place(at_xy(45, 14), :glass),
      :place(at_xy(45, 13), :plank),
      :place(at_xy(43, 13), :plank),
      :place(at_xy(43, 14), :plank),
    ]
    reusing_rope: List<Action> = [
      :place(at_xy(36, 13), :plank),
      :place(at_xy(36, 14), :rope),
      :remove(at_xy(35, 13), :rope, 0),
      :place(at_xy(40, 13), :rope),
      :place(at_xy(37, 13), :plank),
      :place(at_xy(37, 14), :plank),
    ]
    ann.play(knocking_down + reusing_rope)

    expect ann.view.through == 21
      and ann.view.take_backs == [(7, :occupied, 0), (9, :unsupported, 0), (16, :occupied, 0)]
    expect ann.pack() == [14, 0, 1, 0]
  })
}

test "a hearing that makes no replacement isn't kept" {
  with_server(Setup { calm: long_calm }, () => {
    var ann = join_v2("ann")
    ann.play([:gather(:plank, 2), :gather(:thatch, 1)])
    ann.play([
      :place(past_tip(1), :plank),
      :place(past_tip(2, 1), :thatch),
      :remove(past_tip(3, 1), :plank, 1),
      :place(past_tip(2, 1), :glass),
      :place(past_tip(1, 2), :thatch),
      :place(past_tip(1, 1), :plank),
    ])

    expect ann.view.through == 8
      and ann.view.take_backs == [(5, :gone, 0), (6, :occupied, 0), (7, :not_carried, 0)]
    expect ann.view.blocks.get(past_tip(2, 1)) == :thatch
  })
}

test "a move that's tried again gets the refusal of its last try" {
  with_server(Setup { calm: long_calm, pack: 300 }, () => {
    var ann = join_v2("ann")
    expect ann.refusal_of(:gather(:rope, 301)) == :pack_full
    ann.play([:gather(:rope, 301), :gather(:rope, 300)])
    expect ann.view.through == 3
      and ann.view.take_backs == [(1, :pack_full, 0), (2, :pile_too_small, 0)]
  })
}

test "a drop that's refused isn't tried again" {
  with_server(Setup { calm: long_calm }, () => {
    var ann = join_v2("ann")
    ann.play([:drop(:plank, 1), :place(at_xy(40, 13), :plank), :gather(:plank, 2)])
    expect ann.view.through == 3 and ann.view.take_backs == [(1, :not_carried, 0)]
    expect ann.pack() == [1, 0, 0, 0]
  })
}
