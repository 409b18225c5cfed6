// Runs the real main on a simulated network and clock. These tests are of its options, and of how
// it starts and stops. The other scenes are in scenes/, by subject.
import random
import tasks
import server/scenarios {
  checkpoint, close, kill, power_loss, run_command, send_sigterm, start, wait, write_bytes,
}
import ./client { View, hello_v1, hello_v2 }
import ./materials { Material }
import ./moves { Action, Refusal }
import ./plain { at_xy, past_tip }
import ./scenes/friend { Friend, bob_takes, join_v1, join_v2, no_key }

with scenarios

// The options that a test gives the server. Each that's none is left out.
pub data Setup { calm: Int? = none, data: Text? = none, pack: Int? = none }

// No gust comes in the first 500 seconds.
pub const long_calm = 1000

pub const game_folder = "games/ours"

pub fn Setup.options(self) -> List<Text> {
  var options: List<Text> = ["--listen", "127.0.0.1:8090"]
  if @calm is some(seconds) { options.extend(["--calm", "{seconds}"]) }
  if @data is some(folder) { options.extend(["--data", folder]) }
  if @pack is some(size) { options.extend(["--pack", "{size}"]) }
  options
}

pub fn with_server(setup: Setup = Setup {}, scenario: fn()) {
  scenarios.run(main, settings: setup.options(), scenario)
}

pub type Stop = kill | power_cut | orderly

pub fn restart(stop: Stop) {
  match stop {
    :kill => kill()
    :power_cut => power_loss()
    :orderly => send_sigterm()
  }

  start([])
}

test "there are twenty ticks a second, and --calm says how soon a gust comes" {
  with_server(Setup { calm: 1000 }, () => {
    var ann = join_v1("ann")
    expect 10_000 <= ann.view.tick + ann.view.ticks_to_change <= 30_000
    wait(10s)
    ann.catch_up()
    expect ann.view.tick == 200
  })
}

test "a calm that isn't from 1 to 86,400 seconds is a bad option" {
  with_server(() => {
    result = run_command("--listen 127.0.0.1:8091 --calm {each("0", "86401", "many")}")
    expect result.exit_code == 2 and result.stderr.contains("--calm") and result.stdout.is_empty()
  })
}

test "a pack size that isn't from 1 to 4,000 is a bad option" {
  with_server(() => {
    size = each("0", "4001", "many", "-1", "1.5", "65636", "''", "")
    result = run_command("--listen 127.0.0.1:8091 --pack {size}")
    expect result.exit_code == 2 and result.stderr.contains("--pack") and result.stdout.is_empty()
  })
}

test "a second server on the same port exits, and the first plays on" {
  with_server(() => {
    var ann = join_v2("ann")
    expect run_command("--listen 127.0.0.1:8090").exit_code == 1
    expect ann.refusal_of(:gather(:plank, 1)) is none
  })
}

test "a shutdown says goodbye, and doesn't wait" {
  with_server(() => {
    var ann = join_v1("ann")
    since = checkpoint()
    send_sigterm()
    expect since.exit_codes() == [0]
    expect checkpoint().at - since.at < 500
    ann.catch_up()
    expect ann.view.goodbye == :shutting_down
  })
}

test "of friends who race for one cell, exactly one wins, and all see that block" {
  with_server(() => {
    var friends = [join_v1("ann"), join_v1("bob"), join_v1("cat")]
    simulate(only: [], () => tasks.each(edit friends, (at, friend) => {
      material = Material.all[at]
      friend.play([:gather(material, 1), :place(past_tip(1), material)])
    }))

    expect friends.count(friend => friend.view.take_backs == [(2, :occupied, 0)]) == 2
    winner =
      friends.find_where(friend => friend.view.take_backs.is_empty()) else panic("nobody won")
    for edit friend in friends {
      friend.catch_up()
      expect friend.view.blocks == Map.of_pairs([(past_tip(1), Material.all[winner])])
    }
  })
}

test "a lost race takes back just what depended on it, however many ticks that arrives over" {
  with_server(() => {
    var ann = join_v1("ann"), bob = join_v1("bob")
    ann.play([:gather(:plank, 9), :place(past_tip(1), :plank)])

    // Ann makes all of these before she hears of Bob's glass.
    lost = ann.predict([:place(past_tip(2), :plank), :place(past_tip(3), :plank)])
    delayed = ann.predict([:place(past_tip(1, 1), :plank), :place(past_tip(4), :plank)])
    bob.play([:gather(:glass, 1), :place(past_tip(2), :glass)])
    ann.send(lost)
    ann.send(delayed)

    expect ann.view.through == 6
    expect ann.view.take_backs == [(3, :occupied, 0), (4, :unsupported, 3), (6, :unsupported, 3)]
    expect ann.view.blocks.size == 3 and ann.view.packs.get(0) == [7, 0, 0, 0]
  })
}

test "every welcome is followed at once by the pack size, if there is one" {
  choices: List<(Int?, List<u8>)> = [
    (100, [0, 3, 0x89, 0, 0x64]),
    (4000, [0, 3, 0x89, 0x0f, 0xa0]),
    (none, []),
  ]
  (size, frame) = each(choices)
  with_server(Setup { calm: long_calm, pack: size }, () => {
    var ann = View {}
    bobs = write_bytes("bob", hello_v1, 400ms).bytes()
    anns = write_bytes("ann", hello_v2(no_key, 0), 400ms).bytes()
    ann.receive(anns)
    close("ann")
    anns_again = write_bytes("ann-again", hello_v2(ann.key, 0), 400ms).bytes()

    expect_after_welcome(bobs, frame, [0x84, 0x86])
    expect_after_welcome(anns, frame, [0x88, 0x84, 0x86])
    expect_after_welcome(anns_again, frame, [0x88, 0x84, 0x86])
  })
}

// Expects a welcome, then just these bytes, and then frames of these kinds.
fn expect_after_welcome(reply: [u8], bytes: [u8], kinds: [u8]) {
  expect reply[..3] == [0, 86, 0x81] and reply[88..].starts_with(bytes)
  expect client.frame_kinds(reply[88 + bytes.size..]) == kinds
}

test "a gather that doesn't fit is refused as pack full, even after its player comes back" {
  with_server(Setup { calm: long_calm, pack: 100 }, () => {
    var ann = join_v2("ann"), bob = join_v1("bob")
    expect ann.refusal_of(:gather(:plank, 101)) == :pack_full
    expect ann.refusal_of(:gather(:glass, 400)) == :pack_full
    expect ann.refusal_of(:gather(:glass, 401)) == :pile_too_small
    expect ann.refusal_of(:gather(:plank, 60)) is none
    expect ann.refusal_of(:gather(:rope, 40)) is none
    expect ann.refusal_of(:gather(:glass, 1)) == :pack_full

    close("ann")
    ann.come_back(6)
    expect ann.refusal_of(:gather(:glass, 1)) == :pack_full
    expect ann.refusal_of(:gather(:glass, 0)) is none
    expect bob.refusal_of(:gather(:plank, 100)) is none
    expect bob.refusal_of(:gather(:thatch, 1)) == :pack_full
    expect bob.view.pile == [1840, 560, 1000, 400]
  })
}

test "a gather is made once a later placement in its tick makes room" {
  with_server(Setup { calm: long_calm, pack: 100 }, () => {
    var ann = join_v2("ann")
    ann.play([:gather(:plank, 100)])
    ann.play([:gather(:glass, 1), :place(past_tip(1), :plank), :place(past_tip(2), :glass)])
    expect ann.view.through == 4 and ann.view.take_backs.is_empty()
    expect ann.view.packs.get(0) == [99, 0, 0, 0]
  })
}

test "a removal goes into a full pack, which has no room until it's below its size" {
  with_server(Setup { calm: long_calm, pack: 100 }, () => {
    var ann = join_v2("ann")
    expect ann.refusal_of(:gather(:plank, 100)) is none
    expect ann.refusal_of(:place(past_tip(1), :plank)) is none
    expect ann.refusal_of(:gather(:plank, 1)) is none
    expect ann.refusal_of(:remove(past_tip(1), :plank, 0)) is none
    expect ann.pack() == [101, 0, 0, 0]
    expect ann.refusal_of(:gather(:plank, 0)) is none
    expect ann.refusal_of(:drop(:plank, 1)) is none
    expect ann.refusal_of(:gather(:rope, 1)) == :pack_full
    expect ann.refusal_of(:drop(:plank, 1)) is none
    expect ann.refusal_of(:gather(:rope, 2)) == :pack_full
    expect ann.refusal_of(:gather(:rope, 1)) is none
  })
}

test "each start sets the size afresh, and keeps the saved packs and refusals whole" {
  unlimited = Setup { calm: long_calm, data: game_folder }
  with_server(unlimited, () => {
    var ann = join_v2("ann")
    ann.play([:gather(:glass, 400)])

    start(Setup { ..unlimited, pack: 100 }.options())
    ann.come_back(1)
    expect ann.view.status == :back and ann.view.packs.get(0) == [0, 0, 0, 400]
    expect ann.view.pack_size == 100
    expect ann.refusal_of(:gather(:plank, 1)) == :pack_full

    start(unlimited.options())
    ann.come_back(1)
    expect ann.view.status == :back and ann.view.take_backs == [(2, :pack_full, 0)]
    expect ann.view.pack_size is none
    expect ann.refusal_of(:gather(:plank, 2000)) is none
  })
}

test "the smallest pack holds one block" {
  with_server(Setup { calm: long_calm, pack: 1 }, () => {
    var ann = join_v2("ann")
    expect ann.refusal_of(:gather(:plank, 2)) == :pack_full
    expect ann.refusal_of(:gather(:plank, 1)) is none
  })
}

test "the largest pack holds the whole supply, and so does one with no size" {
  with_server(Setup { calm: long_calm, pack: each(some(4000), none) }, () => {
    var ann = join_v2("ann")
    for material in Material.all {
      expect ann.refusal_of(:gather(material, material.supply)) is none
    }

    expect ann.view.packs.get(0) == [2000, 600, 1000, 400]
  })
}

test "newcomers who only gather never carry more than the size, however they come back" (
  seed: u32,
) {
  with_server(Setup { calm: long_calm, data: game_folder, pack: 100 }, () => {
    var friends = [join_v2("ann"), join_v2("bob")]
    for round, stop in Stop.all {
      tasks.each(edit friends, (at, friend) => {
        var rng = random.new(u64(seed) * 6 + u64(2 * round + at))
        friend.come_back(friend.view.through)
        gathers =
          List.filled_by(6, _ => Action.gather(Material.all[rng.below(4)], u16(rng.below(30))))
        friend.send_only(friend.predict(gathers))
        friend.watch(1ms * (1 + rng.below(100)))
        if rng.chance(0.5) { close(friend.name) }
        friend.come_back(friend.view.through)
        friend.play(gathers)
        expect friend.view.status == :back and friend.view.through == friend.last_number
        expect friend.view.packs.all((_, pack) => pack.sum() <= 100)
      })

      restart(stop)
    }
  })
}

// Her pack is full of planks, and Bob has just taken the cell at the tip.
fn ann_with_full_pack() -> Friend {
  var ann = join_v2("ann")
  ann.play([:gather(:plank, 100)])
  bob_takes(at_xy(47, 12))
  ann
}

type Pace = one_tick | own_ticks | cut_off

test "a lost cell doesn't cancel the gather that needed its room, or what's built with that" {
  with_server(Setup { calm: long_calm, pack: 100 }, () => {
    var ann = ann_with_full_pack()
    actions: List<Action> = [
      :place(at_xy(47, 12), :plank),
      :gather(:rope, 1),
      :place(at_xy(41, 13), :rope),
    ]
    frames = actions.map(action => ann.predict([action]))
    match each(Pace.all) {
      :one_tick => ann.send(frames.join([]))
      :own_ticks => for frame in frames { ann.send(frame) }
      :cut_off => {
        ann.send(frames[0])
        close("ann")
        ann.come_back(1)
        ann.send(frames[1] + frames[2])
      }
    }

    expect ann.view.through == 4 and ann.view.take_backs == [(2, :occupied, 0)]
    expect ann.view.blocks.get(at_xy(41, 13)) == :rope and ann.pack() == [100, 0, 0, 0]
  })
}

test "a refused placement makes room for one block, and only until its player has seen that" {
  with_server(Setup { calm: long_calm, pack: 100 }, () => {
    var ann = ann_with_full_pack()
    lost = Action.place(at_xy(47, 12), :plank)
    if each(false, true) {
      ann.play([lost, :gather(:rope, 2)])
    } else {
      ann.play_until_verdict([lost])
      ann.play([:gather(:rope, 1)])
    }

    expect ann.view.take_backs == [(2, :occupied, 0), (3, :pack_full, 0)]
  })
}

test "placements that wait for a way around don't crowd out the gathers after them" {
  with_server(Setup { calm: long_calm, pack: 100 }, () => {
    var ann = join_v2("ann")
    ann.play([
      :gather(:plank, 100),
      :place(at_xy(46, 13), :plank),
      :place(at_xy(47, 13), :plank),
      :gather(:plank, 2),
    ])

    bob_takes(at_xy(47, 12))
    ann.play([
      :place(at_xy(47, 12), :plank),
      :place(at_xy(48, 12), :plank),
      :place(at_xy(49, 12), :plank),
      :gather(:rope, 2),
      :drop(:rope, 2),
      :gather(:glass, 2),
      :place(at_xy(40, 13), :glass),
      :place(at_xy(48, 13), :plank),
    ])

    expect ann.view.through == 12 and ann.view.take_backs == [(5, :occupied, 0)]
    expect ann.pack() == [97, 0, 0, 1]
  })
}

test "refused placements never make a pack more than twice its size, or help the next player" {
  with_server(Setup { calm: long_calm, pack: 300 }, () => {
    var bob = join_v1("bob")
    expect bob.play_blind([:gather(:plank, 300)]).is_empty()
    expect bob.play_blind(List.filled(400, Action.place(at_xy(32, 5), :plank)))
      == List.filled(400, Refusal.occupied)
    expect bob.play_blind([:gather(:rope, 301)]) == [:pack_full]
    expect bob.play_blind([:gather(:rope, 300)]).is_empty()
    expect bob.play_blind([:gather(:rope, 1)]) == [:pack_full]

    close("bob")
    wait(100ms)
    var cat = join_v1("cat")
    expect cat.view.seat == bob.view.seat and cat.play_blind([:gather(:plank, 301)]) == [:pack_full]
  })
}

test "a placement that was refused before a restart makes no room after it" {
  with_server(Setup { calm: long_calm, data: game_folder, pack: 100 }, () => {
    var ann = ann_with_full_pack()
    expect ann.play_blind([:place(at_xy(47, 12), :plank)]) == [:occupied]
    start([])
    ann.come_back(2)
    expect ann.view.status == :back and ann.play_blind([:gather(:rope, 1)]) == [:pack_full]
  })
}

test "after a lost race, a block that was knocked down doesn't take its replacement's cell" {
  with_server(Setup { calm: long_calm }, () => {
    var ann = join_v2("ann")
    ann.play([:gather(:plank, 20), :gather(:thatch, 20), :gather(:glass, 20)])
    bob_takes(at_xy(40, 13))
    ann.play([
      :place(at_xy(40, 13), :plank),
      :place(at_xy(40, 14), :plank),
      :place(at_xy(41, 14), :thatch),
      :remove(at_xy(40, 14), :plank, 1),
      :place(at_xy(40, 14), :plank),
      :place(at_xy(41, 14), :glass),
      :place(at_xy(41, 13), :plank),
      :place(at_xy(39, 13), :plank),
      :place(at_xy(39, 14), :plank),
    ])

    expect ann.view.through == 12
      and ann.view.take_backs == [(4, :occupied, 0), (6, :unsupported, 0)]
    expect ann.pack() == [16, 0, 20, 19]
    expect ann.view.blocks == Map.of_pairs([
      (at_xy(39, 13), :plank),
      (at_xy(39, 14), :plank),
      (at_xy(40, 13), :glass),
      (at_xy(40, 14), :plank),
      (at_xy(41, 13), :plank),
      (at_xy(41, 14), :glass),
    ])
  })
}

test "after a lost race, a later move doesn't spend the rope that a waiting placement had" {
  with_server(Setup { calm: long_calm }, () => {
    var ann = join_v2("ann")
    ann.play([
      :gather(:plank, 10),
      :gather(:rope, 2),
      :gather(:thatch, 1),
      :place(at_xy(40, 13), :rope),
      :place(at_xy(40, 14), :thatch),
    ])

    bob_takes(at_xy(41, 13))
    ann.play([
      :place(at_xy(41, 13), :plank),
      :place(at_xy(41, 14), :rope),
      :remove(at_xy(40, 13), :rope, 0),
      :place(at_xy(45, 13), :rope),
      :place(at_xy(42, 13), :plank),
      :place(at_xy(42, 14), :plank),
    ])

    expect ann.view.through == 11 and ann.view.take_backs == [(6, :occupied, 0)]
    expect ann.view.fell.is_empty() and not ann.view.blocks.has(at_xy(40, 13))
    expect ann.view.blocks.size == 6 and ann.pack() == [8, 0, 0, 0]
  })
}

test "both kinds of jam are undone in one tick" {
  with_server(Setup { calm: long_calm }, () => {
    var ann = join_v2("ann"), bob = join_v1("bob")
    ann.play([
      :gather(:plank, 20),
      :gather(:rope, 2),
      :gather(:thatch, 2),
      :gather(:glass, 1),
      :place(at_xy(35, 13), :rope),
      :place(at_xy(35, 14), :thatch),
    ])

    bob.play([:gather(:glass, 2), :place(at_xy(36, 13), :glass), :place(at_xy(44, 13), :glass)])
    knocking_down: List<Action> = [
      :place(at_xy(44, 13), :plank),
      :place(at_xy(44, 14), :plank),
      :place(at_xy(45, 14), :thatch),
      :remove(at_xy(44, 14), :plank, 1),
      :place(at_xy(44, 14), :plank),
      :place(at_xy(45, 14), :glass),
      :place(at_xy(45, 13), :plank),
      :place(at_xy(43, 13), :plank),
      :place(at_xy(43, 14), :plank),
    ]
    reusing_rope: List<Action> = [
      :place(at_xy(36, 13), :plank),
      :place(at_xy(36, 14), :rope),
      :remove(at_xy(35, 13), :rope, 0),
      :place(at_xy(40, 13), :rope),
      :place(at_xy(37, 13), :plank),
      :place(at_xy(37, 14), :plank),
    ]
    ann.play(knocking_down + reusing_rope)

    expect ann.view.through == 21
      and ann.view.take_backs == [(7, :occupied, 0), (9, :unsupported, 0), (16, :occupied, 0)]
    expect ann.pack() == [14, 0, 1, 0]
  })
}

test "a hearing that makes no replacement isn't kept" {
  with_server(Setup { calm: long_calm }, () => {
    var ann = join_v2("ann")
    ann.play([:gather(:plank, 2), :gather(:thatch, 1)])
    ann.play([
      :place(past_tip(1), :plank),
      :place(past_tip(2, 1), :thatch),
      :remove(past_tip(3, 1), :plank, 1),
      :place(past_tip(2, 1), :glass),
      :place(past_tip(1, 2), :thatch),
      :place(past_tip(1, 1), :plank),
    ])

    expect ann.view.through == 8
      and ann.view.take_backs == [(5, :gone, 0), (6, :occupied, 0), (7, :not_carried, 0)]
    expect ann.view.blocks.get(past_tip(2, 1)) == :thatch
  })
}

test "a move that's tried again gets the refusal of its last try" {
  with_server(Setup { calm: long_calm, pack: 300 }, () => {
    var ann = join_v2("ann")
    expect ann.refusal_of(:gather(:rope, 301)) == :pack_full
    ann.play([:gather(:rope, 301), :gather(:rope, 300)])
    expect ann.view.through == 3
      and ann.view.take_backs == [(1, :pack_full, 0), (2, :pile_too_small, 0)]
  })
}

test "a drop that's refused isn't tried again" {
  with_server(Setup { calm: long_calm }, () => {
    var ann = join_v2("ann")
    ann.play([:drop(:plank, 1), :place(at_xy(40, 13), :plank), :gather(:plank, 2)])
    expect ann.view.through == 3 and ann.view.take_backs == [(1, :not_carried, 0)]
    expect ann.pack() == [1, 0, 0, 0]
  })
}
