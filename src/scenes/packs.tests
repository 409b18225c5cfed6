// Packs that have a size.
import random
import tasks
import server/scenarios { close, start, wait, write_bytes }
import /src/client { View, hello_v1, hello_v2 }
import /src/main { Setup, Stop, game_folder, long_calm, restart, with_server }
import /src/materials { Material }
import /src/moves { Action, Refusal }
import /src/plain { in_trunk, past_tip }
import ./friend { join_v1, join_v2, no_key }

with scenarios

// Expects a welcome, then just these bytes, and then frames of these kinds.
fn expect_after_welcome(reply: [u8], bytes: [u8], kinds: [u8]) {
  expect reply[..3] == [0, 86, 0x81] and reply[88..].starts_with(bytes)
  expect client.frame_kinds(reply[88 + bytes.size..]) == kinds
}

test "every welcome is followed at once by the pack size, if there is one" {
  choices: List<(Int?, List<u8>)> = [
    (100, [0, 3, 0x89, 0, 0x64]),
    (4000, [0, 3, 0x89, 0x0f, 0xa0]),
    (none, []),
  ]
  (size, frame) = each(choices)
  with_server(Setup { calm: long_calm, pack: size }, () => {
    var ann = View {}
    bobs = write_bytes("bob", hello_v1, 400ms).bytes()
    anns = write_bytes("ann", hello_v2(no_key, 0), 400ms).bytes()
    ann.receive(anns)
    close("ann")
    anns_again = write_bytes("ann-again", hello_v2(ann.key, 0), 400ms).bytes()

    expect_after_welcome(bobs, frame, [0x84, 0x86])
    expect_after_welcome(anns, frame, [0x88, 0x84, 0x86])
    expect_after_welcome(anns_again, frame, [0x88, 0x84, 0x86])
  })
}

test "a gather that doesn't fit is refused as pack full, even after its player comes back" {
  with_server(Setup { calm: long_calm, pack: 100 }, () => {
    var ann = join_v2("ann"), bob = join_v1("bob")
    expect ann.refusal_of(:gather(:plank, 101)) == :pack_full
    expect ann.refusal_of(:gather(:glass, 400)) == :pack_full
    expect ann.refusal_of(:gather(:glass, 401)) == :pile_too_small
    expect ann.refusal_of(:gather(:plank, 60)) is none
    expect ann.refusal_of(:gather(:rope, 40)) is none
    expect ann.refusal_of(:gather(:glass, 1)) == :pack_full

    close("ann")
    ann.come_back(6)
    expect ann.refusal_of(:gather(:glass, 1)) == :pack_full
    expect ann.refusal_of(:gather(:glass, 0)) is none
    expect bob.refusal_of(:gather(:plank, 100)) is none
    expect bob.refusal_of(:gather(:thatch, 1)) == :pack_full
    expect bob.view.pile == [1840, 560, 1000, 400]
  })
}

test "a gather is made once a later placement in its tick makes room" {
  with_server(Setup { calm: long_calm, pack: 100 }, () => {
    var ann = join_v2("ann")
    ann.play([:gather(:plank, 100)])
    ann.play([:gather(:glass, 1), :place(past_tip(1), :plank), :place(past_tip(2), :glass)])
    expect ann.view.through == 4 and ann.view.take_backs.is_empty()
    expect ann.view.packs.get(0) == [99, 0, 0, 0]
  })
}

test "a removal goes into a full pack, which has no room until it's below its size" {
  with_server(Setup { calm: long_calm, pack: 100 }, () => {
    var ann = join_v2("ann")
    expect ann.refusal_of(:gather(:plank, 100)) is none
    expect ann.refusal_of(:place(past_tip(1), :plank)) is none
    expect ann.refusal_of(:gather(:plank, 1)) is none
    expect ann.refusal_of(:remove(past_tip(1), :plank, 0)) is none
    expect ann.pack() == [101, 0, 0, 0]
    expect ann.refusal_of(:gather(:plank, 0)) is none
    expect ann.refusal_of(:drop(:plank, 1)) is none
    expect ann.refusal_of(:gather(:rope, 1)) == :pack_full
    expect ann.refusal_of(:drop(:plank, 1)) is none
    expect ann.refusal_of(:gather(:rope, 2)) == :pack_full
    expect ann.refusal_of(:gather(:rope, 1)) is none
  })
}

test "the smallest pack holds one block" {
  with_server(Setup { calm: long_calm, pack: 1 }, () => {
    var ann = join_v2("ann")
    expect ann.refusal_of(:gather(:plank, 2)) == :pack_full
    expect ann.refusal_of(:gather(:plank, 1)) is none
  })
}

test "the largest pack holds the whole supply, and so does one with no size" {
  with_server(Setup { calm: long_calm, pack: each(some(4000), none) }, () => {
    var ann = join_v2("ann")
    for material in Material.all {
      expect ann.refusal_of(:gather(material, material.supply)) is none
    }

    expect ann.view.packs.get(0) == [2000, 600, 1000, 400]
  })
}

test "each start sets the size afresh, and keeps the saved packs and refusals whole" {
  unlimited = Setup { calm: long_calm, data: game_folder }
  with_server(unlimited, () => {
    var ann = join_v2("ann")
    ann.play([:gather(:glass, 400)])

    start(Setup { ..unlimited, pack: 100 }.options())
    ann.come_back(1)
    expect ann.view.status == :back and ann.view.packs.get(0) == [0, 0, 0, 400]
    expect ann.view.pack_size == 100
    expect ann.refusal_of(:gather(:plank, 1)) == :pack_full

    start(unlimited.options())
    ann.come_back(1)
    expect ann.view.status == :back and ann.view.take_backs == [(2, :pack_full, 0)]
    expect ann.view.pack_size is none
    expect ann.refusal_of(:gather(:plank, 2000)) is none
  })
}

test "newcomers who only gather never carry more than the size, however they come back" (
  seed: u32,
) {
  with_server(Setup { calm: long_calm, data: game_folder, pack: 100 }, () => {
    var friends = [join_v2("ann"), join_v2("bob")]
    for round, stop in Stop.all {
      tasks.each(edit friends, (at, friend) => {
        var rng = random.new(u64(seed) * 6 + u64(2 * round + at))
        friend.come_back(friend.view.through)
        gathers =
          List.filled_by(6, _ => Action.gather(Material.all[rng.below(4)], u16(rng.below(30))))
        friend.send_only(friend.predict(gathers))
        friend.watch(1ms * (1 + rng.below(100)))
        if rng.chance(0.5) { close(friend.name) }
        friend.come_back(friend.view.through)
        friend.play(gathers)
        expect friend.view.status == :back and friend.view.through == friend.last_number
        expect friend.view.packs.all((_, pack) => pack.sum() <= 100)
      })

      restart(stop)
    }
  })
}

test "refused placements never make a pack more than twice its size, or help the next player" {
  with_server(Setup { calm: long_calm, pack: 300 }, () => {
    var bob = join_v1("bob")
    expect bob.play_blind([:gather(:plank, 300)]).is_empty()
    expect bob.play_blind(List.filled(400, Action.place(in_trunk, :plank)))
      == List.filled(400, Refusal.occupied)
    expect bob.play_blind([:gather(:rope, 301)]) == [:pack_full]
    expect bob.play_blind([:gather(:rope, 300)]).is_empty()
    expect bob.play_blind([:gather(:rope, 1)]) == [:pack_full]

    close("bob")
    wait(100ms)
    var cat = join_v1("cat")
    expect cat.view.seat == bob.view.seat and cat.play_blind([:gather(:plank, 301)]) == [:pack_full]
  })
}
