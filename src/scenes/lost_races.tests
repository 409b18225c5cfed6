// What a lost race takes back, which moves are tried again, and how it stretches a full pack.
import tasks
import server/scenarios { close, start }
import /src/main { Setup, game_folder, long_calm, with_server }
import /src/materials { Material }
import /src/moves { Action }
import /src/plain { past_tip }
import ./friend { Friend, bob_takes, join_v1, join_v2 }

with scenarios

type Pace = one_tick | own_ticks | cut_off

// Her pack is full of planks, and Bob has just taken the cell at the tip.
fn ann_with_full_pack() -> Friend {
  var ann = join_v2("ann")
  ann.play([:gather(:plank, 100)])
  bob_takes(past_tip(1))
  ann
}

test "of friends who race for one cell, exactly one wins, and all see that block" {
  with_server(() => {
    var friends = [join_v1("ann"), join_v1("bob"), join_v1("cat")]
    simulate(only: [], () => tasks.each(edit friends, (at, friend) => {
      material = Material.all[at]
      friend.play([:gather(material, 1), :place(past_tip(1), material)])
    }))

    expect friends.count(friend => friend.view.take_backs == [(2, :occupied, 0)]) == 2
    winner =
      friends.find_where(friend => friend.view.take_backs.is_empty()) else panic("nobody won")
    for edit friend in friends {
      friend.catch_up()
      expect friend.view.blocks == Map.of_pairs([(past_tip(1), Material.all[winner])])
    }
  })
}

test "a lost race takes back just what depended on it, however many ticks that arrives over" {
  with_server(() => {
    var ann = join_v1("ann"), bob = join_v1("bob")
    ann.play([:gather(:plank, 9), :place(past_tip(1), :plank)])

    // Ann makes all of these before she hears of Bob's glass.
    lost = ann.predict([:place(past_tip(2), :plank), :place(past_tip(3), :plank)])
    delayed = ann.predict([:place(past_tip(1, 1), :plank), :place(past_tip(4), :plank)])
    bob.play([:gather(:glass, 1), :place(past_tip(2), :glass)])
    ann.send(lost)
    ann.send(delayed)

    expect ann.view.through == 6
    expect ann.view.take_backs == [(3, :occupied, 0), (4, :unsupported, 3), (6, :unsupported, 3)]
    expect ann.view.blocks.size == 3 and ann.view.packs.get(0) == [7, 0, 0, 0]
  })
}

test "a move that's tried again gets the refusal of its last try" {
  with_server(Setup { calm: long_calm, pack: 300 }, () => {
    var ann = join_v2("ann")
    expect ann.refusal_of(:gather(:rope, 301)) == :pack_full
    ann.play([:gather(:rope, 301), :gather(:rope, 300)])
    expect ann.view.through == 3
      and ann.view.take_backs == [(1, :pack_full, 0), (2, :pile_too_small, 0)]
  })
}

test "a drop that's refused isn't tried again" {
  with_server(Setup { calm: long_calm }, () => {
    var ann = join_v2("ann")
    ann.play([:drop(:plank, 1), :place(past_tip(-6, 1), :plank), :gather(:plank, 2)])
    expect ann.view.through == 3 and ann.view.take_backs == [(1, :not_carried, 0)]
    expect ann.pack() == [1, 0, 0, 0]
  })
}

test "after a lost race, a block that was knocked down doesn't take its replacement's cell" {
  with_server(Setup { calm: long_calm }, () => {
    var ann = join_v2("ann")
    ann.play([:gather(:plank, 20), :gather(:thatch, 20), :gather(:glass, 20)])
    bob_takes(past_tip(-6, 1))
    ann.play([
      :place(past_tip(-6, 1), :plank),
      :place(past_tip(-6, 2), :plank),
      :place(past_tip(-5, 2), :thatch),
      :remove(past_tip(-6, 2), :plank, 1),
      :place(past_tip(-6, 2), :plank),
      :place(past_tip(-5, 2), :glass),
      :place(past_tip(-5, 1), :plank),
      :place(past_tip(-7, 1), :plank),
      :place(past_tip(-7, 2), :plank),
    ])

    expect ann.view.through == 12
      and ann.view.take_backs == [(4, :occupied, 0), (6, :unsupported, 0)]
    expect ann.pack() == [16, 0, 20, 19]
    expect ann.view.blocks == Map.of_pairs([
      (past_tip(-7, 1), :plank),
      (past_tip(-7, 2), :plank),
      (past_tip(-6, 1), :glass),
      (past_tip(-6, 2), :plank),
      (past_tip(-5, 1), :plank),
      (past_tip(-5, 2), :glass),
    ])
  })
}

test "a hearing that makes no replacement isn't kept" {
  with_server(Setup { calm: long_calm }, () => {
    var ann = join_v2("ann")
    ann.play([:gather(:plank, 2), :gather(:thatch, 1)])
    ann.play([
      :place(past_tip(1), :plank),
      :place(past_tip(2, 1), :thatch),
      :remove(past_tip(3, 1), :plank, 1),
      :place(past_tip(2, 1), :glass),
      :place(past_tip(1, 2), :thatch),
      :place(past_tip(1, 1), :plank),
    ])

    expect ann.view.through == 8
      and ann.view.take_backs == [(5, :gone, 0), (6, :occupied, 0), (7, :not_carried, 0)]
    expect ann.view.blocks.get(past_tip(2, 1)) == :thatch
  })
}

test "after a lost race, a later move doesn't spend the rope that a waiting placement had" {
  with_server(Setup { calm: long_calm }, () => {
    var ann = join_v2("ann")
    ann.play([
      :gather(:plank, 10),
      :gather(:rope, 2),
      :gather(:thatch, 1),
      :place(past_tip(-6, 1), :rope),
      :place(past_tip(-6, 2), :thatch),
    ])

    bob_takes(past_tip(-5, 1))
    ann.play([
      :place(past_tip(-5, 1), :plank),
      :place(past_tip(-5, 2), :rope),
      :remove(past_tip(-6, 1), :rope, 0),
      :place(past_tip(-1, 1), :rope),
      :place(past_tip(-4, 1), :plank),
      :place(past_tip(-4, 2), :plank),
    ])

    expect ann.view.through == 11 and ann.view.take_backs == [(6, :occupied, 0)]
    expect ann.view.fell.is_empty() and not ann.view.blocks.has(past_tip(-6, 1))
    expect ann.view.blocks.size == 6 and ann.pack() == [8, 0, 0, 0]
  })
}

test "both kinds of jam are undone in one tick" {
  with_server(Setup { calm: long_calm }, () => {
    var ann = join_v2("ann"), bob = join_v1("bob")
    ann.play([
      :gather(:plank, 20),
      :gather(:rope, 2),
      :gather(:thatch, 2),
      :gather(:glass, 1),
      :place(past_tip(-11, 1), :rope),
      :place(past_tip(-11, 2), :thatch),
    ])

    bob.play([
      :gather(:glass, 2),
      :place(past_tip(-10, 1), :glass),
      :place(past_tip(-2, 1), :glass),
    ])
    knocking_down: List<Action> = [
      :place(past_tip(-2, 1), :plank),
      :place(past_tip(-2, 2), :plank),
      :place(past_tip(-1, 2), :thatch),
      :remove(past_tip(-2, 2), :plank, 1),
      :place(past_tip(-2, 2), :plank),
      :place(past_tip(-1, 2), :glass),
      :place(past_tip(-1, 1), :plank),
      :place(past_tip(-3, 1), :plank),
      :place(past_tip(-3, 2), :plank),
    ]
    reusing_rope: List<Action> = [
      :place(past_tip(-10, 1), :plank),
      :place(past_tip(-10, 2), :rope),
      :remove(past_tip(-11, 1), :rope, 0),
      :place(past_tip(-6, 1), :rope),
      :place(past_tip(-9, 1), :plank),
      :place(past_tip(-9, 2), :plank),
    ]
    ann.play(knocking_down + reusing_rope)

    expect ann.view.through == 21
      and ann.view.take_backs == [(7, :occupied, 0), (9, :unsupported, 0), (16, :occupied, 0)]
    expect ann.pack() == [14, 0, 1, 0]
  })
}

test "a lost cell doesn't cancel the gather that needed its room, or what's built with that" {
  with_server(Setup { calm: long_calm, pack: 100 }, () => {
    var ann = ann_with_full_pack()
    actions: List<Action> = [
      :place(past_tip(1), :plank),
      :gather(:rope, 1),
      :place(past_tip(-5, 1), :rope),
    ]
    frames = actions.map(action => ann.predict([action]))
    match each(Pace.all) {
      :one_tick => ann.send(frames.join([]))
      :own_ticks => for frame in frames { ann.send(frame) }
      :cut_off => {
        ann.send(frames[0])
        close("ann")
        ann.come_back(1)
        ann.send(frames[1] + frames[2])
      }
    }

    expect ann.view.through == 4 and ann.view.take_backs == [(2, :occupied, 0)]
    expect ann.view.blocks.get(past_tip(-5, 1)) == :rope and ann.pack() == [100, 0, 0, 0]
  })
}

test "a refused placement makes room for one block, and only until its player has seen that" {
  with_server(Setup { calm: long_calm, pack: 100 }, () => {
    var ann = ann_with_full_pack()
    lost = Action.place(past_tip(1), :plank)
    if each(false, true) {
      ann.play([lost, :gather(:rope, 2)])
    } else {
      ann.play_until_verdict([lost])
      ann.play([:gather(:rope, 1)])
    }

    expect ann.view.take_backs == [(2, :occupied, 0), (3, :pack_full, 0)]
  })
}

test "placements that wait for a way around don't crowd out the gathers after them" {
  with_server(Setup { calm: long_calm, pack: 100 }, () => {
    var ann = join_v2("ann")
    ann.play([
      :gather(:plank, 100),
      :place(past_tip(0, 1), :plank),
      :place(past_tip(1, 1), :plank),
      :gather(:plank, 2),
    ])

    bob_takes(past_tip(1))
    ann.play([
      :place(past_tip(1), :plank),
      :place(past_tip(2), :plank),
      :place(past_tip(3), :plank),
      :gather(:rope, 2),
      :drop(:rope, 2),
      :gather(:glass, 2),
      :place(past_tip(-6, 1), :glass),
      :place(past_tip(2, 1), :plank),
    ])

    expect ann.view.through == 12 and ann.view.take_backs == [(5, :occupied, 0)]
    expect ann.pack() == [97, 0, 0, 1]
  })
}

test "a placement that was refused before a restart makes no room after it" {
  with_server(Setup { calm: long_calm, data: game_folder, pack: 100 }, () => {
    var ann = ann_with_full_pack()
    expect ann.play_blind([:place(past_tip(1), :plank)]) == [:occupied]
    start([])
    ann.come_back(2)
    expect ann.view.status == :back and ann.play_blind([:gather(:rope, 1)]) == [:pack_full]
  })
}
