// Placing blocks, removing them around a friend's, and gusts.
import server/scenarios
import /src/main { with_server }
import /src/materials { Material }
import /src/moves { Action }
import /src/plain { past_tip }
import ./friend { Friend, join_v1 }

with scenarios

// Each carries 50 of every material. Ann has built planks out from the tip, and Bob has seen them.
fn friends_with_pier(length: Int) -> (Friend, Friend) {
  var ann = join_v1("ann"), bob = join_v1("bob")
  supplies = Material.all.map(material => Action.gather(material, 50))
  bob.play(supplies)
  ann.play(supplies + List.filled_by(length, at => Action.place(past_tip(at + 1), :plank)))
  bob.catch_up()
  (ann, bob)
}

// Bob has taken the second of Ann's two planks, and put glass on the first. She hasn't heard yet.
fn ann_under_unseen_glass() -> Friend {
  var (ann, bob) = friends_with_pier(2)
  bob.play([:remove(past_tip(2), :plank, 0), :place(past_tip(1, 1), :glass)])
  expect bob.view.through == 6 and bob.view.take_backs.is_empty()
  ann
}

test "a block is seen by its builder, a friend and someone who comes later" {
  with_server(() => {
    var ann = join_v1("ann"), bob = join_v1("bob")
    ann.play([:gather(:rope, 3), :place(past_tip(1), :rope)])
    expect ann.view.through == 2 and ann.view.take_backs.is_empty()

    bob.catch_up()
    for view in [ann.view, bob.view, join_v1("cat").view] {
      expect view.blocks == Map.of_pairs([(past_tip(1), :rope)])
      expect view.packs.get(0) == [0, 2, 0, 0]
    }
  })
}

test "a gust comes as forecast, brings down the end of a rope, and passes" {
  with_server(() => {
    var ann = join_v1("ann")
    rope = List.filled_by(16, at => Action.place(past_tip(at + 1), :rope))
    ann.play([:gather(:rope, 16)])
    ann.play(rope)
    told = copy ann.view
    expect told.blocks.size == 16 and told.wind == 0

    while ann.view.ticks_to_change > 40 { ann.play([:gather(:rope, 0)]) }
    while ann.view.wind == 0 { ann.catch_up() }
    expect ann.view.tick == told.tick + told.ticks_to_change and ann.view.wind == told.next_wind
    reach = if ann.view.wind == 1 { 11 } else { 6 }
    expect ann.view.blocks.size == reach and ann.view.fell.size == 16 - reach

    ann.play([:gather(:rope, 1), :place(past_tip(reach + 1), :rope)])
    expect ann.view.take_backs == [(ann.last_number, :unsupported, 0)]
    while ann.view.wind != 0 { ann.catch_up() }
    ann.play([:place(past_tip(reach + 1), :rope)])
    expect ann.view.blocks.size == reach + 1
  })
}

test "a removal can't bring down a friend's block until its player has seen that block" {
  with_server(() => {
    var ann = ann_under_unseen_glass()
    ann.play([:remove(past_tip(1), :plank, each(u16(1), 65535))])
    expect ann.view.take_backs == [(7, :would_collapse, 0)]
    expect ann.view.blocks == Map.of_pairs([(past_tip(1), :plank), (past_tip(1, 1), :glass)])

    ann.play([:remove(past_tip(1), :plank, 1)])
    expect ann.view.through == 8 and ann.view.take_backs.size == 1
    expect ann.view.blocks.is_empty() and ann.view.fell == [(past_tip(1, 1), :glass)]
    expect ann.view.pile[3] == 301
  })
}

test "a removal is made once a later move in its tick holds up the unseen block" {
  with_server(() => {
    var ann = ann_under_unseen_glass()
    ann.play([:remove(past_tip(1), :plank, 1), :place(past_tip(0, 1), :plank)])
    expect ann.view.through == 8 and ann.view.take_backs.is_empty() and ann.view.fell.is_empty()
    expect ann.view.blocks == Map.of_pairs([(past_tip(0, 1), :plank), (past_tip(1, 1), :glass)])
  })
}

test "a removal can bring down its player's own block before they've been told of it" {
  with_server(() => {
    var (ann, _) = friends_with_pier(0)
    ann.play([
      :place(past_tip(1), :plank),
      :place(past_tip(2), :plank),
      :remove(past_tip(1), :plank, 1),
    ])

    expect ann.view.through == 7 and ann.view.take_backs.is_empty()
    expect ann.view.blocks.is_empty() and ann.view.fell == [(past_tip(2), :plank)]
  })
}

test "an unseen block that keeps a chain is no obstacle to a removal" {
  with_server(() => {
    var (ann, bob) = friends_with_pier(1)
    bob.play([:place(past_tip(0, 1), :plank), :place(past_tip(1, 1), :plank)])
    ann.play([:remove(past_tip(1), :plank, 0)])
    expect ann.view.through == 6 and ann.view.take_backs.is_empty() and ann.view.fell.is_empty()
    expect ann.view.blocks == Map.of_pairs([(past_tip(0, 1), :plank), (past_tip(1, 1), :plank)])
  })
}
