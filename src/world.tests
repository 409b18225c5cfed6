import ./moves { Action }
import ./plain { past_tip }
import ./players { ann, bob, move }

// Makes a move in tick 5, by a player who has seen tick `seen`.
fn World.act(edit self, player: Player, action: Action, seen: Tick = 5) -> List<Fall> {
  @apply(move(player, action, seen), 5, new_setbacks: 0)
}

// Ann has built three planks out from the tip, and carries two more.
fn short_pier() -> World {
  var world = World()
  _ = world.act(ann, :gather(:plank, 5))
  for out in 1..=3 { _ = world.act(ann, :place(past_tip(out), :plank)) }
  world
}

test "a block goes from the pile to a pack to the treehouse" {
  world = short_pier()
  expect world.pile == [1995, 600, 1000, 400]
  expect world.packs[ann] == [2, 0, 0, 0]
  expect world.structure.blocks.size == 3
}

test "each move is refused for its own reason" {
  var world = short_pier()
  expect world.act(ann, :place(past_tip(1), :plank)) fails :occupied
  expect world.act(ann, :place(past_tip(0), :plank)) fails :occupied
  expect world.act(bob, :place(past_tip(4), :plank)) fails :not_carried
  expect world.act(ann, :place(past_tip(4), :rope)) fails :not_carried
  expect world.act(ann, :place(past_tip(5), :plank)) fails :unsupported
  expect world.act(ann, :remove(past_tip(4), :plank, 9)) fails :gone
  expect world.act(ann, :remove(past_tip(3), :rope, 9)) fails :gone
  expect world.act(ann, :remove(past_tip(1), :plank, 1)) fails :would_collapse
  expect world.act(bob, :gather(:plank, 1996)) fails :pile_too_small
  expect world.act(ann, :drop(:plank, 3)) fails :not_carried
}

test "a removed block goes to whoever removed it, and what it held up goes to the pile" {
  var world = short_pier()
  expect world.act(bob, :remove(past_tip(1), :plank, 2)).size == 2
  expect world.packs[bob] == [1, 0, 0, 0]
  expect world.pile[0] == 1997
}

test "a player can remove their own block at once, and a friend's once they've seen it" {
  var world = short_pier()
  expect world.act(bob, :remove(past_tip(3), :plank, 0), seen: 4) fails :gone
  expect world.act(ann, :remove(past_tip(3), :plank, 0), seen: 4).is_empty()
  expect world.act(bob, :remove(past_tip(2), :plank, 0), seen: 5).is_empty()
}

test "a removal that would drop an unseen block is refused, but as gone if its own block is" {
  var world = short_pier()
  _ = world.act(bob, :gather(:glass, 1))
  _ = world.act(bob, :place(past_tip(4), :glass))
  expect world.act(ann, :remove(past_tip(3), :plank, 9), seen: 4) fails :would_collapse
  expect world.act(ann, :remove(past_tip(3), :rope, 9), seen: 4) fails :gone
  expect world.act(bob, :remove(past_tip(1), :plank, 9), seen: 4) fails :gone
}

test "the last blocks can be gathered, and all of them given back" {
  var world = World()
  _ = world.act(ann, :gather(:glass, 400))
  expect world.pile[3] == 0
  _ = world.act(ann, :drop(:glass, 400))
  _ = world.act(ann, :gather(:rope, 7))
  world.empty_pack(ann)
  expect world.pile == [2000, 600, 1000, 400]
}

test "what a gust brings down goes to the pile" {
  var world = World()
  _ = world.act(ann, :gather(:rope, 9))
  for out in 1..=9 { _ = world.act(ann, :place(past_tip(out), :rope)) }
  expect world.set_wind(:gale).size == 3
  expect world.pile[1] == 594
  expect world.act(ann, :gather(:rope, 1)).is_empty()
  expect world.act(ann, :place(past_tip(7), :rope)) fails :unsupported
}

test "a gather has to fit beside all that its own player carries, unless the pile is too small" {
  var world = World(10)
  for material in Material.all { _ = world.act(ann, :gather(material, 2)) }
  expect world.act(ann, :gather(:glass, 3)) fails :pack_full
  expect world.act(ann, :gather(:glass, 399)) fails :pile_too_small
  _ = world.act(ann, :gather(:glass, 2))
  _ = world.act(bob, :gather(:rope, 10))
  expect world.packs[ann] == [2, 2, 2, 4] and world.packs[bob] == [0, 10, 0, 0]
}

test "a removal overfills a pack, which then has room for a gather of 0 only" {
  var world = World(1)
  _ = world.act(ann, :gather(:plank, 1))
  _ = world.act(ann, :place(past_tip(1), :plank))
  _ = world.act(ann, :gather(:rope, 1))
  _ = world.act(ann, :remove(past_tip(1), :plank, 0))
  _ = world.act(ann, :gather(:rope, 0))
  expect world.act(ann, :gather(:rope, 1)) fails :pack_full
  expect world.packs[ann] == [1, 1, 0, 0]
}
