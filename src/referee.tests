import random
import ./moves { Action }
import ./plain { past_tip }
import ./space { Cell }

const ann = 0
const bob = 1

fn move(player: Player, action: Action) -> Move { Move { player, number: 1, seen: 0, action } }

fn place(player: Player, material: Material, out: Int, up: Int = 0) -> Move {
  move(player, :place(past_tip(out, up), material))
}

// Ann and Bob each carry this many of every material.
fn stocked_world(count: u16 = 50) -> World {
  var world = World()
  for player in [ann, bob] {
    for material in Material.all { _ = world.apply(move(player, :gather(material, count)), 0) }
  }

  world
}

fn refusals(moves: [Move], count: u16 = 50) -> List<Refusal?> {
  var world = stocked_world(count)
  judge(edit world, moves, 1).refusals
}

test "losing a cell to glass unwinds all that was built on it" {
  moves = [
    place(bob, :glass, 1),
    place(ann, :plank, 1),
    place(ann, :plank, 2),
    place(ann, :rope, 3),
  ]
  expect refusals(moves) == [none, :occupied, :unsupported, :unsupported]
}

test "losing a cell to a block that bears load costs only that placement" {
  moves = [place(bob, :rope, 1), place(ann, :plank, 1), place(ann, :plank, 2)]
  expect refusals(moves) == [none, :occupied, none]
}

test "a placement is saved by a way around that arrives after it" {
  var moves: List<Move> = [place(ann, :plank, 1), place(bob, :thatch, 2)]
  for out in 2..=10 { moves.push(place(ann, :plank, out)) }
  for out in reverse 1..4 { moves.push(place(ann, :plank, out, 1)) }

  // The way around is two blocks longer, so the last two planks are out of reach.
  expect refusals(moves)[2..11]
    == [:occupied, none, none, none, none, none, none, :unsupported, :unsupported]
}

test "the block that a refused placement didn't spend is there for a later one" {
  moves = [
    place(bob, :plank, 1),
    place(ann, :plank, 1),
    place(ann, :plank, 2),
    place(ann, :plank, 3),
  ]
  expect refusals(moves, count: 1) == [none, :occupied, none, :not_carried]
}

test "a removal that counted on a lost placement doesn't bring the house down" {
  var world = stocked_world()
  loop_of_planks = [(1, 0), (2, 0), (3, 0), (1, 1), (3, 1)]
  _ = judge(edit world, loop_of_planks.map(((out, up)) => place(ann, :plank, out, up)), 0)
  moves = [
    place(bob, :glass, 2, 1),
    place(ann, :plank, 2, 1),
    move(ann, :remove(past_tip(2), :plank, 0)),
  ]
  expect judge(edit world, moves, 1).refusals == [none, :occupied, :would_collapse]
}

fn random_placements(seed: u32) -> List<Move> {
  var rng = random.new(seed)
  List.filled_by(40, _ => {
    material = Material.all[rng.below(if rng.chance(0.7) { 2 } else { 4 })]
    place(rng.below(2), material, 1 + rng.below(8), rng.below(2))
  })
}

fn materials_of(world: World) -> Map<Cell, Material> {
  Map.of_pairs(world.structure.blocks.map((cell, block) => (cell, block.material)))
}

test "the confirmed placements are just what stands, and no refused one could join them" (
  seed: u32,
) {
  moves = random_placements(seed)
  var world = stocked_world(), confirmed = Map<Cell, Material>()
  ruling = judge(edit world, moves, 1)
  for at, each_move in moves {
    :place(cell, material) = each_move.action else panic("they are all placements")
    if ruling.refusals[at] is none {
      expect not confirmed.has(cell)
      confirmed[cell] = material
    }
  }

  expect materials_of(world) == confirmed
  expect plain.standing(confirmed, :calm) == confirmed
  for each_move in moves {
    if each_move.action is :place(cell, material) and not confirmed.has(cell) {
      var with_it = copy confirmed
      with_it[cell] = material
      expect not plain.standing(with_it, :calm).has(cell)
    }
  }
}

test "the other moves fare the same as if a refused one had never been sent" (seed: u32) {
  moves = random_placements(seed)
  with_it = refusals(moves, count: 3)
  for at in 0..moves.size {
    if with_it[at] is not none {
      expect refusals(moves[..at] + moves[at + 1..], count: 3) == with_it[..at] + with_it[at + 1..]
    }
  }
}
