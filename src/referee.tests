import random
import ./model { Model }
import ./moves { Action }
import ./plain { in_trunk, past_tip }
import ./players { Prediction, ann, bob, codes, draw_cell, materials_of, move, moves_by }
import ./space { Cell }
import ./world { PackSize }

fn place(player: Player, material: Material, out: Int, up: Int = 0) -> Move {
  move(player, :place(past_tip(out, up), material))
}

// Ann and Bob each carry this many of every material.
fn stocked_world(count: u16 = 50, pack_size: PackSize? = none) -> World {
  var world = World(pack_size)
  gathers = Material.all.map(material => Action.gather(material, count))
  expect judge(edit world, moves_by(ann, gathers) + moves_by(bob, gathers), 0).refusals == [none; 8]
  world
}

fn refusals(moves: [Move], count: u16 = 50, pack_size: PackSize? = none) -> List<Refusal?> {
  var world = stocked_world(count, pack_size)
  judge(edit world, moves, 1).refusals
}

test "losing a cell to glass unwinds all that was built on it" {
  moves = [
    place(bob, :glass, 1),
    place(ann, :plank, 1),
    place(ann, :plank, 2),
    place(ann, :rope, 3),
  ]
  expect refusals(moves) == [none, :occupied, :unsupported, :unsupported]
}

test "losing a cell to a block that bears load costs only that placement" {
  moves = [place(bob, :rope, 1), place(ann, :plank, 1), place(ann, :plank, 2)]
  expect refusals(moves) == [none, :occupied, none]
}

test "a placement is rescued by a way around that arrives after it" {
  var moves: List<Move> = [place(ann, :plank, 1), place(bob, :thatch, 2)]
  for out in 2..=10 { moves.push(place(ann, :plank, out)) }
  for out in reverse 1..4 { moves.push(place(ann, :plank, out, 1)) }

  // The way around is two blocks longer, so the last two planks are out of reach.
  expect refusals(moves)[2..11]
    == [:occupied, none, none, none, none, none, none, :unsupported, :unsupported]
}

test "the block that a refused placement didn't spend is there for a later one" {
  moves = [
    place(bob, :plank, 1),
    place(ann, :plank, 1),
    place(ann, :plank, 2),
    place(ann, :plank, 3),
  ]
  expect refusals(moves, count: 1) == [none, :occupied, none, :not_carried]
}

// Ann has built a loop of planks, all but the cell above `past_tip(2)`.
fn open_loop() -> World {
  var world = stocked_world()
  planks = [(1, 0), (2, 0), (3, 0), (1, 1), (3, 1)]
  _ = judge(edit world, planks.map(((out, up)) => place(ann, :plank, out, up)), 0)
  world
}

test "a removal that counted on a lost placement doesn't bring the house down" {
  var world = open_loop()
  moves = [
    place(bob, :glass, 2, 1),
    place(ann, :plank, 2, 1),
    move(ann, :remove(past_tip(2), :plank, 0)),
  ]
  expect judge(edit world, moves, 1).refusals == [none, :occupied, :would_collapse]
}

fn random_placements(seed: u32) -> List<Move> {
  var rng = random.new(seed)
  List.filled_by(40, _ => {
    material = Material.all[rng.below(if rng.chance(0.7) { 2 } else { 4 })]
    place(rng.below(2), material, 1 + rng.below(8), rng.below(2))
  })
}

test "the confirmed placements are just what stands, and no refused one could join them" (
  seed: u32,
) {
  moves = random_placements(seed)
  var world = stocked_world(), confirmed = Map<Cell, Material>()
  ruling = judge(edit world, moves, 1)
  for at, each_move in moves {
    :place(cell, material) = each_move.action else panic("they are all placements")
    if ruling.refusals[at] is none {
      expect not confirmed.has(cell)
      confirmed[cell] = material
    }
  }

  expect materials_of(world.structure) == confirmed
  expect plain.standing(confirmed, :calm) == confirmed
  for each_move in moves {
    if each_move.action is :place(cell, material) and not confirmed.has(cell) {
      var with_it = copy confirmed
      with_it[cell] = material
      expect not plain.standing(with_it, :calm).has(cell)
    }
  }
}

test "the other moves fare the same as if a refused one had never been sent" (seed: u32) {
  moves = random_placements(seed)
  with_it = refusals(moves, count: 3)
  for at in 0..moves.size {
    if with_it[at] is not none {
      expect refusals(moves[..at] + moves[at + 1..], count: 3) == with_it[..at] + with_it[at + 1..]
    }
  }
}

test "with full packs, a refused move does nothing to the others but stretch its pack" (seed: u32) {
  moves = random_placements(seed).flat_map(placement => {
    [move(placement.player, :gather(placement.action.material(), 1)), placement]
  })

  with_it = refusals(moves, count: 1, pack_size: 4)
  for at in 0..moves.size {
    if with_it[at] is none { continue }

    // In its place goes a placement that can never be made, or else a move that does nothing.
    var others = copy moves
    others[at].action = match moves[at].action {
      :place(_, material) => :place(in_trunk, material)
      else => :gather(:plank, 0)
    }

    without_it = refusals(others, count: 1, pack_size: 4)
    expect without_it[..at] + without_it[at + 1..] == with_it[..at] + with_it[at + 1..]
  }
}

test "a block that's rescued late is still removed and replaced, as its player asked" {
  moves = [
    place(ann, :plank, 1),
    place(bob, :glass, 2),
    place(ann, :plank, 2),
    place(ann, :plank, 2, 1),
    move(ann, :remove(past_tip(2, 1), :plank, 0)),
    place(ann, :rope, 2, 1),
    place(ann, :plank, 1, 1),
  ]
  expect refusals(moves) == [none, none, :occupied, none, none, none, none]
}

test "a block that's rescued late doesn't keep the plank that its player took back to use again" {
  moves = [
    place(ann, :rope, 1),
    place(bob, :glass, 2),
    place(ann, :plank, 2, 1),
    move(ann, :remove(past_tip(2, 1), :plank, 0)),
    place(ann, :plank, 1, 2),
    place(bob, :plank, 1, 1),
  ]
  expect refusals(moves, count: 1) == [none, none, none, none, none, none]
}

test "a removal that lost its race doesn't take the block that was to replace the old one" {
  var world = stocked_world()
  _ = judge(edit world, [place(ann, :plank, 1)], 0)
  moves = [
    move(bob, :remove(past_tip(1), :plank, 0)),
    move(ann, :remove(past_tip(1), :plank, 0)),
    place(ann, :plank, 2),
    place(ann, :plank, 1),
  ]
  expect judge(edit world, moves, 1).refusals == [none, :gone, none, none]
}

// Tick 1 leaves each player three of every material, and the pile only two more of glass.
fn opening_moves() -> List<Move> {
  var moves: List<Move> = [move(2, :gather(:glass, 392))]
  for player in [ann, bob] {
    for material in Material.all { moves.push(move(player, :gather(material, 3))) }
  }

  moves + [place(ann, :plank, 1)]
}

fn opened_world() -> World {
  var world = World()
  _ = judge(edit world, opening_moves(), 1)
  world
}

fn opened_model() -> Model {
  var model = Model()
  _ = model.play_tick(:calm, [ann, bob, 2], opening_moves(), [])
  model
}

// Moves that would all be made if the player were alone, as a client that predicts would send.
fn draw_mixed_moves(edit rng: random.Rng, player: Player, count: Int) -> List<Move> {
  var prediction = Prediction { player, world: opened_world() }, model = opened_model()
  while prediction.moves.size < count {
    cell = draw_cell(edit rng)
    standing = prediction.world.structure.material_at(cell)
    material = Material.all[if player == ann { rng.below(2) } else { rng.below(4) }]
    action: Action = match rng.below(20) {
      0 => :gather(Material.all[rng.below(4)], u16(1 + rng.below(2)))
      1 => :drop(material, 1)
      2..=7 => :remove(cell, standing else material, u16(rng.below(2)))
      else => :place(cell, material)
    }

    // The model has to agree, or a move that the world wrongly refuses would never be drawn.
    is_allowed = model.play_tick(:calm, [], [prediction.next_move(action)], []) == [0]
    expect prediction.add(action) == is_allowed
  }

  prediction.moves
}

// Bob's moves come in among Ann's, and neither has seen the other's.
fn draw_racing_moves(edit rng: random.Rng) -> List<Move> {
  var moves = draw_mixed_moves(edit rng, ann, 16), at = 0
  for bobs_move in draw_mixed_moves(edit rng, bob, 5) {
    at = min(at + rng.below(3), moves.size)
    moves.insert(at, bobs_move)
    at += 1
  }

  moves
}

// Whether a block stands from a placement of this tick, although its player was told that it was
// gone when they came to remove it.
fn is_left_over(world: World, moves: [Move], refused: [Refusal?], cell: Cell) -> Bool {
  block = world.structure.blocks.get(cell) else return false
  var is_unwanted = false
  for at, each_move in moves {
    if each_move.player != block.builder { continue }
    match (each_move.action, refused[at]) {
      (:place(placed, _), none) if placed == cell => is_unwanted = false
      (:remove(removed, material, _), some(:gone))
        if removed == cell and material == block.material => is_unwanted = true
      else => {}
    }
  }

  is_unwanted and block.placed_at == 2
}

// Where a player's moves after move `at` were made.
fn later_cells(moves: [Move], refused: [Refusal?], at: Int, player: Player) -> List<Cell> {
  var cells = List<Cell>()
  for later in at + 1..moves.size {
    if refused[later] is none and moves[later].player == player {
      if moves[later].action.cell() is some(cell) { cells.push(cell) }
    }
  }

  cells
}

test "among predicted moves of every kind, a placement is refused only if it can't stand" (
  seed: u32,
) {
  var rng = random.new(seed)
  for _ in 0..10 {
    moves = draw_racing_moves(edit rng)
    var world = opened_world()
    refused = judge(edit world, moves, 2).refusals

    // No cell or block is tied up by something that its player went on to remove.
    standing = materials_of(world.structure)
    expect not standing.any((cell, _) => is_left_over(world, moves, refused, cell))

    for at, each_move in moves {
      if refused[at] is not none and each_move.action is :place(cell, material) {
        var with_it = copy standing
        with_it[cell] = material
        expect standing.has(cell)
          or later_cells(moves, refused, at, each_move.player).has(cell)
          or world.carried(each_move.player, material) == 0
          or not plain.standing(with_it, :calm).has(cell)
      }
    }
  }
}

// A refused move may bear on whether there's a second hearing, and on what that puts off.
test "among predicted moves of every kind, a refused one has no effect on a hearing" (seed: u32) {
  var rng = random.new(seed)
  moves = draw_racing_moves(edit rng)
  heard = hear(opened_world(), moves, 2, Map())
  with_it = heard.ruling.refusals
  for at in 0..moves.size {
    if with_it[at] is not none {
      without_it = hear(opened_world(), moves[..at] + moves[at + 1..], 2, Map())
      expect without_it.ruling.refusals == with_it[..at] + with_it[at + 1..]
      expect materials_of(without_it.world.structure) == materials_of(heard.world.structure)
      expect without_it.world.packs == heard.world.packs
    }
  }
}

test "predicted moves of every kind fare as the plain model says" (seed: u32) {
  var rng = random.new(seed)
  for _ in 0..10 {
    moves = draw_racing_moves(edit rng)
    var world = opened_world()
    refused = judge(edit world, moves, 2).refusals
    var model = opened_model()
    expect codes(refused) == model.play_tick(:calm, [], moves, [])
    expect materials_of(world.structure) == model.blocks()
  }
}

test "a block gives way to its replacement only if its player may have knocked it down" {
  choices: List<(u16, List<Refusal?>)> = [
    (1, [:unsupported, :gone, none]),
    (0, [none, :gone, :occupied]),
  ]
  (max_falls, expected) = each(choices)
  moves = [
    place(ann, :plank, 1),
    place(ann, :thatch, 2, 1),
    move(ann, :remove(past_tip(3, 1), :plank, max_falls)),
    place(ann, :glass, 2, 1),
    place(ann, :plank, 1, 1),
  ]
  expect refusals(moves)[1..4] == expected
}

test "a knocked-down block keeps its cell if its replacement couldn't have it anyway" {
  moves = [
    place(ann, :plank, 1),
    move(ann, :drop(:glass, 50)),
    place(ann, :thatch, 2, 1),
    move(ann, :remove(past_tip(3, 1), :plank, 1)),
    place(ann, :glass, 2, 1),
    place(ann, :plank, 1, 1),
  ]
  expect refusals(moves) == [none, none, none, :gone, :occupied, none]
}

test "a block doesn't come back after its player's removal of it was confirmed" {
  var world = open_loop()
  moves = [
    place(bob, :glass, 2, 1),
    place(ann, :plank, 2, 1),
    move(ann, :remove(past_tip(2), :plank, 0)),
    place(ann, :plank, 2),
    place(ann, :plank, 1, 2),
    place(ann, :plank, 2, 2),
    place(ann, :plank, 3, 2),
    move(ann, :remove(past_tip(2), :plank, 0)),
  ]
  expect judge(edit world, moves, 1).refusals[7] is none
  expect world.structure.material_at(past_tip(2)) is none
}

test "a block doesn't come back after its player's next one in that cell has fallen" {
  moves = [
    place(bob, :plank, 1),
    place(bob, :plank, 2),
    place(bob, :glass, 3),
    place(ann, :plank, 3),
    move(ann, :remove(past_tip(2), :plank, 1)),
    place(ann, :plank, 2),
    place(ann, :rope, 3),
    move(ann, :remove(past_tip(2), :plank, 1)),
    place(ann, :rope, 2),
  ]
  var world = stocked_world()
  _ = judge(edit world, moves[..3], 0)
  expect judge(edit world, moves[3..], 1).refusals == [:occupied, none, none, none, none, none]
  expect world.structure.material_at(past_tip(3)) is none
}

// These leave a treehouse with a few gaps, Ann with a few planks and ropes, and the pile with none.
fn draw_opening(edit rng: random.Rng) -> List<Move> {
  var moves: List<Move> = [
    move(ann, :gather(:plank, 3)),
    move(ann, :gather(:rope, 2)),
    move(bob, :gather(:plank, 1997)),
    move(bob, :gather(:rope, 598)),
    move(bob, :gather(:glass, 1)),
    place(bob, :plank, 1),
  ]
  for _ in 0..8 { moves.push(move(bob, :place(draw_cell(edit rng), :plank))) }
  moves
}

// Ann goes on altering the treehouse, often where she just was, with moves that she predicts will
// all be made. One of her placements is then upset: either Bob gets there first, or it's a friend's
// block that she was counting on, and it arrives last.
fn draw_upset_alterations(edit rng: random.Rng, world: World) -> List<Move> {
  var prediction = Prediction { player: ann, world }, cell = draw_cell(edit rng)
  for _ in 0..20 {
    if rng.chance(0.5) { cell = draw_cell(edit rng) }
    material = Material.all[rng.below(2)]
    action: Action = if rng.chance(0.2) {
      :gather(material, 1)
    } else if prediction.world.structure.material_at(cell) is some(standing) {
      :remove(cell, standing, u16(rng.below(2)))
    } else {
      :place(cell, material)
    }

    _ = prediction.add(action)
  }

  var moves = take prediction.moves
  at = moves.find_where(it => it.action is :place(_, _)) else return moves
  :place(upset, material) = moves[at].action else panic("it's a placement")
  if rng.chance(0.5) {
    moves.insert(0, move(bob, :place(upset, :glass)))
  } else {
    _ = moves.remove(at)
    moves.push(move(bob, :place(upset, material)))
  }

  moves
}

// A drawn tick, and what came of it.
data Alteration { opening: List<Move>, moves: List<Move>, refused: List<Refusal?>, world: World }

fn draw_alterations(seed: u32) -> List<Alteration> {
  var rng = random.new(seed)
  List.filled_by(100, _ => {
    var world = World()
    opening = draw_opening(edit rng)
    _ = judge(edit world, opening, 1)
    moves = draw_upset_alterations(edit rng, world)
    refused = judge(edit world, moves, 2).refusals
    Alteration { opening, moves, refused, world }
  })
}

// What Ann is told that she last did to each cell: the material that she placed, or none if she
// removed a block.
fn Alteration.last_words(self) -> Map<Cell, Material?> {
  var words = Map<Cell, Material?>()
  for at, each_move in @moves {
    if each_move.player != ann or @refused[at] is not none { continue }
    match each_move.action {
      :place(cell, material) => words[cell] = material
      :remove(cell, _, _) => words[cell] = none
      else => {}
    }
  }

  words
}

test "a block that a player has just placed stands only where their verdict says that they left it" (
  seed: u32,
) {
  for tick in draw_alterations(seed) {
    for cell, word in tick.last_words() {
      if tick.world.structure.blocks.get(cell) is some(block) and block.builder == ann {
        expect word == block.material
      }
    }
  }
}

test "a lost race doesn't cancel a replacement that a way around makes safe" {
  var world = open_loop()
  moves = [
    place(bob, :glass, 2, 1),
    place(ann, :plank, 2, 1),
    move(ann, :remove(past_tip(2), :plank, 0)),
    place(ann, :rope, 2),
    place(ann, :plank, 1, 2),
    place(ann, :plank, 2, 2),
    place(ann, :plank, 3, 2),
  ]
  expect judge(edit world, moves, 1).refusals == [none, :occupied, none, none, none, none, none]
}

test "a lost race doesn't cancel a block that's gathered from a collapse that comes late" {
  var world = stocked_world(1)
  _ = judge(edit world, [move(bob, :gather(:rope, 598)), move(ann, :gather(:plank, 9))], 0)
  moves = [
    place(ann, :plank, 1),
    place(bob, :glass, 2),
    place(ann, :plank, 2),
    place(ann, :plank, 2, 1),
    place(ann, :rope, 3, 1),
    move(ann, :remove(past_tip(2, 1), :plank, 1)),
    move(ann, :gather(:rope, 1)),
    place(ann, :rope, 1, 2),
    place(ann, :plank, 1, 1),
  ]
  expect judge(edit world, moves, 1).refusals
    == [none, none, :occupied, none, none, none, none, none, none]
}

// Whether each block that was placed in the drawn tick is still there.
fn keeps_new_blocks(before: World, after: World) -> Bool {
  before.structure.blocks.all(
    (cell, block) => block.placed_at < 2 or after.structure.blocks.get(cell) == block
  )
}

test "a removal that's tried again doesn't undo a later placement" (seed: u32) {
  for tick in draw_alterations(seed) {
    last_removal = tick.moves.find_last_where(it => it.action is :remove(_, _, _)) else continue
    for at in last_removal..tick.moves.size {
      if tick.refused[at] is none and tick.moves[at].action is :place(cell, material) {
        expect tick.world.structure.material_at(cell) == material
      }
    }
  }
}

test "drawn alterations fare as the plain model says" (seed: u32) {
  for tick in draw_alterations(seed) {
    var model = Model()
    _ = model.play_tick(:calm, [ann, bob], tick.opening, [])
    expect codes(tick.refused) == model.play_tick(:calm, [], tick.moves, [])
    expect materials_of(tick.world.structure) == model.blocks()
  }
}

test "no move is taken back that could just be sent again" (seed: u32) {
  for tick in draw_alterations(seed) {
    for at, again in tick.moves {
      if tick.refused[at] is none { continue }

      // The player wouldn't want to undo what was confirmed.
      is_out_of_date = again.action.cell() is some(cell)
        and later_cells(tick.moves, tick.refused, at, again.player).has(cell)
      var trial = copy tick.world
      is_made = outcome_of(edit trial, again, 2, new_setbacks: 0).0 is none
      expect not is_made or is_out_of_date or not keeps_new_blocks(tick.world, trial)
    }
  }
}

// Moves all over the wall, by a player who has seen only the opening and doesn't mind what falls.
fn draw_careless_moves(edit rng: random.Rng, player: Player) -> List<Move> {
  List.filled_by(8, _ => {
    cell = draw_cell(edit rng)
    action: Action = if rng.chance(0.5) {
      :remove(cell, :plank, rng.choice([u16(0), 1, 2, 65535]) else panic("there are four"))
    } else {
      :place(cell, Material.all[rng.below(2)])
    }

    move(player, action, seen: 1)
  })
}

test "whatever a player does, the blocks that a friend has placed since they last looked stay up" (
  seed: u32,
) {
  var rng = random.new(seed)
  for _ in 0..30 {
    var world = World()
    _ = judge(edit world, draw_opening(edit rng), 1)
    _ = judge(edit world, draw_careless_moves(edit rng, bob), 2)
    before = copy world
    _ = judge(edit world, draw_careless_moves(edit rng, ann), 3)
    expect keeps_new_blocks(before, world)
  }
}

// Ann has one rope under a thatch, and carries `ropes` more. Bob has taken the cell beside it.
// Returns the refusals of her moves and any that follow, and leaves out that of the lost one.
fn refusals_after_new_prop(ropes: u16, actions: [Action], others: [Move] = []) -> List<Refusal?> {
  var world = World()
  setup: List<Action> = [
    :gather(:plank, 9),
    :gather(:thatch, 1),
    :gather(:rope, ropes + 1),
    :place(past_tip(-6, 1), :rope),
    :place(past_tip(-6, 2), :thatch),
  ]
  bobs: List<Action> = [:gather(:glass, 2), :place(past_tip(-5, 1), :glass)]
  _ = judge(edit world, moves_by(ann, setup) + moves_by(bob, bobs), 1)
  lost = move(ann, :place(past_tip(-5, 1), :plank))
  copy judge(edit world, [lost] + moves_by(ann, actions) + others, 2).refusals[1..]
}

const new_prop: List<Action> = [:place(past_tip(-5, 2), :rope), :remove(past_tip(-6, 1), :rope, 0)]
const reuse = Action.place(past_tip(-1, 1), :rope)

fn way_around(material: Material) -> List<Action> {
  [:place(past_tip(-4, 1), material), :place(past_tip(-4, 2), material)]
}

test "a removed block is reused last, even if the way around is of the same material" {
  rest = each([reuse] + way_around(:rope), way_around(:rope) + [reuse])
  expect refusals_after_new_prop(3, new_prop + rest) == [none; 5]
}

test "of two ways around that would each do, just one waits for the removed block" {
  behind = List.filled_by(3, up => Cell { ..past_tip(-5, up), z: 33 })
  second_way: List<Action> = [
    :place(behind[0], :plank),
    :place(behind[1], :plank),
    :place(behind[2], :rope),
  ]
  expect refusals_after_new_prop(3, new_prop + way_around(:rope) + second_way) == [none; 7]
}

test "a placement that has no way around keeps no block from a later one" {
  expect refusals_after_new_prop(1, new_prop + [reuse]) == [:not_carried, :would_collapse, none]
}

test "a move isn't put off if that would lose it its cell to one that arrived later" {
  rival = move(bob, :place(past_tip(-1, 1), :glass))
  expect refusals_after_new_prop(1, new_prop + [reuse] + way_around(:plank), [rival])
    == [:not_carried, :would_collapse, none, none, none, :occupied]
}
