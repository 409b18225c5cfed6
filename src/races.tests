// Races that are drawn all over the tree, in all materials. They're judged by what their player
// predicted, as well as by the plain model of PROTOCOL.md's steps.
import random
import ./materials { Material }
import ./model { Model }
import ./moves { Action, Move }
import ./plain { limb_corners }
import ./players { Prediction, ann, bob, codes, materials_of, move, moves_by }
import ./referee { judge }
import ./space { Cell }
import ./tree
import ./world { World }

fn draw<T: Copy>(edit rng: random.Rng, choices: [T]) -> T { choices[rng.below(choices.size)] }

fn draw_bearer(edit rng: random.Rng) -> Material { draw(edit rng, [Material.plank, :rope]) }

// Ann plays `setup` in tick 1. Bob then takes the cell that her `burst` begins in, before tick 2.
data Race { setup: List<Move> = [], lost: Cell, burst: Prediction }

// She predicts with plenty of everything.
fn Race.new(edit rng: random.Rng) -> Race {
  var world = World()
  _ = judge(edit world, moves_by(ann, Material.all.map(it => Action.gather(it, 50))), 1)
  Race { lost: draw_beside_tree(edit rng), burst: Prediction { player: ann, world } }
}

fn draw_beside_tree(edit rng: random.Rng) -> Cell {
  loop {
    corners = draw(edit rng, limb_corners)
    [x, y, z] = List.filled_by(3, axis => {
      Int(corners[axis]) + rng.below(Int(corners[axis + 3] - corners[axis]) + 1)
    }) else panic("there are three axes")

    cell = draw(edit rng, Cell { x, y, z }.neighbors())
    if not tree.fills(cell) { return cell }
  }
}

// She lays a shortest line of new blocks from the tree or her other blocks to beside `goal`. It
// keeps out of `kept_clear`, and doesn't rest on the lost cell.
fn Race.add_way_to(edit self, edit rng: random.Rng, goal: Cell, kept_clear: [Cell]) {
  sound = @without_lost()
  var ways = Deque<List<Cell>>(), reached = Set.of(kept_clear + [goal, @lost])
  ways.push_back([goal])
  while ways.pop_front() is some(way) and way.size < 6 {
    if sound.structure.supports(way[0], :glass) {
      for cell in way[..way.size - 1] { _ = @burst.add(:place(cell, draw_bearer(edit rng))) }
      return
    }

    var next = way[0].neighbors()
    rng.shuffle(edit next)
    for cell in next {
      is_free = not tree.fills(cell) and not @burst.world.structure.blocks.has(cell)
      if is_free and reached.add(cell) { ways.push_back([cell] + way) }
    }
  }
}

// What's left of her prediction without the lost block.
fn Race.without_lost(self) -> World {
  var rest = copy @burst.world
  material = rest.structure.material_at(@lost) else panic("she placed it")
  _ = rest.apply(move(ann, :remove(@lost, material, 65535)), 2, new_setbacks: 0)
  rest
}

// All of tick 1. Ann gathers just as much of each material as she predicts that she'll need, and
// `spare` more.
fn Race.opening(self, spare: u16) -> List<Move> {
  var moves: List<Move> = [move(bob, :gather(:glass, 1))]
  for material in Material.all {
    var spent = 0, needed = 0
    for action in (@setup + @burst.moves)
        .map(it => it.action)
        .filter(it => it.material() == material) {
      spent += if action is :remove(_, _, _) { -1 } else { 1 }
      needed = max(needed, spent)
    }

    moves.push(move(ann, :gather(material, u16(needed) + spare)))
  }

  moves + @setup
}

fn Race.moves(self) -> List<Move> { [move(bob, :place(@lost, :glass))] + @burst.moves }

fn Race.expect_right(self, spare: u16) {
  @expect_rule_4(spare)
  @expect_as_modeled(spare)
}

// Each block of her prediction that has a chain without the lost one has to be confirmed, and
// stand.
fn Race.expect_rule_4(self, spare: u16) {
  var world = World()
  expect judge(edit world, @opening(spare), 1).refusals.all(refusal => refusal is none)
  moves = @moves()
  refusals = judge(edit world, moves, 2).refusals
  for cell, block in @without_lost().structure.blocks {
    if moves.find_last_where(it => it.action.cell() == cell) is some(at) {
      expect refusals[at] is none
    }

    expect world.structure.material_at(cell) == block.material
  }
}

fn Race.expect_as_modeled(self, spare: u16) {
  var world = World(), model = Model()
  _ = judge(edit world, @opening(spare), 1)
  _ = model.play_tick(:calm, [ann, bob], @opening(spare), [])
  refusals = judge(edit world, @moves(), 2).refusals
  expect codes(refusals) == model.play_tick(:calm, [], @moves(), [])
  expect materials_of(world.structure) == model.blocks()
}

// She builds a line of blocks on the lost one, and knocks it down by removing its first. Then she
// fills some of its cells again, and lays ways around, in any order.
fn draw_knock_down(edit rng: random.Rng) -> Race? {
  var race = Race(edit rng), line = List<Cell>()
  _ = race.burst.add(:place(race.lost, draw_bearer(edit rng)))
  for left in reverse 0..2 + rng.below(3) {
    cell = draw(edit rng, (line.last() else race.lost).neighbors())
    material = if left == 0 { draw(edit rng, Material.all) } else { draw_bearer(edit rng) }
    if not race.burst.add(:place(cell, material)) { return none }
    line.push(cell)
  }

  falls = race.burst.world.structure.falls_without(line[0])
  if falls.size < line.size - 1 { return none }
  _ = race.burst.add(:remove(line[0], race.burst.moves[1].action.material(), u16(falls.size)))
  for _ in 0..8 {
    cell = draw(edit rng, line)
    if rng.chance(0.3) {
      race.add_way_to(edit rng, cell, line)
    } else {
      _ = race.burst.add(:place(cell, draw(edit rng, Material.all)))
    }
  }

  race
}

test "whatever a player knocks down in a lost race, each replacement that has a way around stands" (
  seed: u32,
) {
  var rng = random.new(seed)
  for _ in 0..100 {
    if draw_knock_down(edit rng) is some(race) { race.expect_right(spare: u16(rng.below(2))) }
  }
}

// She props up an old block with a line that's built on the lost one, and removes its old support.
// Then she uses that elsewhere or drops it, and lays a way around, in either order.
fn draw_new_prop(edit rng: random.Rng) -> Race? {
  var race = Race(edit rng), line = List<Cell>()
  for _ in 0..1 + rng.below(3) {
    line.push(draw(edit rng, (line.last() else race.lost).neighbors()))
  }

  propped = draw(edit rng, line[line.size - 1].neighbors())
  old_prop = propped.neighbors().first_where(tree.touches) else return none
  reused = draw_bearer(edit rng)
  if not race.burst.add(:place(old_prop, reused)) { return none }
  if not race.burst.add(:place(propped, draw(edit rng, Material.all))) { return none }
  race.setup = replace(edit race.burst.moves, [])

  for cell in [race.lost] + line {
    if not race.burst.add(:place(cell, draw_bearer(edit rng))) { return none }
  }

  if not race.burst.add(:remove(old_prop, reused, 0)) { return none }
  is_used_first = rng.chance(0.5)
  if not is_used_first { race.add_way_to(edit rng, draw(edit rng, line), [old_prop]) }
  elsewhere = draw_beside_tree(edit rng)
  if not race.burst.add(
    if rng.chance(0.2) { :drop(reused, 1) } else { :place(elsewhere, reused) }
  ) {
    return none
  }

  if is_used_first { race.add_way_to(edit rng, draw(edit rng, line), [old_prop]) }

  // A way around can't rest on the very block that it has to set free.
  rest = race.without_lost().structure
  if rest.blocks.has(propped) and rest.falls_without(elsewhere).is_empty() { race } else { none }
}

test "whatever a player reuses in a lost race, each placement that has a way around stands" (
  seed: u32,
) {
  var rng = random.new(seed)
  for _ in 0..100 {
    if draw_new_prop(edit rng) is some(race) { race.expect_right(spare: 0) }
  }
}
