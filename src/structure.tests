import random
import ./plain { past_tip }
import ./players { materials_of }

fn Structure.try_add(edit self, cell: Cell, material: Material) -> Bool {
  if @blocks.has(cell) or not @supports(cell, material) { return false }
  @add(cell, Block { material, builder: 0, placed_at: 0 })
  true
}

// Builds straight out from the tip for as long as the material allows.
fn pier(material: Material) -> Structure {
  var structure = Structure()
  for out in 1..=17 { _ = structure.try_add(past_tip(out), material) }
  structure
}

test "a material reaches only so far, and thatch and glass hold nothing up" {
  expect Material.all.map(material => pier(material).blocks.size) == [10, 16, 1, 1]
}

test "a strong block doesn't carry a weak one past the weak one's reach" {
  rope = pier(:rope)
  expect rope.supports(past_tip(6, 1), :glass)
  expect not rope.supports(past_tip(7, 1), :glass)
}

test "the ground holds nothing up" {
  expect not Structure().supports(Cell { x: 20, y: 0, z: 20 }, :rope)
}

test "a gust brings down what's beyond the shorter reach, and the calm doesn't put it back" {
  var rope = pier(:rope)
  expect rope.set_wind(:breeze).map(fall => fall.cell.x).sorted() == [58, 59, 60, 61, 62]
  expect rope.set_wind(:gale).size == 5
  expect rope.set_wind(:calm).is_empty()
  expect rope.blocks.size == 6
}

test "a ring of blocks doesn't hold itself up" {
  var ring = Structure()
  for (out, up) in [(1, 0), (2, 0), (3, 0), (3, 1), (2, 1)] {
    expect ring.try_add(past_tip(out, up), :plank)
  }

  expect ring.remove(past_tip(1)).size == 4
  expect ring.blocks.is_empty()
}

test "a detour keeps only the blocks that it can reach, and a shortcut restores the reach" {
  var planks = pier(:plank)
  for out in 1..=3 { expect planks.try_add(past_tip(out, 1), :plank) }
  expect planks.remove(past_tip(2)).map(fall => fall.cell.x).sorted() == [55, 56]
  expect not planks.supports(past_tip(9), :plank)
  expect planks.try_add(past_tip(2), :plank)
  expect planks.supports(past_tip(9), :plank)
}

// Steps are drawn from a seed, because it takes a long run of them to grow a structure.
test "the structure agrees with the plain model" (seed: u32) {
  var rng = random.new(seed), structure = Structure(), model = Map<Cell, Material>()
  var wind = Wind.calm
  for _ in 0..200 {
    cell = past_tip(1 + rng.below(min(3 + model.size, 12)), rng.below(3))
    var falls = List<Fall>(), before = copy model
    match rng.below(20) {
      0 => {
        wind = Wind.all[rng.below(3)]
        falls = structure.set_wind(wind)
      }
      1..=2 => {
        before.swap_remove(cell)
        falls = structure.remove(cell)
      }
      else => {
        material = Material.all[rng.below(if rng.chance(0.8) { 2 } else { 4 })]
        if model.has(cell) { continue }
        before[cell] = material
        if not structure.try_add(cell, material) { falls.push(Fall { cell, material }) }
      }
    }

    model = plain.standing(before, wind)
    expect materials_of(structure) == model
    expect falls.size == before.size - model.size
    expect falls.all(fall => before.get(fall.cell) == fall.material and not model.has(fall.cell))
  }
}
