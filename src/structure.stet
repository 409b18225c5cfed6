// The standing blocks, and what holds them up.
//
// A chain of support is a line of blocks, each sharing a face with the next, whose first block
// touches the tree. Every block but the last has to bear load, and none may be further along the
// chain than its material reaches in the present wind. A block stands while a chain ends at it.
part proofs/structure

import ./materials { Material, Reach, Wind, longest_reach }
import ./moves { Player, Tick }
import ./space { Cell, are_adjacent }
import ./tree

pub data Block { material: Material, builder: Player, placed_at: Tick }
pub data Fall { cell: Cell, material: Material }

pub type Blocks = Map<Cell, Block>

// The length of the shortest chain to each standing block that bears load.
type Distances = Map<Cell, Reach>

const out_of_reach = longest_reach + 1

// Whether there's a valid chain in which this cell would be block number `position`.
pub spec fn is_on_chain(blocks: Blocks, wind: Wind, cell: Cell, position: Int) -> Bool {
  decreases position

  if position <= 1 { return position == 1 and tree.touches(cell) }
  any previous, block in blocks {
    are_adjacent(cell, previous)
      and block.material.bears_load
      and position - 1 <= block.material.reach(wind)
      and is_on_chain(blocks, wind, previous, position - 1)
  }
}

// Whether a valid chain would end at a block of this material in this cell.
pub spec fn has_chain(blocks: Blocks, wind: Wind, cell: Cell, material: Material) -> Bool {
  any position in 1..material.reach(wind) + 1 { is_on_chain(blocks, wind, cell, position) }
}

// Whether `after` has exactly those blocks of `before` that a valid chain ends at.
pub spec fn keeps_the_supported(before: Blocks, wind: Wind, after: Blocks) -> Bool {
  every cell: Cell {
    after.get(cell) == if is_loose(before, wind, cell) { none } else { before.get(cell) }
  }
}

pub spec fn is_loose(blocks: Blocks, wind: Wind, cell: Cell) -> Bool {
  blocks.get(cell) is some(block) and not has_chain(blocks, wind, cell, block.material)
}

pub spec fn count_loose(blocks: Blocks, wind: Wind) -> Int {
  blocks.keys().count(cell => is_loose(blocks, wind, cell))
}

// Whether `falls` names each block that has no chain, once, and nothing else.
pub spec fn lists_the_loose(blocks: Blocks, wind: Wind, falls: [Fall]) -> Bool {
  falls.size == count_loose(blocks, wind) and every fall: Fall {
    falls.has(fall)
      == (is_loose(blocks, wind, fall.cell) and blocks.get(fall.cell)?.material == fall.material)
  }
}

pub spec fn without(blocks: Blocks, cell: Cell) -> Blocks {
  var rest = blocks
  rest.swap_remove(cell)
  rest
}

pub spec fn count_standing(blocks: Blocks, material: Material) -> Int {
  blocks.values().count(block => block.material == material)
}

pub spec fn count_falls(falls: [Fall], material: Material) -> Int {
  falls.count(fall => fall.material == material)
}

pub type Structure {
  pub readonly blocks: Blocks = Map(),
  pub readonly wind: Wind = :calm,
  distances: Distances = Map(),
}
  // Nothing floats.
  claim every cell, block in @blocks { has_chain(@blocks, @wind, cell, block.material) }
  claim is_measured(@distances, @blocks, @wind)

pub fn Structure.new() -> Structure { Structure {} }

// Stands saved blocks up again, in a calm. Returns none if any would float.
pub fn Structure.restore(blocks: Blocks) -> Structure? {
  claim (result is not none) == every cell: Cell { not is_loose(blocks, :calm, cell) }
  claim if result is some(restored) {
    restored.wind == :calm and every cell: Cell { restored.blocks.get(cell) == blocks.get(cell) }
  }

  claim if result is some(restored) {
    every material: Material {
      count_standing(restored.blocks, material) == count_standing(blocks, material)
    }
  }

  var standing = copy blocks, distances: Distances = Map()
  falls = collapse(edit standing, edit distances, :calm, blocks.keys())
  if falls.is_empty() { Structure { blocks: standing, wind: :calm, distances } } else { none }
}

pub fn Structure.material_at(self, cell: Cell) -> Material? { @blocks.get(cell)?.material }

// Whether a chain would end at a block of this material in this cell.
pub fn Structure.supports(self, cell: Cell, material: Material) -> Bool {
  claim result == has_chain(@blocks, @wind, cell, material)

  proof measured_means_chain(@distances, @blocks, @wind, cell, material)
  distance_at(@distances, cell) <= material.reach(@wind)
}

pub fn Structure.add(edit self, cell: Cell, block: Block) {
  proved require not @blocks.has(cell) and @supports(cell, block.material)
  claim @wind == old @wind
  claim every at: Cell {
    @blocks.get(at) == if at == cell { block } else { (old @blocks).get(at) }
  }

  claim every material: Material {
    count_standing(@blocks, material)
      == count_standing(old @blocks, material) + Int(material == block.material)
  }

  proof nothing_is_loose(@distances, @blocks, @wind)
  @blocks[cell] = block
  proof more_blocks_keep_chains(old @blocks, @blocks, @wind)
  _ = remeasure(edit @distances, @blocks, @wind, [cell])
}

// Takes a block out, and returns the others that fall without it.
pub fn Structure.remove(edit self, cell: Cell) -> List<Fall> {
  claim @wind == old @wind
  claim keeps_the_supported(without(old @blocks, cell), @wind, @blocks)
  claim lists_the_loose(without(old @blocks, cell), @wind, result)
  claim every material: Material {
    count_standing(@blocks, material) + count_falls(result, material)
      == count_standing(old @blocks, material) - Int((old self).material_at(cell) == material)
  }

  proof nothing_is_loose(@distances, @blocks, @wind)
  @blocks.swap_remove(cell)
  collapse(edit @blocks, edit @distances, @wind, [cell])
}

// The blocks that would fall if this one were taken out.
pub fn Structure.falls_without(self, cell: Cell) -> List<Fall> {
  claim lists_the_loose(without(@blocks, cell), @wind, result)

  var trial = copy self
  trial.remove(cell)
}

// Returns the blocks that fall in the new wind.
pub fn Structure.set_wind(edit self, wind: Wind) -> List<Fall> {
  claim @wind == wind
  claim keeps_the_supported(old @blocks, wind, @blocks)
  claim lists_the_loose(old @blocks, wind, result)
  claim every material: Material {
    count_standing(@blocks, material) + count_falls(result, material)
      == count_standing(old @blocks, material)
  }

  @wind = wind
  collapse(edit @blocks, edit @distances, wind, @blocks.keys())
}

// The length of the shortest chain that could end in a cell, going by its neighbors' distances.
fn distance_at(distances: Distances, cell: Cell) -> Int {
  claim is_distance_at(distances, cell, result)

  if tree.touches(cell) { return 1 }
  var shortest = out_of_reach
  neighbors = cell.neighbors()
  for at, neighbor in neighbors {
    invariant 2 <= shortest <= out_of_reach
    invariant every other in neighbors[..at] {
      if distances.get(other) is some(distance) { shortest <= distance + 1 }
    }

    if distances.get(neighbor) is some(distance) { shortest = min(shortest, distance + 1) }
  }

  shortest
}

// Brings the distances up to date after a change to some cells, and returns the cells whose blocks
// have no chain left. It works outward in rounds, only as far as distances keep changing.
//
// Blocks that are cut off from the tree seem at first to hold each other up. But their distances
// grow in every round until they are out of reach, so there are at most about `longest_reach`
// rounds.
fn remeasure(edit distances: Distances, blocks: Blocks, wind: Wind, changed: [Cell]) -> Set<Cell> {
  proved require every cell: Cell {
    changed.has(cell) or is_current(distances, blocks, wind, cell, false)
  }

  claim is_measured(distances, blocks, wind)
  claim every cell: Cell { result.has(cell) == is_loose(blocks, wind, cell) }
  claim terminates

  var loose = Set<Cell>(), unsure = Set.of(changed)
  spec var depth = 1
  while not unsure.is_empty() {
    decreases out_of_reach + 1 - depth
    invariant 1 <= depth and (depth <= out_of_reach or unsure.is_empty())

    // The distances shorter than `depth` are final.
    invariant every other: Cell { is_right_below(distances, blocks, wind, other, depth) }
    invariant every other: Cell {
      unsure.has(other) or is_current(distances, blocks, wind, other, loose.has(other))
    }

    round = replace(edit unsure, Set())
    for cell in round {
      invariant depth < out_of_reach or unsure.is_empty()
      invariant every other: Cell { is_right_below(distances, blocks, wind, other, depth) }
      invariant every other: Cell {
        _rest.has(other) or is_right_below(distances, blocks, wind, other, depth + 1)
      }

      invariant every other: Cell {
        unsure.has(other)
          or _rest.has(other)
          or is_current(distances, blocks, wind, other, loose.has(other))
      }

      spec before = distances
      if remeasure_cell(edit distances, edit loose, blocks, wind, cell) {
        unsure.extend(cell.neighbors().filter(neighbor => blocks.has(neighbor)))
      }

      proof remeasuring_goes_deeper(before, blocks, wind, cell, distances, depth)
    }

    spec depth += 1
  }

  prove every cell, block in blocks {
    has_chain(blocks, wind, cell, block.material) == not loose.has(cell)
  } by {
    measured_means_chain(distances, blocks, wind, cell, block.material)
  }

  loose
}

// Returns whether the cell's distance has changed, in which case its neighbors' may have too.
fn remeasure_cell(
  edit distances: Distances,
  edit loose: Set<Cell>,
  blocks: Blocks,
  wind: Wind,
  cell: Cell,
) -> Bool {
  proved require every other in loose { blocks.has(other) }
  claim every other in loose { blocks.has(other) }
  claim is_current(distances, blocks, wind, cell, loose.has(cell))
  claim updates_one_cell(old distances, blocks, wind, cell, distances)
  claim result == (saved_distance(distances, cell) != saved_distance(old distances, cell))
  claim every other: Cell {
    if is_current(old distances, blocks, wind, other, (old loose).has(other)) {
      is_current(distances, blocks, wind, other, loose.has(other))
        or (result and are_adjacent(cell, other) and blocks.has(other))
    }
  }

  block = blocks.get(cell) else return distances.swap_remove(cell) is not none
  distance = distance_at(distances, cell)
  if distance > block.material.reach(wind) {
    loose.add(cell)
    return distances.swap_remove(cell) is not none
  }

  loose.swap_remove(cell)
  if not block.material.bears_load { return distances.swap_remove(cell) is not none }
  if distances.get(cell) == distance { return false }
  distances[cell] = distance
  true
}

// Removes the blocks that a change to some cells has left with no chain, and returns them.
fn collapse(
  edit blocks: Blocks,
  edit distances: Distances,
  wind: Wind,
  changed: [Cell],
) -> List<Fall> {
  proved require every cell: Cell {
    changed.has(cell) or is_current(distances, blocks, wind, cell, false)
  }

  claim is_measured(distances, blocks, wind)
  claim every cell, block in blocks { has_chain(blocks, wind, cell, block.material) }
  claim keeps_the_supported(old blocks, wind, blocks)
  claim lists_the_loose(old blocks, wind, result)
  claim every material: Material {
    count_standing(blocks, material) + count_falls(result, material)
      == count_standing(old blocks, material)
  }

  loose = remeasure(edit distances, blocks, wind, changed)
  proof loose_cells_are_counted(blocks, wind, loose)
  var falls = List<Fall>()
  for cell in loose {
    invariant falls.size + _rest.size() == loose.size
    invariant every fall: Fall {
      falls.has(fall)
        == (loose.has(fall.cell)
          and not _rest.has(fall.cell)
          and (old blocks).get(fall.cell)?.material == fall.material)
    }

    invariant every other: Cell {
      blocks.get(other)
        == if loose.has(other) and not _rest.has(other) { none } else { (old blocks).get(other) }
    }

    block = blocks.swap_remove(cell) else panic("only a block can be loose")
    falls.push(Fall { cell, material: block.material })
  }

  proof falls_break_no_chain(distances, old blocks, wind, blocks)
  falls
}
