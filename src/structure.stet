// The standing blocks, and what holds them up.
//
// A chain of support is a line of blocks, each sharing a face with the next, whose first block
// touches the tree. Every block but the last has to bear load, and none may be further along the
// chain than its material reaches in the present wind. A block stands while a chain ends at it.
import ./materials { Material, Reach, Wind, longest_reach }
import ./space { Cell }
import ./tree

pub data Block { material: Material }
pub data Fall { cell: Cell, material: Material }

pub type Blocks = Map<Cell, Block>

// The length of the shortest chain to each standing block that bears load.
type Distances = Map<Cell, Reach>

const out_of_reach = longest_reach + 1

pub type Structure {
  pub readonly blocks: Blocks = Map(),
  pub readonly wind: Wind = :calm,
  distances: Distances = Map(),
}

pub fn Structure.new() -> Structure { Structure {} }

pub fn Structure.material_at(self, cell: Cell) -> Material? { @blocks.get(cell)?.material }

// Whether a chain would end at a block of this material in this cell.
pub fn Structure.supports(self, cell: Cell, material: Material) -> Bool {
  distance_at(@distances, cell) <= material.reach(@wind)
}

pub fn Structure.add(edit self, cell: Cell, block: Block) {
  proved require not @blocks.has(cell) and @supports(cell, block.material)

  @blocks[cell] = block
  _ = remeasure(edit @distances, @blocks, @wind, [cell])
}

// Takes a block out, and returns the others that fall without it.
pub fn Structure.remove(edit self, cell: Cell) -> List<Fall> {
  @blocks.swap_remove(cell)
  collapse(edit @blocks, edit @distances, @wind, [cell])
}

// Returns the blocks that fall in the new wind.
pub fn Structure.set_wind(edit self, wind: Wind) -> List<Fall> {
  @wind = wind
  collapse(edit @blocks, edit @distances, wind, @blocks.keys())
}

// The length of the shortest chain that could end in a cell, going by its neighbors' distances.
fn distance_at(distances: Distances, cell: Cell) -> Int {
  if tree.touches(cell) { return 1 }
  var shortest = out_of_reach
  for neighbor in cell.neighbors() {
    if distances.get(neighbor) is some(distance) { shortest = min(shortest, distance + 1) }
  }

  shortest
}

// Brings the distances up to date after a change to some cells, and returns the cells whose blocks
// have no chain left. It works outward in rounds, only as far as distances keep changing.
//
// Blocks that are cut off from the tree seem at first to hold each other up. But their distances
// grow in every round until they are out of reach, so there are at most about `longest_reach`
// rounds.
fn remeasure(edit distances: Distances, blocks: Blocks, wind: Wind, changed: [Cell]) -> Set<Cell> {
  var loose = Set<Cell>(), unsure = Set.of(changed)
  while not unsure.is_empty() {
    round = replace(edit unsure, Set())
    for cell in round {
      if remeasure_cell(edit distances, edit loose, blocks, wind, cell) {
        unsure.extend(cell.neighbors().filter(neighbor => blocks.has(neighbor)))
      }
    }
  }

  loose
}

// Returns whether the cell's distance has changed, in which case its neighbors' may have too.
fn remeasure_cell(
  edit distances: Distances,
  edit loose: Set<Cell>,
  blocks: Blocks,
  wind: Wind,
  cell: Cell,
) -> Bool {
  block = blocks.get(cell) else return distances.swap_remove(cell) is not none
  distance = distance_at(distances, cell)
  if distance > block.material.reach(wind) {
    loose.add(cell)
    return distances.swap_remove(cell) is not none
  }

  loose.swap_remove(cell)
  if not block.material.bears_load or distances.get(cell) == distance { return false }
  distances[cell] = distance
  true
}

// Removes the blocks that a change to some cells has left with no chain, and returns them.
fn collapse(
  edit blocks: Blocks,
  edit distances: Distances,
  wind: Wind,
  changed: [Cell],
) -> List<Fall> {
  loose = remeasure(edit distances, blocks, wind, changed)
  var falls = List<Fall>()
  for cell in loose {
    block = blocks.swap_remove(cell) else panic("only a block can be loose")
    falls.push(Fall { cell, material: block.material })
  }

  falls
}
