// Why the distances can stand in for a search for chains: if each cell's distance agrees with its
// neighbors', then it's the length of the shortest valid chain to that cell.
part of structure

spec fn is_distance_at(distances: Distances, cell: Cell, shortest: Int) -> Bool {
  if tree.touches(cell) { return shortest == 1 }
  2 <= shortest <= out_of_reach
    and (every other, distance in distances {
      if are_adjacent(cell, other) { shortest <= distance + 1 }
    })
    and (shortest == out_of_reach or any other, distance in distances {
      are_adjacent(cell, other) and shortest == distance + 1
    })
}

// Whether a cell's distance, and whether it's marked as loose, agree with its neighbors' distances.
spec fn is_current(
  distances: Distances,
  blocks: Blocks,
  wind: Wind,
  cell: Cell,
  is_marked: Bool,
) -> Bool {
  block = blocks.get(cell) else return not distances.has(cell) and not is_marked
  distance = distance_at(distances, cell)
  if distance > block.material.reach(wind) { return not distances.has(cell) and is_marked }
  not is_marked
    and if block.material.bears_load {
      distances.get(cell) is some(saved) and saved == distance
    } else {
      not distances.has(cell)
    }
}

spec fn is_measured(distances: Distances, blocks: Blocks, wind: Wind) -> Bool {
  every cell: Cell {
    is_current(distances, blocks, wind, cell, false)
      or is_current(distances, blocks, wind, cell, true)
  }
}

proof fn distance_has_chain(
  distances: Distances,
  blocks: Blocks,
  wind: Wind,
  cell: Cell,
  position: Int,
) {
  require is_measured(distances, blocks, wind)
  require position == distance_at(distances, cell), 1 <= position <= longest_reach
  claim is_on_chain(blocks, wind, cell, position)
  decreases position

  if position > 1 {
    prove every other, distance in distances {
      if position == distance + 1 { is_on_chain(blocks, wind, other, position - 1) }
    } by {
      distance_has_chain(distances, blocks, wind, other, position - 1)
    }
  }
}

proof fn no_chain_is_shorter(
  distances: Distances,
  blocks: Blocks,
  wind: Wind,
  cell: Cell,
  position: Int,
) {
  require is_measured(distances, blocks, wind), is_on_chain(blocks, wind, cell, position)
  claim distance_at(distances, cell) <= position
  decreases position

  if position > 1 {
    prove every other, _ in blocks {
      if is_on_chain(blocks, wind, other, position - 1) {
        distance_at(distances, other) <= position - 1
      }
    } by {
      no_chain_is_shorter(distances, blocks, wind, other, position - 1)
    }
  }
}

proof fn measured_means_chain(
  distances: Distances,
  blocks: Blocks,
  wind: Wind,
  cell: Cell,
  material: Material,
) {
  require is_measured(distances, blocks, wind)
  claim has_chain(blocks, wind, cell, material)
    == (distance_at(distances, cell) <= material.reach(wind))

  if distance_at(distances, cell) <= material.reach(wind) {
    distance_has_chain(distances, blocks, wind, cell, distance_at(distances, cell))
  }

  prove every position in 1..material.reach(wind) + 1 {
    if is_on_chain(blocks, wind, cell, position) { distance_at(distances, cell) <= position }
  } by {
    no_chain_is_shorter(distances, blocks, wind, cell, position)
  }
}

proof fn nothing_is_loose(distances: Distances, blocks: Blocks, wind: Wind) {
  require is_measured(distances, blocks, wind)
  require every cell, block in blocks { has_chain(blocks, wind, cell, block.material) }
  claim every cell: Cell { is_current(distances, blocks, wind, cell, false) }

  prove every cell, block in blocks {
    distance_at(distances, cell) <= block.material.reach(wind)
  } by {
    measured_means_chain(distances, blocks, wind, cell, block.material)
  }
}

proof fn more_blocks_keep_position(
  fewer: Blocks,
  more: Blocks,
  wind: Wind,
  cell: Cell,
  position: Int,
) {
  require every at, block in fewer { more.get(at) == block }
  require is_on_chain(fewer, wind, cell, position)
  claim is_on_chain(more, wind, cell, position)
  decreases position

  if position > 1 {
    prove every other, _ in fewer {
      if is_on_chain(fewer, wind, other, position - 1) {
        is_on_chain(more, wind, other, position - 1)
      }
    } by {
      more_blocks_keep_position(fewer, more, wind, other, position - 1)
    }
  }
}

proof fn more_blocks_keep_chains(fewer: Blocks, more: Blocks, wind: Wind) {
  require every at, block in fewer { more.get(at) == block }
  claim every cell: Cell, material: Material {
    if has_chain(fewer, wind, cell, material) { has_chain(more, wind, cell, material) }
  }

  prove every cell: Cell, position: Int {
    if is_on_chain(fewer, wind, cell, position) { is_on_chain(more, wind, cell, position) }
  } by {
    more_blocks_keep_position(fewer, more, wind, cell, position)
  }
}

// Loose blocks have no distance, so the distances still hold once they are gone.
proof fn falls_break_no_chain(distances: Distances, before: Blocks, wind: Wind, after: Blocks) {
  require is_measured(distances, before, wind), keeps_the_supported(before, wind, after)
  claim is_measured(distances, after, wind)
  claim every cell, block in after { has_chain(after, wind, cell, block.material) }

  prove every cell, block in before {
    has_chain(before, wind, cell, block.material)
      == (distance_at(distances, cell) <= block.material.reach(wind))
  } by {
    measured_means_chain(distances, before, wind, cell, block.material)
  }
}

// Each of the two lists has all of the other's cells, and neither has one twice.
proof fn loose_cells_are_counted(blocks: Blocks, wind: Wind, loose: Set<Cell>) {
  require every cell: Cell { loose.has(cell) == is_loose(blocks, wind, cell) }
  claim loose.size == count_loose(blocks, wind)

  counted = blocks.keys().filter(cell => is_loose(blocks, wind, cell))
  filter_is(blocks.keys(), cell => is_loose(blocks, wind, cell))
  pigeonhole(loose.keys(), cell => cell, counted)
  pigeonhole(counted, cell => cell, loose.keys())
}

// Why remeasuring ends: each round makes the distances right for chains that are one block longer.

spec fn saved_distance(distances: Distances, cell: Cell) -> Int {
  distances.get(cell) else out_of_reach
}

// What a cell's saved distance should be, going by its neighbors'.
spec fn due_distance(distances: Distances, blocks: Blocks, wind: Wind, cell: Cell) -> Int {
  block = blocks.get(cell) else return out_of_reach
  distance = distance_at(distances, cell)
  if block.material.bears_load and distance <= block.material.reach(wind) {
    distance
  } else {
    out_of_reach
  }
}

// Whether the two agree, or else are both at least `depth`.
spec fn is_right_below(
  distances: Distances,
  blocks: Blocks,
  wind: Wind,
  cell: Cell,
  depth: Int,
) -> Bool {
  min(saved_distance(distances, cell), depth)
    == min(due_distance(distances, blocks, wind, cell), depth)
}

spec fn updates_one_cell(
  before: Distances,
  blocks: Blocks,
  wind: Wind,
  cell: Cell,
  after: Distances,
) -> Bool {
  saved_distance(after, cell) == due_distance(before, blocks, wind, cell)
    and every other: Cell { other == cell or after.get(other) == before.get(other) }
}

proof fn remeasuring_goes_deeper(
  before: Distances,
  blocks: Blocks,
  wind: Wind,
  cell: Cell,
  after: Distances,
  depth: Int,
) {
  require updates_one_cell(before, blocks, wind, cell, after),
    is_right_below(before, blocks, wind, cell, depth)
  claim is_right_below(after, blocks, wind, cell, depth + 1)
  claim every other: Cell {
    if is_right_below(before, blocks, wind, other, depth) {
      is_right_below(after, blocks, wind, other, depth)
    }
  }

  claim every other: Cell {
    if is_right_below(before, blocks, wind, other, depth + 1) {
      is_right_below(after, blocks, wind, other, depth + 1)
    }
  }

  prove every other: Cell {
    min(distance_at(after, other), depth + 1) == min(distance_at(before, other), depth + 1)
  }
}

// A restart begins with a calm, in which every chain that was valid still is.
pub proof fn stands_in_a_calm(structure: Structure) {
  claim every cell: Cell { not is_loose(structure.blocks, :calm, cell) }

  prove every cell: Cell, position: Int {
    if is_on_chain(structure.blocks, structure.wind, cell, position) {
      is_on_chain(structure.blocks, :calm, cell, position)
    }
  } by {
    calm_keeps_position(structure.blocks, structure.wind, cell, position)
  }
}

proof fn calm_keeps_position(blocks: Blocks, wind: Wind, cell: Cell, position: Int) {
  require is_on_chain(blocks, wind, cell, position)
  claim is_on_chain(blocks, :calm, cell, position)
  decreases position

  if position > 1 {
    prove every other, _ in blocks {
      if is_on_chain(blocks, wind, other, position - 1) {
        is_on_chain(blocks, :calm, other, position - 1)
      }
    } by {
      calm_keeps_position(blocks, wind, other, position - 1)
    }
  }
}
