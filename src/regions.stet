// Clients are sent the world in regions, which are cubes named by their lowest cell.
import ./materials { Material }
import ./space { Cell }
import ./structure { Blocks }

pub const region_size = 4

pub data Region { lowest: Cell, contents: List<Material?> }

pub fn region_of(cell: Cell) -> Cell {
  Cell {
    x: cell.x - cell.x % region_size,
    y: cell.y - cell.y % region_size,
    z: cell.z - cell.z % region_size,
  }
}

fn material_at(blocks: Blocks, cell: Cell) -> Material? { blocks.get(cell)?.material }

// What a client who has `before` has to be sent in order to have `after`.
pub fn between(before: Blocks, after: Blocks) -> List<Region> {
  claim brings_up_to_date(result, before, after)

  var regions = List<Region>()
  lowest_cells = changed(before, after).keys()
  for at, lowest in lowest_cells {
    invariant regions.size == at
    invariant every done, region in regions {
      region.lowest == region_of(lowest_cells[done]) and region.shows(after)
    }

    regions.push(Region { lowest: region_of(lowest), contents: contents(after, lowest) })
  }

  regions
}

// Whether a client who has `before`, and applies these regions in any order, then has `after`.
pub spec fn brings_up_to_date(regions: [Region], before: Blocks, after: Blocks) -> Bool {
  (every region in regions { region.shows(after) }) and every cell: Cell {
    before.get(cell)?.material == after.get(cell)?.material
      or any region in regions { region.covers(cell) }
  }
}

// These two read a region as PROTOCOL.md tells a client to.
pub spec fn Region.covers(self, cell: Cell) -> Bool {
  0 <= cell.x - @lowest.x < 4 and 0 <= cell.y - @lowest.y < 4 and 0 <= cell.z - @lowest.z < 4
}

pub spec fn Region.shows(self, blocks: Blocks) -> Bool {
  @contents.size == 64 and every cell: Cell {
    if @covers(cell) {
      @contents[cell.x - @lowest.x + 4 * (cell.z - @lowest.z) + 16 * (cell.y - @lowest.y)]
        == blocks.get(cell)?.material
    }
  }
}

// The lowest cell of each region that looks different.
pub fn changed(before: Blocks, after: Blocks) -> Set<Cell> {
  claim every cell: Cell {
    before.get(cell)?.material == after.get(cell)?.material or result.has(region_of(cell))
  }

  var regions = Set<Cell>()
  for cell, block in after {
    invariant every done, its_block in after {
      _rest.has(done)
        or material_at(before, done) == its_block.material
        or regions.has(region_of(done))
    }

    if material_at(before, cell) != block.material { regions.add(region_of(cell)) }
  }

  for cell, _ in before {
    invariant every done, block in after {
      material_at(before, done) == block.material or regions.has(region_of(done))
    }

    invariant every done, _ in before {
      _rest.has(done) or after.has(done) or regions.has(region_of(done))
    }

    if not after.has(cell) { regions.add(region_of(cell)) }
  }

  regions
}

// What's in each cell of the region around `inside`. x changes fastest, then z, then y.
pub fn contents(blocks: Blocks, inside: Cell) -> List<Material?> {
  claim Region { lowest: region_of(inside), contents: result }.shows(blocks)

  lowest = region_of(inside)
  List.filled_by(region_size * region_size * region_size, at => material_at(blocks, Cell {
    x: lowest.x + at % region_size,
    y: lowest.y + at / (region_size * region_size),
    z: lowest.z + at / region_size % region_size,
  }))
}
