// Clients are sent the world in regions, which are cubes named by their lowest cell.
import ./materials { Material }
import ./space { Cell }
import ./structure { Blocks }

pub const region_size = 4

pub fn region_of(cell: Cell) -> Cell {
  Cell {
    x: cell.x - cell.x % region_size,
    y: cell.y - cell.y % region_size,
    z: cell.z - cell.z % region_size,
  }
}

fn material_at(blocks: Blocks, cell: Cell) -> Material? { blocks.get(cell)?.material }

// The regions that a client who has `before` needs in order to have `after`.
pub fn changed(before: Blocks, after: Blocks) -> Set<Cell> {
  claim every cell: Cell {
    before.get(cell)?.material == after.get(cell)?.material or result.has(region_of(cell))
  }

  var regions = Set<Cell>()
  for cell, block in after {
    invariant every done, its_block in after {
      _rest.has(done)
        or material_at(before, done) == its_block.material
        or regions.has(region_of(done))
    }

    if material_at(before, cell) != block.material { regions.add(region_of(cell)) }
  }

  for cell, _ in before {
    invariant every done, block in after {
      material_at(before, done) == block.material or regions.has(region_of(done))
    }

    invariant every done, _ in before {
      _rest.has(done) or after.has(done) or regions.has(region_of(done))
    }

    if not after.has(cell) { regions.add(region_of(cell)) }
  }

  regions
}

// What's in each cell of the region around `inside`. x changes fastest, then z, then y.
pub fn contents(blocks: Blocks, inside: Cell) -> List<Material?> {
  region = region_of(inside)
  var materials = List<Material?>()
  for y in region.y..region.y + region_size {
    for z in region.z..region.z + region_size {
      for x in region.x..region.x + region_size {
        materials.push(material_at(blocks, Cell { x, y, z }))
      }
    }
  }

  materials
}
