import ./structure { Block }

fn blocks_of(items: [(Cell, Material)], placed_at: u64 = 0) -> Blocks {
  Map.of(items, ((cell, material)) => (cell, Block { material, builder: 0, placed_at }))
}

test "only a region that looks different has changed" {
  same = Cell { x: 0, y: 0, z: 0 }
  swapped = Cell { x: 7, y: 4, z: 3 }
  removed = Cell { x: 63, y: 63, z: 63 }
  before = blocks_of([(same, :plank), (swapped, :plank), (removed, :rope)])
  after = blocks_of([(same, :plank), (swapped, :glass)], placed_at: 9)
  expect changed(before, after).keys() == [Cell { x: 4, y: 4, z: 0 }, Cell { x: 60, y: 60, z: 60 }]
}

test "a block has one place in its region's contents" (cell: Cell) {
  materials = contents(blocks_of([(cell, :rope)]), region_of(cell))
  expect materials.size == 64
  expect materials.count(material => material is not none) == 1
  expect materials[cell.x % 4 + 4 * (cell.z % 4) + 16 * (cell.y % 4)] == :rope
}
