import ./materials { longest_reach }
import ./space { world_size }

test "the tree fills its trunk and branches" {
  expect fills(Cell { x: 31, y: 0, z: 33 })
  expect fills(Cell { x: 46, y: 12, z: 32 })
  expect not fills(Cell { x: 47, y: 12, z: 32 })
  expect not fills(Cell { x: 40, y: 13, z: 32 })
}

test "an open cell touches the tree exactly when the tree fills one of its neighbors" {
  for x in 18..49 {
    for y in 0..47 {
      for z in 18..49 {
        cell = Cell { x, y, z }
        if not fills(cell) { expect touches(cell) == cell.neighbors().any(fills) }
      }
    }
  }
}

test "no material can reach past the sides or the top of the world" {
  for limb in limbs {
    expect min(limb.low.x, limb.low.z) >= longest_reach
    expect max(max(limb.high.x, limb.high.z), limb.high.y) + longest_reach < world_size
  }
}
