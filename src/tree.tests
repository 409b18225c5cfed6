import ./materials { longest_reach }
import ./plain { limb_corners }
import ./space { world_size }

test "the tree fills its trunk and branches" {
  expect fills(Cell { x: 31, y: 0, z: 33 })
  expect fills(Cell { x: 46, y: 12, z: 32 })
  expect not fills(Cell { x: 47, y: 12, z: 32 })
  expect not fills(Cell { x: 40, y: 13, z: 32 })
}

// A client that was told of another tree would predict support where there's none.
test "the tree fills just the cells that the protocol says" {
  for x in 0..world_size {
    for y in 0..world_size {
      for z in 0..world_size {
        expect fills(Cell { x, y, z }) == limb_corners.any(
          it => it[0] <= x <= it[3] and it[1] <= y <= it[4] and it[2] <= z <= it[5]
        )
      }
    }
  }
}

test "every branch grows from the trunk" {
  for branch in limbs[1..] {
    expect min(limbs[0].distance_to(branch.low), limbs[0].distance_to(branch.high)) == 1
  }
}

test "an open cell touches the tree exactly when the tree fills one of its neighbors" {
  for x in 18..49 {
    for y in 0..47 {
      for z in 18..49 {
        cell = Cell { x, y, z }
        if not fills(cell) { expect touches(cell) == cell.neighbors().any(fills) }
      }
    }
  }
}

test "no material can reach past the sides or the top of the world" {
  for limb in limbs {
    expect min(limb.low.x, limb.low.z) >= longest_reach
    expect max(max(limb.high.x, limb.high.z), limb.high.y) + longest_reach < world_size
  }
}
