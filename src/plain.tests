// Helpers for tests, and a slow, plain model of support that's written from PROTOCOL.md.
import ./materials { Material, Wind }
import ./space { Cell }

// The tree as PROTOCOL.md gives it: the x, y and z of each limb's lowest cell, and then its
// highest.
pub const limb_corners: List<[u8; 6]> = [
  [31, 0, 31, 33, 44, 33],
  [34, 12, 32, 46, 12, 32],
  [32, 16, 34, 32, 16, 45],
  [20, 20, 32, 30, 20, 32],
  [32, 24, 21, 32, 24, 30],
  [34, 29, 32, 42, 29, 32],
  [32, 33, 34, 32, 33, 41],
  [24, 37, 32, 30, 37, 32],
  [32, 41, 25, 32, 41, 30],
]

// The lowest branch runs from x = 34 to its tip at x = 46. This is the cell `out` steps past that
// tip and `up` steps above it, which is how tests name any cell along the branch. Of those past the
// tip, only `past_tip(1)` touches the tree. A negative `out` counts back toward the trunk, so
// `past_tip(-6, 1)` rests on the middle of the branch.
pub fn past_tip(out: Int, up: Int = 0) -> Cell {
  require -12 <= out <= 17, 0 <= up <= 17

  Cell { x: 46 + out, y: 12 + up, z: 32 }
}

pub const in_trunk = Cell { x: 32, y: 5, z: 32 }

// Returns the blocks that a valid chain ends at.
pub fn standing(blocks: Map<Cell, Material>, wind: Wind) -> Map<Cell, Material> {
  beside_tree = blocks.keys().filter(is_beside_tree)
  var held = Map<Cell, Material>()
  for length in 1..=blocks.size {
    shorter = copy held
    for cell, material in blocks {
      is_joined = beside_tree.has(cell)
        or shorter.any((other, bearer) => bearer.bears_load and share_a_face(cell, other))
      if is_joined and length <= material.reach(wind) { held[cell] = material }
    }
  }

  held
}

fn is_beside_tree(cell: Cell) -> Bool {
  limb_corners.any(corners => {
    nearest = Cell {
      x: cell.x.clamp(corners[0], corners[3]),
      y: cell.y.clamp(corners[1], corners[4]),
      z: cell.z.clamp(corners[2], corners[5]),
    }

    share_a_face(cell, nearest)
  })
}

fn share_a_face(a: Cell, b: Cell) -> Bool {
  (a.x - b.x).abs() + (a.y - b.y).abs() + (a.z - b.z).abs() == 1
}
