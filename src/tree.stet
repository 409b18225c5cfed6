// The tree, which is the only thing that gives support. The ground gives none.
import ./space { Cell, Coordinate }

// A box of cells, including both corners.
pub data Limb { low: Cell, high: Cell }

fn limb(
  x: (Coordinate, Coordinate),
  y: (Coordinate, Coordinate),
  z: (Coordinate, Coordinate),
) -> Limb {
  Limb { low: Cell { x: x.0, y: y.0, z: z.0 }, high: Cell { x: x.1, y: y.1, z: z.1 } }
}

// The trunk, and then branches that spiral up it and get shorter toward the top. Players plan
// around these, and PROTOCOL.md lists them.
pub const limbs: List<Limb> = [
  limb((31, 33), (0, 44), (31, 33)),
  limb((34, 46), (12, 12), (32, 32)),
  limb((32, 32), (16, 16), (34, 45)),
  limb((20, 30), (20, 20), (32, 32)),
  limb((32, 32), (24, 24), (21, 30)),
  limb((34, 42), (29, 29), (32, 32)),
  limb((32, 32), (33, 33), (34, 41)),
  limb((24, 30), (37, 37), (32, 32)),
  limb((32, 32), (41, 41), (25, 30)),
]

// How many steps along the axes a cell is from the nearest cell of this limb.
fn Limb.distance_to(self, cell: Cell) -> Int {
  gap(cell.x, @low.x, @high.x) + gap(cell.y, @low.y, @high.y) + gap(cell.z, @low.z, @high.z)
}

fn gap(at: Coordinate, low: Coordinate, high: Coordinate) -> Int {
  max(max(low - at, at - high), 0)
}

pub fn fills(cell: Cell) -> Bool { limbs.any(limb => limb.distance_to(cell) == 0) }

// Whether the cell shares a face with a limb.
pub fn touches(cell: Cell) -> Bool { limbs.any(limb => limb.distance_to(cell) == 1) }
