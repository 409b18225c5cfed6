// The grid that blocks stand in. y points up, and the ground is just below y = 0.

pub const world_size = 64

pub type Coordinate = Int where 0 <= it < world_size
pub data Cell { x: Coordinate, y: Coordinate, z: Coordinate }

// Whether two cells share a face.
pub spec fn are_adjacent(a: Cell, b: Cell) -> Bool {
  (a.x - b.x).abs() + (a.y - b.y).abs() + (a.z - b.z).abs() == 1
}

pub fn Cell.neighbors(self) -> List<Cell> {
  claim every other: Cell { result.has(other) == are_adjacent(self, other) }

  var cells = List<Cell>()
  if @x > 0 { cells.push(Cell { ..self, x: @x - 1 }) }
  if @y > 0 { cells.push(Cell { ..self, y: @y - 1 }) }
  if @z > 0 { cells.push(Cell { ..self, z: @z - 1 }) }
  if @x < world_size - 1 { cells.push(Cell { ..self, x: @x + 1 }) }
  if @y < world_size - 1 { cells.push(Cell { ..self, y: @y + 1 }) }
  if @z < world_size - 1 { cells.push(Cell { ..self, z: @z + 1 }) }
  cells
}

expect Cell { x: 5, y: 5, z: 5 }.neighbors().size == 6
expect Cell { x: 0, y: 63, z: 0 }.neighbors().size == 3
