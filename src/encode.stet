// Writes the frames that the server sends. PROTOCOL.md describes them.
import ./materials { Material, Wind }
import ./space { Cell }
import ./tree

pub type Goodbye = bad_frame | wrong_version | full | shutting_down

fn frame(kind: u8, body: [u8]) -> List<u8> {
  var bytes = List<u8>()
  bytes.put_be16(u16(body.size + 1))
  bytes.push(kind)
  bytes.extend(body)
  bytes
}

// Zero is left for an empty cell.
fn material_code(material: Material) -> u8 { u8(Int(material) + 1) }

fn cell_bytes(cell: Cell) -> [u8; 3] { [u8(cell.x), u8(cell.y), u8(cell.z)] }

pub fn welcome() -> List<u8> {
  var body: List<u8> = [u8(Material.all.size)]
  for material in Material.all {
    body.extend([material_code(material), u8(Int(material.bears_load))])
    body.put_be16(material.supply)
    for wind in Wind.all { body.push(u8(material.reach(wind))) }
  }

  body.push(u8(tree.limbs.size))
  for limb in tree.limbs {
    body.extend(cell_bytes(limb.low))
    body.extend(cell_bytes(limb.high))
  }

  frame(0x81, body)
}

pub fn goodbye(reason: Goodbye) -> List<u8> { frame(0x87, [u8(Int(reason) + 1)]) }

expect goodbye(:full) == [0, 2, 0x87, 3]
