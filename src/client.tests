// A client's side of the protocol, for tests. It's written from PROTOCOL.md, and doesn't use the
// server's encoder or decoder.
import ./materials { Material }
import ./moves { Action }
import ./space { Cell }

pub const hello = "\0\x06\x01TREE\x01"

fn code(material: Material) -> u8 {
  match material {
    :plank => 1
    :rope => 2
    :thatch => 3
    :glass => 4
  }
}

fn block_bytes(cell: Cell, material: Material) -> List<u8> {
  [u8(cell.x), u8(cell.y), u8(cell.z), code(material)]
}

pub fn move_frame(number: u32, seen: u64, action: Action) -> List<u8> {
  (kind, fields): (u8, List<u8>) = match action {
    :place(cell, material) => (2, block_bytes(cell, material))
    :remove(cell, material, max_falls) =>
      (3, concat([block_bytes(cell, material), max_falls.be_bytes()]))
    :gather(material, count) => (4, concat([[code(material)], count.be_bytes()]))
    :drop(material, count) => (5, concat([[code(material)], count.be_bytes()]))
  }

  concat([[0, u8(13 + fields.size), kind], number.be_bytes(), seen.be_bytes(), fields])
}
