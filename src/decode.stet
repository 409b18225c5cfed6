// Reads the frames that a client sends. PROTOCOL.md describes them.
import ./game { Greeting }
import ./materials { Material }
import ./members { key_size }
import ./moves { Action, Move, Player }
import ./space { Cell, Coordinate }

pub type Hello = version_1 | version_2(Greeting) | other_version

// No frame of these versions is as long, but another version's hello may be.
pub const max_frame_size = 64

// Returns none if the frame isn't a hello.
pub fn hello(frame: [u8]) -> Hello? {
  fields = try frame.strip_prefix("\x01TREE")
  match try fields.first() {
    1 => :version_1
    2 => :version_2(try greeting(fields[1..]))
    else => :other_version
  }
}

fn greeting(fields: [u8]) -> Greeting? {
  if fields.size != key_size + 4 { return none }
  Greeting { key: members.key_of(fields[..key_size]), heard: fields.load_be32(key_size) }
}

// Returns none if the frame isn't exactly one move.
pub fn move(frame: [u8], player: Player) -> Move? {
  number = try frame.be32(1)
  seen = try frame.be64(5)
  Move { player, number, seen, action: try action(frame[0], frame[13..]) }
}

fn action(kind: u8, fields: [u8]) -> Action? {
  match (kind, fields.size) {
    (0x02, 4) => :place(try cell(fields[..3]), try material(fields[3]))
    (0x03, 6) => :remove(try cell(fields[..3]), try material(fields[3]), fields.load_be16(4))
    (0x04, 3) => :gather(try material(fields[0]), fields.load_be16(1))
    (0x05, 3) => :drop(try material(fields[0]), fields.load_be16(1))
    else => none
  }
}

fn cell(bytes: [u8]) -> Cell? {
  [x, y, z] = bytes else return none
  Cell { x: try Coordinate.of(x), y: try Coordinate.of(y), z: try Coordinate.of(z) }
}

fn material(code: u8) -> Material? { Material.all.get(Int(code) - 1) }
