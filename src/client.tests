// A client's side of the protocol, for tests. It's written from PROTOCOL.md, and doesn't use the
// server's encoder or decoder.
import cursor
import ./materials { Material }
import ./moves { Action, Refusal }
import ./space { Cell }

pub const hello_v1 = "\0\x06\x01TREE\x01"

pub fn hello_v2(key: [u8], heard: u32) -> List<u8> {
  concat(["\0\x1a\x01TREE\x02", key, heard.be_bytes()])
}

fn code(material: Material) -> u8 {
  match material {
    :plank => 1
    :rope => 2
    :thatch => 3
    :glass => 4
  }
}

pub fn refusal_code(refusal: Refusal) -> u8 {
  match refusal {
    :occupied => 1
    :not_carried => 2
    :unsupported => 3
    :gone => 4
    :would_collapse => 5
    :pile_too_small => 6
    :pack_full => 7
  }
}

pub table Goodbye | code: u8 {
  bad_frame       | 1
  wrong_version   | 2
  full            | 3
  shutting_down   | 4
  too_slow        | 5
  silent          | 6
  replaced        | 7
}

pub fn goodbye_frame(reason: Goodbye) -> List<u8> { [0, 2, 0x87, reason.code] }

pub table Status | code: u8 {
  new            | 0
  back           | 1
  back_with_gaps | 2
}

fn block_bytes(cell: Cell, material: Material) -> List<u8> {
  [u8(cell.x), u8(cell.y), u8(cell.z), code(material)]
}

pub fn move_frame(number: u32, seen: u64, action: Action) -> List<u8> {
  (kind, fields): (u8, List<u8>) = match action {
    :place(cell, material) => (2, block_bytes(cell, material))
    :remove(cell, material, max_falls) =>
      (3, concat([block_bytes(cell, material), max_falls.be_bytes()]))
    :gather(material, count) => (4, concat([[code(material)], count.be_bytes()]))
    :drop(material, count) => (5, concat([[code(material)], count.be_bytes()]))
  }

  concat([[0, u8(13 + fields.size), kind], number.be_bytes(), seen.be_bytes(), fields])
}

pub fn frame_kinds(frames: [u8]) -> List<u8> {
  var found = List<u8>(), at = 0
  while frames.be16(at) is some(size) {
    found.push(frames[at + 2])
    at += 2 + size
  }

  found
}

// All that a client knows.
pub data View {
  seat: u8? = none,
  pack_size: u16? = none,
  blocks: Map<Cell, Material> = Map(),
  fell: List<(Cell, Material)> = [],
  pile: List<u16> = [],
  packs: Map<u8, List<u16>> = Map(),
  through: u32 = 0,
  take_backs: List<(u32, Refusal, u32)> = [],  // number, refusal and cause
  tick: u64 = 0,
  wind: u8 = 0,
  next_wind: u8 = 0,
  ticks_to_change: u32 = 0,
  goodbye: Goodbye? = none,
  status: Status? = none,  // of a return
  key: List<u8> = [],
}

// Applies whole frames. At the end of each update, it expects the supplies to add up.
pub fn View.receive(edit self, bytes: [u8]) {
  var stream = cursor.new(bytes)
  while not stream.is_at_end() {
    size = stream.be16()
    var frame = cursor.new(stream.bytes(size))
    match frame.u8() {
      0x81 => @seat = frame.u8()
      0x82 => @read_region(edit frame)
      0x83 => while not frame.is_at_end() {
        @fell.push((read_cell(edit frame), Material.all[frame.u8() - 1]))
      }
      0x84 => {
        @pile = read_counts(edit frame)
        @packs.clear()
        while not frame.is_at_end() {
          seat = frame.u8()
          @packs[seat] = read_counts(edit frame)
        }
      }
      0x85 => @read_verdict(edit frame)
      0x86 => {
        @tick = frame.be64()
        @wind = frame.u8()
        @next_wind = frame.u8()
        @ticks_to_change = frame.be32()
        expect @totals() == [2000, 600, 1000, 400]
      }
      0x87 => @goodbye = read_case(edit frame, Goodbye.all, it => it.code)
      0x88 => {
        expect @seat is not none and @status is none and @pile.is_empty()
        @status = read_case(edit frame, Status.all, it => it.code)
        @key = copy frame.bytes(16)
        @read_verdict(edit frame)
      }
      0x89 => {
        expect @seat is not none and @pack_size is none and @status is none and @pile.is_empty()
        @pack_size = frame.be16()
      }
      else => panic("unknown kind of frame")
    }
  }
}

fn View.totals(self) -> List<Int> {
  List.filled_by(4, at => {
    @blocks.count((_, material) => code(material) == at + 1)
      + @pile[at]
      + @packs.values().sum(pack => Int(pack[at]))
  })
}

fn View.read_verdict(edit self, edit frame: cursor.Cursor) {
  @through = frame.be32()
  while not frame.is_at_end() {
    @take_backs.push((frame.be32(), read_case(edit frame, Refusal.all, refusal_code), frame.be32()))
  }
}

fn View.read_region(edit self, edit frame: cursor.Cursor) {
  lowest = read_cell(edit frame)
  for at, byte in frame.bytes(64) {
    cell = Cell { x: lowest.x + at % 4, y: lowest.y + at / 16, z: lowest.z + at / 4 % 4 }
    if byte == 0 { @blocks.swap_remove(cell) } else { @blocks[cell] = Material.all[byte - 1] }
  }
}

fn read_case<T: Copy>(edit frame: cursor.Cursor, cases: [T], code_of: fn(T) -> u8) -> T {
  byte = frame.u8()
  cases.first_where(it => code_of(it) == byte) else panic("unknown code")
}

fn read_cell(edit frame: cursor.Cursor) -> Cell {
  Cell { x: frame.u8(), y: frame.u8(), z: frame.u8() }
}

fn read_counts(edit frame: cursor.Cursor) -> List<u16> { List.filled_by(4, _ => frame.be16()) }
