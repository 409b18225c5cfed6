// Writes the frames that the server sends. PROTOCOL.md describes them.
import ./materials { Material, Wind }
import ./members { Return }
import ./moves { Player, Tick }
import ./regions { Region }
import ./space { Cell }
import ./structure { Fall }
import ./tree
import ./verdicts { Verdict }
import ./weather { Forecast }
import ./world { Counts, PackSize, World }

pub type Goodbye = bad_frame | wrong_version | full | shutting_down | too_slow | silent | replaced

fn frame(kind: u8, body: [u8]) -> List<u8> {
  // The largest is a `fell` of the whole supply and a tick's placements, which is about 20 KB.
  size = u16.of(body.size + 1) else panic("every frame's size fits in two bytes")
  var bytes = List<u8>()
  bytes.put_be16(size)
  bytes.push(kind)
  bytes.extend(body)
  bytes
}

// Zero is left for an empty cell.
fn material_code(material: Material) -> u8 { u8(Int(material) + 1) }

fn cell_bytes(cell: Cell) -> [u8; 3] { [u8(cell.x), u8(cell.y), u8(cell.z)] }

// If packs have a size, its frame follows the welcome's.
pub fn welcome(player: Player, pack_size: PackSize?) -> List<u8> {
  var body: List<u8> = [u8(player), u8(Material.all.size)]
  for material in Material.all {
    body.extend([material_code(material), u8(Int(material.bears_load))])
    body.put_be16(material.supply)
    for wind in Wind.all { body.push(u8(material.reach(wind))) }
  }

  body.push(u8(tree.limbs.size))
  for limb in tree.limbs {
    body.extend(cell_bytes(limb.low))
    body.extend(cell_bytes(limb.high))
  }

  var frames = frame(0x81, body)
  if pack_size is some(size) { frames.append(frame(0x89, u16(size).be_bytes())) }
  frames
}

pub fn region(sent: Region) -> List<u8> {
  var body = List<u8>()
  body.extend(cell_bytes(sent.lowest))
  for material in sent.contents { body.push(material.map(material_code) else 0) }
  frame(0x82, body)
}

pub fn fell(falls: [Fall]) -> List<u8> {
  var body = List<u8>()
  for fall in falls {
    body.extend(cell_bytes(fall.cell))
    body.push(material_code(fall.material))
  }

  frame(0x83, body)
}

pub fn supplies(world: World, players: [Player]) -> List<u8> {
  var body = List<u8>()
  put_counts(edit body, world.pile)
  for player in players {
    body.push(u8(player))
    put_counts(edit body, world.packs[player])
  }

  frame(0x84, body)
}

fn put_counts(edit body: List<u8>, counts: Counts) {
  for count in counts {
    body.put_be16(u16.of(count) else panic("no count is more than the supply"))
  }
}

pub fn verdict(settled: Verdict) -> List<u8> { frame(0x85, verdict_fields(settled)) }

pub fn returned(answer: Return) -> List<u8> {
  frame(0x88, concat([[u8(Int(answer.status))], answer.key, verdict_fields(answer.missed)]))
}

fn verdict_fields(settled: Verdict) -> List<u8> {
  var body = List<u8>()
  body.put_be32(settled.through)
  for take_back in settled.take_backs {
    body.put_be32(take_back.number)
    body.push(u8(Int(take_back.refusal) + 1))
    body.put_be32(take_back.cause else 0)
  }

  body
}

pub fn tick(number: Tick, forecast: Forecast) -> List<u8> {
  var body = List<u8>()
  body.put_be64(number)
  body.extend([u8(Int(forecast.wind)), u8(Int(forecast.next))])
  body.put_be32(forecast.ticks_left)
  frame(0x86, body)
}

pub fn goodbye(reason: Goodbye) -> List<u8> { frame(0x87, [u8(Int(reason) + 1)]) }

expect goodbye(:full) == [0, 2, 0x87, 3]
