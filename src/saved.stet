// What a restart carries on from, and how that's written as bytes.
import bytes { Bytes }
import crc
import ./members { Member }
import ./moves { Player, Tick, max_players }
import ./structure { Blocks }
import ./world { Counts }

pub data SavedPlayer { seated_at: Tick, pack: Counts, member: Member }

// The pile is whatever isn't here, so that's where the packs of version 1 players end up.
pub data Saved {
  last_tick: Tick = 0,  // Nobody has been told of a later one.
  blocks: Blocks = Map(),
  players: Map<Player, SavedPlayer> = Map(),
}

Saved is Bytes { is_saved = true }

// By seat.
pub fn Saved.packs(self) -> List<Counts> {
  List.filled_by(max_players, player => @players.get(player)?.pack else [0; 4])
}

// A checksum, and then the game.
pub fn Saved.to_bytes(self) -> List<u8> {
  claim from_bytes(result) == self

  body = bytes.encode(self)
  concat([crc.crc32c(0, body).be_bytes(), body])
}

// Returns none if the bytes are damaged.
pub fn from_bytes(contents: [u8]) -> Saved? {
  checksum = try contents.be32(0)
  if checksum != crc.crc32c(0, contents[4..]) { return none }
  bytes.try_decode<Saved>(contents[4..])
}
