// What the game remembers of a version 2 player, so that it can tell them what they missed.
import bytes { Bytes }
import ./verdicts { TakeBack, Verdict }

pub const key_size = 16

// Whoever has a player's key is that player.
pub type Key = [u8; key_size]

// A client that has no key sends all zeros, so that's nobody's.
pub fn fresh_key() -> Key {
  loop {
    drawn = Random.bytes(key_size)
    if drawn.any(byte => byte != 0) { return key_of(drawn) }
  }
}

pub fn key_of(bytes: [u8]) -> Key {
  require bytes.size == key_size

  var key: Key = [0; key_size]
  for at in 0..key_size { key[at] = bytes[at] }
  key
}

const max_refusals_kept = 1024

pub type Member {
  pub readonly key: Key,
  pub readonly through: u32 = 0,              // their last move that was judged
  pub readonly refused: List<TakeBack> = [],  // their latest refusals, oldest first
  pub readonly last_forgotten: u32 = 0,       // the last refused move that's no longer among those
}
  claim @refused.size <= max_refusals_kept

pub Member is Bytes

// A status's position in this list is part of the protocol.
pub type Status = new | back | back_with_gaps

// The answer to a version 2 hello.
pub data Return { status: Status, key: Key, missed: Verdict }

pub fn Member.new(key: Key) -> Member { Member { key } }

pub fn Member.remember(edit self, verdict: Verdict) {
  claim @key == old @key and @through == verdict.through

  // The latest 1,024 refusals are kept just as they were, and the others leave a mark.
  spec all = old @refused + verdict.take_backs
  claim @refused == all[max(all.size - 1024, 0)..]
  claim @last_forgotten >= old @last_forgotten
  claim every at in 0..all.size - 1024 { all[at].number <= @last_forgotten }
  claim @last_forgotten == old @last_forgotten
    or any at in 0..all.size - 1024 { all[at].number == @last_forgotten }

  // So no refusal above that mark is ever lost.
  claim every take_back in all {
    take_back.number <= @last_forgotten or @refused.has(take_back)
  }

  @through = verdict.through
  @refused.extend(verdict.take_backs)
  excess = max(@refused.size - max_refusals_kept, 0)
  for take_back in @refused[..excess] { @last_forgotten = max(@last_forgotten, take_back.number) }
  @refused.remove_range(0, excess)
}

// What to tell a player who comes back, having applied the verdicts up to move `heard`.
pub fn Member.welcome_back(self, heard: u32) -> Return {
  claim result.key == @key and result.missed.through == @through
  claim result.status == if heard >= @last_forgotten { :back } else { :back_with_gaps }
  claim every take_back: TakeBack {
    result.missed.take_backs.has(take_back)
      == (result.status == :back and take_back.number > heard and @refused.has(take_back))
  }

  (status, take_backs): (Status, List<TakeBack>) = if heard < @last_forgotten {
    (:back_with_gaps, [])
  } else {
    (:back, @refused.filter(take_back => take_back.number > heard))
  }

  Return { status, key: @key, missed: Verdict { through: @through, take_backs } }
}

pub fn welcome_new(key: Key) -> Return {
  Return { status: :new, key, missed: Verdict { through: 0, take_backs: [] } }
}
