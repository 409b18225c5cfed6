// Tells each player which of their predictions to take back.
import ./losses { Losses }
import ./moves { Move, Player, Refusal, Tick }
import ./structure { Structure }

// `cause` is the number of the earlier refused move that this one was built on.
pub data TakeBack { number: u32, refusal: Refusal, cause: u32? }

// Settles a player's moves up to number `through`. Those that aren't taken back were made.
pub data Verdict { through: u32, take_backs: List<TakeBack> }

// Returns none if the player made no move in this tick.
pub fn for_player(
  player: Player,
  moves: [Move],
  refusals: [Refusal?],
  edit losses: Losses,
  standing: Structure,
  now: Tick,
) -> Verdict? {
  require refusals.size == moves.size
  claim (result is none) == moves.all(move => move.player != player)

  // It takes back each of the player's refused moves, and nothing else.
  claim if result is some(verdict) {
    verdict.take_backs.map(take_back => take_back.number)
      == refused_numbers(player, moves, refusals, moves.size)
  }

  last = try moves.last_where(move => move.player == player)
  var take_backs = List<TakeBack>()
  for at, move in moves {
    invariant take_backs.map(take_back => take_back.number)
      == refused_numbers(player, moves, refusals, at)

    if move.player == player and refusals[at] is some(refusal) {
      cause = losses.record(move, refusal, standing, now)
      take_backs.push(TakeBack { number: move.number, refusal, cause })
    }
  }

  Verdict { through: last.number, take_backs }
}

// The numbers of the player's refused moves, among the first `count` moves.
pub spec fn refused_numbers(
  player: Player,
  moves: [Move],
  refusals: [Refusal?],
  count: Int,
) -> [u32] {
  if count <= 0 or count > min(moves.size, refusals.size) { return [] }
  earlier = refused_numbers(player, moves, refusals, count - 1)
  move = moves[count - 1]
  if move.player == player and refusals[count - 1] is not none {
    earlier + [move.number]
  } else {
    earlier
  }
}
