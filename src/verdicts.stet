// Tells each player which of their predictions to take back.
import ./losses { Losses }
import ./moves { Move, Player, Refusal, Tick }
import ./structure { Fall, Structure }

// `cause` is the number of the earlier refused move that this one was built on.
pub data TakeBack { number: u32, refusal: Refusal, cause: u32? }

// Settles a player's moves up to number `through`. Those that aren't taken back were made.
pub data Verdict { through: u32, take_backs: List<TakeBack> }

pub spec fn Verdict.takes_back(self, number: u32) -> Bool {
  any take_back in @take_backs { take_back.number == number }
}

// Returns none if the player made no move in this tick.
pub fn for_player(
  player: Player,
  moves: [Move],
  refusals: [Refusal?],
  spared: [List<Fall>],
  edit losses: Losses,
  standing: Structure,
  now: Tick,
) -> Verdict? {
  require refusals.size == moves.size, spared.size == moves.size
  claim (result is none) == moves.all(move => move.player != player)

  // It takes back each of the player's refused moves, and nothing else.
  claim if result is some(verdict) {
    verdict.take_backs.map(take_back => take_back.number)
      == refused_numbers(player, moves, refusals, moves.size)
  }

  claim tells_the_truth(result, player, moves, refusals)

  // A cause is always one of the refusals that this player has been sent.
  claim blames_own_moves(result, old losses.numbers, losses.numbers)

  last = try moves.last_where(move => move.player == player)
  var take_backs = List<TakeBack>()
  for at, move in moves {
    invariant lists_the_refused(take_backs, player, moves, refusals, at)

    if move.player == player and refusals[at] is some(refusal) {
      cause = losses.record(move, refusal, spared[at], standing, now)
      take_backs.push(TakeBack { number: move.number, refusal, cause })
    }
  }

  Verdict { through: last.number, take_backs }
}

// Whether a client that reads this verdict as PROTOCOL.md says learns what became of its moves.
pub spec fn tells_the_truth(
  verdict: Verdict?,
  player: Player,
  moves: [Move],
  refusals: [Refusal?],
) -> Bool {
  told = verdict else return every move in moves { move.player != player }

  // It settles no move that the server hasn't judged, and leaves none of this tick's unsettled.
  (any move in moves { move.player == player and move.number == told.through })
    and (if counts_up(player, moves) {
      every move in moves { move.player != player or move.number <= told.through }
    })
    and lists_the_refused(told.take_backs, player, moves, refusals, moves.size)
}

// A connection ends if it sends a number that isn't greater than its last.
pub spec fn counts_up(player: Player, moves: [Move]) -> Bool {
  every later in 0..moves.size, earlier in 0..later {
    if moves[earlier].player == player and moves[later].player == player {
      moves[earlier].number < moves[later].number
    }
  }
}

// Whether just the player's refused moves among the first `count` are listed, each with its reason.
pub spec fn lists_the_refused(
  take_backs: [TakeBack],
  player: Player,
  moves: [Move],
  refusals: [Refusal?],
  count: Int,
) -> Bool {
  count <= min(moves.size, refusals.size)
    and (every take_back in take_backs {
      any at in 0..count {
        moves[at].player == player
          and moves[at].number == take_back.number
          and refusals[at] == take_back.refusal
      }
    })
    and every at in 0..count {
      if moves[at].player == player and refusals[at] is some(refusal) {
        any take_back in take_backs {
          take_back.number == moves[at].number and take_back.refusal == refusal
        }
      }
    }
}

// Whether `after` is `before` and the numbers that this verdict takes back, and has every cause.
pub spec fn blames_own_moves(verdict: Verdict?, before: [u32], after: [u32]) -> Bool {
  told = verdict else return after == before
  after == before + told.take_backs.map(take_back => take_back.number)
    and blames_only(told.take_backs, after)
}

pub spec fn blames_only(take_backs: [TakeBack], numbers: [u32]) -> Bool {
  every take_back in take_backs {
    if take_back.cause is some(cause) { numbers.has(cause) }
  }
}

// The numbers of the player's refused moves, among the first `count` moves.
pub spec fn refused_numbers(
  player: Player,
  moves: [Move],
  refusals: [Refusal?],
  count: Int,
) -> [u32] {
  if count <= 0 or count > min(moves.size, refusals.size) { return [] }
  earlier = refused_numbers(player, moves, refusals, count - 1)
  move = moves[count - 1]
  if move.player == player and refusals[count - 1] is not none {
    earlier + [move.number]
  } else {
    earlier
  }
}
