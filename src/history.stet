// What it means for a tick's refusals to be true. Only claims use this, and none of it runs.
//
// A history lists each time that a move was tried, and the world that it left.
import ./moves { Move, Refusal, Tick }
import ./structure { Fall }
import ./world { World, is_made }

// `at` is the move's position among the tick's moves.
pub spec data Attempt { at: Int, refusal: Refusal?, falls: List<Fall>, after: World }

// The world after the first `count` attempts.
pub spec fn world_after(start: World, attempts: [Attempt], count: Int) -> World {
  if 1 <= count <= attempts.size { attempts[count - 1].after } else { start }
}

// Whether the move was made just as the rules say, or else refused for their reason with no change.
pub spec fn is_fair(move: Move, now: Tick, before: World, attempt: Attempt) -> Bool {
  opaque

  attempt.refusal == before.objection_to(move)
    and if attempt.refusal is none {
      is_made(move, now, before, attempt.after, attempt.falls)
    } else {
      identical(attempt.after, before) and attempt.falls.is_empty()
    }
}

// Whether fair attempts at these moves, and nothing else, lead from `start` to `end`.
pub spec fn leads_to(
  start: World,
  moves: [Move],
  now: Tick,
  attempts: [Attempt],
  end: World,
) -> Bool {
  identical(end, world_after(start, attempts, attempts.size)) and every turn, attempt in attempts {
    0 <= attempt.at < moves.size
      and is_fair(moves[attempt.at], now, world_after(start, attempts, turn), attempt)
  }
}

// Whether the moves were first tried in the order they arrived, each that isn't refused was made
// exactly once, and each that is was never made, and was given a reason that it met.
pub spec fn bears_out(attempts: [Attempt], refusals: [Refusal?]) -> Bool {
  attempts.size >= refusals.size
    and (every attempt in attempts { attempt.at < refusals.size })
    and (every at in 0..refusals.size { attempts[at].at == at })
    and (every at, refusal in refusals { times_made(attempts, at) == Int(refusal is none) })
    and every at, refusal in refusals {
      any attempt in attempts { attempt.at == at and attempt.refusal == refusal }
    }
}

pub spec fn times_made(attempts: [Attempt], at: Int) -> Int {
  attempts.count(attempt => attempt.at == at and attempt.refusal is none)
}

pub spec fn all_falls(attempts: [Attempt]) -> [Fall] { attempts.flat_map(attempt => attempt.falls) }
