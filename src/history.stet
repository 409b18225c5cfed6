// What it means for a tick's refusals to be true. Only claims use this, and none of it runs.
//
// A history lists each time that a move was tried, and the world that it left.
import ./materials { Material }
import ./moves { Move, Player, Refusal, Tick }
import ./space { Cell }
import ./structure { Fall }
import ./world { World, gain, is_made, keeps_the_unseen }

pub spec data Attempt {
  at: Int,            // the move's position among the tick's moves
  new_setbacks: Int,  // how many of its player's placements were refused so far in the tick
  is_held: Bool,      // whether it was held back, to be made later in the tick
  refusal: Refusal?,
  falls: List<Fall>,
  after: World,
}

// The world after the first `count` attempts.
pub spec fn world_after(start: World, attempts: [Attempt], count: Int) -> World {
  if 1 <= count <= attempts.size { attempts[count - 1].after } else { start }
}

// Whether the move was made just as the rules say, or else refused for their reason or held back,
// with no change.
pub spec fn is_fair(move: Move, now: Tick, before: World, attempt: Attempt) -> Bool {
  opaque

  objection = before.objection_to(move, attempt.new_setbacks)
  attempt.refusal == (if attempt.is_held { some(Refusal.not_carried) } else { objection })
    and if attempt.refusal is none {
      is_made(move, now, before, attempt.after, attempt.falls)
    } else {
      identical(attempt.after, before) and attempt.falls.is_empty()
    }
}

// Whether fair attempts at these moves, and nothing else, lead from `start` to `end`.
pub spec fn leads_to(
  start: World,
  moves: [Move],
  now: Tick,
  attempts: [Attempt],
  end: World,
) -> Bool {
  identical(end, world_after(start, attempts, attempts.size)) and every turn, attempt in attempts {
    0 <= attempt.at < moves.size
      and is_fair(moves[attempt.at], now, world_after(start, attempts, turn), attempt)
  }
}

// Whether the moves were first tried in the order they arrived, each that isn't refused was made
// exactly once, and each that is was never made, and was given a reason that it met.
pub spec fn bears_out(attempts: [Attempt], refusals: [Refusal?]) -> Bool {
  attempts.size >= refusals.size
    and (every attempt in attempts { attempt.at < refusals.size })
    and (every at in 0..refusals.size { attempts[at].at == at })
    and (every at, refusal in refusals { times_made(attempts, at) == Int(refusal is none) })
    and every at, refusal in refusals {
      any attempt in attempts { attempt.at == at and attempt.refusal == refusal }
    }
}

pub spec fn times_made(attempts: [Attempt], at: Int) -> Int {
  attempts.count(attempt => attempt.at == at and attempt.refusal is none)
}

pub spec fn all_falls(attempts: [Attempt]) -> [Fall] { attempts.flat_map(attempt => attempt.falls) }

// Whether no try at any move took or brought down a friend's block that its player hadn't seen.
pub spec fn harms_no_unseen_block(start: World, moves: [Move], attempts: [Attempt]) -> Bool {
  every turn, attempt in attempts {
    0 <= attempt.at < moves.size
      and keeps_the_unseen(moves[attempt.at], world_after(start, attempts, turn), attempt.after)
  }
}

// Whether each block that stood before, and each confirmed placement, is accounted for.
pub spec fn loses_no_block(
  before: World,
  after: World,
  moves: [Move],
  refusals: [Refusal?],
  falls: [Fall],
) -> Bool {
  (every cell, block in before.structure.blocks {
    is_accounted_for(cell, block.material, after, moves, refusals, falls)
  })
    and every at in 0..min(moves.size, refusals.size) {
      if refusals[at] is none and moves[at].action is :place(cell, material) {
        is_accounted_for(cell, material, after, moves, refusals, falls)
      }
    }
}

// Whether such a block still stands, is listed as fallen, or was taken by a confirmed removal.
pub spec fn is_accounted_for(
  cell: Cell,
  material: Material,
  world: World,
  moves: [Move],
  refusals: [Refusal?],
  falls: [Fall],
) -> Bool {
  world.structure.blocks.get(cell)?.material == material
    or falls.has(Fall { cell, material })
    or any at in 0..min(moves.size, refusals.size) {
      refusals[at] is none and removes(moves[at], cell, material)
    }
}

pub spec fn removes(move: Move, cell: Cell, material: Material) -> Bool {
  move.action is :remove(its_cell, its_material, _)
    and its_cell == cell
    and its_material == material
}

// Whether every confirmed placement's block stands, unless some removal was confirmed too.
pub spec fn confirmed_blocks_stand(world: World, moves: [Move], refusals: [Refusal?]) -> Bool {
  count = min(moves.size, refusals.size)
  (any at in 0..count {
    refusals[at] is none and moves[at].action is :remove(_, _, _)
  })
    or every at in 0..count {
      if refusals[at] is none and moves[at].action is :place(cell, material) {
        world.structure.blocks.get(cell)?.material == material
      }
    }
}

// What the moves that aren't refused add to a player's pack.
pub spec fn total_gain(
  moves: [Move],
  refusals: [Refusal?],
  player: Player,
  material: Material,
) -> Int {
  range_list(0, min(moves.size, refusals.size))
    .sum(at => if refusals[at] is none { gain(moves[at], player, material) } else { 0 })
}

// Whether each pack has grown no further than one of its player's moves could stretch it, going by
// the placements that stay refused, unless a removal by that player was confirmed.
pub spec fn overfills_no_pack(
  before: World,
  after: World,
  moves: [Move],
  refusals: [Refusal?],
) -> Bool {
  every player: Player {
    new_setbacks = count_setbacks(player, moves, refusals)
    keeps_to_its_size(player, before, after, moves, refusals, new_setbacks)
  }
}

pub spec fn keeps_to_its_size(
  player: Player,
  before: World,
  after: World,
  moves: [Move],
  refusals: [Refusal?],
  new_setbacks: Int,
) -> Bool {
  size = before.pack_size else return true
  carried = after.carried_in_all(player)
  carried <= before.carried_in_all(player)
    or has_removed(player, moves, refusals)
    or any move in moves {
      move.player == player and carried <= before.stretched(size, move, new_setbacks)
    }
}

pub spec fn count_setbacks(player: Player, moves: [Move], refusals: [Refusal?]) -> Int {
  range_list(0, moves.size)
    .count(at => is_placement(player, moves, at) and is_refused(refusals, at))
}

// How many of a player's placements these attempts have tried and not made.
pub spec fn count_unmade_placements(player: Player, moves: [Move], attempts: [Attempt]) -> Int {
  range_list(0, moves.size).count(at => is_placement(player, moves, at) and is_unmade(attempts, at))
}

pub spec fn is_placement(player: Player, moves: [Move], at: Int) -> Bool {
  0 <= at < moves.size and moves[at].player == player and moves[at].action is :place(_, _)
}

pub spec fn is_refused(refusals: [Refusal?], at: Int) -> Bool {
  0 <= at < refusals.size and refusals[at] is not none
}

pub spec fn is_unmade(attempts: [Attempt], at: Int) -> Bool {
  attempts.any(attempt => attempt.at == at) and times_made(attempts, at) == 0
}

// Whether each try was judged by just the placements of its player's that were refused until then.
pub spec fn counts_setbacks_so_far(moves: [Move], attempts: [Attempt]) -> Bool {
  every turn, attempt in attempts {
    0 <= attempt.at < moves.size
      and attempt.new_setbacks
        == count_unmade_placements(moves[attempt.at].player, moves, attempts[..turn])
  }
}

// Whether no move that was held back is refused in the end.
pub spec fn makes_all_that_waited(attempts: [Attempt], refusals: [Refusal?]) -> Bool {
  every attempt in attempts { not (attempt.is_held and is_refused(refusals, attempt.at)) }
}

spec fn has_removed(player: Player, moves: [Move], refusals: [Refusal?]) -> Bool {
  any at in 0..min(moves.size, refusals.size) {
    refusals[at] is none and moves[at].player == player and moves[at].action is :remove(_, _, _)
  }
}

pub spec fn overlooks_no_removal(moves: [Move], refusals: [Refusal?], attempts: [Attempt]) -> Bool {
  every turn in 0..attempts.size, at in 0..moves.size {
    not is_overlooked(moves, refusals, attempts, turn, at)
  }
}

// Whether attempt number `turn` placed a block, and move `at` is its player's later removal of it,
// which is refused as gone without having been tried since.
pub spec fn is_overlooked(
  moves: [Move],
  refusals: [Refusal?],
  attempts: [Attempt],
  turn: Int,
  at: Int,
) -> Bool {
  placed = attempts.get(turn) else return false
  0 <= placed.at < at < min(moves.size, refusals.size)
    and placed.refusal is none
    and moves[placed.at].action is :place(cell, material)
    and moves[at].player == moves[placed.at].player
    and removes(moves[at], cell, material)
    and refusals[at] is some(:gone)
    and every later in turn + 1..attempts.size { attempts[later].at != at }
}
