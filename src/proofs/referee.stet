// What follows from a tick's history, by induction on the attempts.
part of referee

proof fn history_adds_up(start: World, moves: [Move], now: Tick, ruling: Ruling, end: World) {
  require ruling.refusals.size == moves.size, ruling.explains(start, moves, now, end)
  claim end.structure.wind == start.structure.wind
  claim only_confirmed_blocks(start, end, moves, ruling.refusals)
  claim loses_no_block(start, end, moves, ruling.refusals, ruling.falls)
  claim confirmed_blocks_stand(end, moves, ruling.refusals)
  claim harms_no_unseen_block(start, moves, ruling.attempts)
  claim every player: Player, material: Material {
    end.carried(player, material)
      == start.carried(player, material) + total_gain(moves, ruling.refusals, player, material)
  }

  attempts = ruling.attempts
  prove every attempt in attempts {
    attempt.refusal is not none or ruling.refusals[attempt.at] is none
  }

  prove every turn, attempt in attempts {
    attempt.falls.is_empty()
      or (attempt.refusal is none and moves[attempt.at].action is :remove(_, _, _))
  } by {
    prove is_fair(moves[attempt.at], now, world_after(start, attempts, turn), attempt)
  }

  prove if ruling.falls.first() is some(fall) {
    ruling.falls.has(fall) and any at in 0..moves.size {
      ruling.refusals[at] is none and moves[at].action is :remove(_, _, _)
    }
  }

  prove every turn, attempt in attempts {
    keeps_the_unseen(moves[attempt.at], world_after(start, attempts, turn), attempt.after)
  } by {
    unseen_blocks_stay(moves[attempt.at], now, world_after(start, attempts, turn), attempt)
  }

  wind_stays(start, moves, now, attempts, end, attempts.size)
  blocks_come_from_placements(start, moves, now, attempts, end, attempts.size)
  prove every cell, block in start.structure.blocks {
    is_accounted_for(cell, block.material, end, moves, ruling.refusals, ruling.falls)
  } by {
    block_is_accounted_for(start, moves, now, ruling, end, 0, cell, block.material)
  }

  prove every turn in 0..attempts.size, cell: Cell, material: Material {
    if attempts[turn].refusal is none
        and moves[attempts[turn].at].action == :place(cell, material) {
      is_accounted_for(cell, material, end, moves, ruling.refusals, ruling.falls)
    }
  } by {
    prove is_fair(moves[attempts[turn].at], now, world_after(start, attempts, turn), attempts[turn])
    block_is_accounted_for(start, moves, now, ruling, end, turn + 1, cell, material)
  }

  prove every player: Player, material: Material {
    end.carried(player, material)
      == start.carried(player, material) + total_gain(moves, ruling.refusals, player, material)
  } by {
    pack_follows_attempts(start, moves, now, attempts, end, attempts.size, player, material)
  }
}

// A block that stands after `count` attempts can only go by a later one.
proof fn block_is_accounted_for(
  start: World,
  moves: [Move],
  now: Tick,
  ruling: Ruling,
  end: World,
  count: Int,
  cell: Cell,
  material: Material,
) {
  require ruling.refusals.size == moves.size, ruling.explains(start, moves, now, end)
  require 0 <= count <= ruling.attempts.size
  require world_after(start, ruling.attempts, count).structure.blocks.get(cell)?.material
    == material
  claim is_accounted_for(cell, material, end, moves, ruling.refusals, ruling.falls)
  decreases ruling.attempts.size - count

  if count < ruling.attempts.size {
    next = ruling.attempts[count]
    block_stays_or_is_told(
      moves[next.at],
      now,
      world_after(start, ruling.attempts, count),
      next,
      cell,
      material,
    )
    if next.after.structure.blocks.get(cell)?.material == material {
      block_is_accounted_for(start, moves, now, ruling, end, count + 1, cell, material)
    }
  }
}

proof fn block_stays_or_is_told(
  move: Move,
  now: Tick,
  before: World,
  attempt: Attempt,
  cell: Cell,
  material: Material,
) {
  require is_fair(move, now, before, attempt),
    before.structure.blocks.get(cell)?.material == material
  claim attempt.after.structure.blocks.get(cell)?.material == material
    or attempt.falls.has(Fall { cell, material })
    or (attempt.refusal is none and removes(move, cell, material))
}

proof fn unseen_blocks_stay(move: Move, now: Tick, before: World, attempt: Attempt) {
  require is_fair(move, now, before, attempt)
  claim keeps_the_unseen(move, before, attempt.after)
}

proof fn pack_follows_attempts(
  start: World,
  moves: [Move],
  now: Tick,
  attempts: [Attempt],
  end: World,
  count: Int,
  player: Player,
  material: Material,
) {
  require leads_to(start, moves, now, attempts, end), 0 <= count <= attempts.size
  claim world_after(start, attempts, count).carried(player, material)
    == start.carried(player, material) + range_list(0, moves.size)
      .sum(at => times_made(attempts[..count], at) * gain(moves[at], player, material))
  decreases count

  if count > 0 {
    pack_follows_attempts(start, moves, now, attempts, end, count - 1, player, material)
    last = attempts[count - 1]
    prove is_fair(moves[last.at], now, world_after(start, attempts, count - 1), last)
    sum_differs_at(
      range_list(0, moves.size),
      last.at,
      at => times_made(attempts[..count], at) * gain(moves[at], player, material),
      at => times_made(attempts[..count - 1], at) * gain(moves[at], player, material),
    )
  }
}

proof fn refused_means_unmade(
  player: Player,
  moves: [Move],
  attempts: [Attempt],
  refusals: [Refusal?],
) {
  require bears_out(attempts, refusals)
  claim count_setbacks(player, moves, refusals) == count_unmade_placements(player, moves, attempts)
}

proof fn one_refusal_changes(moves: [Move], before: [Refusal?], after: [Refusal?], changed: Int) {
  require 0 <= changed < moves.size
  require every at in 0..moves.size {
    at == changed or is_refused(before, at) == is_refused(after, at)
  }

  claim every player: Player {
    count_setbacks(player, moves, after) - count_setbacks(player, moves, before)
      == if is_placement(player, moves, changed) {
        Int(is_refused(after, changed)) - Int(is_refused(before, changed))
      } else {
        0
      }
  } by {
    count_differs_at(
      range_list(0, moves.size),
      changed,
      at => is_placement(player, moves, at) and is_refused(after, at),
      at => is_placement(player, moves, at) and is_refused(before, at),
    )
  }

  claim if is_refused(before, changed) and moves[changed].action is :place(_, _) {
    count_setbacks(moves[changed].player, moves, before) > 0
  }
}

// A player's count goes down only by a placement that's made, and so frees the room that it stood
// for.
proof fn one_more_attempt(player: Player, moves: [Move], attempts: [Attempt], last: Attempt) {
  require 0 <= last.at < moves.size
  claim count_unmade_placements(player, moves, attempts + [last])
    >= count_unmade_placements(player, moves, attempts)
      - Int(last.refusal is none and is_placement(player, moves, last.at))

  count_differs_at(
    range_list(0, moves.size),
    last.at,
    at => is_placement(player, moves, at) and is_unmade(attempts + [last], at),
    at => is_placement(player, moves, at) and is_unmade(attempts, at),
  )
}

proof fn packs_keep_to_their_size(
  start: World,
  moves: [Move],
  now: Tick,
  ruling: Ruling,
  end: World,
) {
  require ruling.refusals.size == moves.size, ruling.explains(start, moves, now, end)
  claim end.pack_size == start.pack_size and end.past_setbacks == start.past_setbacks
  claim overfills_no_pack(start, end, moves, ruling.refusals)

  prove every player: Player {
    keeps_to_its_size(
      player,
      start,
      end,
      moves,
      ruling.refusals,
      count_setbacks(player, moves, ruling.refusals),
    )
  } by {
    pack_keeps_to_its_size(start, moves, now, ruling, end, ruling.attempts.size, player)

    // That bound counts the attempts, and the claim counts the refusals.
    refused_means_unmade(player, moves, ruling.attempts, ruling.refusals)
  }
}

proof fn pack_keeps_to_its_size(
  start: World,
  moves: [Move],
  now: Tick,
  ruling: Ruling,
  end: World,
  count: Int,
  player: Player,
) {
  require ruling.refusals.size == moves.size, ruling.explains(start, moves, now, end)
  require 0 <= count <= ruling.attempts.size
  claim world_after(start, ruling.attempts, count).pack_size == start.pack_size
  claim world_after(start, ruling.attempts, count).past_setbacks == start.past_setbacks
  claim keeps_to_its_size(
    player,
    start,
    world_after(start, ruling.attempts, count),
    moves,
    ruling.refusals,
    count_unmade_placements(player, moves, ruling.attempts[..count]),
  )
  decreases count

  if count > 0 {
    pack_keeps_to_its_size(start, moves, now, ruling, end, count - 1, player)
    last = ruling.attempts[count - 1]
    one_more_attempt(player, moves, ruling.attempts[..count - 1], last)
    attempt_keeps_to_the_size(
      player,
      start,
      moves,
      now,
      ruling.refusals,
      world_after(start, ruling.attempts, count - 1),
      last,
      count_unmade_placements(player, moves, ruling.attempts[..count - 1]),
      count_unmade_placements(player, moves, ruling.attempts[..count]),
    )
  }
}

proof fn attempt_keeps_to_the_size(
  player: Player,
  start: World,
  moves: [Move],
  now: Tick,
  refusals: [Refusal?],
  before: World,
  last: Attempt,
  setbacks_before: Int,
  setbacks_after: Int,
) {
  require 0 <= last.at < moves.size, refusals.size == moves.size
  require is_fair(moves[last.at], now, before, last)
  require last.refusal is not none or refusals[last.at] is none
  require moves[last.at].player != player or last.new_setbacks == setbacks_before
  require setbacks_after
    >= setbacks_before - Int(last.refusal is none and is_placement(player, moves, last.at))
  require before.pack_size == start.pack_size and before.past_setbacks == start.past_setbacks
  require keeps_to_its_size(player, start, before, moves, refusals, setbacks_before)
  claim last.after.pack_size == start.pack_size and last.after.past_setbacks == start.past_setbacks
  claim keeps_to_its_size(player, start, last.after, moves, refusals, setbacks_after)

  only_a_removal_overfills(moves[last.at], now, before, last)
}

proof fn only_a_removal_overfills(move: Move, now: Tick, before: World, attempt: Attempt) {
  require is_fair(move, now, before, attempt)
  claim attempt.after.pack_size == before.pack_size
    and attempt.after.past_setbacks == before.past_setbacks
  claim every player: Player {
    carried = attempt.after.carried_in_all(player)
    if attempt.refusal is not none or move.player != player {
      carried == before.carried_in_all(player)
    } else {
      match move.action {
        :place(_, _) => carried == before.carried_in_all(player) - 1
        :remove(_, _, _) => true
        :gather(_, _) | :drop(_, _) => if before.pack_size is some(size) {
          carried <= max(
            before.carried_in_all(player),
            before.stretched(size, move, attempt.new_setbacks),
          )
        }
      }
    }
  }
}

proof fn blocks_come_from_placements(
  start: World,
  moves: [Move],
  now: Tick,
  attempts: [Attempt],
  end: World,
  count: Int,
) {
  require leads_to(start, moves, now, attempts, end), 0 <= count <= attempts.size
  claim every cell, block in world_after(start, attempts, count).structure.blocks {
    start.structure.blocks.get(cell) == block or any attempt in attempts {
      attempt.refusal is none and moves[attempt.at].action == :place(cell, block.material)
    }
  }

  decreases count

  if count > 0 {
    blocks_come_from_placements(start, moves, now, attempts, end, count - 1)
    last = attempts[count - 1]
    new_block_is_placed(moves[last.at], now, world_after(start, attempts, count - 1), last)
  }
}

proof fn new_block_is_placed(move: Move, now: Tick, before: World, attempt: Attempt) {
  require is_fair(move, now, before, attempt)
  claim every cell, block in attempt.after.structure.blocks {
    before.structure.blocks.get(cell) == block
      or (attempt.refusal is none and move.action == :place(cell, block.material))
  }
}

proof fn wind_stays(
  start: World,
  moves: [Move],
  now: Tick,
  attempts: [Attempt],
  end: World,
  count: Int,
) {
  require leads_to(start, moves, now, attempts, end), 0 <= count <= attempts.size
  claim world_after(start, attempts, count).structure.wind == start.structure.wind
  decreases count

  if count > 0 { wind_stays(start, moves, now, attempts, end, count - 1) }
}

spec fn count_refused(refusals: [Refusal?]) -> Int {
  refusals.count(refusal => refusal is not none)
}
