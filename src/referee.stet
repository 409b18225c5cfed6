// Decides which of a tick's moves are made.
part hearing, proofs/referee

import ./history {
  Attempt, all_falls, bears_out, confirmed_blocks_stand, count_setbacks, count_unmade_placements,
  counts_setbacks_so_far, is_placement, is_refused, is_unmade, keeps_to_its_size,
  makes_all_that_waited, harms_no_unseen_block, is_accounted_for, is_fair, is_overlooked, leads_to,
  loses_no_block, overfills_no_pack, overlooks_no_removal, removes, times_made, total_gain,
  world_after,
}
import ./jams { Jam, PutOff }
import ./materials { Material }
import ./moves { Move, Player, Refusal, Tick, max_players }
import ./space { Cell }
import ./structure { Fall, is_loose, without }
import ./world { World, gain, keeps_the_unseen }

// What came of a tick's moves.
pub data Ruling {
  // For each move, why it was refused, or none if it was made.
  refusals: List<Refusal?> = [],
  // For each move, what didn't fall since its first try failed.
  spared: List<List<Fall>> = [],
  // For each player, how many of their placements are refused.
  new_setbacks: [Size; max_players] = [0; max_players],
  falls: List<Fall> = [],
  attempts: ProofOnly<List<Attempt>> = proof_only([]),
}

// Whether the ruling is a true account of how the world went from `start` to `end`.
pub spec fn Ruling.explains(self, start: World, moves: [Move], now: Tick, end: World) -> Bool {
  leads_to(start, moves, now, @attempts, end)
    and bears_out(@attempts, @refusals)
    and @falls == all_falls(@attempts)
    and counts_setbacks_so_far(moves, @attempts)
    and every player: Player {
      @new_setbacks[player] == count_setbacks(player, moves, @refusals)
    }
}

// Hears the moves. For each jam that this ends in, it hears them again from the start, with the
// moves that were in the way put off, and keeps the new hearing if it helps.
pub fn judge(edit world: World, moves: [Move], now: Tick) -> Ruling {
  claim result.refusals.size == moves.size and result.spared.size == moves.size
  claim terminates
  claim world.structure.wind == old world.structure.wind

  // Each move that isn't refused was made, once, and nothing else happened.
  claim result.explains(old world, moves, now, world)

  // So a refused move was refused by the rules, and never because it was held back.
  claim makes_all_that_waited(result.attempts, result.refusals)

  // No placement, gather or collapse is refused for a reason that's past.
  claim every at in 0..moves.size { not is_wrongly_refused(world, moves, result.refusals, at) }

  // Only a placement that's confirmed leaves a block behind.
  claim only_confirmed_blocks(old world, world, moves, result.refusals)

  // No block vanishes unannounced, whether it stood before or was confirmed in this tick.
  claim loses_no_block(old world, world, moves, result.refusals, result.falls)
  claim confirmed_blocks_stand(world, moves, result.refusals)

  // A friend's block is safe from those who haven't seen it, even if their move is tried again.
  claim harms_no_unseen_block(old world, moves, result.attempts)

  // Nobody is charged for a refused move, or charged twice for one that was tried again.
  claim every player: Player, material: Material {
    world.carried(player, material)
      == (old world).carried(player, material)
        + total_gain(moves, result.refusals, player, material)
  }

  // Gathers can't overfill a pack between them, even when some are tried again.
  claim world.pack_size == old world.pack_size and world.past_setbacks == old world.past_setbacks
  claim overfills_no_pack(old world, world, moves, result.refusals)

  // A player who removes a block that they placed in this tick is never told that it's gone just
  // because it was placed late.
  claim overlooks_no_removal(moves, result.refusals, result.attempts)

  var kept = hear(world, moves, now, Map())
  for turn, jam in Jam.all {
    // Whichever hearing is kept, the claims above follow from this.
    invariant kept.is_fit_to_keep(world, moves, now)

    // No move is held back before the last hearing, which is kept only if it makes them all.
    invariant every _, earlier in kept.put_off { Int(earlier) < turn }

    if hear_again(world, moves, now, kept, jam) is some(better) { kept = better }
  }

  world = take kept.world
  ruling = take kept.ruling
  proof history_adds_up(old world, moves, now, ruling, world)
  proof packs_keep_to_their_size(old world, moves, now, ruling, world)
  ruling
}

// If the hearing that's kept so far ended in this jam, returns a new one that eases it. That goes
// on putting off what the kept one did.
fn hear_again(start: World, moves: [Move], now: Tick, kept: Hearing, jam: Jam) -> Hearing? {
  proved require kept.is_fit_to_keep(start, moves, now)
  proved require every _, earlier in kept.put_off { Int(earlier) < Int(jam) }
  claim if result is some(better) { better.is_fit_to_keep(start, moves, now) }
  claim if result is some(better) {
    every _, its_jam in better.put_off { Int(its_jam) <= Int(jam) }
  }

  refusals = kept.ruling.refusals
  in_the_way = jam.moves_in_the_way(moves, kept.first_refusals, refusals, kept.world.structure)
  if in_the_way.is_empty() { return none }

  var put_off = copy kept.put_off
  for at in in_the_way {
    invariant every other, its_jam in put_off {
      kept.put_off.get(other) == its_jam or (its_jam == jam and in_the_way.has(other))
    }

    put_off[at] = jam
  }

  again = hear(start, moves, now, put_off)
  if jam.is_eased(moves, in_the_way, refusals, again.ruling.refusals) { again } else { none }
}

spec fn Hearing.is_fit_to_keep(self, start: World, moves: [Move], now: Tick) -> Bool {
  @is_finished(start, moves, now) and makes_all_that_waited(@ruling.attempts, @ruling.refusals)
}

// Whether this is a refused move that could be made now without undoing a later one. A removal that
// found its block gone isn't counted, and nor is a drop. So a refused drop's blocks may fill a pack
// and cost it a gather, which is one of README.md's limits.
pub spec fn is_wrongly_refused(world: World, moves: [Move], refusals: [Refusal?], at: Int) -> Bool {
  if not (0 <= at < moves.size == refusals.size) { return false }
  refusal = refusals[at] else return false
  new_setbacks = count_setbacks(moves[at].player, moves, refusals)
  world.objection_to(moves[at], new_setbacks) is none and match moves[at].action {
    :place(cell, _) => not any later in at + 1..moves.size {
      refusals[later] is none
        and moves[later].player == moves[at].player
        and moves[later].action is :place(its_cell, _) | :remove(its_cell, _, _)
        and its_cell == cell
    }
    :remove(cell, _, _) => refusal is :would_collapse and not any later in at + 1..moves.size {
      refusals[later] is none
        and moves[later].action is :place(its_cell, _)
        and (its_cell == cell
          or is_loose(without(world.structure.blocks, cell), world.structure.wind, its_cell))
    }
    :gather(_, _) => true
    :drop(_, _) => false
  }
}

pub spec fn only_confirmed_blocks(
  before: World,
  after: World,
  moves: [Move],
  refusals: [Refusal?],
) -> Bool {
  every cell, block in after.structure.blocks {
    before.structure.blocks.get(cell) == block or any at in 0..min(moves.size, refusals.size) {
      refusals[at] is none and moves[at].action == :place(cell, block.material)
    }
  }
}
