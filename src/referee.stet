// Decides which of a tick's moves are made.
part proofs/referee

import ./history {
  Attempt, all_falls, bears_out, confirmed_blocks_stand, count_refused_placements,
  count_unmade_placements, counts_refusals_so_far, is_placement, is_refused, is_unmade,
  keeps_to_its_size, makes_all_that_waited, harms_no_unseen_block, is_accounted_for, is_fair,
  is_overlooked, leads_to, loses_no_block, overfills_no_pack, overlooks_no_removal, removes,
  times_made, total_gain, world_after,
}
import ./jams
import ./materials { Material }
import ./moves { Move, Player, Refusal, Tick, max_players }
import ./space { Cell }
import ./structure { Fall, is_loose, without }
import ./world { World, gain, keeps_the_unseen }

// The moves that a hearing doesn't try again until nothing else can be made. Spenders are held back
// from their first try too.
pub data PutOff { knocked_down: Set<Size> = Set(), spenders: Set<Size> = Set() }

pub data Ruling {
  put_off: PutOff,
  refusals: List<Refusal?> = [],  // For each move, why it was refused, or none if it was made.
  first_refusals: List<Refusal?> = [],  // The same, after each move's first try.
  refused_placements: [Size; max_players] = [0; max_players],  // How many each player has.
  falls: List<Fall> = [],
  spared: List<List<Fall>> = [],  // For each move, what didn't fall since its first try failed.
  attempts: ProofOnly<List<Attempt>> = proof_only([]),
}

// Whether the ruling is a true account of how the world went from `start` to `end`.
pub spec fn Ruling.explains(self, start: World, moves: [Move], now: Tick, end: World) -> Bool {
  leads_to(start, moves, now, @attempts, end)
    and bears_out(@attempts, @refusals)
    and @falls == all_falls(@attempts)
    and counts_refusals_so_far(moves, @attempts)
    and (every player: Player {
      @refused_placements[player] == count_refused_placements(player, moves, @refusals)
    })
    and every attempt in @attempts { not attempt.is_held or @put_off.spenders.has(attempt.at) }
}

// Whether this makes a move that the other ruling refuses.
fn Ruling.saves(self, at: Size, other: Ruling) -> Bool {
  require at < @refusals.size, other.refusals.size == @refusals.size

  @refusals[at] is none and other.refusals[at] is not none
}

// Whether this makes all that the other ruling does, and more.
fn Ruling.improves_on(self, other: Ruling) -> Bool {
  require other.refusals.size == @refusals.size
  claim if result {
    every at in 0..@refusals.size {
      is_refused(other.refusals, at) or not is_refused(@refusals, at)
    }
  }

  (any at in 0..@refusals.size { @saves(at, other) })
    and not any at in 0..@refusals.size { other.saves(at, self) }
}

// Hears the moves. If that ends in a jam, it hears them again from the start, with the moves that
// were in the way put off, and keeps the new ruling if it helps.
pub fn judge(edit world: World, moves: [Move], now: Tick) -> Ruling {
  claim result.refusals.size == moves.size and result.spared.size == moves.size
  claim terminates
  claim world.structure.wind == old world.structure.wind

  // Each move that isn't refused was made, once, and nothing else happened.
  claim result.explains(old world, moves, now, world)

  // So a refused move was refused by the rules, and never because it was held back.
  claim makes_all_that_waited(result.attempts, result.refusals)

  // Neither a placement nor a move that could make way for one is refused for a reason that's past.
  claim every at in 0..moves.size { not is_wrongly_refused(world, moves, result.refusals, at) }

  // Only a placement that's confirmed leaves a block behind.
  claim only_confirmed_blocks(old world, world, moves, result.refusals)

  // No block vanishes unannounced, whether it stood before or was confirmed in this tick.
  claim loses_no_block(old world, world, moves, result.refusals, result.falls)
  claim confirmed_blocks_stand(world, moves, result.refusals)

  // A friend's block is safe from those who haven't seen it, even if their move is tried again.
  claim harms_no_unseen_block(old world, moves, result.attempts)

  // Nobody is charged for a refused move, or charged twice for one that was tried again.
  claim every player: Player, material: Material {
    world.carried(player, material)
      == (old world).carried(player, material)
        + total_gain(moves, result.refusals, player, material)
  }

  // Gathers can't overfill a pack between them, even when some are tried again.
  claim world.pack_size == old world.pack_size and world.setbacks == old world.setbacks
  claim overfills_no_pack(old world, world, moves, result.refusals)

  // A player who removes a block that they placed in this tick is never told that it's gone just
  // because it was placed late.
  claim overlooks_no_removal(moves, result.refusals, result.attempts)

  start = copy world
  var ruling = hear(edit world, moves, now, PutOff {})

  replacements = jams.replacements(moves, ruling.first_refusals)
  if replacements.any(it => it.is_blocked(ruling.refusals)) {
    knocked_down = Set.of(replacements.map(it => it.knocked_down))
    var trial = copy start
    again = hear(edit trial, moves, now, PutOff { knocked_down })
    if replacements.any(it => again.saves(it.next, ruling)) { (world, ruling) = (trial, again) }
  }

  spenders = jams.spenders(moves, ruling.refusals, world.structure)
  if not spenders.is_empty() {
    var trial = copy start
    again = hear(edit trial, moves, now, PutOff { ..ruling.put_off, spenders })
    if again.improves_on(ruling) { (world, ruling) = (trial, again) }
  }

  proof history_adds_up(old world, moves, now, ruling, world)
  proof packs_keep_to_their_size(old world, moves, now, ruling, world)
  ruling
}

// Tries the moves in order, so that the first to arrive wins a race. A placement that fails gets
// more tries after that, since one that came later may hold it up in place of a move that was lost.
// So do the removals and gathers that could make way for it.
fn hear(edit world: World, moves: [Move], now: Tick, put_off: PutOff) -> Ruling {
  claim result.refusals.size == moves.size and result.spared.size == moves.size
  claim result.first_refusals.size == moves.size and identical(result.put_off, put_off)
  claim result.explains(old world, moves, now, world)
  claim every at in 0..moves.size { not is_wrongly_refused(world, moves, result.refusals, at) }
  claim overlooks_no_removal(moves, result.refusals, result.attempts)

  start: ProofOnly<World> = proof_only(world)
  var ruling = Ruling { put_off }
  for at in 0..moves.size {
    // The ruling is a true account at every point, and not just at the end.
    invariant ruling.refusals.size == at and ruling.attempts.size == at and ruling.spared.size == at
    invariant ruling.explains(old world, moves, now, world)

    attempt(edit world, edit ruling, moves, at, now, start, is_held: put_off.spenders.has(at))
    ruling.spared.push(if ruling.refusals[at] is none { [] } else { spared_by(moves[at], world) })
  }

  ruling.first_refusals = ruling.refusals
  var waiting = put_off.knocked_down.union(put_off.spenders)
  loop {
    decreases count_refused(ruling.refusals) + Int(not waiting.is_empty())

    // Each pass keeps these. Without them, the proof takes a long search.
    invariant ruling.refusals.size == moves.size and ruling.explains(old world, moves, now, world)
    invariant overlooks_no_removal(moves, ruling.refusals, ruling.attempts)

    // A collapse is slow to work out, so those wait until nothing else can be made.
    if retry(edit world, edit ruling, moves, now, start, waiting, checks_collapses: false) {
      continue
    }

    if retry(edit world, edit ruling, moves, now, start, waiting, checks_collapses: true) {
      continue
    }

    if waiting.is_empty() { break }
    waiting.clear()
  }

  ruling
}

// The other blocks that a refused move would have brought down. A player who allowed no falls can't
// have been counting on any.
pub fn spared_by(refused: Move, world: World) -> List<Fall> {
  :remove(cell, _, max_falls) = refused.action else return []
  if max_falls == 0 { [] } else { world.structure.falls_without(cell) }
}

// Whether this is a refused move that could be made now without undoing a later one. A drop isn't
// counted, since no placement needs one, and nor is a removal that found its block gone.
pub spec fn is_wrongly_refused(world: World, moves: [Move], refusals: [Refusal?], at: Int) -> Bool {
  if not (0 <= at < moves.size == refusals.size) { return false }
  refusal = refusals[at] else return false
  refused = count_refused_placements(moves[at].player, moves, refusals)
  world.objection_to(moves[at], refused) is none and match moves[at].action {
    :place(cell, _) => not any later in at + 1..moves.size {
      refusals[later] is none
        and moves[later].player == moves[at].player
        and moves[later].action is :place(its_cell, _) | :remove(its_cell, _, _)
        and its_cell == cell
    }
    :remove(cell, _, _) => refusal is :would_collapse and not any later in at + 1..moves.size {
      refusals[later] is none
        and moves[later].action is :place(its_cell, _)
        and (its_cell == cell
          or is_loose(without(world.structure.blocks, cell), world.structure.wind, its_cell))
    }
    :gather(_, _) => true
    :drop(_, _) => false
  }
}

pub spec fn only_confirmed_blocks(
  before: World,
  after: World,
  moves: [Move],
  refusals: [Refusal?],
) -> Bool {
  every cell, block in after.structure.blocks {
    before.structure.blocks.get(cell) == block or any at in 0..min(moves.size, refusals.size) {
      refusals[at] is none and moves[at].action == :place(cell, block.material)
    }
  }
}

// Tries refused moves once more, and returns whether any was made. Moves that are `waiting`
// are left out, and so are removals that were refused for their collapse, unless
// `checks_collapses`.
fn retry(
  edit world: World,
  edit ruling: Ruling,
  moves: [Move],
  now: Tick,
  start: ProofOnly<World>,
  waiting: Set<Size>,
  checks_collapses: Bool,
) -> Bool {
  require ruling.refusals.size == moves.size
  proved require ruling.explains(start, moves, now, world)
    and overlooks_no_removal(moves, ruling.refusals, ruling.attempts)
  claim ruling.refusals.size == moves.size and ruling.explains(start, moves, now, world)
  claim overlooks_no_removal(moves, ruling.refusals, ruling.attempts)
  claim count_refused(ruling.refusals) + Int(result) <= count_refused(old ruling.refusals)
  claim if checks_collapses and waiting.is_empty() and not result {
    every at in 0..moves.size { not is_wrongly_refused(world, moves, ruling.refusals, at) }
  }

  var saved = Set<(Player, Cell)>(), is_any_made = false
  for at, move in moves {
    // The ruling stays a true account.
    invariant ruling.refusals.size == moves.size and ruling.explains(start, moves, now, world)

    // A pass that makes a move leaves fewer refused, which is why the passes come to an end.
    invariant count_refused(ruling.refusals) + Int(is_any_made)
      <= count_refused(old ruling.refusals)
    invariant every turn in 0..ruling.attempts.size, other in 0..moves.size {
      if is_overlooked(moves, ruling.refusals, ruling.attempts, turn, other) {
        other >= at
          and moves[other].action is :remove(cell, _, _)
          and saved.has((moves[other].player, cell))
      }
    }

    // While nothing is made the world stays the same, so the earlier refusals still hold.
    invariant if checks_collapses and waiting.is_empty() and not is_any_made {
      every earlier in 0..at {
        not is_wrongly_refused(world, moves, ruling.refusals, earlier)
      }
    }

    is_tried = match move.action {
      :place(_, _) | :drop(_, _) if waiting.has(at) => false
      :drop(_, _) => ruling.put_off.spenders.has(at) and ruling.refusals[at] is not none
      else => is_worth_retrying(world, moves, ruling.refusals, at, saved, checks_collapses)
    }

    if not is_tried { continue }

    attempt(edit world, edit ruling, moves, at, now, start)
    if ruling.refusals[at] is not none { continue }
    is_any_made = true
    if move.action is :place(cell, _) { saved.add((move.player, cell)) }
  }

  is_any_made
}

// `saved` has the placements that this pass has made so far.
fn is_worth_retrying(
  world: World,
  moves: [Move],
  refusals: [Refusal?],
  at: Size,
  saved: Set<(Player, Cell)>,
  checks_collapses: Bool,
) -> Bool {
  require at < moves.size, refusals.size == moves.size
  claim if result { refusals[at] is not none }
  claim if checks_collapses and is_wrongly_refused(world, moves, refusals, at) { result }
  claim if refusals[at] is some(:gone) and moves[at].action is :remove(cell, _, _) {
    result == saved.has((moves[at].player, cell))
  }

  refusal = refusals[at] else return false
  match moves[at].action {
    :place(_, _) => not is_superseded(moves, refusals, at)

    // A player may have gone on to remove a block that has only now been saved. If it stayed, it
    // would tie up the cell and the material that their later placements count on.
    :remove(cell, _, _) if refusal is :gone => saved.has((moves[at].player, cell))
    :remove(cell, _, max_falls) => {
      if not checks_collapses { return false }
      falls = world.structure.falls_without(cell)
      falls.size <= max_falls and not undoes_later_placement(moves, refusals, at, cell, falls)
    }
    :gather(_, _) => true
    :drop(_, _) => false
  }
}

// Whether a move after this removal has put a block in its cell, or in one that would fall.
fn undoes_later_placement(
  moves: [Move],
  refusals: [Refusal?],
  at: Size,
  cell: Cell,
  falls: [Fall],
) -> Bool {
  require at < moves.size, refusals.size == moves.size

  for later in at + 1..moves.size {
    if refusals[later] is none and moves[later].action is :place(placed, _) {
      if placed == cell or falls.any(fall => fall.cell == placed) { return true }
    }
  }

  false
}

// Whether a later move by the same player has been made in this move's cell. This one would then
// undo what they asked for last.
fn is_superseded(moves: [Move], refusals: [Refusal?], at: Size) -> Bool {
  require at < moves.size, refusals.size == moves.size

  for later in at + 1..moves.size {
    if refusals[later] is not none or moves[later].player != moves[at].player { continue }
    if moves[later].action.cell() == moves[at].action.cell() { return true }
  }

  false
}

// Tries a move that's either the next in line or was refused before, and records the outcome. One
// that `is_held` back isn't given its blocks.
fn attempt(
  edit world: World,
  edit ruling: Ruling,
  moves: [Move],
  at: Size,
  now: Tick,
  start: ProofOnly<World>,
  is_held: Bool = false,
) {
  require at < moves.size, at <= ruling.refusals.size
  proved require if at < ruling.refusals.size {
    ruling.refusals[at] is not none
  } else {
    ruling.attempts.size == at
  }

  proved require ruling.explains(start, moves, now, world)
  proved require not is_held or ruling.put_off.spenders.has(at)
  claim ruling.explains(start, moves, now, world)

  proof refused_means_unmade(moves[at].player, moves, ruling.attempts, ruling.refusals)
  refused_placements = ruling.refused_placements[moves[at].player]
  (refusal, falls): (Refusal?, List<Fall>) = if is_held {
    (:not_carried, [])
  } else {
    outcome_of(edit world, moves[at], now, refused_placements)
  }

  spec tried = Attempt { at, is_held, refused_placements, refusal, falls, after: world }
  ruling.attempts = proof_only(ruling.attempts + [tried])
  ruling.falls.append(falls)
  was_refused = at < ruling.refusals.size
  if was_refused { ruling.refusals[at] = refusal } else { ruling.refusals.push(refusal) }
  proof one_refusal_changes(moves, old ruling.refusals, ruling.refusals, at)
  if moves[at].action is :place(_, _) {
    ruling.refused_placements[moves[at].player] += Int(refusal is not none) - Int(was_refused)
  }
}

fn outcome_of(
  edit world: World,
  move: Move,
  now: Tick,
  refused_placements: Size = 0,
) -> (Refusal?, List<Fall>) {
  falls = world.apply(move, now, refused_placements) catch refusal { return (refusal, []) }
  (none, falls)
}
