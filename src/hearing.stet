// One way through a tick's moves, on a copy of the world. The referee keeps just one hearing.
part of referee

data Hearing {
  put_off: PutOff,
  world: World,                         // as the tries so far have left it
  ruling: Ruling = Ruling {},           // what has come of those
  first_refusals: List<Refusal?> = [],  // each move's refusal at its first try
  start: ProofOnly<World>,
}

// A move that spent a block would spend it again at its first try, so it's held back from that too.
fn Hearing.holds_back(self, at: Int) -> Bool { @put_off.get(at) == :block_spent }

// Whether the ruling is a true account so far, and only such moves were held back.
spec fn Hearing.is_faithful(self, moves: [Move], now: Tick) -> Bool {
  @ruling.explains(@start, moves, now, @world)
    and every attempt in @ruling.attempts { not attempt.is_held or @holds_back(attempt.at) }
}

// The same, once each move has had its first try and no removal is left waiting for another.
spec fn Hearing.is_between_rounds(self, moves: [Move], now: Tick) -> Bool {
  @ruling.refusals.size == moves.size
    and @is_faithful(moves, now)
    and overlooks_no_removal(moves, @ruling.refusals, @ruling.attempts)
}

spec fn Hearing.refuses_nothing_wrongly(self, moves: [Move]) -> Bool {
  every at in 0..moves.size { not is_wrongly_refused(@world, moves, @ruling.refusals, at) }
}

spec fn Hearing.is_finished(self, start: World, moves: [Move], now: Tick) -> Bool {
  identical(@start, start)
    and @ruling.spared.size == moves.size
    and @first_refusals.size == moves.size
    and @is_between_rounds(moves, now)
    and @refuses_nothing_wrongly(moves)
}

// Tries the moves in order, so that the first to arrive wins a race. A placement that fails gets
// more tries after that, since one that came later may hold it up in place of a move that was lost.
// So do the removals and gathers that could make way for it.
fn hear(start: World, moves: [Move], now: Tick, take put_off: PutOff) -> Hearing {
  claim result.is_finished(start, moves, now) and identical(result.put_off, old put_off)

  var hearing = Hearing { put_off, world: start, start: proof_only(start) }
  for at in 0..moves.size {
    // The ruling is a true account at every point, and not just at the end.
    invariant hearing.ruling.refusals.size == at and hearing.ruling.attempts.size == at
    invariant hearing.ruling.spared.size == at and hearing.is_faithful(moves, now)

    hearing.attempt(moves, at, now)
    is_made = hearing.ruling.refusals[at] is none
    hearing.ruling.spared.push(if is_made { [] } else { spared_by(moves[at], hearing.world) })
  }

  hearing.first_refusals = hearing.ruling.refusals
  if not hearing.put_off.is_empty() { hearing.retry_to_the_end(moves, now, has_put_off: false) }
  hearing.retry_to_the_end(moves, now, has_put_off: true)
  hearing
}

// The other blocks that a refused move would have brought down. A player who allowed no falls can't
// have been counting on any.
pub fn spared_by(refused: Move, world: World) -> List<Fall> {
  :remove(cell, _, max_falls) = refused.action else return []
  if max_falls == 0 { [] } else { world.structure.falls_without(cell) }
}

// One pass over the refused moves.
data Round {
  has_put_off: Bool,                     // whether it tries the moves that are put off
  has_collapses: Bool,                   // and the removals that were refused for their collapse
  rescued: Set<(Player, Cell)> = Set(),  // the placements that it has made so far
}

// Whether this is a refused move that could be made now, and that the round mustn't leave refused.
spec fn Hearing.is_due(self, moves: [Move], at: Int, round: Round) -> Bool {
  is_wrongly_refused(@world, moves, @ruling.refusals, at)
    and round.has_put_off
    and (round.has_collapses or @ruling.refusals[at] != :would_collapse)
}

// Goes round the refused moves until no more can be made.
fn Hearing.retry_to_the_end(edit self, moves: [Move], now: Tick, has_put_off: Bool) {
  require @ruling.refusals.size == moves.size
  proved require @is_between_rounds(moves, now)
  claim @is_between_rounds(moves, now)
  claim if has_put_off { @refuses_nothing_wrongly(moves) }

  loop {
    decreases count_refused(@ruling.refusals)

    // Each round leaves the hearing ready for another.
    invariant @is_between_rounds(moves, now)

    // A collapse is slow to work out, so those wait until nothing else can be made.
    if @retry(moves, now, Round { has_put_off, has_collapses: false }) { continue }
    if not @ruling.refusals.has(:would_collapse) { return }
    if not @retry(moves, now, Round { has_put_off, has_collapses: true }) { return }
  }
}

// Returns whether any move was made.
fn Hearing.retry(edit self, moves: [Move], now: Tick, take round: Round) -> Bool {
  require @ruling.refusals.size == moves.size
  proved require @is_between_rounds(moves, now)
  claim @is_between_rounds(moves, now)
  claim count_refused(@ruling.refusals) + Int(result) <= count_refused(old @ruling.refusals)
  claim result or every at in 0..moves.size { not @is_due(moves, at, old round) }

  var is_any_made = false
  for at, move in moves {
    // The ruling stays a true account.
    invariant @ruling.refusals.size == moves.size and @is_faithful(moves, now)

    // A round that makes a move leaves fewer refused, which is why the rounds come to an end.
    invariant count_refused(@ruling.refusals) + Int(is_any_made)
      <= count_refused(old @ruling.refusals)
    invariant every turn in 0..@ruling.attempts.size, other in 0..moves.size {
      if is_overlooked(moves, @ruling.refusals, @ruling.attempts, turn, other) {
        other >= at
          and moves[other].action is :remove(cell, _, _)
          and round.rescued.has((moves[other].player, cell))
      }
    }

    // While nothing is made the world stays the same, so the earlier refusals still hold.
    invariant is_any_made or every earlier in 0..at { not @is_due(moves, earlier, round) }

    if not @is_worth_retrying(moves, at, round) { continue }
    @attempt(moves, at, now)
    if @ruling.refusals[at] is not none { continue }
    is_any_made = true
    if move.action is :place(cell, _) { round.rescued.add((move.player, cell)) }
  }

  is_any_made
}

fn Hearing.is_worth_retrying(self, moves: [Move], at: Size, round: Round) -> Bool {
  require at < moves.size, @ruling.refusals.size == moves.size
  claim if result { @ruling.refusals[at] is not none }
  claim if @is_due(moves, at, round) { result }
  claim if @ruling.refusals[at] is some(:gone) and moves[at].action is :remove(cell, _, _) {
    result == round.rescued.has((moves[at].player, cell))
  }

  refusals = @ruling.refusals
  refusal = refusals[at] else return false
  match moves[at].action {
    :place(_, _) | :drop(_, _) if not round.has_put_off and @put_off.has(at) => false
    :place(_, _) => not is_superseded(moves, refusals, at)

    // A player may have gone on to remove a block that has only now been placed. If it stayed, it
    // would tie up the cell and the material that their later placements count on.
    :remove(cell, _, _) if refusal is :gone => round.rescued.has((moves[at].player, cell))
    :remove(cell, _, max_falls) => {
      if not round.has_collapses { return false }
      falls = @world.structure.falls_without(cell)
      falls.size <= max_falls and not undoes_later_placement(moves, refusals, at, cell, falls)
    }
    :gather(_, _) => true

    // A drop that the rules refused stays refused, but one that was held back is owed its try.
    :drop(_, _) => @holds_back(at)
  }
}

// Whether a move after this removal has put a block in its cell, or in one that would fall.
fn undoes_later_placement(
  moves: [Move],
  refusals: [Refusal?],
  at: Size,
  cell: Cell,
  falls: [Fall],
) -> Bool {
  require at < moves.size, refusals.size == moves.size

  for later in at + 1..moves.size {
    if refusals[later] is none and moves[later].action is :place(placed, _) {
      if placed == cell or falls.any(fall => fall.cell == placed) { return true }
    }
  }

  false
}

// Whether a later move by the same player has been made in this move's cell. This one would then
// undo what they asked for last.
fn is_superseded(moves: [Move], refusals: [Refusal?], at: Size) -> Bool {
  require at < moves.size, refusals.size == moves.size

  (player, cell) = (moves[at].player, moves[at].action.cell())
  for later in at + 1..moves.size {
    if refusals[later] is not none or moves[later].player != player { continue }
    if moves[later].action.cell() == cell { return true }
  }

  false
}

// Tries a move that's either the next in line or was refused before, and records the outcome.
fn Hearing.attempt(edit self, moves: [Move], at: Size, now: Tick) {
  require at < moves.size, at <= @ruling.refusals.size
  proved require if at < @ruling.refusals.size {
    @ruling.refusals[at] is not none
  } else {
    @ruling.attempts.size == at
  }

  proved require @is_faithful(moves, now)
  claim @is_faithful(moves, now)

  proof refused_means_unmade(moves[at].player, moves, @ruling.attempts, @ruling.refusals)
  new_setbacks = @ruling.new_setbacks[moves[at].player]
  was_refused = at < @ruling.refusals.size
  is_held = not was_refused and @holds_back(at)
  (refusal, falls): (Refusal?, List<Fall>) = if is_held {
    // Its block is kept for an earlier placement, so it waits as if it weren't carried. No player
    // is told this, since a hearing is kept only if it goes on to make the move.
    (:not_carried, [])
  } else {
    outcome_of(edit @world, moves[at], now, new_setbacks)
  }

  spec tried = Attempt { at, is_held, new_setbacks, refusal, falls, after: @world }
  @ruling.attempts = proof_only(@ruling.attempts + [tried])
  @ruling.falls.append(falls)
  if was_refused { @ruling.refusals[at] = refusal } else { @ruling.refusals.push(refusal) }
  proof one_refusal_changes(moves, old @ruling.refusals, @ruling.refusals, at)
  if moves[at].action is :place(_, _) {
    @ruling.new_setbacks[moves[at].player] += Int(refusal is not none) - Int(was_refused)
  }
}

fn outcome_of(
  edit world: World,
  move: Move,
  now: Tick,
  new_setbacks: Size,
) -> (Refusal?, List<Fall>) {
  falls = world.apply(move, now, new_setbacks) catch refusal { return (refusal, []) }
  (none, falls)
}
