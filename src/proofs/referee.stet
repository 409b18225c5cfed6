// What follows from a tick's history, by induction on the attempts.
part of referee

proof fn blocks_come_from_placements(
  start: World,
  moves: [Move],
  now: Tick,
  attempts: [Attempt],
  end: World,
  count: Int,
) {
  require leads_to(start, moves, now, attempts, end), 0 <= count <= attempts.size
  claim every cell, block in world_after(start, attempts, count).structure.blocks {
    start.structure.blocks.get(cell) == block or any attempt in attempts {
      attempt.refusal is none and moves[attempt.at].action == :place(cell, block.material)
    }
  }

  decreases count

  if count > 0 {
    blocks_come_from_placements(start, moves, now, attempts, end, count - 1)
    last = attempts[count - 1]
    new_block_is_placed(moves[last.at], now, world_after(start, attempts, count - 1), last)
  }
}

proof fn new_block_is_placed(move: Move, now: Tick, before: World, attempt: Attempt) {
  require is_fair(move, now, before, attempt)
  claim every cell, block in attempt.after.structure.blocks {
    before.structure.blocks.get(cell) == block
      or (attempt.refusal is none and move.action == :place(cell, block.material))
  }
}
