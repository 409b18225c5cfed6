// Decides which of a tick's moves are made.
import ./materials { Material }
import ./moves { Move, Player, Refusal, Tick, max_players }
import ./space { Cell }
import ./structure { Fall }
import ./world { World }

pub data Ruling {
  refusals: List<Refusal?> = [],  // For each move, why it was refused, or none if it was made.
  falls: List<Fall> = [],
}

// Tries the moves in order, so that the first to arrive wins a race. A placement that fails gets
// more tries after that, since one that came later may hold it up in place of a move that was lost.
pub fn judge(edit world: World, moves: [Move], now: Tick) -> Ruling {
  claim result.refusals.size == moves.size

  // A placement is only refused if it couldn't stand even with all of the tick's other moves made.
  claim every at, move in moves {
    if result.refusals[at] is not none and move.action is :place(cell, material) {
      not world.has_room_for(move.player, cell, material)
    }
  }

  // Only a placement that's confirmed leaves a block behind.
  claim only_confirmed_blocks(old world, world, moves, result.refusals)

  var ruling = Ruling {}
  for at, move in moves {
    invariant ruling.refusals.size == at
    invariant only_confirmed_blocks(old world, world, moves, ruling.refusals)

    ruling.refusals.push(attempt(edit world, edit ruling.falls, move, now))
  }

  loop {
    invariant ruling.refusals.size == moves.size
    invariant only_confirmed_blocks(old world, world, moves, ruling.refusals)

    if not retry_placements(edit world, edit ruling, moves, now) { return ruling }
  }
}

pub spec fn only_confirmed_blocks(
  before: World,
  after: World,
  moves: [Move],
  refusals: [Refusal?],
) -> Bool {
  every cell, block in after.structure.blocks {
    before.structure.blocks.get(cell) == block or any at in 0..min(moves.size, refusals.size) {
      refusals[at] is none and moves[at].action == :place(cell, block.material)
    }
  }
}

// Tries each refused placement once more, and returns whether any was made.
fn retry_placements(edit world: World, edit ruling: Ruling, moves: [Move], now: Tick) -> Bool {
  require ruling.refusals.size == moves.size

  var saved = Set<(Player, Cell)>()
  for at, move in moves {
    refusal = ruling.refusals[at] else continue
    if not is_worth_retrying(move, refusal, saved) { continue }
    ruling.refusals[at] = attempt(edit world, edit ruling.falls, move, now)
    if ruling.refusals[at] is none and move.action is :place(cell, _) {
      saved.add((move.player, cell))
    }
  }

  not saved.is_empty()
}

// A player may have gone on to remove a block that has only now been saved. If it stayed, it would
// tie up the cell and the material that their later placements count on. No other removal is tried
// again, since it could take a block that its player placed after it, or cost a second collapse.
fn is_worth_retrying(move: Move, refusal: Refusal, saved: Set<(Player, Cell)>) -> Bool {
  match move.action {
    :place(_, _) => true
    :remove(cell, _, _) => refusal is :gone and saved.has((move.player, cell))
    :gather(_, _) | :drop(_, _) => false
  }
}

fn attempt(edit world: World, edit falls: List<Fall>, move: Move, now: Tick) -> Refusal? {
  falls.append(world.apply(move, now) catch refusal { return refusal })
  none
}
