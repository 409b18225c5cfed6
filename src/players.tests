// Ann and Bob, for tests that play without a connection: their moves, and what they predict.
import random
import ./client { refusal_code }
import ./materials { Material }
import ./moves { Action, Move, Player, Refusal, Tick }
import ./plain { past_tip }
import ./space { Cell }
import ./structure { Structure }
import ./world { World }

pub const ann = 0
pub const bob = 1

pub fn move(player: Player, action: Action, seen: Tick = 0) -> Move {
  Move { player, number: 1, seen, action }
}

// A player's first moves, numbered from 1.
pub fn moves_by(player: Player, actions: [Action]) -> List<Move> {
  List.filled_by(actions.size, at => Move { ..move(player, actions[at]), number: u32(at + 1) })
}

// The moves that a player who has seen tick 1 sends for tick 2, and the world as they predict it.
pub data Prediction { player: Player, world: World, last_number: u32 = 0, moves: List<Move> = [] }

pub fn Prediction.next_move(self, action: Action) -> Move {
  Move { player: @player, number: @last_number + 1, seen: 1, action }
}

// Adds the move, and returns true, only if the player predicts that it will be made.
pub fn Prediction.add(edit self, action: Action) -> Bool {
  next = @next_move(action)
  _ = @world.apply(next, 2, new_setbacks: 0) catch _ { return false }
  @last_number = next.number
  @moves.push(next)
  true
}

// A cell in a small wall past the tip, where there's often more than one way to the tree.
pub fn draw_cell(edit rng: random.Rng, width: Int = 3) -> Cell {
  past_tip(1 + rng.below(width), rng.below(3))
}

// These two put a result in the plain model's terms.
pub fn materials_of(structure: Structure) -> Map<Cell, Material> {
  Map.of_pairs(structure.blocks.map((cell, block) => (cell, block.material)))
}

pub fn codes(refusals: [Refusal?]) -> List<u8> {
  refusals.map(refusal => refusal.map(refusal_code) else 0)
}
