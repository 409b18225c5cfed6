// Ann and Bob, for tests that play without a connection: their moves, and what they predict.
import random
import ./client { refusal_code }
import ./materials { Material }
import ./moves { Action, Move, Player, Refusal, Tick }
import ./plain { past_tip }
import ./space { Cell }
import ./structure { Structure }

pub const ann = 0
pub const bob = 1

pub fn move(player: Player, action: Action, seen: Tick = 0) -> Move {
  Move { player, number: 1, seen, action }
}

// A player's first moves, numbered from 1.
pub fn moves_by(player: Player, actions: [Action]) -> List<Move> {
  List.filled_by(actions.size, at => Move { ..move(player, actions[at]), number: u32(at + 1) })
}

// A cell in a small wall past the tip, where there's often more than one way to the tree.
pub fn draw_cell(edit rng: random.Rng, width: Int = 3) -> Cell {
  past_tip(1 + rng.below(width), rng.below(3))
}

// These two put a result in the plain model's terms.
pub fn materials_of(structure: Structure) -> Map<Cell, Material> {
  Map.of_pairs(structure.blocks.map((cell, block) => (cell, block.material)))
}

pub fn codes(refusals: [Refusal?]) -> List<u8> {
  refusals.map(refusal => refusal.map(refusal_code) else 0)
}
