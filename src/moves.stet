// What a player can ask for, and why it may be refused.
import ./materials { Material }
import ./space { Cell }

pub const max_players = 16

// A seat at the game, which goes to someone else once its player has left.
pub type Player = Int where 0 <= it < max_players

pub type Tick = u64

pub const ticks_per_second = 20

pub type Action =
  | place(cell: Cell, material: Material)
  // `max_falls` is how many other blocks the player is willing to bring down.
  | remove(cell: Cell, material: Material, max_falls: u16)
  | gather(material: Material, count: u16)
  | drop(material: Material, count: u16)

pub fn Action.material(self) -> Material {
  match self {
    :place(_, material) | :remove(_, material, _) | :gather(material, _) | :drop(material, _) =>
      material
  }
}

pub fn Action.cell(self) -> Cell? {
  match self {
    :place(cell, _) | :remove(cell, _, _) => cell
    :gather(_, _) | :drop(_, _) => none
  }
}

pub data Move {
  player: Player,
  number: u32,  // Each player numbers their own moves, counting up from 1.
  seen: Tick,   // The last tick that the player had been told of when they made the move.
  action: Action,
}

// A refusal's position in this list is part of the protocol, so add new ones at the end.
pub type Refusal =
  | occupied
  | not_carried
  | unsupported
  | gone
  | would_collapse
  | pile_too_small
  | pack_full
