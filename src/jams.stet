// Finds the moves that got in the way of their own player's, because a lost race had those made out
// of order. The referee then hears the tick again, with these put off.
import ./history { is_refused }
import ./materials { Material }
import ./moves { Move, Player, Refusal }
import ./space { Cell }
import ./structure { Block, Structure }

// These are looked for in this order.
pub type Jam =
  | cell_taken   // A block that its player knocked down has its replacement's cell.
  | block_spent  // A later move has spent the block that a waiting placement needs.

// The positions of the moves that a hearing puts off, each with the jam that it was part of.
pub type PutOff = Map<Size, Jam>

// The moves to put off, which are none if a hearing with these refusals didn't end in this jam.
pub fn Jam.moves_in_the_way(
  self,
  moves: [Move],
  first_refusals: [Refusal?],
  refusals: [Refusal?],
  standing: Structure,
) -> Set<Size> {
  require first_refusals.size == moves.size, refusals.size == moves.size
  claim every at in result { at < moves.size }
  claim if self is :block_spent {
    every at in result { refusals[at] is none }
  }

  match self {
    :cell_taken => {
      found = replacements(moves, first_refusals)
      if not found.any(it => it.is_blocked(refusals)) { return Set() }
      Set.of(found.map(it => it.knocked_down))
    }
    :block_spent => spenders(moves, refusals, standing)
  }
}

// Whether the hearing that put those moves off is the one to keep, going by the refusals `before`
// and `after`. It has to make a replacement, or else to make more moves and lose none.
pub fn Jam.is_eased(
  self,
  moves: [Move],
  in_the_way: Set<Size>,
  before: [Refusal?],
  after: [Refusal?],
) -> Bool {
  require before.size == moves.size, after.size == moves.size
  proved require every at in in_the_way { at < moves.size }
  claim if result and self is :block_spent {
    every at in 0..moves.size { is_refused(before, at) or not is_refused(after, at) }
  }

  match self {
    :cell_taken => in_the_way.any(at => {
      replacement_of(moves, at) is some(next) and is_rescued(next, before, after)
    })
    :block_spent => (any at in 0..moves.size { is_rescued(at, before, after) })
      and every at in 0..moves.size { before[at] is not none or after[at] is none }
  }
}

fn is_rescued(at: Size, before: [Refusal?], after: [Refusal?]) -> Bool {
  require at < before.size, after.size == before.size

  before[at] is not none and after[at] is none
}

// A placement whose block its player went on to knock down, and their next one in that cell.
data Replacement { knocked_down: Size, next: Size }

// The replacements of blocks that were refused at their first try, and so weren't there to fall.
fn replacements(moves: [Move], first_refusals: [Refusal?]) -> List<Replacement> {
  require first_refusals.size == moves.size
  claim every found in result { found.knocked_down < found.next < moves.size }

  var found = List<Replacement>()
  for at in 0..moves.size {
    if first_refusals[at] is not none and replacement_of(moves, at) is some(next) {
      found.push(Replacement { knocked_down: at, next })
    }
  }

  found
}

// A block counts as knocked down if its player next builds in its cell without having removed it,
// after a removal that allowed falls.
fn replacement_of(moves: [Move], at: Size) -> Size? {
  require at < moves.size
  claim if result is some(next) { at < next < moves.size }

  :place(cell, _) = moves[at].action else return none
  var may_have_fallen = false
  for later in at + 1..moves.size {
    if moves[later].player != moves[at].player { continue }
    match moves[later].action {
      :remove(removed, _, _) if removed == cell => return none
      :remove(_, _, max_falls) if max_falls > 0 => may_have_fallen = true
      :place(placed, _) if placed == cell and may_have_fallen => return later
      else => {}
    }
  }

  none
}

// Whether the knocked-down block took its replacement's cell.
fn Replacement.is_blocked(self, refusals: [Refusal?]) -> Bool {
  require @knocked_down < @next < refusals.size

  refusals[@knocked_down] is none and refusals[@next] is some(:occupied)
}

// The moves that were to spend the block of a removal that would collapse, and took another
// instead. They count only if a placement went short, since that may be just what the removal
// needs.
fn spenders(moves: [Move], refusals: [Refusal?], standing: Structure) -> Set<Size> {
  require refusals.size == moves.size
  claim every at in result { at < moves.size and refusals[at] is none }

  var lacking = Set<(Player, Material)>()
  for at, move in moves {
    if refusals[at] is some(:not_carried) and move.action is :place(_, material) {
      lacking.add((move.player, material))
    }
  }

  var owed = Set<(Player, Material)>(), hopes = Map<Player, Structure>(), found = Set<Size>()
  for at, move in moves {
    stock = (move.player, move.action.material())
    if not lacking.has(stock) { continue }
    if refusals[at] is some(:would_collapse) { owed.add(stock) }
    if refusals[at] is not none or not owed.has(stock) { continue }

    if move.action is :drop(_, _) { found.add(at) }
    :place(cell, _) = move.action else continue

    // A way around can't wait. Of two that would each do, the later one stays.
    edit hoped =
      hopes.get_or_insert_by(move.player, () => hoped_for(move.player, moves, refusals, standing))
    var rest = copy hoped
    _ = rest.remove(cell)
    if not moves[..at].any(it => it.player == move.player and loses_its_chain(it, hoped, rest)) {
      found.add(at)
      hoped = rest
    }
  }

  found
}

// What would stand if a player's refused placements and then their removals had one more try, with
// no limit to their pack or to what may fall.
fn hoped_for(
  player: Player,
  moves: [Move],
  refusals: [Refusal?],
  standing: Structure,
) -> Structure {
  require refusals.size == moves.size

  var hoped = copy standing, removed = List<Cell>()
  for at, move in moves {
    if move.player != player { continue }
    match (move.action, refusals[at]) {
      (:place(cell, material), some(:not_carried | :unsupported)) => {
        if not hoped.blocks.has(cell) and hoped.supports(cell, material) {
          hoped.add(cell, Block { material, builder: player, placed_at: 0 })
        }
      }
      (:remove(cell, _, _), some(:would_collapse)) => removed.push(cell)
      else => {}
    }
  }

  for cell in removed { _ = hoped.remove(cell) }
  hoped
}

fn loses_its_chain(move: Move, before: Structure, after: Structure) -> Bool {
  move.action is :place(cell, material)
    and before.supports(cell, material)
    and not after.supports(cell, material)
}
