// Finds the moves that got in the way of their own player's, because a lost race had those made out
// of order. The referee then hears the tick again, with these put off.
import ./moves { Move, Refusal }

// A placement whose block its player went on to knock down, and their next one in that cell.
pub data Replacement { knocked_down: Size, next: Size }

// The replacements of blocks that were refused at their first try, and so weren't there to fall.
pub fn replacements(moves: [Move], first_refusals: [Refusal?]) -> List<Replacement> {
  require first_refusals.size == moves.size
  claim every found in result { found.knocked_down < found.next < moves.size }

  var found = List<Replacement>()
  for at in 0..moves.size {
    if first_refusals[at] is not none and replacement_of(moves, at) is some(next) {
      found.push(Replacement { knocked_down: at, next })
    }
  }

  found
}

// A block counts as knocked down if its player next builds in its cell without having removed it,
// after a removal that allowed falls.
fn replacement_of(moves: [Move], at: Size) -> Size? {
  require at < moves.size
  claim if result is some(next) { at < next < moves.size }

  :place(cell, _) = moves[at].action else return none
  var may_have_fallen = false
  for later in at + 1..moves.size {
    if moves[later].player != moves[at].player { continue }
    match moves[later].action {
      :remove(removed, _, _) if removed == cell => return none
      :remove(_, _, max_falls) if max_falls > 0 => may_have_fallen = true
      :place(placed, _) if placed == cell and may_have_fallen => return later
      else => {}
    }
  }

  none
}

// Whether the knocked-down block took its replacement's cell.
pub fn Replacement.is_blocked(self, refusals: [Refusal?]) -> Bool {
  require @knocked_down < @next < refusals.size

  refusals[@knocked_down] is none and refusals[@next] is some(:occupied)
}
