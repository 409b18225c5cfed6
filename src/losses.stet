// Traces a refused move back to the earlier refusal that it was built on.
//
// A client goes on predicting until a refusal reaches it, so the moves that depend on one may
// arrive over several ticks. This only explains refusals, and has no say in which moves are made.
import ./materials { Material, Reach }
import ./moves { Move, Refusal, Tick }
import ./space { Cell }
import ./structure { Fall, Structure }
import ./tree

// Older ones are forgotten, which bounds the work for a client that never catches up.
const max_remembered = 256
const max_remembered_falls = Material.all.sum(material => Int(material.supply))

// `root` is the number of the move that began the unwinding, which may be this one. `spared` has
// the other blocks that it would have brought down.
data Loss { move: Move, refused_at: Tick, root: u32, spared: List<Fall> }

// One player's refused moves that they may not have heard about yet, oldest first.
pub type Losses {
  unheard: List<Loss> = [],
  pub readonly numbers: ProofOnly<List<u32>> = proof_only([]),  // of all the moves ever recorded
}
  claim every loss in @unheard { @numbers.has(loss.root) }

pub fn Losses.new() -> Losses {
  claim result.numbers.is_empty()

  Losses {}
}

// Remembers a refusal, and returns the number of the move that it unwinds from, if there is one.
pub fn Losses.record(
  edit self,
  move: Move,
  refusal: Refusal,
  spared: [Fall],
  standing: Structure,
  now: Tick,
) -> u32? {
  claim @numbers == old @numbers + [move.number]
  claim if result is some(cause) { (old @numbers).has(cause) }

  @unheard.retain(loss => loss.refused_at > move.seen)
  cause = @cause_of(move, refusal, standing)
  @numbers = proof_only(@numbers + [move.number])
  @unheard.push(Loss { move, refused_at: now, root: cause else move.number, spared })
  while @remembers_too_much() { _ = @unheard.remove(0) }
  cause
}

fn Losses.remembers_too_much(self) -> Bool {
  @unheard.size > max_remembered or @unheard.sum(loss => loss.spared.size) > max_remembered_falls
}

fn Losses.cause_of(self, move: Move, refusal: Refusal, standing: Structure) -> u32? {
  if @unheard.last_where(loss => would_have_prevented(loss, move, refusal)) is some(loss) {
    return loss.root
  }

  // A placement that lacks its material may lack a chain as well.
  :place(cell, material) = move.action else return none
  if refusal is :occupied or standing.supports(cell, material) { return none }
  missing_support(standing, @ghosts(), cell, material)
}

// Whether the lost move would have supplied what the later one was refused for lack of.
fn would_have_prevented(lost: Loss, later: Move, refusal: Refusal) -> Bool {
  match (refusal, lost.move.action, later.action) {
    (:occupied, :remove(emptied, _, _), :place(cell, _)) =>
      emptied == cell or lost.spared.any(fall => fall.cell == cell)
    (:gone, :place(filled, placed), :remove(cell, material, _)) =>
      filled == cell and placed == material
    (:not_carried, :gather(material, _) | :remove(_, material, _), _) =>
      material == later.action.material()
    (:pile_too_small, :drop(material, _), _) => material == later.action.material()
    (:pile_too_small, :remove(_, _, _), _) =>
      lost.spared.any(fall => fall.material == later.action.material())
    else => false
  }
}

// A block that the player still sees, though it was refused.
data Ghost { material: Material, root: u32 }

fn Losses.ghosts(self) -> Map<Cell, Ghost> {
  claim every _, ghost in result { @numbers.has(ghost.root) }

  var ghosts = Map<Cell, Ghost>()
  for loss in @unheard {
    match loss.move.action {
      :place(cell, material) => ghosts[cell] = Ghost { material, root: loss.root }
      :remove(cell, _, _) => ghosts.swap_remove(cell)
      :gather(_, _) | :drop(_, _) => {}
    }
  }

  ghosts
}

// A block on the way back to the tree. It can be no further along a chain than `limit`, and `root`
// is that of the last ghost on the way to it.
data Link { cell: Cell, limit: Reach, root: u32? }

// Searches back from a cell for a chain of standing blocks and ghosts that would have held it up.
fn missing_support(
  standing: Structure,
  ghosts: Map<Cell, Ghost>,
  cell: Cell,
  material: Material,
) -> u32? {
  claim is_from_a_ghost(result, ghosts)

  if ghosts.is_empty() { return none }

  var links = Deque<Link>(), best_limits = Map<Cell, Reach>()
  links.push_back(Link { cell, limit: material.reach(standing.wind), root: none })
  while links.pop_front() is some(link) {
    invariant every waiting in links.items() { is_from_a_ghost(waiting.root, ghosts) }

    if tree.touches(link.cell) { return link.root }
    for neighbor in link.cell.neighbors() {
      (bearer, root) = if standing.material_at(neighbor) is some(real) and real.bears_load {
        (real, link.root)
      } else if ghosts.get(neighbor) is some(ghost) and ghost.material.bears_load {
        (ghost.material, ghost.root)
      } else {
        continue
      }

      limit = min(link.limit - 1, bearer.reach(standing.wind))
      if limit > (best_limits.get(neighbor) else 0) {
        best_limits[neighbor] = limit
        links.push_back(Link { cell: neighbor, limit, root })
      }
    }
  }

  none
}

spec fn is_from_a_ghost(root: u32?, ghosts: Map<Cell, Ghost>) -> Bool {
  root is none or any _, ghost in ghosts { ghost.root == root }
}
