// A slow, plain model of a whole tick, written from PROTOCOL.md and NOTES.md. It takes no move in
// a cell of the tree.
import ./materials { Material, Wind }
import ./moves { Move, Player }
import ./plain
import ./space { Cell }

// `owner` is none once the player who placed the block has left.
data Placed { material: Material, owner: Player?, tick: u64 }

fn Placed.is_new_to(self, move: Move) -> Bool { @owner != move.player and @tick > move.seen }

// Counts are by material, and refusals are given by their codes, with 0 for a move that was made.
pub type Model {
  pub readonly tick: u64 = 0,
  pub readonly wind: Wind = :calm,
  pub readonly pile: List<u16> = [2000, 600, 1000, 400],
  pub readonly packs: Map<u8, List<u16>> = Map(),
  pub readonly fell: List<(Cell, Material)> = [],  // in the latest tick
  placed: Map<Cell, Placed> = Map(),
  pack_size: Int?,
  refused_placements: List<(Player, u64)> = [],  // each with its tick, in all the earlier ticks
}

const made: u8 = 0
const occupied: u8 = 1
const not_carried: u8 = 2
const unsupported: u8 = 3
const gone: u8 = 4
const would_collapse: u8 = 5
const pile_too_small: u8 = 6
const pack_full: u8 = 7

pub fn Model.new(pack_size: Int? = none) -> Model { Model { pack_size } }

pub fn Model.blocks(self) -> Map<Cell, Material> {
  Map.of_pairs(@placed.map((cell, block) => (cell, block.material)))
}

// Returns each move's refusal.
pub fn Model.play_tick(
  edit self,
  wind: Wind,
  joined: [Player],
  moves: [Move],
  left: [Player],
) -> List<u8> {
  @tick += 1
  @fell.clear()
  for player in joined { @packs[u8(player)] = [0, 0, 0, 0] }
  @wind = wind
  @keep_only(plain.standing(@blocks(), wind))

  refusals = @judge(moves)
  for at, move in moves {
    if move.action is :place(_, _) and refusals[at] != made {
      @refused_placements.push((move.player, @tick))
    }
  }

  for player in left { @leave(player) }
  refusals
}

// What came of going through a tick's moves. `first` has the refusals of their first tries.
data Hearing { after: Model, first: List<u8>, refusals: List<u8> }

fn Model.judge(edit self, moves: [Move]) -> List<u8> {
  var kept = @hear(moves, [], []), knocked_down = List<Int>()

  var pairs = List<(Int, Int)>()
  for at in 0..moves.size {
    if kept.first[at] == made { continue }
    for later in at + 1..moves.size {
      if replaces(moves, at, later) {
        pairs.push((at, later))
        break
      }
    }
  }

  if pairs.any(((at, later)) => kept.refusals[at] == made and kept.refusals[later] == occupied) {
    again = @hear(moves, pairs.map(pair => pair.0), [])
    if pairs.any(((_, later)) => kept.refusals[later] != made and again.refusals[later] == made) {
      kept = again
      knocked_down = pairs.map(pair => pair.0)
    }
  }

  positions = List.filled_by(moves.size, at => at)
  spenders = @packs.keys().flat_map(seat => kept.spenders(moves, Player(seat)))
  if not spenders.is_empty() {
    again = @hear(moves, knocked_down, spenders)
    made_before = positions.filter(at => kept.refusals[at] == made)
    made_now = positions.filter(at => again.refusals[at] == made)
    if made_now.size > made_before.size and made_before.all(at => made_now.has(at)) { kept = again }
  }

  self = kept.after
  kept.refusals
}

// Whether two placements are by one player in one cell, and between them that player has a removal
// that allows falls, and none in that cell.
fn replaces(moves: [Move], at: Int, later: Int) -> Bool {
  (:place(cell, _), :place(same, _)) = (moves[at].action, moves[later].action) else return false
  removals = moves[at..later].filter(it => {
    it.player == moves[at].player and it.action is :remove(_, _, _)
  })

  cell == same
    and moves[later].player == moves[at].player
    and removals.any(it => it.action is not :remove(_, _, 0))
    and removals.all(it => it.action.cell() != cell)
}

fn Hearing.spenders(self, moves: [Move], player: Player) -> List<Int> {
  own = List.filled_by(moves.size, at => at).filter(at => moves[at].player == player)
  var found = List<Int>()
  for at in own {
    alike = own.filter(it => moves[it].action.material() == moves[at].action.material())
    is_suspect = @refusals[at] == made
      and alike.any(it => it < at and @refusals[it] == would_collapse)
      and alike.any(it => moves[it].action is :place(_, _) and @refusals[it] == not_carried)
    if not is_suspect or moves[at].action is not (:place(_, _) | :drop(_, _)) { continue }

    (with_it, without_it) = (@hoped_for(moves, own, found), @hoped_for(moves, own, found + [at]))
    if own.all(
      it => it >= at or @has_chain(moves[it], with_it) == @has_chain(moves[it], without_it)
    ) {
      found.push(at)
    }
  }

  found
}

// The blocks that would stand if these moves had one more try, at no cost and whatever fell, less
// those that are `left_out`.
fn Hearing.hoped_for(
  self,
  moves: [Move],
  positions: [Int],
  left_out: [Int],
) -> Map<Cell, Material> {
  var blocks = @after.blocks()
  for at in positions {
    if @refusals[at] != not_carried and @refusals[at] != unsupported { continue }
    :place(cell, material) = moves[at].action else continue
    if not blocks.has(cell) and @has_chain(moves[at], blocks) { blocks[cell] = material }
  }

  for at in positions.filter(it => @refusals[it] == would_collapse) + left_out {
    if moves[at].action.cell() is some(removed) { blocks.swap_remove(removed) }
  }

  plain.standing(blocks, @after.wind)
}

// Whether this is a placement that would have a chain among these blocks.
fn Hearing.has_chain(self, move: Move, blocks: Map<Cell, Material>) -> Bool {
  :place(cell, material) = move.action else return false
  var with_it = copy blocks
  with_it[cell] = material
  plain.standing(with_it, @after.wind).has(cell)
}

fn Model.hear(self, moves: [Move], knocked_down: [Int], spenders: [Int]) -> Hearing {
  var after = copy self, refusals = List<u8>()
  for at, move in moves {
    refusals.push(if spenders.has(at) { not_carried } else { after.attempt(move, moves, refusals) })
  }

  first = copy refusals
  for left_out in [knocked_down + spenders, []] {
    while after.retry(moves, edit refusals, spenders, left_out, false)
      or after.retry(moves, edit refusals, spenders, left_out, true) {}
  }

  Hearing { after, first, refusals }
}

// Returns whether any move was made.
fn Model.retry(
  edit self,
  moves: [Move],
  edit refusals: List<u8>,
  spenders: [Int],
  left_out: [Int],
  is_last_resort: Bool,
) -> Bool {
  var rescued = List<Move>()
  for at, move in moves {
    if refusals[at] == made or left_out.has(at) { continue }
    later = made_after(moves, refusals, at)
    is_tried = match move.action {
      :place(cell, _) => not later.any(it => it.player == move.player and it.action.cell() == cell)
      :remove(cell, _, _) if refusals[at] == gone => rescued.any(earlier => {
        earlier.player == move.player and earlier.action is :place(placed, _) and placed == cell
      })
      :remove(cell, _, max_falls) => is_last_resort and @has_become_safe(cell, max_falls, later)
      :gather(_, _) => true
      :drop(_, _) => spenders.has(at)
    }

    if is_tried {
      refusals[at] = @attempt(move, moves, refusals)
      if refusals[at] == made { rescued.push(move) }
    }
  }

  not rescued.is_empty()
}

fn Model.has_become_safe(self, cell: Cell, max_falls: u16, later: [Move]) -> Bool {
  var rest = @blocks()
  rest.swap_remove(cell)
  standing = plain.standing(rest, @wind)
  rest.size - standing.size <= max_falls and not later.any(move => {
    move.action is :place(placed, _)
      and (placed == cell or (rest.has(placed) and not standing.has(placed)))
  })
}

fn made_after(moves: [Move], refusals: [u8], at: Int) -> List<Move> {
  var later = List<Move>()
  for other, move in moves {
    if other > at and refusals[other] == made { later.push(move) }
  }

  later
}

// `refusals` has those of the tick's `moves` that have been tried so far.
fn Model.attempt(edit self, move: Move, moves: [Move], refusals: [u8]) -> u8 {
  seat = u8(move.player)
  var blocks = @blocks()
  match move.action {
    :place(cell, material) => {
      if blocks.has(cell) { return occupied }
      if @packs[seat][Int(material)] == 0 { return not_carried }
      blocks[cell] = material
      if not plain.standing(blocks, @wind).has(cell) { return unsupported }
      @packs[seat][Int(material)] -= 1
      @placed[cell] = Placed { material, owner: move.player, tick: @tick }
    }
    :remove(cell, material, max_falls) => {
      block = @placed.get(cell) else return gone
      if block.material != material { return gone }
      if block.is_new_to(move) { return gone }
      blocks.swap_remove(cell)
      standing = plain.standing(blocks, @wind)
      if blocks.size - standing.size > max_falls { return would_collapse }
      if blocks.any((other, _) => not standing.has(other) and @placed[other].is_new_to(move)) {
        return would_collapse
      }

      @placed.swap_remove(cell)
      @packs[seat][Int(material)] += 1
      @keep_only(standing)
    }
    :gather(material, count) => {
      if @pile[Int(material)] < count { return pile_too_small }
      if not @has_room(seat, count, @size_for(move, moves, refusals)) { return pack_full }
      @pile[Int(material)] -= count
      @packs[seat][Int(material)] += count
    }
    :drop(material, count) => {
      if @packs[seat][Int(material)] < count { return not_carried }
      @packs[seat][Int(material)] -= count
      @pile[Int(material)] += count
    }
  }

  made
}

fn Model.size_for(self, gather: Move, moves: [Move], refusals: [u8]) -> Int? {
  given = try @pack_size
  var size = given
  for at, refusal in refusals {
    if refusal != made and moves[at].player == gather.player and moves[at].action is :place(_, _) {
      size += 1
    }
  }

  for (player, tick) in @refused_placements {
    if player == gather.player and tick > gather.seen { size += 1 }
  }

  min(size, 2 * given)
}

// The blocks go in one by one, and each needs the pack to be below its size.
fn Model.has_room(self, seat: u8, count: u16, pack_size: Int?) -> Bool {
  size = pack_size else return true
  carried = @packs[seat].sum(it => Int(it))
  for added in 0..Int(count) {
    if carried + added >= size { return false }
  }

  true
}

// The other blocks fall.
fn Model.keep_only(edit self, standing: Map<Cell, Material>) {
  for cell, material in @blocks() {
    if not standing.has(cell) {
      @placed.swap_remove(cell)
      @pile[Int(material)] += 1
      @fell.push((cell, material))
    }
  }
}

// Those who have no key have left. The ticks go on from this one.
pub fn Model.restart(edit self, with_keys: [Player], tick: u64) {
  for seat in @packs.keys() {
    if not with_keys.has(Player(seat)) { @leave(Player(seat)) }
  }

  @tick = tick
  @refused_placements.clear()
}

fn Model.leave(edit self, player: Player) {
  pack = @packs.swap_remove(u8(player)) else panic("only a player can leave")
  for at, count in pack { @pile[at] += count }
  @refused_placements.retain(((owner, _)) => owner != player)
  for cell in @placed.keys() {
    if @placed[cell].owner == player { @placed[cell].owner = none }
  }
}
