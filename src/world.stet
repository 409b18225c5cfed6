// Where every block is: standing, fallen or carried. Each move is made whole or not at all.
//
// A setback is a refused placement. It leaves a block in a pack where its player had predicted
// room, so each one that they haven't seen stretches their pack by a block, up to twice its size.
// The referee counts the present tick's `new_setbacks`, and the world then keeps them as past ones.
import ./materials { Material, Wind }
import ./moves { Move, Player, Refusal, Tick, max_players }
import ./space { Cell }
import ./structure {
  Block, Blocks, Fall, Structure, count_falls, count_loose, count_standing, has_chain, is_loose,
  keeps_the_supported, lists_the_loose, without,
}
import ./tree

// A number of blocks for each material, by its position in the table of materials.
pub type Counts = [Size; 4]

// How many blocks a pack has room for, of all materials together.
pub type PackSize = Int where 1 <= it <= 4000

pub type World {
  pub readonly structure: Structure,
  pub readonly pile: Counts,           // the fallen blocks
  pub readonly packs: List<Counts>,    // the carried blocks, by player
  pub readonly seated_at: List<Tick>,  // when each seat's present player took it
  pub readonly pack_size: PackSize?,   // This is none if packs have no limit.
  // By player, the tick of each of their latest setbacks.
  pub readonly past_setbacks: List<List<Tick>> = List.filled(max_players, []),
}
  claim @packs.size == max_players and @seated_at.size == max_players
  claim @past_setbacks.size == max_players
  // No block is lost or copied.
  claim every material: Material {
    count_standing(@structure.blocks, material)
        + @pile[Int(material)]
        + @packs.sum(pack => pack[Int(material)])
      == material.supply
  }
  claim every cell, _ in @structure.blocks { not tree.fills(cell) }

pub fn World.new(pack_size: PackSize? = none) -> World {
  var pile: Counts = [0; 4]
  for material in Material.all { pile[Int(material)] = material.supply }
  World {
    structure: Structure(),
    pile,
    packs: List.filled(max_players, [0; 4]),
    seated_at: List.filled(max_players, Tick(0)),
    pack_size,
  }
}

// The pile gets whatever isn't standing or carried. Returns none if that would take more than the
// supply, or if a block would float or be inside the tree. A pack is kept whole, even if it has
// more than `pack_size`.
pub fn World.restore(
  blocks: Blocks,
  take packs: List<Counts>,
  take seated_at: List<Tick>,
  pack_size: PackSize?,
) -> World? {
  require packs.size == max_players, seated_at.size == max_players
  claim (result is not none) == is_possible(blocks, packs)
  claim if result is some(world) {
    world.packs == packs
      and world.seated_at == seated_at
      and world.pack_size == pack_size
      and (every ticks in world.past_setbacks { ticks.is_empty() })
      and every cell: Cell { world.structure.blocks.get(cell) == blocks.get(cell) }
  }

  structure = try Structure.restore(blocks)
  if structure.blocks.any((cell, _) => tree.fills(cell)) { return none }

  var pile: Counts = [0; 4]
  for material in Material.all {
    standing = structure.blocks.values().count(block => block.material == material)
    carried = packs.sum(pack => pack[Int(material)])
    pile[Int(material)] = try Size.of(material.supply - standing - carried)
  }

  World { structure, pile, packs, seated_at, pack_size }
}

// Whether these blocks could stand in a calm, while these packs are carried.
pub spec fn is_possible(blocks: Blocks, packs: [Counts]) -> Bool {
  (every cell: Cell { not is_loose(blocks, :calm, cell) })
    and (every cell, _ in blocks { not tree.fills(cell) })
    and every material: Material {
      count_standing(blocks, material) + packs.sum(pack => pack[Int(material)]) <= material.supply
    }
}

pub fn World.carried(self, player: Player, material: Material) -> Size {
  @packs[player][Int(material)]
}

pub spec fn World.carried_in_all(self, player: Player) -> Int {
  Material.all.sum(material => @carried(player, material))
}

// Whether this is a friend's block that the player hadn't seen when they made the move.
pub spec fn World.is_unseen(self, block: Block, move: Move) -> Bool {
  block.placed_at > move.seen
    and (block.builder != move.player or block.placed_at < @seated_at[move.player])
}

// Whether each of those blocks is still where it was.
pub spec fn keeps_the_unseen(move: Move, before: World, after: World) -> Bool {
  every cell, block in before.structure.blocks {
    if before.is_unseen(block, move) { after.structure.blocks.get(cell) == block }
  }
}

// Whether one of those blocks would have no chain without the block in this cell.
pub spec fn World.holds_up_unseen(self, cell: Cell, move: Move) -> Bool {
  any other, block in @structure.blocks {
    @is_unseen(block, move) and is_loose(without(@structure.blocks, cell), @structure.wind, other)
  }
}

// What a pack's `size` counts as for this move.
pub spec fn World.stretched(self, size: Int, move: Move, new_setbacks: Int) -> Int {
  min(size + new_setbacks + @past_setbacks[move.player].count(tick => tick > move.seen), 2 * size)
}

// Why the rules refuse a move, or none if they allow it.
pub spec fn World.objection_to(self, move: Move, new_setbacks: Int) -> Refusal? {
  blocks = @structure.blocks
  match move.action {
    :place(cell, material) => {
      if tree.fills(cell) or blocks.has(cell) { return :occupied }
      if @carried(move.player, material) == 0 { return :not_carried }
      if not has_chain(blocks, @structure.wind, cell, material) { return :unsupported }
    }
    :remove(cell, material, max_falls) => {
      block = blocks.get(cell) else return :gone
      if block.material != material or @is_unseen(block, move) { return :gone }
      if count_loose(without(blocks, cell), @structure.wind) > max_falls { return :would_collapse }
      if @holds_up_unseen(cell, move) { return :would_collapse }
    }
    :gather(material, count) => {
      if @pile[Int(material)] < count { return :pile_too_small }
      size = @pack_size else return none
      room = @stretched(size, move, new_setbacks) - @carried_in_all(move.player)
      if count > 0 and count > room { return :pack_full }
    }
    :drop(material, count) => if @carried(move.player, material) < count { return :not_carried }
  }

  none
}

// How many blocks of a material a move adds to a player's pack, if it's made.
pub spec fn gain(move: Move, player: Player, material: Material) -> Int {
  if move.player != player or move.action.material() != material { return 0 }
  match move.action {
    :place(_, _) => -1
    :remove(_, _, _) => 1
    :gather(_, count) => Int(count)
    :drop(_, count) => -Int(count)
  }
}

// Whether `after` and `falls` are just what comes of making a move in tick `now`. The pile has
// whatever isn't standing or carried.
pub spec fn is_made(move: Move, now: Tick, before: World, after: World, falls: [Fall]) -> Bool {
  (blocks, wind) = (before.structure.blocks, before.structure.wind)
  after.structure.wind == wind
    and after.seated_at == before.seated_at
    and after.pack_size == before.pack_size
    and after.past_setbacks == before.past_setbacks
    and (every player: Player, material: Material {
      after.carried(player, material)
        == before.carried(player, material) + gain(move, player, material)
    })
    and match move.action {
      :place(cell, material) => falls.is_empty() and every at: Cell {
        after.structure.blocks.get(at)
          == if at == cell {
            Block { material, builder: move.player, placed_at: now }
          } else {
            blocks.get(at)
          }
      }
      :remove(cell, _, _) => keeps_the_supported(
        without(blocks, cell),
        wind,
        after.structure.blocks,
      ) and lists_the_loose(without(blocks, cell), wind, falls)
      :gather(_, _) | :drop(_, _) => falls.is_empty() and identical(after.structure.blocks, blocks)
    }
}

// Makes a move during tick `now`, and returns the blocks that it brings down. `new_setbacks`
// is how many its player has had so far in that tick.
pub fn World.apply(edit self, move: Move, now: Tick, new_setbacks: Size) -> List<Fall>
    fails Refusal {
  // A refused move changes nothing.
  claim if fails { identical(self, old self) }

  // A move is refused exactly when the rules object to it, and for their reason.
  claim if (old self).objection_to(move, new_setbacks) is some(reason) {
    fails reason
  } else {
    succeeds
  }

  claim if succeeds { is_made(move, now, old self, self, result) }

  // Nobody takes or brings down a friend's block that they haven't seen.
  claim keeps_the_unseen(move, old self, self)

  // A watcher's gather of 0 is made, however full their pack is.
  claim if move.action is :gather(_, 0) { succeeds }

  // No gather takes a pack past twice its size, whatever its player says that they've seen.
  claim if succeeds and move.action is :gather(_, count) and @pack_size is some(size) {
    count == 0 or @carried_in_all(move.player) <= 2 * size
  }

  match move.action {
    :place(cell, material) => @place(cell, Block { material, builder: move.player, placed_at: now })
    :remove(cell, material, max_falls) => {
      block = @structure.blocks.get(cell) else fail Refusal.gone
      if block.material != material or not @was_known(block, move) { fail Refusal.gone }
      return @remove(move, cell, max_falls)
    }
    :gather(material, count) => @gather(move, material, count, new_setbacks)
    :drop(material, count) => @drop(move.player, material, count)
  }

  []
}

// A player mustn't take or bring down a block that a friend put up while they weren't looking.
// Whoever had their seat before them counts as a friend.
fn World.was_known(self, block: Block, move: Move) -> Bool {
  is_their_own = block.builder == move.player and block.placed_at >= @seated_at[move.player]
  is_their_own or block.placed_at <= move.seen
}

fn World.place(edit self, cell: Cell, block: Block) fails Refusal {
  // A placement spends one block, puts it where it was asked for, and disturbs no other.
  claim if succeeds {
    @carried(block.builder, block.material) == (old self).carried(block.builder, block.material) - 1
      and every at: Cell {
        @structure.blocks.get(at)
          == if at == cell { block } else { (old @structure.blocks).get(at) }
      }
  }

  if tree.fills(cell) or @structure.blocks.has(cell) { fail Refusal.occupied }
  if @carried(block.builder, block.material) == 0 { fail Refusal.not_carried }
  if not @structure.supports(cell, block.material) { fail Refusal.unsupported }
  @packs[block.builder][Int(block.material)] -= 1
  @structure.add(cell, block)
}

fn World.remove(edit self, move: Move, cell: Cell, max_falls: u16) -> List<Fall> fails Refusal {
  claim if succeeds { result.size <= max_falls }

  material = @structure.material_at(cell) else fail Refusal.gone
  var trial = copy @structure
  falls = trial.remove(cell)
  if falls.size > max_falls { fail Refusal.would_collapse }

  // The falls are just the blocks that lose their chain, so it's enough to look through those.
  prove every other, block in @structure.blocks {
    falls.has(Fall { cell: other, material: block.material })
      == is_loose(without(@structure.blocks, cell), @structure.wind, other)
  }

  if falls.any(fall => not @was_known(@structure.blocks[fall.cell], move)) {
    fail Refusal.would_collapse
  }

  @structure = trial
  @packs[move.player][Int(material)] += 1
  add_to_pile(edit @pile, falls)
  falls
}

fn World.gather(edit self, move: Move, material: Material, count: u16, new_setbacks: Size)
    fails Refusal {
  if @pile[Int(material)] < count { fail Refusal.pile_too_small }
  if @room_in_pack(move, new_setbacks) is some(room) and count > room { fail Refusal.pack_full }

  @pile[Int(material)] -= count
  @packs[move.player][Int(material)] += count
}

// Returns none if packs have no limit. One may already be over its size.
fn World.room_in_pack(self, move: Move, new_setbacks: Size) -> Size? {
  size = try @pack_size
  unseen_setbacks = new_setbacks + @past_setbacks[move.player].count(tick => tick > move.seen)
  stretch = min(unseen_setbacks, size)
  max(size + stretch - @packs[move.player].sum(), 0)
}

fn World.drop(edit self, player: Player, material: Material, count: u16) fails Refusal {
  if @carried(player, material) < count { fail Refusal.not_carried }
  @packs[player][Int(material)] -= count
  @pile[Int(material)] += count
}

// Gives a seat to a new player, during tick `now`.
pub fn World.seat(edit self, player: Player, now: Tick) {
  @seated_at[player] = now
  @past_setbacks[player] = []
}

// Remembers the setbacks that each player had in tick `now`. A pack stretches by its size at most,
// so no more than that are kept.
pub fn World.note_setbacks(edit self, new_setbacks: [Size; max_players], now: Tick) {
  claim every player: Player {
    @past_setbacks[player].size <= (old @past_setbacks)[player].size + new_setbacks[player]
  }

  size = @pack_size else return
  for player in 0..max_players {
    edit ticks = @past_setbacks[player]
    ticks.grow_by(new_setbacks[player], now)
    ticks.remove_range(0, max(ticks.size - size, 0))
  }
}

// Puts all that a player carries back on the pile.
pub fn World.empty_pack(edit self, player: Player) {
  claim @packs[player] == [0; 4]

  pack = replace(edit @packs[player], [0; 4])
  for at, count in pack { @pile[at] += count }
}

// Returns the blocks that fall in the new wind.
pub fn World.set_wind(edit self, wind: Wind) -> List<Fall> {
  claim @structure.wind == wind
  claim keeps_the_supported(old @structure.blocks, wind, @structure.blocks)
  claim lists_the_loose(old @structure.blocks, wind, result)
  claim terminates

  if wind == @structure.wind { return [] }
  falls = @structure.set_wind(wind)
  add_to_pile(edit @pile, falls)
  falls
}

fn add_to_pile(edit pile: Counts, falls: [Fall]) {
  claim every material: Material {
    pile[Int(material)] == (old pile)[Int(material)] + count_falls(falls, material)
  }

  for fall in falls { pile[Int(fall.material)] += 1 }
}
