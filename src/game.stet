// Runs one tick of the game, from what the players sent to what each of them is told.
import ./encode
import ./losses { Losses }
import ./moves { Move, Player, Tick, max_players }
import ./referee
import ./regions
import ./structure { Blocks }
import ./verdicts
import ./world { World }

pub const tick_length = 50ms

// When nothing happens, players still hear of one tick in this many.
const heartbeat_ticks = 20

// What has come in since the last tick. A player may join, move and leave within one tick.
pub data Arrivals { joined: List<Player> = [], moves: List<Move> = [], left: List<Player> = [] }

// The frames that tell one player about one tick.
pub data Update { player: Player, frames: List<u8> }

pub type Game {
  world: World,
  tick: Tick = 0,
  players: List<Player> = [],
  losses: List<Losses> = List.filled(max_players, Losses()),  // by player
}

pub fn Game.new() -> Game { Game { world: World() } }

pub fn Game.advance(edit self, arrivals: Arrivals) -> List<Update> {
  @tick += 1
  blocks_before = copy @world.structure.blocks
  supplies_before = encode.supplies(@world, @players)

  @players.extend(arrivals.joined)
  for player in arrivals.joined { @losses[player] = Losses() }
  ruling = referee.judge(edit @world, arrivals.moves, @tick)
  for player in arrivals.left { @world.empty_pack(player) }
  @players.retain(player => not arrivals.left.has(player))

  supplies = encode.supplies(@world, @players)
  var news = @regions_since(blocks_before)
  if not ruling.falls.is_empty() { news.append(encode.fell(ruling.falls)) }
  if supplies != supplies_before { news.extend(supplies) }

  var updates = List<Update>()
  for player in @players {
    var frames = if arrivals.joined.has(player) {
      @regions_since(Map()) + supplies
    } else {
      copy news
    }

    verdict = verdicts.for_player(
      player,
      arrivals.moves,
      ruling.refusals,
      edit @losses[player],
      @world.structure,
      @tick,
    )
    if verdict is some(settled) { frames.append(encode.verdict(settled)) }

    if not frames.is_empty() or @tick % heartbeat_ticks == 0 {
      updates.push(Update { player, frames: frames + encode.tick(@tick) })
    }
  }

  updates
}

fn Game.regions_since(self, before: Blocks) -> List<u8> {
  blocks = @world.structure.blocks
  regions.changed(before, blocks)
    .keys()
    .flat_map(region => { encode.region(region, regions.contents(blocks, region)) })
}
