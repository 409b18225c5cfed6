// Runs one tick of the game, from what the players sent to what each of them is told.
import ./encode
import ./losses { Losses }
import ./moves { Move, Player, Tick, max_players, ticks_per_second }
import ./referee
import ./regions
import ./structure { Blocks }
import ./verdicts
import ./weather { Weather }
import ./world { World }

// What has come in since the last tick. A player may join, move and leave within one tick.
pub data Arrivals { joined: List<Player> = [], moves: List<Move> = [], left: List<Player> = [] }

// The frames that tell one player about one tick.
pub data Update { player: Player, frames: List<u8> }

pub type Game {
  world: World,
  weather: Weather,
  tick: Tick = 0,
  players: List<Player> = [],
  losses: List<Losses> = List.filled(max_players, Losses()),  // by player
}
  claim @losses.size == max_players

pub fn Game.new(weather: Weather) -> Game { Game { world: World(), weather } }

pub fn Game.advance(edit self, arrivals: Arrivals) -> List<Update> {
  @tick += 1
  blocks_before = copy @world.structure.blocks
  supplies_before = encode.supplies(@world, @players)

  @players.extend(arrivals.joined)
  for player in arrivals.joined {
    @world.seat(player, @tick)
    @losses[player] = Losses()
  }

  has_wind_changed = @weather.advance()
  blown_down = @world.set_wind(@weather.forecast.wind)
  ruling = referee.judge(edit @world, arrivals.moves, @tick)
  for player in arrivals.left { @world.empty_pack(player) }
  @players.retain(player => not arrivals.left.has(player))

  supplies = encode.supplies(@world, @players)
  var news = @regions_since(blocks_before)
  falls = blown_down + ruling.falls
  if not falls.is_empty() { news.append(encode.fell(falls)) }
  if supplies != supplies_before { news.extend(supplies) }

  is_sent_anyway = has_wind_changed or @tick % ticks_per_second == 0
  var updates = List<Update>()
  for player in @players {
    var frames = if arrivals.joined.has(player) {
      @regions_since(Map()) + supplies
    } else {
      copy news
    }

    verdict = verdicts.for_player(
      player,
      arrivals.moves,
      ruling.refusals,
      edit @losses[player],
      @world.structure,
      @tick,
    )
    if verdict is some(settled) { frames.append(encode.verdict(settled)) }

    if is_sent_anyway or not frames.is_empty() {
      updates.push(Update { player, frames: frames + encode.tick(@tick, @weather.forecast) })
    }
  }

  updates
}

fn Game.regions_since(self, before: Blocks) -> List<u8> {
  regions.between(before, @world.structure.blocks).flat_map(encode.region)
}
