// Runs one tick of the game, from what the players sent to what each of them is told.
import ./encode
import ./history {
  confirmed_blocks_stand, count_setbacks, makes_all_that_waited, harms_no_unseen_block,
  loses_no_block, overfills_no_pack, overlooks_no_removal, times_made, total_gain,
}
import ./losses { Losses }
import ./materials { Material, Wind }
import ./members { Key, Member, Return }
import ./moves { Move, Player, Tick, max_players, ticks_per_second }
import ./referee { Ruling, is_wrongly_refused }
import ./regions { Region, brings_up_to_date }
import ./saved { Saved, SavedPlayer }
import ./space { Cell }
import ./structure { Fall, keeps_the_supported, lists_the_loose }
import ./verdicts { Verdict, blames_own_moves, counts_up, tells_the_truth }
import ./weather { Weather }
import ./world { PackSize, World, is_possible }

// What a version 2 hello adds. By the time that it reaches the game, a newcomer's has their new
// key.
pub data Greeting { key: Key, heard: u32 }

// What has come in since the last tick. A player may join, move and leave within one tick. A player
// who greets without joining has come back, and their moves here were all sent after that.
pub data Arrivals {
  joined: List<Player> = [],
  greetings: Map<Player, Greeting> = Map(),
  moves: List<Move> = [],
  left: List<Player> = [],
}

// The frames that tell one player about one tick.
pub data Update { player: Player, frames: List<u8> }

pub type Game {
  world: World,
  weather: Weather,
  tick: Tick = 0,
  players: List<Player> = [],
  members: Map<Player, Member> = Map(),                       // those of them who have a key
  losses: List<Losses> = List.filled(max_players, Losses()),  // by player
}
  claim @losses.size == max_players

pub fn Game.new(weather: Weather, pack_size: PackSize? = none) -> Game {
  Game { world: World(pack_size), weather }
}

// Returns none if no game could have been saved like this.
pub fn Game.restore(saved: Saved, weather: Weather, pack_size: PackSize? = none) -> Game? {
  claim (result is not none) == is_possible(saved.blocks, saved.packs())
  claim if result is some(game) { records(saved, game) and game.tick == saved.last_tick }
  claim if result is some(game) { game.world.pack_size == pack_size }

  // No refusal from before the restart stretches a pack.
  claim if result is some(game) {
    every ticks in game.world.past_setbacks { ticks.is_empty() }
  }

  // Whatever else was carried is on the pile.
  claim if result is some(game) {
    every player: Player {
      saved.players.has(player) or game.world.packs[player] == [0; 4]
    }
  }

  seated_at = List.filled_by(max_players, player => saved.players.get(player)?.seated_at else 0)
  var members = Map<Player, Member>()
  for player, kept in saved.players { members[player] = kept.member }
  Game {
    world: try World.restore(saved.blocks, saved.packs(), seated_at, pack_size),
    weather,
    tick: saved.last_tick,
    players: saved.players.keys(),
    members,
  }
}

pub fn Game.to_saved(self) -> Saved {
  claim records(result, self)

  // No game, in any wind, makes a save that a restart would refuse.
  claim is_possible(result.blocks, result.packs())

  var players = Map<Player, SavedPlayer>()
  for player, member in @members {
    players[player] = SavedPlayer {
      seated_at: @world.seated_at[player],
      pack: @world.packs[player],
      member,
    }
  }

  // The tick is rounded up, so that a quiet game only has to be saved about once a minute.
  kept = Saved { last_tick: @tick | 1023, blocks: @world.structure.blocks, players }
  proof structure.stands_in_a_calm(@world.structure)
  kept
}

// Whether the save and the game have the same blocks, with their builders and ticks, and the same
// version 2 players, with their packs and verdicts.
spec fn records(saved: Saved, game: Game) -> Bool {
  saved.last_tick >= game.tick
    and (every cell: Cell {
      saved.blocks.get(cell) == game.world.structure.blocks.get(cell)
    })
    and every player: Player {
      if saved.players.get(player) is some(kept) {
        game.members.get(player) == kept.member
          and game.world.packs[player] == kept.pack
          and game.world.seated_at[player] == kept.seated_at
      } else {
        not game.members.has(player)
      }
    }
}

pub fn Game.advance(edit self, arrivals: Arrivals) -> List<Update> {
  supplies_before = encode.supplies(@world, @players)
  answers = @greet(arrivals)
  outcome = @play(arrivals)
  @remember(outcome.verdicts, arrivals.left)

  supplies = encode.supplies(@world, @players)
  var news = outcome.regions.flat_map(encode.region)
  if not outcome.falls.is_empty() { news.append(encode.fell(outcome.falls)) }
  if supplies != supplies_before { news.extend(supplies) }

  is_sent_anyway = outcome.has_wind_changed or @tick % ticks_per_second == 0
  var updates = List<Update>()
  for player in @players {
    var frames = List<u8>()
    if answers.get(player) is some(answer) {
      frames = encode.welcome(player, @world.pack_size) + encode.returned(answer)
    }

    if arrivals.joined.has(player) or answers.has(player) {
      frames += regions.between(Map(), @world.structure.blocks).flat_map(encode.region)
      frames.extend(supplies)
    } else {
      frames.extend(news)
    }

    if outcome.verdicts[player] is some(verdict) { frames.append(encode.verdict(verdict)) }

    if is_sent_anyway or not frames.is_empty() {
      updates.push(Update { player, frames: frames + encode.tick(@tick, @weather.forecast) })
    }
  }

  updates
}

// Answers the version 2 hellos, with what was judged before this tick.
fn Game.greet(edit self, arrivals: Arrivals) -> Map<Player, Return> {
  var answers = Map<Player, Return>()
  for player, greeting in arrivals.greetings {
    if arrivals.joined.has(player) {
      @members[player] = Member(greeting.key)
      answers[player] = members.welcome_new(greeting.key)
    } else {
      member = @members.get(player) else panic("only a player who has a key comes back")
      answers[player] = member.welcome_back(greeting.heard)
    }
  }

  answers
}

// Keeps the verdicts of those who have a key, until they leave.
fn Game.remember(edit self, settled: [Verdict?], left: [Player]) {
  require settled.size == max_players

  @members.retain((player, _) => not left.has(player))
  for player in 0..max_players {
    edit member = @members.get(player) else continue
    if settled[player] is some(verdict) { member.remember(verdict) }
  }
}

// All that there is to tell of a tick, before it's turned into bytes.
data Outcome {
  has_wind_changed: Bool,
  regions: List<Region>,
  falls: List<Fall>,
  verdicts: List<Verdict?>,  // by player
  story: ProofOnly<Story>,
}

// How the tick went, for its claims.
spec data Story { blown_down: List<Fall>, before_moves: World, ruling: Ruling, after_moves: World }

// Makes all of a tick's changes to the game.
fn Game.play(edit self, arrivals: Arrivals) -> Outcome {
  spec moves = arrivals.moves
  spec story = result.story
  spec refusals = result.story.ruling.refusals
  claim @tick == old @tick + 1
  claim result.verdicts.size == max_players and refusals.size == moves.size

  // The wind is the one that was forecast, and it's the one that the blocks stand in.
  claim @weather.forecast.follows((old self).weather.forecast)
  claim @world.structure.wind == @weather.forecast.wind
  claim result.has_wind_changed == (@weather.forecast.wind != (old self).weather.forecast.wind)

  // That wind blows first, then the moves are judged in it, and then leavers' packs are emptied.
  claim opens_tick(old @world, arrivals.joined, @tick, @weather.forecast.wind, story)
  claim story.ruling.explains(story.before_moves, moves, @tick, story.after_moves)
  claim makes_all_that_waited(story.ruling.attempts, refusals)
  claim closes_tick(story.after_moves, arrivals.left, @world)
  claim result.falls == story.blown_down + story.ruling.falls

  // Each verdict is about that ruling, and a move is taken back exactly when it wasn't made.
  claim every player: Player {
    tells_the_truth(result.verdicts[player], player, moves, refusals)
  }

  claim every at, move in moves {
    result.verdicts[move.player] is some(verdict)
      and if counts_up(move.player, moves) {
        move.number <= verdict.through
          and times_made(story.ruling.attempts, at) == Int(not verdict.takes_back(move.number))
      }
  }

  // A cause is a move that was refused to this player, and not to one who had the seat before.
  claim every player: Player {
    blames_own_moves(
      result.verdicts[player],
      if arrivals.joined.has(player) { [] } else { (old @losses)[player].numbers },
      @losses[player].numbers,
    )
  }

  // No placement that's taken back could stand in the treehouse that its player is shown, and no
  // refused gather or collapse could make way for one, short of undoing a later move.
  claim every at in 0..moves.size {
    not is_wrongly_refused(story.after_moves, moves, refusals, at)
  }

  claim overlooks_no_removal(moves, refusals, story.ruling.attempts)

  // A placement is never confirmed only to be blown down in the same tick.
  claim confirmed_blocks_stand(@world, moves, refusals)

  // Nobody takes or brings down a friend's block that they haven't seen.
  claim harms_no_unseen_block(story.before_moves, moves, story.ruling.attempts)

  // No block vanishes unannounced, and a player who stays pays for just the moves that were made.
  claim loses_no_block(old @world, @world, moves, refusals, result.falls)
  claim every player: Player, material: Material {
    arrivals.left.has(player)
      or @world.carried(player, material)
        == (old @world).carried(player, material) + total_gain(moves, refusals, player, material)
  }

  // Nobody can hoard more by gathering than their refused placements stretch their pack to.
  claim @world.pack_size == old @world.pack_size
  claim overfills_no_pack(story.before_moves, @world, moves, refusals)

  // Only a placement that's refused to a player stretches their pack in later ticks.
  claim every player: Player {
    @world.past_setbacks[player].size
      <= story.before_moves.past_setbacks[player].size + count_setbacks(player, moves, refusals)
  }

  // A client that had the last tick's blocks has this one's, once it has applied the regions.
  claim brings_up_to_date(result.regions, old @world.structure.blocks, @world.structure.blocks)

  @tick += 1
  blocks_before = copy @world.structure.blocks
  @seat(arrivals.joined)
  has_wind_changed = @weather.advance()
  blown_down = @world.set_wind(@weather.forecast.wind)
  spec before_moves = @world
  ruling = referee.judge(edit @world, arrivals.moves, @tick)
  spec told = Story { blown_down, before_moves, ruling, after_moves: @world }
  @unseat(arrivals.left)
  @world.note_setbacks(ruling.new_setbacks, @tick)

  // Leaving only empties a pack.
  prove every player: Player {
    @world.carried_in_all(player) <= told.after_moves.carried_in_all(player)
  }

  prove every cell, block in (old @world).structure.blocks {
    before_moves.structure.blocks.get(cell) == block
      or blown_down.has(Fall { cell, material: block.material })
  }

  Outcome {
    has_wind_changed,
    regions: regions.between(blocks_before, @world.structure.blocks),
    falls: blown_down + ruling.falls,
    verdicts: @settle(arrivals.moves, ruling),
    story: proof_only(told),
  }
}

fn Game.seat(edit self, joined: [Player]) {
  claim seats_newcomers(old self, joined, self)

  @players.extend(joined)
  for player in joined {
    @world.seat(player, @tick)
    @losses[player] = Losses()
  }
}

fn Game.unseat(edit self, left: [Player]) {
  claim closes_tick(old @world, left, @world) and @world.past_setbacks == old @world.past_setbacks

  for at, player in left {
    invariant closes_tick(old @world, left[..at], @world)

    @world.empty_pack(player)
  }

  @players.retain(player => not left.has(player))
}

// Returns each seat's verdict.
fn Game.settle(edit self, moves: [Move], ruling: Ruling) -> List<Verdict?> {
  require ruling.refusals.size == moves.size, ruling.spared.size == moves.size
  claim result.size == max_players
  claim every player: Player {
    tells_the_truth(result[player], player, moves, ruling.refusals)
      and blames_own_moves(result[player], (old @losses)[player].numbers, @losses[player].numbers)
  }

  var settled = List<Verdict?>()
  for player in 0..max_players {
    invariant settled.size == player and @losses.size == max_players

    settled.push(
      verdicts.for_player(
        player,
        moves,
        ruling.refusals,
        ruling.spared,
        edit @losses[player],
        @world.structure,
        @tick,
      )
    )
  }

  settled
}

// Whether each newcomer starts afresh, and no block has moved.
spec fn seats_newcomers(before: Game, joined: [Player], after: Game) -> Bool {
  identical(after.world.structure, before.world.structure)
    and after.world.packs == before.world.packs
    and after.world.pack_size == before.world.pack_size
    and every player: Player {
      if joined.has(player) {
        after.world.seated_at[player] == before.tick
          and after.losses[player].numbers.is_empty()
          and after.world.past_setbacks[player].is_empty()
      } else {
        after.world.seated_at[player] == before.world.seated_at[player]
          and after.world.past_setbacks[player] == before.world.past_setbacks[player]
          and after.losses[player].numbers == before.losses[player].numbers
      }
    }
}

// Whether the moves begin from `before`, with the newcomers seated and only what this wind brings
// down gone.
spec fn opens_tick(before: World, joined: [Player], now: Tick, wind: Wind, story: Story) -> Bool {
  after = story.before_moves
  after.structure.wind == wind
    and keeps_the_supported(before.structure.blocks, wind, after.structure.blocks)
    and lists_the_loose(before.structure.blocks, wind, story.blown_down)
    and after.packs == before.packs
    and after.pack_size == before.pack_size
    and every player: Player {
      after.seated_at[player] == if joined.has(player) { now } else { before.seated_at[player] }
        and after.past_setbacks[player]
          == if joined.has(player) { [] } else { before.past_setbacks[player] }
    }
}

// Whether the only change is that the packs of those who left have gone back on the pile.
spec fn closes_tick(before: World, left: [Player], after: World) -> Bool {
  identical(after.structure, before.structure)
    and after.seated_at == before.seated_at
    and after.pack_size == before.pack_size
    and every player: Player {
      after.packs[player] == if left.has(player) { [0; 4] } else { before.packs[player] }
    }
}
