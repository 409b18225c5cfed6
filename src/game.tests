import random
import ./client { View, refusal_code }
import ./materials { Material }
import ./model { Model }
import ./moves { Action }
import ./plain { past_tip }
import ./players { Prediction, draw_cell, moves_by }
import ./space { Cell }

// Returns the kind of each frame that a player is sent.
fn kinds(updates: [Update], player: Player) -> List<u8> {
  update = updates.first_where(each_update => each_update.player == player) else return []
  client.frame_kinds(update.frames)
}

// Players 0 and 1 have joined, and player 0 has built two planks, in two regions.
fn started_game() -> Game {
  var game = Game(Weather(30, 0))
  moves =
    moves_by(0, [:gather(:plank, 5), :place(past_tip(1), :plank), :place(past_tip(2), :plank)])
  _ = game.advance(Arrivals { joined: [0, 1], moves })
  game
}

test "a newcomer is sent every region with a block in it, and the others only the new roster" {
  var game = started_game()
  updates = game.advance(Arrivals { joined: [2] })
  expect kinds(updates, 2) == [0x82, 0x82, 0x84, 0x86]
  expect kinds(updates, 0) == [0x84, 0x86]
}

test "everyone hears of a collapse, and only the player who moved gets a verdict" {
  var game = started_game()
  updates = game.advance(Arrivals { moves: moves_by(0, [:remove(past_tip(1), :plank, 1)]) })
  expect kinds(updates, 0) == [0x82, 0x82, 0x83, 0x84, 0x85, 0x86]
  expect kinds(updates, 1) == [0x82, 0x82, 0x83, 0x84, 0x86]
}

test "nobody else hears of a refused move" {
  var game = started_game()
  updates = game.advance(Arrivals { moves: moves_by(1, [:drop(:rope, 1)]) })
  expect kinds(updates, 1) == [0x85, 0x86]
  expect kinds(updates, 0).is_empty()
}

test "a player's last moves are made before their pack goes back on the pile" {
  var game = started_game()
  updates = game.advance(Arrivals { moves: moves_by(0, [:place(past_tip(3), :plank)]), left: [0] })
  expect updates.map(update => update.player) == [1]
  expect game.world.structure.blocks.size == 3
  expect game.world.pile[0] == 1997
}

test "a quiet game sends one tick a second" {
  var game = started_game(), sent = List<u8>()
  for _ in 0..40 { sent.extend(kinds(game.advance(Arrivals {}), 0)) }
  expect sent == [0x86, 0x86]
}

test "a change of wind is announced in its own tick, even if nothing falls" {
  var game = started_game()
  while game.weather.forecast.ticks_left > 1 { _ = game.advance(Arrivals {}) }
  expect kinds(game.advance(Arrivals {}), 0) == [0x86]
  expect game.tick % 20 != 0 and game.world.structure.wind is not :calm
}

// A game, and what each of its players has made of the bytes that they were sent.
data Party { game: Game = Game(Weather(1, 0)), views: Map<Player, View> = Map() }

fn Party.tick(edit self, arrivals: Arrivals) {
  for player in arrivals.joined + arrivals.greetings.keys() { @views[player] = View {} }
  for player in arrivals.left { @views.swap_remove(player) }
  for update in @game.advance(arrivals) { @views[update.player].receive(update.frames) }
}

test "a placement that arrives with a gust is judged in that gust" {
  var party = Party {}, pier: List<Action> = [:gather(:rope, 12)]
  for out in 1..=11 { pier.push(:place(past_tip(out), :rope)) }
  party.tick(Arrivals { joined: [0], moves: moves_by(0, pier) })
  while party.game.weather.forecast.ticks_left > 1 { party.tick(Arrivals {}) }

  too_far = Move { player: 0, number: 13, seen: 1, action: :place(past_tip(12), :rope) }
  party.tick(Arrivals { moves: [too_far] })
  view = party.views[0]
  expect view.wind != 0 and view.take_backs == [(13, :unsupported, 0)]
  expect not view.fell.has((past_tip(12), :rope))
}

test "a friend's block can be removed only by someone who has seen the tick that placed it" {
  var party = Party {}
  party.tick(Arrivals { joined: [0, 1] })
  party.tick(Arrivals { moves: moves_by(0, [:gather(:plank, 1), :place(past_tip(1), :plank)]) })

  removal = Move { player: 1, number: 1, seen: 1, action: :remove(past_tip(1), :plank, 0) }
  party.tick(Arrivals { moves: [removal] })
  expect party.views[1].blocks.size == 1
  party.tick(Arrivals { moves: [Move { ..removal, number: 2, seen: 2 }] })
  expect party.views[1].blocks.is_empty() and party.views[1].take_backs == [(1, :gone, 0)]
}

test "a newcomer is never given a move of their seat's last player as a cause" {
  var party = Party {}
  party.tick(Arrivals {
    joined: [0],
    moves: moves_by(0, [:gather(:rope, 1), :gather(:glass, 401)]),
  })

  expect party.views[0].take_backs == [(2, :pile_too_small, 0)]

  party.tick(Arrivals { left: [0] })
  party.tick(Arrivals { joined: [0], moves: moves_by(0, [:place(past_tip(1), :glass)]) })
  expect party.views[0].take_backs == [(1, :not_carried, 0)]
}

test "a refusal is a cause until its player has seen the tick that told them of it" {
  (seen, cause) = each((Tick(1), u32(1)), (2, 0))
  var party = Party {}
  party.tick(Arrivals { joined: [0] })
  party.tick(Arrivals { moves: moves_by(0, [:gather(:glass, 401)]) })
  party.tick(Arrivals { moves: [Move { player: 0, number: 2, seen, action: :drop(:glass, 1) }] })
  expect party.views[0].take_backs == [(1, :pile_too_small, 0), (2, :not_carried, cause)]
}

test "a gather that doesn't fit after a lost race has no cause, and is the cause of what needed it" {
  var party = Party { game: Game(Weather(30, 0), 2) }
  bobs = moves_by(1, [:gather(:rope, 1), :place(past_tip(1), :rope)])
  anns = moves_by(0, [
    :gather(:plank, 2),
    :place(past_tip(1), :plank),
    :place(past_tip(2), :plank),
    :gather(:glass, 4),
    :place(past_tip(3), :glass),
  ])

  party.tick(Arrivals { joined: [0, 1], moves: bobs + anns })
  expect party.views[0].take_backs == [(2, :occupied, 0), (4, :pack_full, 0), (5, :not_carried, 4)]
}

test "a refused placement makes room until its player has seen the tick that refused it" {
  (seen, refused) = each((Tick(1), 1), (2, 2))
  var party = Party { game: Game(Weather(30, 0), 2) }
  party.tick(Arrivals { joined: [0] })
  party.tick(Arrivals { moves: moves_by(0, [:gather(:plank, 2), :place(past_tip(2), :plank)]) })
  party.tick(Arrivals { moves: [Move { player: 0, number: 3, seen, action: :gather(:rope, 1) }] })
  expect party.views[0].take_backs.size == refused
}

test "a block that falls is reported with its own cell and material" {
  material = each(Material.all)
  var party = Party {}
  actions: List<Action> = [
    :gather(:plank, 1),
    :gather(material, 1),
    :place(past_tip(1), :plank),
    :place(past_tip(1, 1), material),
    :remove(past_tip(1), :plank, 1),
  ]
  party.tick(Arrivals { joined: [0, 1] })
  party.tick(Arrivals { moves: moves_by(0, actions) })
  expect party.views[1].fell == [(past_tip(1, 1), material)]
}

test "a newcomer can't remove a block of their seat's last player without having seen it" {
  var party = Party {}
  build: List<Action> = [:gather(:plank, 1), :place(past_tip(1), :plank)]
  party.tick(Arrivals { joined: [0], moves: moves_by(0, build), left: [0] })

  // The newcomer means to remove the plank that they predicted, and hasn't had an update yet.
  party.tick(Arrivals {
    joined: [0],
    moves: moves_by(0, build + [:remove(past_tip(1), :plank, 0)]),
  })

  expect party.views[0].take_backs == [(2, :occupied, 0), (3, :gone, 2)]
  expect party.views[0].blocks.size == 1
}

test "a newcomer can't bring down a block of their seat's last player without having seen it" {
  var party = Party {}
  party.tick(Arrivals {
    joined: [0],
    moves: moves_by(0, [:gather(:plank, 1), :place(past_tip(1), :plank)]),
  })

  party.tick(Arrivals {
    moves: moves_by(0, [:gather(:glass, 1), :place(past_tip(2), :glass)]),
    left: [0],
  })

  removal = Move { player: 0, number: 1, seen: 1, action: :remove(past_tip(1), :plank, 1) }
  party.tick(Arrivals { joined: [0], moves: [removal] })
  expect party.views[0].take_backs == [(1, :would_collapse, 0)] and party.views[0].blocks.size == 2
}

test "a newcomer can remove their own block in the tick that they join" {
  var party = Party {}
  actions: List<Action> = [
    :gather(:plank, 1),
    :place(past_tip(1), :plank),
    :remove(past_tip(1), :plank, 0),
  ]
  party.tick(Arrivals { joined: [0], moves: moves_by(0, actions) })
  expect party.views[0].through == 3 and party.views[0].take_backs.is_empty()
}

fn greeting_by(player: Player, heard: u32) -> Map<Player, Greeting> {
  Map.of_pairs([(player, Greeting { key: [7; 16], heard })])
}

test "a player who comes back gets a welcome, a return and a whole update, and nobody else hears" {
  var game = started_game()
  _ = game.advance(Arrivals { joined: [2], greetings: greeting_by(2, 0) })
  updates = game.advance(Arrivals { greetings: greeting_by(2, 0) })
  expect kinds(updates, 2) == [0x81, 0x88, 0x82, 0x82, 0x84, 0x86]
  expect updates.size == 1
}

test "a return has the refusals above heard with their causes, and not those of its own tick" {
  var party = Party {}
  actions: List<Action> = [:drop(:rope, 1), :gather(:glass, 401), :drop(:glass, 1)]
  party.tick(Arrivals { joined: [0], greetings: greeting_by(0, 9), moves: moves_by(0, actions) })
  expect party.views[0].status == :new and party.views[0].take_backs.size == 3

  next = Move { player: 0, number: 4, seen: 0, action: :drop(:glass, 1) }
  party.tick(Arrivals { greetings: greeting_by(0, 1), moves: [next] })
  view = party.views[0]
  expect view.status == :back and view.key == List.filled(16, u8(7)) and view.through == 4
  expect view.take_backs == [(2, :pile_too_small, 0), (3, :not_carried, 2), (4, :not_carried, 2)]
}

test "a return has nothing of the seat's last player" {
  var party = Party {}
  party.tick(Arrivals {
    joined: [0],
    greetings: greeting_by(0, 0),
    moves: moves_by(0, [:drop(:rope, 1)]),
    left: [0],
  })

  expect party.game.members.is_empty()
  party.tick(Arrivals { joined: [0], greetings: greeting_by(0, 0) })
  party.tick(Arrivals { greetings: greeting_by(0, 0) })
  expect party.views[0].through == 0 and party.views[0].take_backs.is_empty()
}

// Most cells are next to a block, so that the treehouse grows, and the rest are a step further out.
fn draw_action(edit rng: random.Rng, blocks: Map<Cell, Material>) -> Action {
  material = Material.all[rng.below(if rng.chance(0.7) { 2 } else { 4 })]
  furthest = blocks.keys().map(cell => cell.x - past_tip(1).x + 1).max() else 0
  out = if rng.chance(0.5) { furthest + 1 + rng.below(2) } else { 1 + rng.below(furthest + 1) }
  cell = past_tip(min(out, 14), rng.below(2))
  count = u16(if rng.chance(0.1) { 300 } else { rng.below(6) })
  match rng.below(12) {
    0..=1 => :gather(material, count)
    2 => :drop(material, count)
    3..=4 => :remove(cell, blocks.get(cell) else material, u16(rng.below(4)))
    else => :place(cell, material)
  }
}

// Three seats change hands now and then. Most moves are made a tick or two behind the server.
fn Party.draw_arrivals(self, edit rng: random.Rng, blocks: Map<Cell, Material>) -> Arrivals {
  var arrivals = Arrivals {}, numbers = Map<Player, u32>()
  for player in 0..3 {
    if @views.get(player) is some(view) {
      numbers[player] = view.through
    } else if rng.chance(0.5) {
      arrivals.joined.push(player)
      numbers[player] = 0
    }

    if numbers.has(player) and rng.chance(0.04) { arrivals.left.push(player) }
  }

  for _ in 0..rng.below(3) * rng.below(8) {
    player = rng.choice(numbers.keys()) else break
    numbers[player] += u32(1 + rng.below(2))
    seen = max(Int(@views.get(player)?.tick else 0) - rng.below(3), 0)
    action = draw_action(edit rng, blocks)
    arrivals.moves.push(Move { player, number: numbers[player], seen: u64(seen), action })
  }

  arrivals
}

fn expect_same_treehouse(view: View, model: Model, fell: [(Cell, Material)]) {
  expect view.blocks == model.blocks()
  expect view.pile == model.pile and view.packs == model.packs
  expect view.wind == Int(model.wind)
  expect view.fell.size == fell.size
  expect fell.all(fall => view.fell.count(it => it == fall) == fell.count(it => it == fall))
}

// `before` is what the player knew before the tick, and `moves` has the number and the model's
// refusal for each of their moves in it.
fn expect_verdict(before: View, view: View, moves: [(u32, u8)]) {
  expect view.through == (moves.last()?.0 else before.through)
  taken_back = view.take_backs[before.take_backs.size..]
  expect taken_back.map(((number, refusal, _)) => (number, refusal_code(refusal)))
    == moves.filter(((_, refusal)) => refusal != 0)

  // A cause is an earlier refusal of this same player's, which had no cause of its own.
  for (number, refusal, cause) in taken_back {
    if cause != 0 {
      expect cause < number and refusal != :would_collapse
      expect view.take_backs.any(((lost, _, its_cause)) => lost == cause and its_cause == 0)
    }
  }
}

test "after every tick, each player has been told just what the plain model says" (seed: u32) {
  expect_play_as_modeled(seed, none)
}

// Drawn gathers fill a pack of this size often.
type SmallSize = Int where 1 <= it <= 20

test "with a pack size, each player has been told just what the plain model says" (
  seed: u32,
  size: SmallSize,
) {
  expect_play_as_modeled(seed, size)
}

fn expect_play_as_modeled(seed: u32, pack_size: PackSize?) {
  var rng = random.new(seed), weather = Weather(1, seed), model = Model(pack_size)
  var party = Party { game: Game(weather, pack_size) }
  for _ in 0..120 {
    arrivals = party.draw_arrivals(edit rng, model.blocks())
    for player in party.views.keys() { party.views[player].fell.clear() }
    before = copy party.views
    party.tick(arrivals)
    _ = weather.advance()
    refusals =
      model.play_tick(weather.forecast.wind, arrivals.joined, arrivals.moves, arrivals.left)

    for player, view in party.views {
      expect_same_treehouse(view, model, if before.has(player) { model.fell } else { [] })
      expect view.tick + view.ticks_to_change == model.tick + weather.forecast.ticks_left
      expect view.next_wind == Int(weather.forecast.next)

      var own = List<(u32, u8)>()
      for at, move in arrivals.moves {
        if move.player == player { own.push((move.number, refusals[at])) }
      }

      expect_verdict(before.get(player) else View {}, view, own)
    }
  }
}

// Player 1 has built a treehouse with gaps. Player 0 has two planks and two ropes, and the pile
// none.
fn draw_party(edit rng: random.Rng) -> Party {
  var party = Party { game: Game(Weather(30, 0)) }
  var building: List<Action> = [:gather(:plank, 1998), :gather(:rope, 598), :gather(:glass, 1)]
  building.push(:place(past_tip(1), :plank))
  for _ in 0..8 {
    building.push(:place(draw_cell(edit rng, width: 4), Material.all[rng.below(2)]))
  }

  moves = moves_by(1, building) + moves_by(0, [:gather(:plank, 2), :gather(:rope, 2)])
  party.tick(Arrivals { joined: [0, 1], moves })
  party
}

// Player 0's next moves, which go on from their last.
fn Party.begin_prediction(self) -> Prediction {
  Prediction { player: 0, world: @game.world, last_number: @views[0].through }
}

// The player gathers, builds, and thinks better of some blocks.
fn draw_building(edit rng: random.Rng, edit prediction: Prediction) {
  for _ in 0..20 {
    material = Material.all[rng.below(2)]
    action: Action = if rng.chance(0.2) {
      :gather(material, 1)
    } else if rng.chance(0.2) and prediction.moves.last()?.action is some(:place(cell, placed)) {
      :remove(cell, placed, 0)
    } else {
      :place(draw_cell(edit rng, width: 4), material)
    }

    _ = prediction.add(action)
  }
}

// A demolition or a placement, and the cell where a friend's glass would upset it.
fn draw_first_move(edit rng: random.Rng, world: World) -> (Action, Cell) {
  cell = draw_cell(edit rng, width: 4)
  material = world.structure.material_at(cell) else return (:place(cell, :plank), cell)
  max_falls = u16(world.structure.falls_without(cell).size)
  (:remove(cell, material, max_falls), Cell { ..cell, z: cell.z + 1 })
}

test "a player who predicts well and loses one move is told of one unwinding" (seed: u32) {
  var rng = random.new(seed)
  for _ in 0..30 {
    var party = draw_party(edit rng), prediction = party.begin_prediction()
    (first, contested) = draw_first_move(edit rng, prediction.world)
    if not prediction.add(first) { continue }

    draw_building(edit rng, edit prediction)
    upset = Move { player: 1, number: 13, seen: 1, action: :place(contested, :glass) }
    party.tick(Arrivals { moves: [upset] + prediction.moves })
    [(3, _, 0), ..] = party.views[0].take_backs else continue
    for (number, refusal, cause) in party.views[0].take_backs[1..] {
      // There's no cause for *would collapse*, or for a placement that a way around has reached.
      is_reached = prediction.moves[number - 3].action is :place(cell, material)
        and refusal != :occupied
        and party.game.world.structure.supports(cell, material)
      expect cause != 0 or refusal == :would_collapse or is_reached
    }
  }
}

test "a game that's saved and restored at any tick goes on as the plain model says" (seed: u32) {
  var rng = random.new(seed), party = Party {}, model = Model()
  var told = Map<Player, View>()  // what each player who has a key knew after the last tick
  for _ in 0..120 {
    is_restarted = rng.chance(0.1)
    if is_restarted {
      kept = saved.from_bytes(party.game.to_saved().to_bytes()) else panic("it reads back")
      party.game = Game.restore(kept, Weather(1, seed)) else panic("it's a valid game")
      expect party.game.tick >= model.tick
      model.restart(told.keys(), party.game.tick)
      party.views.retain((player, _) => told.has(player))
    }

    var arrivals = party.draw_arrivals(edit rng, model.blocks())
    for player in arrivals.joined {
      if rng.chance(0.7) { told[player] = View {} }
    }

    for player, _ in told {
      if is_restarted or arrivals.joined.has(player) or rng.chance(0.1) {
        arrivals.greetings[player] = Greeting { key: [u8(player + 1); 16], heard: 0 }
      }
    }

    party.tick(arrivals)
    wind = party.game.weather.forecast.wind
    refusals = model.play_tick(wind, arrivals.joined, arrivals.moves, arrivals.left)
    told.retain((player, _) => not arrivals.left.has(player))
    for _, view in party.views {
      expect view.blocks == model.blocks() and view.pile == model.pile and view.packs == model.packs
    }

    for player in told.keys() {
      view = party.views[player]
      var own = List<(u32, u8)>()
      for at, move in arrivals.moves {
        if move.player == player { own.push((move.number, refusals[at])) }
      }

      // A return repeats all that the player was told before.
      before = told[player]
      expect view.key == List.filled(16, u8(player + 1))
      expect view.take_backs[..before.take_backs.size] == before.take_backs
      expect_verdict(before, view, own)
      told[player] = view
    }
  }
}

// Player 0 has a full pack, and a friend's glass is on the plank at the tip. She hasn't seen it.
// Also returns a prediction that begins from what she has seen.
fn party_with_full_pack(pack_size: PackSize?) -> (Party, Prediction) {
  var party = Party { game: Game(Weather(30, 0), pack_size) }
  filling: List<Action> = [:gather(:plank, 16), :place(past_tip(1), :plank), :gather(:rope, 5)]
  party.tick(Arrivals { joined: [0, 1], moves: moves_by(0, filling) })
  prediction = party.begin_prediction()
  party.tick(Arrivals { moves: moves_by(1, [:gather(:glass, 1), :place(past_tip(2), :glass)]) })
  (party, prediction)
}

// She builds, beginning in the glass's cell, and fills her pack again as she goes. She drops blocks
// or removes them, but not both, since a drop may count on a removal that's refused.
fn draw_refills(edit rng: random.Rng, take prediction: Prediction) -> List<Move> {
  _ = prediction.add(:place(past_tip(2), :plank))
  is_dropping = rng.chance(0.5)
  while prediction.moves.size < 20 {
    (cell, material) = (draw_cell(edit rng, width: 4), Material.all[rng.below(4)])
    standing = prediction.world.structure.material_at(cell)
    _ = prediction.add(match rng.below(6) {
      0 | 1 => :gather(material, u16(1 + rng.below(3)))
      2 if is_dropping => :drop(material, u16(1 + rng.below(2)))
      2 => :remove(cell, standing else material, u16(rng.below(2)))
      else => :place(cell, material)
    })
  }

  prediction.moves
}

test "a player who predicts well loses no more to a race with a full pack than with no limit" (
  seed: u32,
) {
  var rng = random.new(seed)
  for _ in 0..10 {
    var (limited, prediction) = party_with_full_pack(20)
    var (unlimited, _) = party_with_full_pack(none)
    for moves in draw_refills(edit rng, prediction).chunks(1 + rng.below(20)) {
      limited.tick(Arrivals { moves })
      unlimited.tick(Arrivals { moves })
    }

    expect limited.views[0].take_backs == unlimited.views[0].take_backs
    expect limited.views[0].blocks == unlimited.views[0].blocks
  }
}
