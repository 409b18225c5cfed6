import ./moves { Action }
import ./plain { past_tip }

// Returns the kind of each frame that a player is sent.
fn kinds(updates: [Update], player: Player) -> List<u8> {
  update = updates.first_where(each_update => each_update.player == player) else return []
  var found = List<u8>(), at = 0
  while update.frames.be16(at) is some(size) {
    found.push(update.frames[at + 2])
    at += 2 + size
  }

  found
}

fn moves_by(player: Player, actions: [Action]) -> List<Move> {
  List.filled_by(actions.size, at => Move {
    player,
    number: u32(at + 1),
    seen: 0,
    action: actions[at],
  })
}

// Players 0 and 1 have joined, and player 0 has built two planks, in two regions.
fn started_game() -> Game {
  var game = Game(Weather(30, 0))
  moves =
    moves_by(0, [:gather(:plank, 5), :place(past_tip(1), :plank), :place(past_tip(2), :plank)])
  _ = game.advance(Arrivals { joined: [0, 1], moves })
  game
}

test "a newcomer is sent every region with a block in it, and the others only the new roster" {
  var game = started_game()
  updates = game.advance(Arrivals { joined: [2] })
  expect kinds(updates, 2) == [0x82, 0x82, 0x84, 0x86]
  expect kinds(updates, 0) == [0x84, 0x86]
}

test "everyone hears of a collapse, and only the player who moved gets a verdict" {
  var game = started_game()
  updates = game.advance(Arrivals { moves: moves_by(0, [:remove(past_tip(1), :plank, 1)]) })
  expect kinds(updates, 0) == [0x82, 0x82, 0x83, 0x84, 0x85, 0x86]
  expect kinds(updates, 1) == [0x82, 0x82, 0x83, 0x84, 0x86]
}

test "nobody else hears of a refused move" {
  var game = started_game()
  updates = game.advance(Arrivals { moves: moves_by(1, [:drop(:rope, 1)]) })
  expect kinds(updates, 1) == [0x85, 0x86]
  expect kinds(updates, 0).is_empty()
}

test "a player's last moves are made before their pack goes back on the pile" {
  var game = started_game()
  updates = game.advance(Arrivals { moves: moves_by(0, [:place(past_tip(3), :plank)]), left: [0] })
  expect updates.map(update => update.player) == [1]
  expect game.world.structure.blocks.size == 3
  expect game.world.pile[0] == 1997
}

test "a quiet game sends one tick a second" {
  var game = started_game(), sent = List<u8>()
  for _ in 0..40 { sent.extend(kinds(game.advance(Arrivals {}), 0)) }
  expect sent == [0x86, 0x86]
}

test "a change of wind is announced in its own tick, even if nothing falls" {
  var game = started_game()
  while game.weather.forecast.ticks_left > 1 { _ = game.advance(Arrivals {}) }
  expect kinds(game.advance(Arrivals {}), 0) == [0x86]
  expect game.tick % 20 != 0 and game.world.structure.wind is not :calm
}
