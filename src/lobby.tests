import ./client { goodbye_frame }
import ./plain { past_tip }

fn Lobby.enter(edit self, greeting: Greeting? = none) -> Visit? {
  var tx = Tx.for_test()
  @join(edit tx, greeting)
}

fn Lobby.begin_tick(edit self) -> Arrivals {
  var tx = Tx.for_test()
  @take_arrivals(edit tx)
}

// Seats this many version 1 players, and expects them to get the seats in order.
fn Lobby.fill(edit self, count: Size) -> List<Visit> {
  var visits = List<Visit>()
  for player in 0..count {
    visit = @enter() else panic("there's a seat")
    expect visit.player == player
    visits.push(visit)
  }

  visits
}

fn Lobby.send(edit self, visit: Visit, number: Int, action: Action = :gather(:rope, 1)) {
  @submit(visit, Move { player: visit.player, number: u32(number), seen: 0, action })
}

test "a seat is free again only once the game has heard that its player left" {
  var lobby = Lobby {}
  lobby.end_visit(lobby.fill(max_players)[3])
  expect lobby.enter() is none

  arrivals = lobby.begin_tick()
  expect arrivals.joined.size == max_players and arrivals.left == [3]
  expect lobby.enter()?.player == 3
  expect lobby.begin_tick() == Arrivals { joined: [3] }
}

test "each player has their own allowance of moves for a tick" {
  var lobby = Lobby {}
  visits = lobby.fill(2)
  for number in 1..=64 { lobby.send(visits[0], number) }

  expect not lobby.may_move(visits[0]) and lobby.may_move(visits[1])
  expect lobby.begin_tick().moves.map(move => Int(move.number)).is_sorted()
  expect lobby.may_move(visits[0])
}

test "moves reach the game in the order they arrived, whoever's seat is first" {
  var lobby = Lobby {}
  visits = lobby.fill(2)
  senders: List<Player> = [1, 0, 1, 0]
  moves = List.filled_by(4, at => Move {
    player: senders[at],
    number: u32(at + 1),
    seen: 0,
    action: :gather(:rope, 1),
  })

  for move in moves { lobby.submit(visits[move.player], move) }
  expect lobby.begin_tick().moves == moves
}

test "a removal counts as sixteen other moves" {
  var lobby = Lobby {}, count = 0
  visit = lobby.fill(1)[0]
  lobby.send(visit, 1, :remove(past_tip(1), :rope, 0))
  while lobby.may_move(visit) {
    count += 1
    lobby.send(visit, count + 1)
  }

  expect count == 48
}

test "four removals use up the allowance" {
  var lobby = Lobby {}
  visit = lobby.fill(1)[0]
  for number in 1..=4 {
    expect lobby.may_move(visit)
    lobby.send(visit, number, :remove(past_tip(1), :rope, 0))
  }

  expect not lobby.may_move(visit)
}

test "updates that a client hasn't been sent yet are all kept, in order, for that client" {
  var lobby = Lobby {}, tx = Tx.for_test()
  visits = lobby.fill(2)
  lobby.deliver(edit tx, Update { player: 0, frames: [1, 2] })
  lobby.deliver(edit tx, Update { player: 1, frames: [3] })
  lobby.deliver(edit tx, Update { player: 0, frames: [4] })
  expect lobby.take_outbox(visits[0]) == Outbox { frames: [1, 2, 4] }
  expect lobby.take_outbox(visits[1]) == Outbox { frames: [3] }
}

test "a client that falls too far behind gets a goodbye, and never an update after a gap" {
  var lobby = Lobby {}, tx = Tx.for_test()
  visit = lobby.fill(1)[0]
  lobby.deliver(edit tx, Update { player: 0, frames: List.filled(max_outbox_size, u8(0)) })
  lobby.deliver(edit tx, Update { player: 0, frames: [1] })
  expect lobby.take_outbox(visit) == Outbox { frames: goodbye_frame(:too_slow), is_last: true }
  lobby.deliver(edit tx, Update { player: 0, frames: [2] })
  expect not lobby.has_output(visit)
}

// Seats a version 2 player, and returns their visit and the greeting that brings them back.
fn Lobby.enter_with_key(edit self) -> (Visit, Greeting) {
  visit = @enter(Greeting { key: [0; 16], heard: 0 }) else panic("there's a seat")
  (visit, @begin_tick().greetings[visit.player])
}

test "coming back drops a player's waiting moves and no others, and gives no more allowance" {
  var lobby = Lobby {}
  friend = lobby.fill(1)[0]
  (first, greeting) = lobby.enter_with_key()
  lobby.send(first, 7)
  _ = lobby.begin_tick()
  lobby.send(friend, 1)
  for number in 8..71 { lobby.send(first, number) }
  if each(false, true) { lobby.end_visit(first) }

  second = lobby.enter(greeting) else panic("the key is known")
  expect second.player == 1 and second.through == 7 and not lobby.may_move(first)
  lobby.send(second, 8)
  expect not lobby.may_move(second)

  arrivals = lobby.begin_tick()
  expect arrivals.moves.map(move => (move.player, move.number)) == [(0, 1), (1, 8)]
  expect arrivals.joined.is_empty() and arrivals.greetings.keys() == [1]
}

test "a replaced visit gets only its goodbye, and its end leaves the new one alone" {
  var lobby = Lobby {}, tx = Tx.for_test()
  (first, greeting) = lobby.enter_with_key()
  lobby.deliver(edit tx, Update { player: 0, frames: [1] })
  second = lobby.enter(greeting) else panic("the key is known")
  _ = lobby.begin_tick()
  lobby.deliver(edit tx, Update { player: 0, frames: [2] })

  expect lobby.take_outbox(first) == Outbox { frames: goodbye_frame(:replaced), is_last: true }
  lobby.end_visit(first)
  expect lobby.take_outbox(second) == Outbox { frames: [2] } and lobby.may_move(second)
}

test "a key that's wrong in any one bit opens no seat" {
  var lobby = Lobby {}
  (_, greeting) = lobby.enter_with_key()
  expect lobby.seat_for(greeting.key) == 0
  for bit in 0..128 {
    var key = copy greeting.key
    key[bit / 8] ^= u8(1 << (bit % 8))
    expect lobby.seat_for(key) is none
  }
}

test "a key is forgotten as soon as its player is sent away as silent" {
  var lobby = Lobby {}
  (visit, greeting) = lobby.enter_with_key()
  _ = tasks.sleep(30s)
  lobby.end_visit(visit)
  expect lobby.enter(greeting)?.player == 1
  arrivals = lobby.begin_tick()
  expect arrivals.left == [0] and arrivals.greetings[1].key != greeting.key
}

test "a tick that was being saved when a seat changed hands tells its new visitor nothing" {
  var lobby = Lobby {}, tx = Tx.for_test()
  (first, greeting) = lobby.enter_with_key()
  is_same_player = each(true, false)
  if not is_same_player {
    _ = tasks.sleep(30s)
    lobby.end_visit(first)
  }

  _ = lobby.begin_tick()
  second = lobby.enter(greeting) else panic("there's a seat")
  expect second.player == 0 and lobby.begin_tick().joined.is_empty() == is_same_player
  for tick in 1..=3 {
    lobby.publish(edit tx, [Update { player: 0, frames: [u8(tick)] }])
  }

  expect lobby.take_outbox(second) == Outbox { frames: [3] }
}
