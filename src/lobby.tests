import ./plain { past_tip }

test "a seat is free again only once the game has heard that its player left" {
  var lobby = Lobby {}
  for player in 0..max_players { expect lobby.join() == player }
  lobby.leave(3)
  expect lobby.join() is none

  arrivals = lobby.take_arrivals()
  expect arrivals.joined.size == max_players and arrivals.left == [3]
  expect lobby.join() == 3
  expect lobby.take_arrivals() == Arrivals { joined: [3] }
}

test "each player has their own allowance of moves for a tick" {
  var lobby = Lobby {}
  expect lobby.join() == 0 and lobby.join() == 1
  for number in 1..=64 {
    lobby.submit(Move { player: 0, number: u32(number), seen: 0, action: :gather(:rope, 1) })
  }

  expect not lobby.may_move(0) and lobby.may_move(1)
  expect lobby.take_arrivals().moves.map(move => Int(move.number)).is_sorted()
  expect lobby.may_move(0)
}

test "moves reach the game in the order they arrived, whoever's seat is first" {
  var lobby = Lobby {}
  expect lobby.join() == 0 and lobby.join() == 1
  senders: List<Player> = [1, 0, 1, 0]
  moves = List.filled_by(4, at => Move {
    player: senders[at],
    number: u32(at + 1),
    seen: 0,
    action: :gather(:rope, 1),
  })

  for move in moves { lobby.submit(move) }
  expect lobby.take_arrivals().moves == moves
}

test "a removal counts as sixteen other moves" {
  var lobby = Lobby {}, count = 0
  expect lobby.join() == 0
  lobby.submit(Move { player: 0, number: 1, seen: 0, action: :remove(past_tip(1), :rope, 0) })
  while lobby.may_move(0) {
    count += 1
    lobby.submit(Move { player: 0, number: u32(count + 1), seen: 0, action: :gather(:rope, 1) })
  }

  expect count == 48
}

test "four removals use up the allowance" {
  var lobby = Lobby {}
  expect lobby.join() == 0
  for number in 1..=4 {
    expect lobby.may_move(0)
    lobby.submit(Move {
      player: 0,
      number: u32(number),
      seen: 0,
      action: :remove(past_tip(1), :rope, 0),
    })
  }

  expect not lobby.may_move(0)
}

test "updates that a client hasn't been sent yet are all kept, in order, for that client" {
  var lobby = Lobby {}, tx = Tx.for_test()
  expect lobby.join() == 0 and lobby.join() == 1
  lobby.deliver(edit tx, Update { player: 0, frames: [1, 2] })
  lobby.deliver(edit tx, Update { player: 1, frames: [3] })
  lobby.deliver(edit tx, Update { player: 0, frames: [4] })
  expect lobby.take_outbox(0) == Outbox { frames: [1, 2, 4] }
  expect lobby.take_outbox(1) == Outbox { frames: [3] }
}

test "a client that falls too far behind gets a goodbye, and never an update after a gap" {
  var lobby = Lobby {}, tx = Tx.for_test()
  expect lobby.join() == 0
  lobby.deliver(edit tx, Update { player: 0, frames: List.filled(max_outbox_size, u8(0)) })
  lobby.deliver(edit tx, Update { player: 0, frames: [1] })
  expect lobby.take_outbox(0) == Outbox { frames: [0, 2, 0x87, 5], is_last: true }
  lobby.deliver(edit tx, Update { player: 0, frames: [2] })
  expect not lobby.has_output(0)
}
