import ./plain { past_tip }

test "a seat is free again only once the game has heard that its player left" {
  var lobby = Lobby {}
  for player in 0..max_players { expect lobby.join() == player }
  lobby.leave(3)
  expect lobby.join() is none

  arrivals = lobby.take_arrivals()
  expect arrivals.joined.size == max_players and arrivals.left == [3]
  expect lobby.join() == 3
  expect lobby.take_arrivals() == Arrivals { joined: [3] }
}

test "each player has their own allowance of moves for a tick" {
  var lobby = Lobby {}
  expect lobby.join() == 0 and lobby.join() == 1
  for number in 1..=64 {
    lobby.submit(Move { player: 0, number: u32(number), seen: 0, action: :gather(:rope, 1) })
  }

  expect not lobby.may_move(0) and lobby.may_move(1)
  expect lobby.take_arrivals().moves.map(move => Int(move.number)).is_sorted()
  expect lobby.may_move(0)
}

test "four removals use up the allowance" {
  var lobby = Lobby {}
  expect lobby.join() == 0
  for number in 1..=4 {
    lobby.submit(Move {
      player: 0,
      number: u32(number),
      seen: 0,
      action: :remove(past_tip(1), :rope, 0),
    })
  }

  expect not lobby.may_move(0)
}

test "a client that falls too far behind gets a goodbye, and never an update after a gap" {
  var lobby = Lobby {}, tx = Tx.for_test()
  expect lobby.join() == 0
  lobby.deliver(edit tx, Update { player: 0, frames: List.filled(max_outbox_size, u8(0)) })
  lobby.deliver(edit tx, Update { player: 0, frames: [1] })
  expect lobby.take_outbox(0) == Outbox { frames: [0, 2, 0x87, 5], is_last: true }
  lobby.deliver(edit tx, Update { player: 0, frames: [2] })
  expect not lobby.has_output(0)
}
