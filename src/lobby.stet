// Passes moves from the connections to the game, and updates back. This is all the state that tasks
// share, since the game itself belongs to the task that runs its ticks.
import shared_state { Queue, SharedState, Table, Tx, Visitor }
import tasks
import ./encode
import ./game { Arrivals, Update }
import ./moves { Action, Move, Player, max_players }

// Once a player has spent this much, their further moves stay unread until the next tick. So nobody
// can crowd out the others.
const allowance_per_tick = 64

// Even a refused removal may have had to work out the collapse of a whole treehouse.
fn cost(action: Action) -> Size {
  if action is :remove(_, _, _) { 16 } else { 1 }
}

// A client that falls further behind than this is disconnected. It's several times the size of the
// largest update.
pub const max_outbox_size = 1 << 20

// A player who makes no move for this long is sent away, so that a frozen client can't keep a seat
// and a pack.
const max_silence = 30s

const output_added = tasks.Notify.new()

pub shared port Shared = SharedState<Lobby>

// What a client has yet to be sent. If `is_last` is set, its connection ends after that.
pub data Outbox { frames: List<u8> = [], is_last: Bool = false }

// A seat stays taken until the game has heard that its player left, so that the next player in it
// can't inherit a pack or a verdict.
data Seat {
  heard_at: MonotonicTime,  // when the player joined, or a tick last took a move of theirs
  is_new: Bool = true,
  has_left: Bool = false,
  spent_this_tick: Size = 0,
  outbox: Outbox = Outbox {},
}

pub type Lobby { seats: Table<Player, Seat> = Table(), moves: Queue<Move> = Queue() }

fn Lobby.visit_tables(edit self, edit visitor: Visitor) {
  @seats.visit(edit visitor)
  @moves.visit(edit visitor)
}

pub fn new() -> SharedState<Lobby> { shared_state.new(Lobby {}, Lobby.visit_tables) }

// This is woken when there's something in the player's outbox.
pub fn doorbell(player: Player) -> tasks.Notify { output_added.derive(player) }

// Returns none if every seat is taken.
pub fn Lobby.join(edit self) -> Player? {
  for player in 0..max_players {
    if not @seats.has(player) {
      @seats.put(player, Seat { heard_at: Clock.monotonic() })
      return player
    }
  }

  none
}

pub fn Lobby.leave(edit self, player: Player) { @seats.at_to_edit(player).has_left = true }

pub fn Lobby.may_move(self, player: Player) -> Bool {
  @seats.at(player).spent_this_tick < allowance_per_tick
}

// How much longer the player may go without a move. It doesn't run down while one of theirs is
// waiting for its tick.
pub fn Lobby.time_left(self, player: Player) -> Duration {
  seat = @seats.at(player)
  if seat.spent_this_tick > 0 { return max_silence }
  seat.heard_at + max_silence - Clock.monotonic()
}

pub fn Lobby.submit(edit self, move: Move) {
  if not @may_move(move.player) {
    panic("only a player's own connection spends their allowance")
  }

  @seats.at_to_edit(move.player).spent_this_tick += cost(move.action)
  @moves.push_back(move)
}

pub fn Lobby.take_arrivals(edit self) -> Arrivals {
  var arrivals = Arrivals {}
  while @moves.pop_front() is some(move) { arrivals.moves.push(move) }
  for player in @seats.keys().sorted() {
    edit seat = @seats.at_to_edit(player)
    if seat.spent_this_tick > 0 { seat.heard_at = Clock.monotonic() }
    seat.spent_this_tick = 0
    if replace(edit seat.is_new, false) { arrivals.joined.push(player) }
    if seat.has_left { arrivals.left.push(player) }
  }

  for player in arrivals.left { @seats.remove(player) }
  arrivals
}

pub fn Lobby.deliver(edit self, edit tx: Tx, update: Update) {
  edit outbox = @seats.at_to_edit(update.player).outbox
  if outbox.is_last { return }
  if outbox.frames.size + update.frames.size > max_outbox_size {
    outbox = Outbox { frames: encode.goodbye(:too_slow), is_last: true }
  } else {
    outbox.frames.extend(update.frames)
  }

  tx.wake_all(doorbell(update.player))
}

pub fn Lobby.has_output(self, player: Player) -> Bool {
  not @seats.at(player).outbox.frames.is_empty()
}

pub fn Lobby.take_outbox(edit self, player: Player) -> Outbox {
  edit outbox = @seats.at_to_edit(player).outbox
  Outbox { frames: replace(edit outbox.frames, []), is_last: outbox.is_last }
}
