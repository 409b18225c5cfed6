// Passes moves from the connections to the game, and updates back. This is all the state that tasks
// share, since the game itself belongs to the task that runs its ticks.
import sha256
import shared_state { Queue, SharedState, Table, Tx, Visitor }
import tasks
import ./encode
import ./game { Arrivals, Greeting, Update }
import ./members { Key }
import ./moves { Action, Move, Player, max_players }
import ./saved { SavedPlayer }

// Once a player has spent this much, their further moves stay unread until the next tick. So nobody
// can crowd out the others.
const allowance_per_tick = 64

// Even a refused removal may have had to work out the collapse of a whole treehouse.
fn cost(action: Action) -> Size {
  if action is :remove(_, _, _) { 16 } else { 1 }
}

// A client that falls further behind than this is disconnected. It's several times the size of the
// largest update.
pub const max_outbox_size = 1 << 20

// A player who makes no move for this long is sent away, so that a frozen client can't keep a seat
// and a pack.
const max_silence = 30s

const output_added = tasks.Notify.new()
pub const tick_published = tasks.Notify.new()

pub shared port Shared = SharedState<Lobby>

// What a client has yet to be sent. If `is_last` is set, its connection ends after that.
pub data Outbox { frames: List<u8> = [], is_last: Bool = false }

// One connection's hold on a seat, which it loses if its player comes back on another.
pub data Visit {
  player: Player,
  id: Int,
  through: u32,  // the player's last move from before this visit that a tick took
}

// A seat stays taken until the game has heard that its player left, so that the next player in it
// can't inherit a pack or a verdict.
data Seat {
  heard_at: MonotonicTime,     // when the player joined or came back, or a tick last took a move
  key: Key? = none,            // A version 1 player has none.
  visit_id: Int? = none,       // This is none while the player is away.
  greeting: Greeting? = none,  // a hello that the game has yet to answer
  ticks_before: Int = 0,       // The updates of this many ticks were for earlier visits.
  through: u32 = 0,
  is_new: Bool = true,
  has_left: Bool = false,
  spent_this_tick: Size = 0,
  outbox: Outbox = Outbox {},
}

// How much longer the player may go without a move. It doesn't run down while one of theirs is
// waiting for its tick.
fn Seat.time_left(self) -> Duration {
  if @spent_this_tick > 0 { return max_silence }
  @heard_at + max_silence - Clock.monotonic()
}

fn Seat.opens_to(self, key: Key) -> Bool {
  not @has_left and @key is some(own) and sha256.constant_time_eq(own, key)
}

pub type Lobby {
  seats: Table<Player, Seat> = Table(),
  moves: Queue<Move> = Queue(),
  visit_count: Int = 0,
  // These count this run's ticks. A tick's updates are published once it has been saved.
  pub readonly ticks_begun: Int = 0,
  pub readonly ticks_published: Int = 0,
}

fn Lobby.visit_tables(edit self, edit visitor: Visitor) {
  @seats.visit(edit visitor)
  @moves.visit(edit visitor)
}

// The saved players begin away, with all of their time left.
pub fn new(players: Map<Player, SavedPlayer> = Map()) -> SharedState<Lobby> {
  var lobby = Lobby {}
  for player, kept in players {
    lobby.seats.put(player, Seat {
      heard_at: Clock.monotonic(),
      key: kept.member.key,
      through: kept.member.through,
      is_new: false,
    })
  }

  shared_state.new(lobby, Lobby.visit_tables)
}

// This is woken when there's something in the player's outbox, or their spent allowance is renewed.
pub fn doorbell(player: Player) -> tasks.Notify { output_added.derive(player) }

// Seats whoever sent a hello, with no greeting for version 1. Returns none if they need a new seat
// and every one is taken.
pub fn Lobby.join(edit self, edit tx: Tx, greeting: Greeting? = none) -> Visit? {
  // Only its own key gets a seat that's taken.
  claim if result is some(visit) and (old @seats).get(visit.player) is some(seat) {
    greeting is some(given) and seat.key == given.key and not seat.has_left
  }

  // A known key always gets in, even when every seat is taken.
  claim every player: Player {
    if (old @seats).get(player) is some(seat) and greeting is some(given) {
      if seat.key == given.key and not seat.has_left {
        result is some(visit) and (old @seats).has(visit.player)
      }
    }
  }

  if greeting is some(given) and @seat_for(given.key) is some(player) {
    // The game's answer will say that these weren't judged, so they never may be.
    @moves.retain(move => move.player != player)
    tx.wake_all(doorbell(player))
    return @begin_visit(player, given)
  }

  for player in 0..max_players {
    if not @seats.has(player) {
      key = if greeting is none { none } else { some(members.fresh_key()) }
      @seats.put(player, Seat { heard_at: Clock.monotonic(), key })
      return @begin_visit(player, key.map(fresh => Greeting { key: fresh, heard: 0 }))
    }
  }

  none
}

fn Lobby.seat_for(self, key: Key) -> Player? {
  for player in 0..max_players {
    if @seats.get(player) is some(seat) and seat.opens_to(key) { return player }
  }

  none
}

// What the player has spent in this tick stays spent.
fn Lobby.begin_visit(edit self, player: Player, greeting: Greeting?) -> Visit {
  @visit_count += 1
  edit seat = @seats.at_to_edit(player)
  seat.heard_at = Clock.monotonic()
  seat.visit_id = @visit_count
  seat.greeting = greeting
  seat.ticks_before = @ticks_begun
  seat.outbox = Outbox {}
  Visit { player, id: @visit_count, through: seat.through }
}

// Returns none if the visit has been replaced.
fn Lobby.seat_of(self, visit: Visit) -> read Seat? {
  seat = try @seats.get(visit.player)
  if seat.visit_id == visit.id { seat } else { none }
}

// A player who has a key and some time left is then away, and any other has left.
pub fn Lobby.end_visit(edit self, visit: Visit) {
  if @seat_of(visit) is none { return }
  edit seat = @seats.at_to_edit(visit.player)
  seat.visit_id = none
  seat.outbox = Outbox {}
  seat.has_left = seat.key is none or seat.time_left() <= 0s
}

pub fn Lobby.may_move(self, visit: Visit) -> Bool {
  @seat_of(visit) is some(seat) and seat.spent_this_tick < allowance_per_tick
}

// A visit that has been replaced can't end in silence.
pub fn Lobby.time_left(self, visit: Visit) -> Duration {
  seat = @seat_of(visit) else return max_silence
  seat.time_left()
}

pub fn Lobby.submit(edit self, visit: Visit, move: Move) {
  if move.player != visit.player or not @may_move(visit) {
    panic("only a player's own connection spends their allowance")
  }

  @seats.at_to_edit(move.player).spent_this_tick += cost(move.action)
  @moves.push_back(move)
}

pub fn Lobby.take_arrivals(edit self, edit tx: Tx) -> Arrivals {
  @ticks_begun += 1
  var arrivals = Arrivals {}
  while @moves.pop_front() is some(move) { arrivals.moves.push(move) }
  for player in @seats.keys().sorted() {
    edit seat = @seats.at_to_edit(player)
    if arrivals.moves.last_where(move => move.player == player) is some(last) {
      seat.through = last.number
    }

    if seat.spent_this_tick > 0 { seat.heard_at = Clock.monotonic() }
    if seat.spent_this_tick >= allowance_per_tick { tx.wake_all(doorbell(player)) }
    seat.spent_this_tick = 0
    if replace(edit seat.is_new, false) { arrivals.joined.push(player) }
    if seat.greeting.take() is some(greeting) { arrivals.greetings[player] = greeting }
    if seat.has_left or (seat.visit_id is none and seat.time_left() <= 0s) {
      arrivals.left.push(player)
    }
  }

  for player in arrivals.left { @seats.remove(player) }
  arrivals
}

// Passes on the updates of the oldest tick that's still unpublished. Seats may have changed hands
// while it was being saved.
pub fn Lobby.publish(edit self, edit tx: Tx, updates: [Update]) {
  @ticks_published += 1
  for update in updates {
    if @seats.get(update.player) is some(seat) and seat.ticks_before < @ticks_published {
      @deliver(edit tx, update)
    }
  }

  tx.wake_all(tick_published)
}

pub fn Lobby.deliver(edit self, edit tx: Tx, update: Update) {
  edit seat = @seats.at_to_edit(update.player)
  if seat.visit_id is none or seat.outbox.is_last { return }
  if seat.outbox.frames.size + update.frames.size > max_outbox_size {
    seat.outbox = Outbox { frames: encode.goodbye(:too_slow), is_last: true }
  } else {
    seat.outbox.frames.extend(update.frames)
  }

  tx.wake_all(doorbell(update.player))
}

pub fn Lobby.has_output(self, visit: Visit) -> Bool {
  seat = @seat_of(visit) else return true
  not seat.outbox.frames.is_empty()
}

pub fn Lobby.take_outbox(edit self, visit: Visit) -> Outbox {
  if @seat_of(visit) is none {
    return Outbox { frames: encode.goodbye(:replaced), is_last: true }
  }

  edit outbox = @seats.at_to_edit(visit.player).outbox
  Outbox { frames: replace(edit outbox.frames, []), is_last: outbox.is_last }
}
