// A player in a scene, who talks to the server over a simulated connection.
import server/scenarios { Checkpoint, checkpoint, write_bytes, write_bytes_until }
import /src/client { View, hello_v1, hello_v2 }
import /src/materials { Material }
import /src/moves { Action, Refusal }
import /src/space { Cell }

pub const no_key: List<u8> = List.filled(16, u8(0))

pub data Friend { name: Text, view: View = View {}, last_number: u32 = 0 }

pub fn join_v1(name: Str) -> Friend {
  var friend = Friend { name }
  friend.send(hello_v1)
  friend
}

pub fn join_v2(name: Str, key: [u8] = no_key, heard: u32 = 0) -> Friend {
  var friend = Friend { name }
  friend.send(hello_v2(key, heard))
  friend.last_number = friend.view.through
  friend
}

// Says hello on a new connection. The view then has only what came on that.
pub fn Friend.come_back(edit self, heard: u32) {
  again = join_v2("{@name}+", @view.key, heard)
  self = again
}

// Sends bytes, and applies what arrives in the next moment.
pub fn Friend.send(edit self, bytes: [u8]) {
  @view.receive(write_bytes(@name, bytes, 400ms).bytes())
}

// Sends bytes, and reads nothing that a tick has to say about them.
pub fn Friend.send_only(edit self, bytes: [u8]) {
  @view.receive(write_bytes_until(@name, bytes, 1ms, _ => false).bytes())
}

pub fn Friend.catch_up(edit self) { @send([]) }

// Applies all that arrives in this time, unless the connection is closed sooner.
pub fn Friend.watch(edit self, time: Duration) {
  @view.receive(write_bytes_until(@name, [], time, _ => false).bytes())
}

// Returns the frames for some moves, made on what this friend has seen so far.
pub fn Friend.predict(edit self, actions: [Action]) -> List<u8> {
  actions.flat_map(action => {
    @last_number += 1
    client.move_frame(@last_number, @view.tick, action)
  })
}

pub fn Friend.play(edit self, actions: [Action]) { @send(@predict(actions)) }

// Makes moves, and returns the moment that their verdict has come.
pub fn Friend.play_until_verdict(edit self, actions: [Action]) {
  @send_only(@predict(actions))
  while @view.through < @last_number { @send_only([]) }
}

// Makes moves with a *seen* of 0, and returns the refusal of each that's taken back.
pub fn Friend.play_blind(edit self, actions: [Action]) -> List<Refusal> {
  known = @view.take_backs.size
  @view.tick = 0
  @play_until_verdict(actions)
  @view.take_backs[known..].map(((_, refusal, _)) => refusal)
}

// Makes one move, and returns its refusal, or none if it was made. It mustn't have a cause.
pub fn Friend.refusal_of(edit self, action: Action) -> Refusal? {
  @play([action])
  expect @view.through == @last_number
  (_, refusal, cause) = @view.take_backs.last_where(it => it.0 == @last_number) else return none
  expect cause == 0
  refusal
}

pub fn Friend.pack(self) -> List<u16>? { @view.packs.get(try @view.seat) }

// Bob puts glass in this cell. Nobody else has heard of it until they next read.
pub fn bob_takes(cell: Cell) {
  var bob = join_v1("bob")
  bob.play([:gather(:glass, 1), :place(cell, :glass)])
  expect bob.view.through == 2 and bob.view.take_backs.is_empty()
}

// Replaces five blocks, in five regions, again and again. A round takes a little over a tick.
pub fn rebuilding(rounds: Int) -> List<Action> {
  var actions: List<Action> = [:gather(:plank, 9), :gather(:rope, 9)]
  cells = List.filled_by(5, at => Cell { x: 30, y: 4 * at, z: 31 })
  for cell in cells { actions.push(:place(cell, :plank)) }
  for round in 0..rounds {
    (before, after) = (Material.all[round % 2], Material.all[(round + 1) % 2])
    for cell in cells {
      actions.extend([:remove(cell, before, 0), :place(cell, after)])
    }
  }

  actions
}

// How long it is until this much time has passed since the checkpoint.
pub fn time_until(since: Checkpoint, time: Duration) -> Duration {
  time - Duration.from_ms(checkpoint().at - since.at)
}
