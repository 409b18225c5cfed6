# Notes

## Rules that must always hold
1. Nothing floats. After every tick, each standing block has a valid chain of support to the tree.
2. Nothing falls that still has such a chain.
3. No block is lost or copied. For each material, the blocks standing, fallen and carried add up to
   the starting supply.
4. Within README.md's limits, refusing one of my placements never cancels a later one that can stand
   without it, even when my pack is full.
5. I'm told exactly which of my moves to take back, and a move that's taken back moved no block. It may
   still bear on the order in which the others are made.
6. Once I've applied a tick's update, I see the same treehouse as the server and all my friends.
7. My removal never takes or brings down a friend's block that I haven't seen.
8. A silent player's seat and pack come free, and a player who keeps sending moves is never sent away
   as silent.
9. The tree has just the limbs that PROTOCOL.md lists, since players plan around it.
10. With saving on, whenever the server dies, it restarts with all that any player was told, and rules
    1 and 3 still hold.
11. However often I come back, none of my moves is made twice, and with status 1 I know exactly which
    were made, unless another client has used my key meanwhile.
12. Only my key gets my seat and pack, and it's never shown to anyone else.
13. With `--pack N`, no gather takes my pack past 2N, whatever *seen* says. A newcomer who does nothing
    but gather never carries more than N blocks, however often they come back.

## Other rules that a player would notice
### Building
- The whole supply starts on the pile, which can be reached from anywhere.
- The trunk supports blocks just as a branch does.
- The tree's sway is the wind that clients are told of. No cell ever moves.
- A calm lasts from half to one and a half times `--calm`. A gust lasts 2 to 5 seconds, and one in
  three is a gale.
- A block that was knocked down and replaced in the tick of a lost race may be refused, and not made
  and fallen. Its refusal is then that of its first try, and it stays in its player's pack.
- A cause may be 0 where PROTOCOL.md says so. It's looked for among a player's last 256 refusals only,
  and fewer if those would have brought down more than 4,000 blocks in all.

### Packs, with `--pack N`
- Each welcome is followed by the size.
- A gather that doesn't fit is refused as *pack full*, with cause 0, unless the pile is too small as
  well. It's tried again within its tick.
- The placements that stretch a pack for a gather are those of its player's that are refused so far in
  this tick, even if they were sent after it, or were refused in a tick after its *seen*. The reason
  doesn't matter. A pack that a stretch, a removal or a restart has left with more than N has no room
  until it's below its stretched size.

### Seats and connections
- A frame that isn't a valid move ends the connection. That includes a cell outside the world, an
  unknown material and a number that doesn't count up. So does a wait of 60 seconds for the hello,
  and then there's no goodbye.
- A player who reads nothing for 10 seconds while the server is waiting to send, or falls 1 MB
  behind, loses their connection. In version 1 they lose their seat with it.
- If a player's 30 seconds of silence run out while the server is waiting to send to them, their
  connection is reset, since there's no room for a goodbye. But nothing is read during that wait, so
  any bytes that arrive in it are taken for a move until it ends.
- When a player leaves, their blocks stay up, and moves that had no verdict yet may or may not be made.
  Whoever connects without a known key is a new player, and the blocks that were built from their seat
  before they took it aren't theirs.

### Coming back
- Once seated, a version 2 player whose connection ends for any reason but silence is away, even if
  they never got their key. They keep their seat and pack until their 30 seconds of silence run out,
  and those begin again when they come back.
- After a restart with `--data`, tick numbers skip ahead. Version 1 players have left, and version 2
  players are away, with all of their 30 seconds.
- Moves that are still waiting for their tick when their player comes back are never made, but they
  count towards that tick's allowance.
- A replaced connection gets none of the updates that were still waiting for it. The demo's client then
  counts its unsettled moves as unknown.
- A version 2 hello is ignored if its connection has already ended when the server reads it, with
  nothing sent after it. It takes no seat, replaces nobody and restarts nobody's 30 seconds.
