# Notes

## Open questions about the spec
- **Should a treehouse outlive the server?** The spec says nothing of saving, so the world is kept
  in memory, and a restart begins with a bare tree.
- **Who counts as a friend?** The spec has no sign-in, so anyone who can reach the port may play,
  and may take down anyone's blocks.
- **Does every material hold others up?** If so, whoever won a race for a cell would always hold up
  the loser's later blocks, and nothing would ever unwind. So thatch and glass hold nothing up.
- **How long may a placement wait for support?** Until the end of the tick that it arrives in. Any
  other placement in that tick can save it, but not one that arrives in a later tick. That goes for
  one that was sent in the same burst too, if it's past the player's allowance for a tick.
- **Which wins, a replacement or what's built on it?** If a removal is refused, the player's next
  blocks may be confirmed on the old block that they meant to replace. The removal is then never
  made, even if the rest of the tick makes up for the lost race, and so the replacement is refused.
  Saving it too would mean holding those blocks back, and judging the tick in another order.
- **Where is the supply before anyone carries it?** The spec allows only standing, fallen and
  carried, so it starts as fallen, in one pile under the tree.

## Rules that must always hold
1. Nothing floats. After every tick, each standing block has a valid chain of support to the tree.
2. Nothing falls that still has such a chain.
3. No block is lost or copied. For each material, the blocks standing, fallen and carried add up to
   the starting supply.
4. Refusing one of my placements never cancels a later one that can stand without it.
5. I'm told exactly which of my moves to take back, and a move that's taken back changed nothing.
6. Once I've applied a tick's update, I see the same treehouse as the server and all my friends.
7. My removal never takes or brings down a friend's block that I haven't seen.
8. A silent player's seat and pack come free, with no block lost or copied, and a player who keeps
   sending moves is never sent away as silent.
9. The tree has just the limbs that PROTOCOL.md lists, since players plan around it.

## Other rules that a player would notice
- The trunk supports blocks just as a branch does.
- The tree's sway is the wind that clients are told of. No cell ever moves.
- A calm lasts from half to one and a half times `--calm`. A gust lasts 2 to 5 seconds, and one in
  three is a gale.
- The pile can be reached from anywhere, and a pack has no limit.
- When a player leaves, their blocks stay up and their pack goes back on the pile. Moves that had no
  verdict yet may or may not be made. Whoever reconnects is a new player, and the blocks
  that were built from their seat before they took it aren't theirs.
- A player who reads nothing for 10 seconds while the server is waiting to send, or falls 1 MB
  behind, loses their seat.
- If a player's 30 seconds of silence run out while the server is waiting to send to them, their
  connection is reset, since there's no room for a goodbye. But nothing is read during that wait, so
  any bytes that arrive in it are taken for a move until it ends.
- A frame that isn't a valid move ends the connection. That includes a cell outside the world, an
  unknown material and a number that doesn't count up. So does a wait of 60 seconds for the hello,
  and then there's no goodbye.
- A cause is looked for among a player's last 256 refusals only, and fewer if those would have
  brought down more than 4,000 blocks in all.
