# The protocol, versions 1 and 2

Both sides send frames over one TCP connection. A frame is a `u16` size and then that many bytes,
of which the first is its kind. Numbers are unsigned and big-endian. Version 2 adds a way to come
back after a lost connection, and both versions play together.

The world is 64 cells along each axis, and y points up. A cell is x, y and z, each a `u8`.

## From the client
| Kind | Name | Fields |
|-|-|-|
| `01` | hello | the four bytes `TREE`, version `u8`; then in version 2, exactly: a key of 16 bytes, heard `u32` |
| `02` | place | number `u32`, seen `u64`, cell, material `u8` |
| `03` | remove | number `u32`, seen `u64`, cell, material `u8`, max falls `u16` |
| `04` | gather | number `u32`, seen `u64`, material `u8`, count `u16` |
| `05` | drop | number `u32`, seen `u64`, material `u8`, count `u16` |

The first frame has to be a hello, and the rest are *moves*. A version 1 hello may have more bytes
after its version, up to a size of 64, and those are ignored. A move's *number* has to be greater
than the one before, and the first has to be at least 1. *Seen* is the last tick that the client had
received when the player made the move.

- **Place** puts a block from your pack in an empty cell.
- **Remove** takes a standing block into your pack. It has to be of the material that you name, and
  either yours or placed by tick *seen*. *Max falls* is how many other blocks you're willing to
  bring down with it, and each of those has to be yours or placed by tick *seen* too. Send the number
  that you predict, so that a race can't bring down more.
- **Gather** takes blocks from the pile under the tree, which is where fallen blocks go, and
  **drop** gives them back. Both move all of *count* or nothing.

A server may give packs a *size*, which counts all materials together. A pack's *room* is that size
less what it has, or 0 if it has more. Only gathers are limited by it, and a gather of 0 is always
made. A removal takes its block even into a full pack, and a restart keeps a saved pack whole.

A refused placement leaves its block in your pack, where you had predicted room. So when a gather is
tried, the size counts as one more for each of your placements that's refused so far in this tick, or
was refused in a tick after the gather's *seen*. It never counts as more than twice the size. Those
refusals still count after you come back, but not after a restart, and never for your seat's next
player.

## From the server
| Kind | Name | Fields |
|-|-|-|
| `81` | welcome | your seat `u8`; count `u8`, and for each material: code `u8`, bears load `u8`, supply `u16`, reach in each wind `u8 × 3`; count `u8`, and for each limb of the tree: its lowest and highest cell |
| `82` | region | its lowest cell; then a material `u8`, or 0, for each of its 4 × 4 × 4 cells. x changes fastest, then z, then y |
| `83` | fell | to the end of the frame: a cell and a material `u8` for each block that fell |
| `84` | supplies | the pile's counts; then to the end of the frame: a seat `u8` and its pack's counts, for each player |
| `85` | verdict | through `u32`; then to the end of the frame: number `u32`, refusal `u8` and cause `u32` for each move to take back |
| `86` | tick | tick `u64`, wind `u8`, next wind `u8`, ticks until it comes `u32` |
| `87` | goodbye | reason `u8`: 1 bad frame, 2 wrong version, 3 full, 4 shutting down, 5 too slow to read, 6 silent, 7 replaced |
| `88` | return | in version 2 only: status `u8`, your key, and then the fields of a verdict |
| `89` | pack size | the size of every pack `u16`, from 1 to 4,000 |

Materials are 1 plank, 2 rope, 3 thatch and 4 glass. Winds are 0 calm, 1 breeze and 2 gale.
Counts are a `u16` for each material, in that order.
The server closes the connection after a goodbye.

If packs have a size, every welcome, in either version, is followed at once by a **pack size**. A
welcome without one means that packs have no limit. A restart may change the size or take it away.

The server runs 20 ticks a second, and sends an *update* for each tick that has news for you, or at
least once a second. An update is any regions, fell, supplies and verdict, in that order, and ends
with a tick frame. Apply it all at once.

- A **region** replaces all that you had there. The first update has every region with a block in it.
- **Fell** is for animation, since the regions already leave those blocks out.
- **Supplies** lists everyone who's playing, and is sent whenever any of it changes.

## Keeping your seat
If you send no whole move for 30 seconds, counted from the hello at first, you get goodbye 6. You
then leave as anyone does: your blocks stay, your pack goes back on the pile, and your seat is free.
Any valid move counts, even a refused one, and part of a frame doesn't. You aren't silent while a
move of yours is waiting for its tick, so the 30 seconds begin again at that tick.

To keep your seat while you only watch, gather 0 of any material, say every 10 seconds.

## Coming back
In a version 2 hello, send your *key*, or all zeros if you have none, and as *heard* the last
*through* that you applied. A **return** comes after the welcome and any pack size. Then comes the
first update, which is whole, like a newcomer's, and shows every move up to the return's *through*.

| Status | Name | Meaning |
|-|-|-|
| 0 | new | The key is unknown. You're seated as usual, with a fresh key. *Through* is 0 and the list is empty |
| 1 | back | You have the same key, seat and pack, and your blocks are still yours. *Through* is your last move that was judged. The list has each refused move above *heard*, with the refusal and cause that it first had |
| 2 | back with gaps | As 1, but the list is empty, because it would need more than your last 1,024 refusals |

Moves that you sent with numbers above *through* were never made and never will be, so you may send
them again. Numbers have to go on from above *through*.

When a version 2 connection ends for any reason but silence, you're *away*. Supplies still lists you,
and your seat counts towards a full server. Your 30 seconds of silence keep running, and begin again
when you come back or the server restarts. When they run out, you leave as anyone does, and your key
is forgotten for good.

A known key gets in even when every seat is taken. If its old connection is still open, that one gets
goodbye 7. Coming back gives no extra allowance in a tick. Whoever has your key can take your seat
and pack, and the server shows it to nobody else.

Don't come back after goodbye 7, and look for one in what has arrived before you take a failed send
for a lost connection. Move numbers belong to the key. So if you're cut off while another client uses
your key, you can't trust your return, whose *through* and list may be about that client's moves.

You may close a try that gets no answer, and make another. If a version 2 hello's connection has
already ended when the server reads it, with nothing sent after it, it takes no seat, replaces nobody
and restarts nobody's 30 seconds. Closing just your sending side counts as ending it.

A server that saves its game tells you nothing until that's on its disk. After a restart, it has the
same blocks, a fresh calm, and tick numbers above any that it sent before. Version 1 players have
left, version 2 players are away, and a move that's built on an earlier refusal may have cause 0. A
server that doesn't save begins again with a bare tree, and knows no keys.

## Predicting
Show the last update with your unsettled moves applied on top. A **verdict** settles all of your
moves up to number *through*: those that it lists moved no block, so take them back, and all the
others were made. Leave later predictions alone. Each gets its own verdict, since it may stand
without the moves that were refused.

A tick changes the wind, and then tries moves in the order they arrived. Then it tries these refused
moves again, in that order, until no more can be made:
- A placement, unless a later move by the same player has been made in its cell.
- A gather.
- A removal that was refused as *gone*, once its player's earlier placement in that cell is made.
- A removal that was refused as *would collapse*, in a round that follows one in which nothing was
  made. It isn't tried if it would take or bring down a block that a later move has placed.

All of that is one *hearing*. If it ends in a jam, the tick's moves are heard again from the start,
with some of them *put off*: those aren't tried again until nothing else can be made. Only the hearing
that's kept counts, and nobody is told of any other.
- **A knocked-down block in its replacement's cell.** A placement counts as knocked down if it was
  refused at its first try, and its player later places another block in that cell, with a removal
  between the two whose *max falls* isn't 0, and none in that cell. The first such block is its
  *replacement*. If a knocked-down placement was made and its replacement is refused as *occupied*, all
  of the knocked-down placements are put off. The new hearing is kept if it makes a replacement that
  was refused.
- **A block that was spent out of turn.** This is looked for next, in the hearing that's kept so far.
  If a player's removal is refused as *would collapse* and a placement of theirs of that material as
  *not carried*, their drops and placements of it that were made after that removal are put off,
  beside any that the kept hearing put off. These count as *not carried* at their first try, and even
  a drop is tried again. The new hearing is kept if it makes every move that the other did, and more.

  A way around isn't put off. To find those, take the blocks that stand, add in order each of that
  player's placements that's *not carried* or *unsupported* and would now have a chain, and take out
  the blocks of their *would collapse* removals. Then take out each of those later placements in turn,
  unless an earlier placement of theirs would lose its chain. One that has to stay is a way around.

A tick takes a player's moves until it has 64, with each removal counting as 16, and the rest wait
for the next tick.

| Refusal | Name | Meaning |
|-|-|-|
| 1 | occupied | The cell has a block, or is part of the tree |
| 2 | not carried | Your pack has too few of that material |
| 3 | unsupported | No valid chain would end at the block |
| 4 | gone | The block that you meant to remove isn't there |
| 5 | would collapse | More than *max falls* blocks would fall, or one that's neither yours nor placed by tick *seen* |
| 6 | pile too small | The pile has too few of that material |
| 7 | pack full | The gather is of more blocks than your pack has room for, by what its size counts as |

If several apply, the first of them is given. A move that's tried again gets the refusal of its last
try. So a gather that didn't fit gets *pile too small*, and not *pack full*, if a later move in its
tick has taken what it asked for.

*Cause* lets a client show a whole unwinding as one event. It's the number of the refused move that
began it, or 0 if this move wasn't built on one. A move is built on an earlier one whose refusal you
hadn't *seen*, if that would have given it a chain, an empty cell, the block to remove or blocks of
its material. That includes the cells and blocks that a refused removal's collapse would have freed.
*Would collapse* and *pack full* never have a cause. Use a cause only for show: it can be 0 if later
moves in the tick have changed what held things up, or if a lost block was to have fallen onto the
pile.

## The tree
The tree is always these nine limbs, which the welcome lists in this order. Each is a box of cells
that includes both corners. The first is the trunk, and every branch shares a face with it.

| Lowest cell | Highest cell |
|-|-|
| (31, 0, 31) | (33, 44, 33) |
| (34, 12, 32) | (46, 12, 32) |
| (32, 16, 34) | (32, 16, 45) |
| (20, 20, 32) | (30, 20, 32) |
| (32, 24, 21) | (32, 24, 30) |
| (34, 29, 32) | (42, 29, 32) |
| (32, 33, 34) | (32, 33, 41) |
| (24, 37, 32) | (30, 37, 32) |
| (32, 41, 25) | (32, 41, 30) |

## Support
A *chain of support* is a line of blocks, each sharing a face with the next, whose first block
shares a face with the tree. It's valid if every block but the last bears load, and the nth block's
material has a reach of at least n in the present wind. A block stands for as long as a valid chain
ends at it, and then it falls. The ground holds nothing up.
