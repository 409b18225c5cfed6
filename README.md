# Shared Treehouse Building

A binary TCP server for a cooperative building game. Up to 16 friends build on one tree, from a
shared supply of 4,000 blocks. A block stands only while a short enough chain of blocks joins it to
the tree, and gusts shorten that reach. Clients show their moves at once. Twenty times a second, the
server sends the regions that changed, and tells each player which predictions to take back.

| Material | Supply | Reach in a calm | in a breeze | in a gale | Holds others up |
|-|-:|-:|-:|-:|-|
| plank | 2,000 | 10 | 9 | 7 | yes |
| rope | 600 | 16 | 11 | 6 | yes |
| thatch | 1,000 | 12 | 10 | 8 | no |
| glass | 400 | 7 | 7 | 5 | no |

## Running it

    stet build
    tmp/main --listen 127.0.0.1:7000 --calm 5 --data data --pack 200

`--calm` is the average number of seconds between gusts, which is 30 by default. `--data` is the
folder to keep the game in, and without it nothing is written. `--pack` is how many blocks each pack
has room for, from 1 to 4,000. It isn't saved, and without it packs have no limit.

In another terminal, watch two friends build a hut on a bare tree, race for a cell and sit out a
gust, and get a picture of it. The hut's builder needs room for 134 blocks.

    python3 demo/play.py 127.0.0.1:7000 tmp/treehouse.svg

[PROTOCOL.md](PROTOCOL.md) says how to write a client, and demo/client.py is a small one. A player
who sends no move for 30 seconds loses their seat, so that client gathers 0 planks while it watches.
If its connection is lost, it comes back by itself and resends the moves that weren't judged.
But once goodbye 7, *replaced*, has reached it, every send or read ends with that.
There's no sign-in or encryption, so listen only where your friends alone can connect.

## Saving
With `--data`, nobody is told of a tick until it's on the disk, so a kill or a power cut undoes
nothing that a player has heard of. A restart carries on from there, in a fresh calm.

The folder has one file, `treehouse`, which is replaced whole after each tick that changes anything.
It's about 210 KB with every block standing and every seat's refusals kept. A copy of it is a
backup, even while the server runs. It has the players' keys, so only its owner may read it.

If the folder is unusable, damaged or in use by another server, or if a save fails, the server says
why and exits with 1. To give up on a damaged game, remove the file.

Games that were saved before there was a `--pack` still open. But a build from back then takes a save
for damaged if it has a *pack full* refusal in it.

## Limits
The numbers here and below are those of NOTES.md's rules.

- **(4)** A placement waits for support only within its own tick. A way around that's past the
  player's allowance for that tick saves nothing.
- **(4)** If a removal is refused, the player's next blocks may be confirmed on the old block that
  they meant to replace. Those win, and the replacement stays refused.
- **(4)** A removal that needed the lost block, and has no way around, stays refused. So do the
  placements that needed its cell or its block. If there's then one block for two placements, the one
  that had a chain first keeps it, even if it was sent later.
- **(4)** A knocked-down block gives way to its replacement only if it was placed late in that same
  tick, and the replacement can be made without it. What needed the knocked-down block is then
  refused with it. One that was already standing stays, if a later move holds it up before its removal
  is made.
- **(4)** A move that spent a waiting placement's block is put off only if that costs nobody a move. So
  it saves nothing if a friend's later move wants its cell, if the way around itself needs the removed
  block, or if a move that's put off for another such jam in that tick, anyone's, would be lost.
- **(4)** A drop that counted on a refused removal or gather isn't tried again. Its blocks stay in the
  pack, and may crowd out a gather and the placements that needed it.
- **(4, 14)** With `--pack N`, each refused placement that a player hasn't heard of makes room for one
  more block, but only up to 2N in all. Those refusals still count after coming back, but not after a
  restart, and never for the seat's next player. Past that, a gather that needed the room is refused,
  and so is a placement that needed its blocks.
- **(7)** Among the blocks that a player has seen or placed, *max falls* is only a count. So after a
  race, others of those may fall than the ones that the player expected.
- **(10)** The disk has to keep what it has synced, and rename a file in one step, which FAT doesn't.
  A folder whose file has been removed looks like a new one.
- **(11)** The server keeps a player's last 1,024 refusals. One who has missed more comes back with
  status 2, and isn't told which of those moves were made. Nor is one whose 30 seconds have run out.
- **(11)** Move numbers belong to the key, and not to a client. So a client that's cut off while
  another uses its key, and never gets its goodbye 7, can't trust its return: *through* may count the
  other's moves as its own.
- A try that a client has given up on is ignored only if its close has reached the server by the time
  that its hello is read. A close that hasn't can't count, so that try can still take a seat for 30
  seconds, or replace its player's newer connection.
- **(12)** Keys aren't encrypted, so whoever can watch the network can take one.
- **(13)** Only gathers are limited. A player who places blocks, gathers more and then removes the
  first ones can still end up with any number. One who has placements refused on purpose can gather
  up to 2N.

## What's proved
The proofs of rules 1 to 7, 13 and 14 cover a whole tick, `Game.play`, for any moves that reach it. They
stop at what there is to tell the players, before that's turned into bytes.

- **(1)** Every standing block has a valid chain of support, in the wind forecast for that tick.
- **(2)** A removal or a gust brings down exactly the blocks that have no chain left, and those are
  the ones listed as fallen. No other move brings any down. So a confirmed placement stands at the
  end of its tick, unless a removal in that tick took it or brought it down.
- **(3)** For each material, the blocks standing, fallen and carried always add up to the starting
  supply. A pack changes by just its player's confirmed moves, until they leave and it's emptied.
- **(4)** Part of this rule is proved. A refused placement still couldn't be made after the tick's
  other moves, unless a later move by its player was made in that cell. Nor could a refused gather.
  Nor could a removal refused as *would collapse*, without undoing a later placement. That's judged
  before the packs of those who leave in that tick go back on the pile.
- **(4)** If a player places a block and removes it in the same tick, the removal is never refused as
  *gone* just because it was tried before the block was placed.
- **(5)** A tick changes the wind, tries each move in the order it was given them, and does nothing
  else to the blocks but try refused moves again. At each try, a move is made exactly when
  PROTOCOL.md allows it. Otherwise it changes nothing, and is refused for a reason that was true at
  that try. The one exception is a move that's held back, which changes nothing then, and is always
  made later in that tick. If a tick is heard again, this is all true of the hearing that's kept, and
  the others leave the blocks alone.
- **(5)** A verdict lists exactly that player's refused moves, with their reasons. If their numbers
  count up, *through* is their last move in the tick, a listed move was never made, and any other was
  made exactly once.
- **(5)** A cause is one of that player's own refused moves, never one of whoever had the seat before.
- **(6)** A client that has the last tick's blocks, or a newcomer with none, has this tick's once it
  has applied the regions that were worked out for it.
- **(7)** No move takes or brings down a friend's block that was placed after the last tick that its
  client says it has seen, even when it's tried again.
- **(10)** A save has every block, with its builder and its tick, and each version 2 player's key,
  pack and kept verdicts. Its bytes read back as the same save, and restoring that always succeeds,
  with those same things and a tick number that's no lower. Nothing floats in a restored game, and
  its supplies add up.
- **(11)** A player's record keeps the last 1,024 refusals that it's given, unchanged. They come back
  with status 1 exactly when it has forgotten none above their *heard*, and the return then lists just
  the refusals above that.
- **(12)** A hello gets a seat that's taken only if it has that seat's key, and a key whose player
  hasn't left always gets in.
- **(13)** Unless a removal by its player is made in it, a tick takes a pack no further than its size,
  plus one for each of their placements that it ends up refusing, and each remembered one that they
  hadn't seen. Only a player's own refused placements are remembered, and a newcomer or a restored game
  has none. So a newcomer who only gathers never passes the size. No tick changes the size, and a
  restored game has the size that it's given, with its packs whole. A gather of 0 is always made.
- **(14)** No gather takes a pack past twice its size, whatever *seen* says.
- Working out a collapse, and judging a tick's moves, come to an end.
- The server's own code can't index out of range. Nor can it overflow, except in a counter that goes
  up one at a time, like the tick number. Six assumptions, such as that a connected player has a seat,
  aren't proved, but are checked as it runs.

It isn't proved that a placement is refused only if it depended on a lost one, which is the rest of
rule 4. Limits, above, has the races that are known to break it.

## What's only tested
- The tree's shape (9) and the table of reaches, which the proofs take as given.
- The frames, which of them each player is sent, and so that clients really see the same treehouse.
- The lobby and the connections: that moves reach a tick in the order they arrived, that their
  numbers count up, and that no update is lost on its way out.
- That each tick is saved before anyone hears of it, that a save outlasts a crash, and that damage is
  noticed (10).
- That each verdict reaches its player's record, that no move is made twice or after a return has
  disowned it, and that a replaced connection can do no more (11).
- That a try which was given up on changes nothing.
- That keys are fresh, go to nobody else, and open the same seats after a restart (12).
- That `--pack` sets the size, that a newcomer's pack is empty, and that coming back adds nothing to
  it (13).
- Who is sent away as silent or runs out of time while away, and when (8). What then becomes of
  their pack is proved, as for anyone who leaves.
- That refused placements from earlier ticks are remembered with the right ticks, so that a full pack
  cancels nothing (4).
- When a tick is heard again, which moves are put off, and that this saves a replacement or a waiting
  placement (4).
- That the demo's client ends once it has been replaced (11).
- That a move isn't tried again where PROTOCOL.md says that it would undo a later one.
- Which move is named as a cause, and that the search for a cause comes to an end.
- How long calms and gusts last.

src/game.tests plays drawn ticks, and compares what each player reads in the bytes with a plain
model of the game in src/model.tests. src/referee.tests races two players who predict every kind of
move, upsets one who is altering a treehouse, and checks rule 4. src/races.tests draws knock-downs
and reused blocks all over the tree, and checks it against what their player predicted.

src/main.tests draws when players move and freeze, and test/silence.py freezes one on the real clock.
src/main.tests also cuts a burst of moves at drawn moments, and kills the server, cuts the power or
fails the disk at each of its writes. test/restarts.py kills the built server under the demo's client,
test/stall.py holds it up while clients give up on their tries, test/replaced.py takes a client's key
to another, and test/version1.py plays version 1 against it.

test/load.py fills every seat, builds with the whole supply, and checks the rules through races and
gusts, with saving on. Ticks stay at 50 ms there, and on a simulated disk whose syncs take 200 ms.
Players who set out to slow it can. With all 16 asking without pause to remove the one block under a
1,700-block house, a tick took 190 to 330 ms, and the server used 11 MB. It took a second when 13
did so while ten other removals were made one by one on a later try. One player alone added about 20
ms of work to a tick. Those removals were over their *max falls*. Ones that were refused for an
unseen block made a tick about a quarter longer, and each later try costs them twice as much. A
tick is heard at most three times, and each hearing costs as much as the first. When those 16 also had
every tick heard twice, it took 550 to 650 ms, and the server used 15 MB.

## Where things are
In src/, from the rules outward:
- **materials, space, tree, weather** and **moves** define the game's terms.
- **structure** has support and collapse, and **world** adds supplies and makes one move.
- **referee** judges a tick's moves, **verdicts** reports on them, and **losses** finds their causes.
  **jams** finds the moves to put off when a tick is heard again, and **history** has the terms that
  claims use for what happened in a tick.
- **game** runs one tick, with **regions** and **encode** for its updates. **members** has what it
  remembers for those who come back, and **saved** what it keeps for a restart. None of these waits.
- **storage** keeps the saved game in its folder.
- **talk** handles a connection, with **decode**. **lobby** sits between it and the ticks in **main**.

saved/ records the types in a save, so that a later build can't stop reading old ones unnoticed.
