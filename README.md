# Shared Treehouse Building

This is the server for a small game in which up to 16 friends build treehouses on one tree. They
gather blocks from a shared pile into their packs, and place them on the tree or on each other. A
block stands only while a short enough chain of blocks joins it to the tree. Gusts shorten that
reach, and whatever falls goes back on the pile.

| Material | Supply | Reach in a calm | in a breeze | in a gale | Holds others up |
|-|-:|-:|-:|-:|-|
| plank | 2,000 | 10 | 9 | 7 | yes |
| rope | 600 | 16 | 11 | 6 | yes |
| thatch | 1,000 | 12 | 10 | 8 | no |
| glass | 400 | 7 | 7 | 5 | no |

A client shows its player's moves at once, so two friends can both think that they got the same
cell. The server settles that twenty times a second, in a step that's called a *tick*. It makes or
refuses each move, tells everyone what changed, and tells each player which moves to take back. If a
block was built on one that lost its race, it stays up as long as something else can hold it.

## Running it
Build the server and start it, with a gust every few seconds:

    stet build
    tmp/main --listen 127.0.0.1:7000 --calm 5

Then run the demo in another terminal. Two friends build a hut, race for a cell and sit out a gust,
and it draws the result in tmp/treehouse.svg.

    python3 demo/play.py 127.0.0.1:7000 tmp/treehouse.svg

The demo needs a bare tree. To see it again, stop the server with Ctrl-C and start it afresh.

| Option | What it sets |
|-|-|
| `--listen HOST:PORT` | Where clients connect, over TCP. This one is required. |
| `--calm SECONDS` | The average time between gusts, from 1 to 86,400. It's 30 by default. |
| `--data FOLDER` | Where the game is saved. Without it, nothing is written, and each start is a new game. |
| `--pack N` | How many blocks a pack has room for, of all materials together, from 1 to 4,000. It isn't saved, and without it packs have no limit. |

The server exits with 2 if an option is bad, and with 1 for any other failure, such as a port that's
in use. There's no sign-in or encryption, so listen only where your friends alone can connect.

## Writing a client
[PROTOCOL.md](PROTOCOL.md) describes the binary protocol, and demo/client.py is a small client to
copy from. In version 2 of the protocol, each player gets a secret *key*, which brings them back to
their seat and pack after a lost connection. Version 1 has no keys, and both can play together.

A player who sends no move for 30 seconds loses their seat, so the demo's client gathers 0 planks
while it watches. If its connection is lost, it comes back by itself and resends the moves that the
server never judged. Once it has been told that another client is using its key, it ends for good.

## Saving
With `--data`, nobody is told of a move until it's on the disk, so a kill or a power cut undoes
nothing that a player has heard of. A restart carries on from there, in a fresh calm.

The folder has one file, `treehouse`, which is replaced whole after each tick that changes anything.
It's about 210 KB at its largest. A copy of it is a backup, even while the server runs. It has the
players' keys, so the server creates it for only its owner to read.

If the folder is unusable, damaged or in use by another server, or if a save fails, the server says
why and exits with 1. To give up on a damaged game, remove the file, but first see the last of the
limits on saving, below. Games that earlier builds saved still open.

## Speed
A tick stays at 50 ms with every seat taken, all 4,000 blocks standing and saving on. A slow disk
delays what players are told, and doesn't slow the game unless one save takes over a second.

Players who set out to slow the server can. One alone adds about 20 ms of work to a tick. When all 16
keep asking to pull down a large house, a tick takes from a fifth of a second to a second, and worse
may be possible. The server used about 15 MB of memory in such floods.

## Limits
### After a lost race
Refusing one placement shouldn't cancel a later one that can stand without it. These are the cases in
which it's known to.

- A block that has lost its support waits for other support only within its own tick. A tick takes
  about 64 moves from each player, and fewer if some are removals. Support that's past those comes too
  late, even if it was sent in the same burst.
- If a removal is refused, the player's next blocks may be confirmed on the old block that they meant
  to replace. Those stay, and the replacement stays refused.
- A removal stays refused if it counted on the lost block to hold something up, and nothing else does.
  So do the placements that needed its cell or its block. If there's then one block for two
  placements, the one that had support first gets it, even if it was sent later.
- A block that its player meant to knock down may stay in the cell of the block that was to replace
  it. It gives way only if it had to wait for support in that same tick, and the replacement can be
  made without it. What was built on it is then refused too. A block that was already standing stays,
  if a later move holds it up before its support is removed.
- A later move may spend the block that a waiting placement needs. The server then has that move wait
  instead, but only if nobody loses a move by it. So the placement stays refused if a friend's later
  move wants the spending move's cell, or if the placement's new support itself needs a block that's
  still to be removed. It also does if any other move that would have to wait for this reason in that
  tick, anyone's, would be lost.
- A player who gives blocks back to the pile may have counted on a removal or a gather that's refused.
  That drop isn't tried again. Its blocks stay in the pack, and may crowd out a gather and the
  placements that needed it.
- A refused placement leaves a block in a pack where its player expected room. So with `--pack N`,
  each one that they haven't heard of makes room for one more block, but only up to 2N in all. That
  room lasts through a lost connection, but not through a restart, and never passes to the seat's next
  player. Past it, a gather is refused, and so is a placement that needed its blocks.

### In play
- A removal says how many other blocks may fall with it, and not which. So after a race, others may
  fall than the player expected, though only ones that they have seen or placed.
- The server trusts what a client says that it has seen. One that lies can bring down a friend's
  newest blocks.
- `--pack` limits only gathering. A player who places blocks, gathers more and then removes the first
  ones can end up with any number. One who has placements refused on purpose can gather up to 2N.
- A leaver's pack reaches the pile only after that tick's moves. So a gather in that tick can be
  refused for lack of blocks, by the same update that shows them on the pile.

### Coming back
- The server keeps a player's last 1,024 refusals. A player who has missed more is told so, but isn't
  told which of those moves were made. Nor is one whose 30 seconds have run out.
- Moves are numbered by key, and not by client. If a client is cut off while another uses its key,
  and never learns that it was replaced, it may take the other's moves for its own when it comes back.
- A client may give up on a connection that gets no answer, and open another. The server ignores the
  first only if it can already see that it's closed. Otherwise that one can still take a seat for 30
  seconds, or replace its player's newer connection.
- Keys aren't encrypted, so whoever can watch the network can take one.

### Saving
- The disk has to keep what it has synced, and rename a file in one step, which FAT doesn't.
- A folder with no save in it counts as a new game, whatever else it holds. A save that's removed from
  a quiet server isn't written again when the server stops, so the next start has a bare tree.
- A backup that's put back keeps its own file mode, so others may be able to read the keys. To players
  it looks like an ordinary return, and nothing tells them that their later moves were undone.
- With a limit of about 200 file descriptors or fewer, a flood of connections can make a save fail,
  which ends the server.
- A save that an older build calls damaged may be sound, so don't remove it. A build from before
  `--pack` says that of any save that records a gather refused for a full pack.

## What's proved
`stet prove` proves these for every input. The proofs about play cover a whole tick, for any moves
that reach it. They stop at what there is to tell the players, before that's turned into bytes.

**Blocks**
- Every standing block has a valid chain of support, in the wind that was forecast for that tick.
- A removal or a gust brings down exactly the blocks that have no chain left, and those are the ones
  listed as fallen. No other move brings any down. So a confirmed placement stands at the end of its
  tick, unless a removal in that tick took it or brought it down.
- For each material, the blocks standing, fallen and carried always add up to the starting supply. A
  pack changes by just its player's confirmed moves, until they leave and it's emptied.
- No move takes or brings down a friend's block that was placed after the last tick that its client
  says it has seen.

**Moves**
- A tick changes the wind, tries the moves in the order it was given them, and does nothing else to
  the blocks but try refused moves again. At each try, a move is made exactly when the rules allow it.
  Otherwise it changes nothing, and is refused for a reason that was true at that try. The one
  exception is a move that the server has wait for another, which is always made later in that tick.
- A refused placement still couldn't be made after the tick's other moves, unless its player has made
  a later move in that cell. Nor could a refused gather. Nor could a removal that was refused for
  what it would bring down, without undoing a later placement. That's judged before the packs of
  those who leave in that tick go back on the pile.
- If a player places a block and removes it in the same tick, they're never told that it's gone just
  because the removal was tried before the block was placed.

**What players are told**
- A player is told to take back exactly their refused moves, each with its reason. If their moves'
  numbers count up, the answer covers all of their moves in the tick. A move that it lists was never
  made, and any other was made exactly once.
- If a refusal is blamed on an earlier one, that's one of the player's own, and never one of whoever
  had the seat before.
- A client that has the last tick's blocks, or a newcomer with none, has this tick's once it has
  applied the changes that were worked out for it.

**Packs, with `--pack`**
- Unless a removal by its player is made in it, a tick takes a pack no further than its size, plus one
  for each of their placements that it ends up refusing, and each remembered one that they hadn't
  seen. Only a player's own refused placements are remembered, and a newcomer or a restored game has
  none. So a newcomer who only gathers never passes the size.
- No gather takes a pack past twice its size, whatever its client says that it has seen. A gather of 0
  is always made.
- No tick changes the size. A restored game has the size that it's given, with its packs whole.

**Saving and coming back**
- A save has every block, with who placed it and when. For each player who has a key, it has that key,
  their pack and the refusals that are kept for them. Its bytes read back as the same save. Restoring
  it always succeeds, with those same things and a tick number that's no lower. Nothing floats in a
  restored game, and its supplies add up.
- A player's record keeps the last 1,024 refusals that it's given, unchanged. A player who comes back
  is told that nothing is missing exactly when it has forgotten none that they hadn't heard of, and
  is then given just the ones that they hadn't.
- A seat that's taken opens only to its own key, and a key whose player hasn't left always gets in.

**The server itself**
- Working out a collapse, and judging a tick's moves, always come to an end.
- The server's own code can't index out of range. Nor can it overflow, except in a counter that goes
  up one at a time, like the tick number. A few assumptions, such as that a connected player has a
  seat, aren't proved, but are checked as it runs.

## What's only tested
`stet test --scripts` runs the tests, and then plays against the built server for about a minute.

- It isn't proved that a lost race costs a player only the placements that depended on it. Drawn races
  test that, and the limits above list the exceptions that are known. This includes when the server
  changes the order of a tick's moves to rescue a placement, and that it doesn't try a move again where
  that would undo a later one.
- The proofs take the tree's shape and the table of reaches as given. Tests check those, and how long
  calms and gusts last.
- Tests check the bytes that each player is sent against a slow, plain model of the game, and so that
  all clients really see the same treehouse.
- Tests check that moves reach a tick in the order they arrived, that their numbers count up, and that
  no update is lost on its way out.
- Tests check which earlier refusal gets the blame for a later one, and that the search for it ends.
- Tests check that `--pack` sets the size, that a newcomer's pack is empty, and that coming back adds
  nothing to it. They also check that refused placements are remembered with the right ticks, so that
  a full pack cancels nothing.
- Tests check who loses their seat for silence, whether connected or away, and when. What then becomes
  of their pack is proved, as for anyone who leaves.
- Tests check that each refusal reaches its player's record, and that no move is made twice, or after
  its player has been told that it never will be. They also check that a connection that was replaced
  or given up on can do no more, and that the demo's client ends once it has been replaced.
- Tests check that keys are fresh, go to nobody else, and open the same seats after a restart.
- Tests check that each tick is saved before anyone hears of it, that a save outlasts a kill, a power
  cut or a failing disk at any write, and that damage is noticed.

## Where things are
[NOTES.md](NOTES.md) has the rules that every change has to keep. The code is in src/, and from the
rules outward it goes like this:
- **materials, space, tree, weather** and **moves** define the game's terms.
- **structure** has support and collapse, and **world** adds supplies and makes one move.
- **referee** judges a tick's moves. **hearing** goes through them once, and **jams** finds the ones
  that should wait if it has to go through them again.
- **verdicts** says what each player has to take back, and **losses** finds the causes. **history** has
  the terms that claims use for what happened in a tick, and proofs/ has the lemmas.
- **game** runs one tick, with **regions** and **encode** for its updates. **members** has what it
  remembers for those who come back, and **saved** what it keeps for a restart. None of these waits.
- **storage** keeps the saved game in its folder.
- **talk** handles a connection, with **decode**. **lobby** sits between it and the ticks in **main**.

A module's tests are in the .tests file beside it, and the others are here:
- src/scenes/ plays against the whole server on a simulated network, disk and clock, with a file for
  each subject. src/main.tests sets that server up.
- src/races.tests draws lost races all over the tree, and src/players.tests has the helpers that it
  shares with the other drawn tests.
- src/model.tests, src/plain.tests and src/client.tests are written from PROTOCOL.md, and stay apart
  from the code that they check.
- test/ has the scripts that run the built server. The Python ones start it with test/harness.py.

saved/ records the types in a save, so that a later build can't stop reading old ones unnoticed.
