# Shared Treehouse Building

A binary TCP server for a cooperative building game. Up to 16 friends build on one tree, from a
shared supply of 4,000 blocks. A block stands only while a short enough chain of blocks joins it to
the tree, and gusts shorten that reach. Clients show their moves at once. Twenty times a second, the
server sends the regions that changed, and tells each player which predictions to take back.

| Material | Supply | Reach in a calm | in a breeze | in a gale | Holds others up |
|-|-:|-:|-:|-:|-|
| plank | 2,000 | 10 | 9 | 7 | yes |
| rope | 600 | 16 | 11 | 6 | yes |
| thatch | 1,000 | 12 | 10 | 8 | no |
| glass | 400 | 7 | 7 | 5 | no |

## Running it

    stet build
    tmp/main --listen 127.0.0.1:7000 --calm 5

`--calm` is the average number of seconds between gusts, which is 30 by default. In another
terminal, watch two friends build a hut, race for a cell and sit out a gust, and get a picture of it:

    python3 demo/play.py 127.0.0.1:7000 tmp/treehouse.svg

[PROTOCOL.md](PROTOCOL.md) says how to write a client, and demo/client.py is a small one. There's no
sign-in or encryption, so listen only where your friends alone can connect. Nothing is saved.

## What's proved
These are about the server's state, before it's turned into bytes.
- Every standing block has a valid chain of support, after every move and every change of wind.
- A removal or a gust brings down exactly the blocks that have no chain left, and a placement brings
  down none.
- For each material, the blocks standing, fallen and carried always add up to the starting supply.
- A placement is made exactly when its cell is free, its player carries the block, and it would have
  a chain. One that ends a tick refused couldn't be made even after all of that tick's other moves.
- A refused move changes nothing, and every new block comes from a placement that wasn't refused.
- A verdict lists exactly that player's refused moves.
- The regions that are picked for an update cover every cell that changed.
- The server's own code can't overflow or index out of range. Four assumptions are checked as it
  runs, each with a `panic`, and so is the assumption that a connected player has a seat.

## What's only tested
- The tree's shape and the table of reaches, which the proofs take as given, and that working out a
  collapse comes to an end. Collapses are also compared with a plain model.
- That a move which isn't taken back was made, and what removing, gathering and dropping do to a pack.
- The reason and the cause that come with a refusal.
- The weather, the frames, the lobby, and that every client sees the same treehouse.

test/load.py fills every seat, builds with the whole supply, and checks the rules through races and
gusts. Ticks stay at 50 ms there. With all 16 players asking without pause to remove the one block
under a 2,200-block house, they took about 80 ms, and the server used under 6 MB.

## Where things are
In src/, from the rules outward:
- **materials, space, tree, weather** and **moves** define the game's terms.
- **structure** has support and collapse, and **world** adds supplies and makes one move.
- **referee** judges a tick's moves, **verdicts** reports on them, and **losses** finds their causes.
- **game** runs one tick, with **regions** and **encode** for its updates. None of these waits.
- **talk** handles a connection, with **decode**. **lobby** sits between it and the ticks in **main**.
