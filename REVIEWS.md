# Reviews

## 2027-01-07, at 4cfe27e
I read the code, and played against the built server. These showed nothing wrong:
- 48,000 random moves by six players, with gusts, returns and 29 kills, each with a newly drawn
  `--pack`. Support, supplies and each pack were checked from outside.
- 60 kills or stops aimed at a save, and a save that was cut at every length, doubled, linked or
  replaced while in use. A folder that was linked, renamed, removed or used by a second server.
- Odd values of `--pack` and `--data`, the highest move number, 3,000 connections of junk, a 90-second
  flood of moves, and 80 seconds of frames that were each split in two.

### Bug 1: with `--pack`, a lost race cancels a placement that can stand without it
Start with `--pack 100`, in a calm. Ann gathers 100 planks, places two at (46,13,32) and (47,13,32),
and gathers 2 more. Bob puts glass at (47,12,32). Before she has seen it, Ann sends in one tick:

| Move | Asks to | Right answer | The program's |
|-|-|-|-|
| 5 | place a plank at (47,12,32) | occupied | occupied |
| 6, 7 | place planks at (48,12,32) and (49,12,32) | made | made |
| 8 | gather 2 rope | made | made |
| 9 | drop 2 rope | made | **not carried**, cause 0 |
| 10 | gather 2 glass | made | **pack full** |
| 11 | place glass at (40,13,32), on the branch | made | **not carried**, cause 10 |
| 12 | place a plank at (48,13,32), a way around for 6 and 7 | made | made |

SPEC.md says that refusing one placement never cancels a later one that can stand without it. Move 11
needs neither support nor room from move 5: without it, the moves in this order never take her pack
past 100. So this isn't the open question in NOTES.md. She's also told that she doesn't carry the rope
in the update that shows her with it. Without Bob's glass, every move is made. Without `--pack`, or
with the way around sent first, only the plank at (47,12,32) is refused.

It happens with no drop too. In the setup, Ann also places planks at (36,13,32) and (37,13,32), and
gathers 4 instead of 2. She leaves out moves 8 and 9, and ends the burst by removing those two planks.
Her gather of 2 glass gets *pack full*, and her glass *not carried*. Both should be made, since the
gather fits where she sent it, and a removal goes even into a full pack.

Both results follow PROTOCOL.md's steps for a tick, so those disagree with SPEC.md too.

### Bug 2: a player who comes back can be replaced by a connection that they've already closed
Have 16 of demo/client.py's clients each gather 10 planks and then keep calling `read_update`. Hold the
server up for 12 seconds, by SIGSTOP and SIGCONT. Each client tries to come back, closes that try after
5 seconds, and makes another.

All 16 should be back: README.md says that the client comes back by itself, their 30 seconds haven't
run out, and nobody else has their keys. In 5 of 7 runs, one of them got goodbye 7, *replaced*, on its
newest and only open connection, and ended with `Goodbye`. I didn't see it in 18 runs with one or four
clients.

### For the owner to decide
I saw each of these. All but the last two are gaps that README.md or NOTES.md names.
1. **A few friends' own retries can fill the server.** Hold it up for 36 seconds, as above, with four
   demo clients. Their keys run out, and each try that they had given up on takes a new seat for 30
   seconds. In all 5 runs, three or four of them got goodbye 3, *full*, and ended. Should someone who
   never got their key keep a seat?
2. **A full pack lets one lost race unwind unrelated work** (the open question). With `--pack 100` and
   100 planks, Ann loses a cell. In that tick she twice gathers 1 glass and places it on a branch, and
   all four moves are refused. The notes' reason, that they'd fare the same had the first move never
   been sent, holds for any refused move, so it would excuse bug 1 as well.
3. **`--pack` doesn't stop hoarding.** With `--pack 100`, one player got all 400 glass in 5 seconds, by
   placing it and removing it.
4. **Where a tick ends decides what's saved.** A lost placement, a plank built on it and a way around
   cost only the first. With 62 other placements before them in the burst, the plank is refused too.
5. **A removal can bring down a block that its player didn't expect.** Ann allowed one fall. Bob then
   propped that glass up and took another's prop away, and her removal dropped the other.
6. **An old block can win over its replacement.** Ann's removal was refused for Bob's unseen glass, so
   her rope was refused, and her next plank was confirmed on the plank that she meant to replace.
7. **A save that's removed from a quiet server isn't written again when it stops.** The next start has
   a bare tree.
8. **A gather can get *pile too small* in an update that shows a full pile.** Bob left with all 400
   glass, and later in that tick Ann gathered 1 and placed it. Both were refused, and the pile had 400.
9. **A backup that's put back with mode 644 keeps it,** as new players' keys are saved there. README.md
   says that only the file's owner may read it.

## 2027-01-07, at 644515c
This review looked where the one above didn't, and its numbers go on from that one's. I searched
millions of drawn races without `--pack` in a model of a tick, and played the cases below against the
built server. These showed nothing wrong:
- A save from the build before `--pack`, with 16 players who had 1,000 to 1,060 refusals each, opened
  with `--pack 10`. A save that failed on a limit to the file's size. SIGHUP and SIGINT.
- A 70-second stall with version 1 players who kept sending, a 70-second flood of removals, a burst
  and then a half-close, and being replaced in the middle of a burst.
- The demo with `--calm 1`, twice on one saved game.

Bugs 3 and 4 need no `--pack`, though README.md names only that as a way for rule 4 to fail. Each is in
a calm, and every cell has z = 32. Like bug 1, they follow PROTOCOL.md's steps for a tick.

### Bug 3: after a lost race, a block that its player knocked down takes its replacement's cell
Ann has 20 each of planks, thatch and glass. Bob puts glass at (40,13). Before she has seen it, she
sends these in one tick:

| Move | Asks to | Right answer | The program's |
|-|-|-|-|
| 1 | place a plank at (40,13) | occupied | occupied |
| 2 | place a plank at (40,14) | either | made |
| 3 | place thatch at (41,14) | refused, or made and fallen | made, and **left standing** |
| 4 | remove the plank at (40,14), with *max falls* 1, to bring the thatch down | either | made, and nothing falls |
| 5 | place a plank at (40,14) again | made | made |
| 6 | place glass at (41,14) | made | **occupied**, cause 0 |
| 7 to 9 | place planks at (41,13), (39,13) and (39,14) | made | made |

SPEC.md says that refusing one placement never cancels a later one that can stand without it. The glass
can stand on move 7's plank, and its cell was empty when it was first tried. She's left with the thatch
that she had got rid of. Without Bob's glass, every move is made and the thatch falls. Without moves 2
to 4, only move 1 is refused. It isn't the limit in README.md about a refused removal, since hers is
confirmed.

### Bug 4: after a lost race, a placement is refused as *not carried* though its player had the block
Ann gathers 10 planks, 2 rope and 1 thatch, and places a rope at (40,13) and the thatch at (40,14). Bob
puts glass at (41,13). Before she has seen it, she sends these in one tick:

| Move | Asks to | Right answer | The program's |
|-|-|-|-|
| 1 | place a plank at (41,13) | occupied | occupied |
| 2 | place her last rope at (41,14), beside the thatch | made | **not carried**, cause 0 |
| 3 | remove the rope at (40,13), with *max falls* 0 | made | **would collapse** |
| 4 | place that rope at (45,13), on the branch | made | made |
| 5, 6 | place planks at (42,13) and (42,14), a way around for 2 | made | made |

The same sentence of SPEC.md rules this out. Move 2 stands by the way around, and needs no block from
move 1. Without Bob's glass, every move is made. With 5 and 6 sent before 2, only move 1 is refused.

### Bug 5: a player who has used their key in two places is told that moves were made that never were
Ann plays with demo/client.py, and her move 1 gathers 10 planks. She then connects from a second client
with her key, and makes moves 2 and 3 there, both gathers. Three seconds later, the first client, which
hasn't read since, calls `place((40,13,32), PLANK)` and `flush()`. After 0.2 seconds it calls
`place((41,13,32), PLANK)` and `settle()`.

It should end with goodbye 7, or say that those two moves weren't made or are unknown. Rule 11 in
NOTES.md says that with status 1 she knows exactly which moves were made. In all 6 runs, it came back by
itself with status 1, and `settle` returned with nothing in `take_backs` or `unknown`. That means that
both were made, but the tree was bare and she still had 10 planks. The second client, which she had
moved to, was the one that ended with goodbye 7.

### For the owner to decide
I saw each of these. The last two are gaps that README.md or NOTES.md names.

10. **With `--data` and few file descriptors, a stranger can end the server.** Under `ulimit -n 200`,
    250 connections that sent nothing made the next save fail with "too many files are open", and the
    server exited with 1. So it did at 64, 128 and 160. At 230, 256, 512 and 1,024 it played on, but at
    256 with only 18 to spare. README.md names no least number.
11. **Putting a backup back looks like an ordinary return.** Ann came back with status 1, and nothing
    told her client that a plank that had been confirmed was undone.
12. **Going back a build can cost the game.** After one *pack full* refusal, the build before `--pack`
    says that the save "is damaged". README.md's only advice for a damaged game is to remove the file.
13. **Rule 7 rests on an honest *seen*.** With the highest *seen*, Ann's removal brought down glass of
    Bob's that her client had never read of. A *seen* that's later than the server's own tick isn't
    refused.
