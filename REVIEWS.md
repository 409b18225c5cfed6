# Reviews

## 2027-01-07, at 4cfe27e
I read the code, and played against the built server. These showed nothing wrong:
- 48,000 random moves by six players, with gusts, returns and 29 kills, each with a newly drawn
  `--pack`. Support, supplies and each pack were checked from outside.
- 60 kills or stops aimed at a save, and a save that was cut at every length, doubled, linked or
  replaced while in use. A folder that was linked, renamed, removed or used by a second server.
- Odd values of `--pack` and `--data`, the highest move number, 3,000 connections of junk, a 90-second
  flood of moves, and 80 seconds of frames that were each split in two.

### Bug 1: with `--pack`, a lost race cancels a placement that can stand without it
Start with `--pack 100`, in a calm. Ann gathers 100 planks, places two at (46,13,32) and (47,13,32),
and gathers 2 more. Bob puts glass at (47,12,32). Before she has seen it, Ann sends in one tick:

| Move | Asks to | Right answer | The program's |
|-|-|-|-|
| 5 | place a plank at (47,12,32) | occupied | occupied |
| 6, 7 | place planks at (48,12,32) and (49,12,32) | made | made |
| 8 | gather 2 rope | made | made |
| 9 | drop 2 rope | made | **not carried**, cause 0 |
| 10 | gather 2 glass | made | **pack full** |
| 11 | place glass at (40,13,32), on the branch | made | **not carried**, cause 10 |
| 12 | place a plank at (48,13,32), a way around for 6 and 7 | made | made |

SPEC.md says that refusing one placement never cancels a later one that can stand without it. Move 11
needs neither support nor room from move 5: without it, the moves in this order never take her pack
past 100. So this isn't the open question in NOTES.md. She's also told that she doesn't carry the rope
in the update that shows her with it. Without Bob's glass, every move is made. Without `--pack`, or
with the way around sent first, only the plank at (47,12,32) is refused.

It happens with no drop too. In the setup, Ann also places planks at (36,13,32) and (37,13,32), and
gathers 4 instead of 2. She leaves out moves 8 and 9, and ends the burst by removing those two planks.
Her gather of 2 glass gets *pack full*, and her glass *not carried*. Both should be made, since the
gather fits where she sent it, and a removal goes even into a full pack.

Both results follow PROTOCOL.md's steps for a tick, so those disagree with SPEC.md too.

### Bug 2: a player who comes back can be replaced by a connection that they've already closed
Have 16 of demo/client.py's clients each gather 10 planks and then keep calling `read_update`. Hold the
server up for 12 seconds, by SIGSTOP and SIGCONT. Each client tries to come back, closes that try after
5 seconds, and makes another.

All 16 should be back: README.md says that the client comes back by itself, their 30 seconds haven't
run out, and nobody else has their keys. In 5 of 7 runs, one of them got goodbye 7, *replaced*, on its
newest and only open connection, and ended with `Goodbye`. I didn't see it in 18 runs with one or four
clients.

### For the owner to decide
I saw each of these. All but the last two are gaps that README.md or NOTES.md names.
1. **A few friends' own retries can fill the server.** Hold it up for 36 seconds, as above, with four
   demo clients. Their keys run out, and each try that they had given up on takes a new seat for 30
   seconds. In all 5 runs, three or four of them got goodbye 3, *full*, and ended. Should someone who
   never got their key keep a seat?
2. **A full pack lets one lost race unwind unrelated work** (the open question). With `--pack 100` and
   100 planks, Ann loses a cell. In that tick she twice gathers 1 glass and places it on a branch, and
   all four moves are refused. The notes' reason, that they'd fare the same had the first move never
   been sent, holds for any refused move, so it would excuse bug 1 as well.
3. **`--pack` doesn't stop hoarding.** With `--pack 100`, one player got all 400 glass in 5 seconds, by
   placing it and removing it.
4. **Where a tick ends decides what's saved.** A lost placement, a plank built on it and a way around
   cost only the first. With 62 other placements before them in the burst, the plank is refused too.
5. **A removal can bring down a block that its player didn't expect.** Ann allowed one fall. Bob then
   propped that glass up and took another's prop away, and her removal dropped the other.
6. **An old block can win over its replacement.** Ann's removal was refused for Bob's unseen glass, so
   her rope was refused, and her next plank was confirmed on the plank that she meant to replace.
7. **A save that's removed from a quiet server isn't written again when it stops.** The next start has
   a bare tree.
8. **A gather can get *pile too small* in an update that shows a full pile.** Bob left with all 400
   glass, and later in that tick Ann gathered 1 and placed it. Both were refused, and the pile had 400.
9. **A backup that's put back with mode 644 keeps it,** as new players' keys are saved there. README.md
   says that only the file's owner may read it.
