# Reviews

## 2027-01-09, after the shorter lists of needs
Everything was tried on the program from `stet build`, on four cores. No viewer was ever shown a wrong cell.

These held up:
- 250 random brokers, with 8,022 subscriptions and 4,128 lists of needs checked cell by cell. They had sides of up to 1,000,000, up to 64 fields, every axis order, overlapping parts with borders, missing parts, clients with and without `F`, and runs and steps of up to 2^64 - 1.
- 3,000 junk frames from strangers, a frame cut short and then sent by an heir, a repeated subscription, a refused frame of 128 MB, and bad settings.
- Viewers that took 0.1 to 30 s over each step for 150 s, and clients that were silent for as long.
- Frames and planes beside views of the whole grid, on one, two and four cores. slow/real_pace.py passes.
- Lagging workers that send cells, beside stalled viewers, with 100 MB to 8 GB of memory. No worker was lost or held up.

### Bugs, worst first
**1. Viewers that only watch small views take most of the workers' pace.**
- Input: `--grid 1024x1024x1 --fields p:8`. 1,024 workers each own one row. At each step they all send their row and an `L`, and wait for the `O`. 128 viewers each have 8 of the columns, as 8 views, which is 64 KiB for each viewer. They subscribe once, and send `R` with 1 after each `V`.
- Right: about the pace that the workers have before the first `R`. The ticket and rule 10 say "My workers keep their pace, even beside 1,024 views". README.md gives about half at worst, and that's while a viewer keeps moving. Nobody moves here.
- Seen: a step took 13 ms before the first `R`, and 88 to 96 ms after it, which is 14% of the pace. Workers that never look kept 29%. Workers that compute for 0.1 s a step went from 116 to 209 ms. The same 1,024 views, held by 64 viewers with 16 each, left them 88% or more.
- It also happens on case 8's grid, with its 64 workers sending whole blocks. 64 viewers each have 16 views, and view i has 8 cells along each axis, from (i % 4, i / 4 % 8, i / 32 % 8), spaced by 7, 27 and 10. The workers kept 13 to 18% of their pace, and 9% when each view had its own viewer.

**2. Empty reports fill the memory, and the workers are disconnected.**
- Input: `STET_MEMORY=100M`, and `--grid 4x1000x1 --open-steps 1024`. 1,000 workers each own one row, and a viewer watches row 0. That row's worker lags, and hasn't reported yet. The other 999 aren't needed, so they report steps 0, 1, 2 and so on with a `P` that has only the step, as PROTOCOL.md tells them to.
- Right: every worker goes on, and at worst viewers miss steps. NOTES.md says that when memory is short "the worker goes on", and README.md that "a shortage costs steps and not workers". By README.md's advice, this run needs at most about 50 MB for its connections, and has next to no cells.
- Seen: by step 700, the connections of 999 of the 1,000 workers had been reset. The log says "task stopped: Memory: a shared value can't grow". With `60M` and `--open-steps 512`, it happened by step 400. When the same workers sent their cells, none was lost.

**3. With the memory that README.md advises, half of case 8's viewers are refused.**
- Input: case 8's grid and ten viewers, with `STET_MEMORY=300M`. Seven times a step's cells, 50 KB for each connection and three copies of the views come to 266 MB.
- Right: the advice is enough for all ten to subscribe.
- Seen: viewers 5 to 9 got error 5. That agrees with PROTOCOL.md, which gives views an eighth of the memory, so these need 531 MB. The two pages can't both be followed.

**4. The Python viewer returns no views, and no error, if they were given by a generator.**
- Input: `viewer.subscribe((field, region, "xyz") for field in viewer.fields)` on a `FieldViewer` with two fields, and then `ready()` and `receive()` for step 0 of run 1.
- Right: both views' bytes, or an error from `subscribe`. `FieldWorker.publish` does take a generator.
- Seen: the worker was asked for both fields and sent them, and `receive()` returned `(1, 0, [])`.

### Known gaps, for the owner to decide
- **A lagging worker can get viewers disconnected.** NOTES.md allows this when there's no memory to assemble their views, but it takes little. With `STET_MEMORY=1G`, `--grid 200x200x200` and 64 workers, step 0 was complete and one worker fell 19 steps behind. Two viewers of the whole grid, within their allowance, then asked for a step. Both were reset, with no `E`. Should they miss steps instead?
- **A restart under the same run number mixes two starts in one view,** with no warning to the viewer. One worker reported step 0 and left, both workers started again, and step 0 came with one old block and one new. README.md warns of it.
- **"Within" isn't the ticket's.** Beside x = 0, 2, 4, the entry x = 1 to 3 stays, as the open question in NOTES.md says. I agree with that, since its viewer would otherwise miss every step.
- NOTES.md says that a worker may be lost if it pauses inside a frame while memory is over half full. Pauses of 3 and 10 s didn't bring that about.

## 2027-01-09, a second look
This went where the review above didn't, on the program from `stet build`. That review's bugs weren't tried again. No viewer was shown a wrong cell here either.

These held up:
- 150 s of 1,283 runs, with the grid divided afresh 4,231 times, 6,235 large frames cut one byte short, and six viewers coming, moving and going. Every byte of 98,846 views was right.
- 14,000 workers connecting at once beside 1,024 views, and a broker that had run out of connections.
- Frames that took up to 150 s to arrive, pauses of 45 s inside frames with little memory, and a view read at 5 KB a second.
- Views of 1 GiB with cells of 1 and 4 bytes, in the opposite axis order. They took 9 to 28 s, and all arrived.
- Stalled viewers of many sizes that arrived once a lagging worker had filled the memory. No worker was lost.

### Bugs, worst first
**1. If one worker reports less often than another, viewers can get no step at all.**
- Input: `--grid 8x4x1`, and a viewer of the whole grid that's ready for every step. The left worker reports steps 1 to 1,001, as a block with a finer time step would. The right one reports 20, 40 and so on to 1,000, each just after the left one's next step.
- Right: the 50 steps that both reported, or at least some. PROTOCOL.md says that steps "may have gaps", and that one "is complete when every cell's owner has reported it". The right worker is only one step late with each.
- Seen: no step, no error and nothing in the log. It's the same with every 16th step or every 100th. With every 15th, or `--open-steps 32`, or the right worker not late, they all came.
- NOTES.md lets a new step replace the newest open one, but says that viewers then "miss some in between", and here they miss the whole run. PROTOCOL.md also says to "report each step", so the owner may prefer to rule out gaps that differ between workers.

**2. Workers that join after others have filled the memory are accepted, and then disconnected.**
- Input: `STET_MEMORY=100M`, `--grid 1000x2300x1`, and a worker for each row. 500 join and send their rows for steps 0 to 15. Then the other 1,800 join and do the same. Each looks after each report.
- Right: steps are lost, and every worker goes on. NOTES.md says that when memory is short "the worker goes on", and README.md that "a shortage costs steps and not workers". If there's no room for a connection, PROTOCOL.md gives it error 5.
- Seen: all got their `O`, and then 380 to 478 of the late ones were reset as they published, with no `E`. The log says "task stopped: Memory: there isn't enough memory left to copy its data". With `200M`, 1,000 early workers and 3,500 late ones, 551 were lost. None was when all 2,300 joined first, or when only 1,500 came late. Unlike bug 2 above, this takes no change to `--open-steps`.

**3. A viewer that quits while it waits for a large view stays subscribed for seconds.**
- Input: `--grid 512x512x256` and `STET_MEMORY=20G`. One worker has published step 0. Four viewers subscribe to the whole grid in order `zyx`, send `R`, and close their sockets 0.2 s later. The worker keeps looking.
- Right: its list is empty almost at once. Rules 5 and 6 allow only the rest, which is 54 microseconds here.
- Seen: it was told for another 10 s that all 512 MiB were needed, and for about 3 s with one such viewer. The views' allowance stays taken too. With `6G`, a lone viewer that quit and came back got error 5 until 2.4 s had passed, with nobody else watching.

**4. README.md's memory advice leaves out borders, and with thick ones every step after the first is lost.**
- Input: `--grid 60x220x85`, and a viewer of the plane y = 110. 85 workers each own a layer, and send it with the layer above and the one below. They keep in step, and their frames arrive side by side over 0.2 s, as on a shared link. `STET_MEMORY=68M` is what README.md advises for the grid's 9 MB.
- Right: all ten steps, as the viewer gets without the borders. SPEC.md has workers send borders, and the advice doesn't say to count them.
- Seen: only step 0 came. So it was with 330 workers, 6 by 11 by 5, a border of two cells and the advised `80M`. Half as much memory again was enough for both, and case 8's 64 blocks needed no more than the advice.

**5. A Python worker that takes entries out of the list from `needs()` is told that they're no longer needed.**
- Input: one `Worker` owns the grid, and one viewer watches all of it. At each of five steps the worker calls `needs()`, and publishes the region that it gets from the list by `pop()`, or an empty report if there's none.
- Right: the same region each time, since `needs()` "returns the regions of the block that somebody needs now".
- Seen: `[]` from the second call on. The viewer got step 0 and no other, with no error.

### Known gaps, for the owner to decide
- **A restart under the same number can stay dark long after it passes the old latest step,** which is as long as NOTES.md says to expect. One worker stopped after step 5, and the other went on to 1,000. Both started again from step 6. The viewer got steps 6 to 20, and then none of 21 to 999.
- **A slow viewer that gave a large count can be disconnected while it's still reading.** With a count of 1,000, 8 KB steps at 100 a second, and one read every 5 s, it got 32 steps and was reset, with no `E`. PROTOCOL.md says that this happens "by not reading", and rule 4 that it would just miss steps. It's the server library's timeout. Should PROTOCOL.md warn of it?
- README.md says that each connection takes a file descriptor, but 1,024 of them allow only 704 connections. The next got error 5, and the log said why.
