# Reviews

## 2027-01-09, after the shorter lists of needs
Everything was tried on the program from `stet build`, on four cores. No viewer was ever shown a wrong cell.

These held up:
- 250 random brokers, with 8,022 subscriptions and 4,128 lists of needs checked cell by cell. They had sides of up to 1,000,000, up to 64 fields, every axis order, overlapping parts with borders, missing parts, clients with and without `F`, and runs and steps of up to 2^64 - 1.
- 3,000 junk frames from strangers, a frame cut short and then sent by an heir, a repeated subscription, a refused frame of 128 MB, and bad settings.
- Viewers that took 0.1 to 30 s over each step for 150 s, and clients that were silent for as long.
- Frames and planes beside views of the whole grid, on one, two and four cores. slow/real_pace.py passes.
- Lagging workers that send cells, beside stalled viewers, with 100 MB to 8 GB of memory. No worker was lost or held up.

### Bugs, worst first
**1. Viewers that only watch small views take most of the workers' pace.**
- Input: `--grid 1024x1024x1 --fields p:8`. 1,024 workers each own one row. At each step they all send their row and an `L`, and wait for the `O`. 128 viewers each have 8 of the columns, as 8 views, which is 64 KiB for each viewer. They subscribe once, and send `R` with 1 after each `V`.
- Right: about the pace that the workers have before the first `R`. The ticket and rule 10 say "My workers keep their pace, even beside 1,024 views". README.md gives about half at worst, and that's while a viewer keeps moving. Nobody moves here.
- Seen: a step took 13 ms before the first `R`, and 88 to 96 ms after it, which is 14% of the pace. Workers that never look kept 29%. Workers that compute for 0.1 s a step went from 116 to 209 ms. The same 1,024 views, held by 64 viewers with 16 each, left them 88% or more.
- It also happens on case 8's grid, with its 64 workers sending whole blocks. 64 viewers each have 16 views, and view i has 8 cells along each axis, from (i % 4, i / 4 % 8, i / 32 % 8), spaced by 7, 27 and 10. The workers kept 13 to 18% of their pace, and 9% when each view had its own viewer.

**2. Empty reports fill the memory, and the workers are disconnected.**
- Input: `STET_MEMORY=100M`, and `--grid 4x1000x1 --open-steps 1024`. 1,000 workers each own one row, and a viewer watches row 0. That row's worker lags, and hasn't reported yet. The other 999 aren't needed, so they report steps 0, 1, 2 and so on with a `P` that has only the step, as PROTOCOL.md tells them to.
- Right: every worker goes on, and at worst viewers miss steps. NOTES.md says that when memory is short "the worker goes on", and README.md that "a shortage costs steps and not workers". By README.md's advice, this run needs at most about 50 MB for its connections, and has next to no cells.
- Seen: by step 700, the connections of 999 of the 1,000 workers had been reset. The log says "task stopped: Memory: a shared value can't grow". With `60M` and `--open-steps 512`, it happened by step 400. When the same workers sent their cells, none was lost.

**3. With the memory that README.md advises, half of case 8's viewers are refused.**
- Input: case 8's grid and ten viewers, with `STET_MEMORY=300M`. Seven times a step's cells, 50 KB for each connection and three copies of the views come to 266 MB.
- Right: the advice is enough for all ten to subscribe.
- Seen: viewers 5 to 9 got error 5. That agrees with PROTOCOL.md, which gives views an eighth of the memory, so these need 531 MB. The two pages can't both be followed.

**4. The Python viewer returns no views, and no error, if they were given by a generator.**
- Input: `viewer.subscribe((field, region, "xyz") for field in viewer.fields)` on a `FieldViewer` with two fields, and then `ready()` and `receive()` for step 0 of run 1.
- Right: both views' bytes, or an error from `subscribe`. `FieldWorker.publish` does take a generator.
- Seen: the worker was asked for both fields and sent them, and `receive()` returned `(1, 0, [])`.

### Known gaps, for the owner to decide
- **A lagging worker can get viewers disconnected.** NOTES.md allows this when there's no memory to assemble their views, but it takes little. With `STET_MEMORY=1G`, `--grid 200x200x200` and 64 workers, step 0 was complete and one worker fell 19 steps behind. Two viewers of the whole grid, within their allowance, then asked for a step. Both were reset, with no `E`. Should they miss steps instead?
- **A restart under the same run number mixes two starts in one view,** with no warning to the viewer. One worker reported step 0 and left, both workers started again, and step 0 came with one old block and one new. README.md warns of it.
- **"Within" isn't the ticket's.** Beside x = 0, 2, 4, the entry x = 1 to 3 stays, as the open question in NOTES.md says. I agree with that, since its viewer would otherwise miss every step.
- NOTES.md says that a worker may be lost if it pauses inside a frame while memory is over half full. Pauses of 3 and 10 s didn't bring that about.
