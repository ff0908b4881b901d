# Notes

## Open questions
- Should a viewer that's waiting its turn still get a run's last step if the next run begins first? The ticket on slowed workers says that each viewer gets the run's last, but a new run has always started with no steps. So for now it misses that step. Once the workers stop, the wait is about 0.2 s beside 1,024 workers and 1,024 views.

## Rules that must always hold
1. Every value that I'm shown is its owner's, for the field that I asked for and the step that it's labeled with. It never comes from a neighbor's copy, and no cell has two owners.
2. A view never mixes time steps or runs, and within a run my steps never go backward. A run's number that comes back after another run begins a new run.
3. I get exactly the cells that I asked for, in my axis order, however the grid is divided into blocks and parts.
4. If I watch slowly, I miss whole steps, and the simulation never waits for me.
5. My worker is told that a field of a cell is needed exactly when somebody is subscribed to that field there, give or take the short rest that PROTOCOL.md gives. If it leaves out a value that somebody does need, they miss that step, and never see a made-up value.
6. When my worker looks at its needs, it learns what viewers want now, give or take the rest, however often they've changed their minds since its last look. A look never waits out the rest, and never waits for a viewer.
7. However often my worker looks, its needs are worked out no more often than the rest allows, and lists never pile up while it isn't reading.
8. Workers and viewers that never send `F` work as they did before there were fields, and no slower. They deal in field 0 alone. An extra tenth of a microsecond for each tiny frame is accepted.
9. Every entry in my worker's list is some view, cut to its block. Nothing is merged, split or respaced.
10. My workers keep their pace, even beside 1,024 views. That means at least half of their flat-out pace, and it also allows the cost that README.md gives for a viewer that keeps moving.
11. `--open-steps` never costs me a step while fewer than half that many later ones have been opened.
12. A worker that was accepted isn't disconnected because steps have filled the memory.
13. However viewers watch, they miss steps before my workers lose half their pace. Each goes on getting some, and gets the run's last.

## Other rules
The owner has decided these:
- There's no sign-in, and viewers aren't rationed beyond the limits on views. The broker is for a trusted network. Anyone who can reach it may watch or claim free cells, and viewers can take every connection, hold the whole allowance for views, or slow the workers by resubscribing flat out.
- A step waits for the whole grid. A worker that stops reporting therefore stops all views, though never another worker.
- A broker serves one grid, with 1 to 64 named fields. Each has its own size, and its values are opaque. A worker owns every field of its block.
- One `P` is a worker's whole report of a step, whichever fields it has. Where parts of one field overlap, the earliest counts. A viewer misses a step just when a value in its views was in none of its owner's parts, and nothing is filled in from another field or step.
- Nothing of a refused frame counts.
- A list of needs leaves out an entry that lies within one other entry of the same field, once both are cut to the block. That's only when the other has every one of its cells, so x = 1 to 3 stays beside x = 0, 2, 4. Of entries with the very same cells, one stays. A view whose entry is left out still counts toward the limits on views, and toward the rest.
- A `P` is limited to 1 GiB of cells, even when it only answers the needs. A worker whose list adds up to more sends fewer, larger parts.
- When a new step comes while the open steps are at their limit, the oldest half of them stay, rounded down, and the next one is given up. The log says so the first time in each run. A worker that's later than half the limit may lose any of its steps, or all.
- A restart under the same number is the same run. It shows nothing until it passes the old latest step.

And these follow from the design:
- A step is given up once any worker goes past it with a cell that nobody reported for it.
- What a worker published stays after it disconnects. Another may take over its block in the same run, and if both report a step, the first report counts. A report is taken whole or not at all, so a step is given up if only some of the heir's cells were reported for it before.
- The latest complete step can still be viewed after its workers have left, until a new run begins. Nothing is saved across a restart.
- A subscribed viewer needs its cells even while it isn't ready for a step.
- A viewer whose views take up to 8 MiB together, as a plane's usually do, doesn't wait behind viewers with larger ones, beyond the rests that all viewers share.
- A viewer whose steps are cheap goes ahead of dearer ones that are waiting their turn, and a viewer that's waiting keeps its place if it changes its views.
- A viewer that closes its sending side is disconnected.
- When memory is short, the oldest open steps come first, and the log says what's lost. Later steps are given up to make room for them, and so is a step whose frame doesn't fit, even the run's last. If that's the oldest, it loses just that frame's cells, and the viewers that need them miss it. The worker goes on, even if its frame is too large to hold, or it pauses in the middle of one. A viewer is disconnected if there's no memory to assemble its views, which takes about three copies of them.
- Open steps make way for a new connection, of a worker or a viewer, newest first and down to the oldest. If there's still no room, it's greeted and then gets error 5, whatever it was going to send. The latest complete step and frames that are arriving don't make way.
- An empty report takes memory too, and is treated like any other in a shortage. Later steps make way newest first, but one that has only empty reports is passed over if an earlier one with cells would have to go anyway.
- When memory is short, a frame's parts are kept or dropped together, and a bad part is refused either way. Later steps make way once a frame's first part is found good, and stay given up if the frame is then refused or cut off.
