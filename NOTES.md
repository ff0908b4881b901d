# Notes

## Rules that must always hold
README.md's known limits are the only exceptions.

1. Every value that I'm shown is its owner's, for the field that I asked for and the step that it's labeled with. It never comes from a neighbor's copy, and no cell has two owners. If the owner left it out, I miss that step, and never see a made-up value.
2. A view never mixes time steps or runs, and within a run my steps never go backward. A run's number that comes back after another run begins a new run.
3. I get exactly the cells that I asked for, in my axis order, however the grid is divided into blocks and parts.
4. The simulation never waits for a viewer. However viewers watch, even with 1,024 views, they miss whole steps before my workers lose half their flat-out pace. A viewer that keeps moving may also cost what README.md gives.
5. Each viewer that's ready goes on getting some steps, and gets the run's last. But one that's still waiting its turn misses that step if the next run begins first.
6. My worker is told that a field of a cell is needed exactly when somebody is subscribed to that field there, give or take the short rest that PROTOCOL.md gives. So a look tells it what viewers want now, however often they've changed their minds. A look never waits out the rest, and never waits for a viewer.
7. However often my worker looks, its needs are worked out no more often than the rest allows, and lists never pile up while it isn't reading.
8. Every entry in my worker's list is some view, cut to its block. Nothing is merged, split or respaced.
9. `--open-steps` never costs me a step while fewer than half that many later ones have been opened.
10. A worker that was accepted isn't disconnected because steps have filled the memory, even if its frame is too large to hold, or it pauses in the middle of one.

## Other rules
Workers:
- A worker owns every field of its block, and the broker never looks inside a value.
- One `P` is a worker's whole report of a step, whichever fields it has. Nothing of a refused frame counts.
- A `P` is limited to 1 GiB of cells, even when it only answers the needs. A worker whose list adds up to more sends fewer, larger parts.
- What a worker published stays after it disconnects. Another may take over its block in the same run, and if both report a step, the first report counts. A report is taken whole or not at all, so a step is given up if only some of the heir's cells were reported for it before.

Viewers:
- Viewers aren't rationed beyond the limits on views. Anyone who can reach the broker may watch or claim free cells, and viewers can take every connection, hold the whole allowance for views, or slow the workers by resubscribing flat out.
- The latest complete step can still be viewed after its workers have left, until a new run begins. Nothing is saved when the broker stops.
- A subscribed viewer needs its cells even while it isn't ready for a step.
- A view that's left out of a list of needs, since it lies within another, still counts toward the limits on views, and toward the rest. Of entries with the very same cells, one stays.
- A viewer whose views take up to 8 MiB together, as a plane's usually do, doesn't wait behind viewers with larger ones, beyond the rests that all viewers share.
- A viewer whose steps are cheap goes ahead of dearer ones that are waiting their turn, and a viewer that's waiting keeps its place if it changes its views.
- A viewer that closes its sending side is disconnected.

When memory is short:
- The oldest open steps come first, and the log says what's lost. Later steps make way for a report, even an empty one, and a step whose report doesn't fit is given up, even the run's last. If that's the oldest, it loses just that report's cells, and the viewers that need them miss it.
- Open steps make way for a new connection, of a worker or a viewer, down to the oldest. If there's still no room, it's greeted and then gets error 5, whatever it was going to send. The latest complete step and frames that are arriving don't make way.
- Steps make way newest first, but one that has only empty reports is passed over if an earlier one with cells would have to go anyway.
- A frame's parts are kept or dropped together, and a bad part is refused either way. Later steps make way once a frame's first part is found good, and stay given up if the frame is then refused or cut off.
