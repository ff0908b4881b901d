# Slices of a running simulation

A broker that reassembles a three-dimensional grid, which many workers publish in blocks over TCP, and sends each viewer just the planes and boxes that it asked for, of the fields that it named, in its own spacing and axis order. It drops the border cells that workers copy from their neighbors, and tells each worker which fields of which cells are needed, so that it can send just those. A need that lies within another isn't listed. A slow viewer skips whole steps, and the simulation never waits for it.

[PROTOCOL.md](PROTOCOL.md) has the frames and the limits. There's no sign-in, so listen only on a network that you trust.

**Give each start of a simulation a new run number.** A restart under the same number is the same run, so a step can then have blocks from both starts.

## Running it
    stet build
    tmp/main --listen 127.0.0.1:9000 --grid 72x20x8 --fields pressure:8,water:4

Then, each in its own terminal, watch `water` or `pressure` in layer 3, and run a toy simulation of four workers:

    python/demo_viewer.py 127.0.0.1:9000 3 water
    python/demo_reservoir.py 127.0.0.1:9000

Both use python/slices.py, a small client that needs only Python. Its `Worker` and `Viewer` deal in the first field alone, and these take fields by name:

    viewer = FieldViewer(address)
    viewer.subscribe([("water", plane, "xyz")])

    worker = FieldWorker(address, run, block)
    worker.publish(step, [(field, region, cells_of(field, region)) for field, region in worker.needs()])

| Setting | Meaning |
|-|-|
| `--grid XxYxZ` | The number of cells along each axis, up to 1,000,000 |
| `--fields NAME:N,…` | 1 to 64 fields, and each one's bytes per cell, up to 1,024. A name is 1 to 32 of a-z, 0-9 and `_`, and no two are the same |
| `--cell-size N` | In place of `--fields`, the bytes per cell of the one field, `value`, up to 1,024. The default is 8, for a double |
| `--open-steps N` | How many steps to hold while they wait for a slower worker. The default is 16. At the limit, the oldest half and the newest stay, and the log says so once in each run. A worker that's fewer than half this many of the others' steps late, so up to 7 by default, loses none of its own steps to the limit, whatever its gaps. One that's later may lose some, or all |
| `STET_MEMORY=8G`, in the environment | The memory limit, which is otherwise the machine's. Steps are taken in until it's 70% full, and connections until it's 75% full. For workers that keep in step, allow seven times a step's cells, 50 KB for each connection and three copies of the views, and at least eight times the views in all. Count the borders that workers send as cells. Add one and a half steps for each step that a worker may lag. The steps that a worker skips take memory as lag does, since they stay open until it reports a later one. Count each report as 128 more bytes of cells, even an empty one, and each part as 160 |

Each worker and viewer takes a file descriptor, so raise `ulimit -Hn` for many thousands. On four cores, one worker publishes about 1 GB a second, and a step of 14,400 small blocks takes 0.2 s. A view takes a pass over each part that overlaps it, up to the first that has all of a block's share. With 1,024 parts of 1 MB on the same cells, that's about a second for each view, which other viewers may wait for, though no worker does.

Beside 1,024 views that all cross a block, working out its needs takes about 0.08 ms, or up to 0.4 ms if they're spaced and none lies within another. So while a viewer keeps moving beside that many, workers keep about 85% of their flat-out pace, and about half at worst. That takes an optimized build: a development one has no vector instructions, and is up to ten times slower at this.

Assembling and sending views may take a fifth of the workers' core, so workers keep about three quarters of their flat-out pace however viewers watch. Viewers that want more take turns and miss steps. Beside 1,024 workers, 1,024 views that each cross every block come about once a second, and beside 13,000 about every ten. Viewers needn't rest for their first 20 ms of work, if they've been resting, or once no worker has reported for 30 ms. So light viewers get each step at once, and heavy ones can use the time that the workers spend computing.

## What's proved
Taking a step in:
- No cell has two owners at once. A worker that joins or leaves changes nobody else's block, and one that leaves frees its own and changes no step. A block is turned down only if it's outside the grid or owned, another run's workers are connected, or there are 16,384 workers.
- A worker's report is filed under its own step and the block that the worker was granted. What's kept of it is exactly its cells inside that block, or none if memory is short. Where parts of one field overlap, the one that was read first counts. A step's values come from nowhere else.
- A part is accepted exactly when it keeps to the limits on parts and their cells, and its frame either ends with it or has room for another part to begin.
- A step is made only of reports for that step, and no cell is in two of them. It's complete exactly when they cover the grid. Until then it's **open**, and no more steps are open than their limit.
- A report is taken in if its step is later than any so far, or is open and has none of its block yet. It leaves later steps alone, and no step goes on waiting for the worker that has just passed it.
- Within a run, an open step is only given up for one of these reasons:
  - A later step completes.
  - It's the next after the oldest half, and a new one comes while the open steps are at their limit. By then at least half that many later ones have been opened.
  - A worker has passed it, and has a cell that nobody reported for it.
  - Memory is short for a frame of an earlier step, or for one of its own if it isn't the oldest.
  - Memory is short for a new connection.
- Room is looked for before every report is taken in, even an empty one. If there's none, its step is given up, unless it's the oldest.
- No worker or viewer is served until room has been found for its connection. Within the limit on connections, none is turned away for want of memory until every open step has made way.
- Within a run, the latest complete step is only ever replaced by a later one. A new run starts with no steps, and only when no worker is connected.

Sending it out:
- Each cell of a view has the value that its owner sent for the view's field, at the place that the view's spacing and axis order give it. So a view is the same, byte for byte, however the grid is divided into blocks and parts.
- A viewer's views are assembled from a step exactly when each of their values was kept from its owner's report, so no value is made up.
- The values that are sent together all come from one step of one run, and are labeled with those. A step that completes while they're assembled doesn't count as seen.

Needs:
- A block's list of needs has a field of one of its cells exactly when some viewer is subscribed to that field there, at the time that the list is worked out. A worker's list is the one for its own block: for every field if it began with `F`, and otherwise for the first.
- Each entry has just the field and the cells of one view, cut to the block. Each view's share of the block lies within a single entry, and no entry lies within another. "Within" means that the other has the same field and every one of its cells, so spacing counts.
- When a viewer sets its views, it's subscribed to just their fields and cells. Its change leaves the others' subscriptions alone, and one that's refused changes none. There's room for it exactly when all viewers' views together are at most 1,024, and fit their allowance of memory, with each cell counted at its own field's size.
- A worker's needs are only worked out once its last list is acknowledged and its rest is over, whether or not it looks. Each time starts a rest, whose length goes by the formula in PROTOCOL.md.
- A look is only answered once the worker's needs have been worked out since the last change of subscriptions, unless it's still in its rest.

Waiting:
- Where large copies wait for a helper thread, workers and viewers are never in the same queue.
- A viewer's step is only assembled and sent once its turn has come. No turn comes during the viewers' rest, unless the workers have been quiet for 30 ms.
- Each change of subscriptions, and each newly completed step, raises a counter that waiting connections watch.

### Where the proofs stop
- **Nothing about pace is proved,** or that anything happens soon, or at all. Workers and viewers share a core. What a viewer's turn costs, that the rest after it is long enough, and that the workers' reports are noticed, are only tested.
- **It isn't proved that a connection survives.** The proofs say nothing about one that panics, or that's ended for want of memory. They take the runtime's word for how much memory is in use. How much a report or a connection is judged to need, and whether that fits, is only tested. [REVIEWS.md](REVIEWS.md) has cases of lost viewers.
- They start from a parsed frame or part, whose field has been looked up, and end at the values that a frame is written from. A view's cells are followed all the way to the connection.
- The broker's shared state and its connections are proved separately. So no one proof follows a cell from socket to socket, or says that a viewer's steps arrive in order. That the rules on open steps are given the right settings and reports is partly only tested.

## What's only tested
- Reading and writing frames, the settings, the timeouts, and the limits on one viewer's views.
- That `F` decides which frames a connection has, that a field's number gets the right size, and that the counts which a part is checked against are carried from one part to the next.
- That a connection admits every valid worker or viewer, and holds its block or its subscription just until it ends.
- That each `A` and `L` is counted, that the views are counted rightly for a rest's length, that a look is answered promptly, and that planes don't wait behind large views.
- That connections wake, and send steps and needs when they're due, which for needs goes by comparing SHA-256 digests, and that a viewer gets no more steps than it asked for.
- That an entry keeps the spacing that its view gave, even along an axis where it has one cell.
- That steps keep completing while workers lag, and that the log names `--open-steps` once in a run.
- The whole path from socket to socket. On a simulated network, the real program is compared with a plain broker while clients come and go at random, with and without `F`. Other tests have clients act at once, or complete a step in the middle of an assembly.
- These are tried on the built program, by the scripts in test/:
  - real_size.py: stalled viewers hold up nobody, the views' allowance is an eighth of the memory, and 1,024 workers and frames of 1 GiB work.
  - pace.py: workers join promptly, and keep their pace beside idle or restless viewers. Frames, looks and planes don't wait for views of the whole grid, and views that are hard to compare take a bounded multiple of the time that identical ones do.
  - watching.py: workers keep half their pace beside viewers of any size that take every step they can. Each viewer gets several steps and the last, and light ones get every step.
  - needs.py: a Python worker that looks once a step gets its current needs, and a list comes as its rest ends.
  - memory_for_steps.py: some steps still get through a shortage, whether cells, parts or empty reports fill the memory, and a few parts fit where a whole block does.
  - memory_for_frames.py: a shortage costs steps and not workers, a worker may pause inside a frame, and a bad part is still refused.
  - memory_for_newcomers.py: a crowd that comes once memory is full is accepted or refused, and costs no worker.
  - memory_per_worker.py: a worker's connection doesn't grow with the views or its parts.
  - python_client.py: a Python viewer gets the steps that it asked for as its views change, a worker may change the lists that it's given, fields go by name, and the demos run.
  - parts.py: 64 workers send just three planes, or a field just once for ten viewers, a frame of 1 GiB in 1,024 parts works, and no worker waits for views of overlapping parts.
- slow/real_pace.py times a worker beside 1,024 views that are hard to compare. It needs an optimized build, and is run by hand.

## What's checked at run time
- Every copy checks that its source and its target have the cells, and that their cells are of one size. A region is checked to be in range before it's intersected with a part. A failure would end that connection.
- Every piece is checked to lie inside the grid as it's added to a step. Joining has already checked that, and a failure would end the broker.

## The code
In src/, grid, region and patch are the geometry, and fields has the setting. parts says which of a report's values count. piece, snapshot and timeline gather steps, view assembles them, and demand works out the needs. need leaves out those that lie within others, which sieve finds quickly. broker is the state that connections share, room counts the memory that they need, pace and turn share the core between workers and viewers, wire has the frames, and worker and viewer each serve one connection. cover and src/proofs/ have only lemmas.
