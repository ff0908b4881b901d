# Slices of a running simulation

This program lets you watch a simulation while it runs. A simulation divides its three-dimensional grid among many **workers**, and each owns one **block** of it. At each time **step**, every worker sends this broker a **report** over TCP, with the values of one or more **fields**, such as pressure. The broker drops the border cells that workers copy from their neighbors, and puts the blocks together.

A **viewer** subscribes to **views**. A view is a plane or a box of one field, in the viewer's own spacing and axis order. The viewer is sent just those cells, all from one step. A slow viewer skips whole steps, and the simulation never waits for it. The broker also tells each worker its **needs**, which are the cells of its block that somebody is watching, so that it can send just those.

There's no sign-in, so listen only on a network that you trust.

## A first example
You need Stet and Python 3. In the project's folder, build the broker and start it on a grid of 4 by 2 by 1 cells, with two fields:

```sh
stet build
tmp/main --listen 127.0.0.1:9000 --grid 4x2x1 --fields pressure:8,water:4
```

Once it says that it's listening, paste this into a second terminal, in the same folder. It plays a viewer of one row, and two workers that each own half of the grid.

```sh
PYTHONPATH=python python3 - <<'END'
import time
from array import array
from slices import FieldViewer, FieldWorker

address = "127.0.0.1:9000"

# A region has (first, count, spacing) for x, y and z. This one is the row where y is 1.
row = [(0, 4, 1), (1, 1, 1), (0, 1, 1)]
viewer = FieldViewer(address)
viewer.subscribe([("pressure", row, "xyz")])

# A block has (first, count) for x, y and z.
run = time.time_ns()
left = FieldWorker(address, run, [(0, 2), (0, 2), (0, 1)])
right = FieldWorker(address, run, [(2, 2), (0, 2), (0, 1)])
print("left needs", left.needs())

def doubles(step, region):
    xs, ys, zs = (range(first, first + count * gap, gap) for first, count, gap in region)
    return array("d", (100 * step + 10 * y + x for z in zs for y in ys for x in xs))

for step in range(3):
    for worker in [left, right]:
        parts = [(field, region, doubles(step, region)) for field, region in worker.needs()]
        worker.publish(step, parts)
    viewer.ready()
    _, shown, [view] = viewer.receive()
    print("step", shown, list(view.cast("d")))

left.finish()
right.finish()
END
```

It prints this:

```text
left needs [('pressure', ((0, 2, 1), (1, 1, 1), (0, 1, 1)))]
step 0 [10.0, 11.0, 12.0, 13.0]
step 1 [110.0, 111.0, 112.0, 113.0]
step 2 [210.0, 211.0, 212.0, 213.0]
```

Press Ctrl-C to stop the broker. For a moving picture, start it again with `--grid 72x20x8`, and run each of these in its own terminal. The first draws the water in layer 3, and the second is a toy simulation with four workers.

```sh
python/demo_viewer.py 127.0.0.1:9000 3 water
python/demo_reservoir.py 127.0.0.1:9000
```

## Using it with your simulation
python/slices.py is a small client that needs only Python. Its `FieldWorker` and `FieldViewer` take fields by name, and its `Worker` and `Viewer` deal in the first field alone. To write a client in another language, read [PROTOCOL.md](PROTOCOL.md), which has the frames and the limits on their sizes.

**Give each start of a simulation a new run number,** and have all of its workers use that one. A restart under the same number is the same **run**, so a step can then have blocks from both starts.

**Have every worker report each step,** even if none of its cells are needed. A step is **open** until the whole grid has been reported, and viewers only get it once it's complete. So a worker that stops reporting stops all views, though never another worker.

### Settings
| Setting | Meaning |
|-|-|
| `--listen HOST:PORT` | Workers and viewers connect to this address. |
| `--grid XxYxZ` | The grid has this many cells along each axis, up to 1,000,000. |
| `--fields NAME:N,…` | There are 1 to 64 fields, and each has N bytes per cell, up to 1,024. A name is 1 to 32 of a-z, 0-9 and `_`, and no two are the same. |
| `--cell-size N` | In place of `--fields`, there's one field, `value`, with N bytes per cell, up to 1,024. The default is 8, for a double. |
| `--open-steps N` | Up to N steps stay open while they wait for a slower worker. N is from 2 to 1,024, and the default is 16. |
| `STET_MEMORY=8G` | This environment variable sets the memory limit, which is otherwise the machine's. |

When a new step comes while the open steps are at their limit, the oldest half of them stay, rounded down, and the next one is given up. The log says so once in each run. A worker that's fewer than half the limit behind the others, so up to 7 of their steps by default, loses none of its own steps to the limit, whatever its gaps. One that's later may lose some, or all.

### How much memory to give it
The broker takes in steps until its memory is 70% full, and connections until it's 75% full. Beyond that it gives up open steps, and the log says which. To avoid that, add up the rows of this table.

The example is a grid of 60 by 220 by 85 doubles, divided 4 by 8 by 2 among 64 workers. Each sends its whole block with a border of one cell, and borders count, so a step has 1,428,272 cells and takes 11.4 MB. Ten viewers each watch a plane of 60 by 85 cells, which is 0.41 MB in all.

| For | Allow | In the example |
|-|-|-|
| Steps | 7 times a step's size | 80 MB |
| Connections | 50 KB for each | 3.7 MB |
| Views | 3 times their size | 1.2 MB |
| Lag | 1.5 times a step's size, for each step that a worker may lag | 69 MB, for 4 steps |

So `STET_MEMORY=85M` is enough if those workers keep in step, and `154M` if one may be four steps behind.

- The limit also has to be at least eight times the views' size, or some viewers are refused. If those ten viewers each watched the whole grid, their views would take 90 MB, and the broker would need `720M`.
- Steps that a worker skips count as lag, since they stay open until it reports a later one.
- If reports are tiny, add 128 bytes to a step's size for each report, even an empty one, and 160 for each **part**, which is one field of one region in a report.

### Known limits
- **A run's last step.** Viewers that ask for a lot take **turns**, so that the workers keep their pace. A viewer that's still waiting its turn misses a run's last step if the next run begins first. With runs back to back, 20 viewers of planes got every last step, but 1,024 viewers of spaced views got 18% of them. With a second between runs, they got all.
- **Restarts.** A restart under the same run number shows nothing until it passes the old latest step, and can miss steps up to the highest that any worker had reported. Say that one of two workers stops after step 5, the other goes on to 100, and both start again from 6. Viewers then get steps 6 to 13, and no more until 93.
- **Slow viewers.** A slow viewer that asked for a large count of steps can be disconnected while it's still reading. It should ask for one step at a time.
- **Large views.** Assembling views takes about three copies of them, and a viewer is disconnected if there's no memory for that. So once a lagging worker has filled the memory, a viewer of large views can be disconnected with no error frame (`E`).
- **Viewers that quit.** A viewer that quits while its large view is waiting or being assembled stays subscribed until that's done, which can take seconds.
- **File descriptors.** Each worker and viewer takes one, and the broker keeps some back, so 1,024 file descriptors allow 704 connections. The next gets error 5 in place of its greeting (`G`). Raise `ulimit -Hn` for more.
- **Python viewers.** A Python viewer's `subscribe` needs a list. With a generator, `receive()` returns no views.

### How fast it is
These times are for the program from `stet build`, on four cores. One worker publishes about 1 GB a second, and a step of 14,400 small blocks takes 0.2 s.

Workers and viewers share one core, apart from large copies, which go to helper threads. Assembling and sending views may take a fifth of that core, so workers keep about three quarters of their flat-out pace however viewers watch. Viewers that want more take turns, rest between them, and miss steps. Beside 1,024 workers, 1,024 views that each cross every block come about once a second, and beside 13,000 about every ten. Viewers needn't rest for their first 20 ms of work, if they've been resting, or once no worker has reported for 30 ms. So light viewers get each step at once, and heavy ones can use the time that the workers spend computing.

When a viewer changes its views, each worker's needs are worked out again, and that worker's connection then has a short **rest** from doing so. Beside 1,024 views that all cross a block, its needs take about 0.08 ms, or up to 0.4 ms if they're spaced and none lies within another. So while a viewer keeps moving beside that many, workers keep about 85% of their flat-out pace, and about half at worst. A development build is up to ten times slower at this.

A view takes a pass over each part that overlaps it, up to the first that has all of a block's share. With 1,024 parts of 1 MB on the same cells, that's about a second for each view. Other viewers may wait for that, though no worker does.

## What's proved
`stet prove` checks these for every input. In short, a viewer is only sent values that their owners reported, all from one step, and a view is the same however the grid is divided. That's proved in stages, with [gaps between them](#where-the-proofs-stop). Speed, timing and staying connected are only tested.

### Taking a step in
- No cell has two owners at once. A worker that joins or leaves changes nobody else's block, and one that leaves frees its own and changes no step. A block is turned down only if it's outside the grid or owned, another run's workers are connected, or there are 16,384 workers.
- A worker's report is filed under its own step and the block that the worker was granted. What's kept of it is exactly its cells inside that block, or none if memory is short. Where parts of one field overlap, the one that was read first counts. A step's values come from nowhere else.
- A part is accepted exactly when it keeps to the limits on parts and their cells, and its frame either ends with it or has room for another part to begin.
- A step is made only of reports for that step, and no cell is in two of them. It's complete exactly when they cover the grid. Until then it's open, and no more steps are open than their limit.
- A report is taken in if its step is later than any so far, or is open and has none of its block yet. It leaves later steps alone, and no step goes on waiting for the worker that has just passed it.
- Within a run, an open step is only given up for one of these reasons:
  - A later step completes.
  - It's the next after the oldest half, and a new one comes while the open steps are at their limit. By then at least half that many later ones have been opened.
  - A worker has passed it, and has a cell that nobody reported for it.
  - Memory is short for a frame of an earlier step, or for one of its own if it isn't the oldest.
  - Memory is short for a new connection.
- Room is looked for before every report is taken in, even an empty one. If there's none, its step is given up, unless it's the oldest.
- No worker or viewer is served until room has been found for its connection. Within the limit on connections, none is turned away for want of memory until every open step has made way.
- Within a run, the latest complete step is only ever replaced by a later one. A new run starts with no steps, and only when no worker is connected.

### Sending it out
- Each cell of a view has the value that its owner sent for the view's field, at the place that the view's spacing and axis order give it. So a view is the same, byte for byte, however the grid is divided into blocks and parts.
- A viewer's views are assembled from a step exactly when each of their values was kept from its owner's report, so no value is made up.
- The values that are sent together all come from one step of one run, and are labeled with those. A step that completes while they're assembled doesn't count as seen.

### Needs
A worker **looks** when it asks for its current needs, and acknowledges each list of them that it's sent.

- A block's list of needs has a field of one of its cells exactly when some viewer is subscribed to that field there, at the time that the list is worked out. A worker's list is the one for its own block: for every field if it began by asking for the fields (`F`), and otherwise for the first.
- Each entry has just the field and the cells of one view, cut to the block. Each view's share of the block lies within a single entry, and no entry lies within another. "Within" means that the other has the same field and every one of its cells, so spacing counts.
- When a viewer sets its views, it's subscribed to just their fields and cells. Its change leaves the others' subscriptions alone, and one that's refused changes none. There's room for it exactly when all viewers' views together are at most 1,024, and fit their allowance of memory, with each cell counted at its own field's size.
- A worker's needs are only worked out once its last list is acknowledged and its rest is over, whether or not it looks. Each time starts a rest, whose length goes by the formula in PROTOCOL.md.
- A look is only answered once the worker's needs have been worked out since the last change of subscriptions, unless it's still in its rest.

### Waiting
- Where large copies wait for a helper thread, workers and viewers are never in the same queue.
- A viewer's step is only assembled and sent once its turn has come. A turn only comes during the viewers' rest if the workers have been quiet for 30 ms, with no large report arriving.
- Each change of subscriptions, and each newly completed step, raises a counter that waiting connections watch.

### Where the proofs stop
- **Nothing about pace is proved,** or that anything happens soon, or at all. Workers and viewers share a core. What a viewer's turn costs, that the rest after it is long enough, and that the workers' reports are noticed, are only tested.
- **It isn't proved that a connection survives.** The proofs say nothing about one that panics, or that's ended for want of memory. They take the runtime's word for how much memory is in use. How much a report or a connection is judged to need, and whether that fits, is only tested. The [known limits](#known-limits) include two ways to lose a viewer.
- The proofs start from a parsed frame or part, whose field has been looked up, and end at the values that a frame is written from. A view's cells are followed all the way to the connection.
- The broker's shared state and its connections are proved separately. So no one proof follows a cell from socket to socket, or says that a viewer's steps arrive in order. That the rules on open steps are given the right settings and reports is partly only tested.

## What's only tested
`stet test --thorough --scripts` runs all of the tests. Most run the real program on a simulated network and clock, and they check these:
- Frames are read and written as PROTOCOL.md says, and the settings, the timeouts and the limits on one viewer's views are kept to.
- `F` decides which frames a connection has, a field's number gets the right size, and the counts that a part is checked against are carried from one part to the next.
- A connection admits every valid worker or viewer, and holds its block or its subscription just until it ends.
- Each look and acknowledgment is counted, the views are counted rightly for a rest's length, a look is answered promptly, and planes don't wait behind large views.
- Connections wake, and send steps and needs when they're due, which for needs goes by comparing SHA-256 digests. A viewer gets no more steps than it asked for.
- An entry in a list of needs keeps the spacing that its view gave, even along an axis where it has one cell.
- Steps keep completing while workers lag, and the log names `--open-steps` once in a run.
- The whole path works from socket to socket. The real program is compared with a plain broker while clients come and go at random, with and without `F`. Other tests have clients act at once, or complete a step in the middle of an assembly.

The scripts in test/ try the built program over real sockets:

| Script | What it checks |
|-|-|
| real_size.py | Stalled viewers hold up nobody, the views' allowance is an eighth of the memory, and 1,024 workers and frames of 1 GiB work. |
| parts.py | Workers can send just their needs, a frame of 1 GiB in 1,024 parts works, and no worker waits for views of overlapping parts. |
| needs.py | A worker that looks once a step gets its current needs, and a list comes as its rest ends. |
| pace.py | Workers join promptly, and keep their pace beside idle or restless viewers. Frames, looks and planes don't wait for views of the whole grid, and views that are hard to compare take a bounded multiple of the time that identical ones do. |
| watching.py | Workers keep half their pace beside viewers that take every step they can. Each viewer gets several steps and the last, and light ones get every step. A waiting viewer keeps its place as it moves, and delays no shutdown. A view that takes several turns is all of one step. |
| memory_for_steps.py | Some steps still get through a shortage, whether cells, parts or empty reports fill the memory. A few parts fit where a whole block does. |
| memory_for_frames.py | A frame that doesn't fit costs no worker, a worker may pause inside one, and a bad part is still refused. |
| memory_for_newcomers.py | A crowd that comes once memory or file descriptors have run out is accepted or refused, and costs no worker. The log says what a shortage costs. |
| memory_per_worker.py | A worker's connection doesn't grow with the views, or with the parts that it sends. |
| python_client.py | The Python client works as its views and lists change, the demos run, and the first example on this page prints what's shown. |

slow/real_pace.py times a worker beside 1,024 views that are hard to compare, and is run by hand.

## What's checked at run time
- Every copy checks that its source and its target have the cells, and that their cells are of one size. A region is checked to be in range before it's intersected with a part. A failure would end that connection.
- Every piece is checked to lie inside the grid as it's added to a step. Joining has already checked that, and a failure would end the broker.

## The code
[NOTES.md](NOTES.md) has the rules that must always hold, and [AGENTS.md](AGENTS.md) says how to work on the program. These are its modules, in src/:
- main reads the settings. talk greets each connection, and hands it to worker or viewer. reporter takes in a worker's reports.
- wire has the frames' formats, frames reads them from a connection, and refusal has the errors.
- broker is the state that connections share. piece, snapshot and timeline gather steps, and view assembles views from them.
- demand works out the needs. need leaves out those that lie within others, which sieve finds quickly.
- room finds memory for reports and connections, and decides what a shortage costs.
- pace and turn share the core between workers and viewers. work queues large copies for helper threads.
- grid, region and patch are the geometry, fields has the fields, and parts says which of a report's values count.
- cover and src/proofs/ have only lemmas.
