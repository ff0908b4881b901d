# Slices of a running simulation

A broker that reassembles a three-dimensional grid, which many workers publish in blocks over TCP, and sends each viewer just the planes and boxes that it asked for, in its own spacing and axis order. It drops the border cells that workers copy from their neighbors, and tells each worker which of its cells nobody needs. A slow viewer skips whole steps, and the simulation never waits for it.

[PROTOCOL.md](PROTOCOL.md) has the frames and the limits. There's no sign-in, so listen only on a network that you trust.

## Running it
    stet build
    tmp/main --listen 127.0.0.1:9000 --grid 72x20x8

Then, each in its own terminal, watch layer 3, and run a toy simulation of four workers:

    python/demo_viewer.py 127.0.0.1:9000 3
    python/demo_reservoir.py 127.0.0.1:9000

Both use python/slices.py, a small client that needs only Python.

| Setting | Meaning |
|-|-|
| `--grid XxYxZ` | The number of cells along each axis, up to 1,000,000 |
| `--cell-size N` | The bytes in a cell, up to 1,024. The default is 8, for a double |
| `--open-steps N` | How many steps to hold while they wait for a slower worker. The default is 16 |
| `STET_MEMORY=8G`, in the environment | The memory limit, which is otherwise the machine's. Allow for the open steps, the latest one, and three copies of each frame that's arriving |

Each worker and viewer takes a file descriptor, so raise `ulimit -Hn` for many thousands. On four cores, one worker publishes about 1 GB a second, and a step of 14,400 small blocks takes 0.2 s.

## What's proved
- No cell has two owners at once, and a worker that joins or leaves changes nobody else's block.
- The region that's kept of a worker's frame lies inside the block that it's filed under, so it has no border cell.
- The pieces that make up a step all have that step's number, and no cell is in two of them.
- Within a run, the latest complete step never goes backward. A new run starts with no steps, and only when no worker is connected.
- Intersecting a view with a block gives exactly the cells that are in both.
- The list of needs that's worked out for a block has exactly its cells that some viewer is subscribed to. One viewer's change leaves the others' subscriptions alone.
- No more than `--open-steps` steps are held waiting, and a subscription is accepted only if all views together fit the allowance of memory that it's checked against.

## What's only tested
- Copying the values into a view, so that it's the same however the grid is divided and is withheld if a cell is missing. That's compared with a plain model, on random divisions, borders, spacings and orders.
- That a step completes just when all of its workers have reported, and that steps keep completing while workers lag.
- Reading and writing frames, filing each under its sender's block and step, admitting valid workers and viewers, and sending steps and needs when they're due. These run on a simulated network, with clients that act at once.
- That stalled viewers hold up nobody, and that a shortage of memory costs steps and not workers. test/real_size.py tries these on the built program, along with 1,024 workers and frames of 1 GiB.

Every copy checks at run time that both its source and its target have the cells.

## The code
In src/, grid, region and patch are the geometry. piece, snapshot and timeline gather steps, view assembles them, and demand works out the needs. broker is the state that connections share, wire has the frames, and worker and viewer each serve one connection.
