# The protocol

A frame is one ASCII letter for its kind, the size of its body as a u32, and then the body. Numbers are little-endian. The broker greets each connection with `G`. A connection whose first frame is `J` is a worker, and one that begins with `S` or `R` is a viewer. Either may put `F` before that, to deal in [several fields](#fields). python/slices.py is a complete client.

## Regions and layouts
A **region** (36 bytes) is `first: i32, count: u32, spacing: u32` for x, then for y, then for z. Along each axis it has the coordinates `first`, `first + spacing` and so on, `count` of them. The grid's coordinates start at 0. A plane is a region with a count of 1 along one axis. A count or a spacing is from 1 to 2^20, and `first` is from -2^20 to 2^20.

A **layout** (39 bytes) is a region and then its axis order, as three letters with the fastest axis first. Fortran's `a(x, y, z)` is `xyz`, and C's `a[x][y][z]` is `zyx`. A layout's cells are packed in that order, with no padding. The broker never looks inside a cell.

## From the broker
| Kind | Body | Meaning |
|-|-|-|
| `G` | `version, x, y, z, cell_size`, each a u32 | The grid's size, and the bytes per cell of field 0. The version is 1. |
| `F` | The fields as text, such as `pressure:8,water:4` | The answer to an `F`. |
| `O` | Empty | A `J` or an `S` was accepted, or an `L` is answered. |
| `N` | Any number of regions | These are the worker's cells that somebody needs. **Nobody needs its other cells.** Regions may overlap, but [none lies within another](#whats-in-a-list). |
| `V` | `run: u64, step: u64`, then each view's cells, in the order that they were subscribed | One whole step. |
| `E` | `code: u8`, then a message in UTF-8 | The broker is closing the connection. |

## From a worker
| Kind | Body | Meaning |
|-|-|-|
| `J` | `run: u64`, then `first: u32, count: u32` for x, y and z | Join a run, and own this block until the connection ends. The answer is `O` and then `N`. |
| `P` | `step: u64`, then a layout and its cells, or nothing more | Report a step. There's no answer. |
| `A` | Empty | Acknowledge an `N`. The next is sent only after this, once the list differs. |
| `L` | Empty | Look at my needs. The answer is `O`, and the last `N` before it is current. |

- A connection owns one block, so a process with several blocks opens one for each.
- All of a simulation's workers give the same run number. Give each start of it a new one, because a step that's already over in a run is ignored. A new run can begin once the old one's workers have all left.
- A worker's steps have to increase, and may have gaps. A step is complete when every cell's owner has reported it, so **report each step even if none of your cells are needed**, with a `P` that has only the step.
- The layout may reach outside the block, and outside the grid. Those border cells are dropped.
- The layout may also cover less than the block. With one region in `N`, send that region. With several, send a box around them, or the whole block, or use [parts](#fields). A worker may ignore `N`, and always send everything.
- An `N` that has been waiting may be out of date, and the next can't come until it's acknowledged. So either acknowledge each as soon as it arrives, or look before you use one.
- The broker works out a worker's needs at most once in every `workers × (50 + views)` microseconds, counting all viewers' views. That's its **rest**: 0.1 s for 1,000 workers and 50 views, and 18 s at both limits. They're counted as the rest begins. A change that comes sooner waits until it ends.
- To finish, shut down the sending side and read until the broker closes. A plain close with input unread makes TCP discard what's still on its way.

### What's in a list
Each entry of an `N` is a view, cut to the worker's block. An entry is left out when it lies **within** another of the same field, which means that the other has every one of its cells. That goes for workers with and without `F`.

- Entries are compared once they're cut to the block. It doesn't matter whose views they are, or which came first.
- Of entries with the very same cells, one stays.
- Spacing counts. x = 0, 2, 4 lies within x = 0 to 4. But x = 1 to 3 doesn't lie within x = 0, 2, 4, though it's between its ends, so both are listed.
- Entries that only partly overlap stay as they are. Nothing is merged or split, and an entry stays if it takes several others to cover it.
- An entry comes back once the one around it has gone. Meanwhile its view still counts toward the limits on views, and toward the rest.
- A list may be in any order.

### Looking once a step
A worker needn't read while it computes. To learn its needs just before it publishes:

1. Send `L`.
2. Read frames until `O`, and answer each `N` with `A`.
3. Use the last `N` that you've read. If none came, the one from before still holds.

That list is behind by no more than the rest. A look never waits for the rest to end, or for a viewer. It takes one or two round trips, once the broker has taken in the worker's earlier frames. Each `L` gets one `O`, which is held back while an earlier `N` is unacknowledged. Set `TCP_NODELAY`, or TCP may delay these small frames.

## From a viewer
| Kind | Body | Meaning |
|-|-|-|
| `S` | 0 to 16 layouts, each inside the grid | Replace all of my views. The answer is `O`, and every `V` after that has the new views. |
| `R` | `count: u32` | From now, send me up to this many steps. It replaces the last count, which starts at 0. |

- Whenever a viewer may be sent a step, it gets the latest complete one, unless it has had that step since its last `S`. Send `R` with 1 after drawing each step to stay current. A large count saves the round trips, but lets steps queue in the network's buffers.
- While workers keep reporting, viewers share a fifth of the broker's time. If they ask for more they take turns, and each gets the step that's latest when its turn comes. A `V` may pause between turns after each 8 MiB or so.
- An `S` leaves the count alone. A viewer that throws away a `V` for its old views has to ask again.
- If a worker left out a cell of any of the views, the viewer misses that whole step, and its count isn't used. That can happen just after an `S`, until the workers have seen their new needs.

## Fields
A broker has 1 to 64 fields, numbered from 0, and each has its own bytes per cell. The frames above mean field 0 alone, so a worker that uses them is told nothing of the other fields, and leaves them out of its reports.

To deal in all of them, begin with an empty `F`. The answer is an `F` with each field's name and size, in order. The next frame makes the connection a worker or a viewer, and `F` at any other time is error 1. Both kinds of client may share a run. After `F`, three frames differ:

| Kind | Body |
|-|-|
| `S` | 0 to 16 views, each a `field: u8` and a layout. In `V`, each view's cells have their own field's size. |
| `N` | Any number of entries, each a `field: u8` and a region. |
| `P` | `step: u64`, then 0 to 1,024 **parts**, each a `field: u8`, a layout and its cells. |

- A worker owns every field of its block, and one `P` is its whole report of a step, whichever fields it has.
- Parts come in any order, and several may have the same field. Each part's border is dropped. Where parts of one field overlap, the earliest in the frame counts.
- A view may draw on several parts, whatever their spacings and orders. A viewer misses a step just when a value in its views was in none of its owner's parts. Nothing is filled in from another field or step.
- A list of needs has at most 1,024 entries, so a worker can send each as one part. Entries may overlap, and the limit of 1 GiB counts every part in full, with its border. That holds even for a `P` that only answers the needs, so a worker whose list adds up to more has to send fewer, larger parts. A view also takes a pass over each earlier part that overlaps it. So where many entries overlap, fewer and larger parts are better.
- Nothing of a refused frame counts.

## Errors
| Code | Meaning |
|-|-|
| 1 | The frame is malformed, or isn't allowed here. That includes a `P` with more than 1,024 parts, or that doesn't end where a part does |
| 2 | The block or the view is outside the grid |
| 3 | Another worker owns some of the block |
| 4 | Workers of another run are still connected |
| 5 | There's no room: the limits are 16,384 workers, 1,024 views in all, an eighth of the broker's memory for all views' cells, and as many connections as its memory and file descriptors allow |
| 6 | The worker's step didn't increase |
| 7 | A `P` or a `V` would hold more than 1 GiB of cells |
| 8 | The broker has no such field |

If steps have filled the memory, the incomplete ones are given up to make room for a new connection. That can take it two seconds. If it isn't enough, error 5 follows the `G` unasked, so a worker is refused before its `O`. With memory over 80% full, the broker then closes without waiting, so a send may fail before the error is read.

If the broker has no file descriptor for a connection, error 5 comes in place of the `G`. 1,024 file descriptors allow 704 connections.

A client may be silent between frames for as long as it likes, once it has sent its first. It's disconnected after 60 s of silence before that or inside a frame, or if it leaves a frame stuck for 60 s by not reading. That can happen to a slow viewer that gave a large count, even while it's still reading, so it should ask for one step at a time.
