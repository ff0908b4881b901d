// Finds room for reports and connections, and decides what it costs when memory is short. Without
// this, a worker would wait for memory, and then be disconnected.
import runtime
import tasks
import ./broker { Hub }
import ./piece { piece_overhead }
import ./work

// What a connection takes before it has read anything.
pub const connection_size = 20 << 10

// Tiny reports go on counting as memory in use for up to a second after they're given up.
const settling_time = 2s

// How full the memory may be once each is taken in. The runtime stops connections some way beyond
// these. Connections may go further, so that a few can come without costing a step.
table Level        | max_percent: Int {
  reports          | 70
  connections      | 75
  unserved_clients | 80  // those that are waiting for room, or have been refused
}

// What room is made for. A report has its step.
type Newcomer = report(u64) | connection

// What a worker needs room for: an empty report, or this many more bytes of one with cells.
pub type Contents = empty | cells(Int)

// Finds room for one worker's reports. It remembers a failure only to keep the log short.
pub type Finder { has_just_failed: Bool }

pub fn Finder.new() -> Finder { Finder { has_just_failed: false } }

// Returns whether there's memory for the contents. Without it, viewers miss the step and the
// simulation goes on.
pub fn Finder.find(edit self, step: u64, contents: Contents) -> Bool {
  claim make_room.calls.size == 1
  claim last make_room(newcomer, _) returned has_room
    and newcomer == :report(step)
    and result == has_room

  size = if contents is :cells(cells_size) { cells_size } else { piece_overhead }
  has_room = make_room(:report(step), Room.needed_for(size))
  if not has_room and not @has_just_failed and contents is :cells(_) {
    Log.line("short of memory, so a block's cells are dropped from step {step}")
  }

  @has_just_failed = not has_room
  has_room
}

// Call this once a report that found no room has been filed without its cells.
pub fn give_up(step: u64) {
  if Hub.give_up_unless_oldest(step) { Log.line("short of memory, so step {step} is given up") }
}

// Returns whether there's memory for the connections, with a new one. It may wait for some.
pub fn find_for_connection() -> Bool {
  claim if result { last shortfall returned missing and missing <= 0 }
  claim result or last Hub.make_way_for_connection returned none

  if shortfall(:reports, Room.needed_now()) <= 0 { Room.end_shortage() }
  loop {
    if make_room(:connection, Room.needed_now()) { return true }

    may_wait = Room.time_in_shortage(Clock.monotonic()) < settling_time and may_linger()
    if not may_wait or tasks.sleep(10ms) is not :woke { return false }
  }
}

// A crowd that isn't being served mustn't take the memory that the workers need.
pub fn may_linger() -> Bool { shortfall(:unserved_clients, Room.needed_now()) <= 0 }

// Returns whether `size` more bytes fit, once open steps have made way. If none did for a report, a
// worker that's ahead would take all that came free, and no step would ever be whole.
fn make_room(newcomer: Newcomer, size: Int) -> Bool {
  claim last shortfall(_, asked) returned missing and asked == size and result == (missing <= 0)
  claim if not result and newcomer is :connection { last Hub.make_way_for_connection returned none }

  // Steps only make way for this newcomer, and for what it lacks.
  claim before Hub.make_way_for_step(step, lacking) {
    newcomer == :report(step) and is_lacking(lacking)
  }

  claim before Hub.make_way_for_connection(lacking) {
    newcomer is :connection and is_lacking(lacking)
  }

  loop {
    missing = shortfall(if newcomer is :connection { :connections } else { :reports }, size)
    if missing <= 0 { return true }

    match newcomer {
      :report(step) => {
        lost = Hub.make_way_for_step(step, missing) else return false
        Log.line("short of memory, so step {lost} makes way for step {step}")
      }
      :connection => {
        lost = Hub.make_way_for_connection(missing) else return false
        Log.line("short of memory, so step {lost} makes way for a connection")
      }
    }
  }
}

spec fn is_lacking(size: Int) -> Bool {
  last shortfall returned missing and size == missing and missing > 0
}

// Returns how many bytes would have to be freed for `size` more to fit, which is 0 or less if they
// do.
fn shortfall(level: Level, size: Int) -> Int {
  limit = runtime.read(:memory_limit) else return 0
  used = runtime.read(:memory_long_lived) else return 0
  used + size - limit / 100 * level.max_percent
}

pub shared port Room = Ledger {
  hold,
  hold_frame,
  release,
  needed_for,
  needed_now,
  end_shortage,
  time_in_shortage,
}

default Room = Ledger {}

// The memory that connections are about to need, which the cells that are kept have to leave free.
// Both maps have sizes, by the id of their hold.
pub type Ledger {
  holds: Map<Int, Int> = Map(),
  total_size: Int = 0,
  large_frames: Map<Int, Int> = Map(),
  last_id: Int = 0,
  short_since: MonotonicTime? = none,  // when a new connection first found no room
}
  claim @total_size == @holds.values().sum()
  claim every id in @holds.keys() { id <= @last_id }

// A connection's hold on memory, which is released however the connection ends.
pub unique type Hold { id: Int } cleanup Room.release(id)

pub fn Ledger.hold(edit self, size: Int) -> Hold {
  @last_id += 1
  @holds[@last_id] = size
  @total_size += size
  Hold { id: @last_id }
}

pub fn Ledger.hold_frame(edit self, size: Int) -> Hold {
  hold = @hold(while_arriving(size))

  // A small frame is cropped at once, and needs no room kept for that.
  if not work.is_small(size) { @large_frames[hold.id] = size }
  hold
}

pub fn Ledger.release(edit self, id: Int) {
  if @holds.swap_remove(id) is some(size) { @total_size -= size }
  _ = @large_frames.swap_remove(id)
}

// How much has to be free to take in one more frame. Cropping takes two more copies of a frame, but
// frames are cropped one at a time.
pub fn Ledger.needed_for(self, frame_size: Int) -> Int {
  @total_size + while_arriving(frame_size) + 2 * max(frame_size, @largest_frame())
}

// How much has to be free for what has been taken in. It leaves out the copy of a frame that's
// kept, which may already count as in use.
pub fn Ledger.needed_now(self) -> Int { @total_size + @largest_frame() }

fn Ledger.largest_frame(self) -> Int { @large_frames.values().max() else 0 }

// Call this when a new connection finds no room. It returns how long ago the first of them did, in
// this shortage.
pub fn Ledger.time_in_shortage(edit self, now: MonotonicTime) -> Duration {
  since = @short_since else now
  @short_since = since
  now - since
}

pub fn Ledger.end_shortage(edit self) { @short_since = none }

// What a frame takes as it's read, with some to spare for what the allocator rounds up.
fn while_arriving(frame_size: Int) -> Int { frame_size * 3 / 2 }

test "a frame needs room for all that's held, and to crop the largest frame" {
  var holds = [1_000_000, 3_000_000, 2_000_000].map(size => Room.hold_frame(size))
  holds.push(Room.hold(10_000_000))
  expect Room.needed_for(10) == 19_000_015 + 6_000_000
  expect Room.needed_for(4_000_000) == 25_000_000 + 8_000_000
  expect Room.needed_now() == 19_000_000 + 3_000_000

  holds.clear()
  expect Room.needed_for(10) == 35
}
