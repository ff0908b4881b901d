// Keeps one client's large copy from holding up the others.
import cores
import server/listener
import server/slots

// Up to this many bytes, copying takes less time than handing the work over.
const max_small_size = 64 << 10

// Views up to this size, such as planes, don't wait behind larger ones, which may take seconds.
const max_medium_size = 8 << 20

// Whether `run` does this much work on the spot, and not on a helper thread.
pub fn is_small(size: Int) -> Bool { size <= max_small_size }

// Runs `f`, which copies about `size` bytes. Other connections may be served meanwhile.
pub fn run<R: Copy + Owned>(size: Int, f: pure fn() -> R) -> R {
  if is_small(size) { return f() }

  // A connection has no deadline, so only a shutdown cancels this.
  cores.compute(f) else fail listener.EndReason.draining
}

// Runs `f`, which assembles `size` bytes of views, and may go over them `passes` times. Unless
// that's little work, it waits in line, since each assembly keeps a step in memory and a helper
// thread busy, and workers need both.
pub fn in_turn<R: Owned>(size: Int, passes: Int = 1, f: fn() -> R fails listener.EndReason) -> R {
  if is_small(size * passes) { return f() }

  line = if size <= max_medium_size { "medium views" } else { "large views" }
  slots.run_when_free(line, () => 1, forever, () => f()) else fail listener.EndReason.draining
}

// Runs `f`, which crops a frame of `size` bytes. That takes two more copies of it, so large frames
// take turns. Only workers stand in this line.
pub fn crop_in_turn<R: Copy + Owned>(size: Int, f: pure fn() -> R) -> R {
  if is_small(size) { return f() }

  slots.run_when_free("frames", () => 1, forever, () => run(size, f))
    else fail listener.EndReason.draining
}
