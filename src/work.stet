// Keeps one client's large copy from holding up the others, by queuing it for a helper thread.
import cores
import runtime
import server/listener
import server/slots

// Up to this many bytes, copying takes less time than handing the work over.
const max_small_size = 64 << 10

// Views up to this size, such as planes, don't wait behind larger ones, which may take seconds.
const max_medium_size = 8 << 20

// Whether this much work is done on the spot, with no wait in a queue.
pub fn is_small(size: Int) -> Bool { size <= max_small_size }

pub data Done<R> { value: R, used_helper: Bool }

// Runs `f`, which copies about `size` bytes. Other connections may be served meanwhile.
pub fn run<R: Copy + Owned>(size: Int, f: pure fn() -> R) -> Done<R> {
  if is_small(size) { return Done { value: f(), used_helper: false } }

  // A connection has no deadline, so only a shutdown cancels this.
  value = cores.compute(f) else fail listener.EndReason.draining
  Done { value, used_helper: runtime.read(:helpers) != 0 }  // A machine with one core has none.
}

// Runs `f`, which assembles `size` bytes of views, and may go over them `passes` times. Unless
// that's little work, it waits in a queue, since each assembly keeps a step in memory and a helper
// thread busy, and workers need both.
pub fn queue_assembly<R: Owned>(
  size: Int,
  passes: Int = 1,
  f: fn() -> R fails listener.EndReason,
) -> R {
  if is_small(size * passes) { return f() }

  queue = if size <= max_medium_size { "medium views" } else { "large views" }
  slots.run_when_free(queue, () => 1, forever, () => f()) else fail listener.EndReason.draining
}

// Runs `f`, which crops a frame of `size` bytes. That takes two more copies of it, so large frames
// go one at a time. Only workers wait in this queue.
pub fn queue_crop<R: Copy + Owned>(size: Int, f: pure fn() -> R) -> R {
  if is_small(size) { return f() }

  slots.run_when_free("frames", () => 1, forever, () => run(size, f).value)
    else fail listener.EndReason.draining
}
