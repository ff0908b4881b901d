// Keeps one client's large copy from holding up the others.
import cores
import server/listener

// Up to this many bytes, copying takes less time than handing the work over.
const max_small_size = 64 << 10

// Runs `f`, which copies about `size` bytes. Other connections may be served meanwhile.
pub fn run<R: Copy + Owned>(size: Int, f: pure fn() -> R) -> R {
  if size <= max_small_size { return f() }

  // A connection has no deadline, so only a shutdown cancels this.
  cores.compute(f) else fail listener.EndReason.draining
}
