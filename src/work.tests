// Copies take no time in a test, so the viewers here sleep in place of assembling.
import tasks

const small = 64 << 10
const medium = 8 << 20

// Returns how long `job` takes beside four viewers for each size, whose views each take a minute.
fn time_beside(view_sizes: [Int], job: concurrent fn() fails listener.EndReason) -> Duration {
  sizes = view_sizes.flat_map(size => List.filled(4, size))
  (_, time) = tasks.all(
    () => tasks.map(sizes, size => queue_assembly(size, () => tasks.sleep(1m))),
    () => {
      _ = tasks.sleep(1s)
      start = Clock.monotonic()
      job()
      Clock.monotonic() - start
    },
  )

  time
}

test "a frame of any size never waits for views of any size" {
  size = each(1, small, small + 1, medium, medium + 1, 1 << 30)
  view_sizes = [1, small, small + 1, medium, medium + 1, 1 << 30]
  expect time_beside(view_sizes, () => { _ = queue_crop(size, () => 0) }) == 0s
}

test "views of up to 8 MiB never wait for larger ones" {
  size = each(1, small, small + 1, medium)
  passes = each(1, 1024)
  expect time_beside([medium + 1, 1 << 30], () => queue_assembly(size, passes, () => {})) == 0s
}
