// Why the broker ends a connection. The codes are part of the protocol.

pub table Refusal | code: u8 | message: Str {
  malformed       | 1        | "the frame is malformed, or isn't allowed here"
  outside_grid    | 2        | "those cells are outside the grid"
  already_owned   | 3        | "another worker owns some of those cells"
  other_run       | 4        | "workers of another run are still connected"
  full            | 5        | "the broker has no room for that"
  old_step        | 6        | "a worker's steps have to increase"
  too_large       | 7        | "a frame may hold at most 1 GiB of cells"
  no_such_field   | 8        | "the broker has no such field"
}
