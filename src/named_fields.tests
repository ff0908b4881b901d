// Scenes with several fields, on the real main.
import server/scenarios { write_bytes }
import ./client { frame, numbers }
import ./main

with scenarios

fn with_broker(flags: Str = "--grid 4x2x1 --fields pressure:2,water:1", scenario: fn()) {
  settings: List<Text> = "--listen 127.0.0.1:8090 {flags}".words().map(word => copy word)
  scenarios.run(main.main, settings: settings, scenario)
}

test "the greeting gives the first field's size" {
  with_broker(() => {
    expect write_bytes("client", [], 1s).bytes() == frame('G', numbers([1, 4, 2, 1, 2]))
  })
}
