// The settings, and what clients are told of them.
import server/scenarios { write_bytes }
import ../main
import ./client { Frame, ask_for_fields, frame, numbers, send }
import ./setup { named, with_broker }

with scenarios

test "every client is greeted with the grid's size" {
  with_broker(() => {
    expect write_bytes("client", [], 1s).bytes() == frame('G', numbers([1, 4, 3, 2, 1]))
  })
}

test "the greeting gives the first field's size" {
  with_broker(named.flags, () => {
    expect write_bytes("client", [], 1s).bytes() == frame('G', numbers([1, 4, 2, 1, 2]))
  })
}

test "a client that asks is told the fields, in the setting's form" {
  (setting, answer) = each(
    ("--fields pressure:2,water:1", "pressure:2,water:1"),
    ("--cell-size 4", "value:4"),
    ("", "value:8"),
  )
  with_broker("--grid 4x2x1 {setting}", () => {
    expect send("client", ask_for_fields()) == [Frame { letter: 'F', body: copy answer.bytes }]
  })
}

test "a cell is a double unless that's set, and settings may reach their limits" {
  (flags, cell_size) =
    each<(List<Text>, Int)>(([], 8), (["--cell-size", "1024", "--open-steps", "1024"], 1024))
  scenarios.run(
    main.main,
    settings: flags + ["--listen", "127.0.0.1:8090", "--grid", "4x3x2"],
    () => {
      expect write_bytes("client", [], 1s).bytes() == frame('G', numbers([1, 4, 3, 2, cell_size]))
    },
  )
}

test "a setting that's out of range is refused, and not adjusted" {
  flags = each(
    "--grid 4x3",
    "--grid 4x3x2 --cell-size 0",
    "--grid 4x3x2 --cell-size 1025",
    "--grid 4x3x2 --open-steps 1",
    "--grid 4x3x2 --open-steps 1025",
    "--grid 4x2x1 --fields a:1,a:2",
    "--grid 4x2x1 --fields a:0",
    "--grid 4x2x1 --fields A:1",
    "--grid 4x2x1 --fields a",
    "--grid 4x2x1 --fields a:8 --cell-size 8",
  )
  scenarios.run(main.main, autostart: false, () => {
    expect scenarios.run_command("--listen 127.0.0.1:8090 {flags}").exit_code == 2
  })
}
