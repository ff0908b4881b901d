// A broker that takes a simulation's grid in blocks from its workers, and sends each viewer the
// slices that it asked for.
import cli
import net
import tasks
import server/listener
import ./broker { Broker, Hub }
import ./fields { Fields }
import ./grid { CellSize }
import ./pace { Pace }
import ./piece
import ./reporter
import ./room
import ./talk
import ./timeline { OpenStepLimit }
import ./viewer

// Each kind of change to the shared state has one way in, and the claims there cover it.
claim never uses Hub.report except [reporter.Reporter.publish]
claim never uses Hub.make_way_for_step except [room.make_room]
claim never uses Hub.make_way_for_connection except [room.make_room]
claim never uses Hub.give_up_unless_oldest except [reporter.Reporter.publish]
claim never uses Hub.subscribe except [viewer.Viewer.subscribe]

// Every piece comes from a worker's frame, so nothing can fill a gap with another step's cells.
claim never uses piece.Piece.new except [reporter.Reporter.publish]
claim never uses piece.Piece.without_cells except [reporter.Reporter.publish]

data Options is cli.Cli {
  listen: net.Address,  // where workers and viewers connect
  grid: Text,  // the number of cells along each axis, such as 100x80x20
  fields: Text?,  // each field's name and bytes per cell, such as pressure:8,water:4
  cell_size: CellSize?,  // the bytes per cell of the one field, without --fields (default: 8)
  open_steps: OpenStepLimit = 16,  // how many steps to hold while they wait for a slower worker
}

fn Options.served_fields(self) -> Fields {
  setting = @fields else return fields.single(@cell_size else 8)
  if @cell_size is not none {
    fail cli.invalid("slices", "--fields can't go with --cell-size")
  }

  fields.parse(setting) else fail cli.invalid(
    "slices",
    "--fields needs 1 to 64 different names, each with a size of 1 to 1024, as in pressure:8,water:4. A name is 1 to 32 of a-z, 0-9 and _",
  )
}

fn main() {
  options = cli.read<Options>("slices")
  served_fields = Frozen.of(options.served_fields())
  served_grid = grid.parse(options.grid)
    else fail cli.invalid("slices", "--grid needs three sides of 1 to 1000000, as in 100x80x20")

  with Hub = Broker.new(served_grid, options.open_steps), Pace = pace.Line.new(Clock.monotonic()) {
    has_listened = listener.serve(
      options.listen.host,
      options.listen.port,
      talk.options,
      port => Console.line("listening on {options.listen.line_with_port(port)}"),
      connection => talk.handle_connection(edit connection, served_grid, served_fields),
      talk.send_goodbye,
      background: pace.call_viewers,
    )
    if not has_listened { tasks.quit(1) }
  }
}
