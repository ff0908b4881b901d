// Serves a worker, which owns one block for as long as it's connected.
import tasks
import server/config
import server/listener { Connection }
import ./broker { Hub }
import ./frames
import ./grid { Block, Grid }
import ./patch { Patch }
import ./piece { Piece }
import ./refusal { Refusal }
import ./wire { Header }
import ./work

data Worker { grid: Grid, block: Block, last_step: u64? = none, is_short_of_memory: Bool = false }

pub fn serve(edit connection: Connection, grid: Grid, join_header: Header) {
  join = wire.parse_join(frames.read_body(edit connection, join_header, wire.join_size))
  ownership = Hub.join(join.run, join.block)
  connection.send(wire.ok_frame())
  connection.idle_timeout = forever  // A step may take hours. TCP keepalive finds a dead worker.

  var worker = Worker { grid, block: ownership.block }
  loop {
    connection.mark_idle()
    header = frames.read_header(edit connection)
    match header.kind {
      :publish => worker.publish(edit connection, header)
      :join | :subscribe | :ready => fail Refusal.malformed
    }

    // Frames may have piled up. Taking turns keeps the workers in step, and lets a waiting viewer
    // take each step before the next replaces it.
    _ = tasks.sleep(0s)
  }
}

fn Worker.publish(edit self, edit connection: Connection, header: Header) {
  head = connection.read_exact(min(header.body_size, wire.publish_head_size))
  wire.Publish { step, layout } = wire.parse_publish(head)
  if @last_step is some(last) and step <= last { fail Refusal.old_step }

  piece = if layout is some(sent) {
    size = patch.size_of(sent, @grid.cell_size) else fail Refusal.too_large
    if size != header.body_size - head.size { fail Refusal.malformed }
    @keep(step, Patch {
      layout: sent,
      cell_size: @grid.cell_size,
      bytes: connection.read_exact(size),
    })
  } else {
    Piece.without_cells(step, @block)
  }

  Hub.report(piece, @last_step)
  @last_step = step
}

// Without the memory to keep the cells, viewers miss the step and the simulation goes on.
fn Worker.keep(edit self, step: u64, sent: Patch) -> Piece {
  was_short = replace(edit @is_short_of_memory, not config.has_memory_for_growth(sent.bytes.size))
  if @is_short_of_memory {
    if not was_short {
      Log.line("short of memory, so a block's cells are dropped from step {step}")
    }

    return Piece.without_cells(step, @block)
  }

  block = @block
  work.run(sent.bytes.size, () => Piece.new(step, block, sent))
}
