// Serves a viewer. Nothing is queued for it: whenever it's ready, it gets the latest complete step.
// So a slow viewer misses the steps in between, and only its own task ever waits for it.
import runtime
import tasks
import server/listener { Connection }
import ./broker { Hub, Subscriber, step_completed }
import ./demand { Wanted }
import ./frames
import ./grid { Grid }
import ./patch { Layout, Patch }
import ./refusal { Refusal }
import ./view
import ./wire { Header }
import ./work

unique type Viewer {
  subscriber: Subscriber,
  grid: Grid,
  views: List<Layout> = [],
  views_size: Int = 0,  // how many bytes the views' cells take together
  steps_wanted: u32 = 0,
  // the last step that was sent, or found to lack a cell, for these views
  last_serial: Int? = none,
}

data Delivery { run: u64, step: u64, views: Frozen<List<Patch>> }

pub fn serve(edit connection: Connection, grid: Grid, first_header: Header) {
  var viewer = Viewer { subscriber: Hub.add_viewer(), grid }
  viewer.handle(edit connection, first_header)
  loop {
    connection.mark_idle()
    if listener.is_draining() { fail listener.EndReason.draining }
    match connection.wait_for_input_or(step_completed, forever, () => viewer.is_due()) {
      :input => viewer.handle(edit connection, frames.read_header(edit connection))
      :condition_met => viewer.deliver(edit connection)
      :timed_out => {}
    }

    _ = tasks.yield_now()
  }
}

fn Viewer.handle(edit self, edit connection: Connection, header: Header) {
  match header.kind {
    :subscribe => {
      @subscribe(
        wire.parse_subscribe(frames.read_body(edit connection, header, wire.max_subscribe_size))
      )
      connection.send(wire.ok_frame())
    }
    :ready =>
      @steps_wanted = wire.parse_ready(frames.read_body(edit connection, header, wire.ready_size))
    :join | :publish | :acknowledge => fail Refusal.malformed
  }
}

fn Viewer.subscribe(edit self, take views: List<Layout>) {
  if not views.all(each => each.region.is_inside(@grid)) { fail Refusal.outside_grid }
  wanted = views.map(each => {
    size = patch.size_of(each, @grid.cell_size) else fail Refusal.too_large
    Wanted { region: each.region, size }
  })

  views_size = wanted.sum(each => Int(each.size))
  if views_size > patch.max_patch_size { fail Refusal.too_large }

  Hub.subscribe(@subscriber.id, wanted, memory_for_views())
  @views = views
  @views_size = views_size
  @last_serial = none  // New views needn't wait for a new step.
}

// Every viewer could stall with a copy of its views in memory. They get a fixed share between them,
// so that they can't take what the workers need.
fn memory_for_views() -> Int { (runtime.read(:memory_limit) else Int.max_value()) / 8 }

fn Viewer.is_due(self) -> Bool {
  @steps_wanted > 0 and not @views.is_empty() and Hub.serial() != @last_serial
}

fn Viewer.deliver(edit self, edit connection: Connection) {
  delivery = work.in_turn(@views_size, () => @assemble_latest()) else return
  @steps_wanted -= 1
  connection.send(wire.views_head(delivery.run, delivery.step, @views_size))
  for assembled in delivery.views.value { connection.send(assembled.bytes) }
}

// The snapshot is let go before anything is sent, so a stalled viewer holds only its own views.
fn Viewer.assemble_latest(edit self) -> Delivery? {
  @last_serial = Hub.serial()
  (run, snapshot) = try Hub.latest()
  views = work.run(@views_size, () => {
    view.assemble_all(snapshot, @views, @grid.cell_size).map(patches => Frozen.of(patches))
  })

  Delivery { run, step: snapshot.step, views: try views }
}
