// Serves a viewer. Nothing is queued for it: whenever it's ready, it gets the latest complete step.
// So a slow viewer misses the steps in between, and only its own task ever waits for it.
import runtime
import tasks
import server/listener { Connection }
import server/slots
import ./broker { Hub, Subscriber, step_completed }
import ./demand { Wanted }
import ./frames
import ./grid { Grid }
import ./pace { Pace, Ticket }
import ./parts { Selection }
import ./patch { Patch }
import ./refusal { Refusal }
import ./turn { Turn, max_send_size }
import ./view
import ./wire { Dialect, Header }
import ./work { Done }

unique type Viewer {
  subscriber: Subscriber,
  grid: Grid,
  dialect: Dialect,
  views: List<Selection> = [],
  views_size: Int = 0,  // how many bytes the views' cells take together
  steps_wanted: u32 = 0,
  // the last step that was sent, or found to lack a cell, for these views
  last_serial: Int? = none,
  ticket: Ticket? = none,    // its place in line, while a step is due
  last_cost: Duration = 0s,  // what its last turn took
}
  claim every each in @views { each.layout.region.is_inside(@grid) }
  claim @views_size == @views.sum(each => each.layout.region.cell_count() * each.field.cell_size)

data Delivery { run: u64, step: u64, views: Frozen<List<Patch>> }

pub fn serve(edit connection: Connection, grid: Grid, dialect: Dialect, first_header: Header) {
  // It never waits in the workers' queue.
  claim before slots.run_when_free(queue) { queue != "frames" }

  // No step is assembled or sent out of turn.
  claim never uses Viewer.deliver except [Viewer.try_for_turn]

  var viewer = Viewer { subscriber: Hub.add_viewer(), grid, dialect }
  viewer.handle(edit connection, first_header)
  loop {
    connection.mark_idle()
    if listener.is_draining() { fail listener.EndReason.draining }
    if viewer.wait(edit connection) is :input {
      viewer.handle(edit connection, frames.read_header(edit connection))
    } else {
      viewer.try_for_turn(edit connection)
    }

    _ = tasks.yield_now()
  }
}

// Waits for a frame, or else for a step and then for its turn.
fn Viewer.wait(edit self, edit connection: Connection) -> listener.InputWaitResult {
  if not @is_due() { @ticket = none }
  if @ticket is some(ticket) {
    return connection.wait_for_input_or(ticket.key(), forever, () => Pace.has_come(ticket.id))
  }

  if not @wants_a_step() { return frames.wait_for_input(edit connection, forever) }
  connection.wait_for_input_or(step_completed, forever, () => @is_due())
}

fn Viewer.try_for_turn(edit self, edit connection: Connection) {
  claim before Viewer.deliver { last Pace.has_come returned true }

  ticket = @ticket.take() else turn.line_up(@views_size, @last_cost)
  if not Pace.has_come(ticket.id) {
    @ticket = ticket
    return
  }

  var own = Turn.begin(ticket)
  @deliver(edit connection, edit own)
  @last_cost = own.end()
}

fn Viewer.handle(edit self, edit connection: Connection, header: Header) {
  match header.kind {
    :subscribe => {
      body = frames.read_body(edit connection, header, @dialect.max_subscribe_size())
      @subscribe(wire.parse_subscribe(body, @dialect))
      connection.send(wire.ok_frame())
    }
    :ready =>
      @steps_wanted = wire.parse_ready(frames.read_body(edit connection, header, wire.ready_size))
    :fields | :join | :publish | :acknowledge | :look => fail Refusal.malformed
  }
}

fn Viewer.subscribe(edit self, take views: List<Selection>) {
  // The workers are asked for just the values that this viewer will be sent.
  claim before Hub.subscribe(id, wanted, _) {
    id == old @subscriber.id and wanted.size == views.size and every i, each in wanted {
      each.field == views[i].field.number
        and each.region == views[i].layout.region
        and each.size == each.region.cell_count() * views[i].field.cell_size
    }
  }

  claim if succeeds {
    Hub.subscribe returned _ and @views == old views and @last_serial is none
  }

  if not views.all(each => each.layout.region.is_inside(@grid)) { fail Refusal.outside_grid }
  wanted = views.map(each => {
    size = patch.size_of(each.layout, each.field.cell_size) else fail Refusal.too_large
    Wanted { field: each.field.number, region: each.layout.region, size }
  })

  views_size = wanted.sum(each => Int(each.size))
  if views_size > patch.max_patch_size { fail Refusal.too_large }

  Hub.subscribe(@subscriber.id, wanted, memory_for_views())
  @views = views
  @views_size = views_size
  @last_serial = none  // New views needn't wait for a new step.
}

// Every viewer could stall with a copy of its views in memory. They get a fixed share between them,
// so that they can't take what the workers need.
fn memory_for_views() -> Int { (runtime.read(:memory_limit) else Int.max_value()) / 8 }

fn Viewer.wants_a_step(self) -> Bool { @steps_wanted > 0 and not @views.is_empty() }

fn Viewer.is_due(self) -> Bool { @wants_a_step() and Hub.serial() != @last_serial }

fn Viewer.deliver(edit self, edit connection: Connection, edit own: Turn) {
  // The frame is labeled with its own run and step, and nothing but its views follows.
  claim Viewer.assemble_latest.calls.size <= 1
  claim before wire.views_head(run, step, size) {
    size == old @views_size
      and any Viewer.assemble_latest(_) returned Done { value: some(sent), .. } {
        run == sent.run and step == sent.step
      }
  }

  claim never uses Connection.send except [send_bytes]
  claim before send_bytes(_, bytes, _) {
    count = send_bytes.calls.size
    if count == 0 {
      last wire.views_head returned head and bytes == head
    } else {
      any Viewer.assemble_latest(_) returned Done { value: some(sent), .. } {
        count <= sent.views.size and bytes == sent.views[count - 1].bytes
      }
    }
  }

  claim if succeeds {
    every Viewer.assemble_latest(_) returned assembly {
      send_bytes.calls.size == if assembly.value is some(sent) { 1 + sent.views.size } else { 0 }
    }
  }

  // Parts may overlap, so even small views can take a pass for each part of a report.
  assembly = work.queue_assembly(@views_size, Hub.most_parts(), () => @assemble_latest())
  if assembly.used_helper { own.leave_out_helper() }

  delivery = assembly.value else return
  @steps_wanted -= 1
  send_bytes(edit connection, wire.views_head(delivery.run, delivery.step, @views_size), edit own)
  for at, assembled in delivery.views.value {
    invariant send_bytes.calls.size == 1 + at

    send_bytes(edit connection, assembled.bytes, edit own)
  }
}

fn send_bytes(edit connection: Connection, bytes: [u8], edit own: Turn) {
  // All of them go, in order.
  claim before Connection.send(_, chunk) {
    at = Connection.send.calls.size * max_send_size
    at < bytes.size and chunk == bytes[at..min(at + max_send_size, bytes.size)]
  }

  claim if succeeds {
    Connection.send.calls.size == bytes.size.ceil_div(max_send_size)
  }

  for i in 0..bytes.size.ceil_div(max_send_size) {
    invariant Connection.send.calls.size == i

    chunk = bytes[i * max_send_size..].first_items(max_send_size)
    own.make_time_to_send(chunk.size)
    connection.send(chunk)
  }
}

// The snapshot is let go before anything is sent, so a stalled viewer holds only its own views.
fn Viewer.assemble_latest(edit self) -> Done<Delivery?> {
  // Steps and runs may complete during the work. So the run, the step and the values all come from
  // one look at the broker, and the serial that counts as seen is from before it.
  claim Hub.latest.calls.size <= 1
  claim before Hub.serial() { Hub.latest never called }
  claim last Hub.serial returned serial and @last_serial == serial
  claim if succeeds and result.value is some(sent) {
    any Hub.latest() returned some((run, snapshot)) {
      sent.run == run
        and sent.step == snapshot.step
        and view.are_views(sent.views, snapshot, @views)
    }
  }

  // A step is only withheld if one of its cells wasn't sent.
  claim if succeeds and result.value is none {
    Hub.latest returned none
      or any Hub.latest() returned some((_, snapshot)) {
        any each in @views { not view.was_sent(snapshot, each.field, each.layout.region) }
      }
  }

  claim @views == old @views and @grid == old @grid

  @last_serial = Hub.serial()
  (run, snapshot) = Hub.latest() else return Done { value: none, used_helper: false }
  Done { value: views, used_helper } = work.run(@views_size * snapshot.most_parts, () => {
    view.assemble_all(snapshot, @views).map(patches => Frozen.of(patches))
  })

  prove if views is some(patches) { view.are_views(patches, snapshot, @views) }

  patches = views else return Done { value: none, used_helper }
  Done { value: Delivery { run, step: snapshot.step, views: patches }, used_helper }
}
