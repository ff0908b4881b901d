// Serves a worker, which owns one block for as long as it's connected. This tells it its needs, and
// reporter.stet takes in its steps.
import sha256 { sha256 }
import tasks
import server/listener { Connection }
import server/slots
import ./broker { Hub, Ownership, demand_changed }
import ./frames
import ./refusal { Refusal }
import ./reporter { Reporter }
import ./wire { Dialect, Header }
import ./work

unique type Worker {
  ownership: Ownership,
  dialect: Dialect,
  reporter: Reporter,
  // the last list's digest, since keeping the list would cost up to 72 KB for each worker
  told_needs: [u8; 32]? = none,
  has_acknowledged: Bool = true,
  demand_version: Int? = none,  // the demand that `told_needs` is known to be right for
  rests_until: MonotonicTime,   // when its needs may next be worked out
  unanswered_looks: Size = 0,
}

pub fn serve(edit connection: Connection, dialect: Dialect, join_header: Header) {
  // A worker only ever reports the block that it asked for, and was granted.
  claim before Hub.join(run, block) {
    last wire.parse_join returned asked and run == asked.run and block == asked.block
  }

  claim before Hub.report(piece, _) {
    any Hub.join(_, _) returned ownership { piece.block == ownership.block }
  }

  // Needs are worked out in one place, and the claims there cover it.
  claim never uses Hub.needs except [Worker.catch_up]

  // It only waits in the workers' own queue, and never where viewers wait for each other.
  claim never uses work.queue_assembly
  claim before slots.run_when_free(queue) { queue == "frames" }

  join = wire.parse_join(frames.read_body(edit connection, join_header, wire.join_size))
  ownership = Hub.join(join.run, join.block)
  reporter = Reporter.new(ownership.block, dialect)
  var worker = Worker { ownership, dialect, reporter, rests_until: Clock.monotonic() }

  connection.send(wire.ok_frame())
  loop {
    worker.catch_up(edit connection)
    connection.mark_idle()
    if listener.is_draining() { fail listener.EndReason.draining }

    if worker.wait(edit connection) is :input {
      worker.handle(edit connection, frames.read_header(edit connection))
    }

    // Frames may have piled up. Yielding after each keeps the workers in step, and lets a waiting
    // viewer take each step before the next replaces it.
    _ = tasks.sleep(0s)
  }
}

// Waits for a frame, or until it may be time to check the needs. A step may take hours, and TCP
// keepalive finds a dead worker.
fn Worker.wait(self, edit connection: Connection) -> listener.InputWaitResult {
  if not @has_acknowledged { return frames.wait_for_input(edit connection, forever) }

  rest = @rests_until - Clock.monotonic()
  if rest > 0s { return frames.wait_for_input(edit connection, rest) }
  connection.wait_for_input_or(
    demand_changed,
    forever,
    () => Hub.demand_version() != @demand_version,
  )
}

fn Worker.handle(edit self, edit connection: Connection, header: Header) {
  // No frame is answered here, or changes when needs are due, so none gets around `catch_up`.
  claim never uses wire.ok_frame
  claim @rests_until == old @rests_until and @demand_version == old @demand_version

  match header.kind {
    :publish => @reporter.publish(edit connection, header)
    :acknowledge => {
      if header.body_size != 0 or @has_acknowledged { fail Refusal.malformed }
      @has_acknowledged = true
    }
    :look => {
      if header.body_size != 0 { fail Refusal.malformed }
      @unanswered_looks += 1
    }
    :fields | :join | :subscribe | :ready => fail Refusal.malformed
  }
}

// Sends the worker's needs if they're due, and then answers its looks. During a rest they aren't
// due, so a look is answered at once, and the worker keeps the list that it has.
fn Worker.catch_up(edit self, edit connection: Connection) {
  // Looking never gets needs worked out during a rest, or sent to a worker that isn't reading.
  claim Worker.tell_needs.calls.size <= 1
  claim before Worker.tell_needs {
    old @has_acknowledged and last Clock.monotonic returned now and now >= old @rests_until
  }

  // A look is only answered once the worker has read its last list, and has its current needs,
  // unless it's still in the rest that began when they were last worked out.
  claim before wire.ok_frame() {
    old @has_acknowledged
      and (Worker.tell_needs returned _
        or (last Hub.demand_version returned version and version == old @demand_version)
        or (last Clock.monotonic returned now and now < old @rests_until))
  }

  // Nothing else holds an answer back.
  claim if succeeds and old @has_acknowledged {
    wire.ok_frame.calls.size == old @unanswered_looks and @unanswered_looks == 0
  }

  // Only one list of needs is ever on its way. Otherwise restless viewers could fill the socket of
  // a worker that isn't reading, and this task would stop taking its steps.
  if not @has_acknowledged { return }

  if Hub.demand_version() != @demand_version and Clock.monotonic() >= @rests_until {
    @tell_needs(edit connection)
  }

  // These don't wait for a new list to be acknowledged, or viewers could put them off forever.
  for _ in 0..@unanswered_looks { connection.send(wire.ok_frame()) }
  @unanswered_looks = 0
}

fn Worker.tell_needs(edit self, edit connection: Connection) {
  // The version is read first, so a change during the send isn't taken for one that was told.
  claim before Hub.demand_version() { Hub.needs never called }
  claim last Hub.demand_version returned version and @demand_version == version

  // The worker ends up with the needs of its own block, for the fields that it deals in.
  claim before Hub.needs(block, field_count) {
    block == old @ownership.block
      and field_count
        == if old @dialect.has_field_numbers { (old @dialect).fields.count() } else { 1 }
  }

  claim before wire.needs_frame(listed, dialect) {
    last Hub.needs returned needs and listed == needs and dialect == old @dialect
  }

  claim before Connection.send(_, bytes) { last wire.needs_frame returned frame and bytes == frame }
  claim if succeeds {
    last wire.needs_frame returned frame and @told_needs == sha256(frame)
  }

  claim if succeeds { @told_needs == old @told_needs or Connection.send returned _ }
  claim if succeeds and Connection.send called { not @has_acknowledged }

  // The rest is as long as the broker says, and a slow send doesn't put its start off.
  claim before Clock.monotonic() { Connection.send never called }
  claim last Clock.monotonic returned now
    and last Hub.rest_after_needs returned rest
    and @rests_until == now + rest

  @demand_version = Hub.demand_version()
  frame = wire.needs_frame(Hub.needs(@ownership.block, @dialect.field_count()), @dialect)
  digest = sha256(frame)
  @rests_until = Clock.monotonic() + Hub.rest_after_needs()
  if digest == @told_needs { return }

  connection.send(frame)
  connection.flush()  // Otherwise, with frames waiting, the connection would keep a copy.
  @told_needs = digest
  @has_acknowledged = false
}
