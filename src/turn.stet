// A viewer's turn at the core, and what it costs the workers.
import runtime
import server/listener
import ./pace { Pace, Ticket }

// Sending more than this takes several turns, so that no turn has a long rest after it.
pub const max_send_size = 8 << 20

// Work on a helper thread costs the workers only this much, for handing it over.
const max_handover_cost = 100us

// About how fast a core copies bytes into a socket, which is 4 GB a second. It only sets the least
// that a turn is charged beforehand, and `Turn.end` settles up by the time that it really took.
const bytes_sent_per_micro = 4000

pub type Turn { charged: Duration, started: Duration, sent_size: Int = 0 }

// Asks for a turn to send `size` bytes, or as many as one may. `last_cost` is what the same
// viewer's last turn took. A turn is charged beforehand, since others may begin while it waits to
// send.
pub fn line_up(size: Int, last_cost: Duration) -> Ticket {
  sending_cost = 1us * (min(size, max_send_size) / bytes_sent_per_micro)
  Pace.line_up(max(last_cost, sending_cost), Clock.monotonic())
}

pub fn Turn.begin(ticket: Ticket) -> Turn { Turn { charged: ticket.cost, started: time_worked() } }

// Says that the turn's work so far was given to a helper thread.
pub fn Turn.leave_out_helper(edit self) {
  @started = max(@started, time_worked() - max_handover_cost)
}

// Call this before sending `size` bytes. If this turn has sent its fill, it waits for another.
pub fn Turn.make_time_to_send(edit self, size: Int) fails listener.EndReason {
  if @sent_size >= max_send_size {
    ticket = line_up(size, @end())
    if not ticket.key().wait_until(forever, () => Pace.has_come(ticket.id)) {
      fail listener.EndReason.draining
    }

    self = Turn.begin(ticket)
  }

  @sent_size += size
}

// Returns what the turn cost.
pub fn Turn.end(self) -> Duration {
  cost = time_worked() - @started
  Pace.charge(cost - @charged, Clock.monotonic())
  cost
}

// The processor time of this connection, which doesn't grow while it waits. A test has none.
fn time_worked() -> Duration { 1us * (runtime.read(:cpu_micros) else 0) }
