// Workers and viewers share a core. This keeps most of it for the workers, by having viewers take
// turns at their steps, with rests between.
must only panic explicitly

import tasks
import ./room { Room }

// Viewers get one part in this many of the time. That's well short of the half that workers can
// spare, since a turn has costs that can't be measured, such as the caches that it empties.
const parts = 5

// Viewers that have rested may work for this long without a rest, so a light step goes out at once.
const max_burst = 20ms

// Once no worker has reported for this long, viewers needn't rest.
const lull = 30ms

// About what it takes to wait in line and be called.
const waiting_cost = 10us

const line_formed = tasks.Notify.new()
const turn_came = tasks.Notify.new()

pub shared port Pace = Line {
  line_up,
  has_come,
  leave,
  charge,
  is_empty,
  rest,
  call_next,
  note_report,
}

pub type Cost = Duration where it >= 0s

data Place { cost: Cost, due: MonotonicTime }

// `waiting` has the viewers' places, by their tickets' ids.
pub type Line {
  waiting: Map<Int, Place> = Map(),
  last_id: Int = 0,
  rests_until: MonotonicTime,
  last_report: MonotonicTime,
  last_cost: Cost = 0s,  // of the last turn that was called
}

pub fn Line.new(now: MonotonicTime) -> Line { Line { rests_until: now, last_report: now } }

// A viewer's place in line, which is given up however its connection ends.
pub unique type Ticket { pub readonly id: Int, pub readonly cost: Duration } cleanup Pace.leave(id)

// It's woken when the ticket's turn comes.
pub fn Ticket.key(self) -> tasks.Notify { turn_came.derive(@id) }

// Asks for a turn that should take about `cost`, which is charged as the turn comes.
pub fn Line.line_up(edit self, cost: Cost, now: MonotonicTime) -> Ticket {
  // It only comes at once if nobody is ahead of it, and the viewers have had their rest.
  claim if not @waiting.has(result.id) { (old @waiting).is_empty() and now >= old @rests_until }

  @last_id += 1
  if @waiting.is_empty() and now >= @rests_until {
    @charge(cost, now)
  } else {
    // `work` is what would be done by the end of this turn, if all who are waiting shared the time
    // evenly. Twice that lets a cheap turn go ahead of every dear one, and puts none off for more
    // than two rounds.
    var work = 0s
    for _, other in @waiting { work += min(cost, other.cost) }
    @waiting[@last_id] = Place { cost, due: now + work * parts * 2 }
    line_formed.wake_all()
  }

  Ticket { id: @last_id, cost }
}

pub fn Line.has_come(self, id: Int) -> Bool { not @waiting.has(id) }

pub fn Line.leave(edit self, id: Int) { _ = @waiting.swap_remove(id) }

pub fn Line.is_empty(self) -> Bool { @waiting.is_empty() }

// `cost` is negative for a turn that took less than it was charged.
pub fn Line.charge(edit self, cost: Duration, now: MonotonicTime) {
  @rests_until = max(@rests_until, now - max_burst * parts) + cost * parts
}

pub fn Line.note_report(edit self, now: MonotonicTime) { @last_report = now }

// How long it is until a turn may come, if the workers report nothing more. They can't during a
// turn, so a long one mustn't pass for a lull.
pub fn Line.rest(self, now: MonotonicTime) -> Duration {
  min(@rests_until, @last_report + lull + @last_cost) - now
}

// Gives the next turn, unless it's too soon.
pub fn Line.call_next(edit self, now: MonotonicTime) {
  claim if now < old @rests_until and now < old @last_report + 30ms { identical(self, old self) }

  if @rest(now) > 0s { return }

  var next: (Int, Place)? = none
  for id, place in @waiting {
    if next is not some((_, best)) or place.due < best.due { next = (id, place) }
  }

  (id, place) = next else return
  @leave(id)
  @rests_until = min(@rests_until, now)  // What viewers did in a lull cost the workers nothing.
  @charge(place.cost + waiting_cost, now)
  @last_cost = place.cost
  turn_came.derive(id).wake_all()
}

// Calls the viewers one at a time. It always sleeps first, so that workers can end a lull.
pub fn call_viewers() {
  while line_formed.wait_until(forever, () => not Pace.is_empty()) {
    if tasks.sleep(max(Pace.rest(Clock.monotonic()), 0s)) is not :woke { return }

    now = Clock.monotonic()
    if Room.is_large_frame_arriving() { Pace.note_report(now) }  // That may take seconds.
    Pace.call_next(now)
  }
}
