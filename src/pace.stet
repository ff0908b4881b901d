// Workers and viewers share a core. This keeps most of it for the workers, by having viewers take
// turns at their steps, with rests between.
must only panic explicitly

import tasks

// A turn and the rest after it last this many times its cost, so viewers get a fifth of the time.
// That's well short of the half that workers can spare, since a turn has costs that can't be
// measured, such as the caches that it empties.
const time_per_cost = 5

// Viewers that have rested may work for this long without a rest, so a light step goes out at once.
const max_burst = 20ms

// Once no worker has been busy for this long, viewers needn't rest.
const lull = 30ms

// About what it takes to wait in line and be called.
const waiting_cost = 10us

const line_formed = tasks.Notify.new()
const turn_came = tasks.Notify.new()

pub shared port Pace = Line {
  line_up,
  has_come,
  leave,
  charge,
  is_empty,
  rest,
  call_next,
  note_report,
  begin_arrival,
  end_arrival,
}

pub type Cost = Duration where it >= 0s

data Place { cost: Cost, due: MonotonicTime }

// `waiting` has the viewers' places, by their tickets' ids.
pub type Line {
  waiting: Map<Int, Place> = Map(),
  last_id: Int = 0,
  rests_until: MonotonicTime,
  last_report: MonotonicTime,
  arrivals: Set<Int> = Set(),  // the ids of the large reports that are arriving
  last_cost: Cost = 0s,        // of the last turn that was called
}

pub fn Line.new(now: MonotonicTime) -> Line { Line { rests_until: now, last_report: now } }

// A viewer's place in line, which is given up however its connection ends.
pub unique type Ticket { pub readonly id: Int, pub readonly cost: Duration } cleanup Pace.leave(id)

// It's woken when the ticket's turn comes.
pub fn Ticket.key(self) -> tasks.Notify { turn_came.derive(@id) }

// Asks for a turn that should take about `cost`, which is charged as the turn comes.
pub fn Line.line_up(edit self, cost: Cost, now: MonotonicTime) -> Ticket {
  // It only comes at once if nobody is ahead of it, and the viewers have had their rest.
  claim if not @waiting.has(result.id) { (old @waiting).is_empty() and now >= old @rests_until }

  @last_id += 1
  if @waiting.is_empty() and now >= @rests_until {
    @charge(cost, now)
  } else {
    // `work` is what would be done by the end of this turn, if all who are waiting shared the time
    // evenly. Twice that lets a cheap turn go ahead of every dear one, and puts none off for more
    // than two rounds.
    var work = 0s
    for _, other in @waiting { work += min(cost, other.cost) }
    @waiting[@last_id] = Place { cost, due: now + work * time_per_cost * 2 }
    line_formed.wake_all()
  }

  Ticket { id: @last_id, cost }
}

pub fn Line.has_come(self, id: Int) -> Bool { not @waiting.has(id) }

pub fn Line.leave(edit self, id: Int) { _ = @waiting.swap_remove(id) }

pub fn Line.is_empty(self) -> Bool { @waiting.is_empty() }

// `cost` is negative for a turn that took less than it was charged.
pub fn Line.charge(edit self, cost: Duration, now: MonotonicTime) {
  @rests_until = max(@rests_until, now - max_burst * time_per_cost) + cost * time_per_cost
}

pub fn Line.note_report(edit self, now: MonotonicTime) { @last_report = now }

// A large report that's being read or cropped. That's over however its connection ends.
pub unique type Arrival { id: Int } cleanup Pace.end_arrival(id)

pub fn Line.begin_arrival(edit self) -> Arrival {
  @last_id += 1
  @arrivals.add(@last_id)
  Arrival { id: @last_id }
}

pub fn Line.end_arrival(edit self, id: Int) { @arrivals.swap_remove(id) }

// Workers are busy as a report ends, and all through a large one, since that may take seconds.
fn Line.last_busy(self, now: MonotonicTime) -> MonotonicTime {
  if @arrivals.is_empty() { @last_report } else { now }
}

// How long it is until a turn may come, if the workers do nothing more. They can't during a turn,
// so a long one mustn't pass for a lull.
pub fn Line.rest(self, now: MonotonicTime) -> Duration {
  min(@rests_until, @last_busy(now) + lull + @last_cost) - now
}

// Gives the next turn, unless it's too soon.
pub fn Line.call_next(edit self, now: MonotonicTime) {
  claim if now < old @rests_until
      and (now < old @last_report + 30ms or not (old @arrivals).is_empty()) {
    identical(self, old self)
  }

  if @rest(now) > 0s { return }

  var next: (Int, Place)? = none
  for id, place in @waiting {
    if next is not some((_, best)) or place.due < best.due { next = (id, place) }
  }

  (id, place) = next else return
  @leave(id)
  @rests_until = min(@rests_until, now)  // What viewers did in a lull cost the workers nothing.
  @charge(place.cost + waiting_cost, now)
  @last_cost = place.cost
  turn_came.derive(id).wake_all()
}

// Calls the viewers one at a time. It always sleeps first, so that workers can end a lull.
pub fn call_viewers() {
  while line_formed.wait_until(forever, () => not Pace.is_empty()) {
    if tasks.sleep(max(Pace.rest(Clock.monotonic()), 0s)) is not :woke { return }
    Pace.call_next(Clock.monotonic())
  }
}
