// Returns how many turns each viewer has in `time`, beside workers that report all along, or never.
fn turns_in(time: Duration, costs: [Duration], are_workers_busy: Bool = true) -> List<Int> {
  var now = Clock.monotonic() + 1h, turns = List.filled(costs.size, 0)
  end = now + time
  var tickets = costs.map(cost => Pace.line_up(cost, now))
  while now < end {
    if tickets.find_where(ticket => Pace.has_come(ticket.id)) is some(at) {
      if are_workers_busy { Pace.note_report(now) }
      now += costs[at]
      turns[at] += 1
      tickets[at] = Pace.line_up(costs[at], now)
    } else {
      // Workers only get to report just before a turn, or during a rest.
      rest = max(Pace.rest(now), 0s)
      now += rest
      if are_workers_busy and rest > 0s { Pace.note_report(now) }
      Pace.call_next(now)
    }
  }

  turns
}

fn time_taken(costs: [Duration], turns: [Int]) -> Duration {
  var total = 0s
  for i, cost in costs { total += cost * turns[i] }
  total
}

with Pace = Line.new(Clock.monotonic())

type Micros = Int where 100 <= it <= 5000

test "viewers of any costs take a fifth of the time, and each goes on getting turns" (
  first: Micros,
  others: List<Micros>,
) {
  costs = ([first] + others.first_items(30)).map(micros => 1us * micros)
  round = time_taken(costs, List.filled(costs.size, 1)) * 5
  time = max(round * 12, 1s)
  turns = turns_in(time, costs)
  expect time / 6 < time_taken(costs, turns) <= time / 5 + 30ms
  expect turns.all(count => count >= 3)
}

test "turns that are longer than a lull don't pass for one" {
  costs = List.filled(10, 50ms)
  expect time_taken(costs, turns_in(10s, costs)) <= 2100ms
}

test "a cheap viewer has many turns for each of a dear crowd's" {
  turns = turns_in(10s, [20us] + List.filled(128, 2ms))
  expect turns[0] > 1000 and turns[1..].all(count => count >= 3)
}

test "viewers have all of the time while no worker reports" {
  costs = List.filled(100, 2ms)
  expect time_taken(costs, turns_in(1s, costs, are_workers_busy: false)) == 1s
}

test "viewers that have rested go at once, and one that leaves the line isn't called" {
  now = Clock.monotonic() + 1s
  Pace.note_report(now)
  var tickets = List.filled_by(23, _ => Pace.line_up(1ms, now))
  expect tickets.count(ticket => Pace.has_come(ticket.id)) == 21

  _ = tickets.remove(21)
  Pace.call_next(now + 5ms)
  expect Pace.has_come(tickets[21].id) and Pace.is_empty()
}

test "there's no lull until every large report has arrived" {
  now = Clock.monotonic() + 1s
  Pace.charge(1s, now)
  ticket = Pace.line_up(1ms, now)
  var arrivals = List.filled_by(2, _ => Pace.begin_arrival())
  for _ in 0..2 {
    Pace.call_next(now + 1s)
    expect not Pace.has_come(ticket.id)
    _ = arrivals.pop()
  }

  Pace.call_next(now + 1s)
  expect Pace.has_come(ticket.id)
}
