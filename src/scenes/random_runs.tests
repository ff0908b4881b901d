// Workers and viewers come, act and go at random, on the real main. After each turn, everything
// that they're sent has to be just what a plain broker would send.
import random
import server/scenarios { close, wait }
import ./client { ok, receive, refusal_code, send }
import ../model { block_of, is_in, layout_of }
import ../patch { Layout, Order }
import ./plain_broker { Place, PlainBroker, View, needs_of }
import ./setup { with_broker }

with scenarios

const sides: List<Int> = [4, 3, 2]
const first_step = 1 << 40

// These divide the grid in several ways.
const blocks: List<List<Int>> = [
  [0, 2, 0, 3, 0, 2],
  [2, 2, 0, 3, 0, 2],
  [2, 2, 0, 1, 0, 2],
  [2, 2, 1, 2, 0, 2],
  [0, 4, 0, 3, 0, 1],
  [0, 4, 0, 3, 1, 1],
]

data Worker {
  name: Text,
  extents: List<Int>,
  names_fields: Bool,
  next_step: Int,
  needs: List<Set<Place>> = [],  // what each entry holds
}

data Viewer {
  name: Text,
  names_fields: Bool,
  views: List<View> = [],
  steps_wanted: Int = 0,
  has_seen: Int? = none,  // the plain broker's count of completed steps
}

data Crowd {
  rng: random.Rng,
  plain: PlainBroker,
  cell_sizes: List<Int>,
  workers: List<Worker> = [],
  viewers: List<Viewer> = [],
  names_used: Int = 0,
}

fn spans_of(layout: Layout) -> List<Int> {
  [layout.region.x, layout.region.y, layout.region.z].flat_map(span => [
    span.first,
    span.count,
    span.spacing,
  ])
}

fn bytes_of(view: View, names_fields: Bool) -> List<u8> {
  (spans, order) = (spans_of(view.layout), view.layout.order.name)
  if names_fields { client.of_field(view.field, spans, order) } else { client.layout(spans, order) }
}

// Returns a new client's name, and whether it began with `F`. Most do, if there are several fields.
fn Crowd.connect(edit self) -> (Text, Bool) {
  @names_used += 1
  name = "client-{@names_used}"
  names_fields = @cell_sizes.size > 1 and @rng.below(5) > 0
  if names_fields {
    expect send(name, client.ask_for_fields()).map(frame => frame.letter) == ['F']
  }

  (name, names_fields)
}

fn Crowd.new_viewer(edit self) -> Viewer {
  (name, names_fields) = @connect()
  Viewer { name, names_fields }
}

fn Crowd.random_field(edit self, names_fields: Bool) -> u8 {
  if names_fields { u8(@rng.below(@cell_sizes.size)) } else { 0 }
}

fn Crowd.random_view(edit self) -> Layout {
  var spans = List<Int>()
  for side in sides {
    first = @rng.below(side)
    spacing = 1 + @rng.below(2)
    spans.extend([first, 1 + @rng.below((side - 1 - first) / spacing + 1), spacing])
  }

  layout_of(spans, Order.all[@rng.below(6)])
}

fn Crowd.join(edit self) {
  (name, names_fields) = @connect()
  extents = blocks[@rng.below(blocks.size)]
  run = if @rng.below(5) == 0 { @plain.run + (1 << 32) } else { @plain.run }
  if @plain.join(name, run, block_of(extents)) is some(code) {
    expect refusal_code(name, client.join(extents, run)) == code
    close(name)
    return
  }

  // It may go back to a checkpoint.
  var worker = Worker {
    name,
    extents,
    names_fields,
    next_step: max(@plain.newest, first_step) - @rng.below(2),
  }

  frames = send(name, client.join(extents, run))
  expect frames.size == 2 and frames[0] == ok()
  worker.read_needs(frames[1..])
  @workers.push(worker)
}

fn Crowd.leave(edit self, at: Int) {
  name = @workers.remove(at).name
  close(name)
  wait(1s)
  _ = @plain.owners.swap_remove(name)
}

// Mostly the whole block, with a border. Sometimes it's any cells at all, or none.
fn Crowd.random_cells_for(edit self, extents: [Int]) -> Layout? {
  border = @rng.below(2)
  match @rng.below(12) {
    0 => none
    1 => @random_view()
    else => layout_of(
      extents.chunks(2).list().flat_map(e => [e[0] - border, e[1] + 2 * border, 1]),
      Order.all[@rng.below(6)],
    )
  }
}

// Any cells, some that are needed, and often each field of the block, all in any order.
fn Crowd.random_parts_for(edit self, worker: Worker) -> List<View> {
  var parts =
    List.filled_by(@rng.below(8), _ => View { field: @random_field(true), layout: @random_view() })
  parts.append(@viewers.flat_map(viewer => copy viewer.views).filter(_ => @rng.below(4) > 0))
  for field in 0..@cell_sizes.size {
    if @rng.below(2) == 0 and @random_cells_for(worker.extents) is some(layout) {
      parts.push(View { field: u8(field), layout })
    }
  }

  @rng.shuffle(edit parts)
  parts
}

fn Crowd.publish(edit self, at: Int) {
  worker = copy @workers[at]
  Worker { name, extents, names_fields, next_step, .. } = worker
  step = next_step + if @rng.below(10) == 0 { 1 } else { 0 }
  parts: List<View> = if names_fields {
    @random_parts_for(worker)
  } else if @random_cells_for(extents) is some(layout) {
    [View { field: 0, layout }]
  } else {
    []
  }

  var sent = List<(Place, List<u8>)>(), body = List<u8>()
  for part in parts {
    body.append(bytes_of(part, names_fields))
    for place in part.places() {
      value = List.filled_by(@cell_sizes[Int(part.field)], _ => u8(@rng.below(256)))
      body.extend(value)
      sent.push((place, value))
    }
  }

  expect send(name, client.publish(step, body)) == []
  @plain.publish(name, step, sent)
  @workers[at].next_step = step + 1
}

fn Crowd.subscribe(edit self, at: Int) {
  names_fields = @viewers[at].names_fields
  views = List.filled_by(@rng.below(4), _ => View {
    field: @random_field(names_fields),
    layout: @random_view(),
  })

  edit viewer = @viewers[at]
  frames = send(viewer.name, client.subscribe(views.flat_map(view => bytes_of(view, names_fields))))
  viewer.views = views
  viewer.has_seen = none
  expect frames == [ok()] + viewer.due_from(@plain)
}

fn Crowd.ask_for_steps(edit self, at: Int) {
  edit viewer = @viewers[at]
  viewer.steps_wanted = [0, 1, 2, 100][@rng.below(4)]
  expect send(viewer.name, client.ready(viewer.steps_wanted)) == viewer.due_from(@plain)
}

fn Crowd.replace_viewer(edit self, at: Int) {
  heir = @new_viewer()
  close(replace(edit @viewers[at], heir).name)
  wait(1s)
}

fn Viewer.due_from(edit self, plain: PlainBroker) -> List<client.Frame> {
  if @steps_wanted == 0 or @views.is_empty() or @has_seen == plain.completed_count { return [] }
  @has_seen = plain.completed_count
  (step, bytes) = plain.view(@views) else return []
  @steps_wanted -= 1
  [client.views(step, bytes, plain.run)]
}

fn Worker.read_needs(edit self, frames: [client.Frame]) {
  if frames.is_empty() { return }
  expect frames.size == 1 and frames[0].letter == 'N'
  entries = client.needs_entries(frames[0], @names_fields)
  @needs =
    entries.map(((field, spans)) => Set.of(View { field, layout: layout_of(spans) }.places()))
  expect send(@name, client.acknowledge()) == []
}

fn Crowd.take_a_turn(edit self) {
  has_every_owner = @plain.cells.all(cell => @plain.owners.any((_, block) => is_in(cell, block)))
  if @workers.is_empty() or (not has_every_owner and @rng.below(3) > 0) { return @join() }

  (worker, viewer) = (@rng.below(@workers.size), @rng.below(@viewers.size))
  match @rng.below(40) {
    0..=3 => @subscribe(viewer)
    4..=8 => @ask_for_steps(viewer)
    9 => @replace_viewer(viewer)
    10 => @join()
    11 | 12 => @leave(worker)
    13 => while not @workers.is_empty() { @leave(0) }
    else => @publish(worker)
  }
}

fn Crowd.check_what_arrives(edit self) {
  for edit viewer in @viewers { expect receive(viewer.name) == viewer.due_from(@plain) }

  views = @viewers.flat_map(viewer => copy viewer.views)
  wanted = views.flat_map(view => view.places())
  for edit worker in @workers {
    worker.read_needs(receive(worker.name))
    block = block_of(worker.extents)
    expect Set.of(worker.needs.flat_map(entry => entry.keys())) == Set.of(wanted.filter(place => {
      is_in(place.cell, block) and (worker.names_fields or place.field == 0)
    }))

    entries = needs_of(views.filter(view => worker.names_fields or view.field == 0), block)
    expect worker.needs.size == entries.size and entries.all(entry => worker.needs.has(entry))
  }
}

fn compare_with_plain_broker(seed: u64, field_flags: Str, cell_sizes: [Int]) {
  var rng = random.new(seed)
  max_open = 2 + rng.below(3)
  var crowd = Crowd {
    rng,
    plain: PlainBroker.new(sides[0], sides[1], sides[2], max_open),
    cell_sizes,
  }

  with_broker("--grid 4x3x2 {field_flags} --open-steps {max_open}", () => {
    for at in 0..2 {
      viewer = crowd.new_viewer()
      crowd.viewers.push(viewer)
      crowd.subscribe(at)
      crowd.ask_for_steps(at)
    }

    for _ in 0..60 {
      crowd.take_a_turn()
      crowd.check_what_arrives()
    }
  })
}

test "workers and viewers get just what a plain broker would send them" (seed: u64) {
  compare_with_plain_broker(seed, "--cell-size 3", [3])
}

test "so do those that name fields and send parts, beside those that don't" (seed: u64) {
  compare_with_plain_broker(seed, "--fields a:3,b:1,c:3", [3, 1, 3])
}
