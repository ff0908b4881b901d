// Workers and viewers come, act and go at random, on the real main. After each turn, everything
// that they're sent has to be just what a plain broker would send.
import random
import server/scenarios { close, wait }
import ./client { ok, receive, refusal_code, send }
import ./main
import ./model { Cell, block_of, cells_of, is_in, layout_of }
import ./patch { Layout, Order }
import ./plain_broker { PlainBroker }

with scenarios

const sides: List<Int> = [4, 3, 2]
const cell_size = 3
const first_step = 1 << 40

// These divide the grid in several ways.
const blocks: List<List<Int>> = [
  [0, 2, 0, 3, 0, 2],
  [2, 2, 0, 3, 0, 2],
  [2, 2, 0, 1, 0, 2],
  [2, 2, 1, 2, 0, 2],
  [0, 4, 0, 3, 0, 1],
  [0, 4, 0, 3, 1, 1],
]

data Worker { name: Text, extents: List<Int>, next_step: Int, needs: Set<Cell> = Set() }

data Viewer {
  name: Text,
  views: List<Layout> = [],
  steps_wanted: Int = 0,
  has_seen: Int? = none,  // the plain broker's count of completed steps
}

data Crowd {
  rng: random.Rng,
  plain: PlainBroker,
  workers: List<Worker> = [],
  viewers: List<Viewer> = [Viewer { name: "ann" }, Viewer { name: "bo" }],
  names_used: Int = 0,
}

fn spans_of(layout: Layout) -> List<Int> {
  [layout.region.x, layout.region.y, layout.region.z].flat_map(span => [
    span.first,
    span.count,
    span.spacing,
  ])
}

fn bytes_of(layout: Layout) -> List<u8> { client.layout(spans_of(layout), layout.order.name) }

fn Crowd.random_view(edit self) -> Layout {
  var spans = List<Int>()
  for side in sides {
    first = @rng.below(side)
    spacing = 1 + @rng.below(2)
    spans.extend([first, 1 + @rng.below((side - 1 - first) / spacing + 1), spacing])
  }

  layout_of(spans, Order.all[@rng.below(6)])
}

fn Crowd.join(edit self) {
  @names_used += 1
  name = "worker-{@names_used}"
  extents = blocks[@rng.below(blocks.size)]
  run = if @rng.below(5) == 0 { @plain.run + (1 << 32) } else { @plain.run }
  if @plain.join(name, run, block_of(extents)) is some(code) {
    expect refusal_code(name, client.join(extents, run)) == code
    close(name)
    return
  }

  // It may go back to a checkpoint.
  var worker = Worker { name, extents, next_step: max(@plain.newest, first_step) - @rng.below(2) }
  frames = send(name, client.join(extents, run))
  expect frames.size == 2 and frames[0] == ok()
  worker.read_needs(frames[1..])
  @workers.push(worker)
}

fn Crowd.leave(edit self, at: Int) {
  name = @workers.remove(at).name
  close(name)
  wait(1s)
  _ = @plain.owners.swap_remove(name)
}

// Mostly the whole block, with a border. Sometimes it's any cells at all, or none.
fn Crowd.random_cells_for(edit self, extents: [Int]) -> Layout? {
  border = @rng.below(2)
  match @rng.below(12) {
    0 => none
    1 => @random_view()
    else => layout_of(
      extents.chunks(2).list().flat_map(e => [e[0] - border, e[1] + 2 * border, 1]),
      Order.all[@rng.below(6)],
    )
  }
}

fn Crowd.publish(edit self, at: Int) {
  Worker { name, extents, next_step, .. } = copy @workers[at]
  step = next_step + if @rng.below(10) == 0 { 1 } else { 0 }
  layout = @random_cells_for(extents)
  var sent = List<(Cell, List<u8>)>()
  for cell in (layout.map(each => cells_of(each)) else []) {
    sent.push((cell, List.filled_by(cell_size, _ => u8(@rng.below(256)))))
  }

  head = layout.map(each => bytes_of(each)) else []
  expect send(name, client.publish(step, head, sent.flat_map(pair => pair.1))) == []
  @plain.publish(name, step, sent)
  @workers[at].next_step = step + 1
}

fn Crowd.subscribe(edit self, at: Int) {
  views = List.filled_by(@rng.below(4), _ => @random_view())
  edit viewer = @viewers[at]
  frames = send(viewer.name, client.subscribe(views.flat_map(view => bytes_of(view))))
  viewer.views = views
  viewer.has_seen = none
  expect frames == [ok()] + viewer.due_from(@plain)
}

fn Crowd.ask_for_steps(edit self, at: Int) {
  edit viewer = @viewers[at]
  viewer.steps_wanted = [0, 1, 2, 100][@rng.below(4)]
  expect send(viewer.name, client.ready(viewer.steps_wanted)) == viewer.due_from(@plain)
}

fn Crowd.replace_viewer(edit self, at: Int) {
  @names_used += 1
  close(replace(edit @viewers[at], Viewer { name: "viewer-{@names_used}" }).name)
  wait(1s)
}

fn Viewer.due_from(edit self, plain: PlainBroker) -> List<client.Frame> {
  if @steps_wanted == 0 or @views.is_empty() or @has_seen == plain.completed_count { return [] }
  @has_seen = plain.completed_count
  (step, bytes) = plain.view(@views) else return []
  @steps_wanted -= 1
  [client.views(step, bytes, plain.run)]
}

fn Worker.read_needs(edit self, frames: [client.Frame]) {
  if frames.is_empty() { return }
  expect frames.size == 1 and frames[0].letter == 'N'
  numbers = frames[0].body.chunks(4).map(bytes => Int(bytes.le32(0) else panic("half a number")))
  @needs = Set.of(numbers.chunks(9).list().flat_map(spans => cells_of(layout_of(spans))))
  expect send(@name, client.acknowledge()) == []
}

fn Crowd.take_a_turn(edit self) {
  has_every_owner = @plain.cells.all(cell => @plain.owners.any((_, block) => is_in(cell, block)))
  if @workers.is_empty() or (not has_every_owner and @rng.below(3) > 0) { return @join() }

  (worker, viewer) = (@rng.below(@workers.size), @rng.below(@viewers.size))
  match @rng.below(40) {
    0..=3 => @subscribe(viewer)
    4..=8 => @ask_for_steps(viewer)
    9 => @replace_viewer(viewer)
    10 => @join()
    11 | 12 => @leave(worker)
    13 => while not @workers.is_empty() { @leave(0) }
    else => @publish(worker)
  }
}

fn Crowd.check_what_arrives(edit self) {
  for edit viewer in @viewers { expect receive(viewer.name) == viewer.due_from(@plain) }

  wanted = @viewers.flat_map(viewer => viewer.views.flat_map(view => cells_of(view)))
  for edit worker in @workers {
    worker.read_needs(receive(worker.name))
    expect worker.needs == Set.of(wanted.filter(cell => is_in(cell, block_of(worker.extents))))
  }
}

test "workers and viewers get just what a plain broker would send them" (seed: u64) {
  var rng = random.new(seed)
  max_open = 2 + rng.below(3)
  var crowd = Crowd { rng, plain: PlainBroker.new(sides[0], sides[1], sides[2], max_open) }
  settings = [
    "--listen",
    "127.0.0.1:8090",
    "--grid",
    "4x3x2",
    "--cell-size",
    "{cell_size}",
    "--open-steps",
    "{max_open}",
  ]
  scenarios.run(main.main, settings: settings, () => {
    for at in 0..crowd.viewers.size {
      crowd.subscribe(at)
      crowd.ask_for_steps(at)
    }

    for _ in 0..60 {
      crowd.take_a_turn()
      crowd.check_what_arrives()
    }
  })
}
