// A large view is assembled on a helper thread, so workers may act in the middle of it.
import ./broker { Broker }
import ./fields
import ./model { block_of, layout_of, part_of, view_of }
import ./patch { Layout }
import ./piece { Piece }

const big_grid = Grid { x: 50, y: 50, z: 40 }

fn everything() -> Layout { layout_of([0, 50, 1, 0, 50, 1, 0, 40, 1]) }

fn cells_at(run: u64, step: u64) -> Patch {
  Patch { layout: everything(), cell_size: 1, bytes: List.filled(100_000, u8(10 * run + step)) }
}

// A worker that owns the whole grid joins, reports one step and leaves.
fn complete(run: u64, step: u64) {
  ownership = Hub.join(run, block_of([0, 50, 0, 50, 0, 40]))
  Hub.report(Piece.new(step, ownership.block, [part_of(cells_at(run, step))]), none)
}

fn ready_viewer() -> Viewer {
  dialect = Dialect { fields: Frozen.of(fields.single(1)), has_field_numbers: false }
  var viewer = Viewer { subscriber: Hub.add_viewer(), grid: big_grid, dialect, steps_wanted: 10 }

  viewer.subscribe([view_of(everything(), 1)])
  viewer
}

// Runs `interruption` once the viewer has taken its snapshot. Only a simulation lets another task
// run during a helper thread's work, and it does so in some of its orders.
fn Viewer.assemble_during(edit self, interruption: concurrent fn()) -> Delivery? {
  (delivery, _) = simulate(
    only: [],
    () => tasks.all(
      () => @assemble_latest().value,
      () => {
        while Hub.latest.calls.is_empty() { _ = tasks.sleep(1ms) }
        interruption()
      },
    ),
  )

  delivery
}

fn is_step(delivery: Delivery?, run: u64, step: u64) -> Bool {
  delivery is some(sent)
    and (sent.run, sent.step) == (run, step)
    and sent.views.value == [cells_at(run, step)]
}

test "a view keeps its own run and step, and one that completes meanwhile is sent next"
    with Hub = Broker.new(big_grid, 16) {
  (run, step) = each<(u64, u64)>((1, 6), (2, 0), (2, 5))
  complete(1, 5)
  var viewer = ready_viewer()
  expect is_step(viewer.assemble_during(() => complete(run, step)), 1, 5)

  expect viewer.is_due()
  expect is_step(viewer.assemble_latest().value, run, step)
  expect not viewer.is_due()
}
