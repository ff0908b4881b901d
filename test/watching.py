#!/usr/bin/env python3
"""Times the built broker's workers beside viewers that take every step they can get."""
import concurrent.futures
import contextlib
import multiprocessing
import os
import random
import selectors
import time

from frames import Connection, filled, frame, join, ready, report, subscribe
from harness import (
    ADDRESS, RESERVOIR_BLOCKS, RESERVOIR_GRID, broker, columns, row, run_tests, solid,
)
from slices import Viewer

ROWS = [row(y, 1024) for y in range(1024)]
COLUMNS = [columns(8 * i, 8, 1024) for i in range(128)]  # for viewers that each cross all of ROWS


def scattered(first, count):
    """Views that each have a few cells of every one of RESERVOIR_BLOCKS."""
    return [
        ([(i % 4, 8, 7), (i // 4 % 8, 8, 27), (i // 32 % 8, 8, 10)], "xyz")
        for i in range(first, first + count)
    ]


class Simulation:
    def __init__(self, blocks):
        self.workers, self.step = [Connection.greeted() for _ in blocks], -1
        self.blocks = blocks
        self.fill_cells(0)
        for worker, block in zip(self.workers, blocks):
            worker.send(join(block))
            worker.wait_for_ok()

    def fill_cells(self, byte):
        self.cells = [filled(solid(block), byte) for block in self.blocks]

    def take_step(self):
        """All workers send their report and a look, and then all wait for the answer."""
        self.step += 1
        for worker, cells in zip(self.workers, self.cells):
            worker.send(report(self.step, cells), frame(b"L"))
        for worker in self.workers:
            worker.wait_for_ok()

    def time_per_step(self, seconds):
        start, first_step = time.monotonic(), self.step
        while time.monotonic() < start + seconds:
            self.take_step()
        return (time.monotonic() - start) / (self.step - first_step)


def watch(subscriptions, orders, counts, latest_steps):
    """Each viewer asks for a step after each that it gets, whenever `orders` last said True."""
    selector, viewers, is_watching = selectors.DefaultSelector(), [], False
    selector.register(orders, selectors.EVENT_READ)
    for i, views in enumerate(subscriptions):
        viewers.append(Viewer(ADDRESS))
        viewers[i].subscribe(views)
        selector.register(viewers[i].socket, selectors.EVENT_READ, i)
    orders.send(None)

    while True:
        for key, _ in selector.select():
            if key.data is None:
                is_watching = orders.recv()
                for viewer in viewers:
                    viewer.ready(int(is_watching))
                orders.send(None)
            else:
                latest_steps[key.data] = viewers[key.data].receive()[1]
                counts[key.data] += 1
                viewers[key.data].ready(int(is_watching))


class Audience(contextlib.AbstractContextManager):
    """Its viewers are in another process, so that they don't hold up this one's Python."""

    def __init__(self, subscriptions):
        self.counts = multiprocessing.RawArray("q", len(subscriptions))
        self.latest_steps = multiprocessing.RawArray("q", len(subscriptions))
        self._orders, theirs = multiprocessing.Pipe()
        self._process = multiprocessing.Process(
            target=watch, args=[subscriptions, theirs, self.counts, self.latest_steps]
        )
        self._process.start()
        theirs.close()
        self._orders.recv()

    def __exit__(self, *_):
        self._process.kill()
        self._process.join()

    def set_watching(self, is_watching):
        self._orders.send(is_watching)
        self._orders.recv()

    def wait_for(self, step, seconds):
        deadline = time.monotonic() + seconds
        while min(self.latest_steps) < step:
            assert time.monotonic() < deadline, (step, sorted(self.latest_steps)[:5])
            time.sleep(0.001)


def expect_pace(grid, blocks, subscriptions, cores=None):
    """Workers keep half of their pace, and each viewer gets three steps in 10 s, and then the last.

    A machine's speed drifts, so the two paces are timed in turns, and for longer if it's close.
    """
    with broker(grid, cores=cores), Audience(subscriptions) as audience:
        simulation, calm, busy = Simulation(blocks), [], []
        simulation.take_step()
        while len(busy) < 3 or (sum(busy) > 2 * sum(calm) and len(busy) < 15):
            audience.set_watching(False)
            calm.append(simulation.time_per_step(0.25))
            audience.set_watching(True)
            busy.append(simulation.time_per_step(0.5))

        print(f"  {sum(calm) / sum(busy):.0%} of the pace, with {len(subscriptions)} viewers")
        assert sum(busy) <= 2 * sum(calm), (calm, busy)

        before, deadline = list(audience.counts), time.monotonic() + 10
        while any(count < earlier + 3 for count, earlier in zip(audience.counts, before)):
            assert time.monotonic() < deadline, sorted(audience.counts)[:5]
            simulation.time_per_step(0.1)
        audience.wait_for(simulation.step, 2)


def test_viewers_of_columns():
    expect_pace("1024x1024x1", ROWS, COLUMNS)


def test_viewers_of_scattered_cells():
    for count in [16, 1]:
        subscriptions = [scattered(i, count) for i in range(0, 1024, count)]
        expect_pace(RESERVOIR_GRID, RESERVOIR_BLOCKS, subscriptions)


def random_view(rng, sides, size):
    """A view of about `size` cells, spread out to cross as many blocks as it can."""
    spans = []
    for i, side in enumerate(sides):
        count = max(1, min(side, round(size ** (1 / (len(sides) - i)))))
        size, spacing = size / count, side // count
        spans.append((rng.randrange(side - (count - 1) * spacing), count, spacing))
    return spans, "".join(rng.sample("xyz", 3))


def test_any_viewers_leave_half_the_pace():
    """Views are of any size, from one cell to the whole grid, and are shared out in any way."""
    rng, sides = random.Random(1), (128, 128, 80)
    for size, view_count in [(1, 1024), (500, 1024), (8000, 512), (50_000, 128), (2e6, 12)]:
        depth = rng.choice([1, 4, 128])
        blocks = [[(0, 128), (y, depth), (0, 80)] for y in range(0, 128, depth)]
        views, subscriptions = [random_view(rng, sides, size) for _ in range(view_count)], []
        most = rng.choice([1, 4, 16]) if size < 1e6 else 1
        while views:
            count = min(rng.randint(1, most), len(views))
            subscriptions.append([views.pop() for _ in range(count)])
        expect_pace("128x128x80", blocks, subscriptions)


def test_large_views_on_one_core():
    """With no helper threads, assembling them takes the workers' time too."""
    whole = [(solid([(0, 60), (0, 220), (0, 85)]), "xyz")]
    one_core = {min(os.sched_getaffinity(0))}
    expect_pace(RESERVOIR_GRID, RESERVOIR_BLOCKS, [whole] * 4, cores=one_core)


def test_viewer_of_one_cell_beside_a_crowd(step_count=80):
    """It doesn't wait for the others' turns, and nor does a frame from one of them."""
    crowd = [columns(0, 1, 1)] + COLUMNS[:126]
    with broker("1024x1024x1"), Audience(crowd) as audience:
        simulation, waiting = Simulation(ROWS), Viewer(ADDRESS)
        audience.set_watching(True)
        waiting.ready(1000)
        start, time_subscribing = time.monotonic(), 0
        for _ in range(step_count):
            simulation.take_step()
            before = time.monotonic()
            waiting.subscribe(COLUMNS[127])
            time_subscribing += time.monotonic() - before

        assert audience.counts[0] > step_count / 2, audience.counts[0]
        assert time_subscribing < (time.monotonic() - start) / 2, time_subscribing


def test_waiting_viewer_keeps_its_place_as_it_moves():
    """It moves more often than its turn comes, so it would starve if that cost it its place."""
    with broker("1024x1024x1"), Audience(COLUMNS[:127]) as audience:
        simulation, mover = Simulation(ROWS), Connection.greeted()
        audience.set_watching(True)
        mover.send(ready(1000))
        step_count, deadline = 0, time.monotonic() + 10
        while step_count < 3:
            assert time.monotonic() < deadline, step_count
            simulation.take_step()
            mover.send(subscribe(COLUMNS[simulation.step % 2]))
            while (kind := mover.receive()[0]) != b"O":
                assert kind == b"V", kind
                step_count += 1


def test_shutdown_while_viewers_wait_their_turn():
    with broker("1024x1024x1") as process:
        simulation, viewers = Simulation(ROWS), [Viewer(ADDRESS) for _ in range(127)]
        for viewer, views in zip(viewers, COLUMNS):
            viewer.subscribe(views)
            viewer.ready(1000)
        simulation.time_per_step(1)
        process.terminate()
        assert process.wait(5) == 0


def test_views_that_take_several_turns_to_send():
    """Steps complete between the turns, and each view is still all of its own step."""
    whole, last_step = solid([(0, 200), (0, 200), (0, 50)]), None

    def watch_until_the_last_step():
        viewer = Viewer(ADDRESS)
        viewer.subscribe([(whole, "zyx")])
        while True:
            viewer.ready()
            _, step, [view] = viewer.receive()
            assert bytes(view) == bytes([step % 256]) * 16_000_000, step
            if step == last_step:
                return

    def take_step():
        simulation.fill_cells((simulation.step + 1) % 256)
        simulation.take_step()

    with concurrent.futures.ThreadPoolExecutor(4) as pool, broker("200x200x50"):
        simulation = Simulation([[(0, 200), (0, 200), (z, 5)] for z in range(0, 50, 5)])
        viewers = [pool.submit(watch_until_the_last_step) for _ in range(4)]
        end = time.monotonic() + 3
        while time.monotonic() < end:
            take_step()
        last_step = simulation.step + 1
        take_step()
        for viewer in viewers:
            viewer.result(10)


def test_viewers_rest_while_a_large_frame_arrives():
    """No report ends meanwhile, and that mustn't pass for a lull. A small frame doesn't count."""
    def time_for_views_during_frame(width):
        late.send(report(simulation.step + 1, filled(solid(row(1024, width))))[:-1])
        time.sleep(0.2)
        start = time.monotonic()
        for viewer in viewers:
            viewer.ready()
        for viewer in viewers:
            viewer.receive()
        duration = time.monotonic() - start
        late.send(b"\0")
        simulation.take_step()
        return duration

    with broker("10000x1025x1"):
        simulation, late = Simulation([row(y, 10_000) for y in range(1024)]), Connection.greeted()
        viewers = [Viewer(ADDRESS) for _ in COLUMNS]
        for viewer, views in zip(viewers, COLUMNS):
            viewer.subscribe(views)
        late.send(join(row(1024, 10_000)), report(0, filled(solid(row(1024, 10_000)))))
        simulation.take_step()

        # These are frames of 64 KiB, and of one more cell. Resting takes four fifths of the time.
        times = [time_for_views_during_frame(width) for width in [8192, 8193] * 4]
        small, large = times[0::2], times[1::2]
        assert min(large) > 2 * min(small), times


def test_planes_of_workers_that_compute():
    planes = [[(solid([(0, 60), (y, 1), (0, 85)]), "xyz")] for y in range(0, 220, 11)]
    with broker(RESERVOIR_GRID), Audience(planes) as audience:
        simulation = Simulation(RESERVOIR_BLOCKS)
        audience.set_watching(True)
        for _ in range(30):
            time.sleep(0.1)
            simulation.take_step()
        audience.wait_for(29, 2)
        assert list(audience.counts) == [30] * 20, list(audience.counts)


if __name__ == "__main__":
    run_tests(globals(), are_timed=True)
