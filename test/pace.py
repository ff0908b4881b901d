#!/usr/bin/env python3
"""Times the built broker's workers and planes, which nothing that others do may hold up."""
import contextlib
import multiprocessing
import pathlib
import random
import time

from harness import ADDRESS, broker, columns, row, run_tests, solid, watch_columns
from slices import Viewer, Worker


def test_joining_after_a_busy_run(worker_count=1000):
    """The next run's workers don't wait in line because the last one kept the broker busy."""
    whole = [(0, 1), (0, worker_count), (0, 1)]
    with broker(f"1x{worker_count}x1"):
        worker = Worker(ADDRESS, 1, whole)
        for step in range(50_000):
            worker.publish(step, solid(whole), bytes(8 * worker_count))
        worker.finish()

        start = time.monotonic()
        workers = [Worker(ADDRESS, 2, [(0, 1), (y, 1), (0, 1)]) for y in range(worker_count)]
        assert time.monotonic() - start < 0.005 * len(workers), time.monotonic() - start


def steps_per_second(block, meanwhile=lambda: None):
    """Publishes flat out for a second, and calls `meanwhile` up to a hundred times."""
    worker, sent = Worker(ADDRESS, 1, block), bytes(8 * block[0][1])
    start = due = time.monotonic()
    first_step = step = time.time_ns()
    while time.monotonic() < start + 1:
        if time.monotonic() >= due:
            meanwhile()
            due = max(due + 0.01, time.monotonic() - 0.01)
        worker.publish(step, solid(block), sent)
        step += 1
    worker.finish()
    return (step - first_step) / (time.monotonic() - start)


def test_restless_viewer(worker_count=1024):
    """One viewer drags a slider while many others watch. The simulation keeps most of its pace."""
    with broker(f"1024x{worker_count + 1}x1"):
        viewers = watch_columns(63, worker_count)
        workers = [Worker(ADDRESS, 1, row(y, 1024)) for y in range(worker_count)]
        restless, rng = Viewer(ADDRESS), random.Random(1)
        calm = steps_per_second(row(worker_count, 1024))
        busy = steps_per_second(
            row(worker_count, 1024),
            lambda: restless.subscribe([(solid(row(rng.randrange(4), 1024)), "xyz")]),
        )
        assert busy > calm / 4, (calm, busy)


def hard_views():
    """Sets of 1,023 views, as their spans along x and z. Few or none lie within another."""
    one, rng = (0, 1, 1), random.Random(1)
    return {
        "stairs": [((i, 1 + i // 32, 1), (i % 32, 1, 1)) for i in range(1023)],
        "nested ends in x": [((i, 2, 2046 - 2 * i), one) for i in range(1023)],
        "nested ends in z": [(one, (i, 2, 2046 - 2 * i)) for i in range(1023)],
        "spacings": [((0, 2, 1024 + i), one) for i in range(1023)],
        "random": [
            [(rng.randrange(1024), rng.randint(2, 5), rng.randint(1, 250)) for _ in "xz"]
            for _ in range(1023)
        ],
    }


@contextlib.contextmanager
def crowd(spans, worker_count):
    """Every view crosses every worker's block, and the last row is left free."""
    shuffled = random.Random(1).sample(spans, len(spans))
    views = [([x, (0, worker_count, 1), z], "xyz") for x, z in shuffled]
    with broker(f"2048x{worker_count + 1}x2048") as process:
        viewers = [Viewer(ADDRESS) for _ in range(64)]
        for i, viewer in enumerate(viewers):
            viewer.subscribe(views[16 * i:16 * i + 16])
        yield process, [
            Worker(ADDRESS, 1, [(0, 2048), (y, 1), (0, 2048)]) for y in range(worker_count)
        ]


def cost_of_a_change(spans, worker_count=50):
    """Returns the broker's time on the core for working out everyone's needs, and a list's size."""
    def core_time():
        return int(pathlib.Path(f"/proc/{process.pid}/schedstat").read_text().split()[0])

    with crowd(spans, worker_count) as (process, workers):
        viewer, costs = Viewer(ADDRESS), []
        for x in range(5):
            time.sleep(0.1)  # The rest is 54 ms.
            start = core_time()
            viewer.subscribe([([(x, 1, 1), (worker_count, 1, 1), (0, 1, 1)], "xyz")])
            sizes = [len(worker.needs()) for worker in workers]
            costs.append(core_time() - start)
        return min(costs), min(sizes)


def test_views_that_are_hard_to_compare():
    """They cost little more than as many views that are all the same.

    This holds even in a development build. slow/real_pace.py times the steps themselves.
    """
    easy, _ = cost_of_a_change([((0, 1, 1), (0, 1, 1))] * 1023)
    for name, spans in hard_views().items():
        cost, size = cost_of_a_change(spans)
        assert size > 900 and cost < 20 * easy, (name, size, cost / easy)


def test_viewers_leave_the_pace_alone():
    """Whatever viewers do other than take steps, and in any crowd, a worker keeps its pace."""
    rng = random.Random(1)

    def come_and_go():
        visitor = Viewer(ADDRESS)
        visitor.subscribe(columns(0, rng.randrange(2), 1))
        visitor.socket.close()

    def move_in_one_block():
        restless.subscribe(columns(rng.randrange(1000), 16, 1))

    def move_in_every_block():
        restless.subscribe(columns(rng.randrange(1000), 16, height))

    slow = []
    for height, viewer_count, unready_count in [(1, 1, 900), (3000, 1, 0), (600, 62, 0)]:
        with broker(f"1024x{height}x1"):
            block = row(0, 1024)
            calm = steps_per_second(block)
            restless, viewers = Viewer(ADDRESS), watch_columns(viewer_count, height)
            for _ in range(unready_count):
                viewers.append(Viewer(ADDRESS))
                viewers[-1].subscribe(columns(0, 1, height))

            # The last habit leaves these workers with a list of needs that they don't acknowledge.
            workers = [Worker(ADDRESS, 1, row(y, 1024)) for y in range(1, height)]
            for habit in [come_and_go, move_in_one_block, move_in_every_block]:
                busy = steps_per_second(block, habit)
                if busy < calm / 4:
                    slow.append((height, len(viewers), habit.__name__, round(busy / calm, 2)))
    assert not slow, slow


def layers(first, count):
    return [(0, 400), (0, 400), (first, count)]


def publish_layers(worker, step, first, count):
    worker.publish(step, solid(layers(first, count)), bytes(8 * 400 * 400 * count))


@contextlib.contextmanager
def large_grid():
    """Step 0 is complete, and has 128 MB. Yields the worker that owns the last layer."""
    with broker("400x400x100", STET_MEMORY="8G"):
        most, last = Worker(ADDRESS, 1, layers(0, 99)), Worker(ADDRESS, 1, layers(99, 1))
        publish_layers(most, 0, 0, 99)
        publish_layers(last, 0, 99, 1)
        fetch_layers(Viewer(ADDRESS), 0, 1)
        yield last


def fetch_layers(viewer, first, count, order="xyz"):
    viewer.subscribe([(solid(layers(first, count)), order)])
    viewer.ready()
    assert viewer.receive()[:2] == (1, 0)


def fetch_everything_forever(has_fetched):
    viewer = Viewer(ADDRESS)
    while True:
        fetch_layers(viewer, 0, 100, "zyx")
        has_fetched.set()


@contextlib.contextmanager
def greedy_viewers(count):
    """Each is a process, so that none holds up this one's Python."""
    events = [multiprocessing.Event() for _ in range(count)]
    processes = [multiprocessing.Process(target=fetch_everything_forever, args=[e]) for e in events]
    with contextlib.ExitStack() as stack:
        for process in processes:
            process.start()
            stack.callback(process.join)
            stack.callback(process.kill)
        assert all(event.wait(50) for event in events)
        yield
        assert all(process.is_alive() for process in processes)


def expect_no_wait_for_large_views(job):
    """`job` takes about as long beside four viewers of the whole grid as it does without them."""
    times = []
    for viewer_count in [0, 4]:
        with large_grid() as worker, greedy_viewers(viewer_count):
            start = time.monotonic()
            job(worker)
            times.append(time.monotonic() - start)
    calm, busy = times
    assert busy < 4 * calm + 1, (calm, busy)  # A busy machine takes some of that second.


def test_frames_beside_large_views():
    def publish_steps(worker):
        for step in range(1, 21):
            publish_layers(worker, step, 99, 1)
        worker.finish()

    expect_no_wait_for_large_views(publish_steps)


def test_looks_beside_large_views():
    def look_and_publish(worker):
        for step in range(1, 21):
            worker.needs()
            publish_layers(worker, step, 99, 1)

    expect_no_wait_for_large_views(look_and_publish)


def test_planes_beside_large_views():
    def fetch_planes(_worker):
        viewer = Viewer(ADDRESS)
        for z in range(20):
            fetch_layers(viewer, z, 1)

    expect_no_wait_for_large_views(fetch_planes)


if __name__ == "__main__":
    run_tests(globals(), are_timed=True)
