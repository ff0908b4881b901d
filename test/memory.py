#!/usr/bin/env python3
"""Runs the built broker short of memory, and measures what its connections take."""
import random
import select
import time

from frames import Connection, join, layout, report
from harness import ADDRESS, broker, columns, resident_size, row, run_tests, solid, watch_columns
from slices import Refused, Viewer, Worker


def test_short_of_memory(step_count=40):
    """One worker runs further ahead than memory allows. Steps are lost, and no worker is."""
    ahead, behind = [(0, 100), (0, 100), (0, 200)], [(0, 100), (0, 100), (200, 1)]
    with broker("100x100x201", STET_MEMORY="200M"):
        viewer = Viewer(ADDRESS)
        viewer.subscribe([([(0, 1, 1), (0, 1, 1), (0, 2, 200)], "xyz")])
        viewer.ready(step_count + 1)
        workers = [(Worker(ADDRESS, 1, block), block) for block in (ahead, behind)]

        def publish(steps):
            for worker, block in workers:
                for step in steps:
                    worker.publish(step, solid(block), bytes([step]) * (80_000 * block[2][1]))

        publish(range(step_count))
        time.sleep(1)  # The open steps complete, which frees their memory.
        publish([step_count])
        steps = []
        while step_count not in steps:
            _, step, views = viewer.receive()
            assert views == [bytes([step]) * 16]
            steps.append(step)
        assert steps[0] == 0 and len(steps) < 16, steps


def publish_in_a_crowd(widths, step_count, memory):
    """Each worker sends that much of its row. All frames begin before any ends, and no step
    completes. Every worker has to be served to the end, and to give up its block."""
    side = max(widths)
    with broker(f"{side}x{len(widths) + 1}x1", STET_MEMORY=memory):
        workers = [Worker(ADDRESS, 1, row(y, side)) for y in range(len(widths))]
        for step in range(step_count):
            for y, (worker, width) in enumerate(zip(workers, widths)):
                head = report(step, layout(solid(row(y, width))), unsent_size=8 * width)
                worker.socket.sendall(head)
            for worker, width in zip(workers, widths):
                worker.socket.sendall(bytes(8 * width))
        for worker in workers:
            worker.finish()
        Worker(ADDRESS, 2, row(0, side)).finish()


def test_many_small_frames_when_short_of_memory():
    """A thousand workers' frames of 56 KB take half of the memory as they arrive."""
    publish_in_a_crowd([7000] * 1000, 4, "100M")


def test_no_shortage_costs_a_worker(case_count=10):
    """Workers are few or many, and their frames are of any sizes, even too large to read."""
    rng, lost = random.Random(1), []
    for _ in range(case_count):
        widths = []
        for _ in range(rng.randint(1, 3)):
            width = int(10 ** rng.uniform(3, 6))
            widths += [width] * min(400, rng.randint(1, 5_000_000 // width))
        memory = rng.choice(["20M", "50M", "100M"] if len(widths) < 400 else ["60M", "100M"])
        try:
            publish_in_a_crowd(widths, 5, memory)
        except (OSError, Refused) as error:
            lost.append((sorted(set(widths)), len(widths), memory, type(error).__name__))
    assert not lost, lost


def steps_seen_with_lags(widths, lags, step_count):
    """Each worker sends that much of its row, that many steps behind, to a broker with 50 MB."""
    with broker(f"{max(widths)}x{len(widths)}x1", STET_MEMORY="50M"):
        viewer = Viewer(ADDRESS)
        viewer.subscribe(columns(0, 1, len(widths)))
        viewer.ready(step_count)
        for now in range(step_count):
            for y, (width, lag) in enumerate(zip(widths, lags)):
                if now >= lag:
                    worker, step = Worker(ADDRESS, 1, row(y, max(widths))), now - lag
                    worker.publish(step, solid(row(y, width)), bytes([step]) * (8 * width))
                    worker.finish()  # This fixes the order in which the broker takes the frames.

        steps = []
        while select.select([viewer.socket], [], [], 0.3)[0]:
            _, step, [view] = viewer.receive()
            assert view == bytes([step]) * len(view)
            steps.append(step)
        return steps


def test_steady_lag_when_short_of_memory():
    """Memory holds three steps, and a worker stays ten behind. Some steps still get through."""
    steps = steps_seen_with_lags([500_000, 500_000], [0, 10], 70)
    assert steps and steps[-1] >= 30, steps


def test_several_lags_when_short_of_memory():
    """Steps that have already lost a worker's cells don't fill the memory with the others'."""
    widths = [145_454, 145_454, 72_727, 290_909, 145_454]
    steps = steps_seen_with_lags(widths, [0, 23, 4, 8, 9], 120)
    assert steps and steps[-1] >= 50, steps


def test_steps_keep_coming_when_short_of_memory(case_count=6):
    """If memory holds a few steps, viewers get some to the end, whatever the blocks and lags."""
    rng, starved = random.Random(1), []
    for _ in range(case_count):
        shares = [rng.randint(1, 4) for _ in range(rng.randint(2, 5))]
        widths = [800_000 * share // sum(shares) for share in shares]
        lags = [0] + [rng.randint(4, 24) for _ in shares[1:]]
        steps = steps_seen_with_lags(widths, lags, 120)
        if not steps or steps[-1] < 120 - 3 * max(lags) - 1:
            starved.append((widths, lags, steps))
    assert not starved, starved


def test_needs_of_many_views(worker_count=1500):
    """Viewers fill their allowance with views that each cross every block. No worker is lost."""
    with broker(f"1024x{worker_count}x1", STET_MEMORY="100M"):
        viewers = watch_columns(64, worker_count)
        workers = [Worker(ADDRESS, 1, row(y, 1024)) for y in range(worker_count)]
        for worker in workers:
            assert len(worker.needs()) == 1024
            worker.finish()


FIXED_GROWTH = 5_000_000  # what a broker with 1,024 views grows by, however few workers it has


def test_views_cost_nothing_for_each_worker(worker_count=1000):
    """What the broker holds for a worker doesn't grow with the views, whenever they're set."""
    rng = random.Random(1)
    for early_count, late_count in [(64, 0), (0, 64), (rng.randint(1, 32), rng.randint(16, 32))]:
        with broker(f"1024x{worker_count}x1") as process:
            at_start = resident_size(process)
            viewers = watch_columns(early_count, worker_count)
            workers = [Worker(ADDRESS, 1, row(y, 1024)) for y in range(worker_count)]
            viewers += watch_columns(late_count, worker_count, first=16 * early_count)
            for worker in workers:
                while len(worker.needs()) < 16 * len(viewers):
                    time.sleep(0.001)
            size = (resident_size(process) - at_start - FIXED_GROWTH) / worker_count
            assert size < 30_000, size


def test_needs_for_workers_with_a_backlog(worker_count=1000):
    """Nor does it grow if a worker's needs are sent while its frames are waiting to be read."""
    backlog = b"".join(report(step) for step in range(100))
    with broker(f"1024x{worker_count}x1") as process:
        at_start = resident_size(process)
        viewers = watch_columns(64, worker_count)
        workers = [Connection.greeted() for _ in range(worker_count)]
        for y, worker in enumerate(workers):
            worker.send(join(row(y, 1024)), backlog)
        for worker in workers:
            assert worker.receive() == (b"O", b"") and worker.receive_header()[0] == b"N"
        size = (resident_size(process) - at_start - FIXED_GROWTH) / worker_count
        assert size < 30_000, size


if __name__ == "__main__":
    run_tests(globals())
