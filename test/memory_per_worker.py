#!/usr/bin/env python3
"""Measures what the built broker holds for each worker's connection."""
import random
import time

from frames import Connection, join, report, row_in_parts
from harness import ADDRESS, broker, resident_size, row, run_tests, watch_columns
from slices import FieldWorker, Worker

FIXED_GROWTH = 5_000_000  # what a broker with 1,024 views grows by, however few workers it has


def test_needs_of_many_views(worker_count=1500):
    """Viewers fill their allowance with views that each cross every block. No worker is lost."""
    with broker(f"1024x{worker_count}x1", STET_MEMORY="100M"):
        viewers = watch_columns(64, worker_count)
        workers = [Worker(ADDRESS, 1, row(y, 1024)) for y in range(worker_count)]
        for worker in workers:
            assert len(worker.needs()) == 1024
            worker.finish()


def test_views_cost_nothing_for_each_worker(worker_count=1000):
    """What the broker holds for a worker doesn't grow with the views, whenever they're set."""
    rng = random.Random(1)
    for early_count, late_count in [(64, 0), (0, 64), (rng.randint(1, 32), rng.randint(16, 32))]:
        with broker(f"1024x{worker_count}x1") as process:
            at_start = resident_size(process)
            viewers = watch_columns(early_count, worker_count)
            workers = [Worker(ADDRESS, 1, row(y, 1024)) for y in range(worker_count)]
            viewers += watch_columns(late_count, worker_count, first=16 * early_count)
            for worker in workers:
                while len(worker.needs()) < 16 * len(viewers):
                    time.sleep(0.001)
            size = (resident_size(process) - at_start - FIXED_GROWTH) / worker_count
            assert size < 30_000, size


def test_needs_for_workers_with_a_backlog(worker_count=1000):
    """Nor does it grow if a worker's needs are sent while its frames are waiting to be read."""
    backlog = b"".join(report(step) for step in range(100))
    with broker(f"1024x{worker_count}x1") as process:
        at_start = resident_size(process)
        viewers = watch_columns(64, worker_count)
        workers = [Connection.greeted() for _ in range(worker_count)]
        for y, worker in enumerate(workers):
            worker.send(join(row(y, 1024)), backlog)
        for worker in workers:
            assert worker.receive() == (b"O", b"") and worker.receive_header()[0] == b"N"
        size = (resident_size(process) - at_start - FIXED_GROWTH) / worker_count
        assert size < 30_000, size


def test_connections_keep_to_their_allowance(worker_count=1000):
    """README.md allows 50 KB for each. These parts are all borders, so none of them is kept."""
    with broker(f"1024x{worker_count + 1}x1") as process:
        at_start = resident_size(process)
        workers = [FieldWorker(ADDRESS, 1, row(y, 1024)) for y in range(worker_count)]
        borders = report(0, row_in_parts(worker_count, 1024, 1024))
        for worker in workers:
            worker.socket.sendall(borders)
            worker.needs()
        size = (resident_size(process) - at_start) / worker_count
        assert size < 50_000, size


if __name__ == "__main__":
    run_tests(globals())
