#!/usr/bin/env python3
"""Fills the built broker's memory with steps. That may cost steps, and never an accepted worker."""
import itertools
import struct

from harness import ADDRESS, broker, row, run_tests, solid
from slices import Viewer, Worker, cell_count


def report(worker, steps, region=None):
    """Sends all of the frames at once."""
    rest = b""
    if region:
        rest = struct.pack("<9I3s", *itertools.chain(*region), b"xyz") + bytes(8 * cell_count(region))
    worker.socket.sendall(b"".join(struct.pack("<cIQ", b"P", 8 + len(rest), s) + rest for s in steps))


def test_empty_reports_while_one_worker_lags():
    with broker("4x1000x1", "--open-steps", "1024", STET_MEMORY="100M"):
        viewer, cells = Viewer(ADDRESS), bytes(range(32))
        viewer.subscribe([(solid(row(0, 4)), "xyz")])
        viewer.ready(1000)
        lagging, *others = [Worker(ADDRESS, 1, row(y, 4)) for y in range(1000)]
        for worker in others:
            report(worker, range(1000))
        for worker in others:
            assert worker.needs() == []

        lagging.publish(0, solid(row(0, 4)), cells)
        assert viewer.receive() == (1, 0, [cells])
        lagging.publish(999, solid(row(0, 4)), cells)
        lagging.needs()
        lagging.publish(1000, solid(row(0, 4)), cells)
        for worker in others:
            worker.publish(1000)
        while viewer.receive() != (1, 1000, [cells]):
            pass
        for worker in [lagging] + others:
            worker.finish()


def test_reports_that_are_mostly_overhead(worker_count=250):
    """However little a report holds, and in whatever order they come, the oldest steps come first."""
    kinds = {
        "nothing": lambda y: None,
        "only a border": lambda y: solid(row(y - 1, 1)),
        "one cell": lambda y: solid(row(y, 1)),
        "nothing or one cell": lambda y: solid(row(y, 1)) if y % 50 == 0 else None,
    }
    for (kind, region_for), batch_size in itertools.product(kinds.items(), [50, 1000]):
        with broker(f"2000x{worker_count}x1", "--open-steps", "1024", STET_MEMORY="20M"):
            viewer, first_row = Viewer(ADDRESS), solid(row(0, 2000))
            viewer.subscribe([(first_row, "xyz")])
            viewer.ready(1000)
            lagging, *others = [Worker(ADDRESS, 1, row(y, 2000)) for y in range(worker_count)]
            for first in range(0, 1000, batch_size):
                for y, worker in enumerate(others, 1):
                    report(worker, range(first, first + batch_size), region_for(y))
                for worker in others:
                    worker.needs()

            for step in range(50):
                report(lagging, [step], first_row)
                assert viewer.receive()[1] == step, (kind, batch_size)


def join_and_report(rows, width, steps):
    workers = {y: Worker(ADDRESS, 1, row(y, width)) for y in rows}
    for step in steps:
        for y, worker in workers.items():
            report(worker, [step], solid(row(y, width)))
            worker.needs()
    return list(workers.values())


def test_workers_that_join_once_memory_is_full():
    with broker("1000x2300x1", STET_MEMORY="100M"):
        early = join_and_report(range(500), 1000, range(16))
        late = join_and_report(range(500, 2300), 1000, range(16))
        for worker in early + late:
            worker.finish()


if __name__ == "__main__":
    run_tests(globals())
