#!/usr/bin/env python3
"""Fills the built broker's memory with steps. That may cost steps, and never an accepted worker."""
import struct

from harness import ADDRESS, broker, row, run_tests, solid
from slices import Viewer, Worker


def report_nothing(worker, steps):
    worker.socket.sendall(b"".join(struct.pack("<cIQ", b"P", 8, step) for step in steps))


def test_empty_reports_while_one_worker_lags():
    with broker("4x1000x1", "--open-steps", "1024", STET_MEMORY="100M"):
        viewer, cells = Viewer(ADDRESS), bytes(range(32))
        viewer.subscribe([(solid(row(0, 4)), "xyz")])
        viewer.ready(1000)
        lagging, *others = [Worker(ADDRESS, 1, row(y, 4)) for y in range(1000)]
        for worker in others:
            report_nothing(worker, range(1000))
        for worker in others:
            assert worker.needs() == []

        lagging.publish(0, solid(row(0, 4)), cells)
        assert viewer.receive() == (1, 0, [cells])
        lagging.publish(999, solid(row(0, 4)), cells)
        lagging.needs()
        lagging.publish(1000, solid(row(0, 4)), cells)
        for worker in others:
            worker.publish(1000)
        while viewer.receive() != (1, 1000, [cells]):
            pass
        for worker in [lagging] + others:
            worker.finish()


if __name__ == "__main__":
    run_tests(globals())
