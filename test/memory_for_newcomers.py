#!/usr/bin/env python3
"""Connects to the built broker once it's full. That may cost steps, and no accepted worker."""
import itertools
import random
import re
import tempfile

from frames import NO_ROOM, Connection, filled, ready, report, send_reports
from harness import ADDRESS, broker, row, run_tests, solid, watch_columns
from slices import Refused, Viewer, Worker


def join_and_report(rows, width, steps):
    workers = {y: Worker(ADDRESS, 1, row(y, width)) for y in rows}
    for step in steps:
        for y, worker in workers.items():
            send_reports(worker, [step], solid(row(y, width)))
            worker.needs()
    return list(workers.values())


def test_workers_that_join_once_memory_is_full():
    with broker("1000x2300x1", STET_MEMORY="100M"):
        early = join_and_report(range(500), 1000, range(16))
        late = join_and_report(range(500, 2300), 1000, range(16))
        for worker in early + late:
            worker.finish()


def test_log_says_what_a_shortage_costs():
    with tempfile.TemporaryFile("w+") as log:
        with broker("100000x1001x1", "--open-steps", "1024", log=log, STET_MEMORY="40M"):
            workers = [Worker(ADDRESS, 1, row(y, 100_000)) for y in range(2)]
            for y, step_count in enumerate([100, 2]):
                for step in range(step_count):
                    send_reports(workers[y], [step], solid(row(y, 100_000)))
                    workers[y].needs()
            workers += [Worker(ADDRESS, 1, row(y, 100_000)) for y in range(2, 902)]

        log.seek(0)
        lines = re.sub(r"step \d+", "step N", log.read()).splitlines()
    assert lines.count("short of memory, so a block's cells are dropped from step N") == 1, lines
    assert "short of memory, so step N is given up" in lines
    assert "short of memory, so step N makes way for step N" in lines
    assert "short of memory, so step N makes way for a connection" in lines


def admitted(connect, count):
    """Returns those of `count` new clients that aren't refused for want of room."""
    clients = []
    for i in range(count):
        try:
            clients.append(connect(i))
        except Refused as refusal:
            assert refusal.code == NO_ROOM
    return clients


def join_late(i):
    return Worker(ADDRESS, 1, row(20 + i, 1_000_000))


def watch_a_cell(_):
    viewer = Viewer(ADDRESS)
    viewer.subscribe([(solid(row(0, 1)), "xyz")])
    return viewer


def fill_with_open_steps(rng):
    worker, width = Worker(ADDRESS, 1, row(0, 1_000_000)), rng.randint(5000, 100_000)
    send_reports(worker, range(5_000_000 // width), solid(row(0, width)))
    worker.needs()
    return [worker], lambda: None


def fill_with_the_latest_step(rng):
    """The worker of all but the first rows then leaves, so that others may join."""
    workers = [Worker(ADDRESS, 1, row(y, 1_000_000)) for y in range(20)]
    for y, worker in enumerate(workers):
        send_reports(worker, [0], solid(row(y, rng.randint(130_000, 150_000))))
        worker.needs()
    other = Worker(ADDRESS, 1, [(0, 1_000_000), (20, 1000), (0, 1)])
    send_reports(other, [0])
    other.finish()
    return workers, lambda: None


def fill_with_a_frame(rng):
    """The frame has all but its last byte, and then needs memory to be cropped."""
    worker, width = Worker(ADDRESS, 1, row(0, 1_000_000)), rng.randint(100_000, 900_000)
    send_reports(worker, range(100), solid(row(0, (900_000 - width) // 40 + 1)))
    worker.needs()
    bordered = [(-1, width, 1), (0, 1, 1), (0, 1, 1)]
    worker.socket.sendall(report(100, filled(bordered))[:-1])
    return [worker], lambda: worker.socket.sendall(b"\0")


def test_no_latecomer_costs_a_worker(late_count=950):
    """Whatever has filled the memory, and whoever comes then, every accepted worker goes on."""
    rng = random.Random(1)
    fillers = [fill_with_open_steps, fill_with_the_latest_step, fill_with_a_frame]
    for fill, are_workers, _ in itertools.product(fillers, [True, False], range(3)):
        with broker("1000000x1020x1", "--open-steps", "1024", STET_MEMORY="40M"):
            workers, finish_frame = fill(rng)
            late = admitted(join_late if are_workers else watch_a_cell, late_count)
            finish_frame()

            # Only what isn't an open step may keep anybody out.
            assert len(late) == late_count if fill is fill_with_open_steps else late, len(late)
            if are_workers:
                width = rng.choice([1, 1000, 8000])
                for y, worker in enumerate(late, 20):
                    send_reports(worker, range(2000, 2004), solid(row(y, width)))
                workers += late
            for worker in workers:
                send_reports(worker, [2004])
                worker.needs()


def test_no_refusal_while_freed_memory_still_counts():
    """The runtime is slow to notice that tiny reports are gone."""
    with broker("1x750x1", "--open-steps", "1024", STET_MEMORY="40M"):
        early = [Worker(ADDRESS, 1, row(y, 1)) for y in range(200)]
        for y, worker in enumerate(early):
            send_reports(worker, range(1000), solid(row(y, 1)))
        for worker in early:
            worker.needs()
        for worker in early + join_and_report(range(200, 750), 1, [0]):
            worker.finish()


def test_crowd_that_stays_after_it_is_refused():
    """Each gets its error, and workers still have the memory to work out a long list of needs."""
    with broker("1000000x1020x1", STET_MEMORY="40M"):
        workers, _ = fill_with_the_latest_step(random.Random(1))
        viewers = watch_columns(63, 20)
        crowd = [Connection() for _ in range(930)]
        for each in crowd[300:]:  # There's room for some of the first.
            assert each.receive()[0] == b"G" and each.receive_error_code() == NO_ROOM
        viewers.pop().subscribe([])
        for worker in workers:
            while len(worker.needs()) != 16 * len(viewers):
                pass


def test_connections_that_file_descriptors_allow():
    with broker("2x2x2", max_files=1024):
        clients = []
        for _ in range(704):
            clients.append(Connection.greeted())
            clients[-1].send(ready(0))
        assert Connection().receive_error_code() == NO_ROOM


if __name__ == "__main__":
    run_tests(globals())
