#!/usr/bin/env python3
"""Runs the built broker short of memory, with reports in many parts."""
import select
import time

from frames import part_head, report, row_in_parts
from harness import ADDRESS, broker, resident_size, row, run_tests, solid
from slices import FieldViewer, FieldWorker, Refused


def test_no_shortage_costs_a_worker():
    """All frames are nearly whole before any ends, and no step completes."""
    cases = [(600, 1024, 1024), (300, 16_384, 1024), (600, 7000, 4), (12, 400_000, 20)]
    for worker_count, width, part_count in cases:
        with broker(f"{width}x{worker_count + 1}x1", STET_MEMORY="60M"):
            workers = [FieldWorker(ADDRESS, 1, row(y, width)) for y in range(worker_count)]
            reports = [row_in_parts(y, width, part_count) for y in range(worker_count)]
            for step in range(4):
                for worker, parts in zip(workers, reports):
                    worker.socket.sendall(report(step, parts)[:-1])
                for worker in workers:
                    worker.socket.sendall(b"\0")
            for worker in workers:
                worker.finish()
            FieldWorker(ADDRESS, 2, row(0, width)).finish()


def expect_pauses_to_be_allowed(worker_count, width, part_count, unsent_size):
    """Steps take nearly half of the memory, and then the frames of the oldest all stop short."""
    with broker(f"120000x{worker_count + 2}x1", "--open-steps", "64", STET_MEMORY="100M"):
        ahead = FieldWorker(ADDRESS, 1, row(0, 120_000))
        workers = [FieldWorker(ADDRESS, 1, row(1 + y, 120_000)) for y in range(worker_count)]
        for step in range(43):
            ahead.socket.sendall(report(step, row_in_parts(0, 120_000, 1)))
        ahead.needs()

        frames = [report(0, row_in_parts(1 + y, width, part_count)) for y in range(worker_count)]
        for worker, each in zip(workers, frames):
            worker.socket.sendall(each[:-unsent_size])
        time.sleep(4)
        for worker, each in zip(workers, frames):
            worker.socket.sendall(each[-unsent_size:])
            worker.needs()


def test_workers_that_pause_inside_a_frame():
    """Frames are small or large, and stop in their cells or in a later part's head."""
    for case in [(150, 12_000, 1, 1), (200, 7000, 1, 1), (150, 12_000, 1000, 120)]:
        expect_pauses_to_be_allowed(*case)


def is_shown_in_a_crowd(worker_count, width, part_count, memory):
    """Returns whether a step gets through when all its frames are nearly whole before any ends."""
    with broker(f"{width}x{worker_count}x1", STET_MEMORY=memory):
        viewer = FieldViewer(ADDRESS)
        viewer.subscribe([("value", [(0, 1, 1), (0, worker_count, 1), (0, 1, 1)], "xyz")])
        viewer.ready()
        workers = [FieldWorker(ADDRESS, 1, row(y, width)) for y in range(worker_count)]
        for y, worker in enumerate(workers):
            worker.socket.sendall(report(0, row_in_parts(y, width, part_count))[:-1])
        for worker in workers:
            worker.socket.sendall(b"\0")
        for worker in workers:
            worker.finish()
        return bool(select.select([viewer.socket], [], [], 5)[0])


def test_parts_fit_where_whole_blocks_do():
    """A frame isn't taken for larger than it is, just because it could have had more parts."""
    for worker_count, width, memory in [(400, 6400, "100M"), (1, 1_000_000, "45M")]:
        for part_count in [1, 4, 20, 64]:
            assert is_shown_in_a_crowd(worker_count, width, part_count, memory), (width, part_count)


def steps_seen_with_a_lag(height, width, part_count, step_count=50):
    """Half of the rows' workers stay ten steps behind, and memory holds only a few steps."""
    with broker(f"{width}x{height}x1", STET_MEMORY="50M"):
        viewer = FieldViewer(ADDRESS)
        viewer.subscribe([("value", [(0, 2, width - 1), (0, height, 1), (0, 1, 1)], "xyz")])
        viewer.ready(step_count)
        for now in range(step_count):
            for y in range(height):
                step = now if y < height // 2 else now - 10
                if step >= 0:
                    worker = FieldWorker(ADDRESS, 1, row(y, width))
                    worker.socket.sendall(report(step, row_in_parts(y, width, part_count, step)))
                    worker.finish()  # This fixes the order in which the broker takes the frames.

        steps = []
        while select.select([viewer.socket], [], [], 0.3)[0]:
            _, step, [view] = viewer.receive()
            assert view == bytes([step]) * len(view)
            steps.append(step)
        return steps


def test_lag_with_large_frames():
    for part_count in [2, 1024]:
        steps = steps_seen_with_a_lag(2, 512_000, part_count)
        assert steps and steps[-1] >= 25, (part_count, steps)


def test_lag_with_tiny_parts():
    """What fills the memory is the parts themselves, and later steps still make way."""
    steps = steps_seen_with_a_lag(60, 1024, 1024)
    assert steps and steps[-1] >= 25, steps


def refusal_code(worker):
    try:
        worker.finish()
    except Refused as refusal:
        return refusal.code


def test_bad_parts_in_a_frame_that_does_not_fit():
    width = 1_000_000
    with broker(f"{width}x4x1", STET_MEMORY="20M"):
        for y, (part_count, ending, code) in enumerate([
            (1000, b"", None),
            (1000, part_head(1, solid(row(0, 1))) + bytes(8), 8),
            (1000, b"\0", 1),
            (1025, b"", 1),
        ]):
            worker = FieldWorker(ADDRESS, 1, row(y, width))
            worker.socket.sendall(report(0, row_in_parts(y, width, part_count) + ending))
            assert refusal_code(worker) == code


def test_frame_that_is_too_long_takes_no_room():
    """It's sure to be refused, so it costs the other workers nothing while it arrives."""
    with broker("1000000x2x1", "--fields", "small:8,large:1024", STET_MEMORY="8G"):
        viewer = FieldViewer(ADDRESS)
        viewer.subscribe([("small", [(0, 1, 1), (0, 1, 1), (0, 1, 1)], "xyz")])
        viewer.ready()
        good, bad = (FieldWorker(ADDRESS, 1, row(y, 1_000_000)) for y in range(2))
        bad.publish(0)
        large = part_head(1, solid(row(1, 1_000_000)))
        head = report(1, large, unsent_size=len(large) + 2 * 1_024_000_000)
        bad.socket.sendall(head + bytes(20_000_000))

        # With that frame's room taken, there would be none for this one.
        parts = row_in_parts(0, 1_000_000, 1, 7) * 50
        good.socket.sendall(report(0, parts))
        assert viewer.receive() == (1, 0, [bytes([7]) * 8])
        bad.socket.sendall(bytes(1_004_000_000) + large)
        assert refusal_code(bad) == 7


def test_connections_keep_to_their_allowance(worker_count=1000):
    """README.md allows 50 KB for each. These parts are all borders, so none of them is kept."""
    with broker(f"1024x{worker_count + 1}x1") as process:
        at_start = resident_size(process)
        workers = [FieldWorker(ADDRESS, 1, row(y, 1024)) for y in range(worker_count)]
        borders = report(0, row_in_parts(worker_count, 1024, 1024))
        for worker in workers:
            worker.socket.sendall(borders)
            worker.needs()
        size = (resident_size(process) - at_start) / worker_count
        assert size < 50_000, size


if __name__ == "__main__":
    run_tests(globals())
