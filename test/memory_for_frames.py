#!/usr/bin/env python3
"""Sends the built broker frames that it has no memory for. That may cost steps, and no worker."""
import random
import time

from frames import layout, part_head, report, row_in_parts
from harness import ADDRESS, broker, refusal_code, row, run_tests, solid
from slices import FieldWorker, Refused, Worker


def publish_in_a_crowd(widths, step_count, memory):
    """Each worker sends that much of its row. All frames begin before any ends, and no step
    completes. Every worker has to be served to the end, and to give up its block."""
    side = max(widths)
    with broker(f"{side}x{len(widths) + 1}x1", STET_MEMORY=memory):
        workers = [Worker(ADDRESS, 1, row(y, side)) for y in range(len(widths))]
        for step in range(step_count):
            for y, (worker, width) in enumerate(zip(workers, widths)):
                head = report(step, layout(solid(row(y, width))), unsent_size=8 * width)
                worker.socket.sendall(head)
            for worker, width in zip(workers, widths):
                worker.socket.sendall(bytes(8 * width))
        for worker in workers:
            worker.finish()
        Worker(ADDRESS, 2, row(0, side)).finish()


def test_many_small_frames_when_short_of_memory():
    """A thousand workers' frames of 56 KB take half of the memory as they arrive."""
    publish_in_a_crowd([7000] * 1000, 4, "100M")


def test_no_shortage_costs_a_worker(case_count=10):
    """Workers are few or many, and their frames are of any sizes, even too large to read."""
    rng, lost = random.Random(1), []
    for _ in range(case_count):
        widths = []
        for _ in range(rng.randint(1, 3)):
            width = int(10 ** rng.uniform(3, 6))
            widths += [width] * min(400, rng.randint(1, 5_000_000 // width))
        memory = rng.choice(["20M", "50M", "100M"] if len(widths) < 400 else ["60M", "100M"])
        try:
            publish_in_a_crowd(widths, 5, memory)
        except (OSError, Refused) as error:
            lost.append((sorted(set(widths)), len(widths), memory, type(error).__name__))
    assert not lost, lost


def test_no_shortage_costs_a_worker_that_sends_parts():
    """All frames are nearly whole before any ends, and no step completes."""
    cases = [(600, 1024, 1024), (300, 16_384, 1024), (600, 7000, 4), (12, 400_000, 20)]
    for worker_count, width, part_count in cases:
        with broker(f"{width}x{worker_count + 1}x1", STET_MEMORY="60M"):
            workers = [FieldWorker(ADDRESS, 1, row(y, width)) for y in range(worker_count)]
            reports = [row_in_parts(y, width, part_count) for y in range(worker_count)]
            for step in range(4):
                for worker, parts in zip(workers, reports):
                    worker.socket.sendall(report(step, parts)[:-1])
                for worker in workers:
                    worker.socket.sendall(b"\0")
            for worker in workers:
                worker.finish()
            FieldWorker(ADDRESS, 2, row(0, width)).finish()


def expect_pauses_to_be_allowed(worker_count, width, part_count, unsent_size):
    """Steps take nearly half of the memory, and then the frames of the oldest all stop short."""
    with broker(f"120000x{worker_count + 2}x1", "--open-steps", "64", STET_MEMORY="100M"):
        ahead = FieldWorker(ADDRESS, 1, row(0, 120_000))
        workers = [FieldWorker(ADDRESS, 1, row(1 + y, 120_000)) for y in range(worker_count)]
        for step in range(43):
            ahead.socket.sendall(report(step, row_in_parts(0, 120_000, 1)))
        ahead.needs()

        frames = [report(0, row_in_parts(1 + y, width, part_count)) for y in range(worker_count)]
        for worker, each in zip(workers, frames):
            worker.socket.sendall(each[:-unsent_size])
        time.sleep(4)
        for worker, each in zip(workers, frames):
            worker.socket.sendall(each[-unsent_size:])
            worker.needs()


def test_workers_that_pause_inside_a_frame():
    """Frames are small or large, and stop in their cells or in a later part's head."""
    for case in [(150, 12_000, 1, 1), (200, 7000, 1, 1), (150, 12_000, 1000, 120)]:
        expect_pauses_to_be_allowed(*case)


def test_bad_parts_in_a_frame_that_does_not_fit():
    width = 1_000_000
    with broker(f"{width}x4x1", STET_MEMORY="20M"):
        for y, (part_count, ending, code) in enumerate([
            (1000, b"", None),
            (1000, part_head(1, solid(row(0, 1))) + bytes(8), 8),
            (1000, b"\0", 1),
            (1025, b"", 1),
        ]):
            worker = FieldWorker(ADDRESS, 1, row(y, width))
            worker.socket.sendall(report(0, row_in_parts(y, width, part_count) + ending))
            assert refusal_code(worker) == code


if __name__ == "__main__":
    run_tests(globals())
