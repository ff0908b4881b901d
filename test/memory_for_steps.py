#!/usr/bin/env python3
"""Runs the built broker short of memory, and checks which steps still get through."""
import itertools
import random
import select
import time

from frames import filled, part_head, report, row_in_parts, send_reports
from harness import ADDRESS, broker, refusal_code, row, run_tests, solid
from slices import FieldViewer, FieldWorker, Viewer, Worker


def test_short_of_memory(step_count=40):
    """One worker runs further ahead than memory allows. Steps are lost, and no worker is."""
    ahead, behind = [(0, 100), (0, 100), (0, 200)], [(0, 100), (0, 100), (200, 1)]
    with broker("100x100x201", STET_MEMORY="200M"):
        viewer = Viewer(ADDRESS)
        viewer.subscribe([([(0, 1, 1), (0, 1, 1), (0, 2, 200)], "xyz")])
        viewer.ready(step_count + 1)
        workers = [(Worker(ADDRESS, 1, block), block) for block in (ahead, behind)]

        def publish(steps):
            for worker, block in workers:
                for step in steps:
                    worker.publish(step, solid(block), bytes([step]) * (80_000 * block[2][1]))

        publish(range(step_count))
        time.sleep(1)  # The open steps complete, which frees their memory.
        publish([step_count])
        steps = []
        while step_count not in steps:
            _, step, views = viewer.receive()
            assert views == [bytes([step]) * 16]
            steps.append(step)
        assert steps[0] == 0 and len(steps) < 16, steps


def steps_seen_with_lags(widths, lags, step_count, part_count=None):
    """Each worker sends that much of its row, that many steps behind, to a broker with 50 MB.

    With a `part_count`, the clients begin with `F`, and each report is in that many parts.
    """
    side, ends = max(widths), [(0, 2, min(widths) - 1), (0, len(widths), 1), (0, 1, 1)]
    with broker(f"{side}x{len(widths)}x1", STET_MEMORY="50M"):
        viewer = (FieldViewer if part_count else Viewer)(ADDRESS)
        viewer.subscribe([("value", ends, "xyz") if part_count else (ends, "xyz")])
        viewer.ready(step_count)
        for now, y in itertools.product(range(step_count), range(len(widths))):
            step = now - lags[y]
            if step < 0:
                continue
            if part_count:
                kind, cells = FieldWorker, row_in_parts(y, widths[y], part_count, step)
            else:
                kind, cells = Worker, filled(solid(row(y, widths[y])), step)
            worker = kind(ADDRESS, 1, row(y, side))
            worker.socket.sendall(report(step, cells))
            worker.finish()  # This fixes the order in which the broker takes the frames.

        steps = []
        while select.select([viewer.socket], [], [], 0.3)[0]:
            _, step, [view] = viewer.receive()
            assert view == bytes([step]) * len(view)
            steps.append(step)
        return steps


def test_steady_lag_when_short_of_memory():
    """Memory holds three steps, and a worker stays ten behind. Some steps still get through."""
    steps = steps_seen_with_lags([500_000, 500_000], [0, 10], 70)
    assert steps and steps[-1] >= 30, steps


def test_several_lags_when_short_of_memory():
    """Steps that have already lost a worker's cells don't fill the memory with the others'."""
    widths = [145_454, 145_454, 72_727, 290_909, 145_454]
    steps = steps_seen_with_lags(widths, [0, 23, 4, 8, 9], 120)
    assert steps and steps[-1] >= 50, steps


def test_steps_keep_coming_when_short_of_memory(case_count=6):
    """If memory holds a few steps, viewers get some to the end, whatever the blocks and lags."""
    rng, starved = random.Random(1), []
    for _ in range(case_count):
        shares = [rng.randint(1, 4) for _ in range(rng.randint(2, 5))]
        widths = [800_000 * share // sum(shares) for share in shares]
        lags = [0] + [rng.randint(4, 24) for _ in shares[1:]]
        steps = steps_seen_with_lags(widths, lags, 120)
        if not steps or steps[-1] < 120 - 3 * max(lags) - 1:
            starved.append((widths, lags, steps))
    assert not starved, starved


def test_lag_with_large_frames():
    for part_count in [2, 1024]:
        steps = steps_seen_with_lags([512_000, 512_000], [0, 10], 50, part_count)
        assert steps and steps[-1] >= 25, (part_count, steps)


def test_lag_with_tiny_parts():
    """What fills the memory is the parts themselves, and later steps still make way."""
    steps = steps_seen_with_lags([1024] * 60, [0] * 30 + [10] * 30, 50, part_count=1024)
    assert steps and steps[-1] >= 25, steps


def test_empty_reports_while_one_worker_lags():
    with broker("4x1000x1", "--open-steps", "1024", STET_MEMORY="100M"):
        viewer, cells = Viewer(ADDRESS), bytes(range(32))
        viewer.subscribe([(solid(row(0, 4)), "xyz")])
        viewer.ready(1000)
        lagging, *others = [Worker(ADDRESS, 1, row(y, 4)) for y in range(1000)]
        for worker in others:
            send_reports(worker, range(1000))
        for worker in others:
            assert worker.needs() == []

        lagging.publish(0, solid(row(0, 4)), cells)
        assert viewer.receive() == (1, 0, [cells])
        lagging.publish(999, solid(row(0, 4)), cells)
        lagging.needs()
        lagging.publish(1000, solid(row(0, 4)), cells)
        for worker in others:
            worker.publish(1000)
        while viewer.receive() != (1, 1000, [cells]):
            pass
        for worker in [lagging] + others:
            worker.finish()


def test_reports_that_are_mostly_overhead(worker_count=250):
    """However little reports hold, and in whatever order they come, the oldest steps stay."""
    kinds = {
        "nothing": lambda y: None,
        "only a border": lambda y: solid(row(y - 1, 1)),
        "one cell": lambda y: solid(row(y, 1)),
        "nothing or one cell": lambda y: solid(row(y, 1)) if y % 50 == 0 else None,
    }
    for (kind, region_for), batch_size in itertools.product(kinds.items(), [50, 1000]):
        with broker(f"2000x{worker_count}x1", "--open-steps", "1024", STET_MEMORY="20M"):
            viewer, first_row = Viewer(ADDRESS), solid(row(0, 2000))
            viewer.subscribe([(first_row, "xyz")])
            viewer.ready(1000)
            lagging, *others = [Worker(ADDRESS, 1, row(y, 2000)) for y in range(worker_count)]
            for first in range(0, 1000, batch_size):
                for y, worker in enumerate(others, 1):
                    send_reports(worker, range(first, first + batch_size), region_for(y))
                for worker in others:
                    worker.needs()

            for step in range(50):
                send_reports(lagging, [step], first_row)
                assert viewer.receive()[1] == step, (kind, batch_size)


def is_shown_in_a_crowd(worker_count, width, part_count, memory):
    """Returns whether a step gets through when all its frames are nearly whole before any ends."""
    with broker(f"{width}x{worker_count}x1", STET_MEMORY=memory):
        viewer = FieldViewer(ADDRESS)
        viewer.subscribe([("value", [(0, 1, 1), (0, worker_count, 1), (0, 1, 1)], "xyz")])
        viewer.ready()
        workers = [FieldWorker(ADDRESS, 1, row(y, width)) for y in range(worker_count)]
        for y, worker in enumerate(workers):
            worker.socket.sendall(report(0, row_in_parts(y, width, part_count))[:-1])
        for worker in workers:
            worker.socket.sendall(b"\0")
        for worker in workers:
            worker.finish()
        return bool(select.select([viewer.socket], [], [], 5)[0])


def test_parts_fit_where_whole_blocks_do():
    """A frame isn't taken for larger than it is, just because it could have had more parts."""
    for worker_count, width, memory in [(400, 6400, "100M"), (1, 1_000_000, "45M")]:
        for part_count in [1, 4, 20, 64]:
            assert is_shown_in_a_crowd(worker_count, width, part_count, memory), (width, part_count)


def test_frame_that_is_too_long_takes_no_room():
    """It's sure to be refused, so it costs the other workers nothing while it arrives."""
    with broker("1000000x2x1", "--fields", "small:8,large:1024", STET_MEMORY="8G"):
        viewer = FieldViewer(ADDRESS)
        viewer.subscribe([("small", [(0, 1, 1), (0, 1, 1), (0, 1, 1)], "xyz")])
        viewer.ready()
        good, bad = (FieldWorker(ADDRESS, 1, row(y, 1_000_000)) for y in range(2))
        bad.publish(0)
        large = part_head(1, solid(row(1, 1_000_000)))
        head = report(1, large, unsent_size=len(large) + 2 * 1_024_000_000)
        bad.socket.sendall(head + bytes(20_000_000))

        # With that frame's room taken, there would be none for this one.
        parts = row_in_parts(0, 1_000_000, 1, 7) * 50
        good.socket.sendall(report(0, parts))
        assert viewer.receive() == (1, 0, [bytes([7]) * 8])
        bad.socket.sendall(bytes(1_004_000_000) + large)
        assert refusal_code(bad) == 7


if __name__ == "__main__":
    run_tests(globals())
