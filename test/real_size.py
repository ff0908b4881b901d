#!/usr/bin/env python3
"""Runs the built broker over real sockets, with large frames, many workers and stalled viewers."""
import random
from array import array

from harness import ADDRESS, broker, run_tests, solid
from slices import Refused, Viewer, Worker


def cells(region, order, value):
    """Packs value(x, y, z) for each of a region's cells, as u64s."""
    spans = {axis: range(f, f + n * s, s) for axis, (f, n, s) in zip("xyz", region)}
    fast, middle, slow = (spans[axis] for axis in order)
    return array("Q", (
        value(**dict(zip(order, (a, b, c)))) for c in slow for b in middle for a in fast
    )).tobytes()


def test_many_workers(parts=(16, 16, 4)):
    """Each worker has 2x2x2 cells and a wrong border. Together they look like one worker."""
    sides = [2 * count for count in parts]
    views = [
        (solid((0, side) for side in sides), "zxy"),
        ([(1, sides[0] // 3, 3), (5, 1, 1), (0, sides[2] // 2, 2)], "xzy"),
    ]
    blocks = [
        [(2 * i, 2), (2 * j, 2), (2 * k, 2)]
        for i in range(parts[0]) for j in range(parts[1]) for k in range(parts[2])
    ]

    def value(x, y, z):
        return x << 40 | y << 20 | z

    with broker("x".join(map(str, sides))):
        viewer = Viewer(ADDRESS)
        viewer.subscribe(views)
        for run, division in enumerate([blocks, [[(0, side) for side in sides]]]):
            workers = [Worker(ADDRESS, run, block) for block in division]
            for worker, block in zip(workers, division):
                def own_or_wrong(x, y, z):
                    is_own = all(f <= at < f + n for at, (f, n) in zip((x, y, z), block))
                    return value(x, y, z) if is_own else 2**64 - 1

                bordered = [(first - 1, count + 2, 1) for first, count in block]
                worker.publish(7, bordered, cells(bordered, "zyx", own_or_wrong), "zyx")
            viewer.ready()
            assert viewer.receive() == (run, 7, [cells(*view, value) for view in views])
            for worker in workers:
                worker.finish()


def test_stalled_viewers(step_count=100):
    """As many viewers as fit never read their 8 MB steps. The worker and a quick viewer go on."""
    block = [(0, 100)] * 3
    with broker("100x100x100", STET_MEMORY="1G"):
        stalled = []
        for _ in range(200):
            viewer = Viewer(ADDRESS)
            try:
                viewer.subscribe([(solid(block), "zyx")])
                viewer.ready(step_count)
                stalled.append(viewer)
            except Refused as refusal:
                assert refusal.code == 5
                viewer.socket.close()
        assert len(stalled) == 16  # An eighth of the memory.
        quick = Viewer(ADDRESS)
        quick.subscribe([([(0, 100, 1), (0, 100, 1), (50, 1, 1)], "xyz")])
        worker = Worker(ADDRESS, 1, block)
        for step in range(step_count):
            worker.publish(step, solid(block), bytes([step]) * 8_000_000)
            quick.ready()
            assert quick.receive() == (1, step, [bytes([step]) * 80_000])

        steps = []
        while step_count - 1 not in steps:
            _, step, [view] = stalled[0].receive()
            assert bytes(view) == bytes([step]) * 8_000_000
            steps.append(step)
        assert steps == sorted(set(steps)) and len(steps) < step_count / 2, steps
        for viewer in stalled:
            viewer.socket.close()


def test_largest_frames():
    """A gibibyte goes in as one frame, and comes out as one in the opposite axis order."""
    block = [(0, 512)] * 3
    rng = random.Random(1)
    sent = rng.randbytes(1_000_003) * 1074
    with broker("512x512x512", STET_MEMORY="8G"):
        viewer = Viewer(ADDRESS)
        viewer.subscribe([(solid(block), "zyx")])
        viewer.ready()
        Worker(ADDRESS, 1, block).publish(0, solid(block), memoryview(sent)[:1 << 30])
        _, _, [view] = viewer.receive()
        for x, y, z in [(0, 0, 0), (511, 511, 511)] + [rng.choices(range(512), k=3) for _ in range(9999)]:
            source, target = 8 * (x + 512 * (y + 512 * z)), 8 * (z + 512 * (y + 512 * x))
            assert view[target:target + 8] == sent[source:source + 8]


if __name__ == "__main__":
    run_tests(globals())
