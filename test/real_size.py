#!/usr/bin/env python3
"""Runs the built broker over real sockets, with large frames, many workers and stalled viewers."""
import contextlib
import os
import pathlib
import random
import resource
import select
import socket
import struct
import subprocess
import sys
import time
from array import array

sys.path.insert(0, str(pathlib.Path(__file__).resolve().parent.parent / "python"))
from slices import Refused, Viewer, Worker

ADDRESS = f"127.0.0.1:{os.environ['PORT']}"


@contextlib.contextmanager
def broker(grid, **environment):
    command = [os.environ["PROGRAM"], "--listen", ADDRESS, "--grid", grid]
    process = subprocess.Popen(command, stdout=subprocess.PIPE, env={**os.environ, **environment})
    try:
        assert process.stdout.readline().startswith(b"listening")
        yield process
        process.terminate()
        assert process.wait(20) == 0
    finally:
        process.kill()
        process.wait()


def solid(block):
    return [(first, count, 1) for first, count in block]


def cells(region, order, value):
    """Packs value(x, y, z) for each of a region's cells, as u64s."""
    spans = {axis: range(f, f + n * s, s) for axis, (f, n, s) in zip("xyz", region)}
    fast, middle, slow = (spans[axis] for axis in order)
    return array("Q", (
        value(**dict(zip(order, (a, b, c)))) for c in slow for b in middle for a in fast
    )).tobytes()


def test_many_workers(parts=(16, 16, 4)):
    """Each worker has 2x2x2 cells and a wrong border. Together they look like one worker."""
    sides = [2 * count for count in parts]
    views = [
        (solid((0, side) for side in sides), "zxy"),
        ([(1, sides[0] // 3, 3), (5, 1, 1), (0, sides[2] // 2, 2)], "xzy"),
    ]
    blocks = [
        [(2 * i, 2), (2 * j, 2), (2 * k, 2)]
        for i in range(parts[0]) for j in range(parts[1]) for k in range(parts[2])
    ]

    def value(x, y, z):
        return x << 40 | y << 20 | z

    with broker("x".join(map(str, sides))):
        viewer = Viewer(ADDRESS)
        viewer.subscribe(views)
        for run, division in enumerate([blocks, [[(0, side) for side in sides]]]):
            workers = [Worker(ADDRESS, run, block) for block in division]
            for worker, block in zip(workers, division):
                def own_or_wrong(x, y, z):
                    is_own = all(f <= at < f + n for at, (f, n) in zip((x, y, z), block))
                    return value(x, y, z) if is_own else 2**64 - 1

                bordered = [(first - 1, count + 2, 1) for first, count in block]
                worker.publish(7, bordered, cells(bordered, "zyx", own_or_wrong), "zyx")
            viewer.ready()
            assert viewer.receive() == (run, 7, [cells(*view, value) for view in views])
            for worker in workers:
                worker.finish()


def test_joining_after_a_busy_run(worker_count=1000):
    """The next run's workers don't wait in line because the last one kept the broker busy."""
    whole = [(0, 1), (0, worker_count), (0, 1)]
    with broker(f"1x{worker_count}x1"):
        worker = Worker(ADDRESS, 1, whole)
        for step in range(50_000):
            worker.publish(step, solid(whole), bytes(8 * worker_count))
        worker.finish()

        start = time.monotonic()
        workers = [Worker(ADDRESS, 2, [(0, 1), (y, 1), (0, 1)]) for y in range(worker_count)]
        assert time.monotonic() - start < 0.005 * len(workers), time.monotonic() - start


def test_stalled_viewers(step_count=100):
    """As many viewers as fit never read their 8 MB steps. The worker and a quick viewer go on."""
    block = [(0, 100)] * 3
    with broker("100x100x100", STET_MEMORY="1G"):
        stalled = []
        for _ in range(200):
            viewer = Viewer(ADDRESS)
            try:
                viewer.subscribe([(solid(block), "zyx")])
                viewer.ready(step_count)
                stalled.append(viewer)
            except Refused as refusal:
                assert refusal.code == 5
                viewer.socket.close()
        assert len(stalled) == 16  # An eighth of the memory.
        quick = Viewer(ADDRESS)
        quick.subscribe([([(0, 100, 1), (0, 100, 1), (50, 1, 1)], "xyz")])
        worker = Worker(ADDRESS, 1, block)
        for step in range(step_count):
            worker.publish(step, solid(block), bytes([step]) * 8_000_000)
            quick.ready()
            assert quick.receive() == (1, step, [bytes([step]) * 80_000])

        steps = []
        while step_count - 1 not in steps:
            _, step, [view] = stalled[0].receive()
            assert bytes(view) == bytes([step]) * 8_000_000
            steps.append(step)
        assert steps == sorted(set(steps)) and len(steps) < step_count / 2, steps
        for viewer in stalled:
            viewer.socket.close()


def test_short_of_memory(step_count=40):
    """One worker runs further ahead than memory allows. Steps are lost, and no worker is."""
    ahead, behind = [(0, 100), (0, 100), (0, 200)], [(0, 100), (0, 100), (200, 1)]
    with broker("100x100x201", STET_MEMORY="200M"):
        viewer = Viewer(ADDRESS)
        viewer.subscribe([([(0, 1, 1), (0, 1, 1), (0, 2, 200)], "xyz")])
        viewer.ready(step_count + 1)
        workers = [(Worker(ADDRESS, 1, block), block) for block in (ahead, behind)]

        def publish(steps):
            for worker, block in workers:
                for step in steps:
                    worker.publish(step, solid(block), bytes([step]) * (80_000 * block[2][1]))

        publish(range(step_count))
        time.sleep(1)  # The open steps complete, which frees their memory.
        publish([step_count])
        steps = []
        while step_count not in steps:
            _, step, views = viewer.receive()
            assert views == [bytes([step]) * 16]
            steps.append(step)
        assert steps[0] == 0 and len(steps) < 16, steps


def publish_in_a_crowd(widths, step_count, memory):
    """Each worker sends that much of its row. All frames begin before any ends, and no step
    completes. Every worker has to be served to the end, and to give up its block."""
    side = max(widths)
    with broker(f"{side}x{len(widths) + 1}x1", STET_MEMORY=memory):
        workers = [Worker(ADDRESS, 1, row(y, side)) for y in range(len(widths))]
        for step in range(step_count):
            for y, (worker, width) in enumerate(zip(workers, widths)):
                spans = [number for span in solid(row(y, width)) for number in span]
                head = struct.pack("<cIQ9I3s", b"P", 47 + 8 * width, step, *spans, b"xyz")
                worker.socket.sendall(head)
            for worker, width in zip(workers, widths):
                worker.socket.sendall(bytes(8 * width))
        for worker in workers:
            worker.finish()
        Worker(ADDRESS, 2, row(0, side)).finish()


def test_many_small_frames_when_short_of_memory():
    """A thousand workers' frames of 56 KB take half of the memory as they arrive."""
    publish_in_a_crowd([7000] * 1000, 4, "100M")


def test_no_shortage_costs_a_worker(case_count=10):
    """Workers are few or many, and their frames are of any sizes, even too large to read."""
    rng, lost = random.Random(1), []
    for _ in range(case_count):
        widths = []
        for _ in range(rng.randint(1, 3)):
            width = int(10 ** rng.uniform(3, 6))
            widths += [width] * min(400, rng.randint(1, 5_000_000 // width))
        memory = rng.choice(["20M", "50M", "100M"] if len(widths) < 400 else ["60M", "100M"])
        try:
            publish_in_a_crowd(widths, 5, memory)
        except (OSError, Refused) as error:
            lost.append((sorted(set(widths)), len(widths), memory, type(error).__name__))
    assert not lost, lost


def steps_seen_with_lags(widths, lags, step_count):
    """Each worker sends that much of its row, that many steps behind, to a broker with 50 MB."""
    with broker(f"{max(widths)}x{len(widths)}x1", STET_MEMORY="50M"):
        viewer = Viewer(ADDRESS)
        viewer.subscribe(columns(0, 1, len(widths)))
        viewer.ready(step_count)
        for now in range(step_count):
            for y, (width, lag) in enumerate(zip(widths, lags)):
                if now >= lag:
                    worker, step = Worker(ADDRESS, 1, row(y, max(widths))), now - lag
                    worker.publish(step, solid(row(y, width)), bytes([step]) * (8 * width))
                    worker.finish()  # This fixes the order in which the broker takes the frames.

        steps = []
        while select.select([viewer.socket], [], [], 0.3)[0]:
            _, step, [view] = viewer.receive()
            assert view == bytes([step]) * len(view)
            steps.append(step)
        return steps


def test_steady_lag_when_short_of_memory():
    """Memory holds three steps, and a worker stays ten behind. Some steps still get through."""
    steps = steps_seen_with_lags([500_000, 500_000], [0, 10], 70)
    assert steps and steps[-1] >= 30, steps


def test_several_lags_when_short_of_memory():
    """Steps that have already lost a worker's cells don't fill the memory with the others'."""
    widths = [145_454, 145_454, 72_727, 290_909, 145_454]
    steps = steps_seen_with_lags(widths, [0, 23, 4, 8, 9], 120)
    assert steps and steps[-1] >= 50, steps


def test_steps_keep_coming_when_short_of_memory(case_count=6):
    """If memory holds a few steps, viewers get some to the end, whatever the blocks and lags."""
    rng, starved = random.Random(1), []
    for _ in range(case_count):
        shares = [rng.randint(1, 4) for _ in range(rng.randint(2, 5))]
        widths = [800_000 * share // sum(shares) for share in shares]
        lags = [0] + [rng.randint(4, 24) for _ in shares[1:]]
        steps = steps_seen_with_lags(widths, lags, 120)
        if not steps or steps[-1] < 120 - 3 * max(lags) - 1:
            starved.append((widths, lags, steps))
    assert not starved, starved


def test_largest_frames():
    """A gibibyte goes in as one frame, and comes out as one in the opposite axis order."""
    block = [(0, 512)] * 3
    rng = random.Random(1)
    sent = rng.randbytes(1_000_003) * 1074
    with broker("512x512x512", STET_MEMORY="8G"):
        viewer = Viewer(ADDRESS)
        viewer.subscribe([(solid(block), "zyx")])
        viewer.ready()
        Worker(ADDRESS, 1, block).publish(0, solid(block), memoryview(sent)[:1 << 30])
        _, _, [view] = viewer.receive()
        for x, y, z in [(0, 0, 0), (511, 511, 511)] + [rng.choices(range(512), k=3) for _ in range(9999)]:
            source, target = 8 * (x + 512 * (y + 512 * z)), 8 * (z + 512 * (y + 512 * x))
            assert view[target:target + 8] == sent[source:source + 8]


def test_new_views_while_a_step_is_on_its_way():
    """The step for the old views is thrown away, and the viewer still gets the one it asked for."""
    block = [(0, 2), (0, 1), (0, 1)]
    with broker("2x1x1"):
        Worker(ADDRESS, 1, block).publish(0, solid(block), b"left....right...")
        viewer = Viewer(ADDRESS)
        viewer.subscribe([([(0, 1, 1), (0, 1, 1), (0, 1, 1)], "xyz")])
        viewer.ready()
        viewer.socket.recv(1, socket.MSG_PEEK)
        viewer.subscribe([([(1, 1, 1), (0, 1, 1), (0, 1, 1)], "xyz")])
        assert viewer.receive() == (1, 0, [b"right..."])


def test_viewer_gets_what_it_asked_for(round_count=40):
    """Whenever its views change, it receives as many steps as it asked for, in the new views."""
    rng = random.Random(1)
    block = [(0, 4), (0, 1), (0, 1)]
    with broker("4x1x1"):
        worker, viewer, step = Worker(ADDRESS, 1, block), Viewer(ADDRESS), 0

        def publish():
            nonlocal step
            step += 1
            worker.publish(step, solid(block), array("Q", range(4 * step, 4 * step + 4)))
            time.sleep(0.005)

        def look_elsewhere():
            x = rng.randrange(4)
            viewer.subscribe([([(x, 1, 1), (0, 1, 1), (0, 1, 1)], "xyz")])
            return x

        x = look_elsewhere()
        for _ in range(round_count):
            count = rng.randint(1, 3)
            viewer.ready(count)
            for _ in range(count):
                while rng.random() < 0.5:
                    publish()
                    x = look_elsewhere()
                publish()
                _, shown, [view] = viewer.receive()
                assert view.cast("Q")[0] == 4 * shown + x
            publish()
            assert not select.select([viewer.socket], [], [], 0.01)[0], "a step too many"


def row(y, width):
    return [(0, width), (y, 1), (0, 1)]


def columns(first, count, height):
    """Views that each cross every row."""
    return [([(x, 1, 1), (0, height, 1), (0, 1, 1)], "xyz") for x in range(first, first + count)]


def watch_columns(viewer_count, height, first=0):
    viewers = [Viewer(ADDRESS) for _ in range(viewer_count)]
    for i, viewer in enumerate(viewers):
        viewer.subscribe(columns(first + 16 * i, 16, height))
    return viewers


def steps_per_second(block, meanwhile=lambda: None):
    """Publishes flat out for a second, and calls `meanwhile` up to a hundred times."""
    worker, sent = Worker(ADDRESS, 1, block), bytes(8 * block[0][1])
    start = due = time.monotonic()
    first_step = step = time.time_ns()
    while time.monotonic() < start + 1:
        if time.monotonic() >= due:
            meanwhile()
            due = max(due + 0.01, time.monotonic() - 0.01)
        worker.publish(step, solid(block), sent)
        step += 1
    worker.finish()
    return (step - first_step) / (time.monotonic() - start)


def test_restless_viewer(worker_count=1024):
    """One viewer drags a slider while many others watch. The simulation keeps most of its pace."""
    with broker(f"1024x{worker_count + 1}x1"):
        viewers = watch_columns(63, worker_count)
        workers = [Worker(ADDRESS, 1, row(y, 1024)) for y in range(worker_count)]
        restless, rng = Viewer(ADDRESS), random.Random(1)
        calm = steps_per_second(row(worker_count, 1024))
        busy = steps_per_second(
            row(worker_count, 1024),
            lambda: restless.subscribe([(solid(row(rng.randrange(4), 1024)), "xyz")]),
        )
        assert busy > calm / 4, (calm, busy)


def test_viewers_leave_the_pace_alone():
    """Whatever viewers do other than take steps, and in any crowd, a worker keeps its pace."""
    rng = random.Random(1)

    def come_and_go():
        visitor = Viewer(ADDRESS)
        visitor.subscribe(columns(0, rng.randrange(2), 1))
        visitor.socket.close()

    def move_in_one_block():
        restless.subscribe(columns(rng.randrange(1000), 16, 1))

    def move_in_every_block():
        restless.subscribe(columns(rng.randrange(1000), 16, height))

    slow = []
    for height, viewer_count, unready_count in [(1, 1, 900), (3000, 1, 0), (600, 62, 0)]:
        with broker(f"1024x{height}x1"):
            block = row(0, 1024)
            calm = steps_per_second(block)
            restless, viewers = Viewer(ADDRESS), watch_columns(viewer_count, height)
            for _ in range(unready_count):
                viewers.append(Viewer(ADDRESS))
                viewers[-1].subscribe(columns(0, 1, height))

            # The last habit leaves these workers with a list of needs that they don't acknowledge.
            workers = [Worker(ADDRESS, 1, row(y, 1024)) for y in range(1, height)]
            for habit in [come_and_go, move_in_one_block, move_in_every_block]:
                busy = steps_per_second(block, habit)
                if busy < calm / 4:
                    slow.append((height, len(viewers), habit.__name__, round(busy / calm, 2)))
    assert not slow, slow


def test_needs_of_many_views(worker_count=1500):
    """Viewers fill their allowance with views that each cross every block. No worker is lost."""
    with broker(f"1024x{worker_count}x1", STET_MEMORY="100M"):
        viewers = watch_columns(64, worker_count)
        workers = [Worker(ADDRESS, 1, row(y, 1024)) for y in range(worker_count)]
        for worker in workers:
            assert len(worker.needs()) == 1024
            worker.finish()


FIXED_GROWTH = 5_000_000  # what a broker with 1,024 views grows by, however few workers it has


def resident_size(process):
    pages = pathlib.Path(f"/proc/{process.pid}/statm").read_text().split()[1]
    return int(pages) * resource.getpagesize()


def test_views_cost_nothing_for_each_worker(worker_count=1000):
    """What the broker holds for a worker doesn't grow with the views, whenever they're set."""
    rng = random.Random(1)
    for early_count, late_count in [(64, 0), (0, 64), (rng.randint(1, 32), rng.randint(16, 32))]:
        with broker(f"1024x{worker_count}x1") as process:
            at_start = resident_size(process)
            viewers = watch_columns(early_count, worker_count)
            workers = [Worker(ADDRESS, 1, row(y, 1024)) for y in range(worker_count)]
            viewers += watch_columns(late_count, worker_count, first=16 * early_count)
            for worker in workers:
                while len(worker.needs()) < 16 * len(viewers):
                    time.sleep(0.001)
            size = (resident_size(process) - at_start - FIXED_GROWTH) / worker_count
            assert size < 30_000, size


def test_needs_for_workers_with_a_backlog(worker_count=1000):
    """Nor does it grow if a worker's needs are sent while its frames are waiting to be read."""
    backlog = b"".join(struct.pack("<cIQ", b"P", 8, step) for step in range(100))
    with broker(f"1024x{worker_count}x1") as process:
        at_start = resident_size(process)
        viewers = watch_columns(64, worker_count)
        sockets = [Viewer(ADDRESS).socket for _ in range(worker_count)]
        for y, each in enumerate(sockets):
            each.sendall(struct.pack("<cIQ6I", b"J", 32, 1, 0, 1024, y, 1, 0, 1) + backlog)
        for each in sockets:
            assert each.makefile("rb").read(6) == b"O\0\0\0\0N"
        size = (resident_size(process) - at_start - FIXED_GROWTH) / worker_count
        assert size < 30_000, size


if __name__ == "__main__":
    _, most_files = resource.getrlimit(resource.RLIMIT_NOFILE)
    resource.setrlimit(resource.RLIMIT_NOFILE, (most_files, most_files))
    socket.setdefaulttimeout(50)
    for name in sys.argv[1:] or [name for name in globals() if name.startswith("test_")]:
        start = time.monotonic()
        globals()[name]()
        print(f"{name}: {time.monotonic() - start:.1f} s", flush=True)
