#!/usr/bin/env python3
"""Runs the built broker with several fields, and with reports in many parts."""
import random
import select
import time
from array import array

from harness import (
    ADDRESS, RESERVOIR_BLOCKS, RESERVOIR_GRID, RESERVOIR_SIDES, broker, run_tests, solid,
)
from slices import FieldViewer, FieldWorker, Refused

FIELDS = ["pressure", "water", "oil", "gas"]


def cells(field, region):
    xs, ys, zs = (range(first, first + count * gap, gap) for first, count, gap in region)
    base = FIELDS.index(field) << 60
    values = (base | x << 40 | y << 20 | z for z in zs for y in ys for x in xs)
    return array("Q", values).tobytes()


def send_needs():
    """64 workers send each entry as one part of step 0. Returns how many bytes of cells went."""
    workers = [FieldWorker(ADDRESS, 1, block) for block in RESERVOIR_BLOCKS]
    assert len(workers) == 64
    sent_size = 0
    for worker in workers:
        parts = [(field, region, cells(field, region)) for field, region in worker.needs()]
        sent_size += sum(len(part[2]) for part in parts)
        worker.publish(0, parts)
        worker.finish()
    return sent_size


def test_three_planes_of_one_field():
    """64 workers send just their needs, and the viewer can't tell them from one that sends all."""
    x, y, z = whole = [(0, side) for side in RESERVOIR_SIDES]
    planes = [solid([x, y, (40, 1)]), solid([(30, 1), y, z]), solid([x, (110, 1), z])]
    with broker(RESERVOIR_GRID, "--fields", ",".join(f"{field}:8" for field in FIELDS)):
        viewer = FieldViewer(ADDRESS)
        viewer.subscribe([("pressure", plane, "xyz") for plane in planes])
        viewer.ready(2)
        sent_size = send_needs()
        assert sent_size <= 296_000, sent_size
        expected = [cells("pressure", plane) for plane in planes]
        assert viewer.receive() == (1, 0, expected)

        parts = [(field, solid(whole), cells(field, solid(whole))) for field in FIELDS]
        FieldWorker(ADDRESS, 2, whole).publish(0, parts)
        assert viewer.receive() == (2, 0, expected)


def test_ten_viewers_zoomed_in():
    """Each is a little closer than the last, and the workers send the field just once."""
    boxes = [solid([(i, side - 2 * i) for side in RESERVOIR_SIDES]) for i in range(10)]
    with broker(RESERVOIR_GRID, "--fields", "pressure:8"):
        viewers = [FieldViewer(ADDRESS) for _ in boxes]
        for viewer, box in zip(viewers, boxes):
            viewer.subscribe([("pressure", box, "xyz")])
        sent_size = send_needs()
        assert sent_size == 8_976_000, sent_size
        for viewer, box in zip(viewers, boxes):
            viewer.ready()
            assert viewer.receive() == (1, 0, [cells("pressure", box)])


def test_small_views_of_overlapping_parts(viewer_count=32):
    """Each view is 64 KiB, and takes a pass for each of 1,024 parts. No worker waits for that."""
    layers = [[(0, 256), (0, 256), (z, 1)] for z in range(2)]
    with broker("256x256x2", "--fields", "a:1"):
        watched, other = (FieldWorker(ADDRESS, 1, layer) for layer in layers)
        watched.publish(0, [
            ("a", solid([(0, 256), (i % 2, 255), (0, 1)]), bytes([i % 256]) * (256 * 255), "yxz")
            for i in range(1024)
        ])
        watched.finish()
        other.publish(0)
        viewers = [FieldViewer(ADDRESS) for _ in range(viewer_count)]
        for viewer in viewers:
            viewer.subscribe([("a", solid(layers[0]), "xyz")])

        start, waits = time.monotonic(), []
        for viewer in viewers:
            viewer.ready()
        while len(select.select([v.socket for v in viewers], [], [], 0.01)[0]) < viewer_count:
            before = time.monotonic()
            other.publish(1 + len(waits), [("a", solid(layers[1]), bytes(256 * 256))] * 2)
            other.needs()
            waits.append(time.monotonic() - before)
        assert max(waits) < (time.monotonic() - start) / 2, (max(waits), time.monotonic() - start)
        for viewer in viewers:
            assert viewer.receive() == (1, 0, [bytes(256 * 255) + bytes([1]) * 256])


def test_largest_frame():
    """A gibibyte goes in as 1,024 parts that interleave, and one more byte is refused."""
    side, rng = 1024, random.Random(1)
    whole = [(0, side)] * 3
    noise = memoryview(rng.randbytes(2 << 20))
    parts = [
        ("a", [(x, 512, 2), (0, side, 1), (z, 2, 512)], noise[2 * z + x:][:1 << 20])
        for z in range(512) for x in range(2)
    ]
    with broker("1024x1024x1024", "--fields", "a:1", STET_MEMORY="8G"):
        viewer, worker = FieldViewer(ADDRESS), FieldWorker(ADDRESS, 1, whole)
        viewer.subscribe([("a", solid(whole), "xyz")])
        viewer.ready()
        worker.publish(0, parts)
        _, _, [view] = viewer.receive()
        samples = [rng.choices(range(side), k=3) for _ in range(9999)]
        for x, y, z in [(0, 0, 0), (1023, 1023, 1023)] + samples:
            source = 2 * (z % 512) + x % 2 + x // 2 + 512 * (y + side * (z // 512))
            assert view[x + side * (y + side * z)] == noise[source]

        one_more = ("a", solid([(0, 61_681), (0, 17), (0, 1)]), noise[:(1 << 20) + 1])
        try:
            worker.publish(1, parts[1:] + [one_more])
            worker.finish()
            assert False, "it was taken"
        except Refused as refusal:
            assert refusal.code == 7


if __name__ == "__main__":
    run_tests(globals())
