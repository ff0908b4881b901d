#!/usr/bin/env python3
"""Plays a reservoir simulation: four workers publish water spreading out from an injection well.

usage: demo_reservoir.py HOST:PORT [STEPS]
"""
import math
import sys
import time
from array import array

from slices import Viewer, Worker


def saturation(grid, step, x, y, z):
    """The well is at a quarter of the grid's length. Water moves faster in some layers."""
    speed = 0.4 + 0.15 * math.sin(z) + 0.05 * math.sin(y / 2)
    distance = math.hypot(x - grid[0] / 4, 2 * (y - grid[1] / 2))
    return (1 - math.tanh((distance - speed * step) / 6)) / 2


def publish(worker, block, step):
    needs = worker.needs()
    if not needs:
        worker.publish(step)
        return

    # For several regions it sends the whole block with a border, as a solver holds it.
    region = needs[0] if len(needs) == 1 else [(first - 1, count + 2, 1) for first, count in block]
    xs, ys, zs = (range(first, first + count * spacing, spacing) for first, count, spacing in region)
    cells = array("d", (saturation(worker.grid, step, x, y, z) for z in zs for y in ys for x in xs))
    worker.publish(step, region, cells)


def main(address, step_count="100"):
    x, y, z = Viewer(address).grid
    blocks = [
        (along_x, along_y, (0, z))
        for along_x in [(0, x // 2), (x // 2, x - x // 2)]
        for along_y in [(0, y // 2), (y // 2, y - y // 2)]
    ]
    run = time.time_ns()
    workers = [Worker(address, run, block) for block in blocks]
    for step in range(int(step_count)):
        for worker, block in zip(workers, blocks):
            publish(worker, block, step)
        time.sleep(0.1)
    for worker in workers:
        worker.finish()


if __name__ == "__main__":
    main(*sys.argv[1:])
