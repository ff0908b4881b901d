#!/usr/bin/env python3
"""Plays a reservoir simulation: water spreads out from an injection well.

Four workers publish just what's needed of the fields `pressure` and `water`, as floats or doubles.
On a broker without named fields, they publish water.

usage: demo_reservoir.py HOST:PORT [STEPS]
"""
import math
import sys
import time
from array import array

from slices import FieldViewer, FieldWorker


def distance_from_well(grid, x, y):
    """The well is at a quarter of the grid's length."""
    return math.hypot(x - grid[0] / 4, 2 * (y - grid[1] / 2))


def pressure(grid, step, x, y, z):
    """It builds up around the well, and is higher in deeper layers. It's scaled to 0 to 1."""
    rise = math.exp(-distance_from_well(grid, x, y) / (2 + 4 * math.sqrt(step)))
    return 0.8 * rise + 0.2 * z / grid[2]


def saturation(grid, step, x, y, z):
    """Water moves faster in some layers."""
    speed = 0.4 + 0.15 * math.sin(z) + 0.05 * math.sin(y / 2)
    return (1 - math.tanh((distance_from_well(grid, x, y) - speed * step) / 6)) / 2


QUANTITIES = {"pressure": pressure, "water": saturation, "value": saturation}
TYPE_CODES = {4: "f", 8: "d"}


def cells(worker, step, field, region):
    xs, ys, zs = (range(first, first + count * gap, gap) for first, count, gap in region)
    values = (QUANTITIES[field](worker.grid, step, x, y, z) for z in zs for y in ys for x in xs)
    return array(TYPE_CODES[worker.fields[field]], values)


def publish(worker, step):
    worker.publish(step, [
        (field, region, cells(worker, step, field, region))
        for field, region in worker.needs() if field in QUANTITIES
    ])


def main(address, step_count="100"):
    x, y, z = FieldViewer(address).grid
    blocks = [
        (along_x, along_y, (0, z))
        for along_x in [(0, x // 2), (x // 2, x - x // 2)]
        for along_y in [(0, y // 2), (y // 2, y - y // 2)]
    ]
    run = time.time_ns()
    workers = [FieldWorker(address, run, block) for block in blocks]
    for step in range(int(step_count)):
        for worker in workers:
            publish(worker, step)
        time.sleep(0.1)
    for worker in workers:
        worker.finish()


if __name__ == "__main__":
    main(*sys.argv[1:])
