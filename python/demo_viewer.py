#!/usr/bin/env python3
"""Draws one layer of a grid of doubles from 0 to 1, at each step, until it's interrupted.

usage: demo_viewer.py HOST:PORT [LAYER]
"""
import contextlib
import sys

from slices import Viewer

SHADES = " .:-=+*#%@"


def span_within(side, room):
    """Spaces the cells so that there are no more than `room` of them."""
    spacing = -(-side // room)
    return 0, len(range(0, side, spacing)), spacing


def main(address, layer="0"):
    viewer = Viewer(address)
    plane = [span_within(viewer.grid[0], 80), span_within(viewer.grid[1], 22), (int(layer), 1, 1)]
    width = plane[0][1]
    viewer.subscribe([(plane, "xyz")])
    while True:
        viewer.ready()
        _, step, [view] = viewer.receive()
        picture = "".join(SHADES[round(value * 9)] for value in view.cast("d"))
        rows = [picture[at:at + width] for at in range(0, len(picture), width)]
        print(f"\x1b[H\x1b[Jlayer {layer}, step {step}", *rows, sep="\n", flush=True)


if __name__ == "__main__":
    with contextlib.suppress(KeyboardInterrupt, EOFError):
        main(*sys.argv[1:])
