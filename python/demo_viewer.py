#!/usr/bin/env python3
"""Draws one layer of a field at each step, until it's interrupted.

The field has floats or doubles from 0 to 1. It's the broker's first unless one is named.

usage: demo_viewer.py HOST:PORT [LAYER [FIELD]]
"""
import contextlib
import sys

from slices import FieldViewer

SHADES = " .:-=+*#%@"
TYPE_CODES = {4: "f", 8: "d"}


def span_within(side, room):
    """Spaces the cells so that there are no more than `room` of them."""
    spacing = -(-side // room)
    return 0, len(range(0, side, spacing)), spacing


def main(address, layer="0", field=None):
    viewer = FieldViewer(address)
    field = field or next(iter(viewer.fields))
    if viewer.fields.get(field) not in TYPE_CODES:
        sys.exit(f"{field} isn't a field of 4 or 8 bytes. The broker has {viewer.fields}")
    plane = [span_within(viewer.grid[0], 80), span_within(viewer.grid[1], 22), (int(layer), 1, 1)]
    width = plane[0][1]
    viewer.subscribe([(field, plane, "xyz")])
    while True:
        viewer.ready()
        _, step, [view] = viewer.receive()
        values = view.cast(TYPE_CODES[viewer.fields[field]])
        picture = "".join(SHADES[round(value * 9)] for value in values)
        rows = [picture[at:at + width] for at in range(0, len(picture), width)]
        print(f"\x1b[H\x1b[J{field}, layer {layer}, step {step}", *rows, sep="\n", flush=True)


if __name__ == "__main__":
    with contextlib.suppress(KeyboardInterrupt, EOFError):
        main(*sys.argv[1:])
