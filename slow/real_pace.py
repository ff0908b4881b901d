#!/usr/bin/env python3
"""Times a worker beside 1,024 views. It needs an optimized build, since only that uses vectors:

    stet build && PROGRAM=tmp/main PORT=9000 slow/real_pace.py
"""
import pathlib
import random
import sys

sys.path.insert(0, str(pathlib.Path(__file__).resolve().parent.parent / "test"))
from harness import ADDRESS, columns, row, run_tests
from pace import crowd, hard_views, steps_per_second
from slices import Viewer


def test_restless_viewer_beside_hard_views(worker_count=1024):
    rng = random.Random(1)
    for name, spans in hard_views().items():
        with crowd(spans, worker_count) as (_, workers):
            assert len(workers[0].needs()) > 900
            restless, block = Viewer(ADDRESS), row(worker_count, 1024)
            calm = steps_per_second(block)
            busy = steps_per_second(
                block, lambda: restless.subscribe(columns(rng.randrange(4), 1, 1))
            )
            print(f"{name}: {busy / calm:.0%} of its pace")
            assert busy > calm / 4, (name, calm, busy)


if __name__ == "__main__":
    run_tests(globals())
