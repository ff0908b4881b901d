#!/usr/bin/env python3
"""Tries python/slices.py on the built broker."""
import random
import select
import socket
import time
from array import array

from harness import ADDRESS, broker, run_tests, solid
from slices import Viewer, Worker


def test_new_views_while_a_step_is_on_its_way():
    """The step for the old views is thrown away, and the viewer still gets the one it asked for."""
    block = [(0, 2), (0, 1), (0, 1)]
    with broker("2x1x1"):
        Worker(ADDRESS, 1, block).publish(0, solid(block), b"left....right...")
        viewer = Viewer(ADDRESS)
        viewer.subscribe([([(0, 1, 1), (0, 1, 1), (0, 1, 1)], "xyz")])
        viewer.ready()
        viewer.socket.recv(1, socket.MSG_PEEK)
        viewer.subscribe([([(1, 1, 1), (0, 1, 1), (0, 1, 1)], "xyz")])
        assert viewer.receive() == (1, 0, [b"right..."])


def test_viewer_gets_what_it_asked_for(round_count=40):
    """Whenever its views change, it receives as many steps as it asked for, in the new views."""
    rng = random.Random(1)
    block = [(0, 4), (0, 1), (0, 1)]
    with broker("4x1x1"):
        worker, viewer, step = Worker(ADDRESS, 1, block), Viewer(ADDRESS), 0

        def publish():
            nonlocal step
            step += 1
            worker.publish(step, solid(block), array("Q", range(4 * step, 4 * step + 4)))
            time.sleep(0.005)

        def look_elsewhere():
            x = rng.randrange(4)
            viewer.subscribe([([(x, 1, 1), (0, 1, 1), (0, 1, 1)], "xyz")])
            return x

        x = look_elsewhere()
        for _ in range(round_count):
            count = rng.randint(1, 3)
            viewer.ready(count)
            for _ in range(count):
                while rng.random() < 0.5:
                    publish()
                    x = look_elsewhere()
                publish()
                _, shown, [view] = viewer.receive()
                assert view.cast("Q")[0] == 4 * shown + x
            publish()
            assert not select.select([viewer.socket], [], [], 0.01)[0], "a step too many"


if __name__ == "__main__":
    run_tests(globals())
