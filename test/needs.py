#!/usr/bin/env python3
"""Checks what the built broker's workers learn of their needs, and how soon."""
import contextlib
import random
import socket
import time

from frames import Connection, frame, join, spans
from harness import ADDRESS, broker, row, run_tests
from slices import Viewer, Worker


def layer(z):
    return (0, 8, 1), (0, 8, 1), (z, 1, 1)


def watch_layer(viewer, z):
    viewer.subscribe([(layer(z), "xyz")])


@contextlib.contextmanager
def lone_worker():
    with broker("8x8x200", "--cell-size", "1"):
        yield Worker(ADDRESS, 1, [(0, 8), (0, 8), (0, 200)])


def test_look_after_several_moves():
    with lone_worker() as worker:
        viewer = Viewer(ADDRESS)
        for z in [3, 4, 5]:
            watch_layer(viewer, z)
            time.sleep(0.1)
        assert worker.needs() == [layer(5)]
        worker.publish(0, layer(5), bytes(range(64)))
        viewer.ready()
        assert viewer.receive() == (1, 0, [bytes(range(64))])


def test_look_after_a_second_viewer_arrives():
    with lone_worker() as worker:
        viewers = [Viewer(ADDRESS), Viewer(ADDRESS)]
        for viewer, z in zip(viewers, [3, 7]):
            watch_layer(viewer, z)
            time.sleep(0.1)
        for _ in range(2):
            assert sorted(worker.needs()) == [layer(3), layer(7)]


def test_look_after_a_viewer_has_come_and_gone():
    with lone_worker() as worker:
        viewer = Viewer(ADDRESS)
        watch_layer(viewer, 3)
        time.sleep(0.1)
        viewer.socket.close()
        time.sleep(0.1)
        assert worker.needs() == []


def test_viewer_that_moves_in_every_step_misses_none():
    with lone_worker() as worker:
        viewer = Viewer(ADDRESS)
        for step in range(20):
            for z in range(5 * step, 5 * step + 5):
                watch_layer(viewer, z)
            time.sleep(0.05)
            [region] = worker.needs()
            assert region == layer(z)
            worker.publish(step, region, bytes([step]) * 64)
            viewer.ready()
            assert viewer.receive() == (1, step, [bytes([step]) * 64])


def test_every_look_is_current(look_count=300):
    """Whatever viewers have done since a worker's last look, it learns what they want now."""
    rng, depth, wrong = random.Random(1), 4, []
    with broker(f"8x8x{3 * depth}"):
        workers = [Worker(ADDRESS, 1, [(0, 8), (0, 8), (i * depth, depth)]) for i in range(3)]
        watched = {}  # each viewer's layers
        for step in range(look_count):
            for _ in range(rng.choice([0, 1, 2, 3, 10])):
                is_new = not watched or (len(watched) < 3 and rng.random() < 0.3)
                viewer = Viewer(ADDRESS) if is_new else rng.choice(list(watched))
                watched[viewer] = rng.sample(range(3 * depth), rng.randrange(4))
                viewer.subscribe([(layer(z), "xyz") for z in watched[viewer]])
                if rng.random() < 0.2:
                    del watched[viewer]
                    with viewer.socket:
                        viewer.socket.shutdown(socket.SHUT_WR)
                        assert viewer.socket.recv(1) == b""

            time.sleep(0.001)  # The rest is under 0.2 ms.
            i = rng.randrange(len(workers))
            wanted = {layer(z) for layers in watched.values() for z in layers if z // depth == i}
            if set(workers[i].needs()) != wanted:
                wrong.append(step)
            if rng.random() < 0.5:
                workers[i].publish(step)
    assert not wrong, f"{len(wrong)} of {look_count} looks were wrong"


def test_needs_come_as_the_rest_ends(worker_count=1000):
    """With 1,000 workers and 50 views, a second list follows the first by about 0.1 s."""
    def watch_cell(viewer, x, y):
        viewer.subscribe([([(x, 1, 1), (y, 1, 1), (0, 1, 1)], "xyz")])

    def acknowledge_cell(x):
        assert worker.receive() == (b"N", spans([(x, 1, 1), (0, 1, 1), (0, 1, 1)]))
        worker.send(frame(b"A"))
        return time.monotonic()

    with broker(f"8x{worker_count}x1"):
        worker = Connection.greeted()
        worker.send(join(row(0, 8)), frame(b"A"))
        assert [worker.receive(), worker.receive()] == [(b"O", b""), (b"N", b"")]
        other_workers = [Worker(ADDRESS, 1, row(y, 8)) for y in range(1, worker_count)]
        *others, viewer = [Viewer(ADDRESS) for _ in range(50)]
        for other in others:
            watch_cell(other, 0, worker_count - 1)
        time.sleep(1)

        start = time.monotonic()
        watch_cell(viewer, 1, 0)
        first = acknowledge_cell(1)
        watch_cell(viewer, 2, 0)
        second = acknowledge_cell(2)
        assert second - start >= 0.1 and second - first < 0.5, (first - start, second - first)


if __name__ == "__main__":
    run_tests(globals())
