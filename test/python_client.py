#!/usr/bin/env python3
"""Tries python/slices.py, the demos and README.md's example on the built broker."""
import collections
import random
import re
import select
import socket
import subprocess
import time
from array import array

from harness import ADDRESS, PYTHON, broker, run_tests, solid
from slices import FieldViewer, FieldWorker, Viewer, Worker


def test_new_views_while_a_step_is_on_its_way():
    """The step for the old views is thrown away, and the viewer still gets the one it asked for."""
    block = [(0, 2), (0, 1), (0, 1)]
    with broker("2x1x1"):
        Worker(ADDRESS, 1, block).publish(0, solid(block), b"left....right...")
        viewer = Viewer(ADDRESS)
        viewer.subscribe([([(0, 1, 1), (0, 1, 1), (0, 1, 1)], "xyz")])
        viewer.ready()
        viewer.socket.recv(1, socket.MSG_PEEK)
        viewer.subscribe([([(1, 1, 1), (0, 1, 1), (0, 1, 1)], "xyz")])
        assert viewer.receive() == (1, 0, [b"right..."])


def test_viewer_gets_what_it_asked_for(round_count=40):
    """Whenever its views change, it receives as many steps as it asked for, in the new views."""
    rng = random.Random(1)
    block = [(0, 4), (0, 1), (0, 1)]
    with broker("4x1x1"):
        worker, viewer, step = Worker(ADDRESS, 1, block), Viewer(ADDRESS), 0

        def publish():
            nonlocal step
            step += 1
            worker.publish(step, solid(block), array("Q", range(4 * step, 4 * step + 4)))
            time.sleep(0.005)

        def look_elsewhere():
            x = rng.randrange(4)
            viewer.subscribe([([(x, 1, 1), (0, 1, 1), (0, 1, 1)], "xyz")])
            return x

        x = look_elsewhere()
        for _ in range(round_count):
            count = rng.randint(1, 3)
            viewer.ready(count)
            for _ in range(count):
                while rng.random() < 0.5:
                    publish()
                    x = look_elsewhere()
                publish()
                _, shown, [view] = viewer.receive()
                assert view.cast("Q")[0] == 4 * shown + x
            publish()
            assert not select.select([viewer.socket], [], [], 0.01)[0], "a step too many"


def test_fields_by_name():
    block = [(0, 2), (0, 2), (0, 1)]
    first_row, last_column = ((0, 2, 1), (0, 1, 1), (0, 1, 1)), ((1, 1, 1), (0, 2, 1), (0, 1, 1))
    with broker("2x2x1", "--fields", "pressure:2,water:1"):
        viewer = FieldViewer(ADDRESS)
        assert list(viewer.fields.items()) == [("pressure", 2), ("water", 1)]
        viewer.subscribe([("water", first_row, "xyz"), ("pressure", last_column, "xyz")])
        viewer.ready()
        worker = FieldWorker(ADDRESS, 1, block)
        assert worker.needs() == [("water", first_row), ("pressure", last_column)]

        worker.publish(0)
        try:
            worker.publish(1, [("pressure", last_column, b"ab")])
            assert False, "a part of the wrong size was sent"
        except ValueError:
            pass
        worker.publish(1, [
            ("pressure", last_column, array("H", [1001, 1011])),
            ("water", solid(block), b"acbd", "yxz"),
        ])
        assert viewer.receive() == (1, 1, [b"ab", array("H", [1001, 1011]).tobytes()])


def test_worker_that_takes_entries_out_of_its_list():
    block = [(0, 8), (0, 4), (0, 1)]
    whole = tuple(solid(block))
    for has_fields in [False, True]:
        with broker("8x4x1"):
            viewer = Viewer(ADDRESS)
            viewer.subscribe([(whole, "xyz")])
            viewer.ready(5)
            worker = (FieldWorker if has_fields else Worker)(ADDRESS, 1, block)
            for step in range(5):
                needs, cells = worker.needs(), bytes([step]) * 256
                assert needs == [("value", whole) if has_fields else whole], (step, needs)
                if has_fields:
                    worker.publish(step, [(*needs.pop(), cells)])
                else:
                    worker.publish(step, needs.pop(), cells)
                assert viewer.receive() == (1, step, [cells])


def scramble(value, rng):
    """Changes every list that can be reached from `value`."""
    if isinstance(value, (list, tuple)):
        for item in value:
            scramble(item, rng)
    if isinstance(value, list):
        rng.choice([value.clear, lambda: value.append(None), lambda: value.extend(value)])()


def test_lists_of_needs_belong_to_the_caller(look_count=100):
    """Each look gives the current needs, whatever was done with any earlier list, and whenever."""
    rng = random.Random(1)
    for has_fields in [False, True]:
        with broker("8x1x1"):
            worker = (FieldWorker if has_fields else Worker)(ADDRESS, 1, [(0, 8), (0, 1), (0, 1)])
            viewer, regions, lists = Viewer(ADDRESS), [], []
            for look in range(look_count):
                if rng.random() < 0.3:
                    xs = rng.sample(range(8), rng.randrange(4))
                    regions = [((x, 1, 1), (0, 1, 1), (0, 1, 1)) for x in xs]
                    viewer.subscribe([(region, "xyz") for region in regions])
                    time.sleep(0.001)  # The rest is under 0.1 ms.
                lists.append(worker.needs())
                expected = [("value", region) if has_fields else region for region in regions]
                assert collections.Counter(lists[-1]) == collections.Counter(expected), look
                scramble(rng.choice(lists[-3:]), rng)


def demo_picture(settings, *field):
    """Runs both demos, and returns the viewer's title and rows for the first step that it draws."""
    with broker("24x6x4", *settings):
        command = [PYTHON / "demo_viewer.py", ADDRESS, "3", *field]
        with subprocess.Popen(command, stdout=subprocess.PIPE, text=True) as viewer:
            try:
                while not select.select([viewer.stdout], [], [], 0.1)[0]:
                    subprocess.run([PYTHON / "demo_reservoir.py", ADDRESS, "1"], check=True)
                return [viewer.stdout.readline() for _ in range(7)]
            finally:
                viewer.kill()


def test_demos():
    named = ["--fields", "pressure:8,water:4,gas:4"]
    pressure, water, value = demo_picture(named), demo_picture(named, "water"), demo_picture([])
    assert pressure[0].endswith("pressure, layer 3, step 0\n"), pressure
    assert water[0].endswith("water, layer 3, step 0\n"), water
    assert pressure[1:] != water[1:] == value[1:], (pressure, water, value)


def test_example_in_the_readme():
    """It's run as it's shown, but with this build and on this script's port."""
    readme = (PYTHON.parent / "README.md").read_text().replace("127.0.0.1:9000", ADDRESS)
    start, example, output = re.findall(r"```\w+\n(.*?)```", readme, re.DOTALL)[:3]
    command = re.fullmatch(f"stet build\ntmp/main --listen {ADDRESS} --grid (.*)\n", start)
    with broker(*command[1].split()):
        printed = subprocess.check_output(example, shell=True, cwd=PYTHON.parent, text=True)
    assert printed == output, printed


if __name__ == "__main__":
    run_tests(globals())
