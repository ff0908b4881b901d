"""What the scripts share. It also lets them import python/slices.py."""
import contextlib
import fcntl
import itertools
import os
import pathlib
import resource
import socket
import subprocess
import sys
import time

PYTHON = pathlib.Path(__file__).resolve().parent.parent / "python"
sys.path.insert(0, str(PYTHON))
from slices import Refused, Viewer

ADDRESS = f"127.0.0.1:{os.environ['PORT']}"

# A grid of a real reservoir's size, and 64 blocks that divide it 4 by 8 by 2.
RESERVOIR_SIDES = (60, 220, 85)
RESERVOIR_GRID = "x".join(map(str, RESERVOIR_SIDES))
RESERVOIR_BLOCKS = list(itertools.product(*(
    [(side * i // count, side * (i + 1) // count - side * i // count) for i in range(count)]
    for side, count in zip(RESERVOIR_SIDES, (4, 8, 2))
)))


@contextlib.contextmanager
def broker(grid, *settings, cores=None, max_files=None, log=None, **environment):
    """Runs the broker, and expects it to shut down cleanly. `log` is a file for its log."""
    def set_limits():
        if cores:
            os.sched_setaffinity(0, cores)
        if max_files:
            resource.setrlimit(resource.RLIMIT_NOFILE, (max_files, max_files))

    process = subprocess.Popen(
        [os.environ["PROGRAM"], "--listen", ADDRESS, "--grid", grid, *settings],
        stdout=subprocess.PIPE,
        stderr=log,
        env={**os.environ, **environment},
        preexec_fn=set_limits,
    )
    try:
        assert process.stdout.readline().startswith(b"listening")
        yield process
        process.terminate()
        assert process.wait(20) == 0
    finally:
        process.kill()
        process.wait()


def resident_size(process):
    pages = pathlib.Path(f"/proc/{process.pid}/statm").read_text().split()[1]
    return int(pages) * resource.getpagesize()


def solid(block):
    return [(first, count, 1) for first, count in block]


def row(y, width):
    return [(0, width), (y, 1), (0, 1)]


def columns(first, count, height):
    """Views that each cross every row."""
    return [([(x, 1, 1), (0, height, 1), (0, 1, 1)], "xyz") for x in range(first, first + count)]


def watch_columns(viewer_count, height, first=0):
    viewers = [Viewer(ADDRESS) for _ in range(viewer_count)]
    for i, viewer in enumerate(viewers):
        viewer.subscribe(columns(first + 16 * i, 16, height))
    return viewers


def refusal_code(worker):
    """Finishes, and returns the code of the error that the broker sent, if any."""
    try:
        worker.finish()
    except Refused as refusal:
        return refusal.code


def run_tests(names, are_timed=False):
    """Runs a script's tests, or just those that its command line names.

    Scripts run side by side, so tests that compare times wait to have the machine to themselves.
    """
    _, most_files = resource.getrlimit(resource.RLIMIT_NOFILE)
    resource.setrlimit(resource.RLIMIT_NOFILE, (most_files, most_files))
    socket.setdefaulttimeout(50)
    for name in sys.argv[1:] or [name for name in names if name.startswith("test_")]:
        with open(__file__) as lock:
            fcntl.flock(lock, fcntl.LOCK_EX if are_timed else fcntl.LOCK_SH)
            start = time.monotonic()
            names[name]()
        print(f"{name}: {time.monotonic() - start:.1f} s", flush=True)
