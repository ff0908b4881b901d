"""Writes and reads frames by hand, for what python/slices.py won't do, such as send half of one."""
import functools
import socket
import struct

from harness import ADDRESS
from slices import cell_count

NO_ROOM = 5  # the error's code


def frame(kind, body=b"", unsent_size=0):
    """The header counts `unsent_size` more bytes than `body` has, which are for later."""
    return struct.pack("<cI", kind, len(body) + unsent_size) + body


def spans(region):
    return b"".join(struct.pack("<iII", *span) for span in region)


def layout(region, order="xyz"):
    return spans(region) + order.encode()


def join(block, run=1):
    return frame(b"J", struct.pack("<Q6I", run, *block[0], *block[1], *block[2]))


def subscribe(views):
    return frame(b"S", b"".join(layout(*view) for view in views))


def ready(step_count):
    return frame(b"R", struct.pack("<I", step_count))


def report(step, parts=b"", unsent_size=0):
    return frame(b"P", struct.pack("<Q", step) + parts, unsent_size)


def filled(region, byte=0):
    """What a report has without `F`: a layout, and cells of 8 bytes that are all `byte`."""
    return layout(region) + bytes([byte]) * (8 * cell_count(region))


def send_reports(worker, steps, region=None):
    """Sends them all at once. They're empty if there's no region."""
    cells = filled(region) if region else b""
    worker.socket.sendall(b"".join(report(step, cells) for step in steps))


def part_head(field, region):
    return bytes([field]) + layout(region)


def row_in_parts(y, width, part_count, byte=0):
    """What a report has after `F`: a row of field 0, in equal parts."""
    cells = bytes([byte]) * (8 * (width // part_count))
    return b"".join(head + cells for head in _heads_of_row(y, width, part_count))


@functools.cache
def _heads_of_row(y, width, part_count):
    count = width // part_count
    return [part_head(0, [(i * count, count, 1), (y, 1, 1), (0, 1, 1)]) for i in range(part_count)]


class Connection:
    """It sends and reads nothing by itself, so the first frame that it receives is the greeting."""

    def __init__(self):
        host, port = ADDRESS.split(":")
        self.socket = socket.create_connection((host, int(port)))
        self.socket.setsockopt(socket.IPPROTO_TCP, socket.TCP_NODELAY, 1)
        self._incoming = self.socket.makefile("rb")

    @classmethod
    def greeted(cls):
        connection = cls()
        assert connection.receive()[0] == b"G"
        return connection

    def send(self, *frames):
        self.socket.sendall(b"".join(frames))

    def receive_header(self):
        """Returns the next frame's kind and size, and leaves its body unread."""
        return struct.unpack("<cI", self._incoming.read(5))

    def receive(self):
        kind, size = self.receive_header()
        return kind, self._incoming.read(size)

    def receive_error_code(self):
        kind, body = self.receive()
        assert kind == b"E", kind
        return body[0]

    def wait_for_ok(self):
        """Waits for the answer to a `J` or an `L`, and acknowledges each list that comes first."""
        while (kind := self.receive()[0]) != b"O":
            assert kind == b"N", kind
            self.send(frame(b"A"))
