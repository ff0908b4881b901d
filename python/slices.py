"""A client for the broker. PROTOCOL.md describes what it sends.

A block is three (first, count) pairs, for x, y and z. A region is three (first, count, spacing).
FieldWorker and FieldViewer take fields by name. Worker and Viewer deal in the first field alone.
"""
import socket
import struct


class Refused(Exception):
    def __init__(self, code, message):
        super().__init__(message)
        self.code = code


def cell_count(region):
    return region[0][1] * region[1][1] * region[2][1]


def _layout(region, order):
    return b"".join(struct.pack("<iII", *span) for span in region) + order.encode()


class _Client:
    def __init__(self, address):
        host, port = address.rsplit(":", 1)
        self.socket = socket.create_connection((host, int(port)))
        self.socket.setsockopt(socket.IPPROTO_TCP, socket.TCP_NODELAY, 1)
        _, greeting = self._receive()
        _, *self.grid, self.cell_size = struct.unpack("<5I", greeting)

    def _send(self, kind, body=b"", cells=b""):
        cells = memoryview(cells).cast("B")
        self.socket.sendall(kind + struct.pack("<I", len(body) + len(cells)) + body)
        if cells:
            self.socket.sendall(cells)

    def _receive(self):
        kind, size = struct.unpack("<cI", self._read(5))
        body = self._read(size)
        if kind == b"E":
            raise Refused(body[0], bytes(body[1:]).decode())
        return kind, body

    def _read(self, size):
        whole = rest = memoryview(bytearray(size))
        while rest:
            count = self.socket.recv_into(rest)
            if count == 0:
                raise EOFError("the broker closed the connection")
            rest = rest[count:]
        return whole


class Worker(_Client):
    def __init__(self, address, run, block):
        super().__init__(address)
        self._send(b"J", struct.pack("<Q6I", run, *block[0], *block[1], *block[2]))
        self._receive()
        self._accept_needs(self._receive()[1])

    def _accept_needs(self, body):
        self._needs = self._parse_needs(body)
        self._send(b"A")

    def _parse_needs(self, body):
        return [(n[0:3], n[3:6], n[6:9]) for n in struct.iter_unpack("<9I", body)]

    def needs(self):
        """Returns the regions of the block that somebody needs now, give or take the broker's rest.

        It waits for the broker to answer, and never for a change. The list is the caller's own.
        """
        self._send(b"L")
        while True:
            kind, body = self._receive()
            if kind == b"O":
                return list(self._needs)
            self._accept_needs(body)

    def publish(self, step, region=None, cells=b"", order="xyz"):
        """Reports a step. The region may include a border, or be left out if nothing is needed."""
        self._send(b"P", struct.pack("<Q", step) + (_layout(region, order) if region else b""), cells)

    def finish(self):
        """Returns once the broker has taken every step and released the block."""
        with self.socket:
            self.socket.shutdown(socket.SHUT_WR)
            try:
                while True:
                    self._receive()
            except EOFError:
                pass


class Viewer(_Client):
    _steps_owed = 0  # how many steps ready() asked for that receive() hasn't returned

    def subscribe(self, views):
        """Replaces the viewer's views. They have to be a list, and each is a (region, order)."""
        body = b"".join(_layout(*view) for view in views)
        self._subscribe(body, [cell_count(region) * self.cell_size for region, _ in views])

    def _subscribe(self, body, sizes):
        # The broker counts the steps that are thrown away here, so its count is set afresh.
        steps_owed = self._steps_owed
        self.ready(0)
        self._send(b"S", body)
        while self._receive()[0] != b"O":
            pass  # These steps were for the old views.
        self._sizes = sizes
        self.ready(steps_owed)

    def ready(self, step_count=1):
        self._steps_owed = step_count
        self._send(b"R", struct.pack("<I", step_count))

    def receive(self):
        """Waits for a step that ready() asked for, and returns (run, step, each view's bytes)."""
        _, body = self._receive()
        self._steps_owed = max(self._steps_owed - 1, 0)
        views, at = [], 16
        for size in self._sizes:
            views.append(body[at:at + size])
            at += size
        return (*struct.unpack("<QQ", body[:16]), views)


class _FieldClient(_Client):
    """`fields` has each field's bytes per cell, by its name and in the broker's order."""

    def __init__(self, address):
        super().__init__(address)
        self._send(b"F")
        entries = (entry.split(":") for entry in bytes(self._receive()[1]).decode().split(","))
        self.fields = {name: int(size) for name, size in entries}
        self._numbers = {name: number for number, name in enumerate(self.fields)}

    def _selection(self, field, region, order):
        return bytes([self._numbers[field]]) + _layout(region, order)


class FieldWorker(Worker, _FieldClient):
    """Its needs() are (field, region) pairs."""

    def _parse_needs(self, body):
        names = list(self.fields)
        return [(names[n[0]], (n[1:4], n[4:7], n[7:10])) for n in struct.iter_unpack("<B9I", body)]

    def publish(self, step, parts=()):
        """Reports a step. Each part is a (field, region, cells), or that and an order."""
        chunks = [chunk for part in parts for chunk in self._part(*part)]
        with self.socket.makefile("wb", 1 << 16) as out:  # Small parts go out together.
            out.write(struct.pack("<cIQ", b"P", 8 + sum(map(len, chunks)), step))
            out.writelines(chunks)

    def _part(self, field, region, cells, order="xyz"):
        cells = memoryview(cells).cast("B")
        size = cell_count(region) * self.fields[field]
        if len(cells) != size:  # The broker would take some of the next part for these cells.
            raise ValueError(f"this part of {field} takes {size} bytes, not {len(cells)}")
        return self._selection(field, region, order), cells


class FieldViewer(Viewer, _FieldClient):
    def subscribe(self, views):
        """Replaces the viewer's views. They have to be a list, and each is a (field, region, order)."""
        body = b"".join(self._selection(*view) for view in views)
        sizes = [cell_count(region) * self.fields[field] for field, region, _ in views]
        self._subscribe(body, sizes)
