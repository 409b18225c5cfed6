"""A small client, written from PROTOCOL.md. It keeps the server's state, and predicts nothing."""
import socket
import struct
import time

PLANK, ROPE, THATCH, GLASS = 1, 2, 3, 4
WINDS = ["calm", "breeze", "gale"]
REFUSALS = [None, "occupied", "not carried", "unsupported", "gone", "would collapse", "pile too small"]
KEEP_SEAT_SECONDS = 10  # The server sends a player away after 30 seconds without a move.


def neighbors(cell):
    x, y, z = cell
    return [(x - 1, y, z), (x + 1, y, z), (x, y - 1, z), (x, y + 1, z), (x, y, z - 1), (x, y, z + 1)]


class Client:
    def __init__(self, host, port):
        self.socket = socket.create_connection((host, port), timeout=30)
        self.socket.setsockopt(socket.IPPROTO_TCP, socket.TCP_NODELAY, 1)
        self.input = self.socket.makefile("rb")
        self.output = bytearray(b"\0\x06\x01TREE\x01")
        self.supply, self.bears_load, self.reach = {}, {}, {}  # by material
        self.tree, self.blocks, self.fell = set(), {}, []
        self.take_backs = {}  # a refusal and a cause, by the move's number
        self.number = self.through = self.tick = 0
        self.flush()
        self.read_update()

    # These return the move's number. Moves are held back until `flush` or `settle`, or until
    # `read_update` has to send one to keep the seat.
    def place(self, cell, material):
        return self._move(2, bytes([*cell, material]))

    def remove(self, cell, material, max_falls=0):
        return self._move(3, struct.pack(">4BH", *cell, material, max_falls))

    def gather(self, material, count):
        return self._move(4, struct.pack(">BH", material, count))

    def drop(self, material, count):
        return self._move(5, struct.pack(">BH", material, count))

    def _move(self, kind, fields):
        self.number += 1
        self.output += struct.pack(">HBIQ", 13 + len(fields), kind, self.number, self.tick) + fields
        return self.number

    def flush(self):
        if self.output:
            self.socket.sendall(self.output)
            self.output.clear()
            self.sent_at = time.monotonic()

    def settle(self):
        """Sends the moves, and waits until each has its verdict."""
        self.flush()
        while self.through < self.number:
            self.read_update()

    def close(self):
        self.input.close()
        self.socket.close()

    def read_update(self):
        """Applies the next update. A client that keeps calling this keeps its seat."""
        if time.monotonic() - self.sent_at >= KEEP_SEAT_SECONDS:
            self.gather(PLANK, 0)
            self.flush()

        kind = None
        while kind != 0x86:
            (size,) = struct.unpack(">H", self.input.read(2))
            frame = self.input.read(size)
            kind = frame[0]
            self._apply(kind, frame[1:])

    def _apply(self, kind, body):
        if kind == 0x81:
            self.seat, end = body[0], 2 + 7 * body[1]
            for code, bears_load, supply, *reach in struct.iter_unpack(">BBH3B", body[2:end]):
                self.supply[code], self.bears_load[code], self.reach[code] = supply, bears_load, reach
            for x0, y0, z0, x1, y1, z1 in struct.iter_unpack("6B", body[end + 1 :]):
                xs, ys, zs = range(x0, x1 + 1), range(y0, y1 + 1), range(z0, z1 + 1)
                self.tree.update((x, y, z) for x in xs for y in ys for z in zs)
        elif kind == 0x82:
            for at, material in enumerate(body[3:]):
                cell = (body[0] + at % 4, body[1] + at // 16, body[2] + at // 4 % 4)
                if material:
                    self.blocks[cell] = material
                else:
                    self.blocks.pop(cell, None)
        elif kind == 0x83:
            self.fell += struct.iter_unpack("4B", body)
        elif kind == 0x84:
            self.pile = struct.unpack(">4H", body[:8])
            self.packs = {seat: pack for seat, *pack in struct.iter_unpack(">B4H", body[8:])}
        elif kind == 0x85:
            (self.through,) = struct.unpack(">I", body[:4])
            for number, refusal, cause in struct.iter_unpack(">IBI", body[4:]):
                self.take_backs[number] = (REFUSALS[refusal], cause)
        elif kind == 0x86:
            self.tick, self.wind, self.next_wind, self.ticks_to_change = struct.unpack(">QBBI", body)
        elif kind == 0x87:
            raise ConnectionError(f"the server said goodbye, for reason {body[0]}")
