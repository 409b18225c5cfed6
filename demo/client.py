"""A small client, written from PROTOCOL.md. It keeps the server's state, and predicts nothing.
If its connection is lost, it comes back by itself, unless it has been told that it was replaced."""
import socket
import struct
import time
from contextlib import suppress

PLANK, ROPE, THATCH, GLASS = 1, 2, 3, 4
WINDS = ["calm", "breeze", "gale"]
REFUSALS = [None, "occupied", "not carried", "unsupported", "gone", "would collapse", "pile too small", "pack full"]
KEEP_SEAT_SECONDS = 10  # The server sends a player away after 30 seconds without a move.
LOST_SECONDS = 5  # It sends an update every second, so a connection that's this quiet is lost.
RETRY_SECONDS = 60  # How long to keep trying to come back.
MAX_UNREAD = 1 << 24  # This is more than a system holds for one connection.
VERSION = 2

# The kinds of frame that a client sends, and those that the server sends.
HELLO, PLACE, REMOVE, GATHER, DROP = 0x01, 0x02, 0x03, 0x04, 0x05
WELCOME, REGION, FELL, SUPPLIES, VERDICT = 0x81, 0x82, 0x83, 0x84, 0x85
TICK, GOODBYE, RETURN, PACK_SIZE = 0x86, 0x87, 0x88, 0x89

NEW, BACK, BACK_WITH_GAPS = 0, 1, 2  # a return's statuses
SHUTTING_DOWN, TOO_SLOW, SILENT, REPLACED = 4, 5, 6, 7  # some of a goodbye's reasons


def neighbors(cell):
    x, y, z = cell
    return [(x - 1, y, z), (x + 1, y, z), (x, y - 1, z), (x, y + 1, z), (x, y, z - 1), (x, y, z + 1)]


class Goodbye(ConnectionError):
    """The server has sent us away, for a reason that coming back wouldn't mend."""


class Client:
    def __init__(self, host, port):
        self.address, self.key = (host, port), bytes(16)
        self.supply, self.bears_load, self.reach = {}, {}, {}  # by material
        self.tree, self.blocks, self.fell = set(), {}, []
        self.output = bytearray()
        self.unsettled = {}  # each move's frame by its number, until it has been judged
        self.take_backs = {}  # a refusal and a cause, by the move's number
        self.unknown = set()  # the numbers of moves whose verdicts were lost for good
        self.number = self.through = self.tick = 0
        self.replaced = None  # the Goodbye that said so, which every later send or read raises
        self._connect()

    def _connect(self):
        self.socket = socket.create_connection(self.address, timeout=LOST_SECONDS)
        self.socket.setsockopt(socket.IPPROTO_TCP, socket.TCP_NODELAY, 1)
        self.input = self.socket.makefile("rb")
        self.socket.sendall(self._hello())
        self.sent_at = time.monotonic()
        self._read_update()

    def _hello(self):
        return struct.pack(">HB4sB16sI", 26, HELLO, b"TREE", VERSION, self.key, self.through)

    def _come_back(self):
        """Connects again, and sends the moves that weren't judged, just as they were."""
        deadline = time.monotonic() + RETRY_SECONDS
        while True:
            self.close()
            try:
                self._connect()
                self.output = bytearray().join(self.unsettled.values())
                return self._send()
            except OSError as error:
                if isinstance(error, Goodbye) or time.monotonic() > deadline:
                    raise
                time.sleep(0.2)

    # These return the move's number. Moves are held back until `flush` or `settle`, or until
    # `read_update` has to keep the seat or come back.
    def place(self, cell, material):
        return self._move(PLACE, bytes([*cell, material]))

    def remove(self, cell, material, max_falls=0):
        return self._move(REMOVE, struct.pack(">4BH", *cell, material, max_falls))

    def gather(self, material, count):
        return self._move(GATHER, struct.pack(">BH", material, count))

    def drop(self, material, count):
        return self._move(DROP, struct.pack(">BH", material, count))

    def _move(self, kind, fields):
        self.number += 1
        frame = struct.pack(">HBIQ", 13 + len(fields), kind, self.number, self.tick) + fields
        self.unsettled[self.number] = frame
        self.output += frame
        return self.number

    def flush(self):
        self._stay_connected(self._send)

    def _stay_connected(self, step):
        if self.replaced:
            raise self.replaced
        try:
            step()
        except Goodbye:
            raise
        except OSError:
            self._come_back()

    def _send(self):
        if self.output:
            self._end_if_replaced()  # A send resets a closed connection, which may wipe its input.
            try:
                self.socket.sendall(self.output)
            except OSError:
                self._end_if_replaced()
                raise
            self.output.clear()
            self.sent_at = time.monotonic()

    def _end_if_replaced(self):
        """If goodbye 7 has arrived, applies the updates before it and then raises Goodbye."""
        if self._is_replacement_unread():
            while True:
                self._read_update()  # This ends the loop, by raising when it reaches the goodbye.

    def _is_replacement_unread(self):
        """Whether goodbye 7 is among the frames that have arrived. This neither reads nor waits."""
        unread = b""
        self.socket.setblocking(False)
        with suppress(OSError):
            unread += self.input.peek()
            unread += self.socket.recv(MAX_UNREAD, socket.MSG_PEEK)
        self.socket.settimeout(LOST_SECONDS)

        at = 0
        while at < len(unread):
            if unread.startswith(bytes([0, 2, GOODBYE, REPLACED]), at):
                return True
            at += 2 + int.from_bytes(unread[at : at + 2], "big")
        return False

    def settle(self):
        """Sends the moves, and waits until each has its verdict."""
        self.flush()
        while self.through < self.number:
            self.read_update()

    def close(self):
        self.input.close()
        self.socket.close()

    def read_update(self):
        """Applies the next update. A client that keeps calling this keeps its seat."""
        if time.monotonic() - self.sent_at >= KEEP_SEAT_SECONDS:
            self.gather(PLANK, 0)
            self.flush()

        self._stay_connected(self._read_update)

    def _read_update(self):
        """Applies all of an update, or none if the connection ends partway through it."""
        frames = []
        while not frames or frames[-1][0] != TICK:
            (size,) = struct.unpack(">H", self._read(2))
            frame = self._read(size)
            if frame[0] == GOODBYE:
                kind = ConnectionError if frame[1] in (SHUTTING_DOWN, TOO_SLOW) else Goodbye
                error = kind(f"the server said goodbye, for reason {frame[1]}")
                if frame[1] == REPLACED:
                    self.replaced = error
                    self.unknown.update(self.unsettled)
                raise error
            frames.append(frame)
        for frame in frames:
            self._apply(frame[0], frame[1:])

    def _read(self, size):
        data = self.input.read(size)
        if len(data) < size:
            raise ConnectionError("the connection has ended")
        return data

    def _apply(self, kind, body):
        if kind == WELCOME:
            self.seat, end = body[0], 2 + 7 * body[1]
            self.pack_size = None  # Packs have no limit, unless the next frame gives one.
            for code, bears_load, supply, *reach in struct.iter_unpack(">BBH3B", body[2:end]):
                self.supply[code], self.bears_load[code], self.reach[code] = supply, bears_load, reach
            for x0, y0, z0, x1, y1, z1 in struct.iter_unpack("6B", body[end + 1 :]):
                xs, ys, zs = range(x0, x1 + 1), range(y0, y1 + 1), range(z0, z1 + 1)
                self.tree.update((x, y, z) for x in xs for y in ys for z in zs)
        elif kind == REGION:
            for at, material in enumerate(body[3:]):
                cell = (body[0] + at % 4, body[1] + at // 16, body[2] + at // 4 % 4)
                if material:
                    self.blocks[cell] = material
                else:
                    self.blocks.pop(cell, None)
        elif kind == FELL:
            self.fell += struct.iter_unpack("4B", body)
        elif kind == SUPPLIES:
            self.pile = struct.unpack(">4H", body[:8])
            self.packs = {seat: pack for seat, *pack in struct.iter_unpack(">B4H", body[8:])}
        elif kind == VERDICT:
            self._settle_through(*struct.unpack(">I", body[:4]), body[4:])
        elif kind == TICK:
            self.tick, self.wind, self.next_wind, self.ticks_to_change = struct.unpack(">QBBI", body)
        elif kind == RETURN:
            self.status, self.key = body[0], body[1:17]
            self.blocks.clear()
            if self.status == NEW:
                # Some of these may have been made before the seat was lost, so none is sent again.
                self.unknown.update(self.unsettled)
                self.unsettled.clear()
                self.through = self.number
            else:
                through = max(self.through, *struct.unpack(">I", body[17:21]))
                if self.status == BACK_WITH_GAPS:
                    self.unknown.update(number for number in self.unsettled if number <= through)
                self._settle_through(through, body[21:])
        elif kind == PACK_SIZE:
            (self.pack_size,) = struct.unpack(">H", body)

    def _settle_through(self, through, refusals):
        self.through = through
        self.unsettled = {number: frame for number, frame in self.unsettled.items() if number > through}
        for number, refusal, cause in struct.iter_unpack(">IBI", refusals):
            self.take_backs[number] = (REFUSALS[refusal], cause)
