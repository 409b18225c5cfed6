#!/usr/bin/env python3
"""Plays version 1 against the built server, beside a friend who plays version 2."""
import os
import subprocess
import sys
import time

sys.dont_write_bytecode = True
sys.path.insert(0, os.path.join(os.path.dirname(os.path.abspath(__file__)), "..", "demo"))
from client import GLASS, PLANK, Client

PORT = int(os.environ["PORT"])


class Version1Client(Client):
    def __init__(self, host, port):
        self.kinds = []  # of all the frames that it has applied
        super().__init__(host, port)

    def _hello(self):
        return b"\0\x06\x01TREE\x01"

    def _come_back(self):
        raise AssertionError("a version 1 connection was lost")

    def _apply(self, kind, body):
        self.kinds.append(kind)
        super()._apply(kind, body)


def past_tip(out):
    return (46 + out, 12, 32)


def watch_until(friend, is_done):
    deadline = time.monotonic() + 10
    while not is_done():
        assert time.monotonic() < deadline, "the update never came"
        friend.read_update()


def play(server, pack_size):
    bob, ann = Version1Client("127.0.0.1", PORT), Client("127.0.0.1", PORT)
    assert bob.kinds == ([0x81, 0x89, 0x84, 0x86] if pack_size else [0x81, 0x84, 0x86])
    assert bob.seat == 0 and bob.tree == ann.tree and bob.pack_size == pack_size

    bob.gather(PLANK, 10)
    for out in (1, 2):
        bob.place(past_tip(out), PLANK)
    bob.settle()

    # Bob builds on before he has heard of Ann's glass.
    ann.gather(GLASS, 1)
    ann.place(past_tip(3), GLASS)
    ann.settle()
    lost, built_on_it = bob.place(past_tip(3), PLANK), bob.place(past_tip(4), PLANK)
    bob.settle()
    assert bob.blocks == ann.blocks == {past_tip(1): PLANK, past_tip(2): PLANK, past_tip(3): GLASS}

    bob.remove(past_tip(2), PLANK, 1)
    bob.drop(PLANK, 2)
    bob.settle()
    assert bob.take_backs == {lost: ("occupied", 0), built_on_it: ("unsupported", lost)}
    assert bob.fell == [(*past_tip(3), GLASS)] and bob.packs == {0: [7, 0, 0, 0], 1: [0, 0, 0, 0]}
    assert 0x88 not in bob.kinds, "version 1 was sent a return"

    # He leaves with his connection, where a version 2 player would only be away.
    bob.close()
    watch_until(ann, lambda: bob.seat not in ann.packs)
    assert ann.pile == (1999, 600, 1000, 400) and ann.blocks == {past_tip(1): PLANK}

    cat = Version1Client("127.0.0.1", PORT)
    assert cat.seat == 0 and cat.packs[0] == [0, 0, 0, 0] and cat.blocks == ann.blocks
    server.terminate()
    assert cat.input.read().endswith(b"\0\x02\x87\x04"), "there was no goodbye"
    for friend in (ann, cat):
        friend.close()
    assert server.wait(10) == 0, "the server didn't stop cleanly"


for options, pack_size in [([], None), (["--data", "game"], None), (["--pack", "10"], 10)]:
    command = [os.environ["PROGRAM"], "--listen", f"127.0.0.1:{PORT}", "--calm", "1000", *options]
    with subprocess.Popen(command, stdout=subprocess.PIPE) as server:
        try:
            assert server.stdout.readline(), "the server didn't start"
            play(server, pack_size)
        finally:
            server.kill()
