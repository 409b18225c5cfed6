#!/usr/bin/env -S python3 -B
"""Plays version 1 against the built server, beside a friend who plays version 2."""
import time

from harness import GLASS, HOST, PLANK, PORT, Client, Server, past_tip
from harness import GOODBYE, PACK_SIZE, RETURN, SHUTTING_DOWN, SUPPLIES, TICK, WELCOME


class Version1Client(Client):
    def __init__(self, host, port):
        self.kinds = []  # of all the frames that it has applied
        super().__init__(host, port)

    def _hello(self):
        return b"\0\x06\x01TREE\x01"

    def _come_back(self):
        raise AssertionError("a version 1 connection was lost")

    def _apply(self, kind, body):
        self.kinds.append(kind)
        super()._apply(kind, body)


def watch_until(friend, is_done):
    deadline = time.monotonic() + 10
    while not is_done():
        assert time.monotonic() < deadline, "the update never came"
        friend.read_update()


def play(server, pack_size):
    bob, ann = Version1Client(HOST, PORT), Client(HOST, PORT)
    assert bob.kinds == ([WELCOME, PACK_SIZE, SUPPLIES, TICK] if pack_size else [WELCOME, SUPPLIES, TICK])
    assert bob.seat == 0 and bob.tree == ann.tree and bob.pack_size == pack_size

    bob.gather(PLANK, 10)
    for out in (1, 2):
        bob.place(past_tip(out), PLANK)
    bob.settle()

    # Bob builds on before he has heard of Ann's glass.
    ann.gather(GLASS, 1)
    ann.place(past_tip(3), GLASS)
    ann.settle()
    lost, built_on_it = bob.place(past_tip(3), PLANK), bob.place(past_tip(4), PLANK)
    bob.settle()
    assert bob.blocks == ann.blocks == {past_tip(1): PLANK, past_tip(2): PLANK, past_tip(3): GLASS}

    bob.remove(past_tip(2), PLANK, 1)
    bob.drop(PLANK, 2)
    bob.settle()
    assert bob.take_backs == {lost: ("occupied", 0), built_on_it: ("unsupported", lost)}
    assert bob.fell == [(*past_tip(3), GLASS)] and bob.packs == {0: [7, 0, 0, 0], 1: [0, 0, 0, 0]}
    assert RETURN not in bob.kinds, "version 1 was sent a return"

    # He leaves with his connection, where a version 2 player would only be away.
    bob.close()
    watch_until(ann, lambda: bob.seat not in ann.packs)
    assert ann.pile == (1999, 600, 1000, 400) and ann.blocks == {past_tip(1): PLANK}

    cat = Version1Client(HOST, PORT)
    assert cat.seat == 0 and cat.packs[0] == [0, 0, 0, 0] and cat.blocks == ann.blocks
    server.process.terminate()
    assert cat.input.read().endswith(bytes([0, 2, GOODBYE, SHUTTING_DOWN])), "there was no goodbye"
    for friend in (ann, cat):
        friend.close()
    server.process.wait(10)


for data, pack_size in [(None, None), ("game", None), (None, 10)]:
    with Server(data=data, pack=pack_size) as server:
        play(server, pack_size)
