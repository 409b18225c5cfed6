#!/usr/bin/env -S python3 -B
"""Runs the built server on the real clock. A frozen client loses its seat and its glass, while the
demo's client keeps its own seat just by watching."""
import time

from harness import GLASS, GOODBYE, HOST, PORT, SILENT, Client, Server, past_tip


def play():
    # The watcher joins first, so it would be the first to go if it sent nothing.
    watcher, frozen = Client(HOST, PORT), Client(HOST, PORT)
    start = time.monotonic()
    frozen.gather(GLASS, 400)
    frozen.place(past_tip(1), GLASS)
    frozen.settle()

    while not watcher.blocks or frozen.seat in watcher.packs:
        assert time.monotonic() - start < 35, "the frozen client kept its seat"
        watcher.read_update()
    assert time.monotonic() - start >= 30, "the frozen client lost its seat early"
    assert frozen.input.read().endswith(bytes([0, 2, GOODBYE, SILENT])), "there was no goodbye"

    watcher.gather(GLASS, 399)
    watcher.settle()
    assert watcher.packs == {watcher.seat: [0, 0, 0, 399]} and not watcher.take_backs
    assert watcher.blocks == {past_tip(1): GLASS}


with Server(calm=None):
    play()
