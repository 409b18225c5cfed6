#!/usr/bin/env python3
"""Runs the built server on the real clock. A frozen client loses its seat and its glass, while the
demo's client keeps its own seat just by watching."""
import os
import subprocess
import sys
import time

sys.dont_write_bytecode = True
sys.path.insert(0, os.path.join(os.path.dirname(os.path.abspath(__file__)), "..", "demo"))
from client import GLASS, Client

PORT = int(os.environ["PORT"])


def play():
    # The watcher joins first, so it would be the first to go if it sent nothing.
    watcher, frozen = Client("127.0.0.1", PORT), Client("127.0.0.1", PORT)
    start = time.monotonic()
    frozen.gather(GLASS, 400)
    frozen.place((47, 12, 32), GLASS)
    frozen.settle()

    while not watcher.blocks or frozen.seat in watcher.packs:
        assert time.monotonic() - start < 35, "the frozen client kept its seat"
        watcher.read_update()
    assert time.monotonic() - start >= 30, "the frozen client lost its seat early"
    assert frozen.input.read().endswith(b"\0\x02\x87\x06"), "there was no goodbye"

    watcher.gather(GLASS, 399)
    watcher.settle()
    assert watcher.packs == {watcher.seat: [0, 0, 0, 399]} and not watcher.take_backs
    assert watcher.blocks == {(47, 12, 32): GLASS}


command = [os.environ["PROGRAM"], "--listen", f"127.0.0.1:{PORT}"]
with subprocess.Popen(command, stdout=subprocess.PIPE) as server:
    try:
        assert server.stdout.readline(), "the server didn't start"
        play()
    finally:
        server.terminate()
    assert server.wait(10) == 0, "the server didn't stop cleanly"
