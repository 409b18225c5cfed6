#!/usr/bin/env python3
"""Runs the built server on a real folder, and cuts, kills and stops it under the demo's client,
which has to come back by itself and make each move once."""
import os
import socket
import subprocess
import sys

sys.dont_write_bytecode = True
sys.path.insert(0, os.path.join(os.path.dirname(os.path.abspath(__file__)), "..", "demo"))
from client import BACK, BACK_WITH_GAPS, GLASS, NEW, PLANK, Client

PORT = int(os.environ["PORT"])
server = None


def command(port, *options):
    return [os.environ["PROGRAM"], "--listen", f"127.0.0.1:{port}", "--calm", "1000", *options]


def start(*options):
    global server
    server = subprocess.Popen(command(PORT, *options), stdout=subprocess.PIPE)
    assert server.stdout.readline(), "the server didn't start"


def kill_and_start(*options):
    server.kill()
    server.wait()
    start(*options)


def kill():
    kill_and_start("--data", "game")


def stop():
    server.terminate()
    assert server.wait(10) == 0, "the server didn't stop cleanly"
    start("--data", "game")


def play():
    ann = Client("127.0.0.1", PORT)
    key = ann.key
    ann.gather(GLASS, 1)
    ann.place((47, 12, 32), GLASS)
    refused = []
    for round, interrupt in enumerate([lambda: ann.socket.shutdown(socket.SHUT_RDWR), kill, stop], 1):
        for _ in range(600):
            ann.gather(PLANK, 1)
            refused.append(ann.drop(GLASS, 1))
        ann.flush()
        for _ in range(3):
            ann.read_update()
        interrupt()
        ann.settle()
        assert (ann.status, ann.key, ann.packs) == (BACK, key, {0: [600 * round, 0, 0, 0]})
        assert list(ann.take_backs) == refused and not ann.unknown
        assert ann.blocks == {(47, 12, 32): GLASS}

    # Bob sees the plank only once Ann's refusals before it have been judged, and she reads none.
    bob = Client("127.0.0.1", PORT)
    missed = [ann.drop(GLASS, 1) for _ in range(1025)] + [ann.place((46, 13, 32), PLANK)]
    ann.flush()
    while len(bob.blocks) < 2:
        bob.read_update()
    ann.input.close()
    ann.input = open(os.devnull, "rb")
    ann.settle()
    assert ann.status == BACK_WITH_GAPS and ann.unknown == set(missed) and len(ann.blocks) == 2

    second = subprocess.run(command(PORT + 1, "--data", "game"), capture_output=True, timeout=10)
    assert second.returncode == 1 and b"in use" in second.stderr
    assert os.stat("game/treehouse").st_mode & 0o077 == 0, "others can read the keys"

    # A server that doesn't know the key makes Ann a new player, who resends nothing.
    kill_and_start()
    lost = ann.gather(PLANK, 1)
    ann.settle()
    assert ann.status == NEW and ann.key != key and lost in ann.unknown and not ann.blocks
    ann.gather(PLANK, 2)
    ann.settle()
    assert ann.packs == {0: [2, 0, 0, 0]}
    assert os.listdir("game") == ["treehouse"]


def change_pack_size():
    kill_and_start("--data", "sized")
    ann = Client("127.0.0.1", PORT)
    ann.gather(GLASS, 400)
    ann.settle()
    assert ann.pack_size is None

    kill_and_start("--data", "sized", "--pack", "100")
    refused = ann.gather(PLANK, 1)
    ann.settle()
    assert ann.pack_size == 100 and ann.take_backs == {refused: ("pack full", 0)}

    kill_and_start("--data", "sized")
    ann.gather(PLANK, 2000)
    ann.settle()
    assert ann.pack_size is None and ann.packs == {0: [2000, 0, 0, 400]}


try:
    start("--data", "game")
    play()
    change_pack_size()
finally:
    server.kill()
    server.wait()
