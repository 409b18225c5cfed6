#!/usr/bin/env python3
"""Holds the built server up, while clients give up on their tries and make new ones. Everyone who's
still trying has to get back in."""
import os
import signal
import socket
import struct
import subprocess
import sys
import time
from concurrent.futures import ThreadPoolExecutor
from contextlib import contextmanager

sys.dont_write_bytecode = True
sys.path.insert(0, os.path.join(os.path.dirname(os.path.abspath(__file__)), "..", "demo"))
from client import BACK, NEW, PLANK, Client

PORT = int(os.environ["PORT"])


@contextmanager
def serving():
    command = [os.environ["PROGRAM"], "--listen", f"127.0.0.1:{PORT}", "--calm", "1000"]
    with subprocess.Popen(command, stdout=subprocess.PIPE) as server:
        try:
            assert server.stdout.readline(), "the server didn't start"
            yield server
        finally:
            server.kill()


@contextmanager
def held_up(server):
    server.send_signal(signal.SIGSTOP)
    os.waitpid(server.pid, os.WUNTRACED)
    yield
    server.send_signal(signal.SIGCONT)


def try_and_give_up(key, resets):
    with socket.create_connection(("127.0.0.1", PORT)) as connection:
        connection.sendall(b"\0\x1a\x01TREE\x02" + key + bytes(4))
        if resets:
            connection.setsockopt(socket.SOL_SOCKET, socket.SO_LINGER, struct.pack("ii", 1, 0))


def closed_tries_change_nothing(server):
    ann = Client("127.0.0.1", PORT)
    with held_up(server):
        for at in range(22):
            try_and_give_up(ann.key if at < 2 else bytes(16), resets=at % 2)
    time.sleep(0.5)
    ann.gather(PLANK, 1)
    ann.settle()
    assert ann.status == NEW and ann.packs == {0: [1, 0, 0, 0]}
    assert list(Client("127.0.0.1", PORT).packs) == [0, 1]


def half_closed_try_changes_nothing(server):
    ann = Client("127.0.0.1", PORT)
    with held_up(server):
        connection = socket.create_connection(("127.0.0.1", PORT), timeout=10)
        connection.sendall(b"\0\x1a\x01TREE\x02" + ann.key + bytes(4))
        connection.shutdown(socket.SHUT_WR)
    with connection:
        assert connection.recv(1) == b"", "the try got an answer"
    ann.gather(PLANK, 1)
    ann.settle()
    assert ann.status == NEW and ann.packs == {0: [1, 0, 0, 0]}


def play_until(friend, deadline):
    while time.monotonic() < deadline:
        friend.read_update()
    friend.gather(PLANK, 1)
    friend.settle()


def demo_clients_get_back_in(server, count, seconds):
    friends = [Client("127.0.0.1", PORT) for _ in range(count)]
    for friend in friends:
        friend.gather(PLANK, 10)
        friend.settle()

    with ThreadPoolExecutor(count) as pool:
        with held_up(server):
            plays = [pool.submit(play_until, friend, time.monotonic() + seconds) for friend in friends]
            time.sleep(seconds)
        for play in plays:
            play.result()

    for friend in friends:
        assert friend.status == BACK or (friend.status == NEW and seconds > 30)
        assert friend.packs[friend.seat][0] == (11 if friend.status == BACK else 1)


with serving() as server:
    closed_tries_change_nothing(server)
with serving() as server:
    half_closed_try_changes_nothing(server)
with serving() as server:
    demo_clients_get_back_in(server, count=16, seconds=12)
with serving() as server:
    demo_clients_get_back_in(server, count=4, seconds=36)
