#!/usr/bin/env -S python3 -B
"""Holds the built server up, while clients give up on their tries and make new ones. Everyone who's
still trying has to get back in."""
import socket
import struct
import time
from concurrent.futures import ThreadPoolExecutor

from harness import BACK, HOST, NEW, PLANK, PORT, Client, Server


def begin_try(key):
    connection = socket.create_connection((HOST, PORT), timeout=10)
    connection.sendall(b"\0\x1a\x01TREE\x02" + key + bytes(4))
    return connection


def try_and_give_up(key, resets):
    with begin_try(key) as connection:
        if resets:
            connection.setsockopt(socket.SOL_SOCKET, socket.SO_LINGER, struct.pack("ii", 1, 0))


def closed_tries_change_nothing(server):
    ann = Client(HOST, PORT)
    with server.held_up():
        for at in range(22):
            try_and_give_up(ann.key if at < 2 else bytes(16), resets=at % 2)
    time.sleep(0.5)
    ann.gather(PLANK, 1)
    ann.settle()
    assert ann.status == NEW and ann.packs == {0: [1, 0, 0, 0]}
    assert list(Client(HOST, PORT).packs) == [0, 1]


def half_closed_try_changes_nothing(server):
    ann = Client(HOST, PORT)
    with server.held_up():
        connection = begin_try(ann.key)
        connection.shutdown(socket.SHUT_WR)
    with connection:
        assert connection.recv(1) == b"", "the try got an answer"
    ann.gather(PLANK, 1)
    ann.settle()
    assert ann.status == NEW and ann.packs == {0: [1, 0, 0, 0]}


def play_until(friend, deadline):
    while time.monotonic() < deadline:
        friend.read_update()
    friend.gather(PLANK, 1)
    friend.settle()


def demo_clients_get_back_in(server, count, seconds):
    friends = [Client(HOST, PORT) for _ in range(count)]
    for friend in friends:
        friend.gather(PLANK, 10)
        friend.settle()

    with ThreadPoolExecutor(count) as pool:
        with server.held_up():
            plays = [pool.submit(play_until, friend, time.monotonic() + seconds) for friend in friends]
            time.sleep(seconds)
        for play in plays:
            play.result()

    for friend in friends:
        assert friend.status == BACK or (friend.status == NEW and seconds > 30)
        assert friend.packs[friend.seat][0] == (11 if friend.status == BACK else 1)


with Server() as server:
    closed_tries_change_nothing(server)
with Server() as server:
    half_closed_try_changes_nothing(server)
with Server() as server:
    demo_clients_get_back_in(server, count=16, seconds=12)
with Server() as server:
    demo_clients_get_back_in(server, count=4, seconds=36)
