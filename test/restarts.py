#!/usr/bin/env -S python3 -B
"""Runs the built server on a real folder, and cuts, kills and stops it under the demo's client,
which has to come back by itself and make each move once."""
import os
import socket
import subprocess

from harness import BACK, BACK_WITH_GAPS, GLASS, HOST, NEW, PLANK, PORT, Client, Server, command, past_tip


def ann_with_a_window():
    """Returns a client whose first moves, which place a block of glass, are yet to be sent."""
    ann = Client(HOST, PORT)
    ann.gather(GLASS, 1)
    ann.place(past_tip(1), GLASS)
    return ann


def each_move_is_made_once(server):
    ann = ann_with_a_window()
    key, refused = ann.key, []

    def cut():
        ann.socket.shutdown(socket.SHUT_RDWR)

    def stop_and_start():
        server.stop()
        server.start()

    for round, interrupt in enumerate([cut, server.kill_and_start, stop_and_start], 1):
        for _ in range(600):
            ann.gather(PLANK, 1)
            refused.append(ann.drop(GLASS, 1))
        ann.flush()
        for _ in range(3):
            ann.read_update()
        interrupt()
        ann.settle()
        assert (ann.status, ann.key, ann.packs) == (BACK, key, {0: [600 * round, 0, 0, 0]})
        assert list(ann.take_backs) == refused and not ann.unknown
        assert ann.blocks == {past_tip(1): GLASS}


def too_many_missed_refusals_leave_moves_unknown(server):
    ann, bob = ann_with_a_window(), Client(HOST, PORT)
    ann.gather(PLANK, 1)
    ann.settle()

    # Bob sees the plank only once Ann's refusals before it have been judged, and she reads none.
    missed = [ann.drop(GLASS, 1) for _ in range(1025)] + [ann.place(past_tip(0, 1), PLANK)]
    ann.flush()
    while len(bob.blocks) < 2:
        bob.read_update()
    ann.input.close()
    ann.input = open(os.devnull, "rb")
    ann.settle()
    assert ann.status == BACK_WITH_GAPS and ann.unknown == set(missed) and len(ann.blocks) == 2


def second_server_is_kept_out(server):
    server.kill_and_start()
    second = subprocess.run(command(PORT + 1, data=server.options["data"]), capture_output=True, timeout=10)
    assert second.returncode == 1 and b"in use" in second.stderr


def forgotten_key_makes_a_new_player_who_resends_nothing(server):
    ann = ann_with_a_window()
    ann.settle()
    key = ann.key

    server.kill_and_start(data=None)
    lost = ann.gather(PLANK, 1)
    ann.settle()
    assert ann.status == NEW and ann.key != key and lost in ann.unknown and not ann.blocks
    ann.gather(PLANK, 2)
    ann.settle()
    assert ann.packs == {0: [2, 0, 0, 0]}


def each_start_sets_the_pack_size(server):
    ann = Client(HOST, PORT)
    ann.gather(GLASS, 400)
    ann.settle()
    assert ann.pack_size is None

    server.kill_and_start(pack=100)
    refused = ann.gather(PLANK, 1)
    ann.settle()
    assert ann.pack_size == 100 and ann.take_backs == {refused: ("pack full", 0)}

    server.kill_and_start(pack=None)
    ann.gather(PLANK, 2000)
    ann.settle()
    assert ann.pack_size is None and ann.packs == {0: [2000, 0, 0, 400]}


def check_folder(folder):
    assert os.listdir(folder) == ["treehouse"]
    assert os.stat(f"{folder}/treehouse").st_mode & 0o077 == 0, "others can read the keys"


for check in [
    each_move_is_made_once,
    too_many_missed_refusals_leave_moves_unknown,
    second_server_is_kept_out,
    forgotten_key_makes_a_new_player_who_resends_nothing,
    each_start_sets_the_pack_size,
]:
    with Server(data=check.__name__) as server:
        check(server)
    check_folder(check.__name__)
