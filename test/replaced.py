#!/usr/bin/env -S python3 -B
"""Takes a demo client's key to a second client. The first has to end with goodbye 7, and leave the
second alone."""
import random
import time
from concurrent.futures import ThreadPoolExecutor

from harness import BACK, HOST, KEEP_SEAT_SECONDS, PLANK, PORT, ROPE, Client, Goodbye, Server, past_tip


class SecondClient(Client):
    def __init__(self, first):
        self.first = first
        super().__init__(*first.address)
        self.number = self.through

    def _hello(self):
        self.key = self.first.key
        return super()._hello()


def replaced_client():
    """Returns a client that hasn't read since a second took its key and made moves 2 and 3."""
    first = Client(HOST, PORT)
    first.gather(PLANK, 10)
    first.settle()
    second = SecondClient(first)
    assert [second.gather(ROPE, 1), second.gather(ROPE, 1)] == [2, 3]
    second.settle()
    return first, second


def ends_as_replaced(step):
    try:
        step()
    except Goodbye as goodbye:
        assert str(goodbye).endswith("reason 7"), goodbye
        return True
    return False


def check_outcome(first, second):
    assert first.through == 1, "the first client counts a move as made that never was"
    second.gather(ROPE, 1)
    second.settle()
    assert second.status == BACK and second.packs[second.seat] == [10, 3, 0, 0] and not second.blocks


def place_two_planks():
    first, second = replaced_client()
    time.sleep(3)

    def play():
        first.place(past_tip(-6, 1), PLANK)
        first.flush()
        time.sleep(0.2)
        first.place(past_tip(-5, 1), PLANK)
        first.settle()

    assert ends_as_replaced(play), "the first client came back by itself"
    check_outcome(first, second)


def do_anything(seed):
    """Sends and reads in any order, before or after the server has closed, and goes on regardless."""
    rng = random.Random(seed)
    first, second = replaced_client()
    time.sleep(rng.choice([0.1, 3]))
    has_ended = False
    for step in rng.choices([first.flush, first.flush, first.settle, first.read_update], k=6) + [first.settle]:
        first.place(past_tip(-6, 1), PLANK)
        if rng.random() < 0.3:
            first.sent_at -= KEEP_SEAT_SECONDS  # Its next read has to send first.
        ends = ends_as_replaced(step)
        assert ends or not has_ended, f"the first client went on after its goodbye, with seed {seed}"
        has_ended = ends
        time.sleep(0.05)
    assert has_ended, f"the first client came back by itself, with seed {seed}"
    check_outcome(first, second)


with Server():
    place_two_planks()
    with ThreadPoolExecutor(15) as pool:
        list(pool.map(do_anything, range(15)))
