#!/usr/bin/env -S python3 -B
"""Runs the built server at its largest: every seat taken, the whole supply standing, and then races,
removals and gusts, all saved as it goes. It checks the rules from the outside, with what the clients
are told."""
import os
import random
import time
from collections import Counter

from harness import BACK, HOST, PLANK, PORT, Client, Server, neighbors, past_tip

rng = random.Random(1)


def beside(cells):
    return {cell for known in cells for cell in neighbors(known) if cell[1] >= 0}


def check_rules(view, beside_tree):
    held, frontier = set(), beside_tree
    for position in range(1, 17):
        reached = {
            cell
            for cell in frontier - held
            if cell in view.blocks and view.reach[view.blocks[cell]][view.wind] >= position
        }
        held |= reached
        frontier = beside(cell for cell in reached if view.bears_load[view.blocks[cell]])
    assert held == view.blocks.keys(), "a block floats"

    standing = Counter(view.blocks.values())
    for material, supply in view.supply.items():
        carried = sum(pack[material - 1] for pack in view.packs.values())
        assert standing[material] + view.pile[material - 1] + carried == supply, "the supply is off"


def build_everything(builder):
    """Wraps the tree in all 4,000 blocks, close enough in that no gust can bring one down."""
    supply = [material for material, count in builder.supply.items() for _ in range(count)]
    for material, count in builder.supply.items():
        builder.gather(material, count)
    taken, layer = set(builder.tree), builder.tree
    while supply:
        layer = sorted(beside(layer) - taken)[: len(supply)]
        taken.update(layer)
        for cell in layer:
            builder.place(cell, supply.pop(0))
    builder.settle()


def play_round(friend):
    """Makes a burst of moves near the lowest branch. Returns what each would do to the pack."""
    changes = {}
    for material in friend.supply:
        if friend.packs[friend.seat][material - 1] < 5:
            changes[friend.gather(material, 5)] = (material, 5)
    nearby = [cell for cell in friend.blocks if cell[0] > 40 and cell[1] < 20]
    for cell in rng.sample(nearby, min(2, len(nearby))):
        changes[friend.remove(cell, friend.blocks[cell], rng.choice([0, 9999]))] = (friend.blocks[cell], 1)
    x, y, z = rng.choice(nearby or [past_tip(0)])
    for step in range(1, 15):
        material = rng.choice([1, 1, 1, 2, 2, 2, 3, 4])
        changes[friend.place((min(x + step, 63), y, z), material)] = (material, -1)
    friend.flush()
    return changes


def restart_at_the_largest(server, friends):
    """Gives everyone as many refusals as are kept, beside all of the blocks, and kills the server."""
    for friend in friends:
        for _ in range(1024):
            friend.drop(PLANK, 9999)
        friend.flush()
    for friend in friends:
        friend.settle()

    builder = friends[0]
    builder.gather(PLANK, 0)
    builder.settle()
    start, first_tick = time.monotonic(), builder.tick
    for _ in range(20 * 64):
        builder.drop(PLANK, 9999)
    builder.settle()
    tick_ms = 1000 * (time.monotonic() - start) / (builder.tick - first_tick)
    print(f"{tick_ms:.0f} ms a tick, with a save of {os.path.getsize('game/treehouse')} bytes")

    blocks = dict(builder.blocks)
    server.kill_and_start()
    for friend in friends:
        friend.take_backs.clear()
        while friend.status != BACK:
            friend.read_update()
        assert friend.blocks == blocks and len(friend.packs) == 16, "the restart lost something"


def play(server):
    friends = [Client(HOST, PORT) for _ in range(15)]
    builder, beside_tree = friends[0], beside(friends[0].tree)
    build_everything(builder)
    watcher = Client(HOST, PORT)
    assert len(watcher.blocks) == 4000, f"only {len(watcher.blocks)} blocks stand"
    restart_at_the_largest(server, friends + [watcher])

    # Take down the top of the tree's planks, so that there's something to build with.
    for cell in sorted((cell for cell in beside_tree if builder.blocks.get(cell) == PLANK), key=lambda cell: -cell[1])[:250]:
        builder.remove(cell, PLANK, 9999)
    builder.settle()
    builder.drop(PLANK, builder.packs[builder.seat][PLANK - 1])
    for friend in friends:
        friend.gather(PLANK, 0)
        friend.settle()

    start, first_tick, winds = time.monotonic(), friends[-1].tick, set()
    while len(winds) < 2 or builder.tick < first_tick + 120:
        packs = [list(friend.packs[friend.seat]) for friend in friends]
        rounds = [play_round(friend) for friend in friends]
        for friend, pack, changes in zip(friends, packs, rounds):
            friend.settle()
            for number, (material, change) in changes.items():
                if number not in friend.take_backs:
                    pack[material - 1] += change
            assert friend.packs[friend.seat] == pack, "a verdict doesn't match what was done"

        latest = max(friends, key=lambda friend: friend.tick)
        while watcher.tick < latest.tick:
            watcher.read_update()
            check_rules(watcher, beside_tree)
            winds.add(watcher.wind)
        if watcher.tick == latest.tick:
            assert watcher.blocks == latest.blocks, "two clients see different treehouses"

    refusals = Counter(refusal for friend in friends for refusal, _ in friend.take_backs.values())
    unwound = sum(cause > 0 for friend in friends for _, cause in friend.take_backs.values())
    tick_ms = 1000 * (time.monotonic() - start) / (builder.tick - first_tick)
    print(f"{tick_ms:.0f} ms a tick, {len(watcher.fell)} falls, {unwound} unwound, {dict(refusals)}")
    assert watcher.fell and unwound and refusals["occupied"], "the run was too quiet to show much"


with Server(calm=2, data="game") as server:
    play(server)
