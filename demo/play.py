#!/usr/bin/env python3
"""Usage: play.py HOST:PORT PICTURE.svg

Two friends build a hut on a bare tree, race for a cell, and wait for a gust."""
import sys

from client import GLASS, PLANK, ROPE, THATCH, WINDS, Client

TREE = 0
COLORS = {TREE: (110, 78, 52), PLANK: (222, 170, 104), ROPE: (190, 84, 60), THATCH: (158, 182, 84), GLASS: (150, 214, 240)}


def build_hut(friend):
    for material, count in [(PLANK, 100), (THATCH, 30), (GLASS, 4)]:
        friend.gather(material, count)
    for x in range(37, 46):
        for z in range(29, 36):
            friend.place((x, 13, z), PLANK)
    for x in range(38, 43):
        for z in range(30, 35):
            is_wall = x in (38, 42) or z in (30, 34)
            is_door = (x, z) == (42, 32)
            if is_wall and not is_door:
                friend.place((x, 14, z), PLANK)
                friend.place((x, 15, z), GLASS if x == 40 else PLANK)
    for x in range(38, 43):
        friend.place((x, 16, 32), PLANK)  # Thatch holds nothing up, so it needs a beam.
        for z in (30, 31, 33, 34):
            friend.place((x, 16, z), THATCH if x != 40 else PLANK)
    friend.settle()


def draw(friend, path):
    cubes = {**dict.fromkeys(friend.tree, TREE), **friend.blocks}
    faces = [("0,-8 7,-4 0,0 -7,-4", 1.0), ("-7,-4 0,0 0,8 -7,4", 0.82), ("0,0 7,-4 7,4 0,8", 0.66)]
    with open(path, "w") as svg:
        svg.write('<svg xmlns="http://www.w3.org/2000/svg" viewBox="-170 -140 400 440" style="background:#eef6ee">')
        for (x, y, z), material in sorted(cubes.items(), key=lambda cube: sum(cube[0])):
            for points, light in faces:
                color = ",".join(str(int(part * light)) for part in COLORS[material])
                at = f"{7 * (x - z)} {4 * (x + z) - 8 * y}"
                svg.write(f'<polygon points="{points}" transform="translate({at})" fill="rgb({color})" stroke="#0002" stroke-width=".4"/>')
        svg.write("</svg>\n")


def main(address, picture):
    host, port = address.rsplit(":", 1)
    ann, bob = Client(host, int(port)), Client(host, int(port))
    while ann.wind != 0 or ann.ticks_to_change < 20:
        ann.read_update()

    build_hut(bob)
    print(f"Bob builds a hut of {len(bob.blocks)} blocks, and takes back {len(bob.take_backs)}.")

    # Ann makes all of her moves before she has heard of Bob's window.
    bob.place((32, 16, 46), GLASS)
    bob.settle()
    ann.gather(ROPE, 20)
    for z in range(46, 50):
        ann.place((32, 16, z), ROPE)
    for x in range(33, 49):
        ann.place((x, 16, 44), ROPE)
    ann.settle()
    print("Ann starts two ropes, but Bob has just put glass where the first begins.")
    for number, (refusal, cause) in ann.take_backs.items():
        print(f"  She takes back move {number}: {refusal}" + (f", built on move {cause}" if cause else ""))

    print(f"A {WINDS[ann.next_wind]} is due in {ann.ticks_to_change / 20:.0f} seconds.")
    while ann.wind == 0:
        ann.read_update()
        bob.read_update()
    print(f"It brings down {len(ann.fell)} blocks, and {len(ann.blocks)} still stand.")
    draw(ann, picture)


if __name__ == "__main__":
    if len(sys.argv) != 3:
        sys.exit(__doc__)
    main(*sys.argv[1:])
