#!/usr/bin/env python3
"""Grouping 100,000 specks inside 100 frames mustn't take much longer than recovering them."""
import json
import os
import resource
import subprocess

import png_files

FRAMES, SPECKS_ACROSS = 100, 317
SIDE, COUNT = 4 * FRAMES + 2 * SPECKS_ACROSS - 1, FRAMES + SPECKS_ACROSS ** 2


def is_painted(x, y):
    depth = min(x, y, SIDE - 1 - x, SIDE - 1 - y)
    return depth % 2 == 0 if depth < 2 * FRAMES else x % 2 == 0 and y % 2 == 0


def recover(folder, *options):
    """The processor time, and each layer's group."""
    before = resource.getrusage(resource.RUSAGE_CHILDREN).ru_utime
    command = [os.environ["PROGRAM"], "-o", folder, "0.png", "#000", "255.png", "#fff", *options]
    subprocess.run(command, check=True, stdout=subprocess.DEVNULL)
    seconds = resource.getrusage(resource.RUSAGE_CHILDREN).ru_utime - before
    with open(folder + "/layers.json") as file:
        return seconds, [layer["group"] for layer in json.load(file)["layers"]]


for bare in (0, 255):
    png_files.write(f"{bare}.png", [[(200, 0, 0) if is_painted(x, y) else (bare,) * 3
                                     for x in range(SIDE)] for y in range(SIDE)])

alone, groups = recover("alone")
assert groups == list(range(1, COUNT + 1))

# Every speck is near every other, and inside every frame.
together, groups = recover("together", "--together", "65535")
assert groups == [min(number, FRAMES + 1) for number in range(1, COUNT + 1)]
assert together < 1 + 2 * alone, f"{together:.2f} s together, {alone:.2f} s alone"
