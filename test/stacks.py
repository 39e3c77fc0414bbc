#!/usr/bin/env python3
"""Recovers three 11520x6480 copies of 600 glowing badges with --stack, and lays one on again."""
import math
import time
import zlib

import banner
import png_files
import program

WIDTH, HEIGHT, ACROSS, DOWN = 384, 324, 30, 20
BACKGROUNDS = [(20, 30, 80), (220, 200, 150), (120, 130, 110)]


def color_at(x, y, under):
    """Half of the badge is solid, and the glow shows through the other half."""
    radius = math.hypot(x - 192, y - 162)
    glow = (255, 200, 90, round(255 * banner.fade((155 - radius) / 110)))
    badge = (200, 0, 0, round((255 if x < 192 else 140) * banner.fade((90 - radius) / 6)))
    return banner.flatten("normal", badge, banner.flatten("add", glow, under))


copies, operands = [], []
for i, under in enumerate(BACKGROUNDS):
    copies.append([[color_at(x, y, under) for x in range(WIDTH)] for y in range(HEIGHT)])
    png_files.write(f"{i}.png", copies[i], ACROSS, DOWN, lambda data: zlib.compress(data, 1))
    operands += [f"{i}.png", "#%02x%02x%02x" % under]

start = time.monotonic()
output = program.recover("--stack", *operands, folder="out")
assert time.monotonic() - start < 60, "it has to take seconds, and not minutes"

manifest = output.manifest()
layers = manifest["layers"]
assert manifest["pixels"]["mismatched"] == 0
assert [(layer["blend"], layer.get("over")) for layer in layers] == [
    entry for n in range(1, 2 * ACROSS * DOWN, 2) for entry in (("add", None), ("normal", n))]

left, top = layers[-1]["x"] % WIDTH, layers[-1]["y"] % HEIGHT
glows, badges = (png_files.read("out/" + layer["file"]) for layer in layers[-2:])
for flat, under in zip(copies, BACKGROUNDS):
    for y, rows in enumerate(zip(glows, badges), top):
        for x, (glow, badge) in enumerate(zip(*rows), left):
            redone = banner.flatten("normal", badge, banner.flatten("add", glow, under))
            assert all(abs(a - b) <= 2 for a, b in zip(redone, flat[y][x])), (x, y)
