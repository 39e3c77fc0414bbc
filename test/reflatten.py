#!/usr/bin/env python3
"""Recovers a banner with the built program, and checks the saved files by flattening them again."""
import banner
import png_files
import program

CLEAR, RECOVERED, UNKNOWN, MISMATCHED = (0, 0, 0), (255, 255, 255), (0, 128, 255), (255, 0, 0)


def distance(a, b):
    return max(abs(p - q) for p, q in zip(a, b))


on_night, night, on_sand, sand = banner.save()
layers = program.recover(*banner.OPERANDS, folder="layers").manifest()["layers"]
assert [layer["blend"] for layer in layers] == ["add", "normal", "multiply"], layers

found = {}
for layer in layers:
    assert layer["squared_errors"][layer["blend"]] == min(layer["squared_errors"].values())
    assert layer["mirrored_x"] + layer["width"] - 1 == banner.WIDTH - 1 - layer["x"]
    for y, row in enumerate(png_files.read("layers/" + layer["file"]), layer["y"]):
        for x, paint in enumerate(row, layer["x"]):
            if paint[3] > 0:
                assert (x, y) not in found
                found[x, y] = (layer["blend"], paint)

for y, row in enumerate(png_files.read("layers/map.png")):
    for x, mark in enumerate(row):
        assert (mark == UNKNOWN) == (y >= banner.FOOTER), (x, y)
        assert (mark == MISMATCHED) == ((x, y) in banner.BLEMISH), (x, y)
        assert mark == RECOVERED or (x, y) not in found, (x, y)
        if mark in (CLEAR, RECOVERED):
            art = found.get((x, y), ("normal", (0, 0, 0, 0)))
            assert distance(banner.flatten(*art, night[y][x]), on_night[y][x]) <= 2, (x, y)
            assert distance(banner.flatten(*art, sand[y][x]), on_sand[y][x]) <= 2, (x, y)

            # The layers are for reuse, so they have to hold on a background that wasn't given.
            green = (40, 160, 90)
            truth = banner.flatten(*banner.art(x, y), green)
            assert distance(banner.flatten(*art, green), truth) <= 2, (x, y)
