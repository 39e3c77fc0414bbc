#!/usr/bin/env python3
"""Grouping or pinning 100,000 specks in 100 frames mustn't take much longer than recovering them."""
import png_files
import program

FRAMES, SPECKS_ACROSS = 100, 317
SIDE, COUNT = 4 * FRAMES + 2 * SPECKS_ACROSS - 1, FRAMES + SPECKS_ACROSS ** 2


def is_painted(x, y):
    if x >= SIDE:
        return (x, y) == (SIDE + 1, 0)
    depth = min(x, y, SIDE - 1 - x, SIDE - 1 - y)
    return depth % 2 == 0 if depth < 2 * FRAMES else x % 2 == 0 and y % 2 == 0


def recover(folder, *options):
    """The processor time, and each layer's entry."""
    output = program.recover("0.png", "#000", "255.png", "#fff", *options, folder=folder)
    return output.processor_seconds, output.manifest()["layers"]


def draw(margin=0):
    for bare in (0, 255):
        png_files.write(f"{bare}.png", [[(200, 0, 0) if is_painted(x, y) else (bare,) * 3
                                         for x in range(SIDE + margin)] for y in range(SIDE)])


draw()
alone, layers = recover("alone")
assert [layer["group"] for layer in layers] == list(range(1, COUNT + 1))

# Every speck is near every other, and inside every frame.
together, grouped = recover("together", "--together", "65535")
groups = [layer["group"] for layer in grouped]
assert groups == [min(number, FRAMES + 1) for number in range(1, COUNT + 1)]
assert together < 1 + 2 * alone, f"{together:.2f} s together, {alone:.2f} s alone"


def expect_pinned(folder, numbers, held):
    pinning, pinned = recover(folder, *(f"--pin={number}" for number in numbers))
    assert pinned == [dict(layer, mirrored_x=layer["x"], pinned=True) if number in held else layer
                      for number, layer in enumerate(layers, 1)]
    assert pinning < 1 + 2 * alone, f"{pinning:.2f} s with pins, {alone:.2f} s without"


specks = range(FRAMES + 1, COUNT + 1, 10)
expect_pinned("specks", specks, specks)

# A frame holds all that's inside it.
expect_pinned("frames", range(11, COUNT + 1, 10), range(11, COUNT + 1))

# A speck beside the outermost frame is grouped with it, which brings in all the rest.
draw(margin=2)
nesting, nested = recover("nested", "--together", "1")
assert len(nested) == COUNT + 1
assert all(layer["group"] == 1 and layer["mirrored_x"] == layer["x"] for layer in nested)
assert nesting < 1 + 2 * alone, f"{nesting:.2f} s nested, {alone:.2f} s alone"
