#!/usr/bin/env python3
"""Reading in bands mustn't be far slower than decoding whole, however small a file's blocks are."""
import itertools
import zlib

import png_files
import program

HEADER_ORDER = [16, 17, 18, 0, 8, 7, 9, 6, 10, 5, 11, 4, 12, 3, 13, 2, 14, 1]


def dynamic(header_lengths, lengths, end):
    own_code = [(header_lengths.get(symbol, 0), 3) for symbol in HEADER_ORDER]
    return [(4, 3), (0, 5), (0, 5), (14, 4), *own_code, *lengths, end]


# Each kind of deflate block, with nothing in it, as numbers and how many bits each takes.
BLOCKS = {
    "fixed": [(2, 3), (0, 7)],
    # The only codes are those of the literal 0 and of the block's end.
    "sparse": dynamic({1: 1, 18: 1}, [(0, 1), (1, 1), (127, 7), (1, 1), (106, 7), (0, 2)], (1, 1)),
    # The literals from 1 on and the block's end have codes of 8 bits.
    "dense": dynamic({16: 1, 0: 2, 8: 2},
                     [(1, 2), (3, 2), *42 * [(0, 1), (3, 2)], (0, 1), (0, 2), (1, 2)], (255, 8)),
}
STORED = b"\0\0\0\xff\xff"


def packed(fields):
    """Eight times over, so that they end at a whole byte."""
    bits = count = 0
    for number, size in 8 * fields:
        bits |= number << count
        count += size
    return bits.to_bytes(count // 8, "little")


def seconds(blocks, height):
    """The processor time for a picture whose stream begins with half a megabyte of these blocks."""
    def compress(rows):
        stream = zlib.compress(rows)
        return stream[:2] + blocks * (500_000 // len(blocks)) + stream[2:]

    png_files.write("a.png", [[(9, 9, 9)]] * height, compress=compress)
    output = program.recover("a.png", "#000", "a.png", "#fff")
    assert f" {height} in layers" in output.summary, output.summary
    return output.processor_seconds


def expect_quick(name, blocks):
    # A picture of fewer than 16 rows is decoded whole.
    in_bands, whole = seconds(blocks, 16), seconds(blocks, 15)
    assert in_bands < 1 + 5 * whole, f"{name}: {in_bands:.2f} s in bands, {whole:.2f} s whole"


expect_quick("stored", STORED)

# Each kind that has a code, by itself and taking turns with each other one.
for first, second in itertools.combinations_with_replacement(BLOCKS, 2):
    expect_quick(f"{first} and {second}", packed(BLOCKS[first] + BLOCKS[second]))
