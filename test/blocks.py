#!/usr/bin/env python3
"""Reading in bands mustn't be far slower than decoding whole, however small a file's blocks are."""
import os
import resource
import subprocess
import tempfile
import zlib

import png_files

# An empty deflate block, as numbers and how many bits each takes.
FIXED = [(2, 3), (0, 7)]


def packed(fields):
    """Eight times over, so that they end at a whole byte."""
    bits = count = 0
    for number, size in 8 * fields:
        bits |= number << count
        count += size
    return bits.to_bytes(count // 8, "little")


def seconds(blocks, height):
    """The processor time for a picture whose stream begins with half a megabyte of these blocks."""
    def compress(rows):
        stream = zlib.compress(rows)
        return stream[:2] + blocks * (500_000 // len(blocks)) + stream[2:]

    png_files.write("a.png", [[(9, 9, 9)]] * height, compress=compress)
    before = resource.getrusage(resource.RUSAGE_CHILDREN).ru_utime
    folder = tempfile.mkdtemp(dir=".")
    command = [os.environ["PROGRAM"], "-o", folder, "a.png", "#000", "a.png", "#fff"]
    summary = subprocess.run(command, check=True, capture_output=True, text=True).stdout
    assert f" {height} in layers" in summary, summary
    return resource.getrusage(resource.RUSAGE_CHILDREN).ru_utime - before


def expect_quick(name, blocks):
    # A picture of fewer than 16 rows is decoded whole.
    in_bands, whole = seconds(blocks, 16), seconds(blocks, 15)
    assert in_bands < 1 + 5 * whole, f"{name}: {in_bands:.2f} s in bands, {whole:.2f} s whole"


expect_quick("fixed", packed(FIXED))
