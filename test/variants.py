#!/usr/bin/env python3
"""A grainy banner has to come out the same however it's compressed, and on any number of cores."""
import pathlib
import random
import struct
import zlib

import banner
import png_files
import program


def recover(cores=4, piped=False):
    first, *rest = banner.OPERANDS
    name, stdin = ("/dev/stdin", pathlib.Path(first).read_bytes()) if piped else (first, None)
    return program.recover(name, *rest, stdin=stdin, cores=cores).files()


def compressor(level=6, strategy=zlib.Z_DEFAULT_STRATEGY, flush=zlib.Z_NO_FLUSH):
    def compress(data):
        stream = zlib.compressobj(level, strategy=strategy)
        parts = [stream.compress(data[at:at + 999]) + stream.flush(flush)
                 for at in range(0, len(data), 999)]
        return b"".join(parts) + stream.flush()
    return compress


random.seed(1)
pictures = []
for smooth in (banner.night, banner.sand):
    under = banner.drawn(lambda x, y: tuple(c + random.randint(-2, 2) for c in smooth(x, y)))
    pictures += [banner.drawn(lambda x, y: banner.flatten(*banner.art(x, y), under[y][x])), under]


def save(compressors, chunk_size):
    for name, pixels, compress in zip(banner.OPERANDS, pictures, compressors):
        png_files.write(name, pixels, 5, 2, compress, chunk_size)


save([compressor()] * 4, 8192)
expected = recover(cores=1)
assert len(expected) == 5 * 2 * 3 + 2, sorted(expected)
for cores in (2, 4, 16):
    assert recover(cores) == expected, cores
assert recover(piped=True) == expected

save([compressor(0), compressor(1), compressor(9), compressor(flush=zlib.Z_SYNC_FLUSH)], 1 << 30)
assert recover() == expected

strategies = (zlib.Z_FILTERED, zlib.Z_HUFFMAN_ONLY, zlib.Z_RLE, zlib.Z_FIXED)
save([compressor(strategy=strategy) for strategy in strategies], 7)
assert recover() == expected

# An animation is refused, though a pipe can only be read once.
still = pathlib.Path("on-night.png").read_bytes()
control = b"acTL" + struct.pack(">II", 1, 0)
animated = still[:33] + struct.pack(">I12sI", 8, control, zlib.crc32(control)) + still[33:]
message = program.refusal("/dev/stdin", *banner.OPERANDS[1:], stdin=animated)
assert message.startswith("unflatten: /dev/stdin is animated"), message

# Damage that one core finds halfway has to stop them all.
damaged = bytearray(pathlib.Path("sand.png").read_bytes())
damaged[len(damaged) // 2] ^= 1
pathlib.Path("sand.png").write_bytes(damaged)
message = program.refusal(*banner.OPERANDS, cores=4)
assert message == "unflatten: sand.png is cut short or fails a checksum\n", message
