"""A small PNG reader and writer for the scripts. It shares nothing with the program's own."""
import struct
import zlib


def predict(kind, row, above, i, step):
    left, corner = (row[i - step], above[i - step]) if i >= step else (0, 0)
    up = above[i]
    if kind == 4:
        return min((left, up, corner), key=lambda near: abs(left + up - corner - near))
    return (0, left, up, (left + up) // 2)[kind]


def write(path, pixels, across=1, down=1, compress=zlib.compress, chunk_size=1 << 30):
    """Saves rows of (r, g, b), tiled so many times. The rows take each filter in turn."""
    width, lines = len(pixels[0]), []
    above = bytes(6 * width)
    for y, colors in enumerate(pixels):
        row = bytes(level for color in colors for level in color) * 2
        line = bytes((row[i] - predict(y % 5, row, above, i, 3)) % 256 for i in range(len(row)))
        lines.append(bytes([y % 5]) + line[:3 * width] + line[3 * width:] * (across - 1))
        above = row

    header = struct.pack(">IIBBBBB", width * across, len(pixels) * down, 8, 2, 0, 0, 0)
    data = compress(b"".join(lines) * down)
    parts = [b"IDAT" + data[at:at + chunk_size] for at in range(0, len(data), chunk_size)]
    with open(path, "wb") as file:
        file.write(b"\x89PNG\r\n\x1a\n")
        for chunk in (b"IHDR" + header, *parts, b"IEND"):
            file.write(struct.pack(">I", len(chunk) - 4) + chunk)
            file.write(struct.pack(">I", zlib.crc32(chunk)))


def read(path):
    """Returns rows of (r, g, b) or (r, g, b, a), from a file with 8-bit samples."""
    with open(path, "rb") as file:
        data = file.read()
    chunks, at = {}, 8
    while at < len(data):
        size, kind = struct.unpack_from(">I4s", data, at)
        end = at + 8 + size
        assert struct.unpack_from(">I", data, end) == (zlib.crc32(data[at + 4:end]),)
        chunks[kind] = chunks.get(kind, b"") + data[at + 8:end]
        at = end + 4

    width, height, _, color_type = struct.unpack_from(">IIBB", chunks[b"IHDR"])
    step = {2: 3, 3: 1, 6: 4}[color_type]
    size, raw = width * step, zlib.decompress(chunks[b"IDAT"])
    assert len(raw) == height * (1 + size)

    above, pixels = bytes(size), []
    for at in range(0, len(raw), 1 + size):
        row = bytearray(raw[at + 1:at + 1 + size])
        for i in range(size):
            row[i] = (row[i] + predict(raw[at], row, above, i, step)) % 256
        above = row
        if color_type == 3:
            pixels.append([tuple(chunks[b"PLTE"][3 * index:3 * index + 3]) for index in row])
        else:
            pixels.append([tuple(row[i:i + step]) for i in range(0, size, step)])
    return pixels
