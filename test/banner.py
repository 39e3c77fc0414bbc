"""A banner with a badge, a glow and a tinted shadow. Run in samples/, this redraws those files."""
import math

import png_files

WIDTH, HEIGHT = 480, 160
OPERANDS = ["on-night.png", "night.png", "on-sand.png", "sand.png"]
FOOTER = 148  # From this row down, the two backgrounds are the same.
BLEMISH = {(x, y) for x in range(100, 106) for y in range(50, 54)}  # It's in one copy only.


def flatten(blend, paint, under):
    alpha = paint[3] / 255
    mix = {
        "normal": lambda c, b: alpha * c + (1 - alpha) * b,
        "add": lambda c, b: min(b + alpha * c, 255),
        "multiply": lambda c, b: alpha * c * b / 255 + (1 - alpha) * b,
    }[blend]
    return tuple(round(mix(c, b)) for c, b in zip(paint, under))


def fade(depth):
    return min(max(depth, 0), 1)


def art(x, y):
    """The style and the paint at a pixel."""
    if x < 160:
        radius, angle = math.hypot(x - 80, y - 72), math.atan2(y - 72, x - 80)
        badge = fade(48 + 3 * math.cos(12 * angle) - radius)
        shadow = 0.5 * fade((60 - math.hypot(x - 85, y - 78)) / 16)
        alpha = badge + (1 - badge) * shadow
        ring = fade(2.5 - abs(radius - 36))
        color = (200 + 55 * ring, 30 + 190 * ring, 50 + 60 * ring)
        return "normal", (*(c * badge / (alpha or 1) for c in color), 255 * alpha)
    if x < 315:
        return "add", (255, 170, 40, 255 * math.exp(-(math.hypot(x - 235, y - 72) / 28) ** 2))
    depth = fade((44 - math.hypot(max(abs(x - 395) - 24, 0), y - 72)) / 24)
    return "multiply", (40, 130, 200, 210 * depth * depth * (3 - 2 * depth))


def night(x, y):
    return (15 + y // 8, 25 + x // 16, 70 + y // 4)


def sand(x, y):
    stripe = 14 * ((x + y) // 20 % 2)
    return (232 - stripe, 208 - stripe - y // 8, 160 - stripe - y // 4)


def drawn(color_at):
    return [[color_at(x, y) if y < FOOTER else (60, 60, 60) for x in range(WIDTH)]
            for y in range(HEIGHT)]


def save(across=1, down=1):
    """Writes the four OPERANDS in the current folder, and returns one tile of each."""
    pictures = []
    for background in (night, sand):
        pictures += [drawn(lambda x, y: flatten(*art(x, y), background(x, y))), drawn(background)]
    for x, y in BLEMISH:
        pictures[2][y][x] = (0, 200, 0)
    for name, pixels in zip(OPERANDS, pictures):
        png_files.write(name, pixels, across, down)
    return pictures


if __name__ == "__main__":
    save()
