#!/usr/bin/env python3
# Runs the built program on large sheets, and compares every dot of picture.png with textures.txt.
import os
import random
import struct
import subprocess
import time
import zlib

from inputs import draw, labels_in, region, write_inputs

random.seed(1)


def read_png(path):
    """Returns the resolution, and each row as text with 0 for a raised dot."""
    with open(path, "rb") as file:
        data = file.read()
    assert data[:8] == b"\x89PNG\r\n\x1a\n"
    chunks, at = {}, 8
    while at < len(data):
        end = at + 8 + int.from_bytes(data[at : at + 4], "big")
        assert zlib.crc32(data[at + 4 : end]) == int.from_bytes(data[end : end + 4], "big")
        chunks[data[at + 4 : at + 8]] = data[at + 8 : end]
        at = end + 4

    width, height, *form = struct.unpack(">IIBBBBB", chunks[b"IHDR"])
    packed, size = zlib.decompress(chunks[b"IDAT"]), 1 + (width + 7) // 8
    assert form == [1, 0, 0, 0, 0] and len(packed) == size * height and not any(packed[::size])
    rows = (int.from_bytes(packed[y * size : (y + 1) * size], "big") for y in range(height))
    return struct.unpack(">IIB", chunks[b"pHYs"]), [f"{row:0{8 * size}b}"[8 : 8 + width] for row in rows]


def emboss(name, rows, min_width, sheet, dots, summary, smooth=()):
    regions = [region(label, color="red", smooth=label in smooth) for label in sorted(labels_in(rows))]
    names = list(sheet["patterns"])
    command = write_inputs(name, regions, rows, min_width=min_width, gap=1, textures=names, sheet=sheet)

    start = time.time()
    printed = subprocess.run(command, check=True, stdout=subprocess.PIPE, text=True).stdout
    print(f"{name}: {time.time() - start:.1f} s")
    assert printed == summary + "\n", printed
    assert len(os.listdir(name)) == 5 + int(summary.split()[-2])

    with open(f"{name}/textures.txt") as file:
        textures = [line.split() for line in file]
    cell = sheet["cell"]
    across, down = len(rows[0]) * cell, len(rows) * cell
    left, top = (dots[0] - across) // 2, (dots[1] - down) // 2
    strips = {".": ["1" * across]}
    for number, pattern in enumerate(sheet["patterns"].values(), 1):
        strips[str(number)] = [row.replace("#", "0").replace(".", "1") * (across // len(row) + 1) for row in pattern]

    resolution, shown = read_png(f"{name}/picture.png")
    assert resolution == (11811, 11811, 1) and len(shown) == dots[1]
    for y, row in enumerate(shown, -top):
        expected = ""
        if 0 <= y < down:
            level = {texture: strip[y % len(strip)] for texture, strip in strips.items()}
            expected = "".join(level[each][x * cell : (x + 1) * cell] for x, each in enumerate(textures[y // cell]))
        assert row == ("1" * left + expected).ljust(dots[0], "1"), f"{name}: row {y} of the picture is wrong"
    return textures


def noise(width, height):
    return ["".join(random.choice("#.") for _ in range(width)) for _ in range(height)]


def one_dot(side, x, y):
    return ["." * x + "#" + "." * (side - x - 1) if row == y else "." * side for row in range(side)]


# 600 regions on an A3 sheet that has to be turned, with patterns that hardly compress.
patterns = {"a": noise(97, 99), "b": noise(100, 100), "c": noise(13, 7), "d": noise(61, 1)}
emboss(
    "a3",
    draw(450, 300, lambda x, y: f"tile{x // 15}-{y // 15}"),
    10,
    {"width": 297, "height": 420, "margin": 10, "dpi": 300, "cell": 10, "patterns": patterns},
    (4961, 3508),
    "Picture 381 by 254 mm, on a sheet 420 by 297 mm. Key on 55 sheets.",
)

# Each entry of the key takes a whole sheet.
patterns = {name: noise(13, 13) for name in "abcdefgh"}
emboss(
    "many",
    draw(40, 25, lambda x, y: f"dot{x}-{y}"),
    1,
    {"width": 70, "height": 30, "margin": 0, "dpi": 300, "cell": 13, "patterns": patterns},
    (827, 354),
    "Picture 44 by 28 mm, on a sheet 70 by 30 mm. Key on 1000 sheets.",
)

# The largest sheet. Its two patterns are as large as a cell can be, and are one surface.
patterns = {"a": one_dot(1000, 0, 0), "b": one_dot(1000, 999, 700)}
textures = emboss(
    "largest",
    draw(11, 11, lambda x, y: "west" if x < 5 else "east"),
    1,
    {"width": 1000, "height": 1000, "margin": 0, "dpi": 300, "cell": 1000, "patterns": patterns},
    (11811, 11811),
    "Picture 931 by 931 mm, on a sheet 1000 by 1000 mm. Key on 1 sheet.",
)
assert all("." in row for row in textures)

# A figure on a smooth background, on the largest sheet.
textures = emboss(
    "figure",
    draw(1100, 1100, lambda x, y: "figure" if 300 <= x < 800 and y >= 200 else "wall"),
    3,
    {"width": 1000, "height": 1000, "margin": 0, "dpi": 300, "cell": 10, "patterns": {"a": noise(29, 23)}},
    (11811, 11811),
    "Picture 931 by 931 mm, on a sheet 1000 by 1000 mm. Key on 1 sheet.",
    smooth={"wall"},
)
assert textures == [["."] * 1100] * 200 + [["."] * 300 + ["1"] * 500 + ["."] * 300] * 900
