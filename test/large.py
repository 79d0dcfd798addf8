#!/usr/bin/env python3
# Runs the built program on large pictures, and checks its files against the spec's rules.
import random
import re
import subprocess
import time

from inputs import draw, labels_in, region, write_inputs

random.seed(1)


def convert(name, rows, essential, min_width, texture_count=4, smooth=()):
    labels = sorted(labels_in(rows))
    regions = [
        region(
            label,
            color="#%06x" % random.randrange(1 << 24),
            importance=random.randint(1, 5),
            essential=label in essential,
            smooth=label in smooth,
        )
        for label in labels
    ]
    textures = ["dots", "fine dots", "lines", "grid"][:texture_count]
    command = write_inputs(name, regions, rows, min_width=min_width, textures=textures, confused=[textures[:2]])

    start = time.time()
    subprocess.run(command, check=True)
    print(f"{name}: {time.time() - start:.1f} s")

    def read(file_name):
        with open(f"{name}/{file_name}") as file:
            return file.read()

    owners = [line.split() for line in read("regions.txt").splitlines()]
    feels = [line.replace("2", "1").split() for line in read("textures.txt").splitlines()]
    assert [len(row) for row in owners] == [len(row) for row in feels] == [len(row) for row in rows]

    # A smooth region has no texture, and feels like any other smooth one.
    for row, feel in zip(owners, feels):
        assert [each == "." for each in feel] == [label == "." or label in smooth for label in row]
        feel[:] = ["flat" if label in smooth else each for label, each in zip(row, feel)]

    for dy, dx in [(0, 1), (1, 0), (1, 1), (1, -1)]:
        for y in range(len(rows) - dy):
            first, second = max(-dx, 0), max(dx, 0)
            pairs = zip(owners[y][first:], owners[y + dy][second:], feels[y][first:], feels[y + dy][second:])
            assert not any(a != b and p == q for a, b, p, q in pairs), f"row {y + 1} has a clash"

    in_key = re.findall(r"^\d+\. (\S+)$", read("key.txt"), re.M)
    removed = re.findall(r"^\* (\S+):", read("losses.txt").split("Details removed")[0], re.M)
    assert sorted(in_key + removed) == labels
    assert set(in_key) == {label for row in owners for label in row} - {"."}
    assert essential <= set(in_key)


def painting(x, y):
    if y == 300 + x // 4:
        return "wire"
    if (x - 1200) ** 2 + (y - 400) ** 2 < 200**2:
        return "moon"
    return "speck" if random.random() < 0.02 else f"field{(x + y // 3) // 250}-{y // 300}"


convert("painting", draw(1800, 1200, painting), {"wire", "moon"}, 8)
convert("mosaic", draw(800, 800, lambda x, y: f"tile{x // 8}-{y // 8}"), {"tile5-5"}, 2)
convert("noise", draw(600, 600, lambda x, y: f"dot{random.randrange(50)}"), set(), 5)
convert("confetti", draw(300, 300, lambda x, y: f"c{x}-{y}"), {"c0-0", "c1-1"}, 3)

# All the rings feel alike, and rescuing one puts the next at risk.
convert("rings", draw(1200, 1200, lambda x, y: f"ring{min(x, y, 1199 - x, 1199 - y) // 4}"), set(), 3, 2)

# Every other tile of every other row is smooth, so none of those touch.
smooth = {f"tile{x}-{y}" for x in range(0, 100, 2) for y in range(0, 100, 2)}
convert("lattice", draw(800, 800, lambda x, y: f"tile{x // 8}-{y // 8}"), {"tile4-4"}, 2, smooth=smooth)
