#!/usr/bin/env python3
# A fine scan has a minimum width of many cells, and that mustn't turn seconds into minutes. Each
# picture is timed against itself at a width of 3, so that the machine's speed doesn't matter.
import math
import resource
import subprocess

from inputs import draw, labels_in, region, write_inputs

width, height, wide_fingertip, most_slowdown = 900, 600, 60, 25


def seconds(name, rows, min_width, textures, exit_code=0):
    out = f"{name}-{min_width}"
    regions = [region(label) for label in sorted(labels_in(rows))]
    command = write_inputs(out, regions, rows, min_width=min_width, textures=list("pqrs"[:textures]))
    before = resource.getrusage(resource.RUSAGE_CHILDREN)
    run = subprocess.run(command)
    assert run.returncode == exit_code, f"{out} exited with {run.returncode}"
    after = resource.getrusage(resource.RUSAGE_CHILDREN)
    return after.ru_utime + after.ru_stime - before.ru_utime - before.ru_stime


# The exit code is for the wide fingertip.
def is_fast(name, textures, label_at, exit_code=0):
    rows = draw(width, height, label_at)
    slowdown = seconds(name, rows, wide_fingertip, textures, exit_code) / seconds(name, rows, 3, textures)
    print(f"{name}: {slowdown:.0f} times as long")
    return slowdown <= most_slowdown


def face(x, y):
    distance = math.hypot(x - 450, y - 300)
    return "Eye" if distance < 80 else "Face" if distance < 280 else "wall"


def portrait(x, y):
    distance = math.hypot(x - 450, y - 300)
    return "Face" if distance < 150 else f"hair{(x + y // 7) // 2 % 2}" if distance < 280 else "wall"


results = [
    # Essential regions that are pushed aside by a gap, by a widened line, and not at all.
    is_fast("face", 1, face),
    is_fast("rigging", 4, lambda x, y: "Rope" if x % 150 == 75 else "Sail"),
    is_fast("wire", 4, lambda x, y: "Wire" if y == 100 + x // 4 else "sky"),
    # An essential region that has to keep out of the thin strands around it.
    is_fast("portrait", 4, portrait),
    # Ordinary regions with thin tips to take over, slanted or round edges, and gaps.
    is_fast("rays", 4, lambda x, y: f"ray{int(math.atan2(y, x) * 6)}"),
    is_fast("bubbles", 4, lambda x, y: "bubble" if math.hypot(x % 300 - 150, y % 300 - 150) < 145 else "sea"),
    is_fast("fields", 1, lambda x, y: f"field{(x + y // 3) // 300}-{y // 300}"),
    # Borders everywhere, with some gaps, with many, and with so many that most regions are removed.
    is_fast("tiles", 4, lambda x, y: f"t{x // 70}-{y // 70}"),
    is_fast("bricks", 2, lambda x, y: f"t{(x + y // 65 * 45) // 90}-{y // 65}"),
    is_fast("diamonds", 1, lambda x, y: f"t{(x + y) // 140}-{(x - y) // 140}"),
    # Thin essential parts everywhere, which are kept, kept with a gap, or crowd each other out.
    is_fast("hatching", 4, lambda x, y: "Ink" if x > 450 and (x + y) % 12 < 2 else "paper"),
    is_fast("netting", 1, lambda x, y: "Net" if x > 450 and (x - y) % 16 * ((x + y) % 16) == 0 else "sea"),
    is_fast("shading", 4, lambda x, y: "Ink" if x > 450 and (x + y) % 12 < 2 else "Face", exit_code=1),
]
assert all(results)
