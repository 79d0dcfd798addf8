#!/usr/bin/env python3
# Detailed pictures of 2,400 by 1,600 cells are answered within a minute at a minimum width of 60.
import json
import math
import os
import resource
import subprocess


# The limit is on the processor's time, since other scripts run beside this one.
def limit_to_a_minute():
    resource.setrlimit(resource.RLIMIT_CPU, (60, 60))


# A label that begins with a capital is essential.
def draw(name, label_at):
    rows = [[label_at(x, y) for x in range(2400)] for y in range(1600)]
    regions = [
        {"label": label, "color": "gray", "importance": 1, "essential": label[0].isupper()}
        for label in dict.fromkeys(label for row in rows for label in row)
    ]
    with open(f"{name}.json", "w") as file:
        json.dump({"regions": regions, "grid": [" ".join(row) for row in rows]}, file)


def start(name, textures):
    out = f"{name}-{textures}"
    with open(f"{out}.json", "w") as file:
        json.dump({"min_width": 60, "textures": list("pqrs"[:textures])}, file)
    command = [os.environ["PROGRAM"], f"{name}.json", "-e", f"{out}.json", "-o", out]
    return subprocess.Popen(command, stderr=subprocess.PIPE, text=True, preexec_fn=limit_to_a_minute)


def hatched_face(x, y):
    if math.hypot(x - 1200, y - 800) >= 700:
        return "wall"
    return "Ink" if x > 1200 and (x + y) % 12 < 2 else "Face"


draw("mosaic", lambda x, y: f"t{x // 70}-{y // 70}")
draw("face", hatched_face)
runs = [start("mosaic", 4), start("mosaic", 2), start("face", 4)]
errors = [run.communicate()[1] for run in runs]
codes = [run.returncode for run in runs]
assert codes == [0, 0, 1], f"exit codes {codes}, where one below 0 ran out of time: {errors}"
assert "found no room to keep" in errors[2]
