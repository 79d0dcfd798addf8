#!/usr/bin/env python3
# Detailed pictures of 2,400 by 1,600 cells are answered within a minute at a minimum width of 60.
import math
import resource
import subprocess

from inputs import draw, labels_in, region, write_inputs


# The limit is on the processor's time, since other scripts run beside this one.
def limit_to_a_minute():
    resource.setrlimit(resource.RLIMIT_CPU, (60, 60))


def start(name, rows, textures):
    regions = [region(label) for label in labels_in(rows)]
    command = write_inputs(f"{name}-{textures}", regions, rows, min_width=60, textures=list("pqrs"[:textures]))
    return subprocess.Popen(command, stderr=subprocess.PIPE, text=True, preexec_fn=limit_to_a_minute)


def hatched_face(x, y):
    if math.hypot(x - 1200, y - 800) >= 700:
        return "wall"
    return "Ink" if x > 1200 and (x + y) % 12 < 2 else "Face"


mosaic = draw(2400, 1600, lambda x, y: f"t{x // 70}-{y // 70}")
face = draw(2400, 1600, hatched_face)
runs = [start("mosaic", mosaic, 4), start("mosaic", mosaic, 2), start("face", face, 4)]
errors = [run.communicate()[1] for run in runs]
codes = [run.returncode for run in runs]
assert codes == [0, 0, 1], f"exit codes {codes}, where one below 0 ran out of time: {errors}"
assert "found no room to keep" in errors[2]
