#!/usr/bin/env python3
# Times how long the built program takes to refuse a job that's short of memory.
import random, subprocess, sys
from helpers import expect_success, figure_in, flat, new_canvas, run

new_canvas("c.pgm", 8000, 6000, fill=flat(65))

# Returns the limit that the job asks for. Both are in K.
def figure_for(command, job, limit):
    try:
        result = run(f"{command} c.pgm {job} --memory={limit}K", stdout=subprocess.PIPE, timeout=5)
    except subprocess.TimeoutExpired:
        sys.exit(f"{command} {job[:100]} wasn't refused {limit}K within five seconds")

    assert result.returncode == 1 and result.stdout == "" and figure_in(result), job[:100]
    return figure_in(result)

# `least` is what the hardest tile needs.
for job, limit, least in [
    ("blur:500 blur:500 blur:500 --tile 64", 24 * 1024, 31276),
    ("blur:100 blur:100 blur:100 --tile 32", 4 * 1024, 6030),
]:
    for command in ["apply", "plan"]:
        assert least <= figure_for(command, job, limit) <= 1.25 * least

# This has too many tiles to plan them all, and its figure still has to be enough.
job = "blur:9 invert blur:5 --tile 8 --select 0,0,1200,1200"
enough = figure_for("apply", job, 4096)
expect_success(run(f"apply c.pgm {job} --memory={enough}K"))

# The second limit is nearly enough, so that the tiles along the edges fit.
random.seed(1)
for tile in [1, 2, 4, 8, 16, 32, 64, 128]:
    for rectangles in [0, 1, 30000]:
        radii = [random.randint(4, 12) * (tile + 3) for _ in range(random.randint(1, 3))]
        job = " ".join(f"blur:{radius}" for radius in radii) + f" --tile {tile}"
        for _ in range(rectangles):
            side = random.randint(1, 2 * tile + 4000 // rectangles)
            job += f" --select={random.randrange(8000)},{random.randrange(6000)},{side},{side}"

        enough = figure_for("plan", job, 4096)
        figure_for("plan", job, 4096 + (enough - 4096) * 9 // 10)

new_canvas("c.pgm", 56, 48, fill=flat(65))
job = "blur:7 blur:7 blur:7 --tile 1"
assert figure_for("apply", job, 4096) == figure_for("plan", job, 4096)
