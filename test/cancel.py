#!/usr/bin/env python3
# Times how long the built program takes to end after a signal.
import random, signal, subprocess, sys, time
from helpers import new_canvas, select, start

slow = []

# The job has to be one that's still running after `delay` seconds.
def cancel(job, rectangles, delay):
    process = start(f"apply {job} {select(rectangles)}")
    time.sleep(delay)
    process.terminate()
    try:
        assert process.wait(timeout=1) == -signal.SIGTERM, job
    except subprocess.TimeoutExpired:
        process.kill()
        slow.append(f"{job}, with {len(rectangles)} rectangles, at {delay:.1f} s")

new_canvas("c.pgm", 8000, 6000)
runs = [(i % 5 * 1600, i // 5, 1200, 1) for i in range(30000)]
cancel("c.pgm blur:9 --tile 16", runs, 0.3)

# Each of these multiplies rectangles, tiles and pixels in another way, so its time goes elsewhere.
new_canvas("strip.pgm", 4_000_000, 2)
dots = [(i * 733 % 8000, i * 397 % 6000, 1, 1) for i in range(30000)]
layers = [(i % 99, i % 2, 4_000_000, 6000) for i in range(30000)]
random.seed(1)
for job, rectangles in [
    ("c.pgm blur:9 --tile 1", runs),
    ("c.pgm blur:9 --tile 2 --memory 20M", runs),
    ("c.pgm blur:99 blur:99 --tile 4", dots),
    ("c.pgm invert --tile 8000 --memory 1G", layers),
    ("strip.pgm invert --tile 4000000 --feather 9", layers),
    ("strip.pgm blur:9 --tile 1 --memory 1G", []),
    ("c.pgm invert invert invert --tile 4 --memory 8G", []),
]:
    for least in [0.1, 0.5, 1.5]:
        cancel(job, rectangles, random.uniform(least, 2 * least))

if slow:
    sys.exit("these took over a second to cancel:\n" + "\n".join(slow))
