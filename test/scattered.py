#!/usr/bin/env python3
# Compares the real memory use of the built program with its limit, for selections whose tiles have
# many widths.
import random, shutil, sys
from helpers import apply_within, can_measure, expect_success, figure_in, flat, new_canvas, select

if not can_measure():
    sys.exit()

# Runs a job with a limit of this many K, or if it's refused, with the one that it names.
def measure(stack, rectangles, limit):
    job = f"c.pam {stack} {select(rectangles)}"
    result = apply_within(limit, job)
    if figure := figure_in(result):
        result = apply_within(figure, job)

    expect_success(result)
    shutil.rmtree("c.pam.tilejob")

def dabs(side):
    return [(i * 733 % 8000, i * 397 % 6000, i * 89 % side + 1, i * 53 % side + 1)
            for i in range(1, 501)]

new_canvas("c.pam", 8000, 6000, "RGB_ALPHA", fill=flat(0))
measure("sharpen:1 invert blur:250 --tile 156", dabs(20), 12 * 1024)
new_canvas("c.pam", 8000, 6000, "GRAYSCALE", fill=flat(0))
measure("sharpen:1 invert sharpen:1 blur:300", dabs(200), 9 * 1024)

# Each of these is about as hard as the hardest, so rows of every width fill the limit in turn.
def shapes(tile):
    widths = [int(tile * 2 ** -random.uniform(0, 5)) for _ in range(160)]
    return [(i % 8 * tile, i // 8 * tile, width, min(tile, 30_000 // (width + 18)))
            for i, width in enumerate(widths)]

# Each border makes another width, so a few rectangles are enough, or even one.
def columns(tile):
    return [(i * tile * 4 // 3, 0, int(tile * 0.7 ** i), 20 * tile) for i in range(6)]

def line(tile):
    return [(tile // 2, 0, 1, 20 * tile)]

random.seed(1)
for draw, filters, limit in 2 * [(shapes, 4, 4096), (columns, 6, 4096), (line, 30, 4096)] + [
    (shapes, 4, 13 * 1024),
    (shapes, 4, 32 * 1024),
]:
    tile = random.randint(300, 600)
    stack = " ".join(f"blur:{random.randint(1, 12)}" for _ in range(filters))
    new_canvas("c.pam", 8 * tile, 20 * tile, random.choice(["RGB", "RGB_ALPHA"]), fill=flat(0))
    measure(f"{stack} --tile {tile} --feather {random.choice([0, 30])}", draw(tile), limit)
