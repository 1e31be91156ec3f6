#!/usr/bin/env python3
# Compares the real memory use of the built program with its limit.
import os, shutil, sys
from helpers import apply_within, can_measure, expect_success, figure_in, new_canvas, run, select

if not can_measure():
    sys.exit()

# Each thread has memory of its own, so every machine is given more cores than a tight job can use.
os.environ["STET_CORES"] = "8"

# Runs a job with a limit of this many K, and fails if its resident memory goes over.
def within(limit, job):
    expect_success(apply_within(limit, job))
    shutil.rmtree(f"{job.split()[0]}.tilejob")

# Returns the limit that the job asks for, or None if it's accepted with this one.
def figure_for(job, limit):
    result = run(f"plan {job} --memory {limit}K")
    assert result.returncode == 0 or figure_in(result), result.stderr
    return figure_in(result)

# Runs a job with the least memory that it accepts. The first figure is enough but may be too high,
# so this searches below it.
def within_least(job):
    refused, least = 1, figure_for(job, 1)
    assert least and figure_for(job, least) is None, job[:100]
    while least - refused > 1:
        middle = (refused + least) // 2
        if figure_for(job, middle) is None:
            least = middle
        else:
            refused = middle

    within(least, job)

def half_black(size):
    return os.urandom(size).translate(bytes(range(128)) + bytes(128))

new_canvas("large.pgm", 8000, 6000)
new_canvas("mask.pgm", 8000, 6000, fill=half_black)
new_canvas("deep.pgm", 3000, 3000, white=65535)

within_least("large.pgm blur:300")
within_least("large.pgm blur:50 --mask mask.pgm")
within_least("large.pgm invert")

# A wide job chooses larger tiles as its limit makes room for them.
for limit in [16384, 40960, 131072]:
    within(limit, "large.pgm blur:300")
within(262144, "large.pgm blur:3000")

# The allocator rounds up these tiles' rows, and their window's, by the most.
within_least("large.pgm blur:2816 --tile 513 --select 3591,2565,513,513")

# Tiles of many widths use every size of block, on as many workers as each limit allows.
scattered = select(
    (i * 733 % 3000, i * 397 % 3000, i * 89 % 400 + 1, i * 53 % 400 + 1) for i in range(1, 201))
within_least(f"deep.pgm invert blur:130 invert sharpen:9 {scattered}")
for limit in [14336, 20480, 40960, 65536]:
    within(limit, f"deep.pgm invert blur:130 invert sharpen:9 {scattered}")
within_least(f"deep.pgm blur:40 invert blur:130 --tile 700 {scattered}")

# Previews of large tiles come after those tiles' scratch space has been freed.
within_least("deep.pgm blur:300 --tile 2049 --view 0,0,3000,3000")
within_least("deep.pgm blur:40 invert blur:130 --tile 700 --view 0,0,2973,2012")

# The limit covers every channel.
new_canvas("layer.pam", 3000, 3000, "RGB_ALPHA", white=65535)
within_least("layer.pam blur:300 threshold:9")
within_least("layer.pam blur:1152 --tile 513 --select 1539,1539,513,513")
within_least("layer.pam blur:300 --tile 2049 --view 0,0,3000,3000")
for limit in [24576, 40960]:
    within(limit, f"layer.pam invert blur:130 invert sharpen:9 {scattered}")

# Each channel of a tiny tile has lists of its own, and this border keeps them all alive.
within_least("layer.pam blur:150 --tile 1 --select 200,200,1,1")
within_least("deep.pgm blur:150 --tile 1 --select 200,200,1,1")

# With just one row, the rows of scratch space are most of the job.
new_canvas("strip.pam", 2000000, 1, "GRAYSCALE_ALPHA", white=65535)
within_least("strip.pam blur:9 --tile 2000000 --view 0,0,1,1")
new_canvas("strip.pam", 2000000, 1, "RGB_ALPHA", white=65535)
within_least("strip.pam threshold:9 --tile 2000000")

# Feathering has to fit in the room of a job without it. A gray strip has the least to spare.
new_canvas("strip.pam", 2000000, 1, "GRAYSCALE", white=65535)
within_least("strip.pam invert --tile 2000000 --select 1,0,2000000,1 --feather 1000")
within_least("large.pgm invert --mask mask.pgm --feather 1000")
within_least("layer.pam blur:1 --tile 2049 --select 9,9,2900,2900 --view 0,0,1,1 --feather 1000")
for limit in [14336, 20480, 40960]:
    within(limit, f"deep.pgm invert blur:130 invert sharpen:9 {scattered} --feather 1000")

# A paint program may describe a selection by thousands of rectangles.
new_canvas("small.pgm", 2, 2)
within_least(f"small.pgm invert {select([(0, 0, 1, 1)] * 30000)}")
within_least("small.pgm" + " invert" * 50000)
