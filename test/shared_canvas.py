#!/usr/bin/env python3
# Changes a real canvas from another program while the built program is filtering it.
import mmap, os
from pathlib import Path
from helpers import expect_end, flat, new_canvas, start_held_job

def contents_and_mode():
    return Path("c.pgm").read_bytes(), os.stat("c.pgm").st_mode

def expect_job_gives_way(change):
    job = start_held_job("c.pgm invert")
    change()
    changed = contents_and_mode()
    expect_end(job, 1, "another program changed the canvas")
    assert contents_and_mode() == changed and os.listdir("c.pgm.tilejob") == []

new_canvas("c.pgm", 1024, 1024, fill=flat(0))

# A paint program maps its canvas. Only its first write to a page moves the file's times.
with open("c.pgm", "r+b") as canvas, mmap.mmap(canvas.fileno(), 0) as pixels:
    def paint(shade):
        pixels[100] = shade

    paint(1)
    expect_job_gives_way(lambda: paint(2))

os.chmod("c.pgm", 0o644)
expect_job_gives_way(lambda: os.chmod("c.pgm", 0o600))
