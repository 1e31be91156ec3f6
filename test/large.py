#!/usr/bin/env python3
# Runs the built program on a canvas that's larger than the memory it may use.
import os, signal, time
from pathlib import Path
from shutil import copy
from helpers import (
    apply_within, expect_end, expect_success, new_canvas, run, run_within, start, start_held_job)

def expect_same(first, second):
    assert Path(first).read_bytes() == Path(second).read_bytes(), f"{first} and {second} differ"

def cancel(process):
    process.terminate()
    expect_end(process, -signal.SIGTERM, "canceled, and the canvas is unchanged")

new_canvas("original", 4096, 4096, white=65535)
stack = "blur:40 blur:40 sharpen:3:150 --select 100,7,3900,4000"
view = "--view 2000,2000,600,400"

# One tile is the whole image in one pass.
in_one_pass = "--tile 4096 --memory 1G"
copy("original", "whole.pgm")
expect_success(run(f"apply whole.pgm {stack} {in_one_pass}"))

# Without its limit, this job would take about twice as much.
copy("original", "tiled.pgm")
with open("out", "w") as out:
    expect_success(apply_within(24 * 1024, f"tiled.pgm {stack} --tile 500 {view}", stdout=out))

expect_same("whole.pgm", "tiled.pgm")
lines = Path("out").read_text().splitlines()
assert lines[0].startswith("preview ") and lines[-1] == "applied"

expect_success(run_within(24 * 1024, "undo tiled.pgm"))
expect_same("original", "tiled.pgm")

# The widest feathering reaches across many tiles.
feathered = f"{stack} --select 0,0,150,4096 --feather 1000"
copy("original", "whole.pgm")
expect_success(run(f"apply whole.pgm {feathered} {in_one_pass} --workers 1"))
expect_success(apply_within(24 * 1024, f"tiled.pgm {feathered} {view}"))
expect_same("whole.pgm", "tiled.pgm")
expect_success(run("undo tiled.pgm"))
expect_same("original", "tiled.pgm")

# The same goes for a layer, with all of its channels.
new_canvas("layer", 4096, 4096, "RGB_ALPHA")
copy("layer", "whole.pam")
copy("layer", "tiled.pam")
expect_success(run(f"apply whole.pam {stack} {in_one_pass}"))
expect_success(apply_within(48 * 1024, f"tiled.pam {stack} --tile 500 {view}"))
expect_same("whole.pam", "tiled.pam")
expect_success(run_within(24 * 1024, "undo tiled.pam"))
expect_same("layer", "tiled.pam")

cancel(start_held_job(f"tiled.pgm {stack}"))
expect_same("original", "tiled.pgm")
assert os.listdir("tiled.pgm.tilejob") == []

# Just planning this job would take minutes, and a signal stops that too.
planning = start("apply tiled.pgm blur:200 --tile 1")
time.sleep(1)
cancel(planning)
