#!/usr/bin/env python3
# Moves a real canvas's folders while the built program is filtering it.
import os, subprocess
from pathlib import Path
from helpers import canvas_bytes, expect_end, flat, new_canvas, start_held_job

def new_folder(name):
    os.mkdir(name)
    new_canvas(f"{name}/c.pgm", 1024, 1024, fill=flat(10))

def holds(path, shade):
    return Path(path).read_bytes() == canvas_bytes(1024, 1024, fill=flat(shade))

def shell(line):
    subprocess.run(["sh", "-ec", line], check=True, stdout=subprocess.DEVNULL)

def expect_gives_way(job):
    expect_end(job, 1, "was moved or replaced")

# The records are trashed, and a second job makes a draft where the first one's was.
new_folder("trashed")
first = start_held_job("trashed/c.pgm invert")
shell("mv trashed/c.pgm.tilejob trash")
second = start_held_job("trashed/c.pgm threshold:0")
expect_gives_way(first)
assert holds("trashed/c.pgm", 10) and os.listdir("trash") == []
expect_end(second, 0)
assert holds("trashed/c.pgm", 255)
shell('"$PROGRAM" undo trashed/c.pgm')
assert holds("trashed/c.pgm", 10)

# The job's path comes to lead to a copy of its folder, which has a change of its own.
new_folder("art")
new_folder("v1")
os.symlink("v1", "current")
for path, swap in [
    ("art/c.pgm", "mv art art.old; cp -r art.old art"),
    ("current/c.pgm", "cp -r v1 v2; ln -sfn v2 current"),
]:
    job = start_held_job(f"{path} threshold:0")
    shell(f'{swap}; "$PROGRAM" apply {path} invert')
    expect_gives_way(job)
    assert holds(path, 245)
    shell(f'"$PROGRAM" undo {path}')
    assert holds(path, 10)

assert holds("art.old/c.pgm", 10) and holds("v1/c.pgm", 10)

# The job is running inside the folder that's moved.
new_folder("inside")
job = start_held_job("c.pgm invert", cwd="inside")
shell("mv inside elsewhere")
expect_gives_way(job)
assert holds("elsewhere/c.pgm", 10) and os.listdir("elsewhere/c.pgm.tilejob") == []
