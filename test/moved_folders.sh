#!/bin/sh
# Moves a real canvas's folders while the built program, $PROGRAM, is filtering it.
set -eu

python3 - "$PROGRAM" <<'END'
import os, pathlib, subprocess, sys

def canvas(shade):
    return b"P5 1024 1024 255\n" + bytes([shade]) * (1024 * 1024)

def holds(path, shade):
    return pathlib.Path(path).read_bytes() == canvas(shade)

def new_canvas(folder):
    os.mkdir(folder)
    pathlib.Path(folder, "c.pgm").write_bytes(canvas(10))

def shell(line):
    subprocess.run(["sh", "-ec", line], check=True, stdout=subprocess.DEVNULL)

# The previews fill the pipe, so the job is still running until its output is read.
def start(path, stack, folder="."):
    job = subprocess.Popen(
        [sys.argv[1], "apply", path, stack, "--view", "0,0,1024,1024"],
        cwd=folder, stdout=subprocess.PIPE, stderr=subprocess.PIPE)
    job.stdout.read(1)
    return job

def expect_gives_way(job):
    _, message = job.communicate()
    assert job.returncode == 1, f"exit code {job.returncode}"
    assert b"was moved or replaced" in message, message

# The records are trashed, and a second job makes a draft where the first one's was.
new_canvas("trashed")
first = start("trashed/c.pgm", "invert")
shell("mv trashed/c.pgm.tilejob trash")
second = start("trashed/c.pgm", "threshold:0")
expect_gives_way(first)
assert holds("trashed/c.pgm", 10) and os.listdir("trash") == []
second.communicate()
assert second.returncode == 0 and holds("trashed/c.pgm", 255)
shell('"$PROGRAM" undo trashed/c.pgm')
assert holds("trashed/c.pgm", 10)

# The job's path comes to lead to a copy of its folder, which has a change of its own.
new_canvas("art")
new_canvas("v1")
os.symlink("v1", "current")
for path, swap in [
    ("art/c.pgm", "mv art art.old; cp -r art.old art"),
    ("current/c.pgm", "cp -r v1 v2; ln -sfn v2 current"),
]:
    job = start(path, "threshold:0")
    shell(f'{swap}; "$PROGRAM" apply {path} invert')
    expect_gives_way(job)
    assert holds(path, 245)
    shell(f'"$PROGRAM" undo {path}')
    assert holds(path, 10)

assert holds("art.old/c.pgm", 10) and holds("v1/c.pgm", 10)

# The job is running inside the folder that's moved.
new_canvas("inside")
job = start("c.pgm", "invert", "inside")
shell("mv inside elsewhere")
expect_gives_way(job)
assert holds("elsewhere/c.pgm", 10) and os.listdir("elsewhere/c.pgm.tilejob") == []
END
