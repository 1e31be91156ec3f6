#!/bin/sh
# Changes a real canvas from another program while the built program, $PROGRAM, is filtering it.
set -eu

python3 - "$PROGRAM" <<'END'
import mmap, os, subprocess, sys

def expect_job_gives_way(change):
    # The previews fill the pipe, so the job is still running when the change is made.
    job = subprocess.Popen(
        [sys.argv[1], "apply", "c.pgm", "invert", "--view", "0,0,1024,1024"],
        stdout=subprocess.PIPE, stderr=subprocess.PIPE)
    job.stdout.read(1)
    change()
    changed = open("c.pgm", "rb").read(), os.stat("c.pgm").st_mode
    _, message = job.communicate()
    assert job.returncode == 1, f"exit code {job.returncode}"
    assert b"another program changed the canvas" in message, message
    assert (open("c.pgm", "rb").read(), os.stat("c.pgm").st_mode) == changed
    assert os.listdir("c.pgm.tilejob") == []

with open("c.pgm", "wb") as canvas:
    canvas.write(b"P5 1024 1024 255\n" + bytes(1024 * 1024))

# A paint program maps its canvas. Only its first write to a page moves the file's times.
with open("c.pgm", "r+b") as canvas, mmap.mmap(canvas.fileno(), 0) as pixels:
    def paint(shade):
        pixels[100] = shade

    paint(1)
    expect_job_gives_way(lambda: paint(2))

os.chmod("c.pgm", 0o644)
expect_job_gives_way(lambda: os.chmod("c.pgm", 0o600))
END
