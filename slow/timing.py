# What the scripts in slow/ share. They're run by hand, on an idle machine.
import os, shutil, signal, sys, time
from pathlib import Path

sys.path.append(str(Path(__file__).resolve().parent.parent / "test"))
from helpers import expect_end, new_canvas, select, start

# Starts a job on a fresh copy of `original`, which is called "canvas".
def start_on_copy(original, job):
    shutil.rmtree("canvas.tilejob", ignore_errors=True)
    shutil.copy(original, "canvas")
    os.sync()
    return start(f"apply canvas {job}")

def seconds_to_end(process, exit_code):
    began = time.monotonic()
    expect_end(process, exit_code)
    return time.monotonic() - began

def seconds_to_run(original, job):
    return seconds_to_end(start_on_copy(original, job), 0)

# Cancels a job that takes `seconds` after one tenth of that, then two, and so on up to
# `last_tenth`. Returns the longest that it took to end.
def slowest_cancel(original, job, seconds, last_tenth=5):
    waits = []
    for tenths in range(1, last_tenth + 1):
        process = start_on_copy(original, job)
        time.sleep(seconds * tenths / 10)
        process.terminate()
        waits.append(seconds_to_end(process, -signal.SIGTERM))

    return max(waits)
