#!/usr/bin/env python3
# Times the built program on wide blurs, and cancels them.
import filecmp, os
from timing import new_canvas, seconds_to_run, slowest_cancel

new_canvas("gray", 8000, 6000)
for job in ["blur:3000", "blur:1500 " * 3, "blur:2000 " * 3 + "--memory 300M"]:
    given = seconds_to_run("gray", f"{job} --tile 1000")
    os.rename("canvas", "given")
    chosen = seconds_to_run("gray", job)
    assert filecmp.cmp("given", "canvas", shallow=False)

    cancel = slowest_cancel("gray", job, chosen)
    print(f"{job}: {chosen:.1f} s against {given:.1f} s, and a cancel took {cancel:.2f} s")
    assert chosen <= 2 * given and cancel < 0.75
