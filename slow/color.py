#!/usr/bin/env python3
# Times the built program on RGB_ALPHA against gray, and cancels it.
from timing import new_canvas, seconds_to_run, slowest_cancel

for white in [255, 65535]:
    new_canvas("gray", 8000, 6000, white=white)
    new_canvas("color", 8000, 6000, "RGB_ALPHA", white=white)
    for job in ["threshold:99", "sharpen:3 " + "blur:40 " * 3, "blur:3000", "blur:1500 " * 3]:
        gray = seconds_to_run("gray", f"{job} --memory 256M")
        color = seconds_to_run("color", f"{job} --memory 1G")
        cancel = slowest_cancel("color", f"{job} --memory 1G", color)
        print(f"{white} {job}: {color:.1f} s against {gray:.1f} s, a cancel {cancel:.2f} s")
        assert color <= 6 * gray and cancel < 0.5
