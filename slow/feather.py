#!/usr/bin/env python3
# Times the built program with --feather 100 against two more blurs, and cancels the widest
# feathering.
import os
from timing import new_canvas, seconds_to_run, select, slowest_cancel

def best_seconds(original, job):
    return min(seconds_to_run(original, job) for _ in range(3))

def speckles(size):
    return os.urandom(size).translate(bytes([0, 1, 2, 3] * 64))

new_canvas("gray", 8000, 6000)
new_canvas("color", 8000, 6000, "RGB_ALPHA")
new_canvas("speckles", 8000, 6000, white=3, fill=speckles)

# With all but the first, nearly every pixel has to be mixed.
selections = {
    "one rectangle": "--select 100,100,7800,5800",
    "a speckled mask": "--mask speckles",
    "thin columns": select((x, 0, 1, 6000) for x in range(8000) if x % 4),
    "30,000 runs": select((i % 5 * 1600, i // 5, 1200 + i % 400, 1 + i % 2)
                          for i in range(30000) if i // 5 % 16 > 1),
}

for original, memory in [("gray", "256M"), ("color", "1G")]:
    for name, selection in selections.items():
        job = f"blur:9 {selection} --memory {memory}"
        plain = best_seconds(original, job)
        feathered = best_seconds(original, f"{job} --feather 100")
        blurred = best_seconds(original, f"blur:9 blur:9 {job}")
        print(f"{original}, {name}: {plain:.2f} s, feathered {feathered:.2f} s,",
              f"with two more blurs {blurred:.2f} s")
        assert feathered <= 1.25 * blurred

for tile in [256, 8000]:
    job = f"invert --mask speckles --feather 1000 --tile {tile} --memory 2G"
    whole = best_seconds("color", job)
    cancel = slowest_cancel("color", job, whole, last_tenth=7)
    print(f"{job}: {whole:.1f} s, a cancel {cancel:.2f} s")
    assert cancel < 0.5
