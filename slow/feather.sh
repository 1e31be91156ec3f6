#!/bin/sh
# Times the built program, $PROGRAM, with --feather 100 against two more blurs, and cancels the
# widest feathering. It runs in an empty folder, on an idle machine.
set -eu

python3 - "$PROGRAM" <<'END'
import os, shutil, signal, subprocess, sys, time

def start(original, job):
    shutil.rmtree("canvas.tilejob", ignore_errors=True)
    shutil.copy(original, "canvas")
    os.sync()
    return subprocess.Popen(
        [sys.argv[1], "apply", "canvas", *job.split()],
        stdout=subprocess.DEVNULL, stderr=subprocess.DEVNULL)

def seconds_to_end(process, exit_code):
    began = time.monotonic()
    assert process.wait() == exit_code
    return time.monotonic() - began

def best_seconds(original, job):
    return min(seconds_to_end(start(original, job), 0) for _ in range(3))

with open("gray", "wb") as gray, open("color", "wb") as color:
    gray.write(b"P5 8000 6000 255\n" + os.urandom(48_000_000))
    color.write(b"P7\nWIDTH 8000\nHEIGHT 6000\nDEPTH 4\nMAXVAL 255\n")
    color.write(b"TUPLTYPE RGB_ALPHA\nENDHDR\n" + os.urandom(192_000_000))

with open("speckles", "wb") as mask:
    mask.write(b"P5 8000 6000 3\n" + os.urandom(48_000_000).translate(bytes([0, 1, 2, 3] * 64)))

# With all but the first, nearly every pixel has to be mixed.
selections = {
    "one rectangle": "--select 100,100,7800,5800",
    "a speckled mask": "--mask speckles",
    "thin columns": " ".join(f"--select={x},0,1,6000" for x in range(8000) if x % 4),
    "30,000 runs": " ".join(f"--select={i % 5 * 1600},{i // 5},{1200 + i % 400},{1 + i % 2}"
                            for i in range(30000) if i // 5 % 16 > 1),
}

for original, memory in [("gray", "256M"), ("color", "1G")]:
    for name, selection in selections.items():
        job = f"blur:9 {selection} --memory {memory}"
        plain = best_seconds(original, job)
        feathered = best_seconds(original, f"{job} --feather 100")
        blurred = best_seconds(original, f"blur:9 blur:9 {job}")
        print(f"{original}, {name}: {plain:.2f} s, feathered {feathered:.2f} s,",
              f"with two more blurs {blurred:.2f} s")
        assert feathered <= 1.25 * blurred

for tile in [256, 8000]:
    job = f"invert --mask speckles --feather 1000 --tile {tile} --memory 2G"
    whole = best_seconds("color", job)
    waits = []
    for tenths in range(1, 8):
        process = start("color", job)
        time.sleep(whole * tenths / 10)
        process.terminate()
        waits.append(seconds_to_end(process, -signal.SIGTERM))

    print(f"{job}: {whole:.1f} s, a cancel {max(waits):.2f} s")
    assert max(waits) < 0.5
END
