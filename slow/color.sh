#!/bin/sh
# Times the built program, $PROGRAM, on RGB_ALPHA against gray, and cancels it. It runs in an empty
# folder, on an idle machine.
set -eu

python3 - "$PROGRAM" <<'END'
import os, shutil, signal, subprocess, sys, time

def start(original, job, megabytes):
    shutil.rmtree("canvas.tilejob", ignore_errors=True)
    shutil.copy(original, "canvas")
    os.sync()
    return subprocess.Popen(
        [sys.argv[1], "apply", "canvas", *job.split(), "--memory", f"{megabytes}M"],
        stdout=subprocess.DEVNULL, stderr=subprocess.DEVNULL)

def seconds_to_end(process, exit_code):
    began = time.monotonic()
    assert process.wait() == exit_code
    return time.monotonic() - began

for white, size in [(255, 1), (65535, 2)]:
    with open("gray", "wb") as gray, open("color", "wb") as color:
        gray.write(f"P5 8000 6000 {white}\n".encode() + os.urandom(48_000_000 * size))
        color.write(f"P7\nWIDTH 8000\nHEIGHT 6000\nDEPTH 4\nMAXVAL {white}\n".encode())
        color.write(b"TUPLTYPE RGB_ALPHA\nENDHDR\n" + os.urandom(192_000_000 * size))

    for job in ["threshold:99", "sharpen:3 " + "blur:40 " * 3, "blur:3000", "blur:1500 " * 3]:
        gray = seconds_to_end(start("gray", job, 256), 0)
        color = seconds_to_end(start("color", job, 1024), 0)

        waits = []
        for tenths in range(1, 6):
            process = start("color", job, 1024)
            time.sleep(color * tenths / 10)
            process.terminate()
            waits.append(seconds_to_end(process, -signal.SIGTERM))

        print(f"{white} {job}: {color:.1f} s against {gray:.1f} s, a cancel {max(waits):.2f} s")
        assert color <= 6 * gray and max(waits) < 0.5
END
