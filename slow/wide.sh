#!/bin/sh
# Times the built program, $PROGRAM, on wide blurs. It runs in an empty folder, on an idle machine.
set -eu

{ printf 'P5 8000 6000 255\n'; head -c 48000000 /dev/urandom; } > original

python3 - "$PROGRAM" <<'END'
import filecmp, shutil, signal, subprocess, sys, time

def start(name, job):
    shutil.rmtree(f"{name}.tilejob", ignore_errors=True)
    shutil.copy("original", name)
    return subprocess.Popen(
        [sys.argv[1], "apply", name, *job.split()],
        stdout=subprocess.DEVNULL, stderr=subprocess.DEVNULL)

def seconds_to_end(process, exit_code):
    began = time.monotonic()
    assert process.wait() == exit_code
    return time.monotonic() - began

for job in ["blur:3000", "blur:1500 " * 3, "blur:2000 " * 3 + "--memory 300M"]:
    given = seconds_to_end(start("given.pgm", f"{job} --tile 1000"), 0)
    chosen = seconds_to_end(start("chosen.pgm", job), 0)
    assert filecmp.cmp("given.pgm", "chosen.pgm", shallow=False)

    waits = []
    for tenths in range(1, 6):
        process = start("canceled.pgm", job)
        time.sleep(chosen * tenths / 10)
        process.terminate()
        waits.append(seconds_to_end(process, -signal.SIGTERM))

    print(f"{job}: {chosen:.1f} s against {given:.1f} s, and a cancel took {max(waits):.2f} s")
    assert chosen <= 2 * given and max(waits) < 0.75
END
