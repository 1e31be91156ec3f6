#!/bin/sh
# Compares the real memory use of the built program, $PROGRAM, with its limit, for selections whose
# tiles have many widths.
set -eu

# This has to be GNU time. Python would report its own size for a child that's smaller.
if ! env time -f %M -o peak true 2> err; then
  echo 'GNU time is needed to measure memory' > "$SKIP_FILE"
  exit 0
fi

python3 - "$PROGRAM" <<'END'
import random, re, shutil, subprocess, sys

program_kilobytes = 3072
over = []

def new_canvas(width, height, depth):
    kind = ["GRAYSCALE", "GRAYSCALE_ALPHA", "RGB", "RGB_ALPHA"][depth - 1]
    with open("c.pam", "wb") as canvas:
        canvas.write(f"P7\nWIDTH {width}\nHEIGHT {height}\nDEPTH {depth}\nMAXVAL 255\n".encode())
        canvas.write(f"TUPLTYPE {kind}\nENDHDR\n".encode())
        canvas.truncate(canvas.tell() + width * height * depth)

# Runs a job with a limit of this many kilobytes, or if it's refused, with the one that it names.
def measure(job, rectangles, limit):
    def run():
        return subprocess.run(
            ["time", "-f", "%M", "-o", "peak", sys.argv[1], "apply", "c.pam", *job.split(),
             f"--memory={limit}K", *(f"--select={x},{y},{w},{h}" for x, y, w, h in rectangles)],
            stdout=subprocess.DEVNULL, stderr=subprocess.PIPE, text=True)

    result = run()
    if figure := re.search(r"needs at least --memory (\d+)K", result.stderr):
        limit = int(figure[1])
        result = run()

    assert result.returncode == 0, result.stderr
    shutil.rmtree("c.pam.tilejob")
    peak = int(open("peak").read())
    if peak > limit + program_kilobytes:
        over.append(f"{job}, with {len(rectangles)} rectangles: {peak}K with a limit of {limit}K")

def dabs(side):
    return [(i * 733 % 8000, i * 397 % 6000, i * 89 % side + 1, i * 53 % side + 1)
            for i in range(1, 501)]

new_canvas(8000, 6000, 4)
measure("sharpen:1 invert blur:250 --tile 156", dabs(20), 12 * 1024)
new_canvas(8000, 6000, 1)
measure("sharpen:1 invert sharpen:1 blur:300", dabs(200), 9 * 1024)

# Each of these is about as hard as the hardest, so rows of every width fill the limit in turn.
def shapes(tile):
    widths = [int(tile * 2 ** -random.uniform(0, 5)) for _ in range(160)]
    return [(i % 8 * tile, i // 8 * tile, width, min(tile, 30_000 // (width + 18)))
            for i, width in enumerate(widths)]

# Each border makes another width, so a few rectangles are enough, or even one.
def columns(tile):
    return [(i * tile * 4 // 3, 0, int(tile * 0.7 ** i), 20 * tile) for i in range(6)]

def line(tile):
    return [(tile // 2, 0, 1, 20 * tile)]

random.seed(1)
for draw, filters, limit in 2 * [(shapes, 4, 4096), (columns, 6, 4096), (line, 30, 4096)] + [
    (shapes, 4, 13 * 1024),
    (shapes, 4, 32 * 1024),
]:
    tile = random.randint(300, 600)
    stack = " ".join(f"blur:{random.randint(1, 12)}" for _ in range(filters))
    new_canvas(8 * tile, 20 * tile, random.randint(3, 4))
    measure(f"{stack} --tile {tile} --feather {random.choice([0, 30])}", draw(tile), limit)

if over:
    sys.exit("these went over their limits:\n" + "\n".join(over))
END
