# What the scripts in test/ and slow/ share. Each of them runs in an empty folder, with the built
# program's path in PROGRAM. A command line is one string, which is split at its spaces.
import functools, os, re, subprocess
from pathlib import Path
from subprocess import DEVNULL, PIPE

# What the program itself may take, on top of a job's limit.
program_kilobytes = 3072

depths = {"PGM": 1, "GRAYSCALE": 1, "GRAYSCALE_ALPHA": 2, "RGB": 3, "RGB_ALPHA": 4}

# `kind` is PGM or a PAM's tuple type, and `fill` returns as many bytes as it's asked for.
def canvas_bytes(width, height, kind="PGM", white=255, fill=os.urandom):
    if kind == "PGM":
        header = f"P5 {width} {height} {white}\n"
    else:
        header = (f"P7\nWIDTH {width}\nHEIGHT {height}\nDEPTH {depths[kind]}\nMAXVAL {white}\n"
                  f"TUPLTYPE {kind}\nENDHDR\n")

    return header.encode() + fill(width * height * depths[kind] * (1 if white < 256 else 2))

def new_canvas(path, *shape, **details):
    Path(path).write_bytes(canvas_bytes(*shape, **details))

# A fill of one shade.
def flat(shade):
    return lambda size: bytes([shade]) * size

def select(rectangles):
    return " ".join(f"--select={x},{y},{width},{height}" for x, y, width, height in rectangles)

def arguments(command):
    return [os.environ["PROGRAM"], *command.split()]

def start(command, stdout=DEVNULL, **options):
    return subprocess.Popen(arguments(command), stdout=stdout, stderr=PIPE, **options)

def run(command, stdout=DEVNULL, under=(), **options):
    return subprocess.run(
        [*under, *arguments(command)], stdout=stdout, stderr=PIPE, text=True, **options)

def expect_success(result):
    assert result.returncode == 0, f"exit code {result.returncode}: {result.stderr}"

# Returns the limit that a refusal names, in K, or None if the run wasn't refused for memory.
def figure_in(result):
    found = re.search(r"needs at least --memory (\d+)K", result.stderr)
    return int(found[1]) if found else None

# This has to be GNU time. Python would report its own size for a child that's smaller.
gnu_time = ["env", "time", "-f", "%M", "-o", "peak"]

# If it can't, the script is reported as skipped.
@functools.cache
def can_measure():
    if subprocess.run([*gnu_time, "true"], stderr=DEVNULL).returncode == 0:
        return True

    Path(os.environ["SKIP_FILE"]).write_text("GNU time is needed to measure memory\n")
    return False

# Like `run`, but a command that succeeds has to have stayed within a limit of this many K.
def run_within(limit, command, **options):
    if not can_measure():
        return run(command, **options)

    result = run(command, under=gnu_time, **options)
    if result.returncode == 0:
        peak = int(Path("peak").read_text())
        assert peak <= limit + program_kilobytes, f"{command[:100]}: used {peak}K of {limit}K"

    return result

def apply_within(limit, job, **options):
    return run_within(limit, f"apply {job} --memory {limit}K", **options)

# Starts a job whose previews fill the pipe, so that it's still running until its output is read.
def start_held_job(job, **options):
    process = start(f"apply {job} --view 0,0,1000000,1000000", stdout=PIPE, **options)
    process.stdout.read(1)
    return process

# Lets a job go on to its end. An exit by a signal is that signal's number, negated.
def expect_end(process, exit_code, message=""):
    said = process.communicate()[1].decode()
    assert process.returncode == exit_code and message in said, f"{process.returncode}: {said}"
