#!/bin/sh
# Runs the built program, $PROGRAM, on a canvas that's larger than the memory it may use.
set -eu

# Runs the program, and fails if its peak resident memory is over the first argument.
within_megabytes() {
  python3 - "$PROGRAM" "$@" <<'END'
import resource, subprocess, sys
program, limit, *arguments = sys.argv[1:]
subprocess.run([program, *arguments], check=True)
peak = resource.getrusage(resource.RUSAGE_CHILDREN).ru_maxrss
megabytes = peak / (1 << 20 if sys.platform == "darwin" else 1 << 10)
if megabytes > int(limit):
    sys.exit(f"it used {megabytes:.1f} MB, which is over {limit} MB")
END
}

{ printf 'P5 4096 4096 65535\n'; head -c 33554432 /dev/urandom; } > original
stack='blur:40 blur:40 sharpen:3:150 --select 100,7,3900,4000'

# One tile is the whole image in one pass.
cp original whole.pgm
"$PROGRAM" apply whole.pgm $stack --tile 4096 --memory 1G > out

# Without its limit, this job would take about twice as much. The program itself may add 3 MB.
cp original tiled.pgm
within_megabytes 27 apply tiled.pgm $stack --tile 500 --memory 24M --view 2000,2000,600,400 > out
cmp whole.pgm tiled.pgm
[ "$(head -c 8 out)" = 'preview ' ]
[ "$(tail -n 1 out)" = applied ]

within_megabytes 27 undo tiled.pgm > out
cmp original tiled.pgm

# The widest feathering reaches across many tiles.
feathered="$stack --select 0,0,150,4096 --feather 1000"
cp original whole.pgm
"$PROGRAM" apply whole.pgm $feathered --tile 4096 --memory 1G --workers 1 > out
within_megabytes 27 apply tiled.pgm $feathered --memory 24M --view 2000,2000,600,400 > out
cmp whole.pgm tiled.pgm
"$PROGRAM" undo tiled.pgm > out
cmp original tiled.pgm

# The same goes for a layer, with all of its channels.
printf 'P7\nWIDTH 4096\nHEIGHT 4096\nDEPTH 4\nMAXVAL 255\nTUPLTYPE RGB_ALPHA\nENDHDR\n' > layer
head -c 67108864 /dev/urandom >> layer
cp layer whole.pam
cp layer tiled.pam
"$PROGRAM" apply whole.pam $stack --tile 4096 --memory 1G > out
within_megabytes 51 apply tiled.pam $stack --tile 500 --memory 48M --view 2000,2000,600,400 > out
cmp whole.pam tiled.pam
within_megabytes 27 undo tiled.pam > out
cmp layer tiled.pam

# The previews fill the pipe, so the job is still running when the signal comes.
mkfifo pipe
"$PROGRAM" apply tiled.pgm $stack --view 0,0,4096,4096 > pipe 2> err &
job=$!
exec 3< pipe
head -c 8 <&3 > out
kill -TERM "$job"
cat <&3 > out
code=0
wait "$job" || code=$?
[ "$code" = 143 ]
grep -q 'canceled, and the canvas is unchanged' err
cmp original tiled.pgm
[ -z "$(ls tiled.pgm.tilejob)" ]

# Just planning this job would take minutes, and a signal stops that too.
"$PROGRAM" apply tiled.pgm blur:200 --tile 1 > out 2> err &
job=$!
sleep 1
kill -TERM "$job"
code=0
wait "$job" || code=$?
[ "$code" = 143 ]
grep -q 'canceled, and the canvas is unchanged' err
