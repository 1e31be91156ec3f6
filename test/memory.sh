#!/bin/sh
# Compares the real memory use of the built program, $PROGRAM, with its limit.
set -eu

# This has to be GNU time. Python would report its own size for a child that's smaller.
if ! env time -f %M -o peak true 2> err; then
  echo 'GNU time is needed to measure memory' > "$SKIP_FILE"
  exit 0
fi

# Each thread has memory of its own, so every machine is given more cores than a tight job can use.
export STET_CORES=8
program_kilobytes=3072

# Runs a job with a limit of this many kilobytes, and fails if its resident memory goes over.
within() {
  limit=$1
  shift
  env time -f %M -o peak "$PROGRAM" apply "$@" --memory "${limit}K" > /dev/null
  if [ "$(cat peak)" -gt $((limit + program_kilobytes)) ]; then
    echo "$(echo "$*" | cut -c 1-100): used $(cat peak)K with a limit of ${limit}K"
    exit 1
  fi
  rm -r "$1.tilejob"
}

is_accepted() {
  tried=$1
  shift
  "$PROGRAM" plan "$@" --memory "${tried}K" > /dev/null 2> err && return
  grep -q 'needs at least' err || { cat err; exit 1; }
  return 1
}

# Runs a job with the least memory that it accepts. The first figure is enough but may be too high,
# so this searches below it.
within_least() {
  refused=1
  if is_accepted "$refused" "$@"; then exit 1; fi
  least=$(tr -cd 0-9 < err)
  is_accepted "$least" "$@"
  while [ $((least - refused)) -gt 1 ]; do
    middle=$(((refused + least) / 2))
    if is_accepted "$middle" "$@"; then least=$middle; else refused=$middle; fi
  done
  within "$least" "$@"
}

{ printf 'P5 8000 6000 255\n'; head -c 48000000 /dev/urandom; } > large.pgm
{ printf 'P5 8000 6000 255\n'; head -c 48000000 /dev/urandom | tr '\200-\377' '\0'; } > mask.pgm
{ printf 'P5 3000 3000 65535\n'; head -c 18000000 /dev/urandom; } > deep.pgm

within_least large.pgm blur:300
within_least large.pgm blur:50 --mask mask.pgm
within_least large.pgm invert

# A wide job chooses larger tiles as its limit makes room for them.
for kilobytes in 16384 40960 131072; do
  within "$kilobytes" large.pgm blur:300
done
within 262144 large.pgm blur:3000

# The allocator rounds up these tiles' rows, and their window's, by the most.
within_least large.pgm blur:2816 --tile 513 --select 3591,2565,513,513

# Tiles of many widths use every size of block, on as many workers as each limit allows.
scattered=$(awk 'BEGIN {
  for (i = 1; i <= 200; i++) {
    printf "--select=%d,%d,%d,%d ", i * 733 % 3000, i * 397 % 3000, i * 89 % 400 + 1, i * 53 % 400 + 1
  }
}')
within_least deep.pgm invert blur:130 invert sharpen:9 $scattered
for kilobytes in 14336 20480 40960 65536; do
  within "$kilobytes" deep.pgm invert blur:130 invert sharpen:9 $scattered
done
within_least deep.pgm blur:40 invert blur:130 --tile 700 $scattered

# Previews of large tiles come after those tiles' scratch space has been freed.
within_least deep.pgm blur:300 --tile 2049 --view 0,0,3000,3000
within_least deep.pgm blur:40 invert blur:130 --tile 700 --view 0,0,2973,2012

# The limit covers every channel.
layer() {
  printf 'P7\nWIDTH %s\nHEIGHT %s\nDEPTH %s\nMAXVAL 65535\nTUPLTYPE %s\nENDHDR\n' "$@"
  head -c $(($1 * $2 * $3 * 2)) /dev/urandom
}

layer 3000 3000 4 RGB_ALPHA > layer.pam
within_least layer.pam blur:300 threshold:9
within_least layer.pam blur:1152 --tile 513 --select 1539,1539,513,513
within_least layer.pam blur:300 --tile 2049 --view 0,0,3000,3000
for kilobytes in 24576 40960; do
  within "$kilobytes" layer.pam invert blur:130 invert sharpen:9 $scattered
done

# Each channel of a tiny tile has lists of its own, and this border keeps them all alive.
within_least layer.pam blur:150 --tile 1 --select 200,200,1,1
within_least deep.pgm blur:150 --tile 1 --select 200,200,1,1

# With just one row, the rows of scratch space are most of the job.
layer 2000000 1 2 GRAYSCALE_ALPHA > strip.pam
within_least strip.pam blur:9 --tile 2000000 --view 0,0,1,1
layer 2000000 1 4 RGB_ALPHA > strip.pam
within_least strip.pam threshold:9 --tile 2000000

# Feathering has to fit in the room of a job without it. A gray strip has the least to spare.
layer 2000000 1 1 GRAYSCALE > strip.pam
within_least strip.pam invert --tile 2000000 --select 1,0,2000000,1 --feather 1000
within_least large.pgm invert --mask mask.pgm --feather 1000
within_least layer.pam blur:1 --tile 2049 --select 9,9,2900,2900 --view 0,0,1,1 --feather 1000
for kilobytes in 14336 20480 40960; do
  within "$kilobytes" deep.pgm invert blur:130 invert sharpen:9 $scattered --feather 1000
done

# A paint program may describe a selection by thousands of rectangles.
printf 'P5 2 2 255\nAAAA' > small.pgm
within_least small.pgm invert $(yes -- --select=0,0,1,1 | head -n 30000)
within_least small.pgm $(yes invert | head -n 50000)
