# Reviews

## 2027-01-07, at c3fe6be

I found no wrong pixel, and no damaged canvas or history. I tried these with the built program, on four cores:

- 4,000 random jobs against a separate model, checking the file, the previews and undo. They covered every format, odd headers, masks, rectangles, feathering, tile sizes and the limits that refusals named.
- The real memory use of about 2,000 larger jobs, and speed and cancels on 8000x6000.
- 1,200 jobs and undos that got a signal or a kill at a random moment, and six jobs and then seven undos at once.
- A canvas that was replaced or cut short during a job, odd file names and options, stray files among the records, and output that was closed, full or slow.

### Bugs, worst first

The examples use these:

    { printf 'P5 8000 6000 255\n'; head -c 48000000 /dev/urandom; } > c.pgm
    { printf 'P7\nWIDTH 8000\nHEIGHT 6000\nDEPTH 4\nMAXVAL 255\nTUPLTYPE RGB_ALPHA\nENDHDR\n'
      head -c 192000000 /dev/urandom; } > c.pam
    dabs() { awk -v s=$1 'BEGIN { for (i = 1; i <= 500; i++)
      printf "--select=%d,%d,%d,%d ", i*733%8000, i*397%6000, i*89%s+1, i*53%s+1 }'; }
    runs() { awk 'BEGIN { for (i = 0; i < 30000; i++)
      printf "--select=%d,%d,1200,1 ", i%5*1600, int(i/5) }'; }

**1. A job with scattered rectangles goes over a tight memory limit.**

    env time -f %M tilejob apply c.pam sharpen:1 invert blur:250 --tile 156 --memory 12M $(dabs 20)
    env time -f %M tilejob apply c.pgm sharpen:1 invert sharpen:1 blur:300 --memory 9M $(dabs 200)

- Right: a refusal, or at most 15,360K and 12,288K. That's the limit plus the program's 3 MB, by rule 5 of NOTES.md.
- Seen: both exit with 0, and peak at 17,480K to 17,992K and at 12,872K to 13,256K, in six runs of each.
- It also happened in RGB, with 100 rectangles, and with and without feathering or a view. Of 581 random jobs of this kind, 17 went over, all with limits under 20M.

**2. A cancel takes seconds when there are many rectangles and small tiles.**

    env time -f %e timeout 0.3 tilejob apply c.pgm blur:9 --tile 16 $(runs)

- Right: it ends "well within a second" of the signal, as NOTES.md says. It does so in 0.01 s without the rectangles.
- Seen: it ends 4.5 s after the signal, with the canvas unchanged. With 30,000 such rectangles, `--tile 32` took about 1 s, and the default tile was prompt.

**3. A job whose reader leaves after `progress 100%` still changes the canvas.** This one is small.

- Input: run `tilejob apply c.pgm invert` into a pipe, and close the pipe on reading that line. The canvas was still the old file at that moment.
- Right: exit 1 and the old canvas. NOTES.md says that a job "fails if the reader goes away before the change is made".
- Seen: the canvas is replaced, and it exits with 3 and says so. Changing the note may be enough.

### For the owner to decide

README.md or NOTES.md names each of these gaps. I tried them, and each could hurt a user.

- **Should a job fail if its mask changes while it's being read?** I rewrote an 8000x6000 mask in place 0.03 s into a job, from all 48,000,000 pixels selected to the left half. It changed 35,436,000 pixels, which is neither selection, and exited with 0. A canvas that changes is caught.
- **Is it all right that a program which keeps the canvas open loses its later writes?** After a job, writes through the old handle succeed and never reach the canvas. A paint program has to reopen the file after each job and each undo, and README.md doesn't say so.
- **Should a slow job warn that it needs more memory?** `apply c.pam blur:1500` takes 30 s at the default limit, and 1.7 s with `--memory 1G`. Nothing that it prints suggests that.
- **Should a cancel be quick when the reader has stopped reading?** With previews left unread in the pipe, it takes 2.0 s. README.md allows a minute, and NOTES.md says well within a second.

A job with a stray file named `undo-9223372036854775807` among the records panics. No user would have that file, so I don't count it.
