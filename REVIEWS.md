# Reviews

## 2027-01-07, at c3fe6be

I found no wrong pixel, and no damaged canvas or history. I tried these with the built program, on four cores:

- 4,000 random jobs against a separate model, checking the file, the previews and undo. They covered every format, odd headers, masks, rectangles, feathering, tile sizes and the limits that refusals named.
- The real memory use of about 2,000 larger jobs, and speed and cancels on 8000x6000.
- 1,200 jobs and undos that got a signal or a kill at a random moment, and six jobs and then seven undos at once.
- A canvas that was replaced or cut short during a job, odd file names and options, stray files among the records, and output that was closed, full or slow.

### Bugs, worst first

The examples use these:

    { printf 'P5 8000 6000 255\n'; head -c 48000000 /dev/urandom; } > c.pgm
    { printf 'P7\nWIDTH 8000\nHEIGHT 6000\nDEPTH 4\nMAXVAL 255\nTUPLTYPE RGB_ALPHA\nENDHDR\n'
      head -c 192000000 /dev/urandom; } > c.pam
    dabs() { awk -v s=$1 'BEGIN { for (i = 1; i <= 500; i++)
      printf "--select=%d,%d,%d,%d ", i*733%8000, i*397%6000, i*89%s+1, i*53%s+1 }'; }
    runs() { awk 'BEGIN { for (i = 0; i < 30000; i++)
      printf "--select=%d,%d,1200,1 ", i%5*1600, int(i/5) }'; }

**1. A job with scattered rectangles goes over a tight memory limit.**

    env time -f %M tilejob apply c.pam sharpen:1 invert blur:250 --tile 156 --memory 12M $(dabs 20)
    env time -f %M tilejob apply c.pgm sharpen:1 invert sharpen:1 blur:300 --memory 9M $(dabs 200)

- Right: a refusal, or at most 15,360K and 12,288K. That's the limit plus the program's 3 MB, by rule 5 of NOTES.md.
- Seen: both exit with 0, and peak at 17,480K to 17,992K and at 12,872K to 13,256K, in six runs of each.
- It also happened in RGB, with 100 rectangles, and with and without feathering or a view. Of 581 random jobs of this kind, 17 went over, all with limits under 20M.

**2. A cancel takes seconds when there are many rectangles and small tiles.**

    env time -f %e timeout 0.3 tilejob apply c.pgm blur:9 --tile 16 $(runs)

- Right: it ends "well within a second" of the signal, as NOTES.md says. It does so in 0.01 s without the rectangles.
- Seen: it ends 4.5 s after the signal, with the canvas unchanged. With 30,000 such rectangles, `--tile 32` took about 1 s, and the default tile was prompt.

**3. A job whose reader leaves after `progress 100%` still changes the canvas.** This one is small.

- Input: run `tilejob apply c.pgm invert` into a pipe, and close the pipe on reading that line. The canvas was still the old file at that moment.
- Right: exit 1 and the old canvas. NOTES.md says that a job "fails if the reader goes away before the change is made".
- Seen: the canvas is replaced, and it exits with 3 and says so. Changing the note may be enough.

### For the owner to decide

README.md or NOTES.md names each of these gaps. I tried them, and each could hurt a user.

- **Should a job fail if its mask changes while it's being read?** I rewrote an 8000x6000 mask in place 0.03 s into a job, from all 48,000,000 pixels selected to the left half. It changed 35,436,000 pixels, which is neither selection, and exited with 0. A canvas that changes is caught.
- **Is it all right that a program which keeps the canvas open loses its later writes?** After a job, writes through the old handle succeed and never reach the canvas. A paint program has to reopen the file after each job and each undo, and README.md doesn't say so.
- **Should a slow job warn that it needs more memory?** `apply c.pam blur:1500` takes 30 s at the default limit, and 1.7 s with `--memory 1G`. Nothing that it prints suggests that.
- **Should a cancel be quick when the reader has stopped reading?** With previews left unread in the pipe, it takes 2.0 s. README.md allows a minute, and NOTES.md says well within a second.

A job with a stray file named `undo-9223372036854775807` among the records panics. No user would have that file, so I don't count it.

## 2027-01-07, at 04474ab

The code is the same as above, so I looked where that review didn't. I tried these with the built program, on four cores:

- Folders that were swapped, relinked, moved or deleted during a job.
- Owners, access lists and attributes, `nohup`, limits on file size and open files, masks from pipes, names that aren't UTF-8, and output appended to the canvas.
- Canvases of 1x2,200,000 and 20,000,000x1, and a job, its undo and cancels on one of 4.5 GB.
- How long refusals, long stacks, small tiles and thousands of overlapping rectangles take, and cancels during planning or a wait for another run.
- The real memory use of 432 random jobs with limits over 20M, with shaped masks and up to 12 filters. None went over, though I canceled 111 of them after 8 s.

### Bugs, worst first

The examples start from the 8000x6000 c.pgm above.

**1. A failed job deletes another canvas's undo record, if its path comes to lead to another folder.**

    mkdir v1 v2; cp c.pgm v1; cp c.pgm v2; ln -s v1 current
    tilejob apply v2/c.pgm threshold:128
    tilejob apply current/c.pgm blur:256 --tile 64 --workers 1 &
    sleep 2; ln -sfn v2 current; wait
    tilejob undo v2/c.pgm

- Right: the undo gives back v2's old file, by rule 4 of NOTES.md. Its job finished, and nothing has edited that canvas since.
- Seen: the blur exits with 1, saying that another program changed the canvas. But v2/c.pgm.tilejob/undo-1 is gone, and undo says "there's nothing to undo". It happened in three runs of three.
- It needs no link. During that blur on art/c.pgm, run `mv art art.old; cp -r art.old art; tilejob apply art/c.pgm invert`. The invert succeeds, and loses its record when the blur fails, also in three runs of three.

**2. A refusal for too little memory takes minutes, with small tiles and wide blurs.**

    tilejob apply c.pgm blur:500 blur:500 blur:500 --tile 64 --memory 24M

- Right: a refusal in seconds. With the default limit the whole job finishes in 9.6 s, and without `--tile` it's refused in 0.3 s.
- Seen: it's refused after 299 s, with "this job needs at least --memory 31276K".
- With other jobs running beside them, three of `blur:100` with `--tile 32 --memory 4M` took 62 s to be refused, and three of `blur:1000` with `--tile 128 --memory 32M` took 76 s.

### For the owner to decide

- **Should a job fail if its records' folder is moved away while it runs?** This did the worst harm that I saw. It's here only because README.md says to delete that folder "while no job is running". A file manager's delete is a move, to the trash:

      tilejob apply c.pgm blur:256 --tile 64 --workers 1 & first=$!
      sleep 2; mv c.pgm.tilejob trash
      tilejob apply c.pgm blur:400 threshold:0 --tile 64 --workers 1 & second=$!
      wait $first; kill $second; wait

  The first says "applied" and exits with 0, and the second says "canceled, and the canvas is unchanged". But the canvas is the second's unfinished work, with over 1,000 white rows and none of the first's blur, and undo is refused. It happened in three runs of three. With `rm -r` in place of `mv`, the first job fails and the canvas is safe.
- **Should a refusal also name a limit that's quick?** Three of `blur:1000` on c.pgm are told to use `--memory 96371K`, and then take 246 s. They take 7.6 s with 128M, and 1.2 s with 256M. This is the gap of barely enough memory again, but here the program's own advice leads into it.
- **Should an undo that fails drop a record?** After a job, I copied the old file over the canvas, and undo said that there was nothing to undo. I then copied the job's result back, and it could no longer be undone. NOTES.md allows this.
- **Should a second `--mask` be refused, or add to the first?** `--mask left.pgm --mask right.pgm` filters only the right, with exit 0 and no warning, though `--select` adds up. README.md doesn't say.
