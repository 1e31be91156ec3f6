# Notes

## Open questions

None.

## Rules that must always hold

1. In every format, my finished pixels are exactly those of filtering and feathering the whole image in one pass, whatever the view, the memory limit, the number of workers and the tile size, given or chosen.
2. No channel of a pixel outside my selection ever changes.
3. If my job is canceled or fails, my canvas is exactly as it was.
4. A job that says "applied" has put exactly its own pixels on my canvas, as one change. One undo gives me back the exact file that I had, and no other job's failure or cancel takes that undo away.
5. My job stays within its memory limit, whatever its selection, channels, feathering and tile size, or is refused before it starts.
6. The tiles that I can see are finished first, and their previews show the final pixels.
7. Damage to an old undo record never stops a new job, or the undo of that job.
8. When a refusal names a memory limit, the same job is never refused for memory with that limit or a larger one.
9. Color hidden under clear pixels never shows. If two canvases differ only in the colors of clear pixels, so do their results from the same job.
10. With `--lock-alpha`, or with no blur in the stack, no pixel's alpha changes.
11. A pixel whose whole square is selected comes out exactly as without feathering.
12. A cancel takes well under a second, however wide my blurs are and however many rectangles and tiles my job has, unless the reader has stopped reading.

## Other rules

### Pixels

- At the canvas's edge, a filter sees only the pixels that exist, so a blur there averages a smaller square.
- Every filter of the stack runs as if there were no selection, and the selection then chooses which results are kept. So unselected pixels bleed in.
- A mean rounds a half up. Sharpening rounds its adjustment toward zero, and stops at black and white.
- Alpha is the last channel, 0 is clear, and colors aren't premultiplied. Without alpha, `--lock-alpha` has no effect.
- Clear pixels are filtered like any others, so a job can change their hidden colors.
- Each filter sees the whole-number pixels that the one before made. So a pixel whose alpha a blur rounds to 0 is clear for the next filter.

### Feathering

- `--feather N` acts after the whole stack. Say that S of the canvas's pixels at most N away from a selected pixel on both axes are selected, and U aren't. If S is at most U, the pixel keeps its old value. Otherwise it becomes the mean of the filtered pixel, counted S - U times, and the old one, counted 2U times. So with `--feather 2` a straight edge takes 1/5, then 3/5, then all of the effect, corners come out rounded, and nothing fades at the canvas's own edge.
- That mean weights colors by alpha. If a pixel is clear both before and after the stack, its hidden color is the plain mean of the two, with the same counts.
- The rectangles and the mask make one selection, with no seam between them.
- Feathering fits in the memory that the job already has, so it has no effect on the tiles, the previews' rectangles, the limit that's needed or what `plan` prints.

### Input

- A canvas's format is known by its contents, and not by its name. A gray PAM is refused as a mask.
- A PAM's TUPLTYPE is GRAYSCALE, GRAYSCALE_ALPHA, RGB or RGB_ALPHA, with DEPTH 1, 2, 3 or 4 to match. Its header has the lines WIDTH, HEIGHT, DEPTH, MAXVAL and TUPLTYPE, once each in any order, and then ENDHDR, with any blank lines and `#` comment lines between. Any other PAM is refused.
- A line of a PAM header ends at LF, and may have spaces, tabs or a CR around its words, or before a comment's `#`. A comment after a value on the same line is refused.
- Any channel above the file's maximum value fails the job that reads it, even under a clear pixel.
- A rectangle may reach outside the canvas. A job with no selected pixel on the canvas is refused.
- A side, a radius or a percentage can be at most 1,000,000,000, so that the arithmetic fits.

### Memory, tiles and workers

- The memory limit covers the job's tiles, scratch space, plan, mask and workers. The first worker takes 4M and each other 2.5M, so no job fits in 4M, and a limit under about 20M runs fewer than four workers.
- Workers get at most half of the memory that the filters and the selection leave. Fewer run if a tile needs the room, or if the passes that the room saves should make the job quicker.
- Several rectangles, or more than three filters with borders, make tiles of many widths, which can't all reuse each other's memory. Such a job sets aside part of its limit for that: nothing if it's small, and at most 8M plus 2M for each worker. A mask doesn't have this cost.
- With no `--tile` and some radius over 256, a job plans itself with tiles of 2000, 1000, 500 and 256 in turn, and estimates each plan's time from the pixels that it reads. It passes over a size that doesn't fit, stops at the first that would be slower than the one before, and uses the quickest so far. `plan` makes the same choice.
- A refusal says `this job needs at least --memory SIZE`. That's what one worker needs for the hardest tile, making one tile at a time, with whichever of the job's tile sizes needs least. For one filter it's usually the least that will do, and a stack can now and then fit in a little less.
- That figure is made from sizes alone, and errs high, if there are too many tiles to plan quickly, or the limit can't even hold the mask or one tile's plan.

### Speed on 8000x6000

- With four times the memory, an RGB_ALPHA job takes at most about six times as long as the same gray job.
- `--feather 100` costs no more than about two more blurs would.
- A refusal for memory comes within about five seconds, but for the case that README.md names.

### Output

- Selections, tiles, progress and `plan` go by whole pixels, and don't count once for each channel.
- A preview covers a tile's selected part, so a visible tile with nothing selected has none.
- A job waits for a slow reader of its output, and fails if the reader goes away. But one that leaves after `progress 100%` may not stop the change, and the exit is then 3.
- A job that's canceled or fails partway through a preview may leave that line unfinished, with no line break.

### Files

- Runs on one canvas take turns. A job or an undo fails if another program changed the canvas meanwhile, or its permissions, owner, attributes or hard links. It rereads the whole file just before it replaces it, so only an edit during that last read, or after it, can be lost.
- The canvas's new file has the same header, trailing bytes and permissions. A job needs disk space for that copy, and other hard links keep the old pixels.
- A run is refused if the canvas or CANVAS.tilejob is a symbolic link. A record that's a link can't be read.
- A run fails if a folder above the canvas's is moved, or if a move comes while it's waiting for its turn.
- CANVAS.tilejob belongs to whoever ran the first job, with their usual permissions, so someone else who may edit the canvas may be unable to run one. A failed or canceled job may leave it behind, empty.

### Undo

- Undo is refused if another program has edited the canvas since the change. There is no redo.
- A job that happens to change no pixel, as when its selection is too thin for its feathering, is still one step to undo.
- An undo record holds the old pixels of the selection's bounding rectangle, and stays until it's undone.
- If another program puts back the exact file from before the latest change, that looks just like a crash. So the next run drops that change's record, and undo takes back the change before it.
- A record that's damaged, or can't be read at all, is left as it is. An undo that reaches it is refused, names it, changes nothing and never skips it. Damage that only alters a checksum in its head can look like another program's edit, or like a crash if its job changed no pixel.
