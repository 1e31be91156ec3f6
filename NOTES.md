# Notes

## Open questions

None.

## Rules that must always hold

1. In every format, my finished pixels are exactly those of filtering and feathering the whole image in one pass, whatever the tile size, the view, the memory limit and the number of workers.
2. No channel of a pixel outside my selection ever changes.
3. If my job is canceled or fails, my canvas is exactly as it was.
4. A finished job is one change, and one undo gives me back the exact file that I had.
5. My job stays within its memory limit, whatever its selection, with all of its channels and any feathering, or is refused before it starts.
6. The tiles that I can see are finished first, and their previews show the final pixels.
7. Damage to an old undo record never stops a new job, or the undo of that job.
8. When a refusal names a memory limit, the same job is never refused for memory with that limit or a larger one.
9. Whatever tile size my job chooses, it gives the same pixels and stays within my memory limit.
10. Color hidden under clear pixels never shows. If two canvases differ only in the colors of clear pixels, so do their results from the same job.
11. With `--lock-alpha`, or with no blur in the stack, no pixel's alpha changes.
12. A pixel whose whole square is selected comes out exactly as without feathering. So `--feather 0` changes no job.
13. A job that says "applied" has put exactly its own pixels on my canvas, and no other job's failure or cancel takes away its undo.
14. A cancel is quick, however many rectangles and tiles my job has.

## Other rules

- At the canvas's edge, a filter sees only the pixels that exist, so a blur there averages a smaller square.
- At the selection's edge, a filter sees the whole image. Every filter of the stack runs as if there were no selection, and the selection then chooses which results are kept. So unselected pixels bleed in.
- A mean rounds a half up. Sharpening rounds its adjustment toward zero, and stops at black and white.
- Clear pixels are filtered like any others, so a job can change their hidden colors.
- Each filter sees the whole-number pixels that the one before made. So a pixel whose alpha a blur rounds to 0 is clear for the next filter.
- A canvas's format is known by its contents, and not by its name. A mask has to be a PGM, so even a gray PAM is refused.
- A line of a PAM header ends at LF, and may have spaces, tabs or a CR around its words, or before a comment's `#`. A comment after a value on the same line is refused.
- A selection takes whole pixels. Tiles, progress and `plan` don't count once for each channel, and all channels are one change and one undo.
- A cancel takes effect well within a second, for wide blurs too, unless the reader has stopped reading.
- On 8000x6000, a refusal for memory comes within about five seconds.
- On 8000x6000, with four times the memory, an RGB_ALPHA job takes at most about six times as long as the same gray job.
- On 8000x6000, `--feather 100` costs no more than about two more blurs would.
- If a feathered pixel is clear both before and after the stack, its hidden color is the plain mean of the two, with the same counts.
- A rectangle may reach outside the canvas. A job with no selected pixel on the canvas is refused.
- A side, a radius or a percentage can be at most 1,000,000,000, so that the arithmetic fits.
- The memory limit covers the job's tiles, scratch space, plan, mask and workers. The program itself takes up to 3 MB more. A worker's own memory counts, so no job fits in 4M, and a limit under about 20M runs fewer than four workers.
- Workers get at most half of the memory that the mask leaves, and fewer run if a tile needs the room, or if the passes that the room saves should make the job quicker.
- A preview covers a tile's selected part, so a visible tile with nothing selected has none.
- A job that's canceled or fails partway through a preview may leave that line unfinished, with no line break.
- A job waits for a slow reader of its output, and fails if the reader goes away before `progress 100%`.
- Runs on one canvas take turns. A job or an undo fails if another program changed the canvas meanwhile, or its permissions, owner, attributes or hard links. It rereads the whole file just before it replaces it, so only an edit during that last read, or after it, can be lost.
- The canvas is replaced by a new file with the same header, trailing bytes and permissions. So a job needs disk space for a copy, and other hard links keep the old pixels.
- A run is refused if the canvas or CANVAS.tilejob is a symbolic link. A record that's a link can't be read.
- A run also fails if a folder above the canvas's is moved, or if the move comes while it's waiting for its turn.
- Any channel above the file's maximum value fails the job that reads it, even under a clear pixel.
- Undo is refused if another program has edited the canvas since the change. There is no redo.
- If another program puts back the exact file from before the latest change, that looks just like a crash. So the next run drops that change's record, and undo takes back the change before it.
- A record that's damaged, or can't be read at all, is left as it is. An undo that reaches it is refused, names it, changes nothing and never skips it. Damage that only alters a checksum in its head can look like another program's edit, or like a crash if its job changed no pixel.
- A job that happens to change no pixel, as when its selection is too thin for its feathering, is still one step to undo.
- An undo record holds the old pixels of the selection's bounding rectangle, and stays until it's undone. A failed or canceled job may leave CANVAS.tilejob behind, empty.
- CANVAS.tilejob belongs to whoever ran the first job, with their usual permissions, so someone else who may edit the canvas may be unable to run one.
