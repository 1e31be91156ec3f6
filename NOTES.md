# Notes

## Open questions

SPEC.md is a brief, so these are decisions that the owner may want to change.

- **What is a canvas?** A binary PGM file (P5) with one gray channel of 8 or 16 bits. There is no color.
- **What does a filter see at the canvas's edge?** Only the pixels that exist. A blur there averages a smaller square.
- **What does a filter see at the selection's edge?** The whole image. Every filter of the stack runs as if there were no selection, and the selection then chooses which results are kept. So unselected pixels bleed in, and there is no feathering.
- **What does the memory limit cover?** The job's tiles, scratch space, plan, mask and workers. The program itself takes up to 3 MB more. A worker's own memory counts, so no job fits in 4M, and a limit under about 20M runs fewer than four workers.
- **Should undo refuse when another program has put back the canvas from before the latest change?** That looks just like a crash, so the next run drops that change's record, and undo takes back the change before it. To tell them apart, a record would need a mark that its change was made.
- **Should a damaged undo record stop new jobs?** If the newest record's head can't be read, every job fails as it ends, and names the file to delete. A job could set the record aside instead.
- **Who may use a canvas's history?** CANVAS.tilejob belongs to whoever ran the first job, with their usual permissions, so someone else who may edit the canvas may be unable to run one. A record keeps the permissions that the canvas had then, even if the canvas is made private later. Both could follow the canvas instead.
- **Should a job that will be very slow be refused, or choose its own tile size?** Neither happens. A wide blur that barely fits in its limit can take minutes, where more memory or larger tiles would take seconds.

## Rules that must always hold

1. My finished pixels are exactly those of filtering the whole image in one pass, whatever the tile size, the view, the memory limit and the number of cores.
2. Pixels outside my selection never change.
3. If my job is canceled or fails, my canvas is exactly as it was.
4. A finished job is one change, and one undo gives me back the exact file that I had.
5. My job stays within its memory limit, or is refused before it starts.
6. The tiles that I can see are finished first, and their previews show the final pixels.

## Other rules

- A mean rounds a half up. Sharpening rounds its adjustment toward zero, and stops at black and white.
- A rectangle may reach outside the canvas. A job with no selected pixel on the canvas is refused.
- A side, a radius or a percentage can be at most 1,000,000,000, so that the arithmetic fits.
- Workers get at most half of the memory that the mask leaves, and fewer run if a tile needs the room, or if the passes that the room saves should make the job quicker.
- A preview covers a tile's selected part, so a visible tile with nothing selected has none.
- A job that's canceled or fails partway through a preview may leave that line unfinished, with no line break.
- A job waits for a slow reader of its output, and fails if the reader goes away before the change is made.
- Runs on one canvas take turns. A job or an undo fails if another program changed the canvas meanwhile, or its permissions, owner, attributes or hard links. It rereads the whole file just before it replaces it, so only an edit during that last read, or after it, can be lost.
- The canvas is replaced by a new file with the same header, trailing bytes and permissions. So a job needs disk space for a copy, and other hard links keep the old pixels.
- A run is refused if the canvas or CANVAS.tilejob is a symbolic link.
- A pixel above the file's maximum value fails the job that reads it.
- Undo is refused if another program has edited the canvas since the change, unless it put back the exact file from before it. There is no redo.
- A job that happens to change no pixel is still one step to undo.
- An undo record holds the old pixels of the selection's bounding rectangle, and stays until it's undone. To forget them all, delete CANVAS.tilejob while no job is running. A failed or canceled job may leave that folder behind, empty.
