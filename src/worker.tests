import system { FakeDisk, FakeStdout }
import ./geometry { Grid }
import ./memory
import ./model { AnyImage, AnyRect, AnySelection, AnyStack, Image, Side, SmallRadius }
import ./survey { FewWorkers, with_enough_memory }

with Fs, Disk, FileInfo, FileControl = FakeDisk.new()
with Stdout, Console = FakeStdout.new()

// Returns the draft that the job leaves.
fn run_on(image: Image, job: Job) -> List<u8> {
  io.save("canvas", image.file())
  io.save("draft", image.file())
  canvas = io.open("canvas")
  draft = io.open_to_write("draft")
  run(job, Files { layout: netpbm.read_layout(canvas), canvas, draft }, _ => {})
  draft.read_all()
}

test "the draft matches the whole image, whatever the tile size, view, memory and workers" (
  sample: AnyImage,
  any_stack: AnyStack,
  locks_alpha: Bool,
  any_selection: AnySelection,
  radius: SmallRadius,
  tile_size: Side,
  view: AnyRect?,
  spare_bytes: u32,
  workers: FewWorkers,
) {
  (image, stack) = (sample.image(), any_stack.map(filter => filter.filter()))
  feather = each(0, radius + 1, 1000)
  job = with_enough_memory(Job {
    grid: Grid { width: sample.width, height: sample.height, tile_size },
    depth: sample.kind.channels,
    stack,
    locks_alpha,
    selection: any_selection.selection(sample.width, sample.height),
    feather,
    view: view?.rect(),
    memory_limit: memory.workers_bytes(workers) + spare_bytes,
    workers,
  })

  plan.each_pass(job, pass => { expect pass.peak_bytes <= job.memory_limit })
  chosen = any_selection.chosen(sample.width, sample.height)
  expect run_on(image, job) == image.filtered_inside(stack, chosen, locks_alpha, feather).file()
}
