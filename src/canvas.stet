// The canvas on disk. It's never written in place: a change is made in a draft, and one rename puts
// that in the canvas's place.
import file_details
import io
import system { FileTime }
import unix { Metadata }
import xxh
import ./cancel
import ./netpbm { Layout }
import ./writes { has_written, writes_agree_with, writes_turn }

const chunk_size = 256 * 1024

pub table Refusal | message: LogLine {
  not_a_file      | "the canvas has to be a regular file, and not a link"
  not_a_folder    | "the canvas's .tilejob has to be a folder, and not a link"
  changed         | "another program changed the canvas while this one was running"
}

pub Refusal is Shown {
  fn text(self) -> LogLine { @message }
}

// What can be seen of a file without reading it. `changed` also moves with its access list and its
// other attributes, but only once in each tick of the disk's clock.
data Stamp {
  identity: (Int, Int),
  size: Int,
  modified: FileTime,
  changed: FileTime,
  access: (Int, Int, Int),
}

fn stamp_of(file: Metadata) -> Stamp {
  Stamp {
    identity: (file.device, file.inode),
    size: file.size,
    modified: file.modified,
    changed: file.changed,
    access: (file.mode, file.user, file.group),
  }
}

// An open canvas, which no other run of this program changes meanwhile. `checksum` is of its whole
// file, as it was opened.
pub type Canvas {
  pub readonly file: io.File,
  pub readonly layout: Layout,
  pub readonly checksum: u64,
  opened_as: Stamp,
  lock: io.Lock,
}

// This is beside the canvas, so that a draft in it is on the same disk.
pub fn work_folder(path: Path) -> Path { "{path}.tilejob" }

fn draft_path(path: Path) -> Path { "{work_folder(path)}/draft" }

// A rename would replace a link itself, or a file that this user may not write, so both are
// refused.
fn check_replaceable(path: Path) {
  claim never uses files except [files.read, io.open_to_write]

  if io.stat_no_follow(path) is some(stat) and stat.kind is not :file { fail Refusal.not_a_file }
  _ = netpbm.read_layout(io.open_to_write(path, create: false))
}

// A link is refused, since a run would delete and add files wherever it led.
fn lock_work_folder(path: Path) -> io.Lock {
  folder = work_folder(path)
  if io.stat_no_follow(folder) is some(stat) and stat.kind is not :folder {
    fail Refusal.not_a_folder
  }

  io.make_folders(folder)
  io.lock("{folder}/")
}

pub fn checksum(file: io.File) -> u64 {
  var hash = xxh.Xxh64.new()
  file.read_with(chunk => {
    cancel.check()
    hash.add(chunk)
  })

  hash.digest()
}

// True if this sum has been worked out for the file.
pub spec fn is_checksum(name: Str, sum: u64) -> Bool {
  any checksum(file) returned found { file.name == name and found == sum }
}

// Waits until any other run has finished with the canvas.
pub fn open(path: Path) -> Canvas {
  claim if succeeds { is_checksum(result.file.name, result.checksum) }

  check_replaceable(path)
  lock = lock_work_folder(path)

  file = io.open(path)
  opened_as = stamp_of(file_details.metadata_of(file))
  sum = checksum(file)  // This comes first, so that it vouches for every other read.
  layout = netpbm.read_layout(file)
  Canvas { file, layout, checksum: sum, opened_as, lock }
}

// Fails if another program has changed the canvas since it was opened. It reads the whole file,
// since a write through a mapping may leave the size and the times as they were.
pub fn Canvas.check_unchanged(self, path: Path) {
  claim if succeeds { is_checksum(@file.name, @checksum) }

  if checksum(@file) != @checksum { fail Refusal.changed }

  now = file_details.metadata(path, follow: false) else fail Refusal.changed
  if stamp_of(now) != @opened_as { fail Refusal.changed }
}

// True if two files have the same `size` bytes at these positions.
pub spec fn have_same_bytes(
  first: [u8],
  first_at: Int,
  second: [u8],
  second_at: Int,
  size: Int,
) -> Bool {
  0 <= first_at <= first.size - size
    and 0 <= second_at <= second.size - size
    and every at in second_at..second_at + size { second[at] == first[at - second_at + first_at] }
}

// Copies `size` bytes from one file to another.
pub fn copy_bytes(from: io.File, from_at: Int, to: io.File, to_at: Int, size: Int) {
  claim every at in to_at..to_at + size {
    if succeeds { has_written(at, at + 1) }
  }

  claim every source: List<u8>, target: List<u8> {
    if succeeds
        and io.holds(from.name, source)
        and have_same_bytes(source, from_at, target, to_at, size) {
      writes_agree_with(to.name, target)
    }
  }

  var buffer = List.filled(min(size, chunk_size), u8(0))
  for done in 0..size by chunk_size {
    cancel.check()
    edit chunk = buffer[..min(size - done, chunk_size)]
    if from.read_at(from_at + done, edit chunk) < chunk.size { fail from.error(:changed) }
    to.write_at(to_at + done, chunk)
  }
}

// Returns a copy of the canvas, with the same permissions.
pub fn Canvas.new_draft(self, path: Path) -> io.File {
  claim every contents: List<u8> {
    if succeeds and io.holds(@file.name, contents) and contents.size == @opened_as.size {
      writes_turn(result.name, [], contents)
    }
  }

  discard_draft(path)  // A run that was killed may have left one.
  draft = io.create_new(draft_path(path), replacing: path)
  copy_bytes(@file, 0, draft, 0, @opened_as.size)
  draft
}

pub fn discard_draft(path: Path) { io.remove(draft_path(path), durable: false) }

// Puts the draft in the canvas's place. The rename comes last and doesn't sync, so that a failure
// always means that the canvas is unchanged. Call `make_durable` next.
pub fn Canvas.replace(self, path: Path, take draft: io.File) {
  claim before io.rename(_, _, _) { is_checksum(@file.name, @checksum) }

  draft.sync()
  draft.close()
  cancel.check()
  @check_unchanged(path)
  io.rename(draft_path(path), path, durable: false)
}

pub fn make_durable(path: Path) { io.sync_parent(path) }
